// What it means for orders to be balanced. Claims are written in these terms, which know nothing of
// how the orders are made.

part proofs/balance

// The conditions in the sequence in which one participant meets them.
pub type Order = List<Text>

pub spec fn has_no_repeats(names: [Text]) -> Bool {
  every i in 0..names.size {
    every j in 0..i { names[i] != names[j] }
  }
}

pub spec fn has_each_once(order: [Text], conditions: [Text]) -> Bool {
  order.size == conditions.size
    and has_no_repeats(order)
    and (every name in order { conditions.has(name) })
    and (every name in conditions { order.has(name) })
}

pub spec fn is_at(order: [Text], condition: Text, position: Int) -> Bool {
  0 <= position < order.size and order[position] == condition
}

pub spec fn is_directly_after(order: [Text], first: Text, second: Text) -> Bool {
  any at in 1..order.size { order[at - 1] == first and order[at] == second }
}

pub spec fn position_count(orders: [Order], condition: Text, position: Int) -> Int {
  orders.count(order => is_at(order, condition, position))
}

pub spec fn neighbor_count(orders: [Order], first: Text, second: Text) -> Int {
  orders.count(order => is_directly_after(order, first, second))
}

// Each condition fills each position `times` times, and directly follows each other one as often.
pub spec fn is_balanced(orders: [Order], conditions: [Text], times: Int) -> Bool {
  (every condition in conditions {
    every position in 0..conditions.size { position_count(orders, condition, position) == times }
  })
    and every first in conditions {
      every second in conditions {
        first == second or neighbor_count(orders, first, second) == times
      }
    }
}

pub spec fn is_balanced_set(orders: [Order], conditions: [Text]) -> Bool {
  conditions.size > 0
    and (every order in orders { has_each_once(order, conditions) })
    and is_balanced(orders, conditions, orders.size / conditions.size)
}
