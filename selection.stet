// Picks orders out of a study's sets by set and place. Only claims and proofs use this.

import ./balance { Order }

// Every order of these sets.
pub spec fn all_orders(sets: [List<Order>]) -> [Order] { sets.flat_map(orders => orders) }

// The orders whose set and place pass a test.
pub spec fn orders_where(sets: [List<Order>], passes: fn(Int, Int) -> Bool) -> [Order] {
  claim every order in result {
    any orders in sets { orders.has(order) }
  }

  last = sets.last() else return []
  orders_where(sets[..sets.size - 1], passes) + orders_of_set_where(last, sets.size - 1, passes)
}

pub spec fn orders_of_set_where(
  orders: [Order],
  set: Int,
  passes: fn(Int, Int) -> Bool,
) -> [Order] {
  claim every order in result { orders.has(order) }

  last = orders.last() else return []
  earlier = orders_of_set_where(orders[..orders.size - 1], set, passes)
  if passes(set, orders.size - 1) { earlier + [last] } else { earlier }
}

pub proof fn count_all_orders(sets: [List<Order>], set_size: Int) {
  require every orders in sets { orders.size == set_size }

  claim all_orders(sets).size == sets.size * set_size

  if sets.size > 0 { count_all_orders(sets[..sets.size - 1], set_size) }
}

// Two opposite tests share out the orders.
pub proof fn opposite_tests_share_out(
  sets: [List<Order>],
  one: fn(Int, Int) -> Bool,
  other: fn(Int, Int) -> Bool,
) {
  require every set, orders in sets {
    every place in 0..orders.size { one(set, place) != other(set, place) }
  }

  claim is_permutation(orders_where(sets, one) + orders_where(sets, other), all_orders(sets))

  last = sets.last() else return
  opposite_tests_share_out(sets[..sets.size - 1], one, other)
  opposite_tests_share_out_a_set(last, sets.size - 1, one, other)
}

proof fn opposite_tests_share_out_a_set(
  orders: [Order],
  set: Int,
  one: fn(Int, Int) -> Bool,
  other: fn(Int, Int) -> Bool,
) {
  require every place in 0..orders.size { one(set, place) != other(set, place) }

  claim is_permutation(
    orders_of_set_where(orders, set, one) + orders_of_set_where(orders, set, other),
    orders,
  )

  if orders.size > 0 {
    opposite_tests_share_out_a_set(orders[..orders.size - 1], set, one, other)
  }
}

pub proof fn nothing_passes(sets: [List<Order>], passes: fn(Int, Int) -> Bool) {
  require every set, orders in sets {
    every place in 0..orders.size { not passes(set, place) }
  }

  claim orders_where(sets, passes).size == 0

  last = sets.last() else return
  nothing_passes(sets[..sets.size - 1], passes)
  nothing_passes_in_a_set(last, sets.size - 1, passes)
}

proof fn nothing_passes_in_a_set(orders: [Order], set: Int, passes: fn(Int, Int) -> Bool) {
  require every place in 0..orders.size { not passes(set, place) }

  claim orders_of_set_where(orders, set, passes).size == 0

  if orders.size > 0 {
    nothing_passes_in_a_set(orders[..orders.size - 1], set, passes)
  }
}

// If a test passes one more place than another, it picks that order too. The place may be in a
// later set than these.
pub proof fn one_more_passes(
  sets: [List<Order>],
  before: fn(Int, Int) -> Bool,
  after: fn(Int, Int) -> Bool,
  new_set: Int,
  new_place: Int,
) {
  require 0 <= new_set, 0 <= new_place
  require every set, orders in sets {
    every place in 0..orders.size {
      if set == new_set and place == new_place {
        after(set, place) and not before(set, place)
      } else {
        after(set, place) == before(set, place)
      }
    }
  }

  claim is_permutation(
    orders_where(sets, after),
    orders_where(sets, before)
      + if new_set < sets.size and new_place < sets[new_set].size {
        [sets[new_set][new_place]]
      } else {
        []
      },
  )

  last = sets.last() else return
  set = sets.size - 1
  one_more_passes(sets[..set], before, after, new_set, new_place)
  one_more_passes_in_a_set(last, set, before, after, if set == new_set { new_place } else { -1 })
}

proof fn one_more_passes_in_a_set(
  orders: [Order],
  set: Int,
  before: fn(Int, Int) -> Bool,
  after: fn(Int, Int) -> Bool,
  new_place: Int,
) {
  require every place in 0..orders.size {
    if place == new_place {
      after(set, place) and not before(set, place)
    } else {
      after(set, place) == before(set, place)
    }
  }

  claim is_permutation(
    orders_of_set_where(orders, set, after),
    orders_of_set_where(orders, set, before)
      + if 0 <= new_place < orders.size { [orders[new_place]] } else { [] },
  )

  if orders.size > 0 {
    one_more_passes_in_a_set(orders[..orders.size - 1], set, before, after, new_place)
  }
}
