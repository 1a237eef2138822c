// Works out which orders are missing from whole sets. Sets with the same orders are pooled, as is
// always possible with two or three conditions: AB from one set and BA from the next balance each
// other.

part proofs/pools

import ./balance { Order, is_whole, joining_keeps_balance, reordering_keeps_balance }
import ./roster { Roster }
import ./selection { all_orders, orders_of_set_where, orders_where }

// A pool's key is its orders, sorted. Its value is how often each of them has been finished.
type Pools = Map<List<Order>, List<Int>>

// Returns the fewest orders that make whole sets of those that have been finished. A set of which
// nothing is finished needs nothing.
pub fn orders_for_whole_sets(
  sets: [List<Order>],
  roster: Roster,
  conditions: ProofOnly<List<Text>>,
) -> List<Order> {
  proved require conditions.size > 0 and sets.size > 0
  proved require sets.size * sets[0].size <= roster.holders.size + sets[0].size
  proved require every orders in sets {
    orders.size == sets[0].size > 0 and is_whole(orders, conditions)
  }

  spec size = sets[0].size
  spec finished = finished_in(sets, size, roster)
  claim is_whole(finished + result, conditions)

  // No order is asked for more often than the sets have it.
  claim every order: Order {
    (finished + result).count_of(order) <= all_orders(sets).count_of(order)
  }

  var pools = Pools()
  for set, orders in sets {
    invariant every order: Order {
      finished_copies(pools.entry_list(), order)
        == finished_in(sets[..set], size, roster).count_of(order)
    }

    invariant every order: Order {
      whole_copies(pools.entry_list(), order) <= all_orders(sets[..set]).count_of(order)
    }

    add_set(edit pools, orders, set * orders.size, roster, conditions)
    proof finished_in_one_more_set(sets[..set + 1], size, roster)
  }

  needed = missing_orders(pools, conditions)

  // What's finished and what's needed add up to some number of copies of each pool's set.
  prove every order in finished {
    any orders in sets { orders.has(order) }
  }

  spec whole = whole_sets(pools.entry_list())
  proof whole_sets_are_whole(pools.entry_list(), conditions)
  prove is_permutation(finished + needed, whole)
  needed
}

// Counts a set's finished orders in its pool.
fn add_set(
  edit pools: Pools,
  orders: [Order],
  first_slot: Size,
  roster: Roster,
  conditions: ProofOnly<List<Text>>,
) {
  proved require are_sound(pools, conditions), orders.size > 0, is_whole(orders, conditions)

  claim are_sound(pools, conditions)
  claim every order: Order {
    finished_copies(pools.entry_list(), order)
      == finished_copies((old pools).entry_list(), order) + range_list(0, orders.size)
        .count(place => orders[place] == order and roster.is_finished(first_slot + place))
  }

  claim every order: Order {
    whole_copies(pools.entry_list(), order)
      <= whole_copies((old pools).entry_list(), order) + orders.count_of(order)
  }

  places = sorted_places(orders)
  sorted = places.map(place => orders[place])
  proof reordering_keeps_balance(sorted, orders, conditions)
  edit counts = pools.get_or_insert(sorted, List.filled(orders.size, 0))
  spec before = counts
  add_finishers(edit counts, places, first_slot, roster)
  prove every order: Order {
    copies(sorted, counts, order)
      == copies(sorted, before, order) + range_list(0, orders.size)
        .count(place => orders[place] == order and roster.is_finished(first_slot + place))
  } by {
    finishers_add_copies(orders, places, before, counts, first_slot, roster, order)
  }

  prove every order: Order { copies(sorted, List.filled(orders.size, 0), order) == 0 }
  prove most(counts) <= most(before) + 1
}

// The places of a set, in the sequence that sorts their orders.
pub fn sorted_places(orders: [Order]) -> List<Int> {
  claim is_permutation(result, range_list(0, orders.size))
  claim every place in result { 0 <= place < orders.size }
  claim is_permutation(result.map(place => orders[place]), orders)
  claim every later in 0..result.size {
    every earlier in 0..later { is_before(orders, result[earlier], result[later]) }
  }

  places = List.filled_by(orders.size, place => place)
  prove places.map(place => orders[place]) == orders

  sorted = places.sorted_by(place => orders[place][..])
  prove every later in 0..sorted.size {
    every earlier in 0..later { not orders[sorted[later]] < orders[sorted[earlier]] }
  }

  prove every later in 0..sorted.size {
    every earlier in 0..later {
      orders[sorted[earlier]] < orders[sorted[later]]
        or orders[sorted[later]] == orders[sorted[earlier]]
    }
  }

  prove every later in 0..sorted.size {
    every earlier in 0..later {
      orders[sorted[earlier]] < orders[sorted[later]] or sorted[earlier] < sorted[later]
    }
  }

  sorted
}

fn add_finishers(edit counts: [Int], places: [Int], first_slot: Size, roster: Roster) {
  proved require counts.size == places.size, every place in places { 0 <= place < places.size }

  claim every rank, place in places {
    counts[rank] == (old counts)[rank] + Int(roster.is_finished(first_slot + place))
  }

  for rank, place in places {
    if roster.finisher(first_slot + place) is not none { counts[rank] += 1 }
  }
}

// Brings each order of a pool up to the one that has been finished most often.
fn missing_orders(pools: Pools, conditions: ProofOnly<List<Text>>) -> List<Order> {
  proved require are_sound(pools, conditions)

  claim every order: Order {
    finished_copies(pools.entry_list(), order) + result.count_of(order)
      == whole_copies(pools.entry_list(), order)
  }

  var needed = List<Order>()
  for at in 0..pools.size {
    invariant every order: Order {
      finished_copies(pools.entry_list()[..at], order) + needed.count_of(order)
        == whole_copies(pools.entry_list()[..at], order)
    }

    add_missing(edit needed, pools.key_at(at), pools.value_at(at))
  }

  needed
}

fn add_missing(edit needed: List<Order>, orders: [Order], counts: [Int]) {
  proved require counts.size == orders.size > 0, every count in counts { count >= 0 }

  claim every order: Order {
    needed.count_of(order) + copies(orders, counts, order)
      == (old needed).count_of(order) + most(counts) * orders.count_of(order)
  }

  highest = counts.max() else panic("a set has at least one order")
  for rank, missing in orders {
    invariant every order: Order {
      needed.count_of(order) + copies(orders[..rank], counts, order)
        == (old needed).count_of(order) + highest * orders[..rank].count_of(order)
    }

    needed.grow_by(highest - counts[rank], missing)
  }
}

// One place comes before another when their set is sorted. Copies of an order keep their sequence.
pub spec fn is_before(orders: [Order], place: Int, other: Int) -> Bool {
  orders.get(place) is some(one)
    and orders.get(other) is some(two)
    and (one < two or (one == two and place < other))
}

// The orders of these sets that have been finished, where each set has `size` orders.
pub spec fn finished_in(sets: [List<Order>], size: Int, roster: Roster) -> [Order] {
  orders_where(sets, (set, place) => roster.is_finished(set * size + place))
}
