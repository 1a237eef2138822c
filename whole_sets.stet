// Works out which orders are missing from whole sets, pool by pool. It reads each slot's pool and
// rank from the vacancies, so that it asks for the very orders that recruits will be given.

part proofs/whole_sets

import ./balance { Order, is_whole, joining_keeps_balance }
import ./pooling { is_rank_of, pool_of, rank_of, sorted_places }
import ./roster { Roster }
import ./selection { all_orders, orders_of_set_where, orders_where }
import ./vacancies { Slot, are_slots_of }

// Returns the fewest orders that make whole sets of those that have been finished, by pool and then
// by rank. A set of which nothing is finished needs nothing.
pub fn missing_orders(
  sets: [List<Order>],
  size: Size,
  slots: [Slot],
  roster: Roster,
  conditions: ProofOnly<List<Text>>,
) -> List<Order> {
  proved require conditions.size > 0, size > 0, are_slots_of(slots, sets, size)
  proved require every orders in sets { orders.size == size and is_whole(orders, conditions) }

  spec finished = finished_in(sets, size, roster)
  claim is_whole(finished + result, conditions)

  // No order is asked for more often than the sets have it.
  claim every order: Order {
    (finished + result).count_of(order) <= all_orders(sets).count_of(order)
  }

  pools = count_finishers(sets, size, slots, roster)
  var needed = List<Order>()
  for pool, counts in pools {
    invariant every order: Order {
      finished_copies(sets, pools[..pool], order) + needed.count_of(order)
        == whole_copies(sets, pools[..pool], order)
    }

    add_missing(edit needed, sets[pool], counts)
  }

  // What's finished and what's needed add up to some number of copies of each pool's set.
  proof made_whole_is_whole(sets, pools, conditions)
  prove is_permutation(finished + needed, made_whole(sets, pools))
  needed
}

// How often each order has been finished, by pool and then by rank. The counts are all 0 at the
// number of a set that joined an earlier pool.
fn count_finishers(
  sets: [List<Order>],
  size: Size,
  slots: [Slot],
  roster: Roster,
) -> List<List<Int>> {
  proved require size > 0, are_slots_of(slots, sets, size)
  proved require every orders in sets { orders.size == size }

  claim result.size == sets.size and are_counts(result, size)
  claim counts_sets(result, sets, sets.size, size, roster)

  var pools = List.filled(sets.size, List.filled(size, 0))
  for set in 0..sets.size {
    invariant pools.size == sets.size and are_counts(pools, size)
    invariant counts_sets(pools, sets, set, size, roster)

    proof vacancies.a_set_has_its_slots(slots, sets, size, set)
    spec before = pools
    first = set * size
    add_finishers(
      edit pools[slots[first].pool],
      slots[first..first + size],
      first,
      roster,
      proof_only(sets[set]),
    )
    proof one_more_set_is_counted(before, pools, sets, set, size, roster)
  }

  pools
}

// Adds those who finished one set, whose slots begin at `first`, to the counts of its pool.
fn add_finishers(
  edit counts: [Int],
  slots: [Slot],
  first: Size,
  roster: Roster,
  orders: ProofOnly<List<Order>>,
) {
  proved require counts.size == slots.size == orders.size, every count in counts { count >= 0 }
  proved require every place, slot in slots { slot.rank == rank_of(orders, place) < orders.size }
  proved require slots.all_distinct(slot => slot.rank)

  claim every rank, count in counts { 0 <= count <= (old counts)[rank] + 1 }
  claim every order: Order {
    copies(orders, counts, order)
      == copies(orders, old counts, order) + finishers(orders, orders.size, first, roster, order)
  }

  for place, slot in slots {
    invariant every later in slots[place..] { counts[later.rank] == (old counts)[later.rank] }
    invariant every order: Order {
      copies(orders, counts, order)
        == copies(orders, old counts, order) + finishers(orders, place, first, roster, order)
    }

    if roster.finisher(first + place) is not none {
      spec before = counts
      counts[slot.rank] += 1
      proof a_finisher_adds_a_copy(orders, before, counts, place)
    }
  }
}

// Brings each order of a pool up to the one that has been finished most often.
fn add_missing(edit needed: List<Order>, orders: [Order], counts: [Int]) {
  proved require counts.size == orders.size > 0, every count in counts { count >= 0 }

  claim every order: Order {
    needed.count_of(order) + copies(orders, counts, order)
      == (old needed).count_of(order) + most(counts) * orders.count_of(order)
  }

  highest = counts.max() else panic("a set has at least one order")
  if highest == 0 { return }
  places = sorted_places(orders)
  spec sorted = places.map(place => orders[place])
  for rank, place in places {
    invariant every order: Order {
      needed.count_of(order) + copies(orders, counts[..rank], order)
        == (old needed).count_of(order) + highest * sorted[..rank].count_of(order)
    }

    proof pooling.a_rank_has_one_order(orders, place)
    needed.grow_by(highest - counts[rank], orders[place])
  }
}

// The orders of these sets that have been finished, where each set has `size` orders.
pub spec fn finished_in(sets: [List<Order>], size: Int, roster: Roster) -> [Order] {
  orders_where(sets, (set, place) => roster.is_finished(set * size + place))
}
