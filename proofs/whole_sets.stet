// Why the missing orders make whole sets. The proof follows one order at a time, and counts its
// copies.

part of whole_sets

spec fn are_counts(pools: [List<Int>], size: Int) -> Bool {
  every counts in pools {
    counts.size == size and every count in counts { count >= 0 }
  }
}

spec fn most(counts: [Int]) -> Int {
  claim every count in counts { count <= result }
  claim result >= 0 and (result == 0 or counts.has(result))

  last = counts.last() else return 0
  max(most(counts[..counts.size - 1]), last)
}

// How often a pool has this order finished.
spec fn copies(orders: [Order], counts: [Int], order: Order) -> Int {
  claim result == 0 or any count in counts { count != 0 }

  last = counts.last() else return 0
  rank = counts.size - 1
  copies(orders, counts[..rank], order) + if is_rank_of(orders, rank, order) { last } else { 0 }
}

spec fn finished_copies(sets: [List<Order>], pools: [List<Int>], order: Order) -> Int {
  counts = pools.last() else return 0
  orders = sets.get(pools.size - 1) else return 0
  finished_copies(sets, pools[..pools.size - 1], order) + copies(orders, counts, order)
}

// How often the pools will have this order finished, once they're whole sets.
spec fn whole_copies(sets: [List<Order>], pools: [List<Int>], order: Order) -> Int {
  counts = pools.last() else return 0
  orders = sets.get(pools.size - 1) else return 0
  whole_copies(sets, pools[..pools.size - 1], order) + most(counts) * orders.count_of(order)
}

// How many have finished this order, in the first `places` places of a set.
spec fn finishers(orders: [Order], places: Int, first: Int, roster: Roster, order: Order) -> Int {
  if not 0 < places <= orders.size { return 0 }
  last = places - 1
  finishers(orders, last, first, roster, order)
    + Int(orders[last] == order and roster.is_finished(first + last))
}

// The pools count those who finished the first `done` sets, which are enough to make them whole.
spec fn counts_sets(
  pools: [List<Int>],
  sets: [List<Order>],
  done: Int,
  size: Int,
  roster: Roster,
) -> Bool {
  0 <= done <= sets.size and every order: Order {
    finished_copies(sets, pools, order) == finished_in(sets[..done], size, roster).count_of(order)
      and whole_copies(sets, pools, order) <= all_orders(sets[..done]).count_of(order)
  }
}

proof fn a_finisher_adds_a_copy(orders: [Order], before: [Int], after: [Int], place: Int) {
  require 0 <= place < orders.size, 0 <= rank_of(orders, place) < before.size == after.size
  require every rank, count in after { count == before[rank] + Int(rank == rank_of(orders, place)) }

  claim every order: Order {
    copies(orders, after, order) == copies(orders, before, order) + Int(orders[place] == order)
  } by {
    one_count_goes_up(orders, before, after, rank_of(orders, place), order)
  }

  pooling.a_rank_has_one_order(orders, place)
}

proof fn one_count_goes_up(orders: [Order], before: [Int], after: [Int], rank: Int, order: Order) {
  require before.size == after.size,
    every at, count in after { count == before[at] + Int(at == rank) }

  claim copies(orders, after, order)
    == copies(orders, before, order)
      + Int(0 <= rank < after.size and is_rank_of(orders, rank, order))

  last = after.size - 1
  if last >= 0 {
    one_count_goes_up(orders, before[..last], after[..last], rank, order)
  }
}

// Any set of a pool has the same order at each rank.
proof fn pooled_sets_count_alike(orders: [Order], others: [Order], counts: [Int], order: Order) {
  require is_permutation(orders, others)

  claim copies(orders, counts, order) == copies(others, counts, order)

  if counts.size > 0 {
    pooled_sets_count_alike(orders, others, counts[..counts.size - 1], order)
  }
}

proof fn one_pool_changes(
  before: [List<Int>],
  after: [List<Int>],
  sets: [List<Order>],
  pool: Int,
  order: Order,
) {
  require 0 <= pool < after.size <= sets.size, before.size == after.size
  require every other, counts in after { other == pool or counts == before[other] }

  orders = sets[pool]
  claim finished_copies(sets, after, order) - finished_copies(sets, before, order)
    == copies(orders, after[pool], order) - copies(orders, before[pool], order)
  claim whole_copies(sets, after, order) - whole_copies(sets, before, order)
    == (most(after[pool]) - most(before[pool])) * orders.count_of(order)

  last = after.size - 1
  if pool < last {
    one_pool_changes(before[..last], after[..last], sets, pool, order)
  }
}

proof fn count_by_place(
  orders: [Order],
  places: Int,
  set: Int,
  size: Int,
  roster: Roster,
  order: Order,
) {
  require 0 <= places <= orders.size

  claim finishers(orders, places, set * size, roster, order)
    == orders_of_set_where(
      orders[..places],
      set,
      (number, place) => roster.is_finished(number * size + place),
    ).count_of(order)

  if places > 0 { count_by_place(orders, places - 1, set, size, roster, order) }
}

proof fn one_more_set_is_counted(
  before: [List<Int>],
  after: [List<Int>],
  sets: [List<Order>],
  set: Int,
  size: Int,
  roster: Roster,
) {
  require 0 <= set < sets.size, sets.size == before.size == after.size, sets[set].size == size
  require are_counts(before, size),
    are_counts(after, size),
    counts_sets(before, sets, set, size, roster)

  pool = pool_of(sets, set)

  require every other, counts in after { other == pool or counts == before[other] }
  require every rank, count in after[pool] { count <= before[pool][rank] + 1 }
  require every order: Order {
    copies(sets[set], after[pool], order)
      == copies(sets[set], before[pool], order)
        + finishers(sets[set], size, set * size, roster, order)
  }

  claim counts_sets(after, sets, set + 1, size, roster)

  // The set's finishers count the same under its pool's first set.
  prove is_permutation(sets[pool], sets[set])
  prove every order: Order {
    finished_copies(sets, after, order)
      == finished_in(sets[..set + 1], size, roster).count_of(order)
  } by {
    one_pool_changes(before, after, sets, pool, order)
    pooled_sets_count_alike(sets[pool], sets[set], before[pool], order)
    count_by_place(sets[set], size, set, size, roster, order)
  }

  // Making the pool whole takes at most one more set than it did, and here is one more.
  prove most(after[pool]) <= most(before[pool]) + 1
  prove every order: Order {
    whole_copies(sets, after, order) <= all_orders(sets[..set + 1]).count_of(order)
  }
}

spec fn repeated(orders: [Order], times: Int) -> [Order] {
  if times <= 0 { [] } else { repeated(orders, times - 1) + orders }
}

proof fn repeating_keeps_balance(orders: [Order], times: Int, conditions: [Text]) {
  require times >= 0, is_whole(orders, conditions)

  claim is_whole(repeated(orders, times), conditions)
  claim every order: Order {
    repeated(orders, times).count_of(order) == times * orders.count_of(order)
  }

  if times > 0 {
    repeating_keeps_balance(orders, times - 1, conditions)
    joining_keeps_balance(repeated(orders, times - 1), orders, conditions)
  }
}

// Each pool's set, as many times as its commonest order has been finished.
spec fn made_whole(sets: [List<Order>], pools: [List<Int>]) -> [Order] {
  counts = pools.last() else return []
  orders = sets.get(pools.size - 1) else return []
  made_whole(sets, pools[..pools.size - 1]) + repeated(orders, most(counts))
}

proof fn made_whole_is_whole(sets: [List<Order>], pools: [List<Int>], conditions: [Text]) {
  require conditions.size > 0, pools.size <= sets.size
  require every orders in sets { is_whole(orders, conditions) }

  claim is_whole(made_whole(sets, pools), conditions)
  claim every order: Order {
    made_whole(sets, pools).count_of(order) == whole_copies(sets, pools, order)
  }

  counts = pools.last() else return
  (earlier, orders) = (pools[..pools.size - 1], sets[pools.size - 1])
  made_whole_is_whole(sets, earlier, conditions)
  repeating_keeps_balance(orders, most(counts), conditions)
  joining_keeps_balance(made_whole(sets, earlier), repeated(orders, most(counts)), conditions)
}
