// Why the missing orders make whole sets. The proof follows one order at a time, and counts its
// copies.

part of pools

spec fn are_sound(pools: Pools, conditions: [Text]) -> Bool {
  every orders, counts in pools {
    counts.size == orders.size > 0
      and is_whole(orders, conditions)
      and every count in counts { count >= 0 }
  }
}

spec fn most(counts: [Int]) -> Int {
  claim every count in counts { count <= result }
  claim result >= 0 and (result == 0 or counts.has(result))

  last = counts.last() else return 0
  max(most(counts[..counts.size - 1]), last)
}

// How often a pool has this order finished.
spec fn copies(orders: [Order], counts: [Int], order: Order) -> Int {
  last = orders.last() else return 0
  rank = orders.size - 1
  copies(orders[..rank], counts, order)
    + if last == order and rank < counts.size { counts[rank] } else { 0 }
}

spec fn finished_copies(pools: [MapEntry<List<Order>, List<Int>>], order: Order) -> Int {
  pools.sum(pool => copies(pool.key, pool.value, order))
}

// How often the pools will have this order finished, once they're whole sets.
spec fn whole_copies(pools: [MapEntry<List<Order>, List<Int>>], order: Order) -> Int {
  pools.sum(pool => most(pool.value) * pool.key.count_of(order))
}

proof fn count_by_place(orders: [Order], set: Int, passes: fn(Int, Int) -> Bool, order: Order) {
  claim range_list(0, orders.size).count(place => orders[place] == order and passes(set, place))
    == orders_of_set_where(orders, set, passes).count_of(order)

  if orders.size > 0 {
    count_by_place(orders[..orders.size - 1], set, passes, order)
  }
}

proof fn finished_in_one_more_set(sets: [List<Order>], size: Int, roster: Roster) {
  require sets.size > 0

  last = sets.size - 1
  claim every order: Order {
    finished_in(sets, size, roster).count_of(order)
      == finished_in(sets[..last], size, roster).count_of(order)
        + range_list(0, sets[last].size)
          .count(place => sets[last][place] == order and roster.is_finished(last * size + place))
  } by {
    count_by_place(sets[last], last, (set, place) => roster.is_finished(set * size + place), order)
  }
}

proof fn finishers_add_copies(
  orders: [Order],
  places: [Int],
  before: [Int],
  after: [Int],
  first_slot: Int,
  roster: Roster,
  order: Order,
) {
  require places.size <= before.size == after.size,
    every place in places { 0 <= place < orders.size }
  require every rank, place in places {
    after[rank] == before[rank] + Int(roster.is_finished(first_slot + place))
  }

  sorted = places.map(place => orders[place])
  claim copies(sorted, after, order)
    == copies(sorted, before, order)
      + places.count(place => orders[place] == order and roster.is_finished(first_slot + place))

  if places.size > 0 {
    earlier = places[..places.size - 1]
    finishers_add_copies(orders, earlier, before, after, first_slot, roster, order)
  }
}

spec fn repeated(orders: [Order], times: Int) -> [Order] {
  if times <= 0 { [] } else { repeated(orders, times - 1) + orders }
}

proof fn repeating_keeps_balance(orders: [Order], times: Int, conditions: [Text]) {
  require times >= 0, is_whole(orders, conditions)

  claim is_whole(repeated(orders, times), conditions)
  claim every order: Order {
    repeated(orders, times).count_of(order) == times * orders.count_of(order)
  }

  if times > 0 {
    repeating_keeps_balance(orders, times - 1, conditions)
    joining_keeps_balance(repeated(orders, times - 1), orders, conditions)
  }
}

spec fn whole_sets(pools: [MapEntry<List<Order>, List<Int>>]) -> [Order] {
  last = pools.last() else return []
  whole_sets(pools[..pools.size - 1]) + repeated(last.key, most(last.value))
}

proof fn whole_sets_are_whole(pools: [MapEntry<List<Order>, List<Int>>], conditions: [Text]) {
  require conditions.size > 0, every pool in pools { is_whole(pool.key, conditions) }

  claim is_whole(whole_sets(pools), conditions)
  claim every order: Order {
    whole_sets(pools).count_of(order) == whole_copies(pools, order)
  }

  last = pools.last() else return
  earlier = pools[..pools.size - 1]
  whole_sets_are_whole(earlier, conditions)
  repeating_keeps_balance(last.key, most(last.value), conditions)
  joining_keeps_balance(whole_sets(earlier), repeated(last.key, most(last.value)), conditions)
}
