part of pooling

spec fn is_least(orders: [Order], least: Order) -> Bool {
  orders.has(least) and every order in orders { not order < least }
}

// `places` lists a set's places in the sequence that sorts their orders, with ties by place.
spec fn sorts(places: [Int], orders: [Order]) -> Bool {
  is_permutation(places, range_list(0, orders.size))
    and (every place in places { 0 <= place < orders.size })
    and is_permutation(places.map(place => orders[place]), orders)
    and every later in 0..places.size {
      every earlier in 0..later { is_before(orders, places[earlier], places[later]) }
    }
}

proof fn sorted_alike(orders: [Order], places: [Int], others: [Order], other_places: [Int]) {
  require orders.size == others.size, sorts(places, orders), sorts(other_places, others)

  claim is_permutation(orders, others)
    == every rank, place in places { orders[place] == others[other_places[rank]] }

  one = places.map(place => orders[place])
  two = other_places.map(place => others[place])
  prove (one == two) == every rank, place in places { orders[place] == others[other_places[rank]] }
  if is_permutation(orders, others) {
    prove every later in 0..one.size {
      every earlier in 0..later { not one[later] < one[earlier] }
    } by {
      prove is_before(orders, places[earlier], places[later])
    }

    prove every at in 1..two.size { two[at - 1] < two[at] or two[at - 1] == two[at] } by {
      prove is_before(others, other_places[at - 1], other_places[at])
    }

    permutation_sorted(one, two, (a, b) => a < b)
  }
}

proof fn sorting_gives_rank(orders: [Order], places: [Int], rank: Int) {
  require sorts(places, orders), 0 <= rank < places.size

  claim rank_of(orders, places[rank]) == rank

  place = places[rank]
  prove places[..rank].count(other => is_before(orders, other, place)) == rank
  prove places[rank..].count(other => is_before(orders, other, place)) == 0
  prove places.count(other => is_before(orders, other, place)) == rank
  prove range_list(0, orders.size).count(other => is_before(orders, other, place)) == rank
  count_before(orders, place, orders.size)
}

proof fn count_before(orders: [Order], place: Int, size: Int) {
  require 0 <= place < orders.size, 0 <= size <= orders.size

  claim range_list(0, size).count(other => is_before(orders, other, place))
    == orders[..size].count(other => other < orders[place])
      + orders[..min(size, place)].count_of(orders[place])

  if size > 0 { count_before(orders, place, size - 1) }
}

// In a pool, a rank stands for one copy of one order.
pub proof fn ranks_name_orders(orders: [Order], place: Int, others: [Order], other_place: Int) {
  require is_permutation(orders, others), 0 <= place < orders.size, 0 <= other_place < others.size

  order = orders[place]
  claim (rank_of(orders, place) == rank_of(others, other_place))
    == (others[other_place] == order
      and orders[..place].count_of(order) == others[..other_place].count_of(order))

  other = others[other_place]
  prove orders.count(it => it < other) == others.count(it => it < other)
  prove orders[..place].count_of(order) < orders.count_of(order)
  prove others[..other_place].count_of(other) < others.count_of(other)
  if order < other { lower_order_ranks_lower(orders, order, other) }
}

pub proof fn a_rank_has_one_order(orders: [Order], place: Int) {
  require 0 <= place < orders.size

  own = orders[place]
  claim every order: Order {
    is_rank_of(orders, rank_of(orders, place), order) == (own == order)
  } by {
    // Another order's ranks are all below this one's, or all above.
    if order < own { lower_order_ranks_lower(orders, order, own) }
    if own < order { lower_order_ranks_lower(orders, own, order) }
  }
}

proof fn lower_order_ranks_lower(orders: [Order], low: Order, high: Order) {
  require low < high

  claim orders.count(it => it < low) + orders.count_of(low) <= orders.count(it => it < high)

  if orders.size > 0 {
    lower_order_ranks_lower(orders[..orders.size - 1], low, high)
  }
}

pub proof fn pools_have_the_same_orders(sets: [List<Order>], set: Int, other: Int) {
  require 0 <= set < sets.size, 0 <= other < sets.size

  claim (pool_of(sets, set) == pool_of(sets, other)) == is_permutation(sets[set], sets[other])
}

pub proof fn a_pool_is_its_first_set(sets: [List<Order>], set: Int) {
  require 0 <= set < sets.size

  pool = pool_of(sets, set)
  claim 0 <= pool <= set and pool_of(sets, pool) == pool
}

pub proof fn later_sets_change_no_pool(sets: [List<Order>], size: Int, set: Int) {
  require 0 <= set < size <= sets.size

  claim pool_of(sets[..size], set) == pool_of(sets, set)
}

pub proof fn sets_decide(one: FirstSets, other: FirstSets, sets: [List<Order>]) {
  require indexes(one, sets), indexes(other, sets)

  claim identical(one.entry_list(), other.entry_list()) and one == other

  same_members_sorted(one.entry_list(), other.entry_list(), (a, b) => a.value < b.value)
}

pub proof fn ranks_differ(orders: [Order], earlier: Int, later: Int) {
  require 0 <= earlier < later < orders.size

  claim rank_of(orders, earlier) != rank_of(orders, later)

  ranks_name_orders(orders, earlier, orders, later)
}

proof fn rank_is_in_range(orders: [Order], place: Int) {
  require 0 <= place < orders.size

  claim 0 <= rank_of(orders, place) < orders.size
}

pub proof fn every_rank_has_a_place(orders: [Order], rank: Int) {
  require 0 <= rank < orders.size

  claim any place in 0..orders.size { rank_of(orders, place) == rank }

  ranks = range_list(0, orders.size).map(place => rank_of(orders, place))
  prove every place, found in ranks { 0 <= found < orders.size } by {
    rank_is_in_range(orders, place)
  }

  prove every later in 0..ranks.size {
    every earlier in 0..later { ranks[earlier] != ranks[later] }
  } by {
    ranks_differ(orders, earlier, later)
  }

  if not ranks.has(rank) {
    pigeonhole_in_range(ranks + [rank], it => it, 0, orders.size)
  }
}
