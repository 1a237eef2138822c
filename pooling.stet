// Says which pool a set belongs to, and which of the pool's orders each of its places has. Sets
// that have the same orders are pooled, as is always possible with two or three conditions: AB from
// one set and BA from the next balance each other. A pool has the number of its first set, and an
// order's rank is where it comes when its set is sorted.
//
// vacancies.stet keeps each slot's pool and rank, and chooses a newcomer's order by them. A report
// has to go by the same ones, in whole_sets.stet, or recruits wouldn't get the orders that it
// lists.

part proofs/pooling

import ./balance { Order }

// For each order that comes first in some sorted set, the earliest such set. A map of whole sets
// would hold a second copy of every name in a study that seldom repeats a set.
pub type FirstSets = Map<Order, Size>

// Indexes the last of these sets, and returns its pool and the rank at each of its places.
pub fn add_last(edit first_sets: FirstSets, sets: [List<Order>]) -> (Size, List<Size>) {
  proved require sets.size > 0 and indexes(first_sets, sets[..sets.size - 1])
  proved require every orders in sets { orders.size == sets[0].size > 0 }

  spec last = sets[sets.size - 1]
  claim indexes(first_sets, sets)
  claim result.0 == pool_of(sets, sets.size - 1)
  claim result.1.size == last.size
    and every place, rank in result.1 { rank == rank_of(last, place) and rank < last.size }

  claim every rank in 0..last.size { result.1.count_of(rank) == 1 }

  set = sets.size - 1
  places = sorted_places(sets[set])
  var pool = earliest_with(edit first_sets, sets, sets[set][places[0]])

  // An order decides its Williams square, so only a set that was made by hand takes a second try.
  while pool < set and not has_same_orders(sets[pool], sets[set], places) {
    decreases set - pool

    pool += 1
  }

  (pool, inverse(places))
}

// The places of a set, in the sequence that sorts their orders.
pub fn sorted_places(orders: [Order]) -> List<Int> {
  claim is_permutation(result, range_list(0, orders.size))
  claim every place in result { 0 <= place < orders.size }
  claim is_permutation(result.map(place => orders[place]), orders)
  claim every later in 0..result.size {
    every earlier in 0..later { is_before(orders, result[earlier], result[later]) }
  }

  claim every rank, place in result { rank_of(orders, place) == rank } by {
    sorting_gives_rank(orders, result, rank)
  }

  places = List.filled_by(orders.size, place => place)
  prove places.map(place => orders[place]) == orders

  sorted = places.sorted_by(place => orders[place][..])
  prove every later in 0..sorted.size {
    every earlier in 0..later { not orders[sorted[later]] < orders[sorted[earlier]] }
  }

  prove every later in 0..sorted.size {
    every earlier in 0..later {
      orders[sorted[earlier]] < orders[sorted[later]]
        or orders[sorted[later]] == orders[sorted[earlier]]
    }
  }

  prove every later in 0..sorted.size {
    every earlier in 0..later {
      orders[sorted[earlier]] < orders[sorted[later]] or sorted[earlier] < sorted[later]
    }
  }

  sorted
}

fn earliest_with(edit first_sets: FirstSets, sets: [List<Order>], least: Order) -> Size {
  proved require sets.size > 0 and indexes(first_sets, sets[..sets.size - 1])
  proved require is_least(sets[sets.size - 1], least)

  claim indexes(first_sets, sets)
  claim result < sets.size
  claim every earlier in 0..result { not is_permutation(sets[earlier], sets[sets.size - 1]) }

  first_sets.get_or_insert(least, sets.size - 1)
}

fn has_same_orders(orders: [Order], others: [Order], other_places: [Int]) -> Bool {
  proved require orders.size == others.size, sorts(other_places, others)

  claim result == is_permutation(orders, others)

  places = sorted_places(orders)
  proof sorted_alike(orders, places, others, other_places)
  for rank, place in places {
    if orders[place] != others[other_places[rank]] { return false }
  }

  true
}

fn inverse(places: [Int]) -> List<Size> {
  proved require is_permutation(places, range_list(0, places.size))

  claim result.size == places.size
  claim every place, rank in result { rank < places.size and places[rank] == place }
  claim every rank in 0..places.size { result.count_of(rank) == 1 }

  var ranks = List.filled(places.size, Size(0))
  for rank, place in places { ranks[place] = rank }
  ranks
}

// The earliest set that has the same orders as this one.
pub spec fn pool_of(sets: [List<Order>], set: Int) -> Int {
  orders = sets.get(set) else return set
  sets.find_where(others => is_permutation(others, orders)) else set
}

// How many of a set's orders come before this one when it's sorted. Copies keep their sequence.
pub spec fn rank_of(orders: [Order], place: Int) -> Int {
  order = orders.get(place) else return 0
  orders.count(other => other < order) + orders[..place].count_of(order)
}

// The set has this order at this rank.
pub spec fn is_rank_of(orders: [Order], rank: Int, order: Order) -> Bool {
  lower = orders.count(other => other < order)
  lower <= rank < lower + orders.count_of(order)
}

// One place comes before another when their set is sorted. Copies of an order keep their sequence.
pub spec fn is_before(orders: [Order], place: Int, other: Int) -> Bool {
  orders.get(place) is some(one)
    and orders.get(other) is some(two)
    and (one < two or (one == two and place < other))
}

pub spec fn indexes(first_sets: FirstSets, sets: [List<Order>]) -> Bool {
  (every least, set in first_sets {
    set < sets.size
      and is_least(sets[set], least)
      and every earlier in 0..set { not is_least(sets[earlier], least) }
  })
    and (every orders in sets {
      every order in orders { not is_least(orders, order) or first_sets.has(order) }
    })
    and every later, entry in first_sets.entry_list() {
      every earlier in 0..later { first_sets.entry_list()[earlier].value < entry.value }
    }
}
