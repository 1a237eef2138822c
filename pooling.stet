// Says which pool a set belongs to, and which of the pool's orders each of its places has. Sets
// that have the same orders are pooled, as in pools.stet. A pool has the number of its first set,
// and an order's rank is where it comes when its set is sorted.

part proofs/pooling

import ./balance { Order }
import ./pools { is_before, sorted_places }

// For each order that comes first in some sorted set, the earliest such set. A map of whole sets
// would hold a second copy of every name in a study that seldom repeats a set.
pub type FirstSets = Map<Order, Size>

// Indexes the last of these sets, and returns its pool and the rank at each of its places.
pub fn add_last(edit first_sets: FirstSets, sets: [List<Order>]) -> (Size, List<Size>) {
  proved require sets.size > 0 and indexes(first_sets, sets[..sets.size - 1])
  proved require every orders in sets { orders.size == sets[0].size > 0 }

  spec last = sets[sets.size - 1]
  claim indexes(first_sets, sets)
  claim result.0 == pool_of(sets, sets.size - 1)
  claim result.1.size == last.size
    and every place, rank in result.1 { rank == rank_of(last, place) and rank < last.size }

  claim every rank in 0..last.size { result.1.count_of(rank) == 1 }

  set = sets.size - 1
  places = sorted_places(sets[set])
  var pool = earliest_with(edit first_sets, sets, sets[set][places[0]])

  // An order decides its Williams square, so only a set that was made by hand takes a second try.
  while pool < set and not has_same_orders(sets[pool], sets[set], places) {
    decreases set - pool

    pool += 1
  }

  prove every rank, place in places { rank_of(last, place) == rank } by {
    sorting_gives_rank(last, places, rank)
  }

  (pool, inverse(places))
}

fn earliest_with(edit first_sets: FirstSets, sets: [List<Order>], least: Order) -> Size {
  proved require sets.size > 0 and indexes(first_sets, sets[..sets.size - 1])
  proved require is_least(sets[sets.size - 1], least)

  claim indexes(first_sets, sets)
  claim result < sets.size
  claim every earlier in 0..result { not is_permutation(sets[earlier], sets[sets.size - 1]) }

  first_sets.get_or_insert(least, sets.size - 1)
}

fn has_same_orders(orders: [Order], others: [Order], other_places: [Int]) -> Bool {
  proved require orders.size == others.size, sorts(other_places, others)

  claim result == is_permutation(orders, others)

  places = sorted_places(orders)
  proof sorted_alike(orders, places, others, other_places)
  for rank, place in places {
    if orders[place] != others[other_places[rank]] { return false }
  }

  true
}

fn inverse(places: [Int]) -> List<Size> {
  proved require is_permutation(places, range_list(0, places.size))

  claim result.size == places.size
  claim every place, rank in result { rank < places.size and places[rank] == place }
  claim every rank in 0..places.size { result.count_of(rank) == 1 }

  var ranks = List.filled(places.size, Size(0))
  for rank, place in places { ranks[place] = rank }
  ranks
}

// The earliest set that has the same orders as this one.
pub spec fn pool_of(sets: [List<Order>], set: Int) -> Int {
  orders = sets.get(set) else return set
  sets.find_where(others => is_permutation(others, orders)) else set
}

// How many of a set's orders come before this one when it's sorted. Copies keep their sequence.
pub spec fn rank_of(orders: [Order], place: Int) -> Int {
  order = orders.get(place) else return 0
  orders.count(other => other < order) + orders[..place].count_of(order)
}

pub spec fn indexes(first_sets: FirstSets, sets: [List<Order>]) -> Bool {
  (every least, set in first_sets {
    set < sets.size
      and is_least(sets[set], least)
      and every earlier in 0..set { not is_least(sets[earlier], least) }
  })
    and (every orders in sets {
      every order in orders { not is_least(orders, order) or first_sets.has(order) }
    })
    and every later, entry in first_sets.entry_list() {
      every earlier in 0..later { first_sets.entry_list()[earlier].value < entry.value }
    }
}
