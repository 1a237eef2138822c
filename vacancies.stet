// Finds the earliest free slot whose order is short, without searching the study. Sets that have
// the same orders are pooled, as in pools.stet, and a pool has the number of its first set.

import ./balance { Order }
import ./min_list { MinList, blank }
import ./pools { sorted_places }

// `rank` is where the slot's order comes when its set is sorted, which is the same throughout a
// pool. `turn` is how many of the pool's sets came before.
pub data Slot { pool: Size, rank: Size, turn: Size, is_held: Bool }

// One order of a pool. `free` has its slot in each of the pool's sets, or a blank where that's
// held.
data Supply { held: Size, free: MinList }

pub type Vacancies {
  // For an order that comes first when a set is sorted, the earliest such set.
  first_sets: Map<Order, Size>,
  // Every slot of the opened sets.
  pub readonly slots: List<Slot>,
  // Each pool's orders, by rank. There are none at the number of a set that joined an earlier pool.
  pools: List<List<Supply>>,
  // Each pool's earliest free slot whose order is short.
  offers: MinList,
}

pub fn Vacancies.new() -> Vacancies {
  Vacancies { first_sets: Map(), slots: [], pools: [], offers: MinList() }
}

// Rebuilds the vacancies from the sets, and from who has each slot that has been handed out.
pub fn Vacancies.restore(sets: [List<Order>], holders: [Text?]) -> Vacancies {
  var restored = Vacancies()
  for count in 1..=sets.size { restored.add_last_set(sets[..count]) }
  for slot, holder in holders {
    if holder is not none { restored.set_held(slot, true) }
  }

  restored
}

pub fn Vacancies.earliest_short(self) -> Size? {
  slot = @offers.lowest()
  if slot == blank { none } else { slot }
}

// Adds a set in which every slot is free. A short order has an earlier one, so no offer changes.
pub fn Vacancies.add_last_set(edit self, sets: [List<Order>]) {
  set = sets.size - 1
  places = sorted_places(sets[set])

  // An order decides its Williams square, so only a set that was made by hand takes a second try.
  var pool = copy @first_sets.get_or_insert(sets[set][places[0]], set)
  while pool < set and not has_same_orders(sets[pool], sets[set], places) { pool += 1 }

  @pools.push(List.filled(if pool == set { places.size } else { 0 }, Supply {
    held: 0,
    free: MinList(),
  }))

  @offers.push(blank)

  first = @slots.size
  @slots.grow_by(places.size, Slot {
    pool,
    rank: 0,
    turn: @pools[pool][0].free.size(),
    is_held: false,
  })

  for rank, place in places {
    @slots[first + place].rank = rank
    @pools[pool][rank].free.push(first + place)
  }
}

pub fn Vacancies.set_held(edit self, slot: Size, is_held: Bool) {
  Slot { pool, rank, turn, .. } = @slots[slot]
  @slots[slot].is_held = is_held
  edit supply = @pools[pool][rank]
  supply.held += if is_held { 1 } else { -1 }
  supply.free.set(turn, if is_held { blank } else { slot })
  @offers.set(pool, offer(@pools[pool]))
}

fn has_same_orders(one: [Order], other: [Order], other_places: [Int]) -> Bool {
  for rank, place in sorted_places(one) {
    if one[place] != other[other_places[rank]] { return false }
  }

  true
}

fn offer(pool: [Supply]) -> Int {
  var most = 0, earliest = blank
  for supply in pool { most = max(most, supply.held) }
  for supply in pool {
    if supply.held < most { earliest = min(earliest, supply.free.lowest()) }
  }

  earliest
}
