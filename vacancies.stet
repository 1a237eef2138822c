// Finds the earliest free slot whose order is short, without searching the study.

part proofs/vacancies

import ./balance { Order }
import ./min_list { MinList, absent }
import ./pooling { FirstSets, pool_of, rank_of }

// The pool and the rank name the slot's order. `turn` is how many earlier slots have that order.
pub data Slot { pool: Size, rank: Size, turn: Size, is_held: Bool }

// One order of a pool. By turn, `free` has each of its slots, or `absent` if that's held.
data Supply { held: Size, free: MinList }

pub type Vacancies {
  first_sets: FirstSets,
  // Every slot of the opened sets.
  pub readonly slots: List<Slot>,
  // Each pool's orders, by rank. There are none at the number of a set that joined an earlier pool.
  pools: List<List<Supply>>,
  // Each pool's earliest free slot whose order is short, or `absent`.
  offers: MinList,
}
  claim every at, slot in @slots {
    slot.pool < @pools.size
      and slot.rank < @pools[slot.pool].size
      and slot.turn == slot_count(@slots[..at], slot.pool, slot.rank)
  }

  claim every pool, supplies in @pools {
    every rank, supply in supplies { is_supply(supply, @slots, pool, rank) }
  }

  claim @offers.items().size == @pools.size
    and every pool, supplies in @pools { is_offer(@offers.items()[pool], supplies) }

pub fn Vacancies.new() -> Vacancies {
  claim result.slots.is_empty()
  claim every size: Int { result.fits([], size) }

  Vacancies { first_sets: Map(), slots: [], pools: [], offers: MinList() }
}

// Rebuilds the vacancies from the sets, and from who has each slot that has been handed out.
pub fn Vacancies.restore(sets: [List<Order>], size: ProofOnly<Int>, holders: [Text?]) -> Vacancies {
  proved require size > 0, every orders in sets { orders.size == size }
  proved require holders.size <= sets.size * size

  claim result.fits(sets, size) and are_held_by(result.slots, holders)

  var restored = Vacancies()
  for set in 0..sets.size { restored.add_last_set(sets[..set + 1]) }
  for slot, holder in holders {
    invariant restored.fits(sets, size) and are_held_by(restored.slots, holders[..slot])

    if holder is not none { restored.set_held(slot, true) }
  }

  restored
}

pub fn Vacancies.earliest_short(self) -> Size? {
  claim if result is some(slot) { is_wanted(@slots, slot) }
  claim every other in 0..@slots.size {
    not is_wanted(@slots, other) or (result is some(slot) and slot <= other)
  }

  slot = @offers.lowest()
  proof if slot != absent { an_offer_is_wanted(self, slot) }
  prove every other in 0..@slots.size { not is_wanted(@slots, other) or slot <= other }

  if slot == absent { none } else { slot }
}

// Adds a set in which every slot is free.
pub fn Vacancies.add_last_set(edit self, sets: [List<Order>]) {
  proved require sets.size > 0, every orders in sets { orders.size == sets[0].size > 0 }
  proved require @fits(sets[..sets.size - 1], sets[0].size)

  claim @fits(sets, sets[0].size)
  claim (old @slots).is_prefix_of(@slots)
  claim every at in old @slots.size..@slots.size { not @slots[at].is_held }

  (pool, ranks) = pooling.add_last(edit @first_sets, sets)
  proof pooling.a_pool_is_its_first_set(sets, sets.size - 1)
  proof if pool < sets.size - 1 { pooling.later_sets_change_no_pool(sets, sets.size - 1, pool) }
  @add_pool(if pool == sets.size - 1 { ranks.size } else { 0 })
  @add_slots(pool, ranks)
  proof a_set_keeps_the_fit(old self, self, sets, sets[0].size, pool, ranks)
}

pub fn Vacancies.set_held(edit self, slot: Size, is_held: Bool) {
  proved require slot < @slots.size and @slots[slot].is_held != is_held

  claim is_changed_at(old self, self, slot, is_held)
  claim every sets: List<List<Order>> {
    every size: Int {
      if (old self).fits(sets, size) { @fits(sets, size) }
    }
  } by {
    // Holding or freeing a slot changes no order's number of slots.
    holding_keeps_the_fit(old self, self, sets, size, slot, is_held)
  }

  Slot { pool, rank, turn, .. } = @slots[slot]
  @slots[slot].is_held = is_held
  edit supply = @pools[pool][rank]
  supply.held += if is_held { 1 } else { -1 }
  supply.free.set(turn, if is_held { absent } else { slot })
  @offers.set(pool, offer(@pools[pool]))
  prove every other_pool, supplies in @pools {
    every other_rank, other in supplies { is_supply(other, @slots, other_pool, other_rank) }
  } by {
    holding_keeps_a_supply(
      (old @pools)[other_pool][other_rank],
      other,
      old @slots,
      @slots,
      other_pool,
      other_rank,
      slot,
      is_held,
    )
  }
}

// Every set has an entry in `pools`, which is empty unless it starts a pool.
fn Vacancies.add_pool(edit self, order_count: Size) {
  claim identical(@first_sets, old @first_sets) and @slots == old @slots
  claim @shape() == old @shape() + [order_count]

  @pools.push(List.filled(order_count, Supply { held: 0, free: MinList() }))
  @offers.push(absent)
}

fn Vacancies.add_slots(edit self, pool: Size, ranks: [Size]) {
  proved require pool < @pools.size, every rank in ranks { rank < @shape()[pool] }
  proved require has_equal_supplies(@slots, @shape()[pool])

  claim identical(@first_sets, old @first_sets) and @shape() == old @shape()
  claim are_added(old @slots, @slots, pool, ranks)

  for done, rank in ranks {
    invariant identical(@first_sets, old @first_sets) and @shape() == old @shape()
    invariant are_added(old @slots, @slots, pool, ranks[..done])

    prove every other in 0..@shape()[pool] {
      held_count(@slots, pool, other) <= slot_count(@slots, pool, rank)
    } by {
      held_are_some(old @slots, pool, other)
    }

    spec before = @slots
    @add_slot(pool, rank)
    proof one_more_is_added(old @slots, before, @slots, pool, ranks[..done + 1])
  }
}

// If the order is short, it has an earlier free slot, so the pool's offer stays as it is.
fn Vacancies.add_slot(edit self, pool: Size, rank: Size) {
  proved require pool < @pools.size and rank < @shape()[pool]
  proved require every other in 0..@shape()[pool] {
    held_count(@slots, pool, other) <= slot_count(@slots, pool, rank)
  }

  claim identical(@first_sets, old @first_sets) and @shape() == old @shape()
  claim is_added(old @slots, @slots, pool, rank)

  prove is_supply(@pools[pool][rank], @slots, pool, rank)
  proof a_short_order_is_on_offer(self, pool, rank)
  edit free = @pools[pool][rank].free
  @slots.push(Slot { pool, rank, turn: free.size(), is_held: false })
  free.push(@slots.size - 1)
  proof adding_keeps_the_offer(
    (old @offers).items()[pool],
    (old @pools)[pool],
    @pools[pool],
    rank,
    old @slots.size,
  )
  prove every other_pool, supplies in @pools {
    every other_rank, other in supplies { is_supply(other, @slots, other_pool, other_rank) }
  } by {
    adding_keeps_a_supply(
      (old @pools)[other_pool][other_rank],
      other,
      old @slots,
      @slots,
      other_pool,
      other_rank,
      pool,
      rank,
    )
  }
}

// The earliest free slot of those orders of a pool that are short, or `absent` if none is.
fn offer(supplies: [Supply]) -> Int {
  claim is_offer(result, supplies)

  var most = 0, earliest = absent
  for done, supply in supplies {
    invariant every earlier in supplies[..done] { earlier.held <= most }
    invariant most == 0 or any other in supplies { other.held == most }

    most = max(most, supply.held)
  }

  for done, supply in supplies {
    invariant every earlier in supplies[..done] {
      earlier.held >= most or every item in earlier.free.items() { earliest <= item }
    }

    invariant earliest == absent
      or any earlier in supplies { earlier.held < most and earlier.free.items().has(earliest) }

    if supply.held < most { earliest = min(earliest, supply.free.lowest()) }
  }

  earliest
}

// The vacancies are those of these sets, each of which has `size` orders.
pub spec fn Vacancies.fits(self, sets: [List<Order>], size: Int) -> Bool {
  opaque

  claim if result { are_slots_of(@slots, sets, size) }

  pooling.indexes(@first_sets, sets)
    and @pools.size == sets.size
    and (every set in 0..sets.size {
      @shape()[set] == if pool_of(sets, set) == set { size } else { 0 }
    })
    and are_slots_of(@slots, sets, size)
}

pub spec fn are_slots_of(slots: [Slot], sets: [List<Order>], size: Int) -> Bool {
  opaque

  claim if result { slots.size == sets.size * size }

  slots.size == sets.size * size
    and has_equal_supplies(slots, size)
    and every at, slot in slots { is_slot_of(slot.pool, slot.rank, at, sets, size) }
}

pub spec fn is_slot_of(pool: Int, rank: Int, at: Int, sets: [List<Order>], size: Int) -> Bool {
  size > 0
    and sets.get(at / size) is some(orders)
    and pool == pool_of(sets, at / size)
    and rank == rank_of(orders, at % size)
    and rank < size
}

// A pool has as many slots of one order as of another.
pub spec fn has_equal_supplies(slots: [Slot], size: Int) -> Bool {
  every pool: Int {
    every rank in 0..size { slot_count(slots, pool, rank) == slot_count(slots, pool, 0) }
  }
}

pub spec fn are_held_by(slots: [Slot], holders: [Text?]) -> Bool {
  every at, slot in slots {
    slot.is_held == (at < holders.size and holders[at] is not none)
  }
}

// The slot is free, and its order is short.
pub spec fn is_wanted(slots: [Slot], at: Int) -> Bool {
  is_short(slots, at) and not slots[at].is_held
}

pub spec fn is_short(slots: [Slot], at: Int) -> Bool {
  0 <= at < slots.size and any rank: Int {
    held_count(slots, slots[at].pool, slots[at].rank) < held_count(slots, slots[at].pool, rank)
  }
}

pub spec fn slot_count(slots: [Slot], pool: Int, rank: Int) -> Int {
  slots.count(slot => slot.pool == pool and slot.rank == rank)
}

pub spec fn held_count(slots: [Slot], pool: Int, rank: Int) -> Int {
  slots.count(slot => slot.pool == pool and slot.rank == rank and slot.is_held)
}

pub spec fn is_changed_at(before: Vacancies, after: Vacancies, at: Int, is_held: Bool) -> Bool {
  0 <= at < before.slots.size
    and after.slots == before.slots.with_item_at(at, Slot { ..before.slots[at], is_held })
    and identical(after.first_sets, before.first_sets)
    and after.shape() == before.shape()
}
