part of vacancies

// How many orders each entry of `pools` has.
spec fn Vacancies.shape(self) -> [Int] { @pools.map(supplies => supplies.size) }

// The supply agrees with the slots that have its order.
spec fn is_supply(supply: Supply, slots: [Slot], pool: Int, rank: Int) -> Bool {
  opaque
  items = supply.free.items()
  supply.held == held_count(slots, pool, rank)
    and items.size == slot_count(slots, pool, rank)
    and (every at, slot in slots {
      slot.pool != pool
        or slot.rank != rank
        or (slot.turn < items.size and items[slot.turn] == if slot.is_held { absent } else { at })
    })
    and every turn, at in items {
      at == absent
        or (0 <= at < slots.size
          and slots[at].pool == pool
          and slots[at].rank == rank
          and slots[at].turn == turn
          and not slots[at].is_held)
    }
}

spec fn is_behind(supply: Supply, supplies: [Supply]) -> Bool {
  any other in supplies { supply.held < other.held }
}

// The offer is the lowest item of the supplies that are behind.
spec fn is_offer(offer: Int, supplies: [Supply]) -> Bool {
  opaque
  (every supply in supplies {
    not is_behind(supply, supplies) or every item in supply.free.items() { offer <= item }
  })
    and (offer == absent or any supply in supplies {
      is_behind(supply, supplies) and supply.free.items().has(offer)
    })
}

spec fn have_turns(slots: [Slot]) -> Bool {
  every at, slot in slots { slot.turn == slot_count(slots[..at], slot.pool, slot.rank) }
}

spec fn is_added(before: [Slot], after: [Slot], pool: Int, rank: Int) -> Bool {
  after.last() is some(last)
    and after == before + [last]
    and last.pool == pool
    and last.rank == rank
    and not last.is_held
    and last.turn == slot_count(before, pool, rank)
}

spec fn are_added(before: [Slot], after: [Slot], pool: Int, ranks: [Size]) -> Bool {
  after.size == before.size + ranks.size
    and before.is_prefix_of(after)
    and (every at in before.size..after.size {
      after[at].pool == pool and after[at].rank == ranks[at - before.size] and not after[at].is_held
    })
    and every any_pool: Int {
      every rank: Int {
        held_count(after, any_pool, rank) == held_count(before, any_pool, rank)
          and slot_count(after, any_pool, rank)
            == slot_count(before, any_pool, rank)
              + if any_pool == pool { ranks.count(it => it == rank) } else { 0 }
      }
    }
}

proof fn one_more_is_added(start: [Slot], before: [Slot], after: [Slot], pool: Int, ranks: [Size]) {
  require ranks.size > 0, are_added(start, before, pool, ranks[..ranks.size - 1])
  require is_added(before, after, pool, ranks[ranks.size - 1])

  claim are_added(start, after, pool, ranks)
}

proof fn held_are_some(slots: [Slot], pool: Int, rank: Int) {
  claim held_count(slots, pool, rank) <= slot_count(slots, pool, rank)
  claim (held_count(slots, pool, rank) < slot_count(slots, pool, rank))
    == any slot in slots { slot.pool == pool and slot.rank == rank and not slot.is_held }
}

proof fn turns_differ(slots: [Slot], earlier: Int, later: Int) {
  require have_turns(slots), 0 <= earlier < later < slots.size
  require slots[earlier].pool == slots[later].pool, slots[earlier].rank == slots[later].rank

  claim slots[earlier].turn < slots[later].turn

  prove slots[..later] == slots[..earlier] + [slots[earlier]] + slots[earlier + 1..later]
}

proof fn holding_keeps_a_supply(
  was: Supply,
  now: Supply,
  before: [Slot],
  after: [Slot],
  pool: Int,
  rank: Int,
  at: Int,
  is_held: Bool,
) {
  require 0 <= at < before.size, after == before.with_item_at(at, Slot { ..before[at], is_held })
  require before[at].is_held != is_held, have_turns(before), is_supply(was, before, pool, rank)
  require if before[at].pool == pool and before[at].rank == rank {
    now.held == was.held + (if is_held { 1 } else { -1 })
      and before[at].turn < was.free.items().size
      and now.free.items()
        == was.free.items().with_item_at(before[at].turn, if is_held { absent } else { at })
  } else {
    now == was
  }

  claim is_supply(now, after, pool, rank)

  prove every other, slot in before {
    other == at
      or slot.pool != before[at].pool
      or slot.rank != before[at].rank
      or slot.turn != before[at].turn
  } by {
    if other != at and slot.pool == before[at].pool and slot.rank == before[at].rank {
      turns_differ(before, min(at, other), max(at, other))
    }
  }
}

proof fn adding_keeps_a_supply(
  was: Supply,
  now: Supply,
  before: [Slot],
  after: [Slot],
  pool: Int,
  rank: Int,
  new_pool: Int,
  new_rank: Int,
) {
  require is_added(before, after, new_pool, new_rank), is_supply(was, before, pool, rank)
  require if new_pool == pool and new_rank == rank {
    now.held == was.held and now.free.items() == was.free.items() + [before.size]
  } else {
    now == was
  }

  claim is_supply(now, after, pool, rank)
}

proof fn a_short_order_is_on_offer(vacancies: Vacancies, pool: Int, rank: Int) {
  require 0 <= pool < vacancies.pools.size, 0 <= rank < vacancies.pools[pool].size
  require every other in 0..vacancies.pools[pool].size {
    held_count(vacancies.slots, pool, other) <= slot_count(vacancies.slots, pool, rank)
  }

  supplies = vacancies.pools[pool]
  claim not is_behind(supplies[rank], supplies)
    or vacancies.offers.items()[pool] < vacancies.slots.size

  slots = vacancies.slots
  prove every other, supply in supplies { supply.held == held_count(slots, pool, other) }
}

proof fn adding_keeps_the_offer(
  offer: Int,
  before: [Supply],
  after: [Supply],
  rank: Int,
  slot: Int,
) {
  require is_offer(offer, before), 0 <= rank < before.size == after.size
  require every other, supply in after { other == rank or supply == before[other] }
  require after[rank].held == before[rank].held
  require after[rank].free.items() == before[rank].free.items() + [slot]
  require not is_behind(before[rank], before) or offer < slot

  claim is_offer(offer, after)
}

proof fn behind_is_short(vacancies: Vacancies, at: Int) {
  require 0 <= at < vacancies.slots.size

  slots = vacancies.slots
  pool = slots[at].pool
  supplies = vacancies.pools[pool]
  claim is_short(slots, at) == is_behind(supplies[slots[at].rank], supplies)

  prove every other, supply in supplies { supply.held == held_count(slots, pool, other) }
}

proof fn an_offer_is_wanted(vacancies: Vacancies, offer: Int) {
  require offer != absent, vacancies.offers.items().has(offer)

  claim is_wanted(vacancies.slots, offer)

  // An offer is a free slot of an order that's behind in its pool.
  pool = vacancies.offers.items().find_where(it => it == offer) else return
  supplies = vacancies.pools[pool]

  rank =
    supplies.find_where(it => is_behind(it, supplies) and it.free.items().has(offer)) else return
  prove is_supply(supplies[rank], vacancies.slots, pool, rank)

  // And an order that's behind is short.
  behind_is_short(vacancies, offer)
}

proof fn holding_keeps_the_fit(
  before: Vacancies,
  after: Vacancies,
  sets: [List<Order>],
  size: Int,
  at: Int,
  is_held: Bool,
) {
  require before.fits(sets, size), is_changed_at(before, after, at, is_held)

  claim after.fits(sets, size)

  prove every pool: Int {
    every rank: Int {
      slot_count(after.slots, pool, rank) == slot_count(before.slots, pool, rank)
    }
  }
}

proof fn a_set_keeps_the_fit(
  before: Vacancies,
  after: Vacancies,
  sets: [List<Order>],
  size: Int,
  pool: Int,
  ranks: [Size],
) {
  require sets.size > 0, ranks.size == size > 0, before.fits(sets[..sets.size - 1], size)
  require pooling.indexes(after.first_sets, sets), pool == pool_of(sets, sets.size - 1)
  require after.shape() == before.shape() + [if pool == sets.size - 1 { size } else { 0 }]
  require are_added(before.slots, after.slots, pool, ranks)
  require every place, rank in ranks { rank == rank_of(sets[sets.size - 1], place) and rank < size }
  require every rank in 0..size { ranks.count_of(rank) == 1 }

  claim after.fits(sets, size)

  last = sets.size - 1
  prove every set in 0..last { pool_of(sets[..last], set) == pool_of(sets, set) }

  prove every rank in 0..size { ranks.count(it => it == rank) == 1 }
  prove has_equal_supplies(after.slots, size)
}

pub proof fn a_set_has_its_slots(slots: [Slot], sets: [List<Order>], size: Int, set: Int) {
  require are_slots_of(slots, sets, size), 0 <= set < sets.size, sets[set].size == size > 0

  first = set * size
  claim 0 <= first and first + size <= slots.size
  claim every place, slot in slots[first..first + size] {
    slot.pool == pool_of(sets, set) and slot.rank == rank_of(sets[set], place) < size
  }

  claim slots[first].pool == pool_of(sets, set) <= set
  claim slots[first..first + size].all_distinct(slot => slot.rank)

  prove every later in 0..size {
    every earlier in 0..later { rank_of(sets[set], earlier) != rank_of(sets[set], later) }
  } by {
    pooling.ranks_differ(sets[set], earlier, later)
  }
}

// A short order has a free slot in one of its pool's sets.
pub proof fn a_short_order_is_wanted(slots: [Slot], size: Int, at: Int) {
  require has_equal_supplies(slots, size),
    is_short(slots, at),
    every slot in slots { slot.rank < size }

  claim any other in 0..slots.size { is_wanted(slots, other) }

  none_is_held_more(slots, size, at)
}

proof fn none_is_held_more(slots: [Slot], size: Int, at: Int) {
  require has_equal_supplies(slots, size),
    0 <= at < slots.size,
    every slot in slots { slot.rank < size }

  pool = slots[at].pool
  claim every rank: Int {
    held_count(slots, pool, rank) <= slot_count(slots, pool, slots[at].rank)
  } by {
    held_are_some(slots, pool, rank)
  }
}

// If an order is short for want of just one slot, some other order of its pool has every slot held.
// So any free slot of that pool is wanted too.
pub proof fn every_free_slot_is_wanted(slots: [Slot], size: Int, at: Int, free: Int) {
  require has_equal_supplies(slots, size),
    is_wanted(slots, at),
    every slot in slots { slot.rank < size }
  require every other, slot in slots {
    other == at or slot.is_held or slot.pool != slots[at].pool or slot.rank != slots[at].rank
  }

  require 0 <= free < slots.size, not slots[free].is_held, slots[free].pool == slots[at].pool

  claim is_wanted(slots, free)

  Slot { pool, rank, .. } = slots[at]
  held_are_some(slots, pool, slots[free].rank)
  prove held_count(slots, pool, rank) == slot_count(slots, pool, rank) - 1
}

pub spec fn is_copy(one: Vacancies, other: Vacancies) -> Bool {
  one == other and identical(one.first_sets.entry_list(), other.first_sets.entry_list())
}

// The rest follows from the sets, and from which slots are held.
pub proof fn sets_and_holders_decide(
  one: Vacancies,
  other: Vacancies,
  sets: [List<Order>],
  size: Int,
  holders: [Text?],
) {
  require one.fits(sets, size), are_held_by(one.slots, holders)
  require other.fits(sets, size), are_held_by(other.slots, holders)

  claim is_copy(one, other)

  pooling.sets_decide(one.first_sets, other.first_sets, sets)

  turns_follow(one.slots, other.slots, one.slots.size)
  prove every pool, supplies in one.pools { supplies == other.pools[pool] } by {
    prove one.shape()[pool] == other.shape()[pool]
    prove every rank, supply in supplies { supply == other.pools[pool][rank] } by {
      slots_decide_a_supply(supply, other.pools[pool][rank], one.slots, pool, rank)
    }
  }

  min_list.items_decide(one.offers, other.offers)
}

proof fn turns_follow(one: [Slot], other: [Slot], size: Int) {
  require have_turns(one), have_turns(other), 0 <= size <= one.size == other.size
  require every at, slot in one {
    slot.pool == other[at].pool
      and slot.rank == other[at].rank
      and slot.is_held == other[at].is_held
  }

  claim one[..size] == other[..size]

  if size > 0 { turns_follow(one, other, size - 1) }
}

proof fn slots_decide_a_supply(one: Supply, other: Supply, slots: [Slot], pool: Int, rank: Int) {
  require is_supply(one, slots, pool, rank), is_supply(other, slots, pool, rank)

  claim one == other

  min_list.items_decide(one.free, other.free)
}
