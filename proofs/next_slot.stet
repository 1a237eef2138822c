// Why the slot that the index of vacancies offers is the place that goes next.

part of counterbalance

proof fn slot_has_its_order(study: Study, slot: Int) {
  require 0 <= slot < study.vacancies.slots.size

  size = study.set_size()
  (set, place) = (slot / size, slot % size)
  found = study.vacancies.slots[slot]
  claim 0 <= set < study.sets.size and 0 <= place < size == study.sets[set].size
  claim found.pool == pooling.pool_of(study.sets, set)
  claim found.rank == pooling.rank_of(study.sets[set], place) and found.rank < size
  claim found.is_held == study.is_held(set, place)

  prove vacancies.is_slot_of(found.pool, found.rank, slot, study.sets, size)
  slot_is_held(study, set, place)
}

proof fn alike_slots_have_one_order(study: Study, slot: Int, other: Int) {
  require 0 <= slot < study.vacancies.slots.size, 0 <= other < study.vacancies.slots.size

  size = study.set_size()
  slots = study.vacancies.slots
  claim are_alike(study.sets, slot / size, slot % size, other / size, other % size)
    == (slots[slot].pool == slots[other].pool and slots[slot].rank == slots[other].rank)

  slot_has_its_order(study, slot)
  slot_has_its_order(study, other)
  pooling.pools_have_the_same_orders(study.sets, slot / size, other / size)
  if is_permutation(study.sets[slot / size], study.sets[other / size]) {
    pooling.ranks_name_orders(
      study.sets[slot / size],
      slot % size,
      study.sets[other / size],
      other % size,
    )
  }
}

proof fn holders_are_counted(study: Study, set: Int, place: Int) {
  require 0 <= set < study.sets.size, 0 <= place < study.set_size()

  size = study.set_size()
  slots = study.vacancies.slots
  at = set * size + place
  claim 0 <= at < slots.size and at / size == set and at % size == place
  claim study.holders_in_pool(set, place)
    == vacancies.held_count(slots, slots[at].pool, slots[at].rank)

  vacancies.Slot { pool, rank, .. } = slots[at]
  prove every other, slot in slots {
    (study.is_held(other / size, other % size)
        and are_alike(study.sets, other / size, other % size, set, place))
      == (slot.pool == pool and slot.rank == rank and slot.is_held)
  } by {
    slot_has_its_order(study, other)
    alike_slots_have_one_order(study, other, at)
  }
}

// Each order of a pool has a place in each of its sets.
proof fn set_has_the_order(study: Study, set: Int, slot: Int) {
  require 0 <= set < study.sets.size, 0 <= slot < study.vacancies.slots.size
  require study.vacancies.slots[slot].pool == pooling.pool_of(study.sets, set)

  found = study.vacancies.slots[slot]
  claim any place in 0..study.set_size() {
    study.holders_in_pool(set, place)
      == vacancies.held_count(study.vacancies.slots, found.pool, found.rank)
  }

  size = study.set_size()
  pooling.every_rank_has_a_place(study.sets[set], found.rank)
  place = range_list(0, size).first_where(it => pooling.rank_of(study.sets[set], it) == found.rank)
    else return
  holders_are_counted(study, set, place)
  slot_has_its_order(study, set * size + place)
}

proof fn short_means_short(study: Study, set: Int, place: Int) {
  require 0 <= set < study.sets.size, 0 <= place < study.set_size()

  size = study.set_size()
  slots = study.vacancies.slots
  at = set * size + place
  claim 0 <= at < slots.size and study.is_short(set, place) == vacancies.is_short(slots, at)
  claim study.is_wanted(set, place) == vacancies.is_wanted(slots, at)

  holders_are_counted(study, set, place)
  slot_has_its_order(study, at)
  pool = slots[at].pool
  held = study.holders_in_pool(set, place)
  prove every other in 0..size {
    if held < study.holders_in_pool(set, other) { vacancies.is_short(slots, at) }
  } by {
    holders_are_counted(study, set, other)
    slot_has_its_order(study, set * size + other)
  }

  prove every rank: Int {
    if held < vacancies.held_count(slots, pool, rank) { study.is_short(set, place) }
  } by {
    prove any slot in slots { slot.pool == pool and slot.rank == rank }
    if slots.find_where(slot => slot.pool == pool and slot.rank == rank) is some(other) {
      set_has_the_order(study, set, other)
    }
  }
}

proof fn wanted_slot_goes_next(study: Study, slot: Int) {
  require vacancies.is_wanted(study.vacancies.slots, slot)
  require every other in 0..slot { not vacancies.is_wanted(study.vacancies.slots, other) }

  size = study.set_size()
  (set, place) = (slot / size, slot % size)
  claim study.goes_next(set, place) and study.is_short(set, place)

  short_means_short(study, set, place)
  prove every earlier in 0..place { not study.is_wanted(set, earlier) } by {
    short_means_short(study, set, earlier)
  }

  prove every earlier_set in 0..set {
    every any_place in 0..size { not study.is_wanted(earlier_set, any_place) }
  } by {
    short_means_short(study, earlier_set, any_place)
  }
}

proof fn nothing_is_short(study: Study) {
  require every slot in 0..study.vacancies.slots.size {
    not vacancies.is_wanted(study.vacancies.slots, slot)
  }

  claim not study.has_a_short_order()

  size = study.set_size()
  slots = study.vacancies.slots
  prove every set in 0..study.sets.size {
    every place in 0..size { not study.is_short(set, place) }
  } by {
    short_means_short(study, set, place)
    if study.is_short(set, place) {
      vacancies.a_short_order_is_wanted(slots, size, set * size + place)
    }
  }
}

proof fn supplies_are_equal(study: Study) {
  claim vacancies.has_equal_supplies(study.vacancies.slots, study.set_size())
  claim every at, slot in study.vacancies.slots { slot.rank < study.set_size() } by {
    slot_has_its_order(study, at)
  }
}

// If the earliest wanted slot were past the first that nobody has had, both would be in the last
// set, and it would be its order's only free slot. The earlier one would then be wanted too.
proof fn wanted_slot_skips_none(study: Study, slot: Int) {
  require vacancies.is_wanted(study.vacancies.slots, slot)
  require every other in 0..slot { not vacancies.is_wanted(study.vacancies.slots, other) }

  claim slot <= study.roster.holders.size

  fresh = study.roster.holders.size
  if slot <= fresh { return }
  size = study.set_size()
  slots = study.vacancies.slots
  supplies_are_equal(study)
  slot_has_its_order(study, slot)
  slot_has_its_order(study, fresh)
  prove fresh / size == slot / size == study.sets.size - 1
  prove every other, found in slots {
    other == slot
      or found.is_held
      or found.pool != slots[slot].pool
      or found.rank != slots[slot].rank
  } by {
    if other > slot {
      slot_has_its_order(study, other)
      prove other / size == slot / size and other % size > slot % size
      pooling.ranks_differ(study.sets[slot / size], slot % size, other % size)
    }
  }

  vacancies.every_free_slot_is_wanted(slots, size, slot, fresh)
}
