// Chooses a newcomer's slot, and states the rule that the choice is proved to keep.

part of counterbalance

// The slot for a newcomer. It's past the opened sets if none of theirs is free.
fn Study.next_slot(self) -> Size {
  spec size = @set_size()
  spec holders = @roster.holders
  claim @goes_next(result / size, result % size)
  claim result == @roster.first_free()
    or (@is_short(result / size, result % size)
      and @roster.first_free() < result < @sets.size * size)

  // No slot is skipped, which loading relies on.
  claim result == holders.size or (result < holders.size and holders[result] is none)

  if @vacancies.earliest_short() is some(slot) {
    proof wanted_slot_goes_next(self, slot)
    proof wanted_slot_skips_none(self, slot)
    return slot
  }

  proof nothing_is_short(self)
  @roster.first_free()
}

// Whether the first free slot is past the sets that have been opened.
fn Study.needs_a_set(self) -> Bool { @roster.first_free() / @set_size() == @sets.size }

// The earliest free place whose order is short, or if no order is short, the earliest free place.
pub spec fn Study.goes_next(self, set: Int, place: Int) -> Bool {
  opaque
  if @has_a_short_order() { @is_earliest_wanted(set, place) } else { @is_earliest_free(set, place) }
}

pub spec fn Study.has_a_short_order(self) -> Bool {
  any set in 0..@sets.size {
    any place in 0..@set_size() { @is_short(set, place) }
  }
}

// This place is wanted and none before it is, going by set and then by place.
pub spec fn Study.is_earliest_wanted(self, set: Int, place: Int) -> Bool {
  @is_wanted(set, place)
    and (every earlier in 0..place { not @is_wanted(set, earlier) })
    and every earlier_set in 0..set {
      every any_place in 0..@set_size() { not @is_wanted(earlier_set, any_place) }
    }
}

// The place is free, and its order is short.
pub spec fn Study.is_wanted(self, set: Int, place: Int) -> Bool {
  opaque
  @is_short(set, place) and not @is_held(set, place)
}

// In its pool, fewer people hold this order than hold some other.
pub spec fn Study.is_short(self, set: Int, place: Int) -> Bool {
  opaque
  0 <= set < @sets.size
    and 0 <= place < @set_size()
    and any other in 0..@set_size() { @holders_in_pool(set, place) < @holders_in_pool(set, other) }
}

// How many people hold this order, in all of the sets that have the same orders as this one.
pub spec fn Study.holders_in_pool(self, set: Int, place: Int) -> Int {
  size = @set_size()
  range_list(0, @sets.size * size).count(
    slot => @is_held(slot / size, slot % size)
      and are_alike(@sets, slot / size, slot % size, set, place)
  )
}

// Two places have the same order, and their sets have the same orders. A set that was made by hand
// can have an order twice, and then its copies count apart, as they do in a report.
pub spec fn are_alike(
  sets: [List<Order>],
  set: Int,
  place: Int,
  other_set: Int,
  other_place: Int,
) -> Bool {
  sets.get(set) is some(orders)
    and sets.get(other_set) is some(others)
    and is_permutation(orders, others)
    and orders.get(place) is some(order)
    and others.get(other_place) == order
    and orders[..place].count_of(order) == others[..other_place].count_of(order)
}

// Nobody holds this order, and each one before it is held, going by set and then by place.
pub spec fn Study.is_earliest_free(self, set: Int, place: Int) -> Bool {
  0 <= place < @set_size()
    and not @is_held(set, place)
    and (every earlier in 0..place { @is_held(set, earlier) })
    and every earlier_set in 0..set {
      every any_place in 0..@set_size() { @is_held(earlier_set, any_place) }
    }
}
