// Who holds which order. A slot is an order's number, counting from 0 through all of a study's
// sets. Slots go out for the first time in sequence, and again whenever they've been freed.

part proofs/roster

import unicode
import ./min_list { MinList, absent }
import ./problem { Problem }

pub type Status = active | completed | abandoned | excluded

// Whether someone with this status still has their place. A dropout or an exclusion frees it.
pub table holds_a_place(status: Status) -> Bool {
  :active or :completed   => true
  :abandoned or :excluded => false
}

// `reason` is why they were excluded.
pub data Entry { slot: Size, status: Status, reason: Text? = none }

pub type Roster {
  // Everyone who ever enrolled, by id. Nobody is removed, so that they can't enroll again.
  pub readonly entries: Map<Text, Entry>,
  // For each slot that has been handed out, who has it now. It's none while the slot is free.
  pub readonly holders: List<Text?>,
  // Each of those slots, or `absent` if it's held. `Vacancies` indexes free slots too, but order by
  // order, to find a short one. When none is short, this gives the first without visiting them all.
  free: MinList,
  pub readonly active: Size,
  pub readonly completed: Size,
}
  // Those who are active or completed hold their slots, so no two of them have the same one.
  claim every id, entry in @entries {
    entry.slot < @holders.size and (not holds_a_place(entry.status) or @holders[entry.slot] == id)
  }

  // Nobody else holds a slot.
  claim every slot, holder in @holders {
    if holder is some(id) {
      @entries.get(id) is some(entry) and entry.slot == slot and holds_a_place(entry.status)
    }
  }

  claim every _, entry in @entries { has_fitting_reason(entry) }

  claim @active == @entries.values().count(entry => entry.status == :active)
  claim @completed == @entries.values().count(entry => entry.status == :completed)

  // The entries tell how the roster came about, which is what lets `restore` rebuild it.
  claim is_history(@entries.entry_list().map(item => item.value))
  claim @holders.size <= @entries.size
  claim every slot in 0..@holders.size {
    any _, entry in @entries { entry.slot == slot }
  }

  claim lists_free_slots(@free.items(), @holders)

pub fn Roster.new() -> Roster {
  Roster { entries: Map(), holders: [], free: MinList(), active: 0, completed: 0 }
}

// Rebuilds a roster from its entries. Returns none if someone is listed twice, holds a slot that
// another holds, has one that was reached by skipping another, or has a reason that doesn't fit.
pub fn Roster.restore(people: [(Text, Entry)]) -> Roster? {
  claim (result is not none)
    == (people.all_distinct(person => person.0)
      and is_history(people.map(person => person.1))
      and every person in people { has_fitting_reason(person.1) })
  claim if result is some(restored) { lists(people, restored.entries) }

  var entries = Map<Text, Entry>(), holders = List<Text?>()
  for done, (id, entry) in people {
    invariant lists(people[..done], entries)
    invariant is_history(people[..done].map(person => person.1))
    invariant every person in people[..done] { has_fitting_reason(person.1) }
    invariant holders.size <= done
    invariant every slot in 0..holders.size {
      any at in 0..done { people[at].1.slot == slot }
    }

    invariant every at in 0..done {
      people[at].1.slot < holders.size
        and (not holds_a_place(people[at].1.status) or holders[people[at].1.slot] == people[at].0)
    }

    invariant every slot, holder in holders {
      if holder is some(held_by) {
        entries.get(held_by) is some(held) and held.slot == slot and holds_a_place(held.status)
      }
    }

    if entries.has(id) or entry.slot > holders.size or not has_fitting_reason(entry) { return none }
    if entry.slot == holders.size { holders.push(none) }
    if holds_a_place(entry.status) {
      if holders[entry.slot] is not none { return none }
      holders[entry.slot] = id
    }

    entries[id] = entry
  }

  var free = MinList()
  for slot, holder in holders {
    invariant lists_free_slots(free.items(), holders[..slot])

    free.push(if holder is none { slot } else { absent })
  }

  Roster {
    entries,
    holders,
    free,
    active: entries.count((_, entry) => entry.status == :active),
    completed: entries.count((_, entry) => entry.status == :completed),
  }
}

// The lowest slot that's free. It's the first that nobody has had, if all of the others are held.
pub fn Roster.first_free(self) -> Size {
  claim result <= @holders.size
    and (every slot in 0..result { @holders[slot] is not none })
    and (result == @holders.size or @holders[result] is none)

  min(@free.lowest(), @holders.size)
}

// Gives someone new a slot that was freed, or the first that nobody has had.
pub fn Roster.enroll(edit self, id: Str, slot: Size) {
  proved require not @entries.has(id)
  proved require slot == @holders.size or (slot < @holders.size and @holders[slot] is none)

  claim @entries.get(id) == Entry { slot, status: :active }
  claim others_are_unchanged(old self, self, id)
  claim @entries.entry_list()
    == old @entries.entry_list() + [MapEntry { key: id, value: @entries[id] }]
  claim @holders.size == max(old @holders.size, slot + 1)
  claim every other, holder in @holders {
    holder == if other == slot { id } else { (old @holders)[other] }
  }

  @record(id, none, Entry { slot, status: :active })
}

pub fn Roster.complete(edit self, id: Str) fails Problem {
  claim ends_if_active(old self, self, id, :completed, succeeds)

  @record(id, :active, Entry { slot: @slot_if(id, :active), status: :completed })
}

pub fn Roster.abandon(edit self, id: Str) fails Problem {
  claim ends_if_active(old self, self, id, :abandoned, succeeds)

  @record(id, :active, Entry { slot: @slot_if(id, :active), status: :abandoned })
}

pub fn Roster.exclude(edit self, id: Str, reason: Str) fails Problem {
  claim if (old self).entries.get(id) is some(entry)
      and entry.status == :completed
      and not is_blank(reason) {
    succeeds and changes_only(old self, self, id, Entry { ..entry, status: :excluded, reason })
  } else {
    fails and identical(self, old self)
  }

  slot = @slot_if(id, :completed)
  if is_blank(reason) { fail :blank_reason }
  @record(id, :completed, Entry { slot, status: :excluded, reason })
}

// Takes back a dropout or an exclusion, unless someone else holds the slot by now.
pub fn Roster.reinstate(edit self, id: Str) fails Problem {
  claim if (old self).entries.get(id) is some(was)
      and not holds_a_place(was.status)
      and (old @holders)[was.slot] is none {
    succeeds and changes_only(old self, self, id, Entry {
      slot: was.slot,
      status: status_before(was.status),
    })
  } else {
    fails and identical(self, old self)
  }

  entry = @entries.get(id) else fail :not_enrolled(id)
  slot = entry.slot
  status: Status = match entry.status {
    :active => fail :already_active(id)
    :completed => fail :already_completed(id)
    :abandoned => :active
    :excluded => :completed
  }

  if @holders[slot] is some(holder) { fail :place_taken(id, holder) }
  @record(id, entry.status, Entry { slot, status })
}

// Makes every change to a roster, so that the holders, the free slots and the counts follow the
// entries. `was` is the status that the person had, which saves looking them up again. It's inline,
// so that a call pays for just the case that it needs.
inline fn Roster.record(edit self, id: Str, was: Status?, take entry: Entry) {
  proved require was == @entries.get(id)?.status, @can_record(id, entry)

  claim @entries.get(id) == old entry and others_are_unchanged(old self, self, id)
  claim was is none or changes_only(old self, self, id, old entry)

  proof recording_keeps_the_history(self, id, entry)
  slot = entry.slot
  takes_slot = was is not some(:active | :completed)
  if takes_slot and slot == @holders.size {
    @holders.push(id)
    @free.push(absent)
  } else if takes_slot {
    @holders[slot] = id
    @free.set(slot, absent)
  } else if not holds_a_place(entry.status) {
    @holders[slot] = none
    @free.set(slot, slot)
  }

  @active += Int(entry.status == :active) - Int(was == :active)
  @completed += Int(entry.status == :completed) - Int(was == :completed)
  @entries[id] = entry
}

// Returns who finished this slot's order, if anyone has.
pub fn Roster.finisher(self, slot: Int) -> Str? {
  claim (result is not none) == @is_finished(slot)

  id = try try @holders.get(slot)
  if @entries[id].status == :completed { id } else { none }
}

// Returns someone's slot if they have this status, and otherwise fails with the one that they have.
fn Roster.slot_if(self, id: Str, status: Status) -> Size fails Problem {
  entry = @entries.get(id) else fail :not_enrolled(id)
  if entry.status == status { return entry.slot }
  match entry.status {
    :active => fail :still_active(id)
    :completed => fail :already_completed(id)
    :abandoned => fail :already_abandoned(id)
    :excluded => fail :already_excluded(id)
  }
}

// Those who were excluded have a reason that isn't blank, and nobody else has one.
fn has_fitting_reason(entry: Entry) -> Bool {
  reason = entry.reason else return entry.status != :excluded
  entry.status == :excluded and not is_blank(reason)
}

// Unlike in a new name, an invisible character counts in a reason.
pub fn is_blank(reason: Str) -> Bool { unicode.name_key(reason).is_empty() }

// Only someone active can have dropped out, and only someone who finished can have been excluded.
pub spec fn status_before(status: Status) -> Status {
  if status == :abandoned { :active } else { :completed }
}

pub spec fn Roster.is_finished(self, slot: Int) -> Bool {
  0 <= slot < @holders.size
    and @holders[slot] is some(id)
    and @entries.get(id) is some(entry)
    and entry.status == :completed
}

// Nobody's slot changes, and anyone who doesn't hold theirs yet is taking one that's free.
spec fn Roster.can_record(self, id: Text, entry: Entry) -> Bool {
  slot = entry.slot
  is_free = slot == @holders.size or (slot < @holders.size and @holders[slot] is none)
  can_take = is_free and holds_a_place(entry.status)
  has_fitting_reason(entry)
    and if @entries.get(id) is some(was) {
      was.slot == slot and (holds_a_place(was.status) or can_take)
    } else {
      can_take
    }
}

// In the order that people enrolled, no slot is skipped. Of those who were given the same one, at
// most one holds it, who needn't be the last.
pub spec fn is_history(entries: [Entry]) -> Bool {
  every later, entry in entries {
    (entry.slot == 0 or any earlier in 0..later { entries[earlier].slot + 1 == entry.slot })
      and every earlier in 0..later {
        entries[earlier].slot != entry.slot
          or not holds_a_place(entries[earlier].status)
          or not holds_a_place(entry.status)
      }
  }
}

spec fn lists_free_slots(free: [Int], holders: [Text?]) -> Bool {
  free.size == holders.size and every slot, holder in holders {
    free[slot] == if holder is none { slot } else { absent }
  }
}

// `people` has these entries, in the same sequence.
pub spec fn lists(people: [(Text, Entry)], entries: Map<Text, Entry>) -> Bool {
  people.size == entries.size and every at, item in entries.entry_list() {
    people[at].0 == item.key and people[at].1 == item.value
  }
}

// Someone gets this entry in place of the one that they had.
pub spec fn changes_only(before: Roster, after: Roster, id: Text, entry: Entry) -> Bool {
  after.entries.get(id) == entry
    and others_are_unchanged(before, after, id)
    and after.entries.keys() == before.entries.keys()
    and after.holders.size == before.holders.size
}

pub spec fn others_are_unchanged(before: Roster, after: Roster, id: Text) -> Bool {
  every other: Text {
    other == id or after.entries.get(other) == before.entries.get(other)
  }
}

// An active participant gets the status and keeps their slot's number. For anyone else, the call is
// refused and changes nothing.
pub spec fn ends_if_active(
  before: Roster,
  after: Roster,
  id: Text,
  status: Status,
  succeeded: Bool,
) -> Bool {
  if before.entries.get(id) is some(entry) and entry.status == :active {
    succeeded and changes_only(before, after, id, Entry { ..entry, status })
  } else {
    not succeeded and identical(after, before)
  }
}
