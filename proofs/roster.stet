part of roster

// The rest of a roster follows from its entries.
pub proof fn entries_decide(one: Roster, other: Roster) {
  require identical(one.entries.entry_list(), other.entries.entry_list())

  claim one == other

  prove every slot in 0..one.holders.size { one.holders[slot] == other.holders[slot] }

  min_list.items_decide(one.free, other.free)
}

// Holders and held slots pair off, so there are as many holders as slots just when all are held.
pub proof fn count_active_and_completed(roster: Roster, slots: Int) {
  require roster.holders.size <= slots

  held = roster.active + roster.completed
  claim held <= slots and (held == slots) == (roster.first_free() == slots)

  all = roster.entries.entry_list()
  ids = all.filter(item => holds_a_place(item.value.status)).map(item => item.key)
  prove roster.completed == all.count(item => item.value.status == :completed)
  prove ids.size == held
  prove ids.all_distinct(id => id)
  prove every id in ids {
    roster.entries.get(id) is some(entry) and holds_a_place(entry.status)
  }

  prove every id, entry in roster.entries { not holds_a_place(entry.status) or ids.has(id) }
  pigeonhole_in_range(
    ids,
    id => if roster.entries.get(id) is some(entry) { entry.slot } else { -1 },
    0,
    slots,
  )
  if roster.first_free() == slots { pigeonhole(roster.holders, holder => holder else "", ids) }
}

proof fn recording_keeps_the_history(roster: Roster, id: Text, entry: Entry) {
  require roster.can_record(id, entry)

  history = roster.entries.entry_list().map(item => item.value)
  claim roster.entries.has(id) or is_history(history + [entry])
  claim every at, item in roster.entries.entry_list() {
    item.key != id or is_history(history.with_item_at(at, entry))
  }
}
