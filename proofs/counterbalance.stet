part of counterbalance

// A set and a place name one slot.
proof fn slot_is_held(study: Study, set: Int, place: Int) {
  require 0 <= set, 0 <= place < study.set_size()

  slot = set * study.set_size() + place
  claim study.is_held(set, place)
    == (slot < study.roster.holders.size and study.roster.holders[slot] is not none)

  prove slot / study.set_size() == set and slot % study.set_size() == place
}

proof fn first_free_is_earliest(study: Study) {
  size = study.set_size()
  (set, place) = (study.roster.first_free() / size, study.roster.first_free() % size)
  claim study.is_earliest_free(set, place)

  slot_is_held(study, set, place)
}

// The first free slot is one that was freed, unless there's none.
proof fn freed_orders_come_first(study: Study) {
  slot = study.roster.first_free()
  claim if slot < study.roster.holders.size {
    study.has_handed_out(slot / study.set_size(), slot % study.set_size())
  } else {
    study.has_reissued_every_freed_order()
  }

  if slot < study.roster.holders.size {
    prove every id, entry in study.roster.entries {
      study.participant(id) is some(person)
        and person.set == entry.slot / study.set_size()
        and person.place == entry.slot % study.set_size()
    }

    return
  }

  prove every id, entry in study.roster.entries {
    study.roster.holders[entry.slot] is some(other)
      and study.participant(other) is some(holder)
      and study.participant(id) is some(person)
      and holds_a_place(holder.status)
      and holder.set == person.set
      and holder.place == person.place
  }
}

proof fn newcomer_is_listed_last(before: Study, after: Study, newcomer: Participant) {
  require after.roster.entries.size == before.roster.entries.size + 1
  require before.roster.entries.entry_list().is_prefix_of(after.roster.entries.entry_list())
  require after.roster.entries.entry_list()[before.roster.entries.size].key == newcomer.id
  require not before.roster.entries.has(newcomer.id), after.participant(newcomer.id) == newcomer
  require every other: Text {
    other == newcomer.id or after.participant(other) == before.participant(other)
  }

  claim after.participants() == before.participants() + [newcomer]
}

// The rest of a study follows from its sets and its people, so it has nowhere to keep a trace.
proof fn people_decide(one: Study, other: Study) {
  require one.conditions == other.conditions, one.sets == other.sets, one.ids() == other.ids()
  require every id: Text { one.participant(id) == other.participant(id) }

  claim json.is_copy(one, other) and one == other

  prove every id, entry in one.roster.entries { other.roster.entries.get(id) == entry }

  roster.entries_decide(one.roster, other.roster)
  vacancies.sets_and_holders_decide(
    one.vacancies,
    other.vacancies,
    one.sets,
    one.set_size(),
    one.roster.holders,
  )
}

// Someone dropped out or was excluded, and nothing else changed.
internal spec fn is_mistake(before: Study, after: Study, id: Text) -> Bool {
  before.participant(id) is some(was)
    and after.participant(id) is some(now)
    and (was.status == :active or was.status == :completed)
    and now.status == (if was.status == :active { Status.abandoned } else { Status.excluded })
    and now.set == was.set
    and now.place == was.place
    and changes_only(before, after, now)
}

internal proof fn reinstating_undoes(
  before: Study,
  mistaken: Study,
  after: Study,
  id: Text,
  succeeded: Bool,
) {
  require is_mistake(before, mistaken, id), reinstates_only(mistaken, after, id, succeeded)

  claim succeeded and json.is_copy(after, before)

  was = before.participant(id) else return
  slot_is_held(before, was.set, was.place)
  prove not mistaken.is_held(was.set, was.place)
  prove was.reason is none
  prove after.participant(id) == was
  prove every other: Text { after.participant(other) == before.participant(other) } by {
    cases other == id
  }

  people_decide(after, before)
}

proof fn is_full_if_no_slot_is_free(study: Study) {
  size = study.set_size()
  claim study.is_full() == (study.roster.first_free() == study.sets.size * size)

  first_free_is_earliest(study)
}

// The roster's counts are those of the participants, and the opened sets have room for them.
proof fn roster_counts_people(study: Study) {
  held = study.roster.active + study.roster.completed
  total = study.sets.size * study.set_size()
  claim held <= total <= study.roster.holders.size + study.set_size()
  claim (held == total) == study.is_full()
  claim study.roster.active == study.participants().count(person => person.status == :active)
  claim study.roster.completed == study.participants().count(person => person.status == :completed)

  is_full_if_no_slot_is_free(study)
  roster.count_active_and_completed(study.roster, total)

  // The counts agree because the two lists have the same statuses in the same sequence.
  entries = study.roster.entries.values()
  prove every at, person in study.participants() { person.status == entries[at].status }
}

proof fn same_names_sort_alike(order: [Text], conditions: [Text]) {
  require has_each_once(order, conditions), has_no_repeats(conditions)

  claim is_permutation(order, conditions)
}
