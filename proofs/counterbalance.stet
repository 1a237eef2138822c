part of counterbalance

// A set and a place name one slot.
proof fn slot_is_held(study: Study, set: Int, place: Int) {
  require 0 <= set, 0 <= place < study.set_size()

  slot = set * study.set_size() + place
  claim study.is_held(set, place)
    == (slot < study.roster.holders.size and study.roster.holders[slot] is not none)

  prove slot / study.set_size() == set and slot % study.set_size() == place
}

proof fn first_free_is_earliest(study: Study) {
  size = study.set_size()
  (set, place) = (study.roster.first_free / size, study.roster.first_free % size)
  claim study.is_earliest_free(set, place)

  slot_is_held(study, set, place)
}

// The first free slot is one that was freed, unless there's none.
proof fn freed_orders_come_first(study: Study) {
  slot = study.roster.first_free
  claim if slot < study.roster.holders.size {
    study.has_handed_out(slot / study.set_size(), slot % study.set_size())
  } else {
    study.has_reissued_every_freed_order()
  }

  if slot < study.roster.holders.size {
    prove every id, entry in study.roster.entries {
      study.participant(id) is some(person)
        and person.set == entry.slot / study.set_size()
        and person.place == entry.slot % study.set_size()
    }

    return
  }

  prove every id, entry in study.roster.entries {
    study.roster.holders[entry.slot] is some(other)
      and study.participant(other) is some(holder)
      and study.participant(id) is some(person)
      and holds_a_place(holder.status)
      and holder.set == person.set
      and holder.place == person.place
  }
}

proof fn newcomer_is_listed_last(before: Study, after: Study, newcomer: Participant) {
  require after.roster.entries.size == before.roster.entries.size + 1
  require before.roster.entries.entry_list().is_prefix_of(after.roster.entries.entry_list())
  require after.roster.entries.entry_list()[before.roster.entries.size].key == newcomer.id
  require not before.roster.entries.has(newcomer.id), after.participant(newcomer.id) == newcomer
  require every other: Text {
    other == newcomer.id or after.participant(other) == before.participant(other)
  }

  claim after.participants() == before.participants() + [newcomer]
}

// The rest of a study follows from its sets and its people, so it has nowhere to keep a trace.
proof fn people_decide(one: Study, other: Study) {
  require one.conditions == other.conditions, one.sets == other.sets, one.ids() == other.ids()
  require every id: Text { one.participant(id) == other.participant(id) }

  claim json.is_copy(one, other) and one == other

  prove every id, entry in one.roster.entries { other.roster.entries.get(id) == entry }

  roster.entries_decide(one.roster, other.roster)
  vacancies.sets_and_holders_decide(
    one.vacancies,
    other.vacancies,
    one.sets,
    one.set_size(),
    one.roster.holders,
  )
}

// Someone dropped out or was excluded, and nothing else changed.
internal spec fn is_mistake(before: Study, after: Study, id: Text) -> Bool {
  before.participant(id) is some(was)
    and after.participant(id) is some(now)
    and (was.status == :active or was.status == :completed)
    and now.status == (if was.status == :active { Status.abandoned } else { Status.excluded })
    and now.set == was.set
    and now.place == was.place
    and changes_only(before, after, now)
}

internal proof fn reinstating_undoes(
  before: Study,
  mistaken: Study,
  after: Study,
  id: Text,
  succeeded: Bool,
) {
  require is_mistake(before, mistaken, id), reinstates_only(mistaken, after, id, succeeded)

  claim succeeded and json.is_copy(after, before)

  was = before.participant(id) else return
  slot_is_held(before, was.set, was.place)
  prove not mistaken.is_held(was.set, was.place)
  prove was.reason is none
  prove after.participant(id) == was
  prove every other: Text { after.participant(other) == before.participant(other) } by {
    cases other == id
  }

  people_decide(after, before)
}

spec fn finished_orders(people: [Participant]) -> [Order] {
  people.filter(person => person.status == :completed).map(person => person.order)
}

// Each has the order of their set and place, and no two finished the same one.
spec fn fit(people: [Participant], sets: [List<Order>]) -> Bool {
  (every person in people {
    person.set < sets.size
      and person.place < sets[person.set].size
      and person.order == sets[person.set][person.place]
  })
    and every later in 0..people.size {
      every earlier in 0..later {
        people[later].status != :completed
          or people[earlier].status != :completed
          or people[later].set != people[earlier].set
          or people[later].place != people[earlier].place
      }
    }
}

// Going by place finds the same finished orders as going by person.
proof fn places_agree_with_people(
  sets: [List<Order>],
  people: [Participant],
  is_finished: fn(Int, Int) -> Bool,
) {
  require fit(people, sets)
  require every set, orders in sets {
    every place in 0..orders.size { is_finished(set, place) == has_finisher(people, set, place) }
  }

  claim is_permutation(orders_where(sets, is_finished), finished_orders(people))

  if people.last() is some(last) {
    earlier = people[..people.size - 1]
    if last.status == :completed {
      places_agree_with_people(sets, earlier, (set, place) => has_finisher(earlier, set, place))
      selection.one_more_passes(
        sets,
        (set, place) => has_finisher(earlier, set, place),
        is_finished,
        last.set,
        last.place,
      )
    } else {
      places_agree_with_people(sets, earlier, is_finished)
    }
  } else {
    selection.nothing_passes(sets, is_finished)
  }
}

proof fn finished_and_unfinished_are_all(study: Study, people: [Participant]) {
  require every person in people { study.participant(person.id) == person }
  require people.all_distinct(person => person.id)

  claim fit(people, study.sets)
  claim is_permutation(
    finished_orders(people) + unfinished_orders(study.sets, people),
    all_orders(study.sets),
  )
  claim all_orders(study.sets).size == study.sets.size * study.set_size()

  selection.count_all_orders(study.sets, study.set_size())

  places_agree_with_people(study.sets, people, (set, place) => has_finisher(people, set, place))
  selection.opposite_tests_share_out(
    study.sets,
    (set, place) => has_finisher(people, set, place),
    (set, place) => not has_finisher(people, set, place),
  )
}

proof fn roster_agrees_with_people(study: Study, people: [Participant]) {
  require fit(people, study.sets), every person in people { study.participant(person.id) == person }
  require every id: Text {
    if study.participant(id) is some(person) { people.has(person) }
  }

  size = study.set_size()
  claim is_permutation(pools.finished_in(study.sets, size, study.roster), finished_orders(people))

  slots_agree_with_people(study.sets, size, study.roster, people)
}

proof fn slots_agree_with_people(
  sets: [List<Order>],
  size: Int,
  roster: Roster,
  people: [Participant],
) {
  require fit(people, sets), every orders in sets { orders.size == size }
  require every set in 0..sets.size {
    every place in 0..size {
      roster.is_finished(set * size + place) == has_finisher(people, set, place)
    }
  }

  claim is_permutation(pools.finished_in(sets, size, roster), finished_orders(people))

  places_agree_with_people(sets, people, (set, place) => roster.is_finished(set * size + place))
}

proof fn is_full_if_no_slot_is_free(study: Study) {
  size = study.set_size()
  claim study.is_full() == (study.roster.first_free == study.sets.size * size)

  first_free_is_earliest(study)
}

// Holders and held orders pair off, so there are as many holders as orders just when all are held.
proof fn count_holders(study: Study, people: [Participant]) {
  require every person in people { study.participant(person.id) == person }
  require people.all_distinct(person => person.id)
  require every id: Text {
    if study.participant(id) is some(person) { people.has(person) }
  }

  size = study.set_size()
  total = study.sets.size * size
  held = people.count(person => person.status == :active)
    + people.count(person => person.status == :completed)
  claim held <= total and (held == total) == study.is_full()

  is_full_if_no_slot_is_free(study)
  ids = people.filter(person => holds_a_place(person.status)).map(person => person.id)

  prove every id, entry in study.roster.entries {
    not holds_a_place(entry.status) or ids.has(id)
  } by {
    prove study.participant(id) is some(person)
      and people.has(person)
      and person.id == id
      and person.status == entry.status
  }

  roster.count_holders(study.roster, ids, total)
}

proof fn same_names_sort_alike(order: [Text], conditions: [Text]) {
  require has_each_once(order, conditions), has_no_repeats(conditions)

  claim is_permutation(order, conditions)
}
