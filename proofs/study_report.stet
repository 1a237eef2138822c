// Why a report's orders and numbers add up.

part of counterbalance

// Each has the order of their set and place, and no two finished the same one.
spec fn fit(people: [Participant], sets: [List<Order>]) -> Bool {
  (every person in people {
    person.set < sets.size
      and person.place < sets[person.set].size
      and person.order == sets[person.set][person.place]
  })
    and every later in 0..people.size {
      every earlier in 0..later {
        people[later].status != :completed
          or people[earlier].status != :completed
          or people[later].set != people[earlier].set
          or people[later].place != people[earlier].place
      }
    }
}

// Going by place finds the same finished orders as going by person.
proof fn places_agree_with_people(
  sets: [List<Order>],
  people: [Participant],
  is_finished: fn(Int, Int) -> Bool,
) {
  require fit(people, sets)
  require every set, orders in sets {
    every place in 0..orders.size { is_finished(set, place) == has_finisher(people, set, place) }
  }

  claim is_permutation(orders_where(sets, is_finished), finished_orders(people))

  if people.last() is some(last) {
    earlier = people[..people.size - 1]
    if last.status == :completed {
      places_agree_with_people(sets, earlier, (set, place) => has_finisher(earlier, set, place))
      selection.one_more_passes(
        sets,
        (set, place) => has_finisher(earlier, set, place),
        is_finished,
        last.set,
        last.place,
      )
    } else {
      places_agree_with_people(sets, earlier, is_finished)
    }
  } else {
    selection.nothing_passes(sets, is_finished)
  }
}

proof fn finished_and_unfinished_are_all(study: Study, people: [Participant]) {
  require every person in people { study.participant(person.id) == person }
  require people.all_distinct(person => person.id)

  all = finished_orders(people) + unfinished_orders(study.sets, people)
  claim is_permutation(all, all_orders(study.sets))
  claim all.size == study.sets.size * study.set_size()
  claim is_balanced_set(all, study.conditions)

  selection.count_all_orders(study.sets, study.set_size())

  places_agree_with_people(study.sets, people, (set, place) => has_finisher(people, set, place))
  selection.opposite_tests_share_out(
    study.sets,
    (set, place) => has_finisher(people, set, place),
    (set, place) => not has_finisher(people, set, place),
  )
  balance.whole_sets_are_balanced(study.sets, study.conditions)
  balance.reordering_keeps_balance(all, all_orders(study.sets), study.conditions)
}

proof fn roster_agrees_with_people(study: Study) {
  people = study.participants()
  size = study.set_size()
  claim is_permutation(
    whole_sets.finished_in(study.sets, size, study.roster),
    finished_orders(people),
  )

  slots_agree_with_people(study.sets, size, study.roster, people)
}

proof fn slots_agree_with_people(
  sets: [List<Order>],
  size: Int,
  roster: Roster,
  people: [Participant],
) {
  require fit(people, sets), every orders in sets { orders.size == size }
  require every set in 0..sets.size {
    every place in 0..size {
      roster.is_finished(set * size + place) == has_finisher(people, set, place)
    }
  }

  claim is_permutation(whole_sets.finished_in(sets, size, roster), finished_orders(people))

  places_agree_with_people(sets, people, (set, place) => roster.is_finished(set * size + place))
}
