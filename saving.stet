// A study outlasts a run of its program, so it can be written as JSON and read back. What's read is
// checked, since a damaged or edited file could otherwise hand out unbalanced orders unnoticed.

part of counterbalance

pub data SavedStudy {
  conditions: List<Text>,
  sets: List<List<Order>>,
  participants: List<SavedParticipant>,
}

pub data SavedParticipant { id: Text, status: Status, set: Size, place: Size, reason: Text? = none }

pub Study is Json { is_saved = true }

pub Study is StandIn {
  fn stand_in(self) -> SavedStudy {
    claim is_saved_form(result, self)

    participants = @participants().map(person => SavedParticipant {
      id: person.id,
      status: person.status,
      set: person.set,
      place: person.place,
      reason: person.reason,
    })

    SavedStudy { conditions: @conditions, sets: @sets, participants }
  }

  rejection = "must be a study whose sets are balanced and whose participants fit them, "
    + "with nobody twice, people listed in the order that they enrolled, "
    + "a reason for just those who were excluded, and no name blank or repeated"

  fn from_stand_in(take saved: SavedStudy) -> Study? {
    // Whatever was saved comes back as it was.
    claim every study: Study {
      if is_saved_form(old saved, study) { json.is_copy(result, study) }
    }

    // Nothing that's accepted is altered.
    claim if result is some(loaded) { is_saved_form(old saved, loaded) }

    SavedStudy { conditions, sets, participants } = take saved
    names.check_saved_conditions(conditions) catch _ { return none }
    if not sets.all(orders => is_sound_set(orders, conditions)) { return none }

    size = williams.set_size(conditions.size)
    if participants.any(person => person.set >= sets.size or person.place >= size) { return none }

    // No slot is skipped, so this many people can't have reached a later set.
    if participants.any(person => person.set > participants.size / size) { return none }
    restored = try Roster.restore(
      participants.map(
        person => (
          person.id,
          Entry {
            slot: person.set * size + person.place,
            status: person.status,
            reason: person.reason,
          },
        )
      )
    )
    prove every study: Study {
      if is_saved_form(old saved, study) {
        identical(restored.entries.entry_list(), study.roster.entries.entry_list())
          and restored == study.roster
      }
    } by {
      roster.entries_decide(restored, study.roster)
    }

    if sets.size != restored.holders.size.ceil_div(size) { return none }
    rebuilt = Vacancies.restore(sets, proof_only(size), restored.holders)
    prove every study: Study {
      if is_saved_form(old saved, study) { vacancies.is_copy(rebuilt, study.vacancies) }
    } by {
      vacancies.sets_and_holders_decide(rebuilt, study.vacancies, sets, size, restored.holders)
    }

    Study { conditions, sets, roster: restored, vacancies: rebuilt }
  }
}

fn is_sound_set(orders: [Order], conditions: [Text]) -> Bool {
  proved require conditions.size > 0, has_no_repeats(conditions)

  claim result
    == (orders.size == williams.set_size(conditions.size) and is_balanced_set(orders, conditions))

  sorted = conditions.sorted()
  if orders.size != williams.set_size(conditions.size) { return false }
  for done, order in orders {
    invariant every earlier in orders[..done] { has_each_once(earlier, conditions) }

    proof if has_each_once(order, conditions) { same_names_sort_alike(order, conditions) }
    if order.sorted() != sorted { return false }
    proof permutation_transitive(order, sorted, conditions)
  }

  Tally.of(orders, conditions).is_balanced
}

pub spec fn is_saved_form(saved: SavedStudy, study: Study) -> Bool {
  size = study.set_size()
  saved.conditions == study.conditions
    and saved.sets == study.sets
    and saved.participants.size == study.roster.entries.size
    and every at, item in study.roster.entries.entry_list() {
      person = saved.participants[at]
      person.id == item.key
        and person.status == item.value.status
        and person.reason == item.value.reason
        and person.place < size
        and person.set * size + person.place == item.value.slot
    }
}
