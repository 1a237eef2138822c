// The terms in which the claims of a study's calls are written. None of this is built or run.

part of counterbalance

// Everyone's id, in the order that they enrolled.
pub spec fn Study.ids(self) -> [Text] { @roster.entries.keys() }

// Someone has finished each of this set's orders.
pub spec fn Study.is_finished(self, set: Int) -> Bool {
  every place in 0..@set_size() {
    any id: Text {
      @participant(id) is some(person)
        and person.status == :completed
        and person.set == set
        and person.place == place
    }
  }
}

// Someone who is active or completed has this order.
pub spec fn Study.is_held(self, set: Int, place: Int) -> Bool {
  any id: Text {
    @participant(id) is some(person)
      and (person.status == :active or person.status == :completed)
      and person.set == set
      and person.place == place
  }
}

// Someone was given this order, whatever became of them.
pub spec fn Study.has_handed_out(self, set: Int, place: Int) -> Bool {
  any id: Text {
    @participant(id) is some(person) and person.set == set and person.place == place
  }
}

// Every order of the opened sets is held.
pub spec fn Study.is_full(self) -> Bool {
  every set in 0..@sets.size {
    every place in 0..@set_size() { @is_held(set, place) }
  }
}

// The order of each who dropped out or was excluded is now with someone who is active or completed.
pub spec fn Study.has_reissued_every_freed_order(self) -> Bool {
  every id: Text {
    if @participant(id) is some(person)
        and (person.status == :abandoned or person.status == :excluded) {
      any other: Text {
        @participant(other) is some(holder)
          and (holder.status == :active or holder.status == :completed)
          and holder.set == person.set
          and holder.place == person.place
      }
    }
  }
}

// The same people in the same sequence, with one's status changed.
pub spec fn with_status(
  people: [Participant],
  id: Text,
  status: Status,
  reason: Text?,
) -> [Participant] {
  people.map(person => if person.id == id {
    Participant { ..person, status, reason }
  } else {
    person
  })
}

// An active participant gets the status, and nothing else changes. For anyone else, the call is
// refused and changes nothing.
pub spec fn ends_only(
  before: Study,
  after: Study,
  id: Text,
  status: Status,
  succeeded: Bool,
) -> Bool {
  if before.participant(id) is some(person) and person.status == :active {
    succeeded and changes_only(before, after, Participant { ..person, status })
  } else {
    not succeeded and identical(after, before)
  }
}

// Someone who finished is excluded, with the reason as it was written, and nothing else changes.
// For anyone else, or a blank reason, the call is refused and changes nothing.
pub spec fn excludes_only(
  before: Study,
  after: Study,
  id: Text,
  reason: Text,
  succeeded: Bool,
) -> Bool {
  if before.participant(id) is some(person)
      and person.status == :completed
      and not roster.is_blank(reason) {
    succeeded and changes_only(before, after, Participant { ..person, status: :excluded, reason })
  } else {
    not succeeded and identical(after, before)
  }
}

// A dropout is active again, or someone who was excluded is completed again with no reason, and
// nothing else changes. For anyone else, or if their place is held, the call is refused and changes
// nothing.
pub spec fn reinstates_only(before: Study, after: Study, id: Text, succeeded: Bool) -> Bool {
  if before.participant(id) is some(person)
      and (person.status == :abandoned or person.status == :excluded)
      and not before.is_held(person.set, person.place) {
    status: Status = if person.status == :abandoned { :active } else { :completed }
    succeeded and changes_only(before, after, Participant { ..person, status, reason: none })
  } else {
    not succeeded and identical(after, before)
  }
}

pub spec fn changes_only(before: Study, after: Study, person: Participant) -> Bool {
  after.conditions == before.conditions
    and after.sets == before.sets
    and after.ids() == before.ids()
    and after.participant(person.id) == person
    and every other: Text {
      other == person.id or after.participant(other) == before.participant(other)
    }
}
