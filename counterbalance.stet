// Gives participants randomized orders of conditions, so that position and the preceding condition
// are both balanced, and refills the orders that dropouts and exclusions leave behind.
//
//     var study = Study(["cola", "tonic", "water", "juice"])
//     ann = study.enroll("ann", limit => Random.below(limit))
//     Console.print(ann.order.join(", "))
//     study.complete("ann")
//
// A study's calls are here, except for `report`, which is in study_report.stet. A `Plan`, in
// plan.stet, runs a study for each of several groups, up to their quotas.

pub module

must only panic explicitly

part next_slot, saving, study_report, study_terms
part group, plan, plan_report, plan_saving
part proofs/counterbalance, proofs/next_slot, proofs/plan, proofs/study_report

import json { Json }
import ./balance { has_each_once, has_no_repeats, is_balanced, is_balanced_set }
import ./layout
import ./names { GroupNames, all_meet_new_rule, all_meet_saved_rule, meets_new_rule }
import ./order_set
import ./pooling
import ./problem
import ./report
import ./roster { Entry, Roster, holds_a_place }
import ./selection { all_orders, orders_where }
import ./tally { Tally, is_tally_of }
import ./vacancies { Vacancies, are_held_by }
import ./whole_sets
import ./williams

pub type Order = balance.Order
pub type Problem = problem.Problem
pub type Report = report.Report
pub type Status = roster.Status

// A participant's order is `study.sets[set][place]`. `reason` is why they were excluded.
pub data Participant {
  id: Text,
  status: Status,
  set: Size,
  place: Size,
  order: Order,
  reason: Text? = none,
}

pub type Study {
  pub readonly conditions: List<Text>,
  // The sets that have been opened, oldest first. Each has its orders as they're handed out.
  pub readonly sets: List<List<Order>>,
  roster: Roster,
  vacancies: Vacancies,
}
  claim @conditions.size > 0 and has_no_repeats(@conditions)
  claim all_meet_saved_rule(@conditions)

  // Every set is balanced, and none of its orders has a condition twice.
  claim every orders in @sets {
    orders.size == williams.set_size(@conditions.size) and is_balanced_set(orders, @conditions)
  }

  // A set is opened only when its first order is handed out.
  claim @sets.size == @roster.holders.size.ceil_div(williams.set_size(@conditions.size))

  // The index of vacancies is never out of date.
  claim @vacancies.fits(@sets, williams.set_size(@conditions.size))
  claim are_held_by(@vacancies.slots, @roster.holders)

// Starts a study with nobody in it. Two names that differ only in case, in the space around them or
// in the invisible characters that pasted text carries count as one condition that's listed twice.
pub fn Study.new(conditions: [Text]) -> Study fails Problem {
  claim succeeds == all_meet_new_rule(conditions)
  claim if succeeds { result.conditions == conditions and result.sets.is_empty() }
  claim if succeeds {
    every id: Text { result.participant(id) is none }
  }

  names.check_new_conditions(conditions)
  Study.empty(conditions)
}

fn Study.empty(conditions: [Text]) -> Study {
  proved require all_meet_saved_rule(conditions)

  claim result.conditions == conditions and result.sets.is_empty()

  Study { conditions, sets: [], roster: Roster(), vacancies: Vacancies() }
}

// How many completions make up a set: as many as there are conditions, or twice as many if that's
// an odd number above 1.
pub fn Study.set_size(self) -> Int {
  spec n = @conditions.size
  claim result == if n > 1 and n % 2 == 1 { 2 * n } else { n }
  claim every orders in @sets { orders.size == result }

  williams.set_size(@conditions.size)
}

// Gives a newcomer the earliest free place whose order is short, which means that fewer people hold
// it than hold some other, in the sets that have the same orders. If no order is short, they get
// the earliest free place, and if none is free, a set is opened.
//
// `random_below(limit)` has to return a random number that's at least 0 and below `limit`. It's
// only called to open a set.
pub fn Study.enroll<E>(edit self, id: Str, random_below: fn(Int) -> Int fails E) -> Participant
    fails Problem | E {
  claim if fails { identical(self, old self) }

  // Nobody gets a second order, or an order with a condition twice.
  claim if (old self).participant(id) is not none { fails }
  claim if succeeds {
    @participant(id) == result
      and result.status == :active
      and has_each_once(result.order, @conditions)
  }

  // Only the random numbers can keep a newcomer out.
  claim if (old self).participant(id) is none {
    fails Problem.bad_random_number(..) or not fails Problem
  }

  // Nobody else's order changes.
  claim @conditions == old @conditions and (old @sets).is_prefix_of(@sets)
  claim every other: Text {
    other == id or @participant(other) == (old self).participant(other)
  }

  claim if succeeds { @participants() == old @participants() + [result] }
  claim if succeeds { @ids() == old @ids() + [id] }

  // A short order goes first, and a set is opened only to hand out its first place.
  claim if succeeds { (old self).goes_next(result.set, result.place) }
  claim if succeeds { @sets.size == max(old @sets.size, result.set + 1) }

  // A set is opened just when no place is free, and so only once every freed order is reissued.
  claim if succeeds { (@sets.size > old @sets.size) == (old self).is_full() }
  claim if @sets.size > old @sets.size { (old self).has_reissued_every_freed_order() }

  // A place that nobody has had waits for that too, unless its order is short.
  claim if succeeds {
    (old self).has_handed_out(result.set, result.place)
      or (old self).has_reissued_every_freed_order()
      or (old self).is_short(result.set, result.place)
  }

  if @roster.entries.has(id) { fail Problem.already_enrolled(id) }
  slot = @next_slot()
  proof freed_orders_come_first(self)
  proof is_full_if_no_slot_is_free(self)
  if @needs_a_set() {
    @sets.push(order_set.draw(@conditions, random_below))
    @vacancies.add_last_set(@sets)
  }

  @roster.enroll(id, slot)
  @vacancies.set_held(slot, true)
  proof newcomer_is_listed_last(old self, self, @describe(id, Entry { slot, status: :active }))
  @describe(id, Entry { slot, status: :active })
}

// Records that an active participant went through their whole order.
pub fn Study.complete(edit self, id: Str) fails Problem {
  claim ends_only(old self, self, id, :completed, succeeds)
  claim if succeeds {
    @participants() == with_status(old @participants(), id, :completed, none)
  }

  @roster.complete(id)
}

// Records that an active participant dropped out, which frees their order for someone else.
pub fn Study.abandon(edit self, id: Str) fails Problem {
  claim ends_only(old self, self, id, :abandoned, succeeds)
  claim if succeeds {
    @participants() == with_status(old @participants(), id, :abandoned, none)
  }

  @roster.abandon(id)
  @vacancies.set_held(@roster.entries[id].slot, false)
}

// Discards the result of someone who finished, which frees their order as dropping out would have.
// The reason can't be blank.
pub fn Study.exclude(edit self, id: Str, reason: Str) fails Problem {
  claim excludes_only(old self, self, id, reason, succeeds)
  claim if succeeds {
    @participants() == with_status(old @participants(), id, :excluded, reason)
  }

  @roster.exclude(id, reason)
  @vacancies.set_held(@roster.entries[id].slot, false)
}

// Takes back a dropout or an exclusion, so that the person is active or completed again, with the
// order that they were given. It's refused while someone else holds their place.
pub fn Study.reinstate(edit self, id: Str) -> Participant fails Problem {
  claim reinstates_only(old self, self, id, succeeds)
  claim if succeeds { @participant(id) == result }
  claim if succeeds {
    @participants() == with_status(old @participants(), id, result.status, none)
  }

  // A refusal says why.
  claim if (old self).participant(id) is some(person) {
    match person.status {
      :active => fails Problem.already_active(_)
      :completed => fails Problem.already_completed(_)
      :abandoned | :excluded => succeeds or fails Problem.place_taken(..)
    }
  } else {
    fails Problem.not_enrolled(_)
  }

  @roster.reinstate(id)
  @vacancies.set_held(@roster.entries[id].slot, true)
  @describe(id, @roster.entries[id])
}

pub fn Study.participant(self, id: Str) -> Participant? {
  @describe(id, try @roster.entries.get(id))
}

// Everyone who ever enrolled, whatever became of them, in the order that they did.
pub fn Study.participants(self) -> List<Participant> {
  claim every person in result { @participant(person.id) == person }
  claim every id: Text {
    if @participant(id) is some(person) { result.has(person) }
  }

  claim result.all_distinct(person => person.id)
  claim result.size == @roster.entries.size
    and every at, person in result { person.id == @roster.entries.entry_list()[at].key }

  @roster.entries.map((id, entry) => @describe(id, entry))
}

// Returns those who finished a set, by place, or none until each of its orders has been finished
// by someone who wasn't excluded.
pub fn Study.completed_set(self, set: Int) -> List<Participant>? {
  // What they saw is balanced.
  claim if result is some(people) {
    is_balanced_set(people.map(person => person.order), @conditions)
  }

  // They're the participants of this set who finished, each once.
  claim if result is some(people) {
    people.size == @set_size() and every place, person in people {
      @participant(person.id) == person
        and person.status == :completed
        and person.set == set
        and person.place == place
    }
  }

  // None means that one of the set's orders is still unfinished.
  claim result is not none or not @is_finished(set)

  if not 0 <= set < @sets.size { return none }
  var people = List<Participant>()
  for place in 0..@set_size() {
    invariant people.size == place and every at, person in people { person.order == @sets[set][at] }

    slot = set * @set_size() + place
    people.push(@describe(try @roster.finisher(slot), Entry { slot, status: :completed }))
  }

  prove people.map(person => person.order) == @sets[set]
  people
}

fn Study.describe(self, id: Str, entry: Entry) -> Participant {
  require entry.slot < @roster.holders.size

  set = entry.slot / @set_size()
  place = entry.slot % @set_size()
  Participant {
    id,
    status: entry.status,
    set,
    place,
    order: @sets[set][place],
    reason: entry.reason,
  }
}
