// Gives participants randomized orders of conditions, so that position and the preceding condition
// are both balanced, and refills the orders that dropouts and exclusions leave behind.
//
//     var study = Study(["cola", "tonic", "water", "juice"])
//     ann = study.enroll("ann", limit => Random.below(limit))
//     Console.print(ann.order.join(", "))
//     study.complete("ann")
//
// A `Plan` does that for each of several groups, up to their quotas.

pub module

must only panic explicitly

part group, plan, plan_report, plan_saving, saving
part proofs/counterbalance, proofs/next_slot, proofs/plan

import json { Json }
import ./balance { has_each_once, has_no_repeats, is_balanced, is_balanced_set }
import ./layout
import ./names { GroupNames, all_meet_new_rule, all_meet_saved_rule, meets_new_rule }
import ./order_set
import ./pooling
import ./pools
import ./problem
import ./report
import ./roster { Entry, Roster, holds_a_place }
import ./selection { all_orders, orders_where }
import ./tally { Tally, is_tally_of }
import ./vacancies { Vacancies, are_held_by }
import ./williams

pub type Order = balance.Order
pub type Problem = problem.Problem
pub type Report = report.Report
pub type Status = roster.Status

// A participant's order is `study.sets[set][place]`. `reason` is why they were excluded.
pub data Participant {
  id: Text,
  status: Status,
  set: Size,
  place: Size,
  order: Order,
  reason: Text? = none,
}

pub type Study {
  pub readonly conditions: List<Text>,
  // The sets that have been opened, oldest first. Each has its orders as they're handed out.
  pub readonly sets: List<List<Order>>,
  roster: Roster,
  vacancies: Vacancies,
}
  claim @conditions.size > 0 and has_no_repeats(@conditions)
  claim all_meet_saved_rule(@conditions)

  // Every set is balanced, and none of its orders has a condition twice.
  claim every orders in @sets {
    orders.size == williams.set_size(@conditions.size) and is_balanced_set(orders, @conditions)
  }

  // A set is opened only when its first order is handed out.
  claim @sets.size == @roster.holders.size.ceil_div(williams.set_size(@conditions.size))

  // The index of vacancies is never out of date.
  claim @vacancies.fits(@sets, williams.set_size(@conditions.size))
  claim are_held_by(@vacancies.slots, @roster.holders)

// Starts a study with nobody in it. Two names that differ only in case, in the space around them or
// in the invisible characters that pasted text carries count as one condition that's listed twice.
pub fn Study.new(conditions: [Text]) -> Study fails Problem {
  claim succeeds == all_meet_new_rule(conditions)
  claim if succeeds { result.conditions == conditions and result.sets.is_empty() }
  claim if succeeds {
    every id: Text { result.participant(id) is none }
  }

  names.check_new_conditions(conditions)
  Study.empty(conditions)
}

fn Study.empty(conditions: [Text]) -> Study {
  proved require all_meet_saved_rule(conditions)

  claim result.conditions == conditions and result.sets.is_empty()

  Study { conditions, sets: [], roster: Roster(), vacancies: Vacancies() }
}

// How many completions make up a set: as many as there are conditions, or twice as many if that's
// an odd number above 1.
pub fn Study.set_size(self) -> Int {
  spec n = @conditions.size
  claim result == if n > 1 and n % 2 == 1 { 2 * n } else { n }
  claim every orders in @sets { orders.size == result }

  williams.set_size(@conditions.size)
}

// Gives a newcomer the earliest free place whose order is short, which means that fewer people hold
// it than hold some other, in the sets that have the same orders. If no order is short, they get
// the earliest free place, and if none is free, a set is opened.
//
// `random_below(limit)` has to return a random number that's at least 0 and below `limit`. It's
// only called to open a set.
pub fn Study.enroll<E>(edit self, id: Str, random_below: fn(Int) -> Int fails E) -> Participant
    fails Problem | E {
  claim if fails { identical(self, old self) }

  // Nobody gets a second order, or an order with a condition twice.
  claim if (old self).participant(id) is not none { fails }
  claim if succeeds {
    @participant(id) == result
      and result.status == :active
      and has_each_once(result.order, @conditions)
  }

  // Only the random numbers can keep a newcomer out.
  claim if (old self).participant(id) is none {
    fails Problem.bad_random_number(..) or not fails Problem
  }

  // Nobody else's order changes.
  claim @conditions == old @conditions and (old @sets).is_prefix_of(@sets)
  claim every other: Text {
    other == id or @participant(other) == (old self).participant(other)
  }

  claim if succeeds { @participants() == old @participants() + [result] }
  claim if succeeds { @ids() == old @ids() + [id] }

  // A short order goes first, and a set is opened only to hand out its first place.
  claim if succeeds { (old self).goes_next(result.set, result.place) }
  claim if succeeds { @sets.size == max(old @sets.size, result.set + 1) }

  // A set is opened just when no place is free, and so only once every freed order is reissued.
  claim if succeeds { (@sets.size > old @sets.size) == (old self).is_full() }
  claim if @sets.size > old @sets.size { (old self).has_reissued_every_freed_order() }

  // A place that nobody has had waits for that too, unless its order is short.
  claim if succeeds {
    (old self).has_handed_out(result.set, result.place)
      or (old self).has_reissued_every_freed_order()
      or (old self).is_short(result.set, result.place)
  }

  if @roster.entries.has(id) { fail Problem.already_enrolled(id) }
  slot = @next_slot()
  proof freed_orders_come_first(self)
  proof is_full_if_no_slot_is_free(self)
  if @needs_a_set() {
    @sets.push(order_set.draw(@conditions, random_below))
    @vacancies.add_last_set(@sets)
  }

  @roster.enroll(id, slot)
  @vacancies.set_held(slot, true)
  proof newcomer_is_listed_last(old self, self, @describe(id, Entry { slot, status: :active }))
  @describe(id, Entry { slot, status: :active })
}

// Records that an active participant went through their whole order.
pub fn Study.complete(edit self, id: Str) fails Problem {
  claim ends_only(old self, self, id, :completed, succeeds)
  claim if succeeds {
    @participants() == with_status(old @participants(), id, :completed, none)
  }

  @roster.complete(id)
}

// Records that an active participant dropped out, which frees their order for someone else.
pub fn Study.abandon(edit self, id: Str) fails Problem {
  claim ends_only(old self, self, id, :abandoned, succeeds)
  claim if succeeds {
    @participants() == with_status(old @participants(), id, :abandoned, none)
  }

  @roster.abandon(id)
  @vacancies.set_held(@roster.entries[id].slot, false)
}

// Discards the result of someone who finished, which frees their order as dropping out would have.
// The reason can't be blank.
pub fn Study.exclude(edit self, id: Str, reason: Str) fails Problem {
  claim excludes_only(old self, self, id, reason, succeeds)
  claim if succeeds {
    @participants() == with_status(old @participants(), id, :excluded, reason)
  }

  @roster.exclude(id, reason)
  @vacancies.set_held(@roster.entries[id].slot, false)
}

// Takes back a dropout or an exclusion, so that the person is active or completed again, with the
// order that they were given. It's refused while someone else holds their place.
pub fn Study.reinstate(edit self, id: Str) -> Participant fails Problem {
  claim reinstates_only(old self, self, id, succeeds)
  claim if succeeds { @participant(id) == result }
  claim if succeeds {
    @participants() == with_status(old @participants(), id, result.status, none)
  }

  // A refusal says why.
  claim if (old self).participant(id) is some(person) {
    match person.status {
      :active => fails Problem.already_active(_)
      :completed => fails Problem.already_completed(_)
      :abandoned | :excluded => succeeds or fails Problem.place_taken(..)
    }
  } else {
    fails Problem.not_enrolled(_)
  }

  @roster.reinstate(id)
  @vacancies.set_held(@roster.entries[id].slot, true)
  @describe(id, @roster.entries[id])
}

pub fn Study.participant(self, id: Str) -> Participant? {
  @describe(id, try @roster.entries.get(id))
}

// Everyone who ever enrolled, whatever became of them, in the order that they did.
pub fn Study.participants(self) -> List<Participant> {
  claim every person in result { @participant(person.id) == person }
  claim every id: Text {
    if @participant(id) is some(person) { result.has(person) }
  }

  claim result.all_distinct(person => person.id)
  claim result.size == @roster.entries.size
    and every at, person in result { person.id == @roster.entries.entry_list()[at].key }

  @roster.entries.map((id, entry) => @describe(id, entry))
}

// Returns those who finished a set, by place, or none until each of its orders has been finished
// by someone who wasn't excluded.
pub fn Study.completed_set(self, set: Int) -> List<Participant>? {
  // What they saw is balanced.
  claim if result is some(people) {
    is_balanced_set(people.map(person => person.order), @conditions)
  }

  // They're the participants of this set who finished, each once.
  claim if result is some(people) {
    people.size == @set_size() and every place, person in people {
      @participant(person.id) == person
        and person.status == :completed
        and person.set == set
        and person.place == place
    }
  }

  // None means that one of the set's orders is still unfinished.
  claim result is not none or not @is_finished(set)

  if not 0 <= set < @sets.size { return none }
  var people = List<Participant>()
  for place in 0..@set_size() {
    invariant people.size == place and every at, person in people { person.order == @sets[set][at] }

    slot = set * @set_size() + place
    people.push(@describe(try @roster.finisher(slot), Entry { slot, status: :completed }))
  }

  prove people.map(person => person.order) == @sets[set]
  people
}

pub fn Study.report(self) -> Report {
  // The tables and the verdict are of exactly the orders that were finished.
  spec seen =
    @participants().filter(person => person.status == :completed).map(person => person.order)
  claim result.conditions == @conditions and result.completed == seen.size
  claim is_tally_of(result.position_counts, result.neighbor_counts, seen, @conditions)
  claim result.is_balanced == is_balanced(seen, @conditions, seen.size / @conditions.size)

  claim result.active == @participants().count(person => person.status == :active)
  claim result.abandoned == @participants().count(person => person.status == :abandoned)
  claim result.excluded == @participants().count(person => person.status == :excluded)

  // Finishing every order that's unfinished restores balance.
  spec unfinished = unfinished_orders(@sets, @participants())
  claim result.completions_to_finish == unfinished.size
  claim is_balanced_set(seen + unfinished, @conditions)

  // Those that aren't with an active participant are waiting for a recruit.
  claim result.completions_to_finish == @sets.size * @set_size() - result.completed
  claim result.completions_to_finish >= result.active
  claim (result.completions_to_finish == result.active) == @is_full()

  // So does finishing just the orders that it asks for. It asks for none if there's balance
  // already, and for none more often than it's unfinished.
  claim is_balanced_set(seen + result.needed_orders, @conditions)
  claim result.needed_orders.is_empty() == result.is_balanced
  claim every order in result.needed_orders {
    result.needed_orders.count_of(order) <= unfinished.count_of(order)
  }

  claim marks_active_orders(result.under_way, result.needed_orders, @participants())

  people = @participants()
  proof finished_and_unfinished_are_all(self, people)
  proof balance.whole_sets_are_balanced(@sets, @conditions)
  proof balance.reordering_keeps_balance(seen + unfinished, all_orders(@sets), @conditions)
  finished = people.filter(person => person.status == :completed).map(person => person.order)
  counts = Tally.of(finished, @conditions)
  proof count_holders(self, people)
  proof roster_agrees_with_people(self, people)
  spec by_place = pools.finished_in(@sets, @set_size(), @roster)

  // Parts of different sets can happen to balance each other, and then nothing is needed.
  needed_orders = if counts.is_balanced {
    []
  } else {
    pools.orders_for_whole_sets(@sets, @roster, proof_only(@conditions))
  }

  proof if not counts.is_balanced {
    balance.reordering_keeps_balance(seen + needed_orders, by_place + needed_orders, @conditions)
  }

  prove finished.size <= @sets.size * @set_size() <= @roster.holders.size + @set_size()
  Report {
    conditions: @conditions,
    active: people.count(person => person.status == :active),
    completed: finished.size,
    abandoned: people.count(person => person.status == :abandoned),
    excluded: people.count(person => person.status == :excluded),
    position_counts: counts.positions,
    neighbor_counts: counts.neighbors,
    is_balanced: counts.is_balanced,
    under_way: mark_under_way(needed_orders, people),
    needed_orders,
    completions_to_finish: @sets.size * @set_size() - finished.size,
  }
}

// Each active person marks the earliest copy of their order that has no mark yet.
fn mark_under_way(needed_orders: [Order], people: [Participant]) -> List<Bool> {
  claim marks_active_orders(result, needed_orders, people)

  if needed_orders.is_empty() { return [] }
  var marks_left = Map<[Text], Int>()
  for done, person in people {
    invariant every order in needed_orders {
      (marks_left.get(order) else 0) == active_with(people[..done], order)
    }

    if person.status == :active { marks_left.increment(person.order) }
  }

  var marks = List<Bool>()
  for done, order in needed_orders {
    invariant marks_active_orders(marks, needed_orders[..done], people)
    invariant every other in needed_orders {
      (marks_left.get(other) else 0)
        == max(active_with(people, other) - needed_orders[..done].count_of(other), 0)
    }

    if edit marks_left.get(order) is some(left) and left > 0 {
      left -= 1
      marks.push(true)
    } else {
      marks.push(false)
    }
  }

  marks
}

// The slot for a newcomer. It's past the opened sets if none of theirs is free.
fn Study.next_slot(self) -> Size {
  spec size = @set_size()
  spec holders = @roster.holders
  claim @goes_next(result / size, result % size)
  claim result == @roster.first_free
    or (@is_short(result / size, result % size) and @roster.first_free < result < @sets.size * size)

  // No slot is skipped, which loading relies on.
  claim result == holders.size or (result < holders.size and holders[result] is none)

  if @vacancies.earliest_short() is some(slot) {
    proof wanted_slot_goes_next(self, slot)
    proof wanted_slot_skips_none(self, slot)
    return slot
  }

  proof nothing_is_short(self)
  @roster.first_free
}

// Whether the first free slot is past the sets that have been opened.
fn Study.needs_a_set(self) -> Bool { @roster.first_free / @set_size() == @sets.size }

fn Study.describe(self, id: Str, entry: Entry) -> Participant {
  require entry.slot < @roster.holders.size

  set = entry.slot / @set_size()
  place = entry.slot % @set_size()
  Participant {
    id,
    status: entry.status,
    set,
    place,
    order: @sets[set][place],
    reason: entry.reason,
  }
}

// Everyone's id, in the order that they enrolled.
pub spec fn Study.ids(self) -> [Text] { @roster.entries.keys() }

// The orders of these sets that none of these people has finished.
pub spec fn unfinished_orders(sets: [List<Order>], people: [Participant]) -> [Order] {
  orders_where(sets, (set, place) => not has_finisher(people, set, place))
}

pub spec fn has_finisher(people: [Participant], set: Int, place: Int) -> Bool {
  any person in people {
    person.status == :completed and person.set == set and person.place == place
  }
}

// A line is marked just if more active people have its order than there are earlier lines for it.
pub spec fn marks_active_orders(marks: [Bool], orders: [Order], people: [Participant]) -> Bool {
  marks.size == orders.size and every at, order in orders {
    marks[at] == (orders[..at].count_of(order) < active_with(people, order))
  }
}

pub spec fn active_with(people: [Participant], order: Order) -> Int {
  people.count(person => person.status == :active and person.order == order)
}

// Someone has finished each of this set's orders.
pub spec fn Study.is_finished(self, set: Int) -> Bool {
  every place in 0..@set_size() {
    any id: Text {
      @participant(id) is some(person)
        and person.status == :completed
        and person.set == set
        and person.place == place
    }
  }
}

// Someone who is active or completed has this order.
pub spec fn Study.is_held(self, set: Int, place: Int) -> Bool {
  any id: Text {
    @participant(id) is some(person)
      and (person.status == :active or person.status == :completed)
      and person.set == set
      and person.place == place
  }
}

// Someone was given this order, whatever became of them.
pub spec fn Study.has_handed_out(self, set: Int, place: Int) -> Bool {
  any id: Text {
    @participant(id) is some(person) and person.set == set and person.place == place
  }
}

// Every order of the opened sets is held.
pub spec fn Study.is_full(self) -> Bool {
  every set in 0..@sets.size {
    every place in 0..@set_size() { @is_held(set, place) }
  }
}

// The earliest free place whose order is short, or if no order is short, the earliest free place.
pub spec fn Study.goes_next(self, set: Int, place: Int) -> Bool {
  opaque
  if @has_a_short_order() { @is_earliest_wanted(set, place) } else { @is_earliest_free(set, place) }
}

pub spec fn Study.has_a_short_order(self) -> Bool {
  any set in 0..@sets.size {
    any place in 0..@set_size() { @is_short(set, place) }
  }
}

// This place is wanted and none before it is, going by set and then by place.
pub spec fn Study.is_earliest_wanted(self, set: Int, place: Int) -> Bool {
  @is_wanted(set, place)
    and (every earlier in 0..place { not @is_wanted(set, earlier) })
    and every earlier_set in 0..set {
      every any_place in 0..@set_size() { not @is_wanted(earlier_set, any_place) }
    }
}

// The place is free, and its order is short.
pub spec fn Study.is_wanted(self, set: Int, place: Int) -> Bool {
  opaque
  @is_short(set, place) and not @is_held(set, place)
}

// In its pool, fewer people hold this order than hold some other.
pub spec fn Study.is_short(self, set: Int, place: Int) -> Bool {
  opaque
  0 <= set < @sets.size
    and 0 <= place < @set_size()
    and any other in 0..@set_size() { @holders_in_pool(set, place) < @holders_in_pool(set, other) }
}

// How many people hold this order, in all of the sets that have the same orders as this one.
pub spec fn Study.holders_in_pool(self, set: Int, place: Int) -> Int {
  size = @set_size()
  range_list(0, @sets.size * size).count(
    slot => @is_held(slot / size, slot % size)
      and are_alike(@sets, slot / size, slot % size, set, place)
  )
}

// Two places have the same order, and their sets have the same orders. A set that was made by hand
// can have an order twice, and then its copies count apart, as they do in a report.
pub spec fn are_alike(
  sets: [List<Order>],
  set: Int,
  place: Int,
  other_set: Int,
  other_place: Int,
) -> Bool {
  sets.get(set) is some(orders)
    and sets.get(other_set) is some(others)
    and is_permutation(orders, others)
    and orders.get(place) is some(order)
    and others.get(other_place) == order
    and orders[..place].count_of(order) == others[..other_place].count_of(order)
}

// Nobody holds this order, and each one before it is held, going by set and then by place.
pub spec fn Study.is_earliest_free(self, set: Int, place: Int) -> Bool {
  0 <= place < @set_size()
    and not @is_held(set, place)
    and (every earlier in 0..place { @is_held(set, earlier) })
    and every earlier_set in 0..set {
      every any_place in 0..@set_size() { @is_held(earlier_set, any_place) }
    }
}

// The order of each who dropped out or was excluded is now with someone who is active or completed.
pub spec fn Study.has_reissued_every_freed_order(self) -> Bool {
  every id: Text {
    if @participant(id) is some(person)
        and (person.status == :abandoned or person.status == :excluded) {
      any other: Text {
        @participant(other) is some(holder)
          and (holder.status == :active or holder.status == :completed)
          and holder.set == person.set
          and holder.place == person.place
      }
    }
  }
}

// The same people in the same sequence, with one's status changed.
pub spec fn with_status(
  people: [Participant],
  id: Text,
  status: Status,
  reason: Text?,
) -> [Participant] {
  people.map(person => if person.id == id {
    Participant { ..person, status, reason }
  } else {
    person
  })
}

// An active participant gets the status, and nothing else changes. For anyone else, the call is
// refused and changes nothing.
pub spec fn ends_only(
  before: Study,
  after: Study,
  id: Text,
  status: Status,
  succeeded: Bool,
) -> Bool {
  if before.participant(id) is some(person) and person.status == :active {
    succeeded and changes_only(before, after, Participant { ..person, status })
  } else {
    not succeeded and identical(after, before)
  }
}

// Someone who finished is excluded, with the reason as it was written, and nothing else changes.
// For anyone else, or a blank reason, the call is refused and changes nothing.
pub spec fn excludes_only(
  before: Study,
  after: Study,
  id: Text,
  reason: Text,
  succeeded: Bool,
) -> Bool {
  if before.participant(id) is some(person)
      and person.status == :completed
      and not roster.is_blank(reason) {
    succeeded and changes_only(before, after, Participant { ..person, status: :excluded, reason })
  } else {
    not succeeded and identical(after, before)
  }
}

// A dropout is active again, or someone who was excluded is completed again with no reason, and
// nothing else changes. For anyone else, or if their place is held, the call is refused and changes
// nothing.
pub spec fn reinstates_only(before: Study, after: Study, id: Text, succeeded: Bool) -> Bool {
  if before.participant(id) is some(person)
      and (person.status == :abandoned or person.status == :excluded)
      and not before.is_held(person.set, person.place) {
    status: Status = if person.status == :abandoned { :active } else { :completed }
    succeeded and changes_only(before, after, Participant { ..person, status, reason: none })
  } else {
    not succeeded and identical(after, before)
  }
}

pub spec fn changes_only(before: Study, after: Study, person: Participant) -> Bool {
  after.conditions == before.conditions
    and after.sets == before.sets
    and after.ids() == before.ids()
    and after.participant(person.id) == person
    and every other: Text {
      other == person.id or after.participant(other) == before.participant(other)
    }
}
