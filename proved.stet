// The package's promises, in terms of what its users can call. A promise about just one call is
// usually a claim on that call instead. Nothing imports this file.

part proofs/proved

import json
import ./balance { is_balanced }
import ./counterbalance { Group, Order, Participant, Plan, Problem, Status, Study }
import ./counterbalance { active_with, marks_active_orders, with_status }

// --- Orders ---

pub proof fn an_order_comes_from_its_set(study: Study, id: Text) {
  claim if study.participant(id) is some(person) {
    person.id == id
      and study.sets.get(person.set) is some(orders)
      and orders.get(person.place) == person.order
  }
}

// Of those who have the same place in a set, all but one have dropped out or been excluded.
pub proof fn an_order_has_one_holder(study: Study, id: Text, other_id: Text) {
  claim if study.participant(id) is some(one) and study.participant(other_id) is some(other) {
    id == other_id
      or one.status == :abandoned
      or one.status == :excluded
      or other.status == :abandoned
      or other.status == :excluded
      or one.set != other.set
      or one.place != other.place
  }
}

// --- Random numbers ---

// A function that takes a closure is proved only for the closures that the package gives it. This
// one stands for any source of numbers: it may return any Int at all, or fail.
pub port Numbers {
  next(limit: Int) -> Int?
}

pub data OutOfNumbers {}

pub fn enroll_with_any_numbers(edit study: Study, id: Str) {
  // No number is used up while an opened set has a free order, or for an id that's refused.
  claim if not (old study).is_full() or (old study).participant(id) is not none {
    Numbers.next never called
  }

  _ = study.enroll(id, limit => Numbers.next(limit) else fail OutOfNumbers {})
}

// With numbers that are in range, no newcomer is turned away.
pub fn enroll_with_good_numbers(edit study: Study, id: Str) {
  claim succeeds == ((old study).participant(id) is none)

  _ = study.enroll(id, limit => Random.below(limit))
}

pub fn join_with_any_numbers(edit plan: Plan, id: Str, name: Str) {
  // No number is used up by a refusal, or while an opened set of the group has a free order.
  claim if not (can_join(old plan, id, name)
      and (old plan).group(name) is some(group)
      and group.study.is_full()) {
    Numbers.next never called
  }

  // Only the numbers can keep a newcomer out of an open group.
  claim if can_join(old plan, id, name) {
    succeeds or fails Problem.bad_random_number(..) or fails OutOfNumbers
  }

  _ = plan.enroll(id, name, limit => Numbers.next(limit) else fail OutOfNumbers {})
}

pub spec fn can_join(plan: Plan, id: Text, name: Text) -> Bool {
  plan.member(id) is none and plan.group(name) is some(group) and group.state() == :open
}

// --- Reports ---

// A report's number is that of the orders that it lists, and is 0 just when there's balance.
pub proof fn the_number_to_balance_counts_the_needed_orders(study: Study) {
  claim if study.report() returns report {
    report.completions_to_balance() == report.needed_orders.size
      and (report.completions_to_balance() == 0) == report.is_balanced
  }
}

// An order is marked as often as active people have it, up to the times that it's listed.
pub proof fn marks_match_active_people(study: Study, order: Order) {
  claim if study.report() returns report {
    marked_count(report.under_way, report.needed_orders, order)
      == min(active_with(study.participants(), order), report.needed_orders.count_of(order))
  }

  if study.report() returns report {
    count_marks(report.under_way, report.needed_orders, study.participants(), order)
  }
}

pub spec fn marked_count(marks: [Bool], orders: [Order], order: Order) -> Int {
  range_list(0, orders.size).count(at => marks.get(at) == true and orders.get(at) == order)
}

// --- Recruiting by a report ---

// Each order that has to be finished is either with someone active, or needs a newcomer.
pub proof fn the_number_to_enroll_is_what_nobody_is_doing(study: Study) {
  claim if study.report() returns report {
    report.to_enroll() >= 0 and report.active + report.to_enroll() == report.completions_to_finish
  }
}

// Up to the number that a report says to enroll, each newcomer takes one off that number. They open
// no set, and add nothing to what has to be finished.
pub fn enrolling_by_a_report_opens_no_set(edit study: Study, ids: [Text]) -> Bool {
  claim if succeeds { result }

  before = study.report()
  if ids.size > before.to_enroll() { return true }
  sets = study.sets.size
  for done, id in ids {
    invariant study.sets.size == sets and study.set_size() == old study.set_size()
    invariant count_with(study, :active) == before.active + done
    invariant count_with(study, :completed) == before.completed

    _ = study.report()  // Its claims say that a place is free.
    _ = study.enroll(id, limit => Random.below(limit))
  }

  after = study.report()

  // The newcomers are all active, and nobody else has changed.
  prove after.active == before.active + ids.size and after.completed == before.completed
  study.sets.size == sets
    and after.to_enroll() == before.to_enroll() - ids.size
    and after.completions_to_finish == before.completions_to_finish
}

// A completion takes one off what has to be finished, and leaves the number to enroll as it was.
pub fn finishing_leaves_the_number_to_enroll(edit study: Study, id: Str) -> Bool {
  claim if succeeds { result }

  before = study.report()
  spec people = study.participants()
  study.complete(id)
  proof one_more_has_finished(people, study.participants(), id)
  after = study.report()
  after.to_enroll() == before.to_enroll()
    and after.completions_to_finish == before.completions_to_finish - 1
}

// With nobody to enroll and nobody active, nothing is left to finish, and the study is balanced.
pub proof fn a_finished_study_is_balanced(study: Study) {
  claim if study.report() returns report { report.completions_to_finish > 0 or report.is_balanced }
}

// --- Plans ---

// A group never has more people active or completed than its quota. One that's done has just that
// many results, and they're balanced.
pub fn a_group_keeps_to_its_quota(group: Group) {
  spec people = group.study.participants()
  spec seen = people.filter(person => person.status == :completed).map(person => person.order)
  spec conditions = group.study.conditions
  claim people.count(person => person.status == :active) + seen.size <= group.quota
  claim if group.state() == :done {
    seen.size == group.quota and is_balanced(seen, conditions, seen.size / conditions.size)
  }

  // These are called for their claims. The first says that a group that's done is reported as
  // balanced, and the second that such a report is true of what people saw.
  _ = group.report()
  _ = group.study.report()
}

// Nobody has an order in two groups, and the plan knows everyone as their group does.
pub proof fn a_person_is_in_one_group(plan: Plan, id: Text) {
  claim every group in plan.groups {
    if group.study.participant(id) is some(person) {
      plan.member(id) is some(member)
        and member.group == group.name
        and member.participant == person
    }
  }

  claim if plan.member(id) is some(member) {
    plan.group(member.group) is some(group) and group.study.participant(id) == member.participant
  }

  claim plan.groups.all_distinct(group => group.name)
}

// --- Reinstating ---

// Whoever is reinstated has the order that they had, and nobody loses theirs or shares a place.
pub fn reinstating_takes_nothing_away(edit study: Study, id: Str) -> Participant {
  claim if succeeds {
    (old study).participant(id) is some(was)
      and result.order == was.order
      and result.set == was.set
      and result.place == was.place
  }

  claim every other: Text {
    if (old study).participant(other) is some(holder)
        and (holder.status == :active or holder.status == :completed) {
      study.participant(other) == holder
        and (fails or holder.set != result.set or holder.place != result.place)
    }
  }

  study.reinstate(id)
}

// A mistake can always be taken back at once, and then the study is a copy of what it was. That
// covers the sequence of its people, and the indexes that choose the next order.
pub fn a_dropout_is_undone(edit study: Study, id: Str) {
  claim succeeds and json.is_copy(study, old study)

  study.abandon(id) catch _ { return }
  spec mistaken = study
  _ = study.reinstate(id)
  proof counterbalance.reinstating_undoes(old study, mistaken, study, id, true)
}

pub fn an_exclusion_is_undone(edit study: Study, id: Str, reason: Str) {
  claim succeeds and json.is_copy(study, old study)

  study.exclude(id, reason) catch _ { return }
  spec mistaken = study
  _ = study.reinstate(id)
  proof counterbalance.reinstating_undoes(old study, mistaken, study, id, true)
}

// In a plan too, a mistake can always be taken back at once, and leaves no trace.
pub fn a_dropout_is_undone_in_a_plan(edit plan: Plan, id: Str) {
  claim succeeds and json.is_copy(plan, old plan)

  plan.abandon(id) catch _ { return }
  spec mistaken = plan
  _ = plan.reinstate(id) catch problem {
    proof counterbalance.reinstating_undoes_in_a_plan(old plan, mistaken, plan, id, false)
    fail problem
  }

  proof counterbalance.reinstating_undoes_in_a_plan(old plan, mistaken, plan, id, true)
}

pub fn an_exclusion_is_undone_in_a_plan(edit plan: Plan, id: Str, reason: Str) {
  claim succeeds and json.is_copy(plan, old plan)

  plan.exclude(id, reason) catch _ { return }
  spec mistaken = plan
  _ = plan.reinstate(id) catch problem {
    proof counterbalance.reinstating_undoes_in_a_plan(old plan, mistaken, plan, id, false)
    fail problem
  }

  proof counterbalance.reinstating_undoes_in_a_plan(old plan, mistaken, plan, id, true)
}

// --- Saving ---

// Whatever is saved loads again as a copy, which has even its people in the same sequence.
pub proof fn a_saved_study_loads_unchanged(study: Study) {
  claim if json.encode(study) returns text and json.try_decode<Study>(text) returns loaded {
    json.is_copy(loaded, study) and loaded == study
  }
}

pub proof fn a_saved_plan_loads_unchanged(plan: Plan) {
  claim if json.encode(plan) returns text and json.try_decode<Plan>(text) returns loaded {
    json.is_copy(loaded, plan) and loaded == plan
  }
}

// The readers that say why they refuse a file never refuse one that was saved.
pub fn decode_saved_reads_it_back(study: Study) -> Study {
  claim succeeds and json.is_copy(result, study)

  json.decode_saved<Study>(json.encode(study))
}

pub fn decode_reads_it_back(study: Study) -> Study {
  claim succeeds and json.is_copy(result, study)

  json.decode<Study>(json.encode(study))
}

pub fn decode_saved_reads_a_plan_back(plan: Plan) -> Plan {
  claim succeeds and json.is_copy(result, plan)

  json.decode_saved<Plan>(json.encode(plan))
}
