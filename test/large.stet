// Runs studies that are far larger than a real one through every call.

import counterbalance { Study }
import json
import random

data Wrong { what: Text }

// One participant in five drops out, a while after enrolling.
fn run(condition_count: Int, enrollments: Int) {
  start = Clock.monotonic()
  var study = Study(List.filled_by(condition_count, number => "sample {number}"))
  var rng = random.new(1)
  lag = 50
  for number in 0..enrollments + lag {
    if number < enrollments { _ = study.enroll("{number}", limit => rng.below(limit)) }
    if number < lag { continue }
    if rng.below(5) == 0 {
      study.abandon("{number - lag}")
    } else {
      study.complete("{number - lag}")
    }
  }

  for number in 0..study.report().completions_to_finish {
    study.complete(study.enroll("late {number}", limit => rng.below(limit)).id)
  }

  if not study.report().is_balanced { fail Wrong { what: "it isn't balanced" } }
  for set in 0..study.sets.size {
    if study.completed_set(set) is none { fail Wrong { what: "set {set} isn't completed" } }
  }

  if json.decode_saved<Study>(json.encode(study)) != study {
    fail Wrong { what: "it doesn't read back" }
  }

  Console.print(
    "{condition_count} conditions, {enrollments} enrollments: {Clock.monotonic() - start}"
  )
}

// A fifth of everyone drops out before any of them is replaced. Half of those leave the earliest
// sets empty, so that their places are free but aren't short.
fn replace_a_fifth(condition_count: Int, enrollments: Int) {
  start = Clock.monotonic()
  var study = Study(List.filled_by(condition_count, number => "sample {number}"))
  var rng = random.new(2)
  for number in 0..enrollments { _ = study.enroll("{number}", limit => rng.below(limit)) }
  for number in 0..enrollments {
    if number < enrollments / 10 or rng.below(9) == 0 {
      study.abandon("{number}")
    } else {
      study.complete("{number}")
    }
  }

  study = json.decode_saved<Study>(json.encode(study))
  report = study.report()
  for number in 0..report.completions_to_finish {
    study.complete(study.enroll("late {number}", limit => rng.below(limit)).id)
    if number + 1 == report.completions_to_balance() and not study.report().is_balanced {
      fail Wrong { what: "the needed orders didn't restore balance" }
    }
  }

  if study.report().completions_to_finish > 0 { fail Wrong { what: "a place wasn't refilled" } }
  Console.print(
    "{condition_count} conditions, a fifth of {enrollments} replaced: {Clock.monotonic() - start}"
  )
}

// A third of everyone is still active when the report is printed and followed.
fn recruit_while_active(condition_count: Int, enrollments: Int) {
  start = Clock.monotonic()
  var study = Study(List.filled_by(condition_count, number => "\u{5ea}\u{5d4} {number}"))
  var rng = random.new(4)
  for number in 0..enrollments { _ = study.enroll("{number}", limit => rng.below(limit)) }
  for number in 0..enrollments {
    match rng.below(3) {
      0 => study.abandon("{number}")
      1 => study.complete("{number}")
      else => {}
    }
  }

  report = study.report()
  if "{report}".count(" (under way)\n") != report.under_way.count(is_marked => is_marked) {
    fail Wrong { what: "the printed marks aren't the report's" }
  }

  sets = study.sets.size
  for number in 0..report.to_enroll() { _ = study.enroll("late {number}", _ => 0) }
  for person in study.participants() {
    if person.status == :active { study.complete(person.id) }
  }

  if study.sets.size != sets or not study.report().is_balanced {
    fail Wrong { what: "enrolling by the report didn't finish it" }
  }

  Console.print(
    "{condition_count} conditions, a third of {enrollments} active: {Clock.monotonic() - start}"
  )
}

// Everyone is marked as a dropout, and later excluded, by mistake. Each is taken back at once,
// which mustn't take a search for the next free place.
fn take_back_mistakes(condition_count: Int, enrollments: Int) {
  start = Clock.monotonic()
  var study = Study(List.filled_by(condition_count, number => "sample {number}"))
  var rng = random.new(3)
  for number in 0..enrollments { _ = study.enroll("{number}", limit => rng.below(limit)) }
  enrolling = Clock.monotonic() - start

  var faultless = copy study
  for number in 0..enrollments {
    id = "{number}"
    study.abandon(id)
    study.complete(study.reinstate(id).id)
    study.exclude(id, "scored wrongly")
    _ = study.reinstate(id)
    faultless.complete(id)
  }

  in_all = Clock.monotonic() - start
  if study != faultless { fail Wrong { what: "a mistake left a trace" } }

  // The margin is for a busy machine.
  if in_all > enrolling * 20 + 2s { fail Wrong { what: "reinstating is slow" } }
  Console.print("{condition_count} conditions, {enrollments} reinstated twice: {in_all}")
}

fn main() {
  run(2, 100_000)
  run(12, 100_000)
  run(301, 2_000)
  replace_a_fifth(2, 100_000)
  replace_a_fifth(12, 100_000)
  recruit_while_active(2, 100_000)
  recruit_while_active(12, 100_000)
  take_back_mistakes(2, 100_000)
  take_back_mistakes(12, 100_000)
}
