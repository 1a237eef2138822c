// Runs plans that are far larger than a real one through every call.

import counterbalance { Plan }
import json
import random

data Wrong { what: Text }

const people = 100_000

// Returns how long it took to enroll and finish everyone. The groups take turns.
fn run(condition_count: Int, group_count: Int) -> Duration {
  start = Clock.monotonic()
  names = List.filled_by(group_count, number => "site {number}")
  var plan = Plan(
    List.filled_by(condition_count, number => "sample {number}"),
    names.map(name => (name, people / group_count)),
  )
  var rng = random.new(1)
  for number in 0..people {
    plan.complete(
      plan.enroll("{number}", names[number % group_count], limit => rng.below(limit)).id
    )
  }

  filling = Clock.monotonic() - start

  // Turning someone away mustn't take a search of the group.
  for number in 0..people {
    _ = plan.enroll("late", names[number % group_count], _ => 0) catch :group_is_done(_) {
      continue
    }

    fail Wrong { what: "a group went over its quota" }
  }

  for number in 0..people by 7 { plan.exclude("{number}", "failed attention check") }
  for number in 1..people by 7 {
    plan.exclude("{number}", "scored wrongly")
    _ = plan.reinstate("{number}")
  }

  loaded = json.decode_saved<Plan>(json.encode(plan))
  if loaded != plan or loaded.members() != plan.members() {
    fail Wrong { what: "it doesn't read back" }
  }

  for group in loaded.report().groups {
    for number in 0..group.to_recruit {
      plan.complete(plan.enroll("{group.name}, {number}", group.name, _ => 0).id)
    }
  }

  report = plan.report()
  if not report.groups.all(group => group.state == :done and group.report.is_balanced) {
    fail Wrong { what: "recruiting by the report didn't finish it" }
  }

  if not "{report}".ends_with("In all: {people} of {people} completed, 0 to recruit") {
    fail Wrong { what: "the totals are wrong" }
  }

  Console.print(
    "{condition_count} conditions, {group_count} groups: filled in {filling}, {Clock.monotonic() - start} in all"
  )
  filling
}

fn main() {
  for condition_count in [2, 10] {
    in_one = run(condition_count, 1)

    // They're about equal. The margin is for a busy machine.
    if run(condition_count, 1_000) > in_one * 5 + 1s { fail Wrong { what: "many groups are slow" } }
  }

  _ = run(2, 50_000)
}
