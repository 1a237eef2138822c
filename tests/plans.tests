// A plan has groups, each of which is a study that stops at its quota.

import counterbalance { Member, Participant, Plan, Study }
import json
import ./helpers { abc, north_is_done, old_save, refill_group, refusal, standing, two_sites }

test "a quota is a positive multiple of the set size, up to a billion" {
  plan = Plan(abc, [("north", 6), ("south", 12), ("east", 999_999_996)])
  expect plan.set_size() == 6 and plan.groups.map(group => group.quota) == [6, 12, 999_999_996]
  expect Plan(["A", "B"], [("north", 1_000_000_000)]).groups[0].quota == 1_000_000_000
}

test "the refusal of any other quota gives the set size" {
  quota = each(0, -6, 3, 8, 1_000_000_002, Int.min_value(), Int.max_value())
  expect Plan(abc, [("north", quota)]) fails :bad_quota(quota, 6)
  expect Plan(abc, [("north", 6), ("south", quota)]) fails :bad_quota(quota, 6)
}

test "a group can be added later, and one that's refused leaves no trace" {
  var plan = Plan(abc, [("north", 6)])
  expect plan.add_group("NORTH", 6) fails :repeated_group("NORTH")
  expect plan.add_group("\t", 6) fails :blank_group
  expect plan.add_group("east", 4) fails :bad_quota(4, 6)
  expect plan == Plan(abc, [("north", 6)])
  plan.add_group("east", 12)
  expect plan == Plan(abc, [("north", 6), ("east", 12)])
}

test "each group has its own sets, and the plan lists everyone as they enrolled" {
  plan = two_sites()
  expect plan.members().map(member => "{member.participant.id} {member.group}")
    == ["n1 north", "n2 north", "s1 south", "s2 south", "s3 south", "n3 north"]
  expect plan.groups.map(group => group.study.sets.size) == [1, 2]
  expect standing(plan) == [(:waiting, 0), (:open, 1)]
}

test "a group that's done is refused as done, but a used id is refused first" {
  plan = north_is_done()
  expect standing(plan) == [(:done, 0), (:open, 1)]
  expect refusal(plan, "n4", "north") == :group_is_done("north")
  expect refusal(plan, "s1", "north") == :already_enrolled("s1")
  expect plan.group("north")?.study.completed_set(0) is some(people)
    and people.map(person => person.id) == ["n3", "n2"]
}

test "an exclusion opens a group that was done" {
  var plan = north_is_done()
  plan.exclude("n2", "had a cold")
  expect standing(plan) == [(:open, 1), (:open, 1)]
  expect plan.member("n2") == Member {
    group: "north",
    participant: Participant {
      id: "n2",
      status: :excluded,
      set: 0,
      place: 1,
      order: ["B", "A"],
      reason: "had a cold",
    },
  }

  expect refusal(plan, "n2", "south") == :already_enrolled("n2")
  expect refill_group(edit plan, "n4", "north") == (0, 1, "BA")
}

test "a plan refuses what a study would, and then changes nothing" {
  var plan = north_is_done()
  expect plan.member("x") is none
  expect plan.complete("x") fails :not_enrolled("x")
  expect plan.abandon("x") fails :not_enrolled("x")
  expect plan.exclude("x", "late") fails :not_enrolled("x")
  expect plan.reinstate("x") fails :not_enrolled("x")
  expect plan.complete("n1") fails :already_abandoned("n1")
  expect plan.abandon("s1") fails :already_completed("s1")
  expect plan.exclude("s2", "late") fails :still_active("s2")
  expect plan.exclude("s1", " ") fails :blank_reason
  expect plan.reinstate("s1") fails :already_completed("s1")
  expect plan.reinstate("s2") fails :already_active("s2")
  expect plan == north_is_done()
}

test "an enrollment with a bad random number doesn't use up the id" {
  var plan = Plan(["A", "B"], [("north", 2)])
  expect plan.enroll("n1", "north", limit => limit) fails :bad_random_number(2, 2)
  expect plan == Plan(["A", "B"], [("north", 2)])
}

test "a quota can be changed to any allowed number that covers the opened sets" {
  var plan = north_is_done()
  expect plan.set_quota("south", 2) fails :quota_too_low(2, 2)
  expect plan.set_quota("south", 3) fails :bad_quota(3, 2)
  expect plan.set_quota("South", 6) fails :unknown_group("South")
  expect plan == north_is_done()

  plan.set_quota("north", 6)
  expect standing(plan) == [(:open, 4), (:open, 1)]
  plan.set_quota("north", 2)
  expect plan == north_is_done()
}

test "a set still counts as opened when everyone in it has dropped out" {
  var plan = two_sites()
  for id in ["s1", "s2", "s3"] { plan.abandon(id) }
  expect plan.set_quota("south", 2) fails :quota_too_low(2, 2)
}

test "a study that an earlier version saved becomes a plan's first group" {
  study = json.decode_saved<Study>(old_save)
  expect Plan.from_study(study, "pilot", 4) fails :quota_too_low(4, 3)
  expect Plan.from_study(study, "pilot", 7) fails :bad_quota(7, 2)
  expect Plan.from_study(study, " ", 6) fails :blank_group

  var plan = Plan.from_study(study, "pilot", 6)
  expect plan.members().map(member => member.participant) == study.participants()
  expect standing(plan) == [(:open, 3)]
  expect refill_group(edit plan, "p7", "pilot") == (1, 1, "BA")
  expect refill_group(edit plan, "p8", "pilot") == (0, 0, "AB")
  expect refill_group(edit plan, "p9", "pilot") == (2, 1, "BA")
  expect refusal(plan, "p10", "pilot") == :group_is_waiting("pilot")
  for id in ["p7", "p8", "p9"] { plan.complete(id) }
  expect plan.report().is_done and plan.report().groups[0].report.is_balanced

  plan.add_group("main", 2)
  expect refusal(plan, "p1", "main") == :already_enrolled("p1")
}

test "a plan's report adds up its groups" {
  var plan = north_is_done()
  plan.add_group("east", 10)
  plan.exclude("s1", "had a cold")
  plan.abandon("s2")
  plan.exclude("n2", "had a cold")
  plan.exclude("n3", "had a cold")
  report = plan.report()
  expect [report.completed, report.active, report.abandoned, report.excluded] == [0, 1, 2, 3]
  expect report.quota == 16 and report.to_recruit == 15 and not report.is_done
  expect report.groups.map(group => group.report) == plan.groups.map(group => group.study.report())
}

test "totals can be far above the largest quota" {
  plan = Plan(abc[..2], List.filled_by(5, number => ("site {number}", 1_000_000_000)))
  expect "{plan.report()}".ends_with("\n\nIn all: 0 of 5000000000 completed, 5000000000 to recruit")
}
