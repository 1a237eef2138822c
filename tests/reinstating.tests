// A dropout or an exclusion can be taken back, so long as the person's place is free.

import counterbalance { Participant, Plan, Study }
import json
import ./helpers { join, join_group, north_is_done, refusal, standing, study_with, two_sites }

// An active participant drops out, or finishes and is excluded.
fn lose(edit study: Study, id: Str, is_excluded: Bool) {
  if is_excluded {
    study.complete(id)
    study.exclude(id, "had a cold")
  } else {
    study.abandon(id)
  }
}

test "a dropout who's reinstated is active again, and their place is no longer free" {
  var study = study_with(["A", "B"], "aa")
  study.abandon("p1")
  expect study.reinstate("p1")
    == Participant { id: "p1", status: :active, set: 0, place: 0, order: ["A", "B"] }
  expect "{study.report()}".starts_with("0 completed, 2 active, 0 abandoned\n")
  expect join(edit study, "p3") == (1, 0, "AB")
  expect study.participants().map(person => person.id) == ["p1", "p2", "p3"]
}

test "an exclusion that's taken back leaves no trace, and can be made again" {
  var study = study_with(["A", "B"], "cc")
  saved = json.encode(study)
  study.exclude("p1", "failed attention check")
  expect study.reinstate("p1")
    == Participant { id: "p1", status: :completed, set: 0, place: 0, order: ["A", "B"] }
  expect "{study.report()}".starts_with("2 completed, 0 active, 0 abandoned\n")
  expect study.report().is_balanced
  expect study.completed_set(0) is some(people) and people.map(person => person.id) == ["p1", "p2"]
  expect json.encode(study) == saved and study == study_with(["A", "B"], "cc")

  study.exclude("p1", "had a cold")
  expect study.participant("p1")?.reason == "had a cold"
}

test "an order that was short stops being so when its holder is reinstated" {
  var study = study_with(["A", "B"], "cccccc")
  for id in ["p1", "p4", "p6"] { study.exclude(id, "had a cold") }
  expect study.report().needed_orders == [["B", "A"]]
  _ = study.reinstate("p6")
  expect study.report().is_balanced
  expect "{study.report()}".starts_with("4 completed, 0 active, 0 abandoned, 2 excluded\n")
  expect join(edit study, "p7") == (0, 0, "AB")
}

test "only someone who dropped out or was excluded can be reinstated, as often as that happens" {
  var study = study_with(["A", "B"], "aa")
  study.complete("p2")
  before = copy study
  expect study.reinstate("p1") fails :already_active("p1")
  expect study.reinstate("p2") fails :already_completed("p2")
  expect study.reinstate("p9") fails :not_enrolled("p9")
  expect study == before

  study.abandon("p1")
  _ = study.reinstate("p1")
  expect study.reinstate("p1") fails :already_active("p1")
  expect join(edit study, "p1") fails :already_enrolled("p1")
  study.abandon("p1")
  _ = study.reinstate("p1")
  study.complete("p1")
  expect study.report().is_balanced and study == study_with(["A", "B"], "cc")
}

test "nobody is reinstated while their replacement is active or completed" {
  var study = study_with(["A", "B"], "aa")
  lose(edit study, "p1", each(false, true))
  expect join(edit study, "p3") == (0, 0, "AB")
  if each(false, true) { study.complete("p3") }
  before = copy study
  expect study.reinstate("p1") fails :place_taken("p1", "p3")
  expect study == before
}

test "nobody is moved to another set, even if it has their order free" {
  var study = study_with(["A", "B"], "aaaa")
  study.abandon("p1")
  expect join(edit study, "p5") == (0, 0, "AB")
  study.abandon("p3")
  expect study.reinstate("p1") fails :place_taken("p1", "p5")
}

test "a place that's free again goes to whichever of its former holders is reinstated first" {
  var study = study_with(["A", "B"], "aa")
  lose(edit study, "p1", each(false, true))
  expect join(edit study, "p3") == (0, 0, "AB")
  lose(edit study, "p3", each(false, true))
  (first, second) = each(("p1", "p3"), ("p3", "p1"))
  expect study.reinstate(first).order == ["A", "B"]

  var loaded = json.decode_saved<Study>(json.encode(study))
  expect loaded == study and loaded.participants() == study.participants()
  expect loaded.reinstate(second) fails :place_taken(second, first)
  expect join(edit loaded, "p4") == (1, 0, "AB")
}

test "reinstating someone in a plan doesn't change the study that the plan was made from" {
  var study = study_with(["A", "B"], "cc")
  for id in ["p1", "p2"] { study.exclude(id, "late") }
  expect "{study.report()}".ends_with("\n\nBalanced.\nFinishing every opened set takes 2 more.")

  var plan = Plan.from_study(study, "pilot", 2)
  _ = plan.reinstate("p1")
  expect "{plan.report()}".starts_with("pilot: open, 1 of 2 completed, 1 to recruit\n")
  report = plan.report().groups[0].report
  expect not report.is_balanced and report.needed_orders == [["B", "A"]]
  expect study.participants().map(person => person.status) == [:excluded, :excluded]
}

test "a group that an exclusion opened is done again once that's taken back" {
  var plan = Plan(["A", "B"], [("north", 2), ("south", 2)])
  for id in ["n1", "n2"] { _ = join_group(edit plan, id, "north") }
  for id in ["n1", "n2"] { plan.complete(id) }
  _ = join_group(edit plan, "s1", "south")
  before = copy plan
  plan.exclude("n2", "had a cold")
  expect standing(plan) == [(:open, 1), (:open, 1)]

  expect plan.reinstate("n2")
    == Participant { id: "n2", status: :completed, set: 0, place: 1, order: ["B", "A"] }
  expect "{plan.report()}".starts_with("north: done, 2 of 2 completed, 0 to recruit\n")
  expect refusal(plan, "n3", "north") == :group_is_done("north")
  expect "{plan.report()}".ends_with("\nIn all: 2 of 4 completed, 1 to recruit")
  expect plan.members().map(member => member.participant.id) == ["n1", "n2", "s1"]
  expect plan == before
}

test "people can be reinstated in a plan that an earlier version saved" {
  var plan = json.decode_saved<Plan>(
    `{"conditions":["A","B"],"groups":[{"name":"north","quota":2,"sets":[[["A","B"],["B","A"]]]}],`
      + `"participants":[{"id":"n1","group":"north","status":"abandoned","set":0,"place":0},`
      + `{"id":"n2","group":"north","status":"excluded","set":0,"place":1,"reason":"had a cold"}]}`
  )
  _ = plan.reinstate("n2")
  expect standing(plan) == [(:open, 1)]
  expect plan.report().groups[0].report.needed_orders == [["A", "B"]]
  _ = plan.reinstate("n1")
  expect standing(plan) == [(:waiting, 0)]
  expect refusal(plan, "n3", "north") == :group_is_waiting("north")
  plan.complete("n1")
  expect plan.report().is_done
}

test "someone who was replaced stays out, whether their group is waiting, done or open" {
  var plan = if each(true, false) { two_sites() } else { north_is_done() }
  plan.set_quota("north", each(2, 4))
  before = copy plan
  expect plan.reinstate("n1") fails :place_taken("n1", "n3")
  expect plan == before
}

test "a plan is saved and loaded after someone takes their place back from a replacement who left" {
  var plan = two_sites()
  plan.abandon("n3")
  _ = plan.reinstate("n1")
  expect standing(plan) == [(:waiting, 0), (:open, 1)]
  loaded = json.decode_saved<Plan>(json.encode(plan))
  expect loaded == plan and loaded.members() == plan.members()
}
