// Someone who finished can be excluded, and is then replaced as a dropout would be.

import counterbalance { Participant, Study }
import json
import ./helpers { refill, study_with }

test "someone who is excluded stays listed, and their order goes to the next newcomer" {
  var study = study_with(["A", "B"], "cc")
  study.exclude("p1", "failed attention check")
  expect study.completed_set(0) is none
  expect study.report().needed_orders == [["A", "B"]]
  expect "{study.report()}".starts_with("1 completed, 0 active, 0 abandoned, 1 excluded\n")
  expect refill(edit study, "p1") fails :already_enrolled("p1")

  expect refill(edit study, "p3") == (0, 0, "AB")
  study.complete("p3")
  expect study.report().is_balanced
  expect study.completed_set(0) is some(people) and people.map(person => person.id) == ["p3", "p2"]
  expect study.participants()[0] == Participant {
    id: "p1",
    status: :excluded,
    set: 0,
    place: 0,
    order: ["A", "B"],
    reason: "failed attention check",
  }
}

test "after exclusions, a short order goes before an earlier one that's free" {
  var study = study_with(["A", "B"], "cccccc")
  for id in ["p1", "p4", "p6"] { study.exclude(id, "had a cold") }
  expect study.report().needed_orders == [["B", "A"]]
  expect refill(edit study, "p7") == (1, 1, "BA")
}

test "only someone who finished can be excluded, only for a reason, and only once" {
  var study = study_with(["A", "B"], "aaaa")
  study.abandon("p2")
  for id in ["p3", "p4"] { study.complete(id) }
  study.exclude("p4", "had a cold")
  before = copy study

  expect study.exclude("p1", "late") fails :still_active("p1")
  expect study.exclude("p2", "late") fails :already_abandoned("p2")
  expect study.exclude("p4", "late") fails :already_excluded("p4")
  expect study.exclude("p9", "late") fails :not_enrolled("p9")
  expect study.exclude("p9", "") fails :not_enrolled("p9")
  expect study.exclude("p3", each("  ", "", "\t\r\n", "\u{a0}\u{3000}")) fails :blank_reason
  expect study.complete("p4") fails :already_excluded("p4")
  expect study.abandon("p4") fails :already_excluded("p4")
  expect study == before
}

test "a reason is kept as it was written, and survives saving" (text: Text) {
  reason = " \"Cold\"{text}\n"
  var study = study_with(["A", "B"], "cc")
  study.exclude("p1", reason)
  _ = refill(edit study, "p3")
  loaded = json.decode_saved<Study>(json.encode(study))
  expect loaded == study
  expect loaded.participants().map(person => person.reason) == [reason, none, none]
}
