// A study or a plan that's saved loads again as it was.

import counterbalance { Plan, Study }
import json
import ./helpers { join_group, north_is_done, refill_group, saved_plan, saved_study, unshuffled }

test "a study is saved as its conditions, its sets and its participants" {
  var study = Study(["A", "B"])
  for id in ["ann", "bo"] { _ = study.enroll(id, unshuffled) }
  study.abandon("ann")
  study.complete("bo")
  _ = study.enroll("cy", unshuffled)
  expect json.encode(study) == saved_study
  expect json.decode_saved<Study>(saved_study) == study
}

test "a study loads with its fields in any sequence and a null reason, and is saved as usual" {
  var study = json.decode_saved<Study>(
    `{"participants":[{"place":0,"reason":null,"set":0,"status":"active","id":"ann"}],`
      + `"sets":[[["B","A"],["A","B"]]],"conditions":["A","B"]}`
  )
  expect json.encode(study)
    == `{"conditions":["A","B"],"sets":[[["B","A"],["A","B"]]],`
      + `"participants":[{"id":"ann","status":"active","set":0,"place":0}]}`
  newcomer = study.enroll("bo", unshuffled)
  expect newcomer.order == ["A", "B"] and (newcomer.set, newcomer.place) == (0, 1)
}

test "any ids and any accepted names survive saving" (names: List<Text>, ids: List<Text>) {
  var study = Study(names) catch _ { Study(["\"A\"\n", "\\B\u{0}", "caf\u{e9} \u{1f600}"]) }
  for id in Set.of(ids + ["", "\u{0}\"", "null"]) { _ = study.enroll(id, _ => 0) }
  loaded = json.decode_saved<Study>(json.encode(study))
  expect loaded == study and loaded.participants() == study.participants()
}

test "a study loads with nobody in it, or with nobody but dropouts" {
  var study = Study(["A", "B", "C"])
  for number in 0..each(0, 1, 6, 7) { _ = study.enroll("{number}", _ => 0) }
  for person in study.participants() { study.abandon(person.id) }
  var loaded = json.decode_saved<Study>(json.encode(study))
  expect loaded.participants() == study.participants()
  expect loaded.enroll("new", _ => 0) == study.enroll("new", _ => 0)
}

test "a plan is saved as its conditions, its groups and its participants" {
  var plan = Plan(["A", "B"], [("north", 2), ("south", 4), ("east", 6)])
  plan.complete(plan.enroll("n1", "north", unshuffled).id)
  plan.exclude("n1", "had a cold")
  for id in ["s1", "s2", "s3"] { _ = plan.enroll(id, "south", unshuffled) }
  plan.abandon("s3")
  _ = plan.enroll("n2", "north", unshuffled)
  expect json.encode(plan) == saved_plan
  expect json.decode_saved<Plan>(saved_plan) == plan
}

test "any ids and any accepted group names survive saving" (names: List<Text>, ids: List<Text>) {
  var plan = Plan(["A", "B"], [("\"north\"\n", 1_000)])
  for name in names {
    plan.add_group(name, 1_000) catch :blank_group | :repeated_group(_) {}
  }

  for number, id in Set.of(ids + ["", "null"]).keys() {
    _ = plan.enroll(id, plan.groups[number % plan.groups.size].name, _ => 0)
  }

  loaded = json.decode_saved<Plan>(json.encode(plan))
  expect loaded == plan and loaded.members() == plan.members()
}

test "a plan goes on after it's saved and loaded" {
  var saved = north_is_done()
  saved.exclude("n2", "had a cold")
  var plan = json.decode_saved<Plan>(json.encode(saved))
  expect plan == saved and plan.members() == saved.members()
  expect plan.group("north")?.state() == :open
  expect refill_group(edit plan, "n4", "north") == (0, 1, "BA")

  expect plan.set_quota("south", 2) fails :quota_too_low(2, 2)
  plan.set_quota("north", 4)
  expect join_group(edit plan, "n5", "north") == (1, 0, "AB")
  expect plan.set_quota("north", 2) fails :quota_too_low(2, 2)

  plan.add_group("east", 2)
  printed = "{plan.report()}"
  expect printed.lines().filter(line => line.ends_with("to recruit")) == [
    "north: open, 1 of 4 completed, 1 to recruit",
    "south: open, 1 of 4 completed, 1 to recruit",
    "east: open, 0 of 2 completed, 2 to recruit",
    "In all: 2 of 10 completed, 4 to recruit",
  ]
  expect printed.ends_with("\n\nIn all: 2 of 10 completed, 4 to recruit")
}
