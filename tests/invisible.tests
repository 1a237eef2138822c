// Pasted lists carry invisible characters, which mustn't make one name count as two.

import counterbalance { Plan, Study }
import json

expect Study(["cola", "cola\u{200e}"]) fails :repeated_condition("cola\u{200e}")
expect Study(["\u{feff}Cola", "cola"]) fails :repeated_condition("cola")
expect Study(["cola", "cola \u{200b}"]) fails :repeated_condition("cola \u{200b}")
expect Study(["cola", "\u{200b}"]) fails :blank_condition
expect Study(["\u{feff}cola", "tonic"]).conditions == ["\u{feff}cola", "tonic"]
expect Study(["ab", "a\u{200c}b"]).conditions.size == 2

test "a group whose name only looks new, or looks blank, is refused and changes nothing" {
  var plan = Plan(["A", "B"], [("north", 2)])
  expect plan.add_group("north\u{200b}", 2) fails :repeated_group("north\u{200b}")
  expect plan.add_group("\u{2060}", 2) fails :blank_group
  expect plan == Plan(["A", "B"], [("north", 2)])
}

test "a group is still looked up exactly as it was written" {
  plan = Plan(["A", "B"], [("north", 2), ("\u{feff}south", 2)])
  expect plan.group("\u{feff}south")?.name == "\u{feff}south"
  expect plan.group(each("south", "north\u{200b}")) is none
}

test "invisible characters still count in ids and reasons" {
  var study = Study(["A", "B"])
  for id in ["ann", "ann\u{200b}"] { study.complete(study.enroll(id, _ => 0).id) }
  study.exclude("ann", "\u{200b}")
  expect json.decode_saved<Study>(json.encode(study)).participant("ann")?.reason == "\u{200b}"
}

test "a plan that an earlier version saved with such names loads, and is carried on" {
  var plan = json.decode_saved<Plan>(
    `{"conditions":["cola","cola\u200e"],"groups":[`
      + `{"name":"north","quota":2,"sets":[[["cola","cola\u200e"],["cola\u200e","cola"]]]},`
      + `{"name":"north\u200b","quota":2,"sets":[]}],`
      + `"participants":[{"id":"n1","group":"north","status":"active","set":0,"place":0}]}`
  )
  n2 = plan.enroll("n2", "north", limit => limit - 1)
  m1 = plan.enroll("m1", "north\u{200b}", limit => limit - 1)
  expect (n2.set, n2.place) == (0, 1) and (m1.set, m1.place) == (0, 0)
  expect plan.members().map(member => member.group) == ["north", "north", "north\u{200b}"]
  plan.add_group("south", 2)
  expect json.decode_saved<Plan>(json.encode(plan)) == plan
}
