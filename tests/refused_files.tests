// Which saved files are refused, and what the refusal says.

import counterbalance { Plan, Study }
import json
import random
import ./helpers { saved_plan, saved_study, study_with }

test "a saved study that breaks a rule is refused" {
  (good, bad) = each(
    (`"conditions":["A","B"]`, `"conditions":[]`),
    (`"B"`, `"a"`),
    (`["B","A"]`, `["A","B"]`),
    (`["B","A"]`, `["B","B"]`),
    (`["B","A"]`, `["B","C"]`),
    (`["B","A"]`, `["B"]`),
    (`["B","A"]`, `["B","A"],["A","B"],["B","A"]`),
    (`["B","A"]]`, `["B","A"]],[["A","B"],["B","A"]]`),
    (`"cy"`, `"ann"`),
    (`"abandoned"`, `"active"`),
    (`"abandoned","set":0,"place":0`, `"abandoned","set":0,"place":1`),
    (`"active","set":0,"place":0`, `"active","set":0,"place":2`),
    (`"active","set":0`, `"active","set":72057594037927935`),
    (`"active","set":0`, `"active","set":-1`),
  )

  expect json.decode_saved<Study>(saved_study.replace(good, bad)) fails json.Error { .. }
}

test "a place that two people were given loads if at most one of them holds it, whichever that is" {
  statuses: List<Text> = [`"active"`, `"completed"`, `"abandoned"`, `"excluded","reason":"late"`]
  (first, second) = (each(0..4), each(0..4))
  text = `{"conditions":["A"],"sets":[[["A"]]],"participants":[`
    + `{"id":"ann","set":0,"place":0,"status":`
    + statuses[first]
    + "},"
    + `{"id":"bo","set":0,"place":0,"status":`
    + statuses[second]
    + "}]}"
  if first < 2 and second < 2 {
    expect json.decode_saved<Study>(text) fails json.Error { .. }
  } else {
    var study = json.decode_saved<Study>(text)
    expect study.enroll("cy", _ => 0).set == if first < 2 or second < 2 { 1 } else { 0 }
  }
}

test "a saved study in which someone skipped to a later set is refused" {
  set = `[["A","B"],["B","A"]]`
  text = `{"conditions":["A","B"],"sets":[`
    + "{set},{set}"
    + `],"participants":[{"id":"ann","status":"active","set":1,"place":0}]}`
  expect json.decode_saved<Study>(text) fails json.Error { .. }
}

test "a saved study is refused unless just those who were excluded have a reason" {
  saved = `{"conditions":["A","B"],"sets":[[["A","B"],["B","A"]]],"participants":[`
    + `{"id":"p1","status":"excluded","set":0,"place":0,"reason":"had a cold"}]}`
  var study = study_with(["A", "B"], "c")
  study.exclude("p1", "had a cold")
  expect json.encode(study) == saved

  (good, bad) = each(
    (`,"reason":"had a cold"`, ""),
    (`"had a cold"`, `null`),
    (`"had a cold"`, `"  "`),
    ("excluded", "active"),
    ("excluded", "completed"),
    ("excluded", "abandoned"),
  )

  expect json.decode_saved<Study>(saved.replace(good, bad)) fails json.Error { .. }
}

test "a saved plan that breaks a rule is refused" {
  (good, bad) = each(
    (`"s1"`, `"n1"`),
    (`"s3"`, `"n1"`),
    (`"s2"`, `"s1"`),
    (`"n2","group":"north"`, `"n2","group":"North"`),
    (`"n2","group":"north"`, `"n2","group":"south"`),
    (`"n2","group":"north"`, `"n2","group":"east"`),
    (`"east"`, `"north"`),
    (`"east"`, `"North "`),
    (`"east"`, `" "`),
    (`"quota":4`, `"quota":2`),
    (`"quota":6`, `"quota":5`),
    (`"quota":6`, `"quota":0`),
    (`"quota":6`, `"quota":1000000002`),
    (`"sets":[]`, `"sets":[[["A","B"],["B","A"]]]`),
    (`["B","A"]]]},{"name":"east"`, `["A","B"]]]},{"name":"east"`),
    (`"conditions":["A","B"]`, `"conditions":["A","C"]`),
    (`"had a cold"`, `" "`),
    (`,"reason":"had a cold"`, ""),
    (`"excluded"`, `"abandoned"`),
    (`"quota":6`, `"quota":6,"note":"new"`),
  )

  expect json.decode_saved<Plan>(saved_plan.replace(good, bad)) fails json.Error { .. }
}

test "a saved plan needs a group, and isn't taken for a study" {
  no_groups = `{"conditions":["A"],"groups":[],"participants":[]}`
  expect json.decode_saved<Plan>(no_groups) fails json.Error { .. }
  expect json.decode<Plan>(saved_study) fails json.Error { .. }
  expect json.decode<Study>(saved_plan) fails json.Error { .. }
}

// Why the text is refused, or none if it loads.
fn study_refusal(text: Str) -> Text? {
  _ = json.decode_saved<Study>(text) catch error { return "{error}" }
  none
}

fn plan_refusal(text: Str) -> Text? {
  _ = json.decode_saved<Plan>(text) catch error { return "{error}" }
  none
}

test "a study whose people were sorted by id is refused for their sequence" {
  start = `{"conditions":["A","B"],"sets":[[["A","B"],["B","A"]]],"participants":[`
  ann = `{"id":"ann","status":"active","set":0,"place":1}`
  zoe = `{"id":"zoe","status":"active","set":0,"place":0}`
  expect study_refusal("{start}{zoe},{ann}]}") is none
  expect study_refusal("{start}{ann},{zoe}]}") is some(message)
    and message.contains("in the order that they enrolled")
}

test "a plan whose people were sorted by id is refused for their sequence" {
  start = `{"conditions":["A","B"],`
    + `"groups":[{"name":"north","quota":2,"sets":[[["A","B"],["B","A"]]]}],"participants":[`
  ann = `{"id":"ann","group":"north","status":"active","set":0,"place":1}`
  zoe = `{"id":"zoe","group":"north","status":"active","set":0,"place":0}`
  expect plan_refusal("{start}{zoe},{ann}]}") is none
  expect plan_refusal("{start}{ann},{zoe}]}") is some(message)
    and message.contains("in the order that they enrolled")
}

type Crowd = Int where 2 <= it <= 8

// Rearranges the people in a saved study or plan, whose ids have no braces.
fn with_people_shuffled(text: Str, edit rng: random.Rng) -> Text {
  (start, rest) = text.cut_text(`"participants":[{`)
  list = rest else panic("someone has enrolled")
  var people = list.trim_suffix("}]}").split_text("},\{").map(person => "{person}")
  rng.shuffle(edit people)
  "{start}\"participants\":[\{{people.join("},\{")}}]}"
}

test "however people are rearranged, a refusal says how to list them" (crowd: Crowd, seed: u8) {
  var plan = Plan(["A", "B"], [("north", 8), ("south", 8)]), rng = random.new(seed)
  for number in 0..crowd {
    group = if number > 0 and rng.below(3) == 0 { "south" } else { "north" }
    id = plan.enroll("{number}", group, limit => rng.below(limit)).id
    if rng.below(3) == 0 { plan.abandon(id) }
  }

  for refusal in [
    study_refusal(with_people_shuffled(json.encode(plan.groups[0].study), edit rng)),
    plan_refusal(with_people_shuffled(json.encode(plan), edit rng)),
  ] {
    if refusal is some(message) { expect message.contains("in the order that they enrolled") }
  }
}

test "a file whose sets are sound is refused in words that name what's wrong with it" {
  (good, bad, words) = each(
    (`"B"`, `"a"`, "no name blank or repeated"),
    (`"B"`, `" "`, "no name blank or repeated"),
    (`"active"`, `"excluded"`, "a reason for just those who were excluded"),
    (`"active"`, `"active","reason":"late"`, "a reason for just those who were excluded"),
  )

  expect study_refusal(saved_study.replace(good, bad)) is some(message) and message.contains(words)
  expect plan_refusal(saved_plan.replace(good, bad)) is some(message) and message.contains(words)
}

expect study_refusal(saved_study.replace(`"cy"`, `"ann"`)) is some(message)
  and message.contains("nobody twice")

expect plan_refusal(saved_plan.replace(`"east"`, `"North"`)) is some(message)
  and message.contains("no name blank or repeated")
