import counterbalance { Study }
import json

const saved = `{"conditions":["A","B"],"sets":[[["A","B"],["B","A"]]],"participants":[`
  + `{"id":"ann","status":"abandoned","set":0,"place":0},`
  + `{"id":"bo","status":"completed","set":0,"place":1},`
  + `{"id":"cy","status":"active","set":0,"place":0}]}`

test "a study is saved as its conditions, its sets and its participants" {
  var study = Study(["A", "B"])
  for id in ["ann", "bo"] { _ = study.enroll(id, limit => limit - 1) }
  study.abandon("ann")
  study.complete("bo")
  _ = study.enroll("cy", limit => limit - 1)
  expect json.encode(study) == saved
  expect json.decode_saved<Study>(saved) == study
}

test "a saved study that breaks a rule is refused" {
  (good, bad) = each(
    (`"conditions":["A","B"]`, `"conditions":[]`),
    (`"B"`, `"a"`),
    (`["B","A"]`, `["A","B"]`),
    (`["B","A"]`, `["B","B"]`),
    (`["B","A"]`, `["B","C"]`),
    (`["B","A"]`, `["B"]`),
    (`["B","A"]`, `["B","A"],["A","B"],["B","A"]`),
    (`["B","A"]]`, `["B","A"]],[["A","B"],["B","A"]]`),
    (`"cy"`, `"ann"`),
    (`"abandoned"`, `"active"`),
    (`"abandoned","set":0,"place":0`, `"abandoned","set":0,"place":1`),
    (`"active","set":0,"place":0`, `"active","set":0,"place":2`),
    (`"active","set":0`, `"active","set":72057594037927935`),
    (`"active","set":0`, `"active","set":-1`),
  )

  expect json.decode_saved<Study>(saved.replace(good, bad)) fails json.Error { .. }
}

test "a saved study in which someone skipped to a later set is refused" {
  set = `[["A","B"],["B","A"]]`
  text = `{"conditions":["A","B"],"sets":[`
    + "{set},{set}"
    + `],"participants":[{"id":"ann","status":"active","set":1,"place":0}]}`
  expect json.decode_saved<Study>(text) fails json.Error { .. }
}

test "any ids and any accepted names survive saving" (names: List<Text>, ids: List<Text>) {
  var study = Study(names) catch _ { Study(["\"A\"\n", "\\B\u{0}", "caf\u{e9} \u{1f600}"]) }
  for id in Set.of(ids + ["", "\u{0}\"", "null"]) { _ = study.enroll(id, _ => 0) }
  loaded = json.decode_saved<Study>(json.encode(study))
  expect loaded == study and loaded.participants() == study.participants()
}

test "a study loads with nobody in it, or with nobody but dropouts" {
  var study = Study(["A", "B", "C"])
  for number in 0..each(0, 1, 6, 7) { _ = study.enroll("{number}", _ => 0) }
  for person in study.participants() { study.abandon(person.id) }
  var loaded = json.decode_saved<Study>(json.encode(study))
  expect loaded.participants() == study.participants()
  expect loaded.enroll("new", _ => 0) == study.enroll("new", _ => 0)
}
