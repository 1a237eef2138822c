// Which names of conditions and groups are accepted, when they're new and when they're loaded.

import counterbalance { Plan, Problem, Study }
import json
import unicode
import ./helpers { abc, unshuffled }

expect Study([]) fails :no_conditions
expect Study(["cola", " "]) fails :blank_condition
expect Study(["cola", "tonic", "cola"]) fails :repeated_condition("cola")
expect Study(["Café", "cafe\u{301} "]) fails :repeated_condition("cafe\u{301} ")

expect Plan(abc, []) fails :no_groups
expect Plan(abc, [(" ", 6)]) fails :blank_group
expect Plan(abc, [("north", 6), ("", 5)]) fails :blank_group
expect Plan(abc, [("North", 6), ("north ", 6)]) fails :repeated_group("north ")

expect Plan(abc, [("Café", 6), ("east", 6), ("cafe\u{301}", 5)]) fails :repeated_group(
  "cafe\u{301}"
)

expect Plan(["A", "a"], [("north", 2)]) fails :repeated_condition("a")

test "a group is looked up exactly as it was written" {
  plan = Plan(abc, [("north", 6), (" South", 12)])
  expect plan.group("north")?.quota == 6 and plan.group(" South")?.quota == 12
  expect plan.group(each("North", "South", " south", "", "east")) is none
}

// Pasted lists carry invisible characters, which mustn't make one name count as two.
expect Study(["cola", "cola\u{200e}"]) fails :repeated_condition("cola\u{200e}")
expect Study(["\u{feff}Cola", "cola"]) fails :repeated_condition("cola")
expect Study(["cola", "cola \u{200b}"]) fails :repeated_condition("cola \u{200b}")
expect Study(["cola", "\u{200b}"]) fails :blank_condition
expect Study(["\u{feff}cola", "tonic"]).conditions == ["\u{feff}cola", "tonic"]
expect Study(["ab", "a\u{200c}b"]).conditions.size == 2

test "names that differ only in case are repeats, even if what's left out would move an accent" {
  // Loading compares them as they're written, so it would refuse them.
  (one, other) = ("\u{3b1}\u{345}\u{200b}\u{301}", "\u{3b1}\u{3b9}\u{200b}\u{301}")
  expect Study([one, other]) fails :repeated_condition(other)
  expect Plan(["A"], [(one, 1), (other, 1)]) fails :repeated_group(other)
}

test "a group whose name only looks new, or looks blank, is refused and changes nothing" {
  var plan = Plan(["A", "B"], [("north", 2)])
  expect plan.add_group("north\u{200b}", 2) fails :repeated_group("north\u{200b}")
  expect plan.add_group("\u{2060}", 2) fails :blank_group
  expect plan == Plan(["A", "B"], [("north", 2)])
}

test "a group is still looked up exactly as it was written" {
  plan = Plan(["A", "B"], [("north", 2), ("\u{feff}south", 2)])
  expect plan.group("\u{feff}south")?.name == "\u{feff}south"
  expect plan.group(each("south", "north\u{200b}")) is none
}

test "invisible characters still count in ids and reasons" {
  var study = Study(["A", "B"])
  for id in ["ann", "ann\u{200b}"] { study.complete(study.enroll(id, _ => 0).id) }
  study.exclude("ann", "\u{200b}")
  expect json.decode_saved<Study>(json.encode(study)).participant("ann")?.reason == "\u{200b}"
}

test "a plan that an earlier version saved with such names loads, and is carried on" {
  var plan = json.decode_saved<Plan>(
    `{"conditions":["cola","cola\u200e"],"groups":[`
      + `{"name":"north","quota":2,"sets":[[["cola","cola\u200e"],["cola\u200e","cola"]]]},`
      + `{"name":"north\u200b","quota":2,"sets":[]}],`
      + `"participants":[{"id":"n1","group":"north","status":"active","set":0,"place":0}]}`
  )
  n2 = plan.enroll("n2", "north", unshuffled)
  m1 = plan.enroll("m1", "north\u{200b}", unshuffled)
  expect (n2.set, n2.place) == (0, 1) and (m1.set, m1.place) == (0, 0)
  expect plan.members().map(member => member.group) == ["north", "north", "north\u{200b}"]
  plan.add_group("south", 2)
  expect json.decode_saved<Plan>(json.encode(plan)) == plan
}

// Each piece of a name is written one way, and looks another.
table Piece          | text: Str  | look: Str {
  e                  | "e"        | "e"
  capital            | "E"        | "E"
  accented           | "\u{e9}"   | "\u{e9}"
  accent             | "\u{301}"  | "\u{301}"
  space              | " "        | " "
  soft_hyphen        | "\u{ad}"   | ""
  arabic_mark        | "\u{61c}"  | ""
  zero_width_space   | "\u{200b}" | ""
  left_to_right_mark | "\u{200e}" | ""
  right_to_left_mark | "\u{200f}" | ""
  word_joiner        | "\u{2060}" | ""
  byte_order_mark    | "\u{feff}" | ""
}

// Names are short, so that they're often alike.
type Name = [Piece; 3]

fn written(name: Name) -> Text { "{name[0].text}{name[1].text}{name[2].text}" }

fn look(name: Name) -> Text {
  unicode.name_key("{name[0].look}{name[1].look}{name[2].look}")
}

fn group_problem(name: Name, earlier: [Name]) -> Problem? {
  if look(name).is_empty() { return :blank_group }
  if earlier.any(other => look(other) == look(name)) {
    :repeated_group(written(name))
  } else {
    none
  }
}

test "every call that takes a new name judges it by its look, and keeps it as it's written" (
  first: Name,
  second: Name,
) {
  names: List<Text> = [written(first), written(second)]
  groups = names.map(name => (name, 1))
  if look(first).is_empty() {
    expect Plan.from_study(Study(["A"]), names[0], 1) fails :blank_group
  } else {
    expect Plan.from_study(Study(["A"]), names[0], 1).groups[0].name == names[0]
  }

  if (group_problem(first, []) else group_problem(second, [first])) is some(problem) {
    of_conditions: Problem = if problem == :blank_group {
      :blank_condition
    } else {
      :repeated_condition(names[1])
    }

    expect Plan(["A"], groups) fails problem
    expect Study(names) fails of_conditions
    expect Plan(names, [("north", 2)]) fails of_conditions
  } else {
    expect Plan(["A"], groups).groups.map(group => group.name) == names
    expect Study(names).conditions == names
    expect Plan(names, [("north", 2)]).conditions == names
  }
}

test "saved names are judged as they always were, and a group that's added later by its look" (
  first: Name,
  second: Name,
  added: Name,
) {
  names: List<Text> = [written(first), written(second)]
  study_text = `{"conditions":` + json.encode(names) + `,"sets":[],"participants":[]}`
  plan_text = `{"conditions":`
    + json.encode(names)
    + `,"groups":[`
    + names.map(name => `{"name":` + json.encode(name) + `,"quota":2,"sets":[]}`).join(",")
    + `],"participants":[]}`
  keys = names.map(name => unicode.name_key(name))
  if keys.has("") or keys[0] == keys[1] {
    expect json.decode_saved<Study>(study_text) fails json.Error { .. }
    expect json.decode_saved<Plan>(plan_text) fails json.Error { .. }
    return
  }

  study = json.decode_saved<Study>(study_text)
  expect json.encode(study) == study_text
  expect Plan.from_study(study, "north", 2).conditions == names

  var plan = json.decode_saved<Plan>(plan_text)
  expect json.encode(plan) == plan_text
  for name in names {
    plan.set_quota(name, 4)
    expect plan.member(plan.enroll(name, name, _ => 0).id)?.group == name
  }

  if group_problem(added, [first, second]) is some(problem) {
    expect plan.add_group(written(added), 2) fails problem
  } else {
    plan.add_group(written(added), 2)
  }

  expect json.decode_saved<Plan>(json.encode(plan)) == plan
}

test "seven characters are left out, and every other that's invisible still counts" {
  var left_out = List<Int>()
  for code in 0..=0x10ffff {
    char = Char.of(u32(code)) else continue
    if unicode.is_default_ignorable(char) or unicode.category(char) is :format | :control {
      _ = Study(["ab", "a{char}b"]) catch :repeated_condition(_) { left_out.push(code) }
    }
  }

  expect left_out == [0xad, 0x61c, 0x200b, 0x200e, 0x200f, 0x2060, 0xfeff]
}

test "where two things are wrong, the earlier is refused, and a group's name before its quota" {
  expect Study(["A", "a", ""]) fails :repeated_condition("a")
  expect Study(["\u{200b}", "A", "a"]) fails :blank_condition
  expect Plan(["A", "B"], [("north", 3), ("", 2)]) fails :bad_quota(3, 2)
  repeat = "north\u{200b}"
  expect Plan(["A", "B"], [("north", 2), (repeat, 3)]) fails :repeated_group(repeat)
  expect Plan.from_study(Study(["A", "B"]), "\u{200b}", 3) fails :blank_group
}

test "a saved group that looks blank can be used, but no new group may look like a saved one" {
  var plan = json.decode_saved<Plan>(
    `{"conditions":["A","B"],"groups":[{"name":"\u200b","quota":2,"sets":[]},`
      + `{"name":"north\u200e","quota":2,"sets":[]}],"participants":[]}`
  )
  expect plan.add_group("North", 2) fails :repeated_group("North")
  expect plan.add_group("\u{200b}", 2) fails :blank_group
  expect plan.enroll("x", "north", unshuffled) fails :unknown_group("north")

  newcomer = plan.enroll("x", "\u{200b}", unshuffled)
  expect (newcomer.set, newcomer.place) == (0, 0)
  plan.set_quota("\u{200b}", 4)
  plan.add_group("south", 2)
  expect plan.groups.map(group => group.quota) == [4, 2, 2]
  expect json.decode_saved<Plan>(json.encode(plan)) == plan
}
