// A caller can build or edit a Report, so printing mustn't rely on where it came from.

import counterbalance { Order, Plan, PlanReport, Report, Study }
import ./helpers { study_with }

test "any report can be printed" (report: Report) {
  expect "{report}".starts_with("{report.completed} completed")
}

test "a report whose rows are too short still prints" {
  report = Report { ..Study(["A", "B"]).report(), position_counts: [[], [7]] }
  expect "{report}".contains("Position  1  2\nA\nB         7\n")
}

// The report of a study in which only the first participant has finished.
fn first_report(conditions: [Text]) -> Report { study_with(conditions, "c").report() }

test "a line ending in a name doesn't break the line of a needed order" {
  // Names are like this when a file from Windows is split at each line feed.
  expect "{first_report(["cola\r", "tonic\r"])}".contains("\n  tonic\u{fffd}, cola\u{fffd}\n")
  expect not "{first_report(["cola", "x\nBalanced.\n"])}".lines().has("Balanced.")
}

test "whatever a name holds, a report keeps its lines and spells that name one way throughout" {
  // These are the control characters, the separators and the direction marks, and some plain ones.
  code = each(each(0..0xb0), 0x61c, each(0x2000..0x2070))
  name = "<{Char.of(u32(code)) else panic("none is a surrogate")}>"
  lines = "{first_report(["cola", name])}".split('\n').list()
  expect lines.size == "{first_report(["cola", "tonic"])}".split('\n').count()
  expect lines.all(line => not line.chars.any(char => char.is_unsafe_to_print()))

  spellings = lines.filter_map(line => (try line.cut('<').1).cut_last('>').0)
  expect spellings.size == 4 and Set.of(spellings).size == 1
}

test "a name with a comma is told apart from two names" {
  lines = "{first_report(["salt", "salt, sugar", "sugar"])}".lines().map(line => "{line}")
  expect lines.has(`  salt, sugar, "salt, sugar"`) and lines.has(`  "salt, sugar", salt, sugar`)
}

test "each needed order has a line, and no two different orders print alike" {
  pieces: List<Text> = ["", "a", ", ", "\"", "\\"]
  names = Set.of(pieces.flat_map(a => pieces.flat_map(b => pieces.map(c => a + b + c)))).keys()
  needed_orders: List<Order> = names.flat_map(first => [[first]] + names.map(next => [first, next]))
  printed = "{Report { ..first_report(["A", "B"]), needed_orders }}"
  list = printed.cut_text("would restore balance:\n").1 else panic("it isn't balanced")
  lines = list.lines().filter(line => line.starts_with("  "))
  expect lines.size == needed_orders.size
  expect Set.of(lines).size == lines.size
}

test "any plan's report can be printed" (report: PlanReport) {
  expect "{report}".ends_with("{report.to_recruit} to recruit")
}

test "a group's name is printed as a condition's is in the tables" {
  code = each(each(0..0xb0), 0x61c, each(0x2000..0x2070))
  name = "\"<{Char.of(u32(code)) else panic("none is a surrogate")}>, UK"
  lines = "{Plan([name], [(name, 1)]).report()}".split('\n').list()
  expect lines.size == "{Plan(["A"], [("north", 1)]).report()}".split('\n').count()
  spelled = lines[5].trim_suffix("0").trim_end()
  expect lines[0] == "{spelled}: open, 0 of 1 completed, 1 to recruit"
}

test "a study of one condition draws no number, and its columns widen for a count of 10" {
  var study = Study(["solo"])
  for number in 1..=11 {
    _ = study.enroll("p{number}", _ => panic("there's nothing to shuffle"))
  }

  for number in 1..=10 { study.complete("p{number}") }
  study.abandon("p11")
  expect "{study.report()}" == """
    10 completed, 0 active, 1 abandoned

    Position   1
    solo      10

    Followed by  solo
    solo            0

    Balanced.
    Finishing every opened set takes 1 more.
    """

  newcomer = study.enroll("p12", _ => panic("no set is needed"))
  expect (newcomer.set, newcomer.place) == (10, 0)
}

test "a name that ends in (under way) isn't quoted, so its line looks marked" {
  report = first_report(["B (under way)", "A"])
  expect "{report}".contains("\n  A, B (under way)\n") and report.under_way == [false]
}
