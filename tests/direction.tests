// A printed report reads from left to right, whatever script its names are in.

import counterbalance { Plan, Study }
import json

const tea = "\u{5ea}\u{5d4}"
const coffee = "\u{5e7}\u{5e4}\u{5d4}"
const north = "\u{5e6}\u{5e4}\u{5d5}\u{5df}"

// Shows the marks U+2068 and U+2069 as [ and ].
fn with_brackets(printed: Str) -> Text { printed.replace("\u{2068}", "[").replace("\u{2069}", "]") }

// A set is handed out, and all but the last person finish.
fn one_short(conditions: [Text]) -> Study {
  var study = Study(conditions)
  for number in 1..=study.set_size() {
    id = study.enroll("p{number}", limit => limit - 1).id
    if number < study.set_size() { study.complete(id) } else { study.abandon(id) }
  }

  study
}

test "right-to-left names are isolated in tables and orders, and the marks take no width" {
  study = one_short(["cola", tea, coffee, "water"])
  expect with_brackets("{study.report()}") == """
    3 completed, 0 active, 1 abandoned

    Position  1  2  3  4
    cola      1  0  1  1
    [{tea}]        1  1  1  0
    [{coffee}]       1  1  0  1
    water     0  1  1  1

    Followed by  cola  [{tea}]  [{coffee}]  water
    cola            0   1    0      1
    [{tea}]              1   0    1      1
    [{coffee}]             1   0    0      1
    water           0   1    1      0

    Not balanced. 1 more completion would restore balance:
      water, cola, [{coffee}], [{tea}]
    Finishing every opened set takes 1 more.
    """
}

test "only a printed report has the marks" {
  plan = Plan.from_study(one_short(["cola", tea, coffee, "water"]), north, 4)
  expect plan.member("p4")?.participant.order == ["water", "cola", coffee, tea]
  expect plan.report().groups[0].name == north
  expect plan.report().groups[0].report.needed_orders == [["water", "cola", coffee, tea]]
  expect json.encode(plan) == with_brackets(json.encode(plan))
}

test "a right-to-left group is isolated in its heading" {
  expect with_brackets("{Plan(["A", "B"], [(north, 4)]).report()}")
    .starts_with("[{north}]: open, 0 of 4 completed, 4 to recruit\n")
}

test "the marks go outside the quotes" {
  expect with_brackets("{one_short(["cola", "{tea}, hot"]).report()}")
    .contains("\n  [\"{tea}, hot\"], cola\n")
}

test "an Arabic digit gets the marks, and a name in a left-to-right script doesn't" {
  expect with_brackets("{one_short(["\u{661}", "thé", "茶", "1"]).report()}")
    .contains("\n  1, [\u{661}], 茶, thé\n")
}
