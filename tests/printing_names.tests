// However odd its names are, a printed report keeps its lines and reads from left to right.

import counterbalance { Order, Plan, Report, Study }
import json
import unicode { Script }
import ./helpers { study_with }

test "a line ending in a name doesn't break the line of a needed order" {
  // Names are like this when a file from Windows is split at each line feed.
  expect "{study_with(["cola\r", "tonic\r"], "c").report()}".contains(
    "\n  tonic\u{fffd}, cola\u{fffd}\n"
  )
  expect not "{study_with(["cola", "x\nBalanced.\n"], "c").report()}".lines().has("Balanced.")
}

test "whatever a name holds, a report keeps its lines and spells that name one way throughout" {
  // These are the control characters, the separators and the direction marks, and some plain ones.
  code = each(each(0..0xb0), 0x61c, each(0x2000..0x2070))
  name = "<{Char.of(u32(code)) else panic("none is a surrogate")}>"
  lines = "{study_with(["cola", name], "c").report()}".split('\n').list()
  expect lines.size == "{study_with(["cola", "tonic"], "c").report()}".split('\n').count()
  expect lines.all(line => not line.chars.any(char => char.is_unsafe_to_print()))

  spellings = lines.filter_map(line => (try line.cut('<').1).cut_last('>').0)
  expect spellings.size == 4 and Set.of(spellings).size == 1
}

test "a name with a comma is told apart from two names" {
  lines =
    "{study_with(["salt", "salt, sugar", "sugar"], "c").report()}".lines().map(line => "{line}")
  expect lines.has(`  salt, sugar, "salt, sugar"`) and lines.has(`  "salt, sugar", salt, sugar`)
}

test "each needed order has a line, and no two different orders print alike" {
  pieces: List<Text> = ["", "a", ", ", "\"", "\\"]
  names = Set.of(pieces.flat_map(a => pieces.flat_map(b => pieces.map(c => a + b + c)))).keys()
  needed_orders: List<Order> = names.flat_map(first => [[first]] + names.map(next => [first, next]))
  printed = "{Report { ..study_with(["A", "B"], "c").report(), needed_orders }}"
  list = printed.cut_text("would restore balance:\n").1 else panic("it isn't balanced")
  lines = list.lines().filter(line => line.starts_with("  "))
  expect lines.size == needed_orders.size
  expect Set.of(lines).size == lines.size
}

test "a group's name is printed as a condition's is in the tables" {
  code = each(each(0..0xb0), 0x61c, each(0x2000..0x2070))
  name = "\"<{Char.of(u32(code)) else panic("none is a surrogate")}>, UK"
  lines = "{Plan([name], [(name, 1)]).report()}".split('\n').list()
  expect lines.size == "{Plan(["A"], [("north", 1)]).report()}".split('\n').count()
  spelled = lines[5].trim_suffix("0").trim_end()
  expect lines[0] == "{spelled}: open, 0 of 1 completed, 1 to recruit"
}

test "a name that ends in (under way) isn't quoted, so its line looks marked" {
  report = study_with(["B (under way)", "A"], "c").report()
  expect "{report}".contains("\n  A, B (under way)\n") and report.under_way == [false]
}

const tea = "\u{5ea}\u{5d4}"
const coffee = "\u{5e7}\u{5e4}\u{5d4}"
const north = "\u{5e6}\u{5e4}\u{5d5}\u{5df}"

// Shows the marks U+2068 and U+2069 as [ and ].
fn with_brackets(printed: Str) -> Text { printed.replace("\u{2068}", "[").replace("\u{2069}", "]") }

// A set is handed out, and all but the last person finish.
fn one_short(conditions: [Text]) -> Study {
  study_with(conditions, "c".repeat(Study(conditions).set_size() - 1) + "x")
}

test "right-to-left names are isolated in tables and orders, and the marks take no width" {
  study = one_short(["cola", tea, coffee, "water"])
  expect with_brackets("{study.report()}") == """
    3 completed, 0 active, 1 abandoned

    Position  1  2  3  4
    cola      1  0  1  1
    [{tea}]        1  1  1  0
    [{coffee}]       1  1  0  1
    water     0  1  1  1

    Followed by  cola  [{tea}]  [{coffee}]  water
    cola            0   1    0      1
    [{tea}]              1   0    1      1
    [{coffee}]             1   0    0      1
    water           0   1    1      0

    Not balanced. 1 more completion would restore balance:
      water, cola, [{coffee}], [{tea}]
    Finishing every opened set takes 1 more.
    """
}

test "only a printed report has the marks" {
  plan = Plan.from_study(one_short(["cola", tea, coffee, "water"]), north, 4)
  expect plan.member("p4")?.participant.order == ["water", "cola", coffee, tea]
  expect plan.report().groups[0].name == north
  expect plan.report().groups[0].report.needed_orders == [["water", "cola", coffee, tea]]
  expect json.encode(plan) == with_brackets(json.encode(plan))
}

test "a right-to-left group is isolated in its heading" {
  expect with_brackets("{Plan(["A", "B"], [(north, 4)]).report()}")
    .starts_with("[{north}]: open, 0 of 4 completed, 4 to recruit\n")
}

test "the marks go outside the quotes" {
  expect with_brackets("{one_short(["cola", "{tea}, hot"]).report()}")
    .contains("\n  [\"{tea}, hot\"], cola\n")
}

test "an Arabic digit gets the marks, and a name in a left-to-right script doesn't" {
  expect with_brackets("{one_short(["\u{661}", "thé", "茶", "1"]).report()}")
    .contains("\n  1, [\u{661}], 茶, thé\n")
}

test "right-to-left punctuation and symbols don't get the marks" {
  printed = "{one_short(["\u{61f}", "\u{fdfc}"]).report()}"
  expect not printed.contains("\u{2068}") and not printed.contains("\u{2069}")
}

const right_to_left_scripts: List<Script> = [
  :adlam,
  :arabic,
  :avestan,
  :chorasmian,
  :cypriot,
  :elymaic,
  :garay,
  :hanifi_rohingya,
  :hatran,
  :hebrew,
  :imperial_aramaic,
  :inscriptional_pahlavi,
  :inscriptional_parthian,
  :kharoshthi,
  :lydian,
  :mandaic,
  :manichaean,
  :mende_kikakui,
  :meroitic_cursive,
  :meroitic_hieroglyphs,
  :nabataean,
  :nko,
  :old_hungarian,
  :old_north_arabian,
  :old_sogdian,
  :old_south_arabian,
  :old_turkic,
  :old_uyghur,
  :palmyrene,
  :phoenician,
  :psalter_pahlavi,
  :samaritan,
  :sidetic,
  :sogdian,
  :syriac,
  :thaana,
  :yezidi,
]

fn runs_right_to_left(char: Char) -> Bool {
  // Arabic's tatweel and Siyaq numbers are shared with other scripts, so Unicode gives them none.
  is_shared = char is '\u{640}' | '\u{1ec71}'..='\u{1ed3d}'
  (is_shared or right_to_left_scripts.has(unicode.script(char)))
    and unicode.category(char).label[0] is 'L' | 'N'
}

// Returns what's between each pair of marks. Anywhere else, a character that runs from right to
// left would take its neighbors with it.
fn isolated_parts(printed: Str) -> List<Text> {
  var parts = List<Text>(), is_inside = false
  for char in printed.chars {
    if char is '\u{2068}' | '\u{2069}' {
      expect is_inside == (char == '\u{2069}')
      is_inside = not is_inside
      if is_inside { parts.push("") }
    } else if is_inside {
      expect char != '\n'
      parts[parts.size - 1].push_char(char)
    } else {
      expect not runs_right_to_left(char)
    }
  }

  expect not is_inside
  parts
}

test "just the letters and digits of right-to-left scripts get a name isolated, in all of Unicode" {
  var others = ""
  for code in 0..=0x10ffff {
    char = Char.of(u32(code)) else continue
    if runs_right_to_left(char) {
      expect isolated_parts("{Study(["a{char}"]).report()}") == List.filled(3, "a{char}")
    } else if unicode.category(char) is not :unassigned | :private_use {
      others.push_char(char)
    }
  }

  expect not "{Study([others]).report()}".contains("\u{2068}")
}

table Piece      | text: Str {
  latin          | "a"
  hebrew         | "\u{5d0}"
  arabic_digit   | "\u{661}"
  digit          | "1"
  wide           | "茶"
  accent         | "\u{301}"
  heart          | "❤"
  as_emoji       | "\u{fe0f}"
  space          | " "
  comma          | ","
  quote          | "\""
  line_feed      | "\n"
  direction_mark | "\u{200f}"
  first_mark     | "\u{2068}"
  last_mark      | "\u{2069}"
}

fn spell(pieces: [Piece]) -> Text { pieces.map(piece => "{piece.text}").join("") }

// What the library prints for a name, with no marks.
fn plain(name: Text) -> Text { unicode.format_table([[name]], []).trim_suffix("\n") }

fn plain_table(title: Text, headings: [Text], names: [Text], counts: [List<Int>]) -> Text {
  var rows: List<List<Text>> = [[title] + headings]
  for number, name in names { rows.push([name] + counts[number].map(count => "{count}")) }
  unicode.format_table(rows, [unicode.Align.left] + headings.map(_ => unicode.Align.right))
}

test "wherever a name is printed, it's isolated whole or not at all, and nothing else moves" (
  spellings: [List<Piece>; 3],
  group_spelling: List<Piece>,
) {
  names = spellings.map(pieces => spell(pieces))
  group = spell(group_spelling)
  plan = Plan.from_study(one_short(names), group, 6) catch _ { return }
  report = plan.report().groups[0].report
  needed = report.needed_orders[0].map(name => if name.contains(",") or name.starts_with("\"") {
    json.quote(name)
  } else {
    name
  })

  printed = "{plan.report()}"
  expect isolated_parts(printed)
    == ([group] + names + names + names + needed)
      .filter(name => name.chars.any(char => runs_right_to_left(char)))
      .map(plain)

  unmarked = printed.replace("\u{2068}", "").replace("\u{2069}", "")
  expect unmarked.starts_with("{plain(group)}: open, ")
  expect unmarked.contains(plain_table("Position", ["1", "2", "3"], names, report.position_counts))
  expect unmarked.contains(plain_table("Followed by", names, names, report.neighbor_counts))
  expect unmarked.contains("\n{plain("  {needed.join(", ")}")}\n")
}
