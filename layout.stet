// Lays out names and tables so that each line of a report reads from left to right.

import unicode

// Spells a name as a report does. A control character, such as a line ending, becomes U+FFFD. A
// right-to-left name is isolated, or a screen would reverse it together with what follows it.
pub fn as_printed(name: Str) -> Text {
  // This replaces any isolates that the name has, so it can't end its own early.
  spelled = unicode.format_table([[name]], []).trim_suffix("\n")
  if spelled.chars.any(is_right_to_left) { "\u{2068}{spelled}\u{2069}" } else { spelled }
}

// A letter or a numeral in one of the ranges that Unicode keeps for right-to-left scripts.
fn is_right_to_left(char: Char) -> Bool {
  match Int(char) {
    0x590..=0x8ff | 0xfb1d..=0xfdff | 0xfe70..=0xfeff | 0x10800..=0x10fff | 0x1e800..=0x1efff =>
      unicode.is_letter(char) or unicode.category(char) is :decimal_number | :other_number
    else => false
  }
}

// Lines up cells that are ready to print, the first column on the left and the others on the right.
// `unicode.format_table` won't do, since it would replace the isolates.
pub fn as_table(rows: [List<Text>]) -> Text {
  var widths = List<Int>()
  for row in rows {
    widths.grow_to(row.size, 0)
    for column, cell in row {
      widths[column] = max(widths[column], unicode.display_width(cell))
    }
  }

  rows.map(row => as_line(row, widths)).join("\n")
}

fn as_line(row: [Text], widths: [Int]) -> Text {
  require row.size <= widths.size

  // No padding is added at the end of a line.
  last = row.find_last_where(cell => not cell.is_empty()) else return ""
  var line = if last == 0 { row[0] } else { unicode.pad_end(row[0], widths[0]) }
  for column in 1..=last {
    line.add("  ")
    line.add(unicode.pad_start(row[column], widths[column]))
  }

  line
}
