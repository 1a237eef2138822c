// How far a study is from balance.

import json
import ./balance { Order }
import ./layout { as_printed, as_table }

// In the tables, a condition's number is its index in `conditions`, and only participants who
// finished and weren't excluded are counted.
pub data Report {
  conditions: List<Text>,
  active: Size,
  completed: Size,
  abandoned: Size,
  excluded: Size = 0,
  // `position_counts[c][p]` is how many had condition c in position p.
  position_counts: List<List<Int>>,
  // `neighbor_counts[a][b]` is how many had condition b directly after condition a.
  neighbor_counts: List<List<Int>>,
  // Whether both tables are even. They are before anyone has finished, too.
  is_balanced: Bool,
  // The orders whose completion would restore balance, if no others were completed meanwhile. One
  // that's needed twice is listed twice.
  needed_orders: List<Order>,
  // `under_way[i]` is whether an active participant is doing `needed_orders[i]`. Each of them
  // accounts for one copy of their order, earliest first.
  under_way: List<Bool> = [],
  // How many orders of the opened sets are unfinished, those of active participants included.
  // Finishing them all restores balance too, in whatever sequence people finish.
  completions_to_finish: Size,
}
  // Printing looks up a row for each condition.
  where position_counts.size == conditions.size and neighbor_counts.size == conditions.size

// How many more completions would restore balance. It's 0 just when the study is balanced.
pub fn Report.completions_to_balance(self) -> Size { @needed_orders.size }

// How many newcomers it takes to finish every opened set, if everyone who's active finishes.
pub fn Report.to_enroll(self) -> Int { @completions_to_finish - @active }

pub Report is Shown {
  fn text(self) -> Text {
    names = @conditions.map(name => as_printed(name))
    positions = List.filled_by(@conditions.size, position => "{position + 1}")
    exclusions = if @excluded > 0 { ", {@excluded} excluded" } else { "" }
    [
      "{@completed} completed, {@active} active, {@abandoned} abandoned{exclusions}",
      count_table("Position", positions, names, @position_counts),
      count_table("Followed by", names, names, @neighbor_counts),
      verdict(self),
    ].join("\n\n")
  }
}

fn count_table(title: Str, headings: [Text], names: [Text], counts: [List<Int>]) -> Text {
  require counts.size == names.size

  var rows: List<List<Text>> = [[title]]
  rows[0].extend(headings)
  for number, name in names { rows.push([name] + counts[number].map(count => "{count}")) }
  as_table(rows).trim_end()
}

fn verdict(report: Report) -> Text {
  needed = report.completions_to_balance().with_noun("more completion", "more completions")
  var lines: List<Text> = [
    if report.is_balanced { "Balanced." } else { "Not balanced. {needed} would restore balance:" },
  ]
  var spellings = Map<Text, Text>()
  for at, order in report.needed_orders {
    var line = order_line(order, edit spellings)
    if report.under_way.get(at) == true { line.add(" (under way)") }
    lines.push(line)
  }

  to_finish = "Finishing every opened set takes {report.completions_to_finish} more"
  if report.active > 0 {
    lines.push("{to_finish}: {report.active} under way, {report.to_enroll()} to enroll.")
  } else if report.completions_to_finish > 0 {
    lines.push("{to_finish}.")
  }

  lines.join("\n")
}

// `spellings` remembers how each name is printed, since a long list has it many times.
fn order_line(order: Order, edit spellings: Map<Text, Text>) -> Text {
  var line = "  "
  for position, name in order {
    if position > 0 { line.add(", ") }
    line.add(spellings.get_or_insert_by(name, () => as_printed(as_list_item(name))))
  }

  line
}

// Quotes a name that could be taken for several, or for the start of a quoted one.
fn as_list_item(name: Text) -> Text {
  if name.contains(",") or name.starts_with("\"") { json.quote(name) } else { name }
}
