// Why Williams's construction is balanced, for any number of conditions. Each count is found by
// naming the one or two rows that have what's being counted.

part of williams

// Reduces a number from -n up to 2n modulo n, without a remainder by a variable.
spec fn wrapped(n: Int, x: Int) -> Int {
  if x < 0 { x + n } else if x >= n { x - n } else { x }
}

spec fn top_row(n: Int, column: Int) -> Int {
  if column == 0 { 0 } else if column % 2 == 1 { (column + 1) / 2 } else { n - column / 2 }
}

// The inverse of `top_row`.
spec fn column_of(n: Int, number: Int) -> Int {
  if number == 0 { 0 } else if 2 * number <= n { 2 * number - 1 } else { 2 * (n - number) }
}

spec fn exact_cell(n: Int, row: Int, position: Int) -> Int {
  if row < n {
    wrapped(n, top_row(n, position) + row)
  } else {
    wrapped(n, top_row(n, n - 1 - position) + row - n)
  }
}

// The inverse of `exact_cell`, within a row.
spec fn position_of(n: Int, row: Int, number: Int) -> Int {
  if row < n {
    column_of(n, wrapped(n, number - row))
  } else {
    n - 1 - column_of(n, wrapped(n, number - (row - n)))
  }
}

spec fn is_row(order: [Text], labels: [Text], row: Int) -> Bool {
  order.size == labels.size and every position in 0..labels.size {
    0 <= exact_cell(labels.size, row, position) < labels.size
      and order[position] == labels[exact_cell(labels.size, row, position)]
  }
}

spec fn is_set(orders: [Order], labels: [Text]) -> Bool {
  has_no_repeats(labels)
    and labels.size > 0
    and orders.size
      == (if labels.size % 2 == 0 or labels.size == 1 { labels.size } else { 2 * labels.size })
    and every row, order in orders { is_row(order, labels, row) }
}

proof fn label_is_found(order: [Text], labels: [Text], row: Int, number: Int) {
  require has_no_repeats(labels), is_row(order, labels, row)
  require 0 <= row < 2 * labels.size, 0 <= number < labels.size

  claim 0 <= position_of(labels.size, row, number) < order.size
  claim order[position_of(labels.size, row, number)] == labels[number]
  claim every at in 0..order.size {
    (order[at] == labels[number]) == (at == position_of(labels.size, row, number))
  }
}

proof fn row_has_each_once(order: [Text], labels: [Text], row: Int) {
  require has_no_repeats(labels), is_row(order, labels, row), 0 <= row < 2 * labels.size

  claim has_each_once(order, labels)

  prove every number in 0..labels.size { order.has(labels[number]) } by {
    label_is_found(order, labels, row, number)
  }
}

// If just two rows pass a test, the count is how many of them exist.
proof fn count_of_two(orders: [Order], passes: fn(Order) -> Bool, one: Int, other: Int) {
  require 0 <= one, 0 <= other, one != other
  require every row, order in orders { passes(order) == (row == one or row == other) }

  claim orders.count(passes) == Int(one < orders.size) + Int(other < orders.size)

  if orders.size > 0 { count_of_two(orders[..orders.size - 1], passes, one, other) }
}

// The row of the first square that has this number in this column.
spec fn row_with(n: Int, number: Int, column: Int) -> Int {
  wrapped(n, number - top_row(n, column))
}

proof fn position_is_balanced(orders: [Order], labels: [Text], number: Int, position: Int) {
  require is_set(orders, labels), 0 <= number < labels.size, 0 <= position < labels.size

  claim position_count(orders, labels[number], position)
    == if orders.size == labels.size { 1 } else { 2 }

  n = labels.size
  plain = row_with(n, number, position)
  mirrored = n + row_with(n, number, n - 1 - position)

  // Each square has exactly one row with this number in this position.
  prove every row in 0..orders.size {
    is_at(orders[row], labels[number], position) == (row == plain or row == mirrored)
  }

  label = labels[number]
  count_of_two(orders, order => is_at(order, label, position), plain, mirrored)
}

// The rows in which `second` directly follows `first`. From column to column, a row moves by +1,
// -2, +3, -4 and so on. So a step is taken from column step - 1 if it's odd, and from column
// n - step - 1 if n - step is even. For an even n just one of those holds, and 2n stands for "no
// second row". For an odd n both hold or neither, and then the mirror image has both.
spec fn neighbor_rows(n: Int, first: Int, second: Int) -> (Int, Int) {
  step = wrapped(n, second - first)
  if n % 2 == 0 {
    (row_with(n, first, if step % 2 == 1 { step - 1 } else { n - step - 1 }), 2 * n)
  } else if step % 2 == 1 {
    (row_with(n, first, step - 1), row_with(n, first, n - step - 1))
  } else {
    (n + row_with(n, second, step - 1), n + row_with(n, second, n - step - 1))
  }
}

proof fn only_neighbor_rows_match(n: Int, row: Int, first: Int, second: Int) {
  require 0 <= row < (if n % 2 == 0 { n } else { 2 * n })
  require 0 <= first < n, 0 <= second < n, first != second

  pair = neighbor_rows(n, first, second)
  claim (position_of(n, row, second) == position_of(n, row, first) + 1)
    == (row == pair.0 or row == pair.1)
}

proof fn neighbors_are_balanced(orders: [Order], labels: [Text], first: Int, second: Int) {
  require is_set(orders, labels),
    0 <= first < labels.size,
    0 <= second < labels.size,
    first != second

  claim neighbor_count(orders, labels[first], labels[second])
    == if orders.size == labels.size { 1 } else { 2 }

  n = labels.size
  (one, other) = neighbor_rows(n, first, second)
  prove every row in 0..orders.size {
    is_directly_after(orders[row], labels[first], labels[second]) == (row == one or row == other)
  } by {
    label_is_found(orders[row], labels, row, first)
    label_is_found(orders[row], labels, row, second)
    only_neighbor_rows_match(n, row, first, second)
  }

  (earlier, later) = (labels[first], labels[second])
  count_of_two(orders, order => is_directly_after(order, earlier, later), one, other)
}

proof fn set_is_balanced(orders: [Order], labels: [Text]) {
  require is_set(orders, labels)

  claim every order in orders { has_each_once(order, labels) }
  claim is_balanced(orders, labels, orders.size / labels.size)

  n = labels.size
  times = if orders.size == n { 1 } else { 2 }
  prove every row in 0..orders.size { has_each_once(orders[row], labels) } by {
    row_has_each_once(orders[row], labels, row)
  }

  prove every number in 0..n {
    every position in 0..n { position_count(orders, labels[number], position) == times }
  } by {
    position_is_balanced(orders, labels, number, position)
  }

  prove every first in 0..n {
    every second in 0..n {
      if first != second {
        neighbor_count(orders, labels[first], labels[second]) == times
      }
    }
  } by {
    neighbors_are_balanced(orders, labels, first, second)
  }
}
