// Williams's construction (1949). Number the n conditions from 0. The first row is
// 0, 1, n-1, 2, n-2, …, and each later row adds 1 to the one above, modulo n. If n is odd, that
// square has half of the neighbor pairs twice and the others never, so its mirror image is added.

part proofs/williams

import ./balance { Order, has_each_once, has_no_repeats, is_at, is_balanced, is_directly_after }
import ./balance { neighbor_count, position_count }

// The number of orders in a set.
pub fn set_size(condition_count: Size) -> Int {
  if condition_count % 2 == 0 or condition_count == 1 {
    condition_count
  } else {
    2 * condition_count
  }
}

// Returns the rows of the set in which number i stands for `labels[i]`.
pub fn rows(labels: [Text]) -> List<Order> {
  claim result.size == set_size(labels.size)
  claim if has_no_repeats(labels) {
    every order in result { has_each_once(order, labels) }
  }

  claim if has_no_repeats(labels) and labels.size > 0 {
    is_balanced(result, labels, result.size / labels.size)
  }

  n = labels.size
  orders = List.filled_by(
    set_size(n),
    row => List.filled_by(n, position => labels[cell(n, row, position)]),
  )
  proof if has_no_repeats(labels) and n > 0 { set_is_balanced(orders, labels) }
  orders
}

fn cell(n: Size, row: Int, position: Int) -> Int {
  require 0 <= row < 2 * n, 0 <= position < n

  claim result == exact_cell(n, row, position)
  claim 0 <= result < n

  (shift, column) = if row < n { (row, position) } else { (row - n, n - 1 - position) }
  top = if column % 2 == 1 { (column + 1) / 2 } else { n - column / 2 }
  (top + shift) % n
}
