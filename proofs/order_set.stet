part of order_set

// Counts don't depend on the sequence of the rows, or of the conditions.
proof fn shuffling_keeps_balance(
  orders: [Order],
  rows: [Order],
  labels: [Text],
  conditions: [Text],
) {
  require is_permutation(orders, rows),
    has_each_once(labels, conditions),
    is_balanced_set(rows, labels)

  claim is_balanced_set(orders, conditions)

  prove every condition in conditions {
    every position in 0..conditions.size {
      position_count(orders, condition, position) == position_count(rows, condition, position)
    }
  }

  prove every first in conditions {
    every second in conditions {
      neighbor_count(orders, first, second) == neighbor_count(rows, first, second)
    }
  }
}
