part of order_set

pub proof fn shuffled_names_are_the_same(labels: [Text], conditions: [Text]) {
  require is_permutation(labels, conditions), has_no_repeats(conditions)

  claim has_each_once(labels, conditions)

  permutation_size(labels, conditions)
  permutation_has_same_items(labels, conditions)
  permutation_distinct(labels, conditions, name => name)
}

proof fn shuffling_keeps_count(orders: [Order], rows: [Order], passes: fn(Order) -> Bool) {
  require is_permutation(orders, rows)

  claim orders.count(passes) == rows.count(passes)
}

proof fn shuffling_keeps_balance(
  orders: [Order],
  rows: [Order],
  labels: [Text],
  conditions: [Text],
) {
  require is_permutation(orders, rows),
    has_each_once(labels, conditions),
    is_balanced_set(rows, labels)

  claim is_balanced_set(orders, conditions)

  permutation_size(orders, rows)
  permutation_has_same_items(orders, rows)
  prove every condition in conditions {
    every position in 0..conditions.size {
      position_count(orders, condition, position) == position_count(rows, condition, position)
    }
  } by {
    shuffling_keeps_count(orders, rows, order => is_at(order, condition, position))
  }

  prove every first in conditions {
    every second in conditions {
      neighbor_count(orders, first, second) == neighbor_count(rows, first, second)
    }
  } by {
    shuffling_keeps_count(orders, rows, order => is_directly_after(order, first, second))
  }
}
