part of balance

// The orders are balanced, and there's no remainder when they're shared among the conditions.
pub spec fn is_whole(orders: [Order], conditions: [Text]) -> Bool {
  is_balanced_set(orders, conditions) and orders.size % conditions.size == 0
}

pub proof fn joining_keeps_balance(some_orders: [Order], more: [Order], conditions: [Text]) {
  require is_whole(some_orders, conditions), is_whole(more, conditions)

  claim is_whole(some_orders + more, conditions)

  n = conditions.size
  prove (some_orders.size + more.size) / n == some_orders.size / n + more.size / n
}

pub proof fn whole_sets_are_balanced(sets: [List<Order>], conditions: [Text]) {
  require conditions.size > 0, every orders in sets { is_whole(orders, conditions) }

  claim is_whole(sets.flat_map(orders => orders), conditions)

  last = sets.last() else return
  earlier = sets[..sets.size - 1]
  whole_sets_are_balanced(earlier, conditions)
  joining_keeps_balance(earlier.flat_map(orders => orders), last, conditions)
}

// A count doesn't depend on the sequence of what's counted.
pub proof fn reordering_keeps_balance(reordered: [Order], orders: [Order], conditions: [Text]) {
  require is_permutation(reordered, orders), is_whole(orders, conditions)

  claim is_whole(reordered, conditions)
}
