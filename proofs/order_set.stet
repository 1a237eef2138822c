part of order_set

// Counts don't depend on the sequence of the rows, or of the conditions.
proof fn shuffling_keeps_balance(
  orders: [Order],
  rows: [Order],
  labels: [Text],
  conditions: [Text],
) {
  require is_permutation(orders, rows),
    has_each_once(labels, conditions),
    is_balanced_set(rows, labels)

  claim is_balanced_set(orders, conditions)
}

spec fn are_different<T: Exact>(items: [T]) -> Bool {
  every i in 0..items.size {
    every j in 0..i { not identical(items[i], items[j]) }
  }
}

// The numbers that shuffle the items into this arrangement.
spec fn draw_for<T: Exact>(items: [T], arrangement: [T]) -> [Int] {
  last = items.size - 1
  if last < 1 or arrangement.size != items.size { return [] }
  number = items.find_where(item => identical(item, arrangement[last])) else return []
  [number] + draw_for(items.swapped(number, last)[..last], arrangement[..last])
}

proof fn draw_for_arranges<T: Exact>(items: [T], arrangement: [T]) {
  require is_permutation(arrangement, items)

  claim is_draw(draw_for(items, arrangement), items.size)
  claim identical(shuffled(items, draw_for(items, arrangement)), arrangement)

  last = items.size - 1
  if last < 1 { return }
  if items.find_where(item => identical(item, arrangement[last])) is some(number) {
    rest = items.swapped(number, last)[..last]
    draw_for_arranges(rest, arrangement[..last])
  }
}

proof fn draw_for_undoes<T: Exact>(items: [T], numbers: [Int]) {
  require are_different(items), is_draw(numbers, items.size)

  claim draw_for(items, shuffled(items, numbers)) == numbers

  last = items.size - 1
  if last < 1 { return }
  rest = items.swapped(numbers[0], last)[..last]
  draw_for_undoes(rest, numbers[1..])
}
