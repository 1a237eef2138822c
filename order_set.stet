// A randomized Williams set. Chance decides which condition plays which part in the square, and the
// sequence in which the rows are handed out.

part proofs/order_set

import ./balance { Order, has_each_once, has_no_repeats, is_balanced_set }
import ./balance { neighbor_count, position_count }
import ./problem { Problem }
import ./williams

pub fn draw<E>(conditions: [Text], random_below: fn(Int) -> Int fails E) -> List<Order>
    fails Problem | E {
  proved require conditions.size > 0 and has_no_repeats(conditions)

  claim if succeeds { result.size == williams.set_size(conditions.size) }
  claim if succeeds { is_balanced_set(result, conditions) }
  claim fails Problem.bad_random_number(..) or not fails Problem

  var labels = copy conditions
  shuffle(edit labels, draw_numbers(labels.size, random_below))

  var orders = williams.rows(labels)
  spec rows = orders
  shuffle(edit orders, draw_numbers(orders.size, random_below))
  proof shuffling_keeps_balance(orders, rows, labels, conditions)
  orders
}

// Draws the numbers that shuffle this many items.
fn draw_numbers<E>(size: Size, random_below: fn(Int) -> Int fails E) -> List<Int>
    fails Problem | E {
  claim if succeeds { is_draw(result, size) }
  claim fails Problem.bad_random_number(..) or not fails Problem

  var numbers = List<Int>()
  for last in reverse 1..size {
    number = random_below(last + 1)
    if not 0 <= number <= last { fail Problem.bad_random_number(number, last + 1) }
    numbers.push(number)
  }

  numbers
}

// The Fisher-Yates shuffle.
fn shuffle<T: Copy + Equal>(edit items: [T], numbers: [Int]) {
  proved require is_draw(numbers, items.size)

  claim never panics
  claim is_permutation(items, old items)
  claim identical(items, shuffled(old items, numbers))

  for done, number in numbers {
    invariant identical(
      shuffled(old items, numbers),
      shuffled(items[..items.size - done], numbers[done..]) + items[items.size - done..],
    )

    last = items.size - 1 - done
    if not 0 <= number <= last { panic("each number was checked as it was drawn") }
    items.swap(number, last)
  }
}

// The first number is below `size`, the next is below `size - 1`, and so on down to 2.
spec fn is_draw(numbers: [Int], size: Int) -> Bool {
  numbers.size == max(size - 1, 0) and every at, number in numbers { 0 <= number < size - at }
}

// The first number picks the item that goes last, and the others shuffle the rest.
spec fn shuffled<T: Exact>(items: [T], numbers: [Int]) -> [T] {
  claim result.size == items.size

  number = numbers.first() else return items
  if not 0 <= number < items.size { return items }
  last = items.size - 1
  shuffled(items.swapped(number, last)[..last], numbers[1..]) + [items[number]]
}

// The shuffle is fair, since each arrangement of different items comes from exactly one draw.
pub proof fn each_arrangement_has_one_draw<T: Exact>(items: [T], arrangement: [T], numbers: [Int]) {
  require are_different(items), is_permutation(arrangement, items)

  the_draw = draw_for(items, arrangement)
  claim is_draw(the_draw, items.size) and identical(shuffled(items, the_draw), arrangement)
  claim if is_draw(numbers, items.size) and identical(shuffled(items, numbers), arrangement) {
    numbers == the_draw
  }

  draw_for_arranges(items, arrangement)
  if is_draw(numbers, items.size) { draw_for_undoes(items, numbers) }
}
