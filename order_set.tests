import ./tests/helpers { numbered_conditions }

data OutOfNumbers {}

fn drawn_from(conditions: [Text], numbers: [Int]) -> List<Order> {
  var used = 0
  draw(conditions, _ => {
    used += 1
    numbers.get(used - 1) else fail OutOfNumbers {}
  })
}

test "the numbers shuffle the conditions, and then the orders" {
  spelled = drawn_from(["A", "B", "C", "D"], [0, 2, 1, 1, 0, 1]).map(order => order.join(""))
  expect spelled == ["CABD", "ADCB", "DBAC", "BCDA"]
}

fn factorial(n: Int) -> Int {
  if n <= 1 { 1 } else { n * factorial(n - 1) }
}

// Takes the next digit off a code, so that counting through the codes makes every possible draw.
fn next_digit(edit code: Int, limit: Int) -> Int {
  digit = code % limit
  code /= limit
  digit
}

test "over all the numbers that can be drawn, each place in a set gets every order equally often" {
  (n, size) = each((1, 1), (2, 2), (3, 6), (4, 4))
  var counts = Map<(Int, Order), Int>(), sets = Map<List<Order>, Int>()
  for code in 0..factorial(n) * factorial(size) {
    var rest = code
    orders = draw(numbered_conditions(n), limit => next_digit(edit rest, limit))
    for place, order in orders { counts.increment((place, order)) }
    sets.increment(orders)
  }

  expect counts.size == size * factorial(n) and counts.all((_, count) => count == factorial(size))

  // No sequence of a set's orders is favored either. With three conditions all 720 come up, so the
  // mirrored rows are mixed in with the rest. Four have 6 squares, each in 24 sequences.
  expect sets.size == [1, 2, 720, 6 * 24][n - 1]
  expect Set.of(sets.values()).size == 1
}

// Five conditions already have 435 million draws, so the numbers that shuffle the orders are fixed.
test "however the orders are shuffled, shuffling the conditions gives each place every order once" {
  (n, size) = each((5, 10), (6, 6), (7, 14))
  order_code = each(0, 1_234_567_891)
  var seen = Set<(Int, Order)>()
  for code in 0..factorial(n) {
    var rest = code + order_code * factorial(n)
    for place, order in draw(numbered_conditions(n), limit => next_digit(edit rest, limit)) {
      expect seen.add((place, order))
    }
  }

  expect seen.size == size * factorial(n)
}

test "a draw asks for one number for each condition and each order, but the last of each" {
  (n, size) = each((1, 1), (2, 2), (3, 6), (4, 4), (5, 10), (8, 8), (9, 18))
  var limits = List<Int>()
  _ = draw(numbered_conditions(n), limit => {
    limits.push(limit)
    0
  })

  expect limits == List.filled_by(n - 1, at => n - at) + List.filled_by(size - 1, at => size - at)
}

test "any order of a set can be drawn for any place, the mirrored ones too" {
  (n, size) = each((5, 10), (7, 14), (8, 8))
  rows = williams.rows(numbered_conditions(n))
  for row in 0..size {
    for place in 0..size {
      // Only one swap does anything, and it exchanges these two.
      numbers = List.filled_by(n - 1, at => n - 1 - at) + List.filled_by(size - 1, at => {
        last = size - 1 - at
        if last == max(row, place) { min(row, place) } else { last }
      })

      expect drawn_from(numbered_conditions(n), numbers)[place] == rows[row]
    }
  }
}

expect drawn_from(["A"], []) == [["A"]]
expect drawn_from(["A", "B"], [2, 0]) fails Problem.bad_random_number(2, 2)
expect drawn_from(["A", "B"], [0, -1]) fails Problem.bad_random_number(-1, 2)
expect drawn_from(["A", "B"], [0]) fails OutOfNumbers {}
