data OutOfNumbers {}

fn drawn_from(conditions: [Text], numbers: [Int]) -> List<Order> {
  var used = 0
  draw(conditions, _ => {
    used += 1
    numbers.get(used - 1) else fail OutOfNumbers {}
  })
}

test "the numbers shuffle the conditions, and then the orders" {
  spelled = drawn_from(["A", "B", "C", "D"], [0, 2, 1, 1, 0, 1]).map(order => order.join(""))
  expect spelled == ["CABD", "ADCB", "DBAC", "BCDA"]
}

test "over all the numbers that can be drawn, each place in a set gets every order equally often" {
  var counts = Map<(Int, Order), Int>()
  for code in 0..24 * 24 {
    var rest = code
    orders = draw(["A", "B", "C", "D"], limit => {
      number = rest % limit
      rest /= limit
      number
    })

    for place, order in orders { counts.increment((place, order)) }
  }

  expect counts.size == 4 * 24 and counts.all((_, count) => count == 24)
}

expect drawn_from(["A"], []) == [["A"]]
expect drawn_from(["A", "B"], [2, 0]) fails Problem.bad_random_number(2, 2)
expect drawn_from(["A", "B"], [0, -1]) fails Problem.bad_random_number(-1, 2)
expect drawn_from(["A", "B"], [0]) fails OutOfNumbers {}
