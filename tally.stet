// Counts positions and neighbors in any list of orders. A condition's number is its index in the
// list of conditions.

import ./balance { Order, has_each_once, has_no_repeats, is_at, is_balanced, is_directly_after }
import ./balance { neighbor_count, position_count }

pub type Table = List<List<Int>>

pub data Tally {
  // `positions[c][p]` is how many orders have condition c in position p.
  positions: Table,
  // `neighbors[a][b]` is how many orders have condition b directly after condition a.
  neighbors: Table,
  is_balanced: Bool,
}

pub fn Tally.of(orders: [Order], conditions: [Text]) -> Tally {
  proved require conditions.size > 0, has_no_repeats(conditions)
  proved require every order in orders { has_each_once(order, conditions) }

  claim is_tally_of(result.positions, result.neighbors, orders, conditions)
  claim result.is_balanced == is_balanced(orders, conditions, orders.size / conditions.size)

  n = conditions.size
  numbers = number_conditions(conditions)
  var positions = List.filled(n, List.filled(n, 0)), neighbors = List.filled(n, List.filled(n, 0))
  for done, order in orders {
    invariant is_tally_of(positions, neighbors, orders[..done], conditions)

    numbered = order.map(name => numbers[name])
    add_positions(edit positions, numbered)
    add_neighbors(edit neighbors, numbered)
    prove every c in 0..n {
      every p in 0..n { is_at(order, conditions[c], p) == (numbered[p] == c) }
    }

    prove every a in 0..n {
      every b in 0..n {
        is_directly_after(order, conditions[a], conditions[b])
          == has_pair(numbered, numbered.size, a, b)
      }
    }
  }

  Tally { positions, neighbors, is_balanced: all_counts_are(positions, neighbors, orders.size / n) }
}

fn number_conditions(conditions: [Text]) -> Map<Text, Int> {
  proved require has_no_repeats(conditions)

  claim every number, name in conditions { result.get(name) == number }

  var numbers = Map<Text, Int>()
  for number, name in conditions { numbers[name] = number }
  numbers
}

fn add_positions(edit positions: Table, order: [Int]) {
  proved require is_square(positions, order.size), every c in order { 0 <= c < order.size }

  spec n = order.size
  claim is_square(positions, n)
  claim every c in 0..n {
    every p in 0..n {
      positions[c][p] == (old positions)[c][p] + Int(order[p] == c)
    }
  }

  for at, condition in order {
    invariant every c in 0..n {
      every p in 0..n {
        positions[c][p] == (old positions)[c][p] + Int(p < at and order[p] == c)
      }
    }

    positions[condition][at] += 1
  }
}

fn add_neighbors(edit neighbors: Table, order: [Int]) {
  proved require is_square(neighbors, order.size), every c in order { 0 <= c < order.size }
  proved require order.all_distinct(c => c)

  spec n = order.size
  claim is_square(neighbors, n)
  claim every a in 0..n {
    every b in 0..n {
      neighbors[a][b] == (old neighbors)[a][b] + Int(has_pair(order, n, a, b))
    }
  }

  for at in 1..order.size {
    invariant every a in 0..n {
      every b in 0..n {
        neighbors[a][b] == (old neighbors)[a][b] + Int(has_pair(order, at, a, b))
      }
    }

    neighbors[order[at - 1]][order[at]] += 1
  }
}

// Whether every count is `times`, apart from those of a condition following itself.
fn all_counts_are(positions: Table, neighbors: Table, times: Int) -> Bool {
  claim result
    == ((every row in positions {
      every count in row { count == times }
    })
      and every first, row in neighbors {
        every second, count in row { first == second or count == times }
      })

  for first, row in neighbors {
    for second, count in row {
      if first != second and count != times { return false }
    }
  }

  positions.all(row => row.all(count => count == times))
}

pub spec fn is_tally_of(
  positions: Table,
  neighbors: Table,
  orders: [Order],
  conditions: [Text],
) -> Bool {
  n = conditions.size
  is_square(positions, n)
    and is_square(neighbors, n)
    and (every c in 0..n {
      every p in 0..n { positions[c][p] == position_count(orders, conditions[c], p) }
    })
    and every a in 0..n {
      every b in 0..n {
        neighbors[a][b] == neighbor_count(orders, conditions[a], conditions[b])
      }
    }
}

spec fn is_square(table: Table, n: Int) -> Bool {
  table.size == n and every row in table { row.size == n }
}

// Whether b comes directly after a, among the first `size` items.
spec fn has_pair(order: [Int], size: Int, a: Int, b: Int) -> Bool {
  any at in 1..min(size, order.size) { order[at - 1] == a and order[at] == b }
}
