fn tally_of(spelled: [Text]) -> Tally {
  Tally.of(spelled.map(order => order.char_list().map(letter => "{letter}")), ["A", "B", "C"])
}

test "rows are conditions, and a neighbor's row is the one that came first" {
  tally = tally_of(["BCA", "BAC", "BCA"])
  expect tally.positions == [[0, 1, 2], [3, 0, 0], [0, 2, 1]]
  expect tally.neighbors == [[0, 0, 1], [1, 0, 2], [2, 0, 0]]
  expect not tally.is_balanced
}

// A plain Latin square balances positions, but not neighbors.
expect not tally_of(["ABC", "BCA", "CAB"]).is_balanced
expect tally_of(["ABC", "BCA", "CAB", "CBA", "ACB", "BAC"]).is_balanced
expect tally_of([]).is_balanced
