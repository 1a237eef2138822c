// A caller can build or edit a Report, so printing mustn't rely on where it came from.

import counterbalance { Report, Study }

test "any report can be printed" (report: Report) {
  expect "{report}".starts_with("{report.completed} completed")
}

test "a report whose rows are too short still prints" {
  report = Report { ..Study(["A", "B"]).report(), position_counts: [[], [7]] }
  expect "{report}".contains("Position  1  2\nA\nB         7\n")
}
