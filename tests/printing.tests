// How a study's and a plan's reports are laid out.

import counterbalance { PlanReport, Report, Study }
import ./helpers { drinks, north_is_done, study_with, two_sites }

test "a report prints as two tables and a verdict" {
  expect "{study_with(drinks[..2], "cxa").report()}" == """
    1 completed, 1 active, 1 abandoned

    Position  1  2
    cola      1  0
    tonic     0  1

    Followed by  cola  tonic
    cola            0      1
    tonic           0      0

    Not balanced. 1 more completion would restore balance:
      tonic, cola
    Finishing every opened set takes 3 more: 1 under way, 2 to enroll.
    """

  expect "{study_with(drinks, "cccc").report()}".ends_with("\n\nBalanced.")
}

test "a study of one condition draws no number, and its columns widen for a count of 10" {
  var study = Study(["solo"])
  for number in 1..=11 {
    _ = study.enroll("p{number}", _ => panic("there's nothing to shuffle"))
  }

  for number in 1..=10 { study.complete("p{number}") }
  study.abandon("p11")
  expect "{study.report()}" == """
    10 completed, 0 active, 1 abandoned

    Position   1
    solo      10

    Followed by  solo
    solo            0

    Balanced.
    Finishing every opened set takes 1 more.
    """

  newcomer = study.enroll("p12", _ => panic("no set is needed"))
  expect (newcomer.set, newcomer.place) == (10, 0)
}

test "a plan's report prints each group's heading and report, and then the totals" {
  expect "{north_is_done().report()}" == """
    north: done, 2 of 2 completed, 0 to recruit

    2 completed, 0 active, 1 abandoned

    Position  1  2
    A         1  1
    B         1  1

    Followed by  A  B
    A            0  1
    B            1  0

    Balanced.

    south: open, 1 of 4 completed, 1 to recruit

    1 completed, 2 active, 0 abandoned

    Position  1  2
    A         1  0
    B         0  1

    Followed by  A  B
    A            0  1
    B            0  0

    Not balanced. 1 more completion would restore balance:
      B, A (under way)
    Finishing every opened set takes 3 more: 2 under way, 1 to enroll.

    In all: 3 of 6 completed, 1 to recruit
    """

  expect "{two_sites().report()}".starts_with("north: waiting, 0 of 2 completed, 0 to recruit\n\n")
}

// A caller can build or edit a report, so printing mustn't rely on where it came from.
test "any report can be printed" (report: Report) {
  expect "{report}".starts_with("{report.completed} completed")
}

test "any plan's report can be printed" (report: PlanReport) {
  expect "{report}".ends_with("{report.to_recruit} to recruit")
}

test "a report whose rows are too short still prints" {
  report = Report { ..Study(["A", "B"]).report(), position_counts: [[], [7]] }
  expect "{report}".contains("Position  1  2\nA\nB         7\n")
}
