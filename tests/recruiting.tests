// A user who recruits as many people as a report asks for ends up with a balanced study.

import counterbalance { Study }

// The number that leaves a shuffled list as it was.
fn unshuffled(limit: Int) -> Int { limit - 1 }

// Enrolls p1, p2 and so on, one for each letter. Then c completes, a stays active and x drops out.
fn study_with(conditions: [Text], fates: Str) -> Study {
  var study = Study(conditions)
  for at, _ in fates.bytes { _ = study.enroll("p{at + 1}", unshuffled) }
  for at, fate in fates.bytes {
    if fate == 'c' { study.complete("p{at + 1}") }
    if fate == 'x' { study.abandon("p{at + 1}") }
  }

  study
}

test "a newcomer gets the order that the report asks for, and restores balance" {
  var study = study_with(["A", "B"], "xccxcx")
  expect study.report().needed_orders == [["B", "A"]]
  newcomer = study.enroll("p7", unshuffled)
  expect newcomer.order == ["B", "A"] and (newcomer.set, newcomer.place) == (1, 1)
  study.complete("p7")
  expect study.report().is_balanced and study.report().completions_to_finish == 2
}
