// A report tells the orders that someone is already doing from those that need a recruit.

import counterbalance { Plan, Study }
import ./helpers { study_with, unshuffled }

// What a printed report says after its tables.
fn verdict(study: Study) -> Text {
  "{study.report()}".split_text("\n\n").last() else panic("there's always one part")
}

test "a report says to wait for someone who has the order that it needs" {
  study = study_with(["A", "B"], "ca")
  expect verdict(study) == """
    Not balanced. 1 more completion would restore balance:
      B, A (under way)
    Finishing every opened set takes 1 more: 1 under way, 0 to enroll.
    """

  report = study.report()
  expect report.completions_to_balance() == 1 and report.needed_orders == [["B", "A"]]
  expect report.under_way == [true] and report.to_enroll() == 0
}

test "an order that's listed twice is marked once for each active person who has it" {
  var study = study_with(["A", "B"], "cxcxaa")
  with_p6 = """
    Not balanced. 2 more completions would restore balance:
      B, A (under way)
      B, A
    Finishing every opened set takes 4 more: 2 under way, 2 to enroll.
    """

  expect verdict(study) == with_p6
  expect study.report().under_way == [true, false] and study.report().to_enroll() == 2
  study.abandon("p6")
  expect verdict(study) == """
    Not balanced. 2 more completions would restore balance:
      B, A
      B, A
    Finishing every opened set takes 4 more: 1 under way, 3 to enroll.
    """

  _ = study.reinstate("p6")
  expect verdict(study) == with_p6
}

test "an order that more people have than it's needed is listed and marked only as it's needed" {
  expect verdict(study_with(["A", "B"], "caaa")) == """
    Not balanced. 1 more completion would restore balance:
      B, A (under way)
    Finishing every opened set takes 3 more: 3 under way, 0 to enroll.
    """
}

test "a report says nothing of what's under way once nobody is active" {
  var study = study_with(["A", "B", "C", "D"], "caa")
  expect verdict(study) == """
    Not balanced. 3 more completions would restore balance:
      B, C, A, D (under way)
      C, D, B, A (under way)
      D, A, C, B
    Finishing every opened set takes 3 more: 2 under way, 1 to enroll.
    """

  for id in ["p2", "p3"] { study.abandon(id) }
  expect verdict(study) == """
    Not balanced. 3 more completions would restore balance:
      B, C, A, D
      C, D, B, A
      D, A, C, B
    Finishing every opened set takes 3 more.
    """
}

test "each group of a plan goes by its own people" {
  var plan = Plan(["A", "B"], [("north", 6), ("south", 2)])
  for id in ["n1", "n2", "n3"] { _ = plan.enroll(id, "north", unshuffled) }
  for id in ["s1", "s2"] { _ = plan.enroll(id, "south", unshuffled) }
  for id in ["n1", "n2", "s2"] { plan.complete(id) }
  plan.abandon("s1")
  expect plan.member("n3")?.participant.order == ["A", "B"]

  printed = "{plan.report()}"
  parts = printed.split_text("\n\n").list()
  expect parts[0] == "north: open, 2 of 6 completed, 3 to recruit"
  expect parts[4] == "Balanced.\nFinishing every opened set takes 2 more: 1 under way, 1 to enroll."
  expect parts[9] == """
    Not balanced. 1 more completion would restore balance:
      A, B
    Finishing every opened set takes 1 more.
    """
}
