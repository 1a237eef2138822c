import random
import ./tests/helpers { study_with, unshuffled }

const drinks: List<Text> = ["cola", "tonic", "water", "juice"]

data OutOfNumbers {}

fn no_numbers(_limit: Int) -> Int { fail OutOfNumbers {} }

expect Study([]) fails :no_conditions
expect Study(["cola", " "]) fails :blank_condition
expect Study(["cola", "tonic", "cola"]) fails :repeated_condition("cola")
expect Study(["Café", "cafe\u{301} "]) fails :repeated_condition("cafe\u{301} ")
expect [1, 2, 3, 4].map(count => Study(drinks[..count]).set_size()) == [1, 2, 6, 4]

test "orders are handed out in turn, and the fifth of four opens a set" {
  var study = Study(drinks)
  for id in ["ann", "bo", "cy", "di", "ed"] { _ = study.enroll(id, unshuffled) }
  expect study.participants().map(person => (person.id, person.set, person.place))
    == [("ann", 0, 0), ("bo", 0, 1), ("cy", 0, 2), ("di", 0, 3), ("ed", 1, 0)]
  expect study.participant("bo")?.order == ["tonic", "water", "cola", "juice"]
  expect study.participant("flo") is none
}

test "an abandoned order is reissued, as often as it takes, before a set is opened" {
  var study = Study(drinks), rng = random.new(1)
  for id in ["ann", "bo", "cy", "di"] { _ = study.enroll(id, limit => rng.below(limit)) }
  study.abandon("bo")
  expect study.enroll("ed", no_numbers).order == study.participant("bo")?.order
  study.abandon("ed")
  expect study.enroll("flo", no_numbers).order == study.participant("bo")?.order
  expect study.sets.size == 1
}

test "nobody enrolls twice, even after dropping out or being excluded" {
  var study = Study(drinks)
  _ = study.enroll("ann", unshuffled)
  match each(Status.all) {
    :active => {}
    :completed => study.complete("ann")
    :abandoned => study.abandon("ann")
    :excluded => {
      study.complete("ann")
      study.exclude("ann", "had a cold")
    }
  }

  expect study.enroll("ann", unshuffled) fails Problem.already_enrolled("ann")
}

test "an enrollment whose random numbers are bad or run out changes nothing" {
  var study = Study(drinks)
  expect study.enroll("ann", limit => limit) fails Problem.bad_random_number(4, 4)
  expect study.enroll("ann", no_numbers) fails OutOfNumbers {}
  expect study == Study(drinks)
}

test "a set is completed when each of its orders has been finished, by whoever ended up with it" {
  var study = Study(drinks[..2])
  expect study.completed_set(each(-1, 0)) is none
  for id in ["ann", "bo", "cy"] { _ = study.enroll(id, unshuffled) }
  study.complete("bo")
  study.complete("cy")
  study.abandon("ann")
  _ = study.enroll("di", unshuffled)
  expect study.completed_set(0) is none
  study.complete("di")
  expect study.completed_set(0) is some(people) and people.map(person => person.id) == ["di", "bo"]
  expect study.completed_set(1) is none
}

test "a report counts only those who finished" {
  expect study_with(drinks, "cxaca").report() == Report {
    conditions: drinks,
    active: 2,
    completed: 2,
    abandoned: 1,
    position_counts: [[1, 1, 0, 0], [0, 1, 0, 1], [0, 0, 1, 1], [1, 0, 1, 0]],
    neighbor_counts: [[0, 1, 1, 0], [0, 0, 0, 1], [0, 1, 0, 0], [1, 0, 1, 0]],
    is_balanced: false,
    needed_orders: [["tonic", "water", "cola", "juice"], ["water", "juice", "tonic", "cola"]],
    under_way: [false, true],
    completions_to_finish: 6,
  }
}

test "nothing is needed before anyone finishes, or for a set of which nothing is finished" {
  summary = study_with(drinks, each("", "ax", "cccc", "ccccax", "xaxacccc")).report()
  expect summary.is_balanced and summary.completions_to_balance() == 0
}

test "the same order counts alike in any set" {
  expect study_with(drinks[..2], "cxxc").report().needed_orders == []
  expect study_with(drinks[..2], "cxxccaca").report().needed_orders
    == [["tonic", "cola"], ["tonic", "cola"]]
}

test "nothing is needed if orders from six different sets happen to be balanced" {
  conditions: List<Text> = ["0", "1", "2", "3", "4", "5"]
  var study = Study(conditions)
  for shift in 0..6 {
    // With these labels, the first orders of the sets make a balanced square that isn't Williams's.
    labels = [0, 2, 4, 3, 5, 1].map(number => conditions[(number + shift) % 6])
    var shuffled = copy conditions, draws = 0
    for place in 0..6 {
      _ = study.enroll("{shift}.{place}", limit => {
        draws += 1
        if draws > 5 { return limit - 1 }
        number = shuffled.find(labels[limit - 1]) else panic("it's a condition")
        shuffled.swap(number, limit - 1)
        number
      })
    }

    study.complete("{shift}.0")
  }

  summary = study.report()
  expect summary.is_balanced and summary.needed_orders == [] and summary.completions_to_finish == 30

  // Whole sets would take more. An order shares a square with its reverse, so three lack four each.
  expect study.orders_for_whole_sets().size == 12
}

test "a report prints as two tables and a verdict" {
  expect "{study_with(drinks[..2], "cxa").report()}" == """
    1 completed, 1 active, 1 abandoned

    Position  1  2
    cola      1  0
    tonic     0  1

    Followed by  cola  tonic
    cola            0      1
    tonic           0      0

    Not balanced. 1 more completion would restore balance:
      tonic, cola
    Finishing every opened set takes 3 more: 1 under way, 2 to enroll.
    """

  expect "{study_with(drinks, "cccc").report()}".ends_with("\n\nBalanced.")
}

test "a report asks for whole sets, even where parts of six sets are one order from balance" {
  var study = Study(["A", "B", "C", "D"]), rng = random.new(1)
  while Set.of(study.sets.map(orders => orders.sorted())).size < 6 or not study.needs_a_set() {
    _ = study.enroll("{study.participants().size}", limit => rng.below(limit))
  }

  // These are balanced, and are two orders of each of the six squares.
  even = "ABCD ACDB ADBC BADC BCAD BDCA CABD CBDA CDAB DACB DBAC DCBA".words().list()
  for done, spelled in even {
    if done == 11 { expect study.report().completions_to_balance() == 13 }
    people = study.participants()
    person = people.first_where(it => it.order.join("") == spelled) else panic("all 24 are out")
    study.complete(person.id)
  }

  expect study.report().is_balanced
}

test "a newcomer gets the order that the report needs, even if an earlier one is free" {
  var study = study_with(drinks[..2], "xxcx")
  expect study.report().needed_orders == [["tonic", "cola"]]
  study.complete(study.enroll("ed", no_numbers).id)
  expect study.report().needed_orders == []
}
