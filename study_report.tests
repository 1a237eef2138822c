// What a report counts, and which orders it asks for.

import random
import ./tests/helpers { drinks, study_with }

test "a report counts only those who finished" {
  expect study_with(drinks, "cxaca").report() == Report {
    conditions: drinks,
    active: 2,
    completed: 2,
    abandoned: 1,
    position_counts: [[1, 1, 0, 0], [0, 1, 0, 1], [0, 0, 1, 1], [1, 0, 1, 0]],
    neighbor_counts: [[0, 1, 1, 0], [0, 0, 0, 1], [0, 1, 0, 0], [1, 0, 1, 0]],
    is_balanced: false,
    needed_orders: [["tonic", "water", "cola", "juice"], ["water", "juice", "tonic", "cola"]],
    under_way: [false, true],
    completions_to_finish: 6,
  }
}

test "nothing is needed before anyone finishes, or for a set of which nothing is finished" {
  summary = study_with(drinks, each("", "ax", "cccc", "ccccax", "xaxacccc")).report()
  expect summary.is_balanced and summary.completions_to_balance() == 0
}

test "the same order counts alike in any set" {
  expect study_with(drinks[..2], "cxxc").report().needed_orders == []
  expect study_with(drinks[..2], "cxxccaca").report().needed_orders
    == [["tonic", "cola"], ["tonic", "cola"]]
}

test "nothing is needed if orders from six different sets happen to be balanced" {
  conditions: List<Text> = ["0", "1", "2", "3", "4", "5"]
  var study = Study(conditions)
  for shift in 0..6 {
    // With these labels, the first orders of the sets make a balanced square that isn't Williams's.
    labels = [0, 2, 4, 3, 5, 1].map(number => conditions[(number + shift) % 6])
    var shuffled = copy conditions, draws = 0
    for place in 0..6 {
      _ = study.enroll("{shift}.{place}", limit => {
        draws += 1
        if draws > 5 { return limit - 1 }
        number = shuffled.find(labels[limit - 1]) else panic("it's a condition")
        shuffled.swap(number, limit - 1)
        number
      })
    }

    study.complete("{shift}.0")
  }

  summary = study.report()
  expect summary.is_balanced and summary.needed_orders == [] and summary.completions_to_finish == 30

  // Whole sets would take more. An order shares a square with its reverse, so three lack four each.
  expect study.orders_for_whole_sets().size == 12
}

test "a report asks for whole sets, even where parts of six sets are one order from balance" {
  var study = Study(["A", "B", "C", "D"]), rng = random.new(1)
  while Set.of(study.sets.map(orders => orders.sorted())).size < 6 or not study.needs_a_set() {
    _ = study.enroll("{study.participants().size}", limit => rng.below(limit))
  }

  // These are balanced, and are two orders of each of the six squares.
  even = "ABCD ACDB ADBC BADC BCAD BDCA CABD CBDA CDAB DACB DBAC DCBA".words().list()
  for done, spelled in even {
    if done == 11 { expect study.report().completions_to_balance() == 13 }
    people = study.participants()
    person = people.first_where(it => it.order.join("") == spelled) else panic("all 24 are out")
    study.complete(person.id)
  }

  expect study.report().is_balanced
}
