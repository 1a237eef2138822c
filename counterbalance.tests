import random
import ./tests/helpers { drinks, unshuffled }

data OutOfNumbers {}

fn no_numbers(_limit: Int) -> Int { fail OutOfNumbers {} }

expect [1, 2, 3, 4].map(count => Study(drinks[..count]).set_size()) == [1, 2, 6, 4]

test "orders are handed out in turn, and the fifth of four opens a set" {
  var study = Study(drinks)
  for id in ["ann", "bo", "cy", "di", "ed"] { _ = study.enroll(id, unshuffled) }
  expect study.participants().map(person => (person.id, person.set, person.place))
    == [("ann", 0, 0), ("bo", 0, 1), ("cy", 0, 2), ("di", 0, 3), ("ed", 1, 0)]
  expect study.participant("bo")?.order == ["tonic", "water", "cola", "juice"]
  expect study.participant("flo") is none
}

test "an abandoned order is reissued, as often as it takes, before a set is opened" {
  var study = Study(drinks), rng = random.new(1)
  for id in ["ann", "bo", "cy", "di"] { _ = study.enroll(id, limit => rng.below(limit)) }
  study.abandon("bo")
  expect study.enroll("ed", no_numbers).order == study.participant("bo")?.order
  study.abandon("ed")
  expect study.enroll("flo", no_numbers).order == study.participant("bo")?.order
  expect study.sets.size == 1
}

test "nobody enrolls twice, even after dropping out or being excluded" {
  var study = Study(drinks)
  _ = study.enroll("ann", unshuffled)
  match each(Status.all) {
    :active => {}
    :completed => study.complete("ann")
    :abandoned => study.abandon("ann")
    :excluded => {
      study.complete("ann")
      study.exclude("ann", "had a cold")
    }
  }

  expect study.enroll("ann", unshuffled) fails Problem.already_enrolled("ann")
}

test "an enrollment whose random numbers are bad or run out changes nothing" {
  var study = Study(drinks)
  expect study.enroll("ann", limit => limit) fails Problem.bad_random_number(4, 4)
  expect study.enroll("ann", no_numbers) fails OutOfNumbers {}
  expect study == Study(drinks)
}

test "a set is completed when each of its orders has been finished, by whoever ended up with it" {
  var study = Study(drinks[..2])
  expect study.completed_set(each(-1, 0)) is none
  for id in ["ann", "bo", "cy"] { _ = study.enroll(id, unshuffled) }
  study.complete("bo")
  study.complete("cy")
  study.abandon("ann")
  _ = study.enroll("di", unshuffled)
  expect study.completed_set(0) is none
  study.complete("di")
  expect study.completed_set(0) is some(people) and people.map(person => person.id) == ["di", "bo"]
  expect study.completed_set(1) is none
}
