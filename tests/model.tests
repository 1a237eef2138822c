// Checks the package from outside, against the spec's words. Nothing here shares code with it.

import counterbalance { Order, Participant, Report, Status, Study }
import json
import random
import ./helpers { numbered_conditions }

fn positions(orders: [Order], conditions: [Text]) -> List<List<Int>> {
  conditions.map(
    name => List.filled_by(conditions.size, at => orders.count(order => order[at] == name))
  )
}

fn follows(order: [Text], first: Str, second: Str) -> Bool {
  order.find(first) is some(at) and order.get(at + 1) is some(next) and next == second
}

fn neighbors(orders: [Order], conditions: [Text]) -> List<List<Int>> {
  conditions.map(
    first => conditions.map(second => orders.count(order => follows(order, first, second)))
  )
}

fn is_balanced(orders: [Order], conditions: [Text]) -> Bool {
  var position_counts = Set<Int>(), neighbor_counts = Set<Int>()
  for row in positions(orders, conditions) { position_counts.extend(row) }
  for first, row in neighbors(orders, conditions) {
    for second, count in row {
      if first != second { neighbor_counts.add(count) }
    }
  }

  position_counts.size <= 1 and neighbor_counts.size <= 1
}

fn finished(people: [Participant]) -> List<Order> {
  people.filter(person => person.status == :completed).map(person => person.order)
}

// The places of the opened sets that have nobody with one of these statuses, earliest first.
fn places_without(study: Study, people: [Participant], statuses: [Status]) -> List<(Int, Int)> {
  var found = List<(Int, Int)>()
  for set, orders in study.sets {
    for place in 0..orders.size {
      is_taken = people.any(
        person => person.set == set and person.place == place and statuses.has(person.status)
      )
      if not is_taken { found.push((set, place)) }
    }
  }

  found
}

// Brings each finished order of a square up to the one that was finished most often, in all of the
// sets that have that square.
fn missing_from_whole_sets(study: Study, seen: [Order]) -> List<Order> {
  var missing = List<Order>()
  for square in Set.of(study.sets.map(orders => orders.sorted())) {
    counts = square.map(order => seen.count(other => other == order))
    most = counts.max() else panic("a square has orders")
    for rank, order in square { missing.grow_by(most - counts[rank], order) }
  }

  missing
}

// The printed report ends with a verdict, a line for each needed order, and what's left to finish.
fn check_verdict(report: Report, people: [Participant]) {
  printed = "{report}"
  verdict = printed.split_text("\n\n").last() else panic("there's always one part")
  var lines = verdict.lines()
  active = people.filter(person => person.status == :active)
  left = report.completions_to_finish
  if not active.is_empty() {
    shares = "{active.size} under way, {left - active.size} to enroll"
    expect lines.pop() == "Finishing every opened set takes {left} more: {shares}."
  } else if left > 0 {
    expect lines.pop() == "Finishing every opened set takes {left} more."
  }

  opening = if report.is_balanced { "Balanced." } else { "Not balanced. {lines.size - 1} more " }
  expect lines[0].starts_with(opening)

  // Each active person marks the earliest line that has their order and no mark yet.
  var listed = report.needed_orders.map(order => "  {order.join(", ")}")
  for person in active {
    if listed.find("  {person.order.join(", ")}") is some(at) { listed[at].add(" (under way)") }
  }

  expect lines[1..].map(line => "{line}") == listed
  expect report.under_way == listed.map(line => line.ends_with(" (under way)"))
  expect report.to_enroll() == left - active.size
}

// A reader enrolls as many as the printed report's last number, or nobody if it ends "Balanced."
// That opens no set, and the study is balanced once everyone has finished.
fn check_advice(study: Study) {
  printed = "{study.report()}"
  closing = printed.lines().last() else panic("a report has lines")
  var followed = copy study
  for number in 0..(closing.words().filter_map(word => word.to_int()).last() else 0) {
    _ = followed.enroll("recruit {number}", _ => 0)
  }

  expect followed.sets.size == study.sets.size
  for person in followed.participants() {
    if person.status == :active { followed.complete(person.id) }
  }

  expect is_balanced(finished(followed.participants()), study.conditions)
}

fn check_report(study: Study, people: [Participant]) {
  report = study.report()
  check_advice(study)
  check_verdict(report, people)
  seen = finished(people)
  expect [report.active, report.completed, report.abandoned, report.excluded]
    == [Status.active, Status.completed, Status.abandoned, Status.excluded].map(
      status => people.count(person => person.status == status)
    )
  expect report.position_counts == positions(seen, study.conditions)
  expect report.neighbor_counts == neighbors(seen, study.conditions)
  expect report.is_balanced == is_balanced(seen, study.conditions)
  expect report.is_balanced == (report.completions_to_balance() == 0)

  // Either plan restores balance, and the shorter one asks only for orders that are still to be
  // had.
  var unfinished =
    places_without(study, people, [:completed]).map(((set, place)) => study.sets[set][place])
  expect report.completions_to_finish == unfinished.size
  expect is_balanced(seen + unfinished, study.conditions)
  expect is_balanced(seen + report.needed_orders, study.conditions)
  if not report.is_balanced {
    expect report.needed_orders.sorted() == missing_from_whole_sets(study, seen).sorted()
  }

  for order in report.needed_orders {
    _ = unfinished.remove(unfinished.find(order) else panic("nobody can finish {order}"))
  }
}

type ConditionCount = Int where 1 <= it <= 9
type Crowd = Int where 1 <= it <= 5

// A number picks one of those who have enrolled, counting back from the latest.
type Step =
  | enroll(Crowd)
  | complete(u8)
  | abandon(u8)
  | exclude(u8)
  | reinstate(u8)
  | enroll_again(u8)
  | complete_all

fn picked(people: [Participant], pick: u8) -> Int? {
  if people.is_empty() { none } else { people.size - 1 - Int(pick) % people.size }
}

// In the sets that have the same orders, fewer people hold this one than hold some other.
fn is_short(study: Study, people: [Participant], set: Int, place: Int) -> Bool {
  pool = study.sets[set].sorted()
  held = people
    .filter(person => person.status is :active | :completed)
    .filter(person => study.sets[person.set].sorted() == pool)
    .map(person => person.order)
  holders = held.count(order => order == study.sets[set][place])
  pool.any(other => holders < held.count(order => order == other))
}

fn next_place(study: Study, people: [Participant]) -> (Int, Int) {
  free = places_without(study, people, [:active, :completed])
  short = free.first_where(((set, place)) => is_short(study, people, set, place))
  short else free.first() else (study.sets.size, 0)
}

fn enroll(edit study: Study, edit people: List<Participant>, edit rng: random.Rng) {
  (set, place) = next_place(study, people)
  id = "p{people.size}"
  person = study.enroll(id, limit => rng.below(limit))
  expect person == Participant { id, status: :active, set, place, order: study.sets[set][place] }
  expect person.order.sorted() == study.conditions
  people.push(person)
}

fn end(edit study: Study, edit person: Participant, status: Status) {
  var is_refused = false
  {
    if status == :completed { study.complete(person.id) } else { study.abandon(person.id) }
  } catch _ {
    is_refused = true
  }

  expect is_refused == (person.status != :active)
  if not is_refused { person.status = status }
}

fn exclude(edit study: Study, edit person: Participant) {
  reason = " {person.id} had a cold"
  var is_refused = false
  study.exclude(person.id, reason) catch _ { is_refused = true }
  expect is_refused == (person.status != :completed)
  if not is_refused { person = Participant { ..person, status: :excluded, reason } }
}

fn reinstate(edit study: Study, edit people: List<Participant>, at: Int) {
  Participant { id, status, set, place, .. } = copy people[at]
  holder = people.first_where(
    other => other.set == set and other.place == place and other.status is :active | :completed
  )
  if status == :active {
    expect study.reinstate(id) fails :already_active(id)
  } else if status == :completed {
    expect study.reinstate(id) fails :already_completed(id)
  } else if holder is some(replacement) {
    expect study.reinstate(id) fails :place_taken(id, replacement.id)
  } else {
    people[at].status = if status == :abandoned { :active } else { :completed }
    people[at].reason = none
    expect study.reinstate(id) == people[at]
  }
}

test "a study agrees with a plain list of people" (
  count: ConditionCount,
  seed: u8,
  steps: List<Step>,
) {
  var study = Study(numbered_conditions(count))
  var people = List<Participant>()
  var rng = random.new(seed)
  for step in steps {
    match step {
      :enroll(crowd) => for _ in 0..crowd { enroll(edit study, edit people, edit rng) }
      :complete(pick) => if picked(people, pick) is some(at) {
        end(edit study, edit people[at], :completed)
      }
      :abandon(pick) => if picked(people, pick) is some(at) {
        end(edit study, edit people[at], :abandoned)
      }
      :exclude(pick) => if picked(people, pick) is some(at) { exclude(edit study, edit people[at]) }
      :reinstate(pick) => if picked(people, pick) is some(at) {
        reinstate(edit study, edit people, at)
      }
      :enroll_again(pick) => if picked(people, pick) is some(at) {
        expect study.enroll(people[at].id, limit => rng.below(limit)) fails :already_enrolled(_)
      }
      :complete_all => for edit person in people { end(edit study, edit person, :completed) }
    }

    expect study.participants() == people

    // `==` ignores the sequence of the participants, so that's compared too.
    loaded = json.decode_saved<Study>(json.encode(study))
    expect loaded == study and loaded.participants() == people
  }

  check_report(study, people)
  unfinished = places_without(study, people, [:completed])
  for set in 0..study.sets.size {
    expect (study.completed_set(set) is none) == unfinished.any(place => place.0 == set)
    if study.completed_set(set) is some(members) {
      expect is_balanced(finished(members), study.conditions)
    }
  }
}

test "newcomers get the model's places, after any share of a larger study drops out or is excluded" (
  count: ConditionCount,
  seed: u8,
  dropout_chances: [u8; 3],
  exclusion_chance: u8,
  reinstatement_chance: u8,
) {
  var study = Study(numbered_conditions(count))
  var people = List<Participant>()
  var rng = random.new(seed)
  for chance in dropout_chances {
    for _ in 0..rng.below(30) { enroll(edit study, edit people, edit rng) }
    for edit person in people {
      if rng.below(256) < chance { end(edit study, edit person, :abandoned) }
      if rng.below(3) == 0 { end(edit study, edit person, :completed) }
      if rng.below(256) < exclusion_chance { exclude(edit study, edit person) }
    }

    for at in 0..people.size {
      if rng.below(512) < reinstatement_chance { reinstate(edit study, edit people, at) }
    }

    if rng.below(2) == 0 { study = json.decode_saved<Study>(json.encode(study)) }
  }

  check_report(study, people)
  for _ in 0..20 { enroll(edit study, edit people, edit rng) }
}

test "a mistake that's taken back at once leaves a study as it was, whatever came before" (
  count: ConditionCount,
  seed: u8,
) {
  var study = Study(numbered_conditions(count))
  var people = List<Participant>()
  var rng = random.new(seed)
  for _ in 0..30 {
    enroll(edit study, edit people, edit rng)
    end(edit study, edit people[rng.below(people.size)], :completed)
    end(edit study, edit people[rng.below(people.size)], :abandoned)
    exclude(edit study, edit people[rng.below(people.size)])
    reinstate(edit study, edit people, rng.below(people.size))
  }

  before = copy study
  for person in people {
    match person.status {
      :active => study.abandon(person.id)
      :completed => study.exclude(person.id, "scored wrongly")
      :abandoned | :excluded => continue
    }

    expect study.reinstate(person.id) == person
    expect study == before and study.participants() == people
  }
}

test "a report pools the sets that have the same orders, however they were shuffled" {
  count = each(2..=9)
  var study = Study(numbered_conditions(count)), rng = random.new(each(1, 2, 3))
  size = study.set_size()
  for number in 0..6 * size {
    // Chance seldom repeats a large square, so every other set has its conditions unshuffled.
    var draws = 0
    _ = study.enroll("p{number}", limit => {
      draws += 1
      is_fixed = number / size % 2 == 0 and draws < count
      if is_fixed { limit - 1 } else { rng.below(limit) }
    })
  }

  for person in study.participants() {
    if rng.below(3) == 0 { study.abandon(person.id) } else { study.complete(person.id) }
  }

  check_report(study, study.participants())
}

test "a completed set is balanced, for each number of conditions up to 21" {
  var study = Study(numbered_conditions(each(1..=21))), rng = random.new(7)
  for number in 0..study.set_size() {
    _ = study.enroll("p{number}", limit => rng.below(limit))
    study.complete("p{number}")
  }

  expect study.sets.size == 1 and is_balanced(finished(study.participants()), study.conditions)
}

// A mask has a bit for each participant, which is set if they finished.
fn chosen(people: [Participant], mask: Int) -> List<Participant> {
  people.filter(person => (mask >> (person.id.to_int() else panic("ids are numbers"))) % 2 == 1)
}

test "no fewer completions would restore balance, whoever has finished" {
  (count, size) = each((2, 8), (3, 12), (4, 8))
  var enrolled = Study(numbered_conditions(count)), rng = random.new(3)
  people = List.filled_by(size, number => enrolled.enroll("{number}", limit => rng.below(limit)))
  masks = List.filled_by(1 << size, mask => mask)
  goals = masks.filter(
    mask => is_balanced(chosen(people, mask).map(person => person.order), enrolled.conditions)
  )
  for mask in masks {
    var study = copy enrolled
    for person in chosen(people, mask) { study.complete(person.id) }
    fewest = goals
      .filter(goal => (goal & mask) == mask)
      .map(goal => chosen(people, goal - mask).size)
      .min()
    expect study.report().completions_to_balance() == fewest
  }
}

test "every set is drawn afresh, just as a new study's first would be" (
  count: ConditionCount,
  seed: u8,
) {
  var study = Study(numbered_conditions(count)), rng = random.new(seed)
  for set in 0..30 {
    var fresh = Study(numbered_conditions(count)), same_rng = copy rng
    _ = fresh.enroll("first", limit => same_rng.below(limit))
    for place in 0..study.set_size() {
      _ = study.enroll("{set}.{place}", limit => rng.below(limit))
    }

    expect study.sets[set] == fresh.sets[0]
  }
}
