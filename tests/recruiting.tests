// A user who recruits as many people as a report asks for ends up with a balanced study.

import counterbalance { Order, Study }
import random

// The number that leaves a shuffled list as it was.
fn unshuffled(limit: Int) -> Int { limit - 1 }

// Enrolls p1, p2 and so on, one for each letter. Then c completes, a stays active and x drops out.
fn study_with(conditions: [Text], fates: Str) -> Study {
  var study = Study(conditions)
  for at, _ in fates.bytes { _ = study.enroll("p{at + 1}", unshuffled) }
  for at, fate in fates.bytes {
    if fate == 'c' { study.complete("p{at + 1}") }
    if fate == 'x' { study.abandon("p{at + 1}") }
  }

  study
}

test "a newcomer gets the order that the report asks for, and restores balance" {
  var study = study_with(["A", "B"], "xccxcx")
  expect study.report().needed_orders == [["B", "A"]]
  newcomer = study.enroll("p7", unshuffled)
  expect newcomer.order == ["B", "A"] and (newcomer.set, newcomer.place) == (1, 1)
  study.complete("p7")
  expect study.report().is_balanced and study.report().completions_to_finish == 2
}

type ConditionCount = Int where 1 <= it <= 7
type Crowd = Int where 1 <= it <= 30

// A crowd enrolls, and then each of them drops out with this chance in 256, or else finishes.
data Wave { crowd: Crowd, dropout_chance: u8 }

// A number picks one of the recruits who are active.
type Event = arrive | finish(u8) | drop_out(u8)

// Recruits for the orders that the report lists. After these events, the rest enroll together.
fn recruit_by_report(edit study: Study, events: [Event]) {
  var wanted = study.report().needed_orders, active = List<Text>()
  for event in events {
    match event {
      :arrive => if not wanted.is_empty() { active.push(recruit(edit study, edit wanted)) }
      :finish(pick) => if not active.is_empty() {
        study.complete(active.remove(Int(pick) % active.size))
      }
      :drop_out(pick) => if not active.is_empty() {
        dropout = study.participant(active.remove(Int(pick) % active.size)) else panic("enrolled")
        study.abandon(dropout.id)
        wanted.push(dropout.order)
      }
    }
  }

  while not wanted.is_empty() { active.push(recruit(edit study, edit wanted)) }
  for id in active { study.complete(id) }
  expect study.report().is_balanced
}

// Enrolls someone, who has to get one of the wanted orders, and returns their id.
fn recruit(edit study: Study, edit wanted: List<Order>) -> Text {
  newcomer = study.enroll("recruit {study.participants().size}", _ => panic("no set is needed"))
  expect wanted.has(newcomer.order)
  if wanted.find(newcomer.order) is some(at) { _ = wanted.remove(at) }
  newcomer.id
}

test "recruits get just the orders that a report lists, however they come and go" (
  count: ConditionCount,
  seed: u8,
  waves: [Wave; 3],
  events: List<Event>,
) {
  var study = Study(List.filled_by(count, number => "c{number}")), rng = random.new(seed)
  for number, wave in waves {
    for at in 0..wave.crowd { _ = study.enroll("{number}.{at}", limit => rng.below(limit)) }
    for at in 0..wave.crowd {
      id = "{number}.{at}"
      if rng.below(256) < wave.dropout_chance { study.abandon(id) } else { study.complete(id) }
    }
  }

  recruit_by_report(edit study, events)
}

test "recruiting by a report restores balance, whoever has dropped out" {
  (count, size) = each((2, 9), (3, 12), (4, 11))
  var enrolled = Study(List.filled_by(count, number => "c{number}")), rng = random.new(3)
  for number in 0..size { _ = enrolled.enroll("{number}", limit => rng.below(limit)) }

  // A mask has a bit for each participant, which is set if they dropped out.
  for mask in 0..1 << size {
    var study = copy enrolled
    for number in 0..size {
      if (mask >> number) % 2 == 1 { study.abandon("{number}") } else { study.complete("{number}") }
    }

    recruit_by_report(edit study, [:arrive, :arrive, :drop_out(0), :finish(0)])
  }
}
