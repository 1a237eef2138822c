// A user who recruits as many people as a report asks for ends up with a balanced study.

import counterbalance { Order, Study }
import json
import random
import ./helpers { drinks, numbered_conditions, old_save, refill, settle, study_with, unshuffled }

test "a newcomer gets the order that the report asks for, and restores balance" {
  var study = study_with(["A", "B"], "xccxcx")
  expect study.report().needed_orders == [["B", "A"]]
  newcomer = study.enroll("p7", unshuffled)
  expect newcomer.order == ["B", "A"] and (newcomer.set, newcomer.place) == (1, 1)
  study.complete("p7")
  expect study.report().is_balanced and study.report().completions_to_finish == 2
}

test "a newcomer gets the order that the report needs, even if an earlier one is free" {
  var study = study_with(drinks[..2], "xxcx")
  expect study.report().needed_orders == [["tonic", "cola"]]
  _ = refill(edit study, "ed")
  study.complete("ed")
  expect study.report().needed_orders == []
}

test "the other abandoned orders follow, before a set is opened" {
  var study = study_with(["A", "B"], "xccxcx")
  expect refill(edit study, "p7") == (1, 1, "BA")
  study.complete("p7")
  expect refill(edit study, "p8") == (0, 0, "AB")
  expect refill(edit study, "p9") == (2, 1, "BA")
  expect study.enroll("p10", unshuffled).set == 3
}

test "a recruit holds their order while they're active, and not once they drop out" {
  var study = study_with(["A", "B"], "xccxcx")
  _ = refill(edit study, "p7")
  var after_dropout = copy study
  after_dropout.abandon("p7")
  expect refill(edit study, "p8") == (0, 0, "AB")
  expect refill(edit after_dropout, "p8") == (1, 1, "BA")
}

test "an order can be short before anyone has finished" {
  var study = study_with(["A", "B"], "xaaxax")
  expect study.report().is_balanced
  expect refill(edit study, "p7") == (1, 1, "BA")
}

test "recruits who enroll together get the listed orders" {
  var study = study_with(["A", "B", "C"], "xxxxxc" + "ccccxx" + "cccccx")
  expect study.report().needed_orders == [["A", "C", "B"], ["B", "A", "C"]]
  expect refill(edit study, "p19") == (0, 4, "ACB")
  expect refill(edit study, "p20") == (1, 5, "BAC")
  for id in ["p19", "p20"] { study.complete(id) }
  expect study.report().is_balanced and study.report().completions_to_finish == 6
}

test "a short order that nobody has had goes before an abandoned one that isn't short" {
  var study = study_with(["A", "B", "C", "D"], "aaaa"), numbers: List<Int> = [3, 2, 0, 3, 2, 1]
  _ = study.enroll("p5", _ => numbers.remove(0))
  expect study.sets[1].map(order => order.join("")) == ["BADC", "ACBD", "CDAB", "DBCA"]
  for number in 1..=4 { study.abandon("p{number}") }
  study.complete("p5")
  expect study.report().completions_to_balance() == 3

  for place in 1..4 {
    expect refill(edit study, "p{5 + place}") == (1, place, study.sets[1][place].join(""))
  }

  for number in 6..=8 { study.complete("p{number}") }
  expect study.report().is_balanced
  for place in 0..4 {
    expect refill(edit study, "p{9 + place}") == (0, place, study.sets[0][place].join(""))
  }

  expect study.enroll("p13", unshuffled).set == 2
}

test "a study that an earlier version saved gives out the short order" {
  var study = json.decode_saved<Study>(old_save)
  expect study == study_with(["A", "B"], "xccxcx") and json.encode(study) == old_save
  expect refill(edit study, "p7") == (1, 1, "BA")
}

test "with no dropouts, places go out in sequence" {
  var study = Study(numbered_conditions(each(1..=7))), rng = random.new(1)
  size = study.set_size()
  for number in 0..20 * size {
    newcomer = study.enroll("{number}", limit => rng.below(limit))
    expect (newcomer.set, newcomer.place) == (number / size, number % size)
    if rng.below(2) == 0 { study.complete(newcomer.id) }
  }
}

type ConditionCount = Int where 1 <= it <= 7
type Crowd = Int where 1 <= it <= 30

// A crowd enrolls, and then each of them drops out with this chance in 256, or else finishes.
data Wave { crowd: Crowd, dropout_chance: u8 }

// A number picks one of the recruits who are active.
type Event = arrive | finish(u8) | drop_out(u8) | fail_a_check(u8)

// Recruits for the orders that the report lists. After these events, the rest enroll together.
fn recruit_by_report(edit study: Study, events: [Event]) {
  var wanted = study.report().needed_orders, active = List<Text>()
  for event in events {
    match event {
      :arrive => if not wanted.is_empty() { active.push(recruit(edit study, edit wanted)) }
      :finish(pick) => if not active.is_empty() {
        study.complete(active.remove(Int(pick) % active.size))
      }
      :drop_out(pick) => if not active.is_empty() {
        dropout = study.participant(active.remove(Int(pick) % active.size)) else panic("enrolled")
        study.abandon(dropout.id)
        wanted.push(dropout.order)
      }
      :fail_a_check(pick) => if not active.is_empty() {
        person = study.participant(active.remove(Int(pick) % active.size)) else panic("enrolled")
        study.complete(person.id)
        study.exclude(person.id, "failed attention check")
        wanted.push(person.order)
      }
    }
  }

  while not wanted.is_empty() { active.push(recruit(edit study, edit wanted)) }
  for id in active { study.complete(id) }
  expect study.report().is_balanced
}

// Enrolls someone, who has to get one of the wanted orders, and returns their id.
fn recruit(edit study: Study, edit wanted: List<Order>) -> Text {
  newcomer = study.enroll("recruit {study.participants().size}", _ => panic("no set is needed"))
  expect wanted.has(newcomer.order)
  if wanted.find(newcomer.order) is some(at) { _ = wanted.remove(at) }
  newcomer.id
}

test "recruits get just the orders that a report lists, however they come and go" (
  count: ConditionCount,
  seed: u8,
  waves: [Wave; 3],
  exclusion_chance: u8,
  reinstatement_chance: u8,
  events: List<Event>,
) {
  var study = Study(numbered_conditions(count)), rng = random.new(seed)
  for number, wave in waves {
    for at in 0..wave.crowd { _ = study.enroll("{number}.{at}", limit => rng.below(limit)) }
    for at in 0..wave.crowd {
      id = "{number}.{at}"
      if rng.below(256) < wave.dropout_chance { study.abandon(id) } else { study.complete(id) }
    }

    for person in study.participants() {
      if person.status == :completed and rng.below(256) < exclusion_chance {
        study.exclude(person.id, "had a cold")
      }
    }

    for person in study.participants() {
      if person.status is :abandoned | :excluded and rng.below(512) < reinstatement_chance {
        back = study.reinstate(person.id) catch :place_taken(..) { continue }
        if back.status == :active { study.complete(back.id) }
      }
    }
  }

  recruit_by_report(edit study, events)
}

test "recruiting by a report restores balance, whoever has dropped out" {
  (count, size) = each((2, 9), (3, 12), (4, 11))
  var enrolled = Study(numbered_conditions(count)), rng = random.new(3)
  for number in 0..size { _ = enrolled.enroll("{number}", limit => rng.below(limit)) }

  // A mask has a bit for each participant, which is set if they dropped out.
  for mask in 0..1 << size {
    var study = copy enrolled
    for number in 0..size {
      if (mask >> number) % 2 == 1 { study.abandon("{number}") } else { study.complete("{number}") }
    }

    recruit_by_report(edit study, [:arrive, :arrive, :drop_out(0), :finish(0)])
  }
}

// Loads a study of these sets, each of whose orders is spelled with a letter for each condition.
// Its first `handed_out` places have been given to people who are still active.
fn load_by_hand(spelled: [Text], handed_out: Int) -> Study {
  sets = spelled.map(set => set.words().map(word => word.char_list().map(letter => "{letter}")))
  size = sets[0].size
  people = List.filled_by(
    handed_out,
    slot => "\{\"id\":\"{slot}\",\"status\":\"active\",\"set\":{slot / size},\"place\":{slot % size}}",
  )
  json.decode_saved<Study>(
    `{"conditions":`
      + json.encode(sets[0][0].sorted())
      + `,"sets":`
      + json.encode(sets)
      + `,"participants":[`
      + people.join(",")
      + "]}"
  )
}

test "recruiting by a report works for balanced sets that aren't Williams's" (seed: u8) {
  // These two squares share their first and last orders, and so aren't told apart by one order.
  one = "ABCDEF BDAFCE CAEBFD DFBEAC ECFADB FEDCBA"
  other = "ABCDEF BDFACE CFBEAD DAEBFC ECAFDB FEDCBA"

  // Two of this square make a set that has each order twice.
  nine = "ABDCGIEFH BCEAHGFDI CAFBIHDEG DHIFEBAGC EIGDFCBHA FGHEDACIB GECHBFIAD HFAICDGBE IDBGAEHCF"
  twice = nine.words().map(word => "{word} {word}").join(" ")

  var rng = random.new(seed)
  var study = if each(true, false) {
    load_by_hand([one, other, other, one, other], 25 + rng.below(6))
  } else {
    load_by_hand([twice, "{nine} {nine}", twice], 37 + rng.below(18))
  }

  chance = rng.below(100)
  for person in study.participants() {
    if rng.below(100) < chance { study.abandon(person.id) } else { study.complete(person.id) }
  }

  recruit_by_report(edit study, [])
  expect json.decode_saved<Study>(json.encode(study)) == study
}

// As `study_with`, for four conditions, but one set has other orders than the rest.
fn study_of_two_pools(conditions: [Text], fates: Str, odd_set: Int) -> Study {
  var study = Study(conditions), numbers: List<Int> = [3, 2, 0, 3, 2, 1]
  for at, _ in fates.bytes {
    _ = study.enroll("p{at + 1}", limit => if at / 4 == odd_set {
      numbers.remove(0)
    } else {
      limit - 1
    })
  }

  settle(edit study, fates)
  study
}

fn spelled_out(orders: [Order]) -> Text { orders.map(order => order.join("")).join(" ") }

test "needed orders are listed pool by pool, and recruits get the free ones by set and place" {
  study = study_of_two_pools(["A", "B", "C", "D"], "xcxx" + "xxca", 0)
  expect study.sets.map(orders => spelled_out(orders))
    == ["BADC ACBD CDAB DBCA", "ABDC BCAD CDBA DACB"]
  ending = """
    Not balanced. 6 more completions would restore balance:
      B, A, D, C
      C, D, A, B
      D, B, C, A
      A, B, D, C
      B, C, A, D
      D, A, C, B (under way)
    Finishing every opened set takes 6 more: 1 under way, 5 to enroll.
    """

  expect "{study.report()}".ends_with("\n\n{ending}")
  var loaded = json.decode_saved<Study>(json.encode(study))
  expect List.filled_by(5, number => refill(edit loaded, "p{9 + number}"))
    == [(0, 0, "BADC"), (0, 2, "CDAB"), (0, 3, "DBCA"), (1, 0, "ABDC"), (1, 1, "BCAD")]
}

test "a pool's needed orders are sorted by name, however the conditions were listed" {
  study = study_of_two_pools(["D", "C", "B", "A"], "cxxx" + "cxxa" + "ca", 1)
  expect study.sets.map(orders => spelled_out(orders))
    == ["DCAB CBDA BACD ADBC", "CDAB DBCA BADC ACBD", "DCAB CBDA BACD ADBC"]
  report = study.report()
  expect spelled_out(report.needed_orders) == "ADBC ADBC BACD BACD CBDA CBDA ACBD BADC DBCA"
  expect report.under_way == [false, false, false, false, true, false, true, false, false]
  expect report.to_enroll() == 7
}
