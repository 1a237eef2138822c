// What the tests of several subjects share.

import counterbalance { Participant, Plan, Study }

// The random number that leaves a shuffled list as it was. With it, a set of A and B is AB, BA.
pub fn unshuffled(limit: Int) -> Int { limit - 1 }

pub fn numbered_conditions(count: Int) -> List<Text> {
  List.filled_by(count, number => "c{number}")
}

// Enrolls p1, p2 and so on in unshuffled sets, one for each letter, and then settles their fates.
pub fn study_with(conditions: [Text], fates: Str) -> Study {
  var study = Study(conditions)
  for number in 1..=fates.size { _ = study.enroll("p{number}", unshuffled) }
  settle(edit study, fates)
  study
}

// The letters are for p1, p2 and so on: c completes, a stays active and x drops out.
pub fn settle(edit study: Study, fates: Str) {
  for at, fate in fates.bytes {
    if fate == 'c' { study.complete("p{at + 1}") }
    if fate == 'x' { study.abandon("p{at + 1}") }
  }
}

// A set, a place and an order, as in `(0, 1, "BA")`.
pub type Assignment = (Int, Int, Text)

// Enrolls someone, and opens an unshuffled set if they need one.
pub fn join(edit study: Study, id: Str) -> Assignment { assignment(study.enroll(id, unshuffled)) }

pub fn join_group(edit plan: Plan, id: Str, group: Str) -> Assignment {
  assignment(plan.enroll(id, group, unshuffled))
}

// Enrolls someone who has to get a free place, with no random number.
pub fn refill(edit study: Study, id: Str) -> Assignment {
  assignment(study.enroll(id, _ => panic("no set is needed")))
}

pub fn refill_group(edit plan: Plan, id: Str, group: Str) -> Assignment {
  assignment(plan.enroll(id, group, _ => panic("no set is needed")))
}

fn assignment(person: Participant) -> Assignment {
  (person.set, person.place, person.order.join(""))
}

// An earlier version saved this. It's `study_with(["A", "B"], "xccxcx")`.
pub const old_save = `{"conditions":["A","B"],`
  + `"sets":[[["A","B"],["B","A"]],[["A","B"],["B","A"]],[["A","B"],["B","A"]]],"participants":[`
  + `{"id":"p1","status":"abandoned","set":0,"place":0},`
  + `{"id":"p2","status":"completed","set":0,"place":1},`
  + `{"id":"p3","status":"completed","set":1,"place":0},`
  + `{"id":"p4","status":"abandoned","set":1,"place":1},`
  + `{"id":"p5","status":"completed","set":2,"place":0},`
  + `{"id":"p6","status":"abandoned","set":2,"place":1}]}`
