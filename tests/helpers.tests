// What the tests of several subjects share.

import counterbalance { GroupState, Participant, Plan, Problem, Study }

pub const drinks: List<Text> = ["cola", "tonic", "water", "juice"]
pub const abc: List<Text> = ["A", "B", "C"]

// The random number that leaves a shuffled list as it was. With it, a set of A and B is AB, BA.
pub fn unshuffled(limit: Int) -> Int { limit - 1 }

pub fn numbered_conditions(count: Int) -> List<Text> {
  List.filled_by(count, number => "c{number}")
}

// Enrolls p1, p2 and so on in unshuffled sets, one for each letter, and then settles their fates.
pub fn study_with(conditions: [Text], fates: Str) -> Study {
  var study = Study(conditions)
  for number in 1..=fates.size { _ = study.enroll("p{number}", unshuffled) }
  settle(edit study, fates)
  study
}

// The letters are for p1, p2 and so on: c completes, a stays active and x drops out.
pub fn settle(edit study: Study, fates: Str) {
  for at, fate in fates.bytes {
    if fate == 'c' { study.complete("p{at + 1}") }
    if fate == 'x' { study.abandon("p{at + 1}") }
  }
}

// A set, a place and an order, as in `(0, 1, "BA")`.
pub type Assignment = (Int, Int, Text)

// Enrolls someone, and opens an unshuffled set if they need one.
pub fn join(edit study: Study, id: Str) -> Assignment { assignment(study.enroll(id, unshuffled)) }

pub fn join_group(edit plan: Plan, id: Str, group: Str) -> Assignment {
  assignment(plan.enroll(id, group, unshuffled))
}

// Enrolls someone who has to get a free place, with no random number.
pub fn refill(edit study: Study, id: Str) -> Assignment {
  assignment(study.enroll(id, _ => panic("no set is needed")))
}

pub fn refill_group(edit plan: Plan, id: Str, group: Str) -> Assignment {
  assignment(plan.enroll(id, group, _ => panic("no set is needed")))
}

fn assignment(person: Participant) -> Assignment {
  (person.set, person.place, person.order.join(""))
}

// A refusal draws no random number, and changes nothing.
pub fn refusal(plan: Plan, id: Str, group: Str) -> Problem? {
  var tried = copy plan
  _ = refill_group(edit tried, id, group) catch problem {
    expect tried == plan
    return problem
  }

  none
}

pub fn standing(plan: Plan) -> List<(GroupState, Size)> {
  plan.groups.map(group => (group.state(), group.to_recruit()))
}

// North is full, n1 having been replaced, and south has a place left. Nobody has finished.
pub fn two_sites() -> Plan {
  var plan = Plan(["A", "B"], [("north", 2), ("south", 4)])
  expect join_group(edit plan, "n1", "north") == (0, 0, "AB")
  expect refill_group(edit plan, "n2", "north") == (0, 1, "BA")
  expect refusal(plan, "n3", "north") == :group_is_waiting("north")
  plan.abandon("n1")
  expect join_group(edit plan, "s1", "south") == (0, 0, "AB")
  expect refill_group(edit plan, "s2", "south") == (0, 1, "BA")
  expect join_group(edit plan, "s3", "south") == (1, 0, "AB")
  expect refusal(plan, "n1", "south") == :already_enrolled("n1")
  expect refusal(plan, "n1", "North") == :unknown_group("North")
  expect refill_group(edit plan, "n3", "north") == (0, 0, "AB")
  plan
}

pub fn north_is_done() -> Plan {
  var plan = two_sites()
  for id in ["n2", "n3", "s1"] { plan.complete(id) }
  plan
}

// An earlier version saved this. It's `study_with(["A", "B"], "xccxcx")`.
pub const old_save = `{"conditions":["A","B"],`
  + `"sets":[[["A","B"],["B","A"]],[["A","B"],["B","A"]],[["A","B"],["B","A"]]],"participants":[`
  + `{"id":"p1","status":"abandoned","set":0,"place":0},`
  + `{"id":"p2","status":"completed","set":0,"place":1},`
  + `{"id":"p3","status":"completed","set":1,"place":0},`
  + `{"id":"p4","status":"abandoned","set":1,"place":1},`
  + `{"id":"p5","status":"completed","set":2,"place":0},`
  + `{"id":"p6","status":"abandoned","set":2,"place":1}]}`

pub const saved_study = `{"conditions":["A","B"],"sets":[[["A","B"],["B","A"]]],"participants":[`
  + `{"id":"ann","status":"abandoned","set":0,"place":0},`
  + `{"id":"bo","status":"completed","set":0,"place":1},`
  + `{"id":"cy","status":"active","set":0,"place":0}]}`

pub const saved_plan = `{"conditions":["A","B"],"groups":[`
  + `{"name":"north","quota":2,"sets":[[["A","B"],["B","A"]]]},`
  + `{"name":"south","quota":4,"sets":[[["A","B"],["B","A"]],[["A","B"],["B","A"]]]},`
  + `{"name":"east","quota":6,"sets":[]}],"participants":[`
  + `{"id":"n1","group":"north","status":"excluded","set":0,"place":0,"reason":"had a cold"},`
  + `{"id":"s1","group":"south","status":"active","set":0,"place":0},`
  + `{"id":"s2","group":"south","status":"active","set":0,"place":1},`
  + `{"id":"s3","group":"south","status":"abandoned","set":1,"place":0},`
  + `{"id":"n2","group":"north","status":"active","set":0,"place":0}]}`
