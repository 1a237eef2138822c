fn roster_of(ids: [Text]) -> Roster {
  require Set.of(ids).size == ids.size

  var roster = Roster()
  for id in ids { roster.enroll(id, roster.first_free()) }
  roster
}

test "the first free slot is the lowest that was abandoned, or else a new one" {
  var roster = roster_of(["ann", "bo", "cy", "di"])
  roster.abandon("cy")
  roster.abandon("ann")
  roster.complete("bo")
  for id in ["ed", "flo", "gus"] { roster.enroll(id, roster.first_free()) }
  expect roster.holders == ["ed", "bo", "flo", "di", "gus"]
  expect roster.entries.get("cy") == Entry { slot: 2, status: :abandoned }
}

test "a dropout can neither finish nor free the slot of their replacement" {
  var roster = roster_of(["ann"])
  roster.abandon("ann")
  roster.enroll("bo", 0)
  expect roster.complete("ann") fails :already_abandoned("ann")
  expect roster.abandon("ann") fails :already_abandoned("ann")
  expect roster.holders == ["bo"]
}

test "someone who finished can neither finish again nor drop out" {
  var roster = roster_of(["ann"])
  roster.complete("ann")
  expect roster.complete("ann") fails :already_completed("ann")
  expect roster.abandon("ann") fails :already_completed("ann")
}

test "a stranger can neither finish nor drop out" {
  var roster = roster_of(["ann"])
  expect roster.complete("Ann") fails :not_enrolled("Ann")
  expect roster.abandon("bo") fails :not_enrolled("bo")
}
