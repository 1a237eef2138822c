// A plan is saved as a study is, with its sets under their groups and a group for each participant.
// Each group is loaded as a study, and so gets all of a study's checks.

part of counterbalance

pub data SavedPlan {
  conditions: List<Text>,
  groups: List<SavedGroup>,
  participants: List<SavedMember>,
}

pub data SavedGroup { name: Text, quota: Int, sets: List<List<Order>> }

pub data SavedMember {
  id: Text,
  group: Text,
  status: Status,
  set: Size,
  place: Size,
  reason: Text? = none,
}

pub Plan is Json { is_saved = true }

pub Plan is StandIn {
  fn stand_in(self) -> SavedPlan {
    SavedPlan {
      conditions: @conditions,
      groups: @groups.map(group => SavedGroup {
        name: group.name,
        quota: group.quota,
        sets: group.study.sets,
      }),
      participants: @members().map(saved_member),
    }
  }

  rejection = "must be a plan whose groups are sound studies within their quotas, with nobody twice"

  fn from_stand_in(take saved: SavedPlan) -> Plan? {
    empty = Plan(saved.conditions, saved.groups.map(group => (group.name, group.quota))) catch _ {
      return none
    }

    (enrolled, people) = try empty.sort_into_groups(saved.participants)
    var groups = List<Group>()
    for number, group in saved.groups {
      groups.push(try load_group(saved.conditions, group, people[number]))
    }

    Plan { ..empty, groups, enrolled }
  }
}

fn saved_member(member: Member) -> SavedMember {
  Participant { id, status, set, place, reason, .. } = member.participant
  SavedMember { id, group: member.group, status, set, place, reason }
}

fn without_group(member: SavedMember) -> SavedParticipant {
  SavedMember { id, status, set, place, reason, .. } = member
  SavedParticipant { id, status, set, place, reason }
}

// Returns the number of each person's group, and each group's people. Returns none if someone is
// listed twice, or in a group that the plan doesn't have.
fn Plan.sort_into_groups(
  self,
  members: [SavedMember],
) -> (Map<Text, Size>, List<List<SavedParticipant>>)? {
  var enrolled = Map<Text, Size>(), people = List.filled(@groups.size, List<SavedParticipant>())
  for member in members {
    number = try @number_of(member.group)
    if enrolled.has(member.id) { return none }
    enrolled[member.id] = number
    people[number].push(without_group(member))
  }

  (enrolled, people)
}

fn load_group(conditions: [Text], saved: SavedGroup, participants: [SavedParticipant]) -> Group? {
  study = try Study.from_stand_in(SavedStudy { conditions, sets: saved.sets, participants })
  quota = checked_quota(saved.quota, study) catch _ { return none }
  Group { name: saved.name, quota, study }
}
