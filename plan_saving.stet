// A plan is saved as a study is, with its sets under their groups and a group for each participant.
// Each group is loaded as a study, and so gets all of a study's checks.

part of counterbalance

pub data SavedPlan {
  conditions: List<Text>,
  groups: List<SavedGroup>,
  participants: List<SavedMember>,
}

pub data SavedGroup { name: Text, quota: Int, sets: List<List<Order>> }

pub data SavedMember {
  id: Text,
  group: Text,
  status: Status,
  set: Size,
  place: Size,
  reason: Text? = none,
}

pub Plan is Json { is_saved = true }

pub Plan is StandIn {
  fn stand_in(self) -> SavedPlan {
    claim is_saved_plan(result, self)

    SavedPlan {
      conditions: @conditions,
      groups: @groups.map(group => SavedGroup {
        name: group.name,
        quota: group.quota,
        sets: group.study.sets,
      }),
      participants: @members().map(saved_member),
    }
  }

  rejection = "must be a plan whose groups are sound studies within their quotas, "
    + "with nobody twice, people listed in the order that they enrolled, "
    + "a reason for just those who were excluded, and no name blank or repeated"

  fn from_stand_in(take saved: SavedPlan) -> Plan? {
    // Whatever was saved comes back as it was.
    claim every plan: Plan {
      if is_saved_plan(saved, plan) { json.is_copy(result, plan) }
    }

    group_names = saved.groups.map(group => group.name)
    prove every plan: Plan {
      if is_saved_plan(saved, plan) {
        all_meet_saved_rule(group_names) and can_be_sorted(saved.participants, group_names)
      }
    } by {
      saved_groups_keep_their_names(saved, plan)
      saved_people_can_be_sorted(saved, plan)
    }

    name_index = GroupNames.restore(group_names) catch _ { return none }
    (enrolled, people) = try sort_into_groups(saved.participants, group_names, name_index)
    var groups = List<Group>()
    for number, group in saved.groups {
      invariant groups.size == number and every at, loaded in groups {
        is_loaded_from(loaded, saved.conditions, saved.groups[at], people[at])
      }

      invariant groups.sum(loaded => loaded.study.roster.entries.size)
        == people[..number].sum(list => list.size)
      invariant every plan: Plan {
        if is_saved_plan(saved, plan) {
          every at, loaded in groups { is_copy_of_group(loaded, plan.groups[at]) }
        }
      }

      prove every plan: Plan {
        if is_saved_plan(saved, plan) {
          is_saved_group(saved.conditions, group, people[number], plan.groups[number])
        }
      } by {
        each_group_is_saved(saved, plan, number, people[number])
      }

      groups.push(try load_group(saved.conditions, group, people[number]))
    }

    proof lists_decide_membership(enrolled, groups)
    prove groups.map(group => group.name) == group_names
    prove every plan: Plan {
      if is_saved_plan(saved, plan) {
        identical(enrolled.entry_list(), plan.enrolled.entry_list())
          and names.is_copy(name_index, plan.name_index)
      }
    } by {
      saved_groups_keep_their_names(saved, plan)
      names.names_decide(name_index, plan.name_index, group_names)
    }

    Plan { conditions: saved.conditions, groups, name_index, enrolled }
  }
}

fn saved_member(member: Member) -> SavedMember {
  Participant { id, status, set, place, reason, .. } = member.participant
  SavedMember { id, group: member.group, status, set, place, reason }
}

fn without_group(member: SavedMember) -> SavedParticipant {
  SavedMember { id, status, set, place, reason, .. } = member
  SavedParticipant { id, status, set, place, reason }
}

// Returns the number of each person's group, and each group's people. Returns none if someone is
// listed twice, or in a group that the plan doesn't have.
fn sort_into_groups(
  members: [SavedMember],
  group_names: [Text],
  name_index: GroupNames,
) -> (Map<Text, Size>, List<List<SavedParticipant>>)? {
  proved require name_index.indexes(group_names)

  claim (result is not none) == can_be_sorted(members, group_names)
  claim if result is some((enrolled, people)) {
    numbers_members(enrolled.entry_list(), members, group_names)
      and people.size == group_names.size
      and people.sum(list => list.size) == members.size
      and every number, list in people {
        list == people_in(members, group_names[number])
          and list.map(person => person.id) == ids_in(enrolled.entry_list(), number)
      }
  }

  var enrolled = Map<Text, Size>(), people = List.filled(group_names.size, List<SavedParticipant>())
  for done, member in members {
    invariant numbers_members(enrolled.entry_list(), members[..done], group_names)
    invariant people.size == group_names.size and people.sum(list => list.size) == done
    invariant every at, list in people { list == people_in(members[..done], group_names[at]) }
    invariant every at, list in people {
      list.map(person => person.id) == ids_in(enrolled.entry_list(), at)
    }

    number = try name_index.find_alike(member.group)
    if group_names[number] != member.group or enrolled.has(member.id) { return none }
    enrolled[member.id] = number
    people[number].push(without_group(member))
  }

  (enrolled, people)
}

fn load_group(conditions: [Text], saved: SavedGroup, participants: [SavedParticipant]) -> Group? {
  claim if result is some(loaded) { is_loaded_from(loaded, conditions, saved, participants) }
  claim every group: Group {
    if is_saved_group(conditions, saved, participants, group) {
      result is some(loaded) and is_copy_of_group(loaded, group)
    }
  }

  study = try Study.from_stand_in(SavedStudy { conditions, sets: saved.sets, participants })
  quota = checked_quota(saved.quota, study) catch _ { return none }
  Group { name: saved.name, quota, study }
}

pub spec fn is_saved_plan(saved: SavedPlan, plan: Plan) -> Bool {
  saved.conditions == plan.conditions
    and saved.groups.size == plan.groups.size
    and (every number, group in plan.groups { is_saved_heading(saved.groups[number], group) })
    and numbers_members(
      plan.enrolled.entry_list(),
      saved.participants,
      plan.groups.map(group => group.name),
    )
    and every at, entry in plan.enrolled.entry_list() {
      is_saved_person(without_group(saved.participants[at]), plan.groups[entry.value].study)
    }
}
