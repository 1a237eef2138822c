// A plan is saved as a study is, with its sets under their groups and a group for each participant.
// Each group is loaded as a study, and so gets all of a study's checks.

part of counterbalance

pub data SavedPlan {
  conditions: List<Text>,
  groups: List<SavedGroup>,
  participants: List<SavedMember>,
}

pub data SavedGroup { name: Text, quota: Int, sets: List<List<Order>> }

pub data SavedMember {
  id: Text,
  group: Text,
  status: Status,
  set: Size,
  place: Size,
  reason: Text? = none,
}

pub Plan is Json { is_saved = true }

pub Plan is StandIn {
  fn stand_in(self) -> SavedPlan {
    claim is_saved_plan(result, self)

    SavedPlan {
      conditions: @conditions,
      groups: @groups.map(group => SavedGroup {
        name: group.name,
        quota: group.quota,
        sets: group.study.sets,
      }),
      participants: @members().map(saved_member),
    }
  }

  rejection = "must be a plan whose groups are sound studies within their quotas, "
    + "with nobody twice, people listed in the order that they enrolled, "
    + "a reason for just those who were excluded, and no name blank or repeated"

  fn from_stand_in(take saved: SavedPlan) -> Plan? {
    // Whatever was saved comes back as it was.
    claim every plan: Plan {
      if is_saved_plan(saved, plan) { json.is_copy(result, plan) }
    }

    prove every plan: Plan {
      if is_saved_plan(saved, plan) { has_good_groups(saved) }
    } by {
      saved_groups_are_good(saved, plan)
    }

    empty = empty_plan(saved) catch _ { return none }

    prove every number, group in empty.groups { group.name == saved.groups[number].name }
    prove every plan: Plan {
      if is_saved_plan(saved, plan) { can_be_sorted(saved.participants, empty.groups) }
    } by {
      saved_people_can_be_sorted(saved, plan, empty.groups)
    }

    (enrolled, people) = try empty.sort_into_groups(saved.participants)
    var groups = List<Group>()
    for number, group in saved.groups {
      invariant groups.size == number and every at, loaded in groups {
        is_loaded_from(loaded, saved.conditions, saved.groups[at], people[at])
      }

      invariant groups.sum(loaded => loaded.study.roster.entries.size)
        == people[..number].sum(list => list.size)
      invariant every plan: Plan {
        if is_saved_plan(saved, plan) {
          every at, loaded in groups { is_copy_of_group(loaded, plan.groups[at]) }
        }
      }

      prove every plan: Plan {
        if is_saved_plan(saved, plan) {
          is_saved_group(saved.conditions, group, people[number], plan.groups[number])
        }
      } by {
        each_group_is_saved(saved, plan, number, people[number])
      }

      groups.push(try load_group(saved.conditions, group, people[number]))
    }

    proof lists_decide_membership(enrolled, groups)
    prove groups.map(group => group.name) == empty.groups.map(group => group.name)
    prove every plan: Plan {
      if is_saved_plan(saved, plan) {
        identical(enrolled.entry_list(), plan.enrolled.entry_list())
          and identical(empty.numbers.entry_list(), plan.numbers.entry_list())
      }
    }

    prove every plan: Plan {
      if is_saved_plan(saved, plan) {
        identical(empty.visible_keys.items(), plan.visible_keys.items())
          and empty.visible_keys == plan.visible_keys
      }
    } by {
      prove empty.groups.map(group => visible_key(group.name))
        == plan.groups.map(group => visible_key(group.name))
      prove empty.visible_keys.keys() == plan.visible_keys.keys()
    }

    Plan { ..empty, groups, enrolled }
  }
}

// The saved groups with nobody in them. Their names aren't new, and so may look alike.
fn empty_plan(saved: SavedPlan) -> Plan fails Problem {
  claim succeeds == has_good_groups(saved)
  claim if succeeds {
    result.conditions == saved.conditions and result.groups.size == saved.groups.size
  }

  claim if succeeds {
    every number, group in result.groups { group.name == saved.groups[number].name }
  }

  first = saved.groups.first() else fail :no_groups
  var plan = Plan.of_one_group(Study.empty(saved.conditions), first.name, first.quota)
  for group in saved.groups[1..] { plan.push_group(group.name, group.quota) }
  plan
}

fn saved_member(member: Member) -> SavedMember {
  Participant { id, status, set, place, reason, .. } = member.participant
  SavedMember { id, group: member.group, status, set, place, reason }
}

fn without_group(member: SavedMember) -> SavedParticipant {
  SavedMember { id, status, set, place, reason, .. } = member
  SavedParticipant { id, status, set, place, reason }
}

// Returns the number of each person's group, and each group's people. Returns none if someone is
// listed twice, or in a group that the plan doesn't have.
fn Plan.sort_into_groups(
  self,
  members: [SavedMember],
) -> (Map<Text, Size>, List<List<SavedParticipant>>)? {
  claim (result is not none) == can_be_sorted(members, @groups)
  claim if result is some((enrolled, people)) {
    numbers_members(enrolled.entry_list(), members, @groups)
      and people.size == @groups.size
      and people.sum(list => list.size) == members.size
      and every number, list in people {
        list == people_in(members, @groups[number].name)
          and list.map(person => person.id) == ids_in(enrolled.entry_list(), number)
      }
  }

  var enrolled = Map<Text, Size>(), people = List.filled(@groups.size, List<SavedParticipant>())
  for done, member in members {
    invariant numbers_members(enrolled.entry_list(), members[..done], @groups)
    invariant people.size == @groups.size and people.sum(list => list.size) == done
    invariant every at, list in people { list == people_in(members[..done], @groups[at].name) }
    invariant every at, list in people {
      list.map(person => person.id) == ids_in(enrolled.entry_list(), at)
    }

    number = try @number_of(member.group)
    if enrolled.has(member.id) { return none }
    enrolled[member.id] = number
    people[number].push(without_group(member))
  }

  (enrolled, people)
}

fn load_group(conditions: [Text], saved: SavedGroup, participants: [SavedParticipant]) -> Group? {
  claim if result is some(loaded) { is_loaded_from(loaded, conditions, saved, participants) }
  claim every group: Group {
    if is_saved_group(conditions, saved, participants, group) {
      result is some(loaded) and is_copy_of_group(loaded, group)
    }
  }

  study = try Study.from_stand_in(SavedStudy { conditions, sets: saved.sets, participants })
  quota = checked_quota(saved.quota, study) catch _ { return none }
  Group { name: saved.name, quota, study }
}

pub spec fn is_saved_plan(saved: SavedPlan, plan: Plan) -> Bool {
  saved.conditions == plan.conditions
    and saved.groups.size == plan.groups.size
    and (every number, group in plan.groups { is_saved_heading(saved.groups[number], group) })
    and numbers_members(plan.enrolled.entry_list(), saved.participants, plan.groups)
    and every at, entry in plan.enrolled.entry_list() {
      is_saved_person(without_group(saved.participants[at]), plan.groups[entry.value].study)
    }
}
