// A plan recruits for several groups, each of which is balanced by itself and stops at its quota.

part of counterbalance

pub data Member { group: Text, participant: Participant }

pub type Plan {
  pub readonly conditions: List<Text>,
  // In the order that they were added. A group's number is its index here.
  pub readonly groups: List<Group>,
  name_index: GroupNames,
  // The number of each person's group, by id, in the order that they enrolled.
  enrolled: Map<Text, Size>,
}
  claim @groups.size > 0 and every group in @groups { group.study.conditions == @conditions }
  claim @name_index.indexes(@groups.map(group => group.name))

  // Each person is in just one group.
  claim every id, number in @enrolled {
    number < @groups.size and @groups[number].study.roster.entries.has(id)
  }

  claim every number, group in @groups {
    every id, _ in group.study.roster.entries { @enrolled.get(id) == number }
  }

  claim @enrolled.size == @groups.sum(group => group.study.roster.entries.size)

  // A group lists its people in the same sequence as the plan does, which loading relies on.
  claim every number, group in @groups {
    ids_in(@enrolled.entry_list(), number) == group.study.ids()
  }

// Starts a plan with nobody in it. Each group is a name and a quota.
pub fn Plan.new(conditions: [Text], groups: [(Text, Int)]) -> Plan fails Problem {
  spec given = groups.map(group => group.0)
  claim succeeds
    == (all_meet_new_rule(conditions) and all_meet_new_rule(given) and every group in groups {
      is_allowed_quota(group.1, williams.set_size(conditions.size))
    })

  claim if succeeds {
    result.conditions == conditions and result.groups.size == groups.size
  }

  claim if succeeds {
    every number, group in result.groups { is_new_group(group, groups[number].0, groups[number].1) }
  }

  study = Study(conditions)
  (first_name, first_quota) = groups.first() else fail :no_groups
  var plan = Plan.from_study(study, first_name, first_quota)
  for done, (name, quota) in groups[1..] {
    invariant plan.conditions == conditions and plan.groups.size == done + 1
    invariant every number, group in plan.groups {
      is_new_group(group, groups[number].0, groups[number].1)
        and is_allowed_quota(group.quota, plan.set_size())
    }

    invariant all_meet_new_rule(given[..done + 1])

    prove plan.groups.map(group => group.name) == given[..done + 1]
    proof names.new_rule_goes_name_by_name(given, done + 1)
    plan.add_group(name, quota)
  }

  plan
}

// Starts a plan whose first group is a study that's under way. The quota has to cover its sets.
pub fn Plan.from_study(take study: Study, name: Str, quota: Int) -> Plan fails Problem {
  claim succeeds == (meets_new_rule(name, []) and is_good_quota(quota, old study))
  claim if succeeds {
    result.groups is [group]
      and group.name == name
      and group.quota == quota
      and identical(group.study, old study)
  }

  var name_index = GroupNames()
  name_index.check_new(name)
  name_index.add(name)
  group = Group { name, quota: checked_quota(quota, study), study }
  enrolled = Map.of(group.study.roster.entries.keys(), id => (id, Size(0)))
  prove enrolled.keys() == group.study.ids()
  prove ids_in(enrolled.entry_list(), 0) == group.study.ids()
  Plan { conditions: group.study.conditions, groups: [group], name_index, enrolled }
}

// Adds a group with nobody in it. Names are checked as those of conditions are.
pub fn Plan.add_group(edit self, name: Str, quota: Int) fails Problem {
  spec earlier = (old @groups).map(group => group.name)
  claim succeeds == (meets_new_rule(name, earlier) and is_allowed_quota(quota, @set_size()))
  claim if fails { identical(self, old self) }
  claim if succeeds {
    @conditions == old @conditions
      and @groups.last() is some(added)
      and is_new_group(added, name, quota)
      and identical(@groups, old @groups + [added])
  }

  @name_index.check_new(name)

  // The conditions may have been loaded, and `Study.new` would hold them to the new rule.
  study = Study.empty(@conditions)
  @groups.push(Group { name, quota: checked_quota(quota, study), study })
  @name_index.add(name)
}

// Raises or lowers a group's quota. It has to cover the sets that the group has opened.
pub fn Plan.set_quota(edit self, group_name: Str, quota: Int) fails Problem {
  claim succeeds
    == ((old self).group(group_name) is some(group) and is_good_quota(quota, group.study))
  claim if fails { identical(self, old self) }
  claim only_this_group_changes(old self, self, group_name)
  claim if succeeds {
    (old self).group(group_name) is some(before)
      and @group(group_name) is some(after)
      and after.quota == quota
      and identical(after.study, before.study)
  }

  edit group = @groups[@number_of(group_name) else fail :unknown_group(group_name)]
  group.quota = checked_quota(quota, group.study)
}

// Gives a newcomer an order in an open group, just as that group's study would. An unknown group is
// refused first, then an id that has enrolled in any group, and then a group that isn't open.
pub fn Plan.enroll<E>(
  edit self,
  id: Str,
  group_name: Str,
  random_below: fn(Int) -> Int fails E,
) -> Participant fails Problem | E {
  claim if fails { identical(self, old self) }

  // Nobody gets a second order, in any group, and a refusal says why.
  claim if (old self).group(group_name) is some(group) {
    if (old self).member(id) is not none {
      fails Problem.already_enrolled(_)
    } else {
      match group.state() {
        :open => fails Problem.bad_random_number(..) or not fails Problem
        :waiting => fails Problem.group_is_waiting(_)
        :done => fails Problem.group_is_done(_)
      }
    }
  } else {
    fails Problem.unknown_group(_)
  }

  claim only_this_group_changes(old self, self, group_name)
  claim if succeeds {
    (old self).group(group_name) is some(before)
      and @group(group_name) is some(after)
      and before.state() == :open
      and is_enrollment(before, after, id, result)
  }

  claim if succeeds {
    @member(id) == Member { group: group_name, participant: result }
  }

  claim every other: Text { other == id or @member(other) == (old self).member(other) }
  claim if succeeds {
    @members() == old @members() + [Member { group: group_name, participant: result }]
  }

  number = @number_of(group_name) else fail Problem.unknown_group(group_name)
  if @enrolled.has(id) { fail Problem.already_enrolled(id) }
  prove not @groups[number].study.roster.entries.has(id)
  newcomer = @groups[number].enroll(id, random_below)
  @enrolled[id] = number
  prove every other, group in @groups {
    ids_in(@enrolled.entry_list(), other) == group.study.ids()
  } by {
    one_more_id((old @enrolled).entry_list(), @enrolled.entry_list(), id, number, other)
    cases other == number
  }

  newcomer
}

// These four do what a study's do, in the person's group.
pub fn Plan.complete(edit self, id: Str) fails Problem {
  claim is_passed_on(
    old self,
    self,
    id,
    succeeds,
    (before, after) => ends_only(before, after, id, :completed, succeeds),
  )

  @groups[@number_for(id)].study.complete(id)
}

pub fn Plan.abandon(edit self, id: Str) fails Problem {
  claim is_passed_on(
    old self,
    self,
    id,
    succeeds,
    (before, after) => ends_only(before, after, id, :abandoned, succeeds),
  )

  @groups[@number_for(id)].study.abandon(id)
}

pub fn Plan.exclude(edit self, id: Str, reason: Str) fails Problem {
  claim is_passed_on(
    old self,
    self,
    id,
    succeeds,
    (before, after) => excludes_only(before, after, id, reason, succeeds),
  )

  @groups[@number_for(id)].study.exclude(id, reason)
}

pub fn Plan.reinstate(edit self, id: Str) -> Participant fails Problem {
  claim is_passed_on(
    old self,
    self,
    id,
    succeeds,
    (before, after) => reinstates_only(before, after, id, succeeds),
  )
  claim if succeeds { @member(id) is some(member) and member.participant == result }

  @groups[@number_for(id)].study.reinstate(id)
}

pub fn Plan.member(self, id: Str) -> Member? { @describe(id, try @enrolled.get(id)) }

// Everyone who ever enrolled in any group, in the order that they did.
pub fn Plan.members(self) -> List<Member> {
  claim every member in result { @member(member.participant.id) == member }
  claim every id: Text {
    if @member(id) is some(member) { result.has(member) }
  }

  claim result.all_distinct(member => member.participant.id)
  claim result.size == @enrolled.size
    and every at, member in result { member.participant.id == @enrolled.entry_list()[at].key }

  @enrolled.map((id, number) => @describe(id, number))
}

// Every quota is a multiple of this.
pub fn Plan.set_size(self) -> Int {
  claim every group in @groups { group.study.set_size() == result }

  williams.set_size(@conditions.size)
}

// Finds a group by its name, exactly as that was written.
pub fn Plan.group(self, name: Str) -> read Group? {
  from self

  claim if result is some(found) { found.name == name }
  claim every group in @groups { group.name != name or identical(result, group) }
  claim result is none or any group in @groups { group.name == name }

  @groups[try @number_of(name)]
}

fn Plan.number_of(self, name: Str) -> Size? {
  claim if result is some(number) { number < @groups.size }
  claim every number, group in @groups { (group.name == name) == (result == number) }

  number = try @name_index.find_alike(name)
  if @groups[number].name == name { number } else { none }
}

// The number of this person's group.
fn Plan.number_for(self, id: Str) -> Size fails Problem {
  claim succeeds == @enrolled.has(id)
  claim if succeeds { @enrolled.get(id) == result and result < @groups.size }

  @enrolled.get(id) else fail :not_enrolled(id)
}

fn Plan.describe(self, id: Str, number: Size) -> Member {
  proved require @enrolled.get(id) == number

  group = @groups[number]
  Member {
    group: group.name,
    participant: group.study.describe(id, group.study.roster.entries[id]),
  }
}

pub spec fn is_new_group(group: Group, name: Text, quota: Int) -> Bool {
  group.name == name and group.quota == quota and group.study.sets.is_empty()
}

// The other groups are as they were, and this one keeps its name and its place among them.
pub spec fn only_this_group_changes(before: Plan, after: Plan, name: Text) -> Bool {
  after.conditions == before.conditions
    and after.groups.size == before.groups.size
    and every number, group in before.groups {
      if group.name == name {
        after.groups[number].name == name
      } else {
        identical(after.groups[number], group)
      }
    }
}

// A call about one person goes to their group's study, which changes by this rule, and nothing else
// changes. It's refused for someone who never enrolled.
pub spec fn is_passed_on(
  before: Plan,
  after: Plan,
  id: Text,
  succeeded: Bool,
  rule: fn(Study, Study) -> Bool,
) -> Bool {
  if before.member(id) is some(member) {
    only_this_group_changes(before, after, member.group)
      and identical(after.enrolled, before.enrolled)
      and (succeeded or identical(after, before))
      and before.group(member.group) is some(was)
      and after.group(member.group) is some(now)
      and now.quota == was.quota
      and rule(was.study, now.study)
  } else {
    not succeeded and identical(after, before)
  }
}

spec fn ids_in(enrolled: [MapEntry<Text, Size>], number: Int) -> [Text] {
  enrolled.filter(entry => entry.value == number).map(entry => entry.key)
}
