part of counterbalance

// A quota is whole sets, so a group that's open but has no free place has room for another set.
proof fn open_group_has_room(group: Group) {
  study = group.study
  claim if study.is_full() and study.roster.active + study.roster.completed < group.quota {
    (study.sets.size + 1) * study.set_size() <= group.quota
  }

  roster_counts_people(study)
}

spec fn is_saved_heading(saved: SavedGroup, group: Group) -> Bool {
  saved.name == group.name and saved.quota == group.quota and saved.sets == group.study.sets
}

spec fn is_saved_person(person: SavedParticipant, study: Study) -> Bool {
  study.roster.entries.get(person.id) is some(entry)
    and person.status == entry.status
    and person.reason == entry.reason
    and person.place < study.set_size()
    and person.set * study.set_size() + person.place == entry.slot
}

spec fn is_saved_group(
  conditions: [Text],
  saved: SavedGroup,
  people: [SavedParticipant],
  group: Group,
) -> Bool {
  conditions == group.study.conditions
    and is_saved_heading(saved, group)
    and people.map(person => person.id) == group.study.ids()
    and every person in people { is_saved_person(person, group.study) }
}

spec fn is_loaded_from(
  group: Group,
  conditions: [Text],
  saved: SavedGroup,
  people: [SavedParticipant],
) -> Bool {
  group.name == saved.name
    and group.study.conditions == conditions
    and group.study.roster.entries.size == people.size
    and group.study.ids() == people.map(person => person.id)
}

spec fn is_copy_of_group(loaded: Group, group: Group) -> Bool {
  loaded.name == group.name
    and loaded.quota == group.quota
    and json.is_copy(loaded.study, group.study)
}

// `enrolled` has each of these members in turn, with the number of their group.
spec fn numbers_members(
  enrolled: [MapEntry<Text, Size>],
  members: [SavedMember],
  group_names: [Text],
) -> Bool {
  enrolled.size == members.size and every at, entry in enrolled {
    entry.key == members[at].id
      and entry.value < group_names.size
      and group_names[entry.value] == members[at].group
  }
}

spec fn people_in(members: [SavedMember], name: Text) -> [SavedParticipant] {
  members.filter(member => member.group == name).map(member => without_group(member))
}

spec fn can_be_sorted(members: [SavedMember], group_names: [Text]) -> Bool {
  members.all_distinct(member => member.id)
    and every member in members { group_names.has(member.group) }
}

proof fn saved_groups_keep_their_names(saved: SavedPlan, plan: Plan) {
  require is_saved_plan(saved, plan)

  group_names = saved.groups.map(group => group.name)
  claim group_names == plan.groups.map(group => group.name)
  claim all_meet_saved_rule(group_names)
}

proof fn saved_people_can_be_sorted(saved: SavedPlan, plan: Plan) {
  require is_saved_plan(saved, plan)

  group_names = saved.groups.map(group => group.name)
  claim can_be_sorted(saved.participants, group_names)

  prove every at, entry in plan.enrolled.entry_list() {
    group_names[entry.value] == saved.participants[at].group
  }
}

proof fn each_group_is_saved(
  saved: SavedPlan,
  plan: Plan,
  number: Int,
  people: [SavedParticipant],
) {
  require is_saved_plan(saved, plan), 0 <= number < saved.groups.size
  require people == people_in(saved.participants, saved.groups[number].name)

  claim is_saved_group(saved.conditions, saved.groups[number], people, plan.groups[number])

  name = plan.groups[number].name
  enrolled = plan.enrolled.entry_list()
  prove every other, group in plan.groups { (group.name == name) == (other == number) }
  names_pick_the_same_ids(saved.participants, enrolled, name, number)
  prove every member in saved.participants {
    member.group != name or is_saved_person(without_group(member), plan.groups[number].study)
  }
}

proof fn names_pick_the_same_ids(
  members: [SavedMember],
  enrolled: [MapEntry<Text, Size>],
  name: Text,
  number: Int,
) {
  require members.size == enrolled.size,
    every at, entry in enrolled {
      entry.key == members[at].id and (entry.value == number) == (members[at].group == name)
    }

  claim people_in(members, name).map(person => person.id) == ids_in(enrolled, number)

  last = members.size - 1
  if last >= 0 {
    names_pick_the_same_ids(members[..last], enrolled[..last], name, number)
  }
}

// If each group lists the ids that have its number, then each person is in just their own group.
proof fn lists_decide_membership(enrolled: Map<Text, Size>, groups: [Group]) {
  require every entry in enrolled.entry_list() { entry.value < groups.size }
  require every number, group in groups {
    ids_in(enrolled.entry_list(), number) == group.study.ids()
  }

  claim every id, number in enrolled {
    number < groups.size and groups[number].study.roster.entries.has(id)
  } by {
    prove ids_in(enrolled.entry_list(), number).has(id)
  }

  claim every number, group in groups {
    every id, _ in group.study.roster.entries { enrolled.get(id) == number }
  } by {
    prove ids_in(enrolled.entry_list(), number).has(id)
  }
}

spec fn is_small(summary: GroupReport, group: Group) -> Bool {
  max(summary.report.active, max(summary.report.completed, summary.to_recruit)) <= max_quota
    and max(summary.report.abandoned, summary.report.excluded) <= group.study.roster.entries.size
}

// A Map has room for under 2^32 entries, which limits both the groups and the people.
proof fn totals_are_small(plan: Plan, reports: [GroupReport]) {
  require reports.size == plan.groups.size,
    every number, summary in reports { is_small(summary, plan.groups[number]) }

  claim reports.size < 1 << 32
  claim reports.sum(group => group.report.active) <= max_quota * reports.size
  claim reports.sum(group => group.report.completed) <= max_quota * reports.size
  claim reports.sum(group => group.to_recruit) <= max_quota * reports.size
  claim reports.sum(group => group.report.abandoned) <= plan.enrolled.size
  claim reports.sum(group => group.report.excluded) <= plan.enrolled.size
}

proof fn one_more_id(
  before: [MapEntry<Text, Size>],
  after: [MapEntry<Text, Size>],
  id: Text,
  number: Size,
  other: Int,
) {
  require after == before + [MapEntry { key: id, value: number }]

  claim if other == number {
    ids_in(after, other) == ids_in(before, other) + [id]
  } else {
    ids_in(after, other) == ids_in(before, other)
  }
}

// Only the study of this person's group differs, and it does so by this rule.
internal spec fn only_their_study_changes(
  before: Plan,
  after: Plan,
  id: Text,
  rule: fn(Study, Study) -> Bool,
) -> Bool {
  before.enrolled.get(id) is some(number)
    and after.conditions == before.conditions
    and identical(after.name_index, before.name_index)
    and identical(after.enrolled, before.enrolled)
    and after.groups.size == before.groups.size
    and after.groups[number].name == before.groups[number].name
    and after.groups[number].quota == before.groups[number].quota
    and rule(before.groups[number].study, after.groups[number].study)
    and every other, group in before.groups {
      other == number or identical(after.groups[other], group)
    }
}

internal proof fn reinstating_undoes_in_a_plan(
  before: Plan,
  mistaken: Plan,
  after: Plan,
  id: Text,
  succeeded: Bool,
) {
  require only_their_study_changes(before, mistaken, id, (was, now) => is_mistake(was, now, id))
  require only_their_study_changes(
    mistaken,
    after,
    id,
    (was, now) => reinstates_only(was, now, id, succeeded),
  )

  claim succeeded and json.is_copy(after, before)

  number = before.enrolled.get(id) else return
  reinstating_undoes(
    before.groups[number].study,
    mistaken.groups[number].study,
    after.groups[number].study,
    id,
    succeeded,
  )
  prove every other, group in after.groups { is_copy_of_group(group, before.groups[other]) } by {
    cases other == number
  }
}
