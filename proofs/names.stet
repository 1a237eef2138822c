part of names

spec fn first_of_each(keys: [Text]) -> [Text] {
  claim every key: Text { result.has(key) == keys.has(key) }

  last = keys.last() else return []
  earlier = first_of_each(keys[..keys.size - 1])
  if earlier.has(last) { earlier } else { earlier + [last] }
}

pub spec fn is_copy(one: GroupNames, other: GroupNames) -> Bool {
  one == other
    and identical(one.numbers.entry_list(), other.numbers.entry_list())
    and identical(one.visible_keys.items(), other.visible_keys.items())
}

// The index follows from the names.
pub proof fn names_decide(one: GroupNames, other: GroupNames, names: [Text]) {
  require one.indexes(names), other.indexes(names)

  claim is_copy(one, other)
}

pub proof fn new_rule_goes_name_by_name(names: [Text], at: Int) {
  require 0 < at < names.size, all_meet_new_rule(names[..at])

  claim if meets_new_rule(names[at], names[..at]) {
    all_meet_new_rule(names[..at + 1])
  } else {
    not all_meet_new_rule(names)
  }
}
