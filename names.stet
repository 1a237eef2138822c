// The two rules for the names of conditions and of groups. Each refuses a name whose key is empty,
// as blank, and one whose key an earlier name has, as a repeat.
//
// - The saved rule goes by `unicode.name_key`. Every name of a study or a plan meets it, and it's
//   all that loading asks, so that what earlier versions saved still loads.
// - The new rule is for a name that a caller gives. It goes by `visible_key`, and then asks for the
//   saved rule too. The first part doesn't imply the second, since leaving out a character can
//   change which letter an accent belongs to.

part proofs/names

import unicode
import ./balance { has_no_repeats }
import ./problem { Problem }

pub fn check_new_conditions(conditions: [Text]) fails Problem {
  claim succeeds == all_meet_new_rule(conditions)
  claim if succeeds { conditions.size > 0 and has_no_repeats(conditions) }

  check_keys(conditions, name => visible_key(name))
  check_saved_conditions(conditions)
}

pub fn check_saved_conditions(conditions: [Text]) fails Problem {
  claim succeeds == all_meet_saved_rule(conditions)
  claim if succeeds { conditions.size > 0 and has_no_repeats(conditions) }

  check_keys(conditions, name => unicode.name_key(name))
}

fn check_keys(conditions: [Text], key_of: pure fn(Str) -> Text) fails Problem {
  claim succeeds == are_told_apart(conditions, name => key_of(name))
  claim if succeeds { conditions.size > 0 and has_no_repeats(conditions) }

  if conditions.is_empty() { fail :no_conditions }
  var keys = Set<Text>()
  for at, name in conditions {
    invariant every earlier in conditions[..at] { keys.has(key_of(earlier)) }
    invariant every seen in keys {
      any earlier in 0..at { key_of(conditions[earlier]) == seen }
    }

    invariant at == 0 or are_told_apart(conditions[..at], earlier => key_of(earlier))

    key = key_of(name)
    if key.is_empty() { fail :blank_condition }
    if not keys.add(key) { fail :repeated_condition(name) }
  }
}

// Indexes the names of a plan's groups, so that neither a repeat nor a group takes a search.
pub type GroupNames {
  // Each group's number, by the `unicode.name_key` of its name.
  numbers: Map<Text, Size>,
  // Groups that an earlier version saved can share one of these.
  visible_keys: Set<Text>,
}

pub fn GroupNames.new() -> GroupNames {
  claim result.indexes([])

  GroupNames { numbers: Map(), visible_keys: Set() }
}

// Rebuilds the index of a saved plan, whose names have to meet the saved rule.
pub fn GroupNames.restore(names: [Text]) -> GroupNames fails Problem {
  claim succeeds == all_meet_saved_rule(names)
  claim if succeeds { result.indexes(names) }

  if names.is_empty() { fail :no_groups }
  var restored = GroupNames()
  for done, name in names {
    invariant restored.indexes(names[..done])

    restored.check_saved(name)
    restored.add(name)
  }

  restored
}

pub fn GroupNames.check_new(self, name: Str) fails Problem {
  claim every names: List<Text> {
    if @indexes(names) { succeeds == meets_new_rule(name, names) }
  }

  key = visible_key(name)
  if key.is_empty() { fail :blank_group }
  if @visible_keys.has(key) { fail :repeated_group(name) }
  @check_saved(name)
}

fn GroupNames.check_saved(self, name: Str) fails Problem {
  claim every names: List<Text> {
    if @indexes(names) { succeeds == meets_saved_rule(name, names) }
  }

  key = unicode.name_key(name)
  if key.is_empty() { fail :blank_group }
  if @numbers.has(key) { fail :repeated_group(name) }
}

// Gives the next number to a name that has passed either check.
pub fn GroupNames.add(edit self, name: Str) {
  claim every names: List<Text> {
    if (old self).indexes(names) and meets_saved_rule(name, names) { @indexes(names + [name]) }
  }

  @numbers[unicode.name_key(name)] = @numbers.size
  @visible_keys.add(visible_key(name))
}

// The number of the group whose name has the same `unicode.name_key`. It may be written otherwise.
pub fn GroupNames.find_alike(self, name: Str) -> Size? { @numbers.get(unicode.name_key(name)) }

// Leaves out the invisible characters that pasted text carries. The joiners U+200C and U+200D stay,
// since they're part of how some words are spelled.
fn visible_key(name: Str) -> Text {
  var visible = ""
  for char in name.chars {
    if Int(char) is not 0xad | 0x61c | 0x200b | 0x200e | 0x200f | 0x2060 | 0xfeff {
      visible.push_char(char)
    }
  }

  unicode.name_key(visible)
}

pub spec fn all_meet_saved_rule(names: [Text]) -> Bool {
  are_told_apart(names, name => unicode.name_key(name))
}

pub spec fn all_meet_new_rule(names: [Text]) -> Bool {
  all_meet_saved_rule(names) and are_told_apart(names, name => visible_key(name))
}

// There's at least one name, none has an empty key, and no two have the same key.
spec fn are_told_apart(names: [Text], key_of: fn(Text) -> Text) -> Bool {
  names.size > 0 and every at, name in names {
    not key_of(name).is_empty()
      and every earlier in 0..at { key_of(names[earlier]) != key_of(name) }
  }
}

pub spec fn meets_saved_rule(name: Text, earlier: [Text]) -> Bool {
  not unicode.name_key(name).is_empty()
    and every other in earlier { unicode.name_key(other) != unicode.name_key(name) }
}

pub spec fn meets_new_rule(name: Text, earlier: [Text]) -> Bool {
  meets_saved_rule(name, earlier)
    and not visible_key(name).is_empty()
    and every other in earlier { visible_key(other) != visible_key(name) }
}

// The index is that of just these names, in this sequence.
pub spec fn GroupNames.indexes(self, names: [Text]) -> Bool {
  @numbers.size == names.size
    and (every number, entry in @numbers.entry_list() {
      entry.key == unicode.name_key(names[number])
        and entry.value == number
        and not entry.key.is_empty()
    })
    and @visible_keys.keys() == first_of_each(names.map(name => visible_key(name)))
}
