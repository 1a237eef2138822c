// A plan has groups, each of which is a study that stops at its quota.

import counterbalance { Plan }

const abc: List<Text> = ["A", "B", "C"]

test "a quota is a positive multiple of the set size, up to a billion" {
  plan = Plan(abc, [("north", 6), ("south", 12), ("east", 999_999_996)])
  expect plan.set_size() == 6 and plan.groups.map(group => group.quota) == [6, 12, 999_999_996]
  expect Plan(["A", "B"], [("north", 1_000_000_000)]).groups[0].quota == 1_000_000_000
}

test "the refusal of any other quota gives the set size" {
  quota = each(0, -6, 3, 8, 1_000_000_002, Int.min_value(), Int.max_value())
  expect Plan(abc, [("north", quota)]) fails :bad_quota(quota, 6)
  expect Plan(abc, [("north", 6), ("south", quota)]) fails :bad_quota(quota, 6)
}

expect Plan(abc, []) fails :no_groups
expect Plan(abc, [(" ", 6)]) fails :blank_group
expect Plan(abc, [("north", 6), ("", 5)]) fails :blank_group
expect Plan(abc, [("North", 6), ("north ", 6)]) fails :repeated_group("north ")

expect Plan(abc, [("Café", 6), ("east", 6), ("cafe\u{301}", 5)]) fails :repeated_group(
  "cafe\u{301}"
)

expect Plan(["A", "a"], [("north", 2)]) fails :repeated_condition("a")

test "a group is looked up exactly as it was written" {
  plan = Plan(abc, [("north", 6), (" South", 12)])
  expect plan.group("north")?.quota == 6 and plan.group(" South")?.quota == 12
  expect plan.group(each("North", "South", " south", "", "east")) is none
}

test "a group can be added later, and one that's refused leaves no trace" {
  var plan = Plan(abc, [("north", 6)])
  expect plan.add_group("NORTH", 6) fails :repeated_group("NORTH")
  expect plan.add_group("\t", 6) fails :blank_group
  expect plan.add_group("east", 4) fails :bad_quota(4, 6)
  expect plan == Plan(abc, [("north", 6)])
  plan.add_group("east", 12)
  expect plan == Plan(abc, [("north", 6), ("east", 12)])
}
