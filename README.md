# counterbalance

This Stet package gives the participants of a study randomized orders of conditions, so that
position and the preceding condition are both balanced.

Tasters judge a sample differently when it comes first, or follows something bitter. A *set* of
orders built from a Williams square cancels both effects: each condition fills each position equally
often, and directly follows each other condition equally often. Each order has a *place* in its set.
The package hands out those places as people enroll, reissues the ones that dropouts and exclusions
leave, and reports how far you are from balance. A [plan](#recruiting-to-a-plan) does that for each
of several groups, up to their quotas. Read the [limits](#limits) before you run a real study.

## Running a study

Add the package to your program with `stet add PATH/TO/THIS/FOLDER lab/counterbalance`. The program
below enrolls four tasters, loses one, saves the study and then replaces him. To try it, run
`stet run demo/main.stet` in this folder.

```stet
import lab/counterbalance { Study }
import json
import random

fn welcome(edit study: Study, name: Str, edit rng: random.Rng) {
  taster = study.enroll(name, limit => rng.below(limit))
  Console.print("{name} tastes {taster.order.join(", ")}")
}

// `json.decode` would skip a field that it doesn't know, and the next save would erase it.
fn load(saved: Str) -> Study { json.decode_saved<Study>(saved) }

fn main() {
  // The seed makes every run the same. A real study can pass `limit => Random.below(limit)`.
  var rng = random.new(2027)
  var study = Study(["cola", "tonic", "water", "juice"])
  for name in ["Ann", "Bo", "Cy", "Di"] { welcome(edit study, name, edit rng) }
  for name in ["Ann", "Cy", "Di"] { study.complete(name) }
  study.abandon("Bo")
  Console.print("Bo leaves.\n\n{study.report()}\n")

  // Overnight, this text could be kept in a file or a database.
  saved = json.encode(study)

  var resumed = load(saved)
  welcome(edit resumed, "Ed", edit rng)
  resumed.complete("Ed")
  Console.print("\n{resumed.report()}")
}
```

It prints exactly this:

```text
Ann tastes juice, tonic, water, cola
Bo tastes water, juice, cola, tonic
Cy tastes tonic, cola, juice, water
Di tastes cola, water, tonic, juice
Bo leaves.

3 completed, 0 active, 1 abandoned

Position  1  2  3  4
cola      1  1  0  1
tonic     1  1  1  0
water     0  1  1  1
juice     1  0  1  1

Followed by  cola  tonic  water  juice
cola            0      0      1      1
tonic           1      0      1      1
water           1      1      0      0
juice           0      1      1      0

Not balanced. 1 more completion would restore balance:
  water, juice, cola, tonic
Finishing every opened set takes 1 more.

Ed tastes water, juice, cola, tonic

4 completed, 0 active, 1 abandoned

Position  1  2  3  4
cola      1  1  1  1
tonic     1  1  1  1
water     1  1  1  1
juice     1  1  1  1

Followed by  cola  tonic  water  juice
cola            0      1      1      1
tonic           1      0      1      1
water           1      1      0      1
juice           1      1      1      0

Balanced.
```

| Call | What it does |
|-|-|
| `Study(conditions)` | Starts a study of one condition or more. It refuses a blank name and a repeated name. |
| `enroll(id, random_below)` | Gives a newcomer an order, and returns the `Participant`, who is then active. An id is any text, and one that has ever enrolled is refused. |
| `complete(id)`, `abandon(id)` | Record that an active participant finished, or dropped out. Only an exclusion takes back a completion. |
| `exclude(id, reason)` | Discards the result of someone who finished, and frees their place as dropping out does. They stay listed. It refuses anyone else, and a blank reason. |
| `reinstate(id)` | Takes back a dropout or an exclusion, and returns the `Participant`. See [Correcting a mistake](#correcting-a-mistake). |
| `participant(id)`, `participants()` | Return one participant or all, each with `id`, `status`, `set`, `place` and `order`, and a `reason` if they were excluded. |
| `set_size()` | Returns how many orders a set has, which is n for n conditions, or 2n if n is odd and above 1. |
| `conditions`, `sets` | Hold the names, and the orders of each set that has been opened. |
| `completed_set(set)` | Returns those who finished a set, or none while one of its orders is unfinished. An exclusion makes an order unfinished again. |
| `report()` | Returns a `Report`, which prints as above. |
| `json.encode(study)`, `json.decode_saved<Study>(text)` | Save a study and load it. A field that this version doesn't know is refused, where `json.decode` would drop it. |

Sets, places and positions count from 0, except in the printed report. A refused call fails with a
`Problem`.

### Reading a report

A report's tables count only those who finished and weren't excluded. If anyone was excluded, its
first line ends like `, 1 excluded`. Conditions are numbered as you listed them.

- `position_counts[c][p]` is how many had condition c in position p, and `neighbor_counts[a][b]` is
  how many had b directly after a. `is_balanced` says whether both are even.
- `completions_to_balance()` is 0 if they are. Otherwise it's the fewest completions that would make
  whole sets of the finished orders, and `needed_orders` lists them. It takes just those, since
  finishing some other order tips the counts again.
- `under_way[i]` says whether an active person has `needed_orders[i]`, whose line then ends with
  `(under way)`. If an order is listed several times, each such person marks one, earliest first.
- `completions_to_finish` is how many orders of the opened sets are unfinished.

### How many to recruit

**Enroll `study.report().to_enroll()` people,** and replace anyone who drops out or is excluded.
That opens no set. Once they and everyone active finish, every opened set is completed and the study
is balanced. For a larger study, enroll a further multiple of `set_size()`.

That number is `completions_to_finish` less `active`. While anyone is active, a printed report ends
like `Finishing every opened set takes 4 more: 2 under way, 2 to enroll.` That line counts everyone
active, whether their order is listed or not.

If nobody is active and you only want balance, `completions_to_balance()` people are enough, and may
be fewer. Whether they enroll together or one after another, they get exactly the `needed_orders`.
The study is balanced once they finish, though its sets may still have gaps.

### Correcting a mistake

If a dropout turns up late, or an attention check was scored wrongly, call `reinstate(id)`. A
dropout is active again, and someone who was excluded counts as completed again, with no reason.
They keep their order, their group and their position in the list of people, and no trace is kept of
the mistake. They can then finish, drop out or be excluded as usual, which is how to change a
reason.

| Refusal | When |
|-|-|
| `:not_enrolled(id)` | The id is unknown. |
| `:already_active(id)` | They're active. |
| `:already_completed(id)` | They count as completed. |
| `:place_taken(id, holder)` | `holder` has their place now, and is active or completed. If `holder` drops out or is excluded, the place is free again. |

## Recruiting to a plan

A plan has one or more *groups*, such as sites. Each has a *quota* of usable results, and is
balanced by itself, with its own sets. This program, which is demo/two_sites.stet, wants two results
from each of two sites:

```stet
import lab/counterbalance { Plan }
import json
import random

fn welcome(edit plan: Plan, name: Str, site: Str, edit rng: random.Rng) {
  taster = plan.enroll(name, site, limit => rng.below(limit)) catch :group_is_waiting(_) {
    Console.print("{name} is asked to come back later.")
    return
  }

  Console.print("{name} tastes {taster.order.join(", ")}")
}

fn main() {
  var rng = random.new(2027)
  var plan = Plan(["cola", "tonic"], [("north", 2), ("south", 2)])
  for name in ["Ann", "Bo", "Cy"] { welcome(edit plan, name, "north", edit rng) }
  for name in ["Di", "Ed"] { welcome(edit plan, name, "south", edit rng) }
  for name in ["Ann", "Bo", "Di"] { plan.complete(name) }
  plan.exclude("Bo", "failed attention check")
  plan.abandon("Ed")

  // Overnight, this text could be kept in a file or a database.
  saved = json.encode(plan)

  var resumed = json.decode_saved<Plan>(saved)
  welcome(edit resumed, "Cy", "north", edit rng)
  welcome(edit resumed, "Flo", "south", edit rng)
  for name in ["Cy", "Flo"] { resumed.complete(name) }
  Console.print("\n{resumed.report()}")
}
```

It prints exactly this:

```text
Ann tastes tonic, cola
Bo tastes cola, tonic
Cy is asked to come back later.
Di tastes cola, tonic
Ed tastes tonic, cola
Cy tastes cola, tonic
Flo tastes tonic, cola

north: done, 2 of 2 completed, 0 to recruit

2 completed, 0 active, 0 abandoned, 1 excluded

Position  1  2
cola      1  1
tonic     1  1

Followed by  cola  tonic
cola            0      1
tonic           1      0

Balanced.

south: done, 2 of 2 completed, 0 to recruit

2 completed, 0 active, 1 abandoned

Position  1  2
cola      1  1
tonic     1  1

Followed by  cola  tonic
cola            0      1
tonic           1      0

Balanced.

In all: 4 of 4 completed, 0 to recruit
```

| Call | What it does |
|-|-|
| `Plan(conditions, groups)` | Starts a plan. Each group is `(name, quota)`, and there has to be at least one. |
| `Plan.from_study(study, name, quota)` | Starts a plan whose first group is a study that's under way. Go on with the plan, since it doesn't see later changes to `study`. |
| `add_group(name, quota)`, `set_quota(name, quota)` | Add a group, or change one's quota. |
| `enroll(id, group, random_below)` | Gives a newcomer an order in that group, and returns the `Participant`. |
| `complete(id)`, `abandon(id)`, `exclude(id, reason)`, `reinstate(id)` | Do what a study's do. An id enrolls once in the whole plan, so they need no group. |
| `member(id)`, `members()` | Return one person, or all as they enrolled. Each has its `group`'s name and the `participant`. |
| `group(name)`, `groups` | Give one group, or all as they were added. Each has `name`, `quota`, `state()`, `to_recruit()`, `report()` and a `study` that you can read, as in `study.sets` or `study.completed_set(0)`. |
| `conditions`, `set_size()` | Give what a study's do. |
| `report()` | Returns a `PlanReport`. Each of its `groups` has `name`, `quota`, `state`, `to_recruit` and that group's own `report`. It also has the totals `quota`, `active`, `completed`, `abandoned`, `excluded` and `to_recruit`, and `is_done`. |
| `json.encode(plan)`, `json.decode_saved<Plan>(text)` | Save a plan and load it. To go on from a saved study, load it as a `Study` and call `from_study`. |

**A quota** is a positive multiple of `set_size()`, at most a billion. Any other is refused with
`:bad_quota(quota, set_size)`. One that doesn't cover the sets that its group has opened is refused
with `:quota_too_low`.

**A group's `to_recruit()`** is its quota, less those who are active or completed.

| State | When | A newcomer |
|-|-|-|
| `:open` | There's someone to recruit. | Gets an order. |
| `:waiting` | It's full, and someone is still active. | Is refused with `:group_is_waiting`. A place may soon be free. |
| `:done` | As many are completed as its quota. | Is refused with `:group_is_done`, until an exclusion or a higher quota opens it again. |

Before those, `enroll` refuses with `:unknown_group`, and then with `:already_enrolled`.

## Details

**A newcomer** gets the earliest free place, by set and then by place, whose order is *short*. Sets
that have the same orders are pooled, and an order is short if fewer people in its pool hold it than
hold some other. Those who are active hold an order, and so do those who finished, unless they were
excluded. If no order is short, the newcomer gets the earliest free place, and if no place is free,
a set is opened. A report pools sets in the same way, so AB from one set and BA from the next
balance each other.

**Random numbers** come from you. `random_below(limit)` has to return a number that's at least 0 and
below `limit`, and it's called only when a set is opened. Pass `limit => Random.below(limit)` for
orders that nobody can predict, or use a seeded generator, as the examples do, for ones that you can
reproduce. If your closure fails, so does `enroll`.

**Names** of conditions and groups are kept exactly as they were written, and a group is looked up
that way. Two names are repeats if they differ only in case, in the space around them or in how an
accent was typed. In deciding whether a new name is blank or a repeat, the invisible characters that
pasted lists carry are left out: U+00AD, U+061C, U+200B, U+200E, U+200F, U+2060 and U+FEFF. A study
or a plan that was saved with names that would now be refused still loads, and can be carried on.

**Right-to-left names** keep their places in a printed report, so orders and columns read from left
to right. A condition's or group's name that has a letter or digit of such a script is printed
between U+2068 and U+2069, outside any quotes. Those marks take no width, and appear nowhere else.

## Limits

- **A mistake has to be corrected before anyone else enrolls,** since a newcomer may be given the
  freed place. While someone else holds it, reinstating is refused, even if the group has room or
  the same order is free elsewhere.
- **An enrollment can't be taken back,** so check the id and the group first. Someone who's put in
  the wrong group can be marked as a dropout, but can never join the right one. A set that was
  opened for them stays open, and the quota has to cover it.
- **A group can't be renamed or removed.**
- **Ids are compared exactly.** "ann", "Ann" and "ann " are three people, so someone whose id is
  typed in two ways can see every condition twice.
- **A report can ask for more people than balance takes.** With four conditions or more, parts of
  different sets can balance each other. A report notices that once it has happened, but doesn't
  foresee it, so it may ask for 13 where 1 would do.
- **A saved study doesn't include your generator.** Starting from the same seed in each run would
  repeat the same sets, so save `rng` with the study, which `json.encode` can do.
- **A tool that rounds long numbers changes a saved generator,** as JavaScript's `JSON.parse` does.
  It still loads, but gives other orders from then on.
- **Loading doesn't notice every edit.** One that keeps the rules, such as deleting the last person,
  can load, and that person can then enroll again.
- **A saved file has to list its people in the order that they enrolled.** If you sort them, say by
  id, it may be refused.
- **Ignoring case refuses some real lists, and misses some repeats.** The genotypes AA, Aa and aa
  have to be renamed, while the Turkish "IŞIK" and "Işık" count as two names.
- **Some names that look alike count as two,** such as a Latin and a Cyrillic "a", or "ab" with and
  without U+200C.
- **A name whose only right-to-left characters are punctuation or symbols isn't isolated** by U+2068
  and U+2069, so a screen can still reverse its row.
- **A name that ends in "(under way)" isn't quoted,** so a printed order that ends with it looks
  marked. The report's `under_way` is right either way.

## What's proved

These rules hold for any number of conditions, any random numbers and any sequence of calls, as long
as memory lasts. Someone who's excluded doesn't count as having finished, and a person is known only
by their id. The claims are on the calls themselves and in [proved.stet](proved.stet), and
`stet prove --thorough` proves them.

**Orders**

- In every completed set, each condition fills each position equally often, and directly follows
  each other condition equally often. A set counts as completed just when each of its orders has
  been finished.
- Nobody sees a condition twice: an order has each condition once, and an id can't enroll again.
  A study accepts any new id, if the random numbers are in range.
- A newcomer gets the earliest free place whose order is short, or the earliest free place if no
  order is short.
- A set is opened just when no place is free, so every order that a dropout or an exclusion freed is
  reissued first. Freed places also go before one that nobody has had, unless its order is short.
- No two participants who are active or completed have the same place in a set. Enrolling,
  finishing, dropping out, being excluded or being reinstated changes nobody else's order or status,
  and a refused call changes nothing. `participants()` lists everyone once, in the order that they
  enrolled.
- An exclusion is accepted just for someone who finished, with a reason that isn't blank. They keep
  their order and the reason as written, and can't enroll, finish or drop out while excluded.
- No random number is asked for while an opened set has a free order, or for an id that's refused.
- The shuffle is fair: each arrangement comes from exactly one sequence of numbers. That a new set
  shuffles both its conditions and its orders, with your numbers, is only tested.

**Reinstating,** in a study or a plan

- It's accepted just for someone who dropped out or was excluded, and whose place nobody holds. They
  become active or completed again, with no reason, and are returned as they now are.
- They have the very order that they were first given, at the same set and place, and keep their
  group and their position in the list.
- Straight after a dropout or an exclusion it's always accepted, and leaves everything as it was
  before the mistake.

**Reports**

- `position_counts`, `neighbor_counts`, `is_balanced`, `active`, `completed`, `abandoned` and
  `excluded` are exact.
- `completions_to_finish` is the number of unfinished orders in the opened sets, and finishing them
  restores balance. Each completion takes one off it, and at 0 the study is balanced.
- `to_enroll()` is that number less `active`. While it's above 0, a newcomer takes one off it, and
  no set is opened. A completion leaves it as it was.
- Finishing just the `needed_orders` restores balance. No order is listed more often than it's
  unfinished, and the list is empty just when the study is balanced. `completions_to_balance()` is
  its length. A shorter list may do, and that recruits get these orders is only tested.
- `under_way` marks an order just as often as active people have it, up to the times that it's
  listed, earliest first. Printing the marks and the numbers is only tested.

**Plans**

- A group never has more people active or completed than its quota. One that's done is balanced.
- A group's number to recruit and its state are exact, in a report too. A plan's report has each
  group's own report, and its totals are their sums.
- Nobody gets a second order, in any group. `members()` lists everyone once, as they enrolled.
- Each group keeps the rules above for which place goes next and when a set is opened. Enrolling,
  finishing, dropping out, excluding, reinstating or changing a quota changes no other group.
- A newcomer is refused for an unknown group, then for a used id, and then for a group that's
  waiting or done, each with its own `Problem`. Those refusals ask for no random number. Otherwise
  only the random numbers can keep them out. For a plan, it's only tested that numbers in range
  never do.
- A quota is accepted just when it's a positive multiple of `set_size()`, at most a billion, and
  covers its group's opened sets.
- A new group is accepted just when its quota is, and its name is neither blank nor repeated. A
  study becomes a group unchanged.
- A call that's refused changes nothing.

**Saving**

- Every study that `json.encode` saves is read back unchanged, with its participants in the same
  sequence, by `json.decode_saved`, `json.decode` and `json.try_decode`. So loading never changes
  which place goes next. A new set's orders depend on your random numbers, which aren't saved.
- A study that loads has the sets and the participants that were read, and keeps the rules above,
  except that names may differ only by invisible characters, or have nothing else. So may a plan's.
- Every plan that `json.encode` saves is read back unchanged by `json.decode_saved` and
  `json.try_decode`, reasons included. A plan that loads keeps the rules above.

**Conditions**

- A new list of conditions is accepted just when it isn't empty, and no name is blank or repeated.

**Panics**

- In the package's own code, no index is out of range, nothing is divided by zero, and no arithmetic
  overflows, apart from three counters that go up by one and would have to reach 2^63.

The proofs take the claims of Stet's own libraries as given.

## What's checked at run time

- Each random number is checked to be in range.
- A saved study is checked as it's loaded, and is refused if a set is unbalanced or two people hold
  one place. Each group of a saved plan is checked in that way, and so are its names, its quotas and
  that no id is listed twice.
- In a `Report` that you build or edit yourself, each table has to have a row for each condition,
  and the line that breaks that panics. Nothing else about such a report is checked.
- The three counters are checked for overflow, and there are two calls of `panic` that only a bug
  could reach.

## What's only tested

`stet test --thorough --scripts` tests the following, which isn't proved.

- With nobody active, recruits get exactly the `needed_orders`. That's tried on drawn studies of up
  to seven conditions, and for every choice of dropouts in small studies of two to four.
- `needed_orders` is the fewest that make whole sets. That's compared with a plain model, for up to
  nine conditions. A full search of four sets of 2 conditions, two of 3 and two of 4 finds that no
  fewer completions would do at all, though that can be false in a larger study of 4 or more.
- Each place in a set gets every order equally often. That's tried over every draw for 1 to 4
  conditions, and over every shuffle of the conditions for 5 to 7.
- The right names count as blank or as repeats, and the right reasons as blank. The proofs leave
  that to `unicode.name_key`, and to the code that leaves out the seven invisible characters.
- What an earlier version saved still loads, look-alike names included.
- The right names are printed between U+2068 and U+2069, for every character of Unicode, and the
  marks move nothing else. How a screen shows them is up to its support for Unicode's rules.
- A group's recruits get its `needed_orders`, and a plan agrees with separate studies that are given
  the same random numbers.
- Reports print as shown, and the two programs above print just what this page says.
- A refused file's message names the rules, and a refused call gives the right `Problem`. For a
  plan's `enroll` and a study's `reinstate`, the kind of `Problem` is proved, but not what it holds,
  such as the holder that `:place_taken` names.
- Large studies are quick. test/large.stet enrolls 100,000 people with 12 conditions, replaces a
  fifth of them, and reports, saves and loads, in about a second. Taking back a dropout and an
  exclusion for each of them takes about 0.3 s. test/large_plan.stet does the like for plans, where
  enrolling and finishing 100,000 people takes about 0.15 s in 1 group, in 1,000 or in 50,000.
