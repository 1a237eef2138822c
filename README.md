# counterbalance

A Stet package that gives participants randomized orders of conditions, so that position and the
preceding condition are both balanced.

Tasters judge a sample differently when it comes first, or follows something bitter. A *set* of
orders built from a Williams square cancels both effects: each condition fills each position equally
often, and directly follows each other condition equally often. The package hands out a set's orders
as people enroll, reissues those that dropouts leave, and reports how far you are from balance.

## Start here

Add the package to your program with `stet add PATH/TO/THIS/FOLDER lab/counterbalance`.

```stet
import lab/counterbalance { Study }

fn main() {
  var study = Study(["cola", "tonic", "water", "juice"])
  for name in ["Ann", "Bo", "Cy", "Di"] {
    taster = study.enroll(name, limit => Random.below(limit))
    Console.print("{name} tastes {taster.order.join(", ")}")
  }

  for name in ["Ann", "Cy", "Di"] { study.complete(name) }
  study.abandon("Bo")  // The next to enroll gets Bo's order.
  Console.print("{study.report()}")
}
```

The report looks like this, with counts that depend on the draw:

```text
3 completed, 0 active, 1 abandoned

Position  1  2  3  4
cola      1  1  0  1
tonic     1  1  1  0
water     0  1  1  1
juice     1  0  1  1

Followed by  cola  tonic  water  juice
cola            0      0      1      1
tonic           1      0      1      1
water           1      1      0      0
juice           0      1      1      0

Not balanced. 1 more completion would restore balance:
  water, juice, cola, tonic
Finishing every opened set takes 1 more.
```

[demo/main.stet](demo/main.stet) goes on to save the study, load it and replace Bo. Build it with
`stet build demo/main.stet -o tmp/demo`, and run `tmp/demo`.

## Calls

| Call | What it does |
|-|-|
| `Study(conditions)` | Starts a study. It refuses an empty list, a blank name and a repeated name. |
| `enroll(id, random_below)` | Gives a newcomer an order, and returns the `Participant`. It refuses an id that has ever enrolled. |
| `complete(id)`, `abandon(id)` | Record that an active participant finished, or dropped out. Both are final. |
| `participant(id)`, `participants()` | Return one participant or all, each with `id`, `status`, `set`, `place` and `order`. |
| `set_size()` | The orders in a set: n for an even number n of conditions, and 2n for an odd one above 1. Plan to recruit a multiple of it. |
| `conditions`, `sets` | The names, and the orders of each set that has been opened. |
| `completed_set(set)` | Returns those who finished a set, or none while one of its orders is unfinished. |
| `report()` | Returns a `Report`, which prints as above. |
| `json.encode(study)`, `json.decode_saved<Study>(text)` | Save a study and load it. A field that this version doesn't know is refused, where `json.decode` would drop it. |

Sets, places and positions count from 0, except in the printed report. A refused call fails with a
`Problem`.

**Condition names** are compared with case ignored, so "AA" and "Aa" are repeats. Invisible
characters count, so "cola" with a byte-order mark or a zero-width space is another condition.

**A newcomer** gets the earliest free place, by set and then by place, whose order is *short*. Sets
that have the same orders are pooled, and an order is short if fewer people in its pool hold it than
hold some other. Those who are active and those who finished both hold an order. If no order is
short, the newcomer gets the earliest free place, and if no place is free, a set is opened.

**Random numbers** come from you. `random_below(limit)` has to return a number that's at least 0 and
below `limit`, and it's called only when a set is opened. Pass `limit => Random.below(limit)` for
orders that nobody can predict, or `limit => rng.below(limit)`, with `var rng = random.new(seed)`,
for ones that you can reproduce. If your closure fails, so does `enroll`. A saved study doesn't
include your generator, so save `rng` with it, which `json.encode` can do. Starting from the same
seed in each run would repeat the same sets.

**A report** counts only those who finished. Its `position_counts[c][p]` is how many had condition c
in position p, and `neighbor_counts[a][b]` is how many had b directly after a, where conditions are
numbered as you listed them. It says what's missing in two ways:

- `completions_to_balance()` is 0 if the counts are balanced. Otherwise it's the fewest completions
  that would make whole sets of the finished orders, and `needed_orders` lists them. It takes just
  those, since finishing some other order tips the counts again. It needn't be the true fewest: with
  four conditions or more, parts of different sets can balance each other sooner. A report notices
  that once it has happened, but doesn't foresee it.
- `completions_to_finish` is how many orders of the opened sets are unfinished.

**With nobody active, you can recruit by either number,** replacing anyone who drops out:

- Enroll `completions_to_balance()` people, together or one after another, and they get exactly the
  `needed_orders`. The study is balanced once they finish, though its sets may still have gaps.
- Enroll `completions_to_finish` people, which is at least as many. Once they finish, the study is
  balanced and every opened set is completed.

While some are active, go by `completions_to_finish` less `active`.

## What's proved

For any number of conditions, any random numbers and any sequence of calls, as long as memory lasts:

**Orders**

- In every completed set, each condition fills each position equally often, and directly follows
  each other condition equally often. A set counts as completed just when each of its orders has
  been finished.
- Nobody sees a condition twice: an order has each condition once, and an id can't enroll again.
  Any new id is accepted, if the random numbers are in range.
- A newcomer gets the earliest free place whose order is short, or the earliest free place if no
  order is short. A set is opened just when no place is free, so every dropout's order is reissued
  first. A place that nobody has had waits for that too, unless its order is short.
- Apart from dropouts, no two participants have the same place in a set. Enrolling, finishing or
  dropping out changes nobody else's order or status, and a refused call changes nothing.
  `participants()` lists everyone once, in the order that they enrolled.
- No random number is asked for while an opened set has a free order, or for an id that's refused.
- The shuffle is fair: each arrangement comes from exactly one sequence of numbers. That a new set
  shuffles both its conditions and its orders, with your numbers, is only tested.

**Reports**

- `position_counts`, `neighbor_counts`, `is_balanced`, `active`, `completed` and `abandoned` are
  exact.
- `completions_to_finish` is the number of unfinished orders in the opened sets, and finishing them
  restores balance. While it's above `active`, each newcomer closes that gap by one without raising
  it. Each completion takes one off both, and at 0 the study is balanced.
- Finishing just the `needed_orders` restores balance. No order is listed more often than it's
  unfinished, and the list is empty just when the study is balanced. `completions_to_balance()` is
  its length. It isn't always the shortest such list (see "Only tested").

**Saving**

- Every study that `json.encode` saves is read back unchanged, with its participants in the same
  sequence, by `json.decode_saved`, `json.decode` and `json.try_decode`. So loading never changes
  which order goes next.
- A study that loads has the sets and the participants that were read, and keeps the rules above.

**Conditions**

- A list is accepted just when it isn't empty, and no name is blank or repeated. Which names count
  as blank or as repeats is left to `unicode.name_key`, and only tested.

**Panics**

- In the package's own code, no index is out of range, nothing is divided by zero, and no arithmetic
  overflows, apart from three counters that go up by one and would have to reach 2^63.

The proofs take the claims of Stet's own libraries as given.

**Checked at run time:**

- Each random number's range.
- A saved study as it's loaded, which is refused if a set is unbalanced or two people hold one place.
- A `Report` that you build or edit yourself. Each table has to have a row for each condition, and
  the line that breaks that panics. Nothing else about such a report is checked.
- Those three counters, and two calls of `panic` that only a bug could reach.

**Only tested:**

- That with nobody active, recruits get exactly the `needed_orders`. That's tried on drawn studies
  of up to seven conditions, and for every choice of dropouts in small studies of two to four.
- That `needed_orders` is the fewest that make whole sets, against a plain model with up to nine
  conditions. That no fewer completions would do at all is tested by a full search of four sets
  of 2 conditions, two of 3 and two of 4. It can be false in a larger study of 4 or more.
- That each place in a set gets every order equally often: over every draw for 1 to 4 conditions,
  and over every shuffle of the conditions for 5 to 7.
- The printed report, and which `Problem` a refused call gives.
- Size: test/large.stet enrolls 100,000 people with 12 conditions, replaces a fifth of them, and
  reports, saves and loads, in about a second.
