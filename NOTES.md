# Notes

## Rules that must always hold
1. In every completed set, each condition fills each position equally often, and directly follows
   each other condition equally often.
2. Nobody sees a condition twice: an order has each condition once, and nobody gets a second order,
   in any group of a plan.
3. An order that a dropout or an exclusion freed is reissued before a new set is opened.
4. An order of a set has one holder at a time, and is taken away only from someone who dropped out
   or was excluded.
5. A report counts exactly the participants who finished and aren't excluded. The completions that
   it asks for are of orders that are still unfinished, and do restore balance. It marks an order as
   under way just as often as active people have it, up to the times it's listed.
6. Recruiting by a report restores balance. Enrolling the number that it says to enroll opens no
   set, and the study is balanced once they and everyone active finish. When nobody is active and it
   asks for k completions, the next k newcomers get exactly the orders that it lists, whether they
   enroll together or one after another, and even if one drops out and is replaced.
7. A call that is refused changes nothing.
8. A study or a plan that was saved loads again, unchanged, and the same order comes next. That's
   so for what an earlier version saved too, even with names that would now be refused.
9. Someone who's reinstated has the very order that they were first given, at its set and place.
   Straight after their dropout or exclusion, that leaves everything as it was before the mistake.
10. Each group of a plan keeps those rules by itself, whatever is free or short in another.
11. A group never has more people active or completed than its quota. One that's done is balanced,
    leaving out those who are excluded.

## Other rules
- Opening a set draws n - 1 numbers to shuffle the n conditions, and then one fewer than the set's
  size to shuffle its orders. The same numbers always give the same orders.
- A study in which nobody has finished counts as balanced, and a set of which nothing is finished
  needs nothing.
- Needed orders are listed pool by pool, oldest first, and sorted by their names within a pool.
  Recruits needn't get them in that sequence.
- An order is under way if an active person has the same sequence of conditions, in whichever set.
- A set that was written into a saved study by hand can have an order twice. Its two copies count as
  different orders, both for which are short and for `needed_orders`, so that rule 6 holds.
- A place that's free again, because the replacement dropped out or was excluded too, goes to
  whichever of its former holders is reinstated first. So in a saved study, the one who holds a
  place needn't be the last who was given it.
- Someone can be reinstated even if their order isn't short, so a balanced study may stop being so.
- A reason is blank if it has nothing but white space, so an invisible character is a reason.
- A new name is also refused if it's a repeat with its invisible characters left in, since loading
  would refuse it (rule 8). That adds only names in which one of them parts U+0345 from an accent.
- A loaded study's conditions aren't new to `from_study` or `add_group`, but are to `Study` and
  `Plan`. A new group is compared with the loaded ones with the invisible characters left out.
- Where two things are wrong, an id is refused before a reason, a group before a later one, and a
  group's name before its quota. A quota that isn't allowed is refused as that, even if it's also
  too low for the opened sets.
- A saved file that breaks a rule is refused with one message that lists them all. It doesn't say
  which was broken.
- A printed report shows a control character in a condition's or a group's name as U+FFFD.
- In a printed order, a name that has a comma or begins with `"` is quoted, as a JSON string.
  Nothing is quoted in a table or a heading.
- A right-to-left script's letters and digits include its other numerals, such as Rumi's, and
  Arabic's tatweel.
