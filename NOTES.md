# Notes

## Rules that must always hold
1. In every completed set, each condition fills each position equally often.
2. In every completed set, each condition directly follows each other condition equally often.
3. Nobody sees a condition twice: an order has each condition once, and nobody gets a second order,
   in any group of a plan.
4. An order that a dropout or an exclusion freed is reissued before a new set is opened.
5. An order of a set has one holder at a time, and is taken away only from someone who dropped out
   or was excluded.
6. A report counts exactly the participants who finished and aren't excluded. The completions that
   it asks for are of orders that are still unfinished, and do restore balance.
7. A call that is refused changes nothing.
8. A study or a plan that was saved loads again, unchanged, and the same order comes next. That's
   so for what an earlier version saved too, even with names that would now be refused.
9. When nobody is active and a report asks for k completions, the next k newcomers get exactly the
   orders that it lists, so the study is balanced once they finish. That's so whether they enroll
   together or one after another, and if one drops out and is replaced.
10. Each group of a plan keeps those rules by itself, whatever is free or short in another.
11. A group never has more people active or completed than its quota.
12. A group that's done is balanced, leaving out those who are excluded.
13. Someone who's reinstated has the very order that they were first given, at its set and place.
14. Reinstating someone straight after their dropout or exclusion leaves everything as it was before
    the mistake.
15. Enrolling the number that a report says to enroll opens no set, and once they and everyone
    active finish, the study is balanced.
16. A report marks an order as under way just as often as active people have it, up to the times
    it's listed.

## Other rules
- A short order that nobody has had goes before a freed one that isn't short.
- Recruits needn't get the needed orders in the sequence in which the report lists them.
- An order is under way if an active person has the same sequence of conditions, in whichever set.
- A set that was written into a saved study by hand can have an order twice. Its two copies count as
  different orders, both for which are short and for `needed_orders`, so that rule 9 holds.
- A report gives two numbers. The number to balance is the fewest completions that make whole sets,
  and needn't be the true fewest: with four conditions it may be 13 where 1 would do.
- Only someone who finished can be excluded. To change the reason, reinstate and exclude them again.
- A place that's free again, because the replacement dropped out or was excluded too, goes to
  whichever of its former holders is reinstated first. So in a saved study, the one who holds a
  place needn't be the last who was given it.
- Someone can be reinstated even if their order isn't short, so a balanced study may stop being so.
- A reason is blank if it has nothing but white space, so an invisible character is a reason. If
  both the id and the reason are wrong, the refusal is about the id.
- A set is opened when every order is held, without waiting for the holders to finish.
- Ids are compared exactly, and any text is one. "ann" and "Ann" are two people.
- Condition names that differ only in case, in surrounding space or in how an accent was typed count
  as repeats. They're kept as they were written.
- A new name is also refused if it's a repeat with its invisible characters left in, since loading
  would refuse it (rule 8). That adds only names in which one of them parts U+0345 from an accent.
- A loaded study's conditions aren't new to `from_study` or `add_group`, but are to `Study` and
  `Plan`. A new group is compared with the loaded ones with the invisible characters left out.
- One condition is allowed, and its set has one order.
- A study in which nobody has finished counts as balanced. What someone saw isn't counted while
  they're a dropout or excluded.
- For `needed_orders`, sets that have the same orders are pooled, so AB from one set and BA from the
  next balance each other. A set of which nothing is finished needs nothing.
- A printed report shows a control character in a name, such as a line ending, as U+FFFD.
- In a printed order, a name that has a comma or begins with `"` is quoted, as a JSON string.
- A right-to-left script's letters and digits include its other numerals, such as Rumi's, and
  Arabic's tatweel.
- Opening a set draws n - 1 numbers to shuffle the n conditions, and then one fewer than the set's
  size to shuffle its orders. The same numbers always give the same orders.
- A saved file that breaks a rule is refused with one message that lists them all. It doesn't say
  which was broken.
- In a printed heading, a group's name is spelled as a condition's is in the tables: a control
  character shows as U+FFFD, and nothing is quoted.
- A group's name is checked before its quota. A quota that isn't allowed is refused as that, with
  the set size, even if it's also too low for the opened sets.
- A group can't be renamed or removed. Raising the quota of one that's done opens it again.
