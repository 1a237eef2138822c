# Notes

## Open questions
None.

## Rules that must always hold
1. In every completed set, each condition fills each position equally often.
2. In every completed set, each condition directly follows each other condition equally often.
3. Nobody sees a condition twice: an order has each condition once, and nobody gets a second order.
4. An abandoned order is reissued before a new set is opened.
5. An order of a set has one holder at a time, and is taken away only from someone who dropped out.
6. A report counts exactly the participants who finished. The completions that it asks for are of
   orders that are still unfinished, and do restore balance.
7. A call that is refused changes nothing.
8. A study that was saved loads again, unchanged, and the same order comes next.
9. When nobody is active and a report asks for k completions, the next k newcomers get exactly the
   orders that it lists, so the study is balanced once they finish. That's so whether they enroll
   together or one after another, and if one drops out and is replaced.

## Other rules
- A short order that nobody has had goes before an abandoned one that isn't short.
- Recruits needn't get the needed orders in the sequence in which the report lists them.
- A set that was written into a saved study by hand can have an order twice. Its two copies count as
  different orders, both for which are short and for `needed_orders`, so that rule 9 holds.
- A report gives two numbers. The number to balance is the fewest completions that make whole sets,
  and needn't be the true fewest: with four conditions it may be 13 where 1 would do.
- A completion is final. Someone who finished can't be excluded later.
- A set is opened when every order is held, without waiting for the holders to finish.
- Ids are compared exactly, and any text is one. "ann" and "Ann" are two people.
- Condition names that differ only in case, in surrounding space or in how an accent was typed count
  as repeats. They're kept as they were written. Invisible characters count, so "cola" with a
  zero-width space is a second condition beside "cola", and a zero-width space alone isn't blank.
- One condition is allowed, and its set has one order.
- A study in which nobody has finished counts as balanced. What a dropout saw is never counted.
- For `needed_orders`, sets that have the same orders are pooled, so AB from one set and BA from the
  next balance each other. A set of which nothing is finished needs nothing.
- A printed report shows a control character in a name, such as a line ending, as U+FFFD.
- In a printed order, a name that has a comma or begins with `"` is quoted, as a JSON string.
- Opening a set draws n - 1 numbers to shuffle the n conditions, and then one fewer than the set's
  size to shuffle its orders. The same numbers always give the same orders.
- `participants()` and a saved study list people in the order that they enrolled. Loading depends on
  that order.
