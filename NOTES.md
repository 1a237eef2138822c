# Notes

## Open questions
- **Which completions "would restore balance"?** The spec doesn't say whether that means the
  fewest that would do, or all that the opened sets still lack. A report gives both numbers, and
  takes the first to mean the fewest that make whole sets. From four conditions up, fewer can do:
  a report may ask for 13 where 1 would be enough. The true fewest would take an integer program.
- **Should a newcomer get an order that the report needs?** They get the earliest free one. If all
  of an earlier set dropped out, a study that's one completion from balance can move away from it
  until that set is refilled. Handing out needed orders first would avoid that.
- **Which names are the same condition?** Case is ignored, so "AA", "Aa" and "aa" can't be three
  conditions. Invisible characters count, so "cola" with a byte-order mark or a zero-width space is
  a second condition beside "cola", and a zero-width space alone isn't blank. A stricter rule would
  refuse saved studies that load today.
- **May a finished participant be excluded later,** say for failing an attention check? The spec
  speaks only of dropouts, so a completion is final.

## Rules that must always hold
1. In every completed set, each condition fills each position equally often.
2. In every completed set, each condition directly follows each other condition equally often.
3. Nobody sees a condition twice: an order has each condition once, and nobody gets a second order.
4. An abandoned order is reissued before a new set is opened.
5. An order of a set has one holder at a time, and is taken away only from someone who dropped out.
6. A report counts exactly the participants who finished. The completions that it asks for are of
   orders that are still unfinished, and do restore balance.
7. A call that is refused changes nothing.
8. A study that was saved loads again, unchanged.

## Other rules
- The earliest free order goes next: by set, then by place, whenever it was abandoned. So an
  abandoned order also comes before one that nobody has had.
- A set is opened when every order is held, without waiting for the holders to finish.
- Ids are compared exactly, and any text is one. "ann" and "Ann" are two people.
- Condition names that differ only in case, in surrounding space or in how an accent was typed count
  as repeats. They're kept as they were written.
- One condition is allowed, and its set has one order.
- A study in which nobody has finished counts as balanced. What a dropout saw is never counted.
- For `needed_orders`, sets that have the same orders are pooled, so AB from one set and BA from the
  next balance each other. A set of which nothing is finished needs nothing.
- A printed report shows a control character in a name, such as a line ending, as U+FFFD.
- In a printed order, a name that has a comma or begins with `"` is quoted, as a JSON string.
- Opening a set draws n - 1 numbers to shuffle the n conditions, and then one fewer than the set's
  size to shuffle its orders. The same numbers always give the same orders.
- `participants()` and a saved study list people in the order that they enrolled. Loading depends on
  that order.
