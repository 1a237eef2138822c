# Notes

## Open questions
- **Which completions "would restore balance"?** The spec doesn't say whether that means the
  fewest that would do, or all that the opened sets still lack. A report gives both numbers.
- **May a finished participant be excluded later,** say for failing an attention check? The spec
  speaks only of dropouts, so a completion is final.

## Rules that must always hold
1. In every completed set, each condition fills each position equally often.
2. In every completed set, each condition directly follows each other condition equally often.
3. Nobody sees a condition twice: an order has each condition once, and nobody gets a second order.
4. An abandoned order is reissued before a new set is opened.
5. An order of a set has one holder at a time, and is taken away only from someone who dropped out.
6. A report counts exactly the participants who finished, and the completions that it asks for do
   restore balance.
7. A call that is refused changes nothing.
