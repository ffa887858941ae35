# Notes

## Rules that must always hold
1. Once both streams end, the results are those of a join of the complete lists of accepted items, in whatever order those arrived. Only a tie that the caller's comparison leaves goes to the first to arrive.
2. Two items are paired only if they have the same key and are within the gap.
3. An answer comes as soon as it's certain, and never while it could still change. An item is held only while it can still matter, though one whose gap lies beyond all possible times may wait.
4. No item is lost. Once both streams end, each one has been in a pair or has been reported unmatched once, and never both. No pair is reported twice, and in a one-to-one join no item is ever in two answers.
5. If an item breaks its stream's promise, it's refused, and the other results aren't affected.
6. A stream's promise never gets weaker, even if its lag is made longer.
7. One stream's lag and items never change the other stream's promise.

## Other rules
- The order of the answers within one call's list isn't promised, though the same calls always give the same order.
- Once a stream has ended, its items are refused as late. Setting a negative lag on it still panics.
- A lag can't be removed once it's set.
- If a lag reaches back past the first Moment, its stream promises nothing before that Moment.
- Times count microseconds, as a Moment does.
