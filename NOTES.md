# Notes

## Open questions about the spec
None.

## Rules that must always hold
1. Once both streams end, I have the same results as a join of the complete lists, in whatever order the items arrived. Only a tie that my own comparison leaves goes to the first to arrive.
2. Two items are paired only if they have the same key and are within the gap.
3. No answer comes while it could still change.
4. No item is lost. Each one is in a pair or is reported unmatched once, and never both, and no pair is reported twice.
5. An answer comes out as soon as it's certain, and an item is held only while it can still matter. An item whose gap lies beyond all possible times may wait.
6. If an item breaks its stream's promise, it's refused, and the other results aren't affected.
7. In a one-to-one join, each item is in exactly one answer once both streams end, and never in two.

## Other rules
- An item that's added twice counts as two items.
- The order of the answers within one call's list isn't promised, though the same calls always give the same order.
- Once a stream has ended, it can't be reopened. Its items are refused as late, and its promises do nothing.
- A nearest partner waits while another right item could arrive at the same time as it, since that one's value might win the tie.
- Times count microseconds, as a Moment does. A gap may reach past the first or the last Moment.
- A one-to-one join goes through the left items in order of time. Each takes the first right item that has its key, is within the gap and hasn't been taken. On either side, a tie goes to the lesser value, or by the caller's comparison, which values that hold a float need.
- A one-to-one pair is certain once each stream's promise has passed the time of its own item in the pair.
- A one-to-one item is certain to be unmatched once the other stream's promise has passed its whole gap, and each item that could have been its partner has been reported in a pair. It's held until its answer comes, and no longer.
