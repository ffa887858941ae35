# Notes

## Open questions about the spec
- **Should a longer lag take back what the shorter one promised?** The ticket says that a new lag replaces the old at once, and that an item within the lag is accepted. But answers may already rely on the old promise, so taking it back would break rules 1, 3 and 4. The promise therefore stays until the longer lag catches up with it. With a lag of 2 and an item at 10, setting the lag to 5 leaves the promise at 8, so an item at 6 is refused. It moves again once the newest time passes 13.

## Rules that must always hold
1. Once both streams end, I have the same results as a join of the complete lists of accepted items, in whatever order those arrived. Only a tie that my own comparison leaves goes to the first to arrive.
2. Two items are paired only if they have the same key and are within the gap.
3. No answer comes while it could still change.
4. No item is lost. Each one is in a pair or is reported unmatched once, and never both, and no pair is reported twice.
5. An answer comes out as soon as it's certain, and an item is held only while it can still matter. An item whose gap lies beyond all possible times may wait.
6. If an item breaks its stream's promise, it's refused, and the other results aren't affected.
7. In a one-to-one join, each item is in exactly one answer once both streams end, and never in two.
8. A stream's promise never gets weaker, even if its lag is made longer.
9. One stream's lag and items never change the other stream's promise.

## Other rules
- An item that's added twice counts as two items.
- The order of the answers within one call's list isn't promised, though the same calls always give the same order.
- Once a stream has ended, it can't be reopened. Its items are refused as late, and its promises and lags do nothing.
- A stream begins with no lag. With one, it promises nothing older than its newest time minus its lag, whenever it accepts an item or its lag is set, and that call returns the answers. The strongest promise so far applies, whether a lag made it or it was made by hand.
- A stream's newest time is the greatest among the items that it has accepted, for any key, even from before the lag was set. Until it has accepted one, its lag promises nothing.
- A lag can be replaced at any time, but not removed. It may be zero. A negative one panics, even on an ended stream.
- If a lag reaches back past the first Moment, it promises nothing before that Moment, which refuses no item.
- A nearest partner waits while another right item could arrive at the same time as it, since that one's value might win the tie.
- Times count microseconds, as a Moment does. A gap may reach past the first or the last Moment.
- A one-to-one join goes through the left items in order of time. Each takes the first right item that has its key, is within the gap and hasn't been taken. On either side, a tie goes to the lesser value, or by the caller's comparison, which values that hold a float need.
- A one-to-one pair is certain once each stream's promise has passed the time of its own item in the pair.
- A one-to-one item is certain to be unmatched once the other stream's promise has passed its whole gap, and each item that could have been its partner has been reported in a pair. It's held until its answer comes, and no longer.
