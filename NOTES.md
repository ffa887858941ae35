# Notes

## Open questions about the spec
- **Which of two equally near partners is the nearest?** The spec doesn't say, but the answer mustn't depend on the arrival order. The earlier one wins. If they have the same time too, the one with the lesser value wins, or the one that the caller's own comparison prefers.
- **When is a right item unmatched in a nearest join?** We take it to be when no left item chose it, even if it was within the gap of one. Otherwise it would vanish with no report. Several left items may choose the same right item.
- **What happens to an item that breaks its stream's promise?** The spec leaves it out of the guarantee. It's refused with a failure and changes nothing, since its partners may be gone already.
- **May a caller's own comparison leave a tie to the order of arrival?** If `nearest_by` prefers neither of two different values with the same key and time, the first to arrive wins, which is an exception to rule 1. The alternative is to report every tied partner, so that a left item could have several.
- **Should `nearest` take values that hold a float?** It doesn't, because it couldn't keep rule 1 for them, so they need `nearest_by`. The alternative is to accept them, and let the order of arrival decide a tie that involves a NaN, or 0.0 and -0.0.
- **Does it matter that an item is held when its whole gap lies outside the range of a Moment,** some 18,000 years either side of 1970? No partner can come, but it waits until the other stream's promise has passed that gap, which beyond the last Moment means until that stream ends. That's an exception to rule 5, and changes no answer. The alternative is to test each item for it on arrival.

## Rules that must always hold
1. Once both streams end, I have the same results as a join of the complete lists, in whatever order the items arrived.
2. Two items are paired only if they have the same key and are within the gap.
3. Nothing is called unmatched, or given a nearest partner, while a better answer could still arrive.
4. No item is lost. Each one is in a pair or is reported unmatched once, and never both, and no pair is reported twice.
5. An answer comes out as soon as it's certain, and an item is held only while it can still matter.
6. If an item breaks its stream's promise, I'm told, and the other results aren't affected.

## Other rules
- An item that's added twice counts as two items.
- The order of the answers within one call's list isn't promised, though the same calls always give the same order.
- Once a stream has ended, it can't be reopened. Its items are refused as late, and its promises do nothing.
- A nearest partner waits while another right item could arrive at the same time as it, since that one's value might win the tie.
- Times count microseconds, as a Moment does. A gap may reach past the first or the last Moment.
