# Notes

## Open questions about the spec
- **Which of two equally near partners is the nearest?** The spec doesn't say, but the answer mustn't depend on the arrival order. The earlier one wins. If they have the same time too, the one with the lesser value wins, or the one that the caller's own comparison prefers.
- **When is a right item unmatched in a nearest join?** We take it to be when no left item chose it, even if it was within the gap of one. Otherwise it would vanish with no report. Several left items may choose the same right item.
- **What happens to an item that breaks its stream's promise?** The spec leaves it out of the guarantee. It's refused with a failure and changes nothing, since its partners may be gone already.

## Rules that must always hold
1. Once both streams end, I have the same results as a join of the complete lists, in whatever order the items arrived.
2. Two items are paired only if they have the same key and are within the gap.
3. Nothing is called unmatched, or given a nearest partner, while a better answer could still arrive.
4. No item is lost. Each one is in a pair or is reported unmatched once, and never both, and no pair is reported twice.
5. An answer comes out as soon as it's certain, and an item is held only while it can still matter.
6. If an item breaks its stream's promise, I'm told, and the other results aren't affected.

## Other rules
- An item that's added twice counts as two items.
- The order of the answers within one call's list isn't promised, though the same calls always give the same order.
- Once a stream has ended, it can't be reopened. Its items are refused as late, and its promises do nothing.
- A nearest partner waits while another right item could arrive at the same time as it, since that one's value might win the tie.
- Times count microseconds, as a Moment does. A gap may reach past the last Moment, and an item that waits for a partner there is released when the other stream ends.
