# Reviews

## 2027-01-07, at 93a670b (with lags)
**No bug found.**

### What I tried
All of it ran in separate projects that had added the package with `stet add`.
- **100,000 random runs, of 2.5 million calls, against a brute-force join that I wrote in Python.** After each call I compared the answers, both promises, both numbers of held items and what a `Late` held, and none differed. The runs covered all five ways to make a join, with many ties, late items, lags that grow and shrink, promises by hand, streams that end early, both ends of time, and the widest gaps and lags.
- **Ten shapes of load, with 50,000 and 400,000 items a side,** in each kind of join, with a narrow gap and (unless all pairs would be too many) a wide one. They included a lag that's shortened at every call, one stream far ahead, one time for all of a stream's items, and a burst before a steady stream. None was quadratic, and the slowest took 8 s. Memory stayed at 14 MB on a steady stream of 4 million items a side, with lags.
- **Other types:** keys that are bytes, `()` or a tuple; values that are Decimals, lists or records with a Map; NaN and -0.0 by `ordered_bits()`; and `<=` as the comparison, which lost no item.
- **A user's release.** The README's examples run as it says, and the first releases under `must only panic explicitly` and `must terminate`. A negative lag panics in a release too.

### For the owner to decide
These are documented, so they aren't bugs, but each could hurt a user. Times are minutes, and the gap is from 0 to 10 after the left item.
1. **Should a longer lag let in older items at once?** With a left lag of 2, add left 10, and set the lag to 5. Left 6 is refused, though it's within 5 of the newest, and the ticket says that a new lag replaces the old "at once". Accepting it could break SPEC.md, since its partner may already have been reported unmatched, so I'd keep this. It's the open question in NOTES.md.
2. **Should there be a defense against one wrong date?** With a right lag of 2, add left 0 and left 1, and then a right item with another key, dated a year ahead. That call reports both left items as unmatched. The real partner, right 4, is then refused, even after a lag of ten years is set, so the only way on is a new join. The README warns that later items become late, but not that the other stream's waiting items are given up at once.
3. **Should a join be able to limit what it holds?** In a one-to-one join with a lag on the right stream alone, 1,000 left items and their 1,000 partners were all still held, with no answer. The README says that both streams need promises. But the comment on `held_left` says that if it keeps growing, "the right stream's promises have stalled", and here it's the left's.

You've already settled three others, which behave as documented: an unpaid order takes the next one's payment, a tie that the caller's comparison leaves goes to the first to arrive, and an item whose gap lies beyond all times waits.
