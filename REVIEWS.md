# Reviews

## 2027-01-07, at 93a670b (with lags)
**No bug found.**

### What I tried
All of it ran in separate projects that had added the package with `stet add`.
- **100,000 random runs, of 2.5 million calls, against a brute-force join that I wrote in Python.** After each call I compared the answers, both promises, both numbers of held items and what a `Late` held, and none differed. The runs covered all five ways to make a join, with many ties, late items, lags that grow and shrink, promises by hand, streams that end early, both ends of time, and the widest gaps and lags.
- **Ten shapes of load, with 50,000 and 400,000 items a side,** in each kind of join, with a narrow gap and (unless all pairs would be too many) a wide one. They included a lag that's shortened at every call, one stream far ahead, one time for all of a stream's items, and a burst before a steady stream. None was quadratic, and the slowest took 8 s. Memory stayed at 14 MB on a steady stream of 4 million items a side, with lags.
- **Other types:** keys that are bytes, `()` or a tuple; values that are Decimals, lists or records with a Map; NaN and -0.0 by `ordered_bits()`; and `<=` as the comparison, which lost no item.
- **A user's release.** The README's examples run as it says, and the first releases under `must only panic explicitly` and `must terminate`. A negative lag panics in a release too.

### For the owner to decide
These are documented, so they aren't bugs, but each could hurt a user. Times are minutes, and the gap is from 0 to 10 after the left item.
1. **Should a longer lag let in older items at once?** With a left lag of 2, add left 10, and set the lag to 5. Left 6 is refused, though it's within 5 of the newest, and the ticket says that a new lag replaces the old "at once". Accepting it could break SPEC.md, since its partner may already have been reported unmatched, so I'd keep this. It's the open question in NOTES.md.
2. **Should there be a defense against one wrong date?** With a right lag of 2, add left 0 and left 1, and then a right item with another key, dated a year ahead. That call reports both left items as unmatched. The real partner, right 4, is then refused, even after a lag of ten years is set, so the only way on is a new join. The README warns that later items become late, but not that the other stream's waiting items are given up at once.
3. **Should a join be able to limit what it holds?** In a one-to-one join with a lag on the right stream alone, 1,000 left items and their 1,000 partners were all still held, with no answer. The README says that both streams need promises. But the comment on `held_left` says that if it keeps growing, "the right stream's promises have stalled", and here it's the left's.

You've already settled three others, which behave as documented: an unpaid order takes the next one's payment, a tie that the caller's comparison leaves goes to the first to arrive, and an item whose gap lies beyond all times waits.

## 2027-01-07, at 090c28e (a second look at the same code)
**No bug found.**

### What I tried
I looked where the review above didn't, from separate projects that had added the package.
- **Long runs.** 600 random runs of 8,000 items each gave 12 million answers, and all agreed with a join of the complete lists that I wrote in Python. So did the call that gave each answer, which I checked for all but a nearest join's unmatched right items. They covered all five ways to make a join, lags, ties, Text keys that look alike or hold a NUL, and times around 1970, ±2^53 µs and both ends. Copies of a join were taken midway, and neither the copy nor the original disturbed the other.
- **Other builds.** 60 of those runs printed the same in a plain build, a development build, a release and JavaScript. A small wrapper worked as a Wasm library.
- **"As fast" with no lag,** as the ticket asks. The load test from before lags (663384b) takes 0.14% more instructions now.
- **Other loads.** A 10 MB value that waits among 50,000 small ones, 50,000 joins in a Map, keys that share their low bits, and eight tasks feeding one join. None was slow, and each gave the right number of answers. After a burst of a million items the process kept 80 to 110 MB, but ten bursts took no more than one.
- **Comparisons that aren't orders,** with 200,000 items a side that all tie: `<` on floats with NaNs, a circular one, and one that's always true. None panicked, was slow or lost an item. The order of arrival can then decide a tie, as the README warns.
- **A user's release** with UUIDs, dates, Decimals, distinct types, Frozen values and lists, under `must only panic explicitly` and `must terminate`. A gap that's backward, even by a later edit, panics in a release.
- **What a `Late` says,** for times less than a millisecond apart and at both ends of time.

### For the owner to decide
These are documented, so they aren't bugs, but each could hurt a user. They're in addition to the three above. Times are minutes, and the gap is from 0 to 10 after the left item.
1. **Should a join be able to survive a restart?** The README says that its state is only in memory. A record that holds a Join can't be saved with `is Bytes`, and no call lists the held items. Add left 0, and call `finish()` to shut down, which reports it as unmatched. Its partner, right 4, then goes to a new join, and is unmatched too. Without `finish()`, the left item gets no answer at all. So a user has to keep the input and replay it, which the README doesn't say.
2. **Should the README warn about feeds that deliver an item twice?** Only NOTES.md and the section on proofs say that it counts as two. In a one-to-one join with one key, add orders at 0 and 2, the payment at 3 twice, and a payment at 5. Both orders are paired with the payment at 3, and the real second payment is unmatched. Nothing tells the user that this happened.
3. **Should the README say that lags alone never release a one-to-one join's last pair?** With a lag of 0 on each stream, add left 0 and right 4, and then a right item a day later. There's still no answer, until a newer left item or a promise by hand comes. So a client that waits for each pair before it sends its next request would wait forever. It follows from the README's two warnings, on quiet streams and on one-to-one pairs, but only if they're read together.
