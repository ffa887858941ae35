# gapjoin
gapjoin is a Stet package that pairs up the items of two live streams, such as orders and their payments, or requests and their replies. One stream is called the left and the other the right. Two items can be partners if they have the same key, and their times are within a **gap** that you choose.

Items may arrive out of order, so the join can only tell that a partner will never come if you tell it. You do that with a **promise**, which says that a stream will bring nothing older than some time. The join gives you each pair, and each item that has no partner, as soon as that answer is certain. It holds an item only while that can still matter.

## Your first join
In your own Stet project, run `stet add DIR scope/gapjoin`, where DIR is this folder. Then save this program as orders.stet, and run it with `stet run orders.stet`.

```stet
import scope/gapjoin { Gap, Join, Outcome }

fn report(outcomes: [Outcome<Int, Text, Int>]) {
  for outcome in outcomes {
    Console.print(match outcome {
      :pair(order, payment) => "${payment.value} paid for the {order.value}"
      :unmatched_left(order) => "the {order.value} wasn't paid for"
      :unmatched_right(payment) => "${payment.value} matches no order"
    })
  }
}

fn main() {
  // The keys are order numbers. A payment may be up to ten minutes after its order.
  var join = Join<Int, Text, Int>.all_pairs(Gap.right_after(10m))
  start = Clock.now()

  report(join.add_left(1, start, "kettle"))
  report(join.add_left(2, start + 1m, "teapot"))
  report(join.add_right(1, start + 4m, 40))

  // No more payments will be older than this, so the teapot's chance has passed.
  report(join.promise_right(start + 12m))

  // An item that breaks its stream's promise is refused. Catch that, or it ends the program.
  report(join.add_right(2, start + 5m, 15) catch _ {
    Console.print("$15 came too late")
    []
  })

  report(join.finish())
}
```

It prints this:

```text
$40 paid for the kettle
the teapot wasn't paid for
$15 came too late
```

There's a longer example in demo/main.stet, which uses all three kinds of join. To run it from this folder, use `stet run demo/main.stet`.

## Which kind of join
| Choose | When | For example |
|-|-|-|
| `all_pairs` | You want every match, or a key only ever has one item on each side. | Orders and payments, by order number |
| `nearest` | Each left item needs its closest right item, and several may share one. | Trades, each with the latest quote |
| `one_to_one` | A partner is used up, and a key can have several items at once. | Orders and payments by customer, or requests and replies by connection |

An all-pairs join gives a pair as soon as its second item arrives. A nearest join waits until the right stream's promise rules out a better partner.

A one-to-one join goes through the left items in order of time. Each takes the first right item that has its key, is within the gap and hasn't been taken, even if a later one is nearer. No other one-to-one matching within the gap has more pairs.

A one-to-one pair is certain once the left stream's promise is later than the left item's time, and the right stream's is later than the right item's. It doesn't wait for the gap to run out. An item is certain to be unmatched once the other stream's promise has passed its whole gap, and each item that could have been its partner has been reported in a pair.

## Feeds that send no promises
If you know how far out of order a stream can be, give it a **lag**, which is how much older an item may be than the newest that the stream has brought. The join then makes that stream's promises for you. This works in any kind of join, and a stream begins with no lag.

```stet
import scope/gapjoin { Gap, Join }

fn main() {
  var join = Join<Int, Text, Int>.all_pairs(Gap.right_after(10m))
  start = Clock.now()

  // A payment may come up to two minutes behind a newer one. This join is empty, and no payment is
  // waiting for the order, so neither call has an answer.
  _ = join.set_right_lag(2m)
  _ = join.add_left(1, start, "kettle")

  // With this payment, the right stream promises nothing before start + 11m.
  for outcome in join.add_right(2, start + 13m, 15) {
    if outcome is :unmatched_left(order) { Console.print("the {order.value} wasn't paid for") }
  }
}
```

It prints this:

```text
the kettle wasn't paid for
```

A stream with a lag promises nothing older than its newest time minus the lag. Its newest time is the greatest among the items that it has accepted, for any key, even before the lag was set. Until it has accepted one, the lag promises nothing. The call that adds an item or sets the lag returns the answers that this makes certain. Promises made by hand still count, and the stronger applies.

## Warnings
- **Keep making promises, even while a stream is quiet.** The join never reads a clock, so it holds its items until a promise lets them go, however many there are. A lag doesn't help there, since its promise only moves on when the stream brings a newer item.
- **A join can't be saved.** To survive a restart, keep the input and replay it, which also repeats the answers. Calling `finish` at shutdown reports items as unmatched whose partners may still come.
- **An item that's delivered twice counts as two.** In a one-to-one join, a repeated payment can therefore pay for two orders, so drop repeats before you add them.
- **With a lag, one item that's dated far ahead does harm for every key.** It makes the other stream's waiting items unmatched at once, if they have no partner yet. It also makes its own stream's next items late, until their times catch up. Neither can be undone, so check a time that you don't trust before you add its item.
- **A longer lag never takes back a promise,** since answers may already rely on it. With a lag of 2 minutes and an item at minute 10, the stream promises nothing before minute 8. If you then set the lag to 5 minutes, an item at minute 6 is still refused, and the promise only moves on with an item that's later than minute 13.
- **A one-to-one join needs promises from both streams, and lags alone never release its last pair.** That pair waits for a newer item on each stream. So a client that waits for each pair before it sends more has to make promises by hand.
- **In a one-to-one join, an order that's never paid can take the payment meant for that customer's next one,** if that payment is within its gap. The next order is then unmatched, or takes a later payment in its turn. Keep the gap tight, and if a payment names its order, make that the key.

## Calls
A `Join<K, L, R>` has keys of type K, left values of type L and right values of type R. A key can be an Int, a Text, a tuple, or a record that says `is Ordered`. Times are Moments.

| Call | What it does |
|-|-|
| `Join.all_pairs(gap)` | Pairs each left item with every right item that has its key and is within the gap. |
| `Join.nearest(gap)` | Pairs each left item with only the nearest of those. A tie goes to the earlier one, and then to the lesser value, so R has to be Ordered and hold no floats. |
| `Join.nearest_by(gap, precedes)` | Makes a nearest join for any R. Your function compares two values whose times tie. If it prefers neither, the first to arrive wins, so compare something unique. |
| `Join.one_to_one(gap)` | Gives each item at most one partner, oldest first. On either side the lesser value goes first in a tie, so L and R have to be Ordered and hold no floats. |
| `Join.one_to_one_by(gap, left_precedes, right_precedes)` | Makes a one-to-one join for any L and R, with a function for each side that a sort could use. If it prefers neither of two values, the first to arrive goes first. |
| `add_left(key, time, value)`, `add_right(…)` | Adds an item. It fails with `Late`, and changes nothing, if the item breaks its stream's promise. |
| `promise_left(time)`, `promise_right(time)` | Promises that the stream will bring nothing older than this, for any key. An item at exactly this time may still come. A weaker promise than before does nothing. |
| `set_left_lag(lag)`, `set_right_lag(lag)` | Sets or replaces a stream's lag, a Duration of zero or more. An ended stream stays ended. |
| `end_left()`, `end_right()`, `finish()` | Ends one stream, or both. |
| `held_left()`, `held_right()` | Says how many items are held. |
| `left_promise()`, `right_promise()` | Returns a stream's strongest promise so far, whether it was made by hand or by a lag. |

Each call that adds, promises, sets a lag or ends returns a list of final answers, and each item in them has its `key`, `time` and `value`. In a nearest join, several left items may choose the same right item, and a right item that none chooses is unmatched.

`<` can't order a NaN, or 0.0 and -0.0, so `nearest` with a float in R doesn't compile, and nor does `one_to_one` with one in L or R. Stet says that it "needs a key", which here means the value. Give `nearest_by` or `one_to_one_by` a function that compares an id, or `a.price.ordered_bits() < b.price.ordered_bits()`, which puts a NaN last.

A gap limits the right item's time minus the left one's, and includes both limits. Write `Gap.within(5s)`, `Gap.right_after(5s)`, `Gap.right_before(5s)` or `Gap { least: -1s, most: 10m }`.

The work for each item or answer is a few searches of sorted indexes, and a one-to-one join sorts the items that tie. A million items on each side took from 1 to 12 seconds on one core, in the loads of test/load.stet.

## What's proved
`stet prove --thorough` checks the proofs, and `stet test --thorough --scripts` runs the tests.

These rules hold for any sequence of calls, in all three kinds of join, with or without lags. They're about every item that the join has accepted, even if it's since been discarded. A refused item is in no answer, and with a lag, the order of arrival can decide which items are refused.
- **Once both streams have ended, the calls have returned exactly the answers of a join of the complete lists,** each of them once. core/complete_join.stet and core/oldest_first.stet define that join, and `run_and_finish` in proved.stet states the rule from the caller's side.
- Every item in an answer was added, and is unchanged. An item that's no longer held has been in a pair, or has been reported unmatched once, and never both.
- In a one-to-one join, no item is ever in two answers, and each is in exactly one once both streams have ended. An item is held until its answer comes, and no longer.
- Two items are paired only if they have the same key and are within the gap. The three named kinds of gap have the limits that they say.
- No pair comes too soon. A nearest partner is as near as any right item that has arrived, and beats any that still could, with a tie going to the earlier. A one-to-one pair waits until each stream's promise has passed its own item.
- An item is reported unmatched only if no partner has arrived and none still can, with two exceptions:
  - In a nearest join, a right item is also unmatched if each left item that it could serve, now or later, has another that's at least as near.
  - In a one-to-one join, an item is also unmatched if no more partners can arrive, and each that did has been paired with another item.
- Each answer comes from the call that makes it certain, and an item is held exactly as long as it can matter. A nearest partner isn't certain while another item could still tie with it. For a one-to-one join, "certain" means the times given under "Which kind of join". An item whose gap reaches outside the range of a Moment waits as if a partner could come there.
- An item is refused exactly when it breaks its stream's promise, and a refusal changes nothing. Promising, setting a lag and ending never change which items count as added.
- When a stream with a lag accepts an item, or its lag is set, its promise becomes its newest time minus the lag, unless it had already promised more. A stream begins with no lag, and keeps the last one that was set. Without one, adding an item leaves its promise alone.
- No promise ever gets weaker, and one stream's lag and items never change the other's promise.
- In a nearest join, if your comparison is an order, as `<` is, a tie between right items with the same time never goes to a worse value. If it also prefers one of any two different values, a left item gets the same partner in whatever order the right items arrived.
- `nearest` and `one_to_one` compare values by `<`. For Ints, Texts and a record of the two, that's an order that a sort could use, and it leaves no tie to the order of arrival.
- Every loop ends, and no lookup or calculation in the package fails, until a stream has brought 2^56 items.

### Where the proofs stop
- **They're checked for sample types, and not for yours,** though the code is the same for every type. The samples are in proved.stet, the demo and the load test, and their keys are Ints, Texts, one tuple and one record. Those in proved.stet are checked with any comparison that returns.
- Three things are only checked for Text keys and Int right values: `run_and_finish`, the rule on a nearest join's comparison, and that a lag which reaches back past the first Moment refuses no extra item.
- **That the order of arrival makes no difference is only proved in part.** The results are proved to equal the join of the lists as they arrived, and that join is defined to use their order only for a tie that your comparison leaves. Whole runs in different orders are only compared by tests.
- For `one_to_one_by`, the answers are only proved to be those of the complete lists if both comparisons are orders that a sort could use. The other rules hold for any comparisons.
- The proofs rely on the claims of the standard library and of `sorted`. They don't cover a panic in those or in your comparison, or running out of memory.

## What's only tested
- `nearest` and `one_to_one` refuse floats, and `ordered_bits()` decides their ties.
- No other one-to-one matching has more pairs.
- A `Late` holds the right time and promise, and its message gives them.
- `held_left` and `held_right` return the right numbers.
- The examples above print what's shown.
- Long streams don't make a join hold too many items. test/load.stet checks that, but it only prints its times, so no test fails on speed.

The tests also compare the answers, the promises and the numbers of held items, after every call, with a slow model that shares nothing with the code or the claims. It tries each item that could still arrive, and covers all five ways to make a join.

## What's checked at run time
A gap whose least is above its most, or a named gap with a negative limit, panics when it's made. So does setting a negative lag.

`stet add` says that the package has 1 call of `panic` and 6 unproved guards. The panic is in `sorted`. One guard is the count of 2^56 items. The other five are lookups of held items, which are proved here for the types above and still checked in your program, so that your release doesn't have to repeat the proofs.
