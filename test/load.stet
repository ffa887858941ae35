// Runs long streams through the package, in the shapes that would show a join that takes quadratic
// time or holds too much. It checks the totals, and prints how long each shape took. An argument
// multiplies the length of the streams.

import gapjoin { Gap, Join, Outcome }
import random

data Totals { pairs: Int = 0, unmatched: Int = 0, most_held: Int = 0 }
data WrongTotals { expected: Totals, found: Totals }

// A join, and the totals of what it has done so far.
type Run { join: Join<Text, Int, Int>, start: MonotonicTime, totals: Totals = Totals {} }

fn Run.new(take join: Join<Text, Int, Int>) -> Run { Run { join, start: Clock.monotonic() } }

fn Run.left(edit self, key: Str, ms: Int, value: Int = 0) {
  @count(@join.add_left(key, Moment.from_ms(ms), value))
}

fn Run.right(edit self, key: Str, ms: Int, value: Int = 0) {
  @count(@join.add_right(key, Moment.from_ms(ms), value))
}

fn Run.promise_both(edit self, ms: Int) {
  @count(@join.promise_left(Moment.from_ms(ms)))
  @count(@join.promise_right(Moment.from_ms(ms)))
}

fn Run.count(edit self, outcomes: [Outcome<Text, Int, Int>]) {
  pairs = outcomes.count(outcome => outcome is :pair(_, _))
  @totals.pairs += pairs
  @totals.unmatched += outcomes.size - pairs
  @totals.most_held = max(@totals.most_held, @join.held_left() + @join.held_right())
}

// The numbers of answers have to be exact, and `most_held` is a limit.
fn Run.finish(edit self, name: Str, expected: Totals) {
  @count(@join.finish())
  Console.print("{name}: {@totals} in {Clock.monotonic() - @start}")
  is_right = @totals.pairs == expected.pairs and @totals.unmatched == expected.unmatched
  if not is_right or @totals.most_held > expected.most_held {
    fail WrongTotals { expected, found: @totals }
  }
}

type Promises = by_hand | by_lags

// Each request has its own key, and nine in ten get a reply. Both streams are a little out of
// order.
fn replies(name: Str, take join: Join<Text, Int, Int>, promises: Promises, count: Int) {
  var run = Run(join), rng = random.new(1)
  if promises is :by_lags {
    run.count(run.join.set_left_lag(50ms))
    run.count(run.join.set_right_lag(950ms))
  }

  for n in 0..count {
    sent = n + rng.below(50)
    run.left("request {n}", sent)
    if n % 10 != 0 { run.right("request {n}", sent + rng.below(900)) }
    if promises is :by_hand { run.promise_both(n) }
  }

  // No item can matter for more than 1,052 passes of the loop, but lags keep a request for 2,002.
  most_held = match promises {
    :by_hand => 2 * 1052
    :by_lags => 2002 + 1052
  }

  run.finish(name, Totals { pairs: count / 10 * 9, unmatched: count / 10, most_held })
}

// Nothing is promised, and one key's items come newest first, so all are held until the end.
fn backward(name: Str, take join: Join<Text, Int, Int>, count: Int) {
  var run = Run(join)
  for n in reverse 0..count {
    run.left("key", n)
    run.right("key", n)
  }

  run.finish(name, Totals { pairs: count, most_held: 2 * count })
}

// One key's left stream comes first. Each right item is then the best so far for all that wait.
fn left_far_ahead(count: Int) {
  var run = Run(Join.nearest(Gap.within(24h)))
  for n in 0..count { run.left("key", n) }
  for n in 0..count {
    run.right("key", n)
    run.promise_both(n)
  }

  run.finish("left far ahead, nearest", Totals { pairs: count, most_held: count + 2 })
}

// Each of a hundred symbols has a trade after every fourth quote.
fn trades_and_quotes(count: Int) {
  var run = Run(Join.nearest(Gap.right_before(24h)))
  for n in 0..count {
    run.right("symbol {n % 100}", n)
    if n / 100 % 4 == 3 { run.left("symbol {n % 100}", n) }
    run.promise_both(n)
  }

  // It needs each symbol's latest quote, the one that was just replaced, and the last two trades.
  run.finish("quotes, nearest", Totals {
    pairs: count / 4,
    unmatched: count / 4 * 3,
    most_held: 103,
  })
}

// Each customer makes ten orders, and always has one waiting for its payment. Each item is followed
// by promises.
fn many_customers(count: Int) {
  customers = count / 10
  var run = Run(Join.one_to_one(Gap.right_after(24h)))
  for n in 0..count + customers {
    if n < count { run.left("customer {n % customers}", n) }
    run.promise_both(n)
    if n >= customers { run.right("customer {n % customers}", n) }
    run.promise_both(n + 1)
  }

  run.finish("many customers, one to one", Totals { pairs: count, most_held: customers + 2 })
}

// All items have the same key and time, so only their values put them in order.
fn all_at_once(count: Int) {
  var run = Run(Join.one_to_one(Gap.within(0s))), rng = random.new(1)
  for _ in 0..count {
    run.left("key", 0, rng.below(count))
    run.right("key", 0, rng.below(count))
  }

  run.finish("all at once, one to one", Totals { pairs: count, most_held: 2 * count })
}

// The left items all tie, and each call pairs just one of them, so they mustn't be sorted each
// time.
fn one_at_a_time(count: Int) {
  var run = Run(Join.one_to_one(Gap.right_after(24h))), rng = random.new(1)
  for _ in 0..count { run.left("key", 0, rng.below(count)) }
  for n in 0..count {
    run.right("key", n)
    run.promise_both(n + 1)
  }

  run.finish("one at a time, one to one", Totals { pairs: count, most_held: count + 1 })
}

fn main() {
  times = match Env.args() {
    [argument] => argument.to_int() else panic("the argument has to be a number")
    else => 1
  }

  count = 100_000 * times
  replies("replies, all pairs", Join.all_pairs(Gap.right_after(1s)), :by_hand, count)
  replies("replies, nearest", Join.nearest(Gap.right_after(1s)), :by_hand, count)
  replies("replies, one to one", Join.one_to_one(Gap.right_after(1s)), :by_hand, count)
  replies("lags, all pairs", Join.all_pairs(Gap.right_after(1s)), :by_lags, count)
  replies("lags, nearest", Join.nearest(Gap.right_after(1s)), :by_lags, count)
  replies("lags, one to one", Join.one_to_one(Gap.right_after(1s)), :by_lags, count)
  backward("backward, all pairs", Join.all_pairs(Gap.within(0s)), count)
  backward("backward, nearest", Join.nearest(Gap.within(24h)), count)
  backward("backward, one to one", Join.one_to_one(Gap.within(24h)), count)
  left_far_ahead(count)
  trades_and_quotes(count)
  many_customers(count)
  all_at_once(count)
  one_at_a_time(count)
}
