// This file is only here for its proofs. Generic code is proved for the types that it's called
// with, so these functions make each call on a join with each kind of key.

// These cover the whole package. If they were in gapjoin.stet, each user's release would have to
// prove them again.
must only panic explicitly
must terminate

import ./core/complete_join { Lists, Rule, choice_ignores_order, choose, includes }
import ./core/items { Answer }
import ./core/lag { follows_lag }
import ./core/promise { Promise, may_bring }
import ./core/tie_break { TieBreak, decides_every_tie, is_order }
import ./gapjoin { Gap, Item, Join, Outcome }

pub type Sample = Join<Text, Text, Int>

pub fn nearest_by_value(gap: Gap) -> Sample { Join.nearest(gap) }

pub fn one_to_one_by_value(gap: Gap) -> Sample { Join.one_to_one(gap) }

pub proof fn partners_ignore_order(
  gap: Gap,
  tie_break: TieBreak<Int>,
  a: [Item<Text, Int>],
  b: [Item<Text, Int>],
  key: Text,
  time: Int,
) {
  require is_order(tie_break) and decides_every_tie(tie_break)
  require includes(a, b) and includes(b, a)
  claim choose(gap, tie_break, a, key, time).map(id => a[id])
    == choose(gap, tie_break, b, key, time).map(id => b[id])

  choice_ignores_order(gap, tie_break, a, b, key, time)
}

pub type LagLength = Duration where it >= 0s

// A lag never costs an item that keeps to it, and lets in none that doesn't. Unlike `follows_lag`,
// this uses exact arithmetic, so it shows that stopping at the first Moment changes nothing.
pub proof fn refuses_just_what_is_too_far_behind(
  now: Promise,
  was: Promise,
  lag: LagLength,
  items: [Item<Text, Int>],
  time: Moment,
) {
  require follows_lag(now, was, lag, items) and may_bring(was, time.micros())
  claim may_bring(now, time.micros())
    == every item in items { item.time.micros() - time.micros() <= lag.micros() }
}

pub type Call =
  | add_left(Item<Text, Text>)
  | add_right(Item<Text, Int>)
  | promise_left(Moment)
  | promise_right(Moment)
  | set_left_lag(LagLength)
  | set_right_lag(LagLength)
  | end_left
  | end_right

// What a caller has seen: the items that were accepted, and all that the calls returned.
pub data Run {
  lefts: List<Item<Text, Text>> = [],
  rights: List<Item<Text, Int>> = [],
  outcomes: List<Outcome<Text, Text, Int>> = [],
  answers: ProofOnly<List<Answer>> = proof_only([]),
}

// The spec's main promise, from the caller's side. Whatever calls are made on a new join, and in
// whatever order, their results are the join of the two lists of items that were accepted.
pub fn run_and_finish(gap: Gap, rule: Rule<Text, Int>, calls: [Call]) -> Run {
  claim if rule.is_usable() {
    Lists { gap, rule, lefts: result.lefts, rights: result.rights }.is_joined_by(
      result.outcomes, result.answers,
    )
  }

  var join: Sample = match rule {
    :all_pairs => Join.all_pairs(gap)
    :nearest(tie_break) => Join.nearest_by(gap, tie_break.precedes)
    :one_to_one(left_tie_break, right_tie_break) =>
      Join.one_to_one_by(gap, left_tie_break.precedes, right_tie_break.precedes)
  }

  var run = Run {}
  for call in calls {
    invariant identical(join.lists(), Lists { gap, rule, lefts: run.lefts, rights: run.rights })
    invariant identical(join.returned(), run.outcomes)

    match call {
      :add_left(item) => {
        run.outcomes += join.add_left(item.key, item.time, item.value) catch _ { continue }
        run.lefts.push(item)
      }
      :add_right(item) => {
        run.outcomes += join.add_right(item.key, item.time, item.value) catch _ { continue }
        run.rights.push(item)
      }
      :promise_left(earliest) => run.outcomes += join.promise_left(earliest)
      :promise_right(earliest) => run.outcomes += join.promise_right(earliest)
      :set_left_lag(lag) => run.outcomes += join.set_left_lag(lag)
      :set_right_lag(lag) => run.outcomes += join.set_right_lag(lag)
      :end_left => run.outcomes += join.end_left()
      :end_right => run.outcomes += join.end_right()
    }
  }

  run.outcomes += join.finish()
  run.answers = proof_only(join.answers())
  run
}

pub type Kind = all_pairs | nearest | one_to_one

pub data Account { bank: Text, number: Int }

Account is Ordered

pub fn with_int_keys(gap: Gap, kind: Kind, left: Item<Int, Int>, right: Item<Int, Text>) {
  make_each_call(gap, kind, left, right)
}

pub fn with_tuple_keys(
  gap: Gap,
  kind: Kind,
  left: Item<(Int, Text), Text>,
  right: Item<(Int, Text), Int>,
) {
  make_each_call(gap, kind, left, right)
}

pub fn with_record_keys(
  gap: Gap,
  kind: Kind,
  left: Item<Account, Text>,
  right: Item<Account, Account>,
) {
  make_each_call(gap, kind, left, right)
}

fn make_each_call<K: Key + Ordered + Copy + Owned, L: Key + Ordered + Copy + Owned, R: Key + Ordered + Copy + Owned>(
  gap: Gap,
  kind: Kind,
  left: Item<K, L>,
  right: Item<K, R>,
) {
  var join: Join<K, L, R> = match kind {
    :all_pairs => Join.all_pairs(gap)
    :nearest => Join.nearest(gap)
    :one_to_one => Join.one_to_one(gap)
  }

  _ = join.add_left(left.key, left.time, left.value)
  _ = join.add_right(right.key, right.time, right.value)
  _ = join.promise_left(left.time)
  _ = join.promise_right(right.time)
  _ = join.set_left_lag(1s)
  _ = join.set_right_lag(1s)
  _ = join.finish()
}
