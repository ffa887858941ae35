import gapjoin { Gap, Join, Outcome }
import tasks

// In the tests, answers name items by their values.
pub type Names = Join<Text, Text, Text>
pub type Numbers = Join<Text, Int, Int>

pub fn at(since_epoch: Duration) -> Moment { Moment.epoch() + since_epoch }

// Runs the test once for each kind of join.
pub fn each_kind<V: Key + Ordered + Copy + Owned>(gap: Gap) -> Join<Text, V, V> {
  each(Join<Text, V, V>.all_pairs(gap), Join.nearest(gap), Join.one_to_one(gap))
}

// Writes a pair as "a+x", and unmatched items as "a+" and "+x", in the order that they came.
pub fn brief<V: Shown>(outcomes: [Outcome<Text, V, V>]) -> Text { words(outcomes).join(" ") }

// The same, for a test that leaves the order of the answers open.
pub fn sorted_brief<V: Shown>(outcomes: [Outcome<Text, V, V>]) -> Text {
  words(outcomes).sorted().join(" ")
}

fn words<V: Shown>(outcomes: [Outcome<Text, V, V>]) -> List<Text> {
  outcomes.map(outcome => match outcome {
    :pair(left, right) => "{left.value}+{right.value}"
    :unmatched_left(left) => "{left.value}+"
    :unmatched_right(right) => "+{right.value}"
  })
}

// Adds items, each a time and a value, none of which may give an answer.
pub fn add_lefts(edit join: Numbers, items: [(Duration, Int)]) {
  for (time, value) in items { expect join.add_left("k", at(time), value).is_empty() }
}

pub fn add_rights(edit join: Numbers, items: [(Duration, Int)]) {
  for (time, value) in items { expect join.add_right("k", at(time), value).is_empty() }
}

pub fn held(join: Numbers) -> (Int, Int) { (join.held_left(), join.held_right()) }

// The README's way to compare floats.
pub fn is_lower(a: F64, b: F64) -> Bool { a.ordered_bits() < b.ordered_bits() }

pub fn panics<T: Copy + Owned>(call: fn() -> T) -> Bool {
  _ = tasks.isolated(() => call()) catch _ { return true }
  false
}
