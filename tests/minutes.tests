import gapjoin { Join, Outcome }

// Times are minutes, and answers name items by their values.
pub type Numbers = Join<Text, Int, Int>

pub fn at(minutes: Int) -> Moment { Moment.epoch() + minutes * 1m }

// Writes a pair as "1+10", and unmatched items as "1+" and "+10", in a fixed order.
pub fn brief(outcomes: [Outcome<Text, Int, Int>]) -> Text {
  outcomes
    .map(outcome => match outcome {
      :pair(left, right) => "{left.value}+{right.value}"
      :unmatched_left(left) => "{left.value}+"
      :unmatched_right(right) => "+{right.value}"
    })
    .sorted()
    .join(" ")
}

// Adds items, each a time and a value, none of which may give an answer.
pub fn add_lefts(edit join: Numbers, items: [(Int, Int)]) {
  for (time, value) in items { expect join.add_left("k", at(time), value).is_empty() }
}

pub fn add_rights(edit join: Numbers, items: [(Int, Int)]) {
  for (time, value) in items { expect join.add_right("k", at(time), value).is_empty() }
}

pub fn held(join: Numbers) -> (Int, Int) { (join.held_left(), join.held_right()) }
