import gapjoin { Join, Outcome }

// In the examples, an item's value is its name.
pub type Names = Join<Text, Text, Text>

pub fn at(seconds: Int) -> Moment { Moment.from_seconds(seconds) }

// Writes a pair as "a+x", and unmatched items as "a+" and "+x".
pub fn brief(outcomes: [Outcome<Text, Text, Text>]) -> Text {
  outcomes
    .map(outcome => match outcome {
      :pair(left, right) => "{left.value}+{right.value}"
      :unmatched_left(left) => "{left.value}+"
      :unmatched_right(right) => "+{right.value}"
    })
    .join(" ")
}
