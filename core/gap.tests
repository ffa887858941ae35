const noon = Moment.from_seconds(12 * 3600)

fn span(first: Moment, last: Moment) -> Span { Span { first: first.micros(), last: last.micros() } }

test "each kind of gap reaches in the direction that it names" {
  expect right_times(Gap.within(5s), noon) == span(noon - 5s, noon + 5s)
  expect right_times(Gap.right_after(5s), noon) == span(noon, noon + 5s)
  expect right_times(Gap.right_before(5s), noon) == span(noon - 5s, noon)
}

test "a right item looks the opposite way" {
  expect left_times(Gap { least: 1s, most: 5s }, noon) == span(noon - 5s, noon - 1s)
}

test "a gap isn't clamped at the end of time" {
  latest = Moment.epoch() + (1 << 59) * 1us
  expect not right_times(Gap { least: 1s, most: 5s }, latest).has(latest.micros())
}
