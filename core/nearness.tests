fn at(micros: Int) -> Moment { Moment.epoch() + micros * 1us }

test "a left item waits only as long as a better partner could come" {
  gap = Gap.within(10us)
  expect last_chance(gap, at(100), none) == 110
  expect last_chance(gap, at(100), at(104)) == 104
  expect last_chance(gap, at(100), at(96)) == 103
  expect last_chance(gap, at(100), at(100)) == 100
  expect last_chance(Gap.right_before(10us), at(100), at(96)) == 100
}

test "neighbors split the times between them, and the earlier gets the midpoint" {
  gap = Gap.within(10us)
  expect territory(gap, none, at(-100), none) == Span { first: -110, last: -90 }
  expect territory(gap, at(-104), at(-100), at(-95)) == Span { first: -101, last: -98 }
}

test "a neighbor takes nothing that's out of its reach" {
  expect territory(Gap.right_before(10us), at(96), at(100), at(108))
    == Span { first: 100, last: 107 }
}
