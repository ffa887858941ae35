import /tests/helpers { at }

test "a left item waits only as long as a better partner could come" {
  gap = Gap.within(10us)
  expect last_chance(gap, at(100us), none) == 110
  expect last_chance(gap, at(100us), at(104us)) == 104
  expect last_chance(gap, at(100us), at(96us)) == 103
  expect last_chance(gap, at(100us), at(100us)) == 100
  expect last_chance(Gap.right_before(10us), at(100us), at(96us)) == 100
}

test "neighbors split the times between them, and the earlier gets the midpoint" {
  gap = Gap.within(10us)
  expect territory(gap, none, at(-100us), none) == Span { first: -110, last: -90 }
  expect territory(gap, at(-104us), at(-100us), at(-95us)) == Span { first: -101, last: -98 }
}

test "a neighbor takes nothing that's out of its reach" {
  expect territory(Gap.right_before(10us), at(96us), at(100us), at(108us))
    == Span { first: 100, last: 107 }
}
