import gapjoin { Gap }
import sim
import ./helpers { panics }

test "a gap whose least is above its most is refused" {
  sim.allow_panics(1)
  least = each(-5s, 0s, 5s)
  expect panics(() => Gap { least, most: least - 1us })
  expect not panics(() => Gap { least, most: least })
}

test "a named gap with a negative limit is refused" {
  sim.allow_panics(3)
  limit = each(-24h, -1us, 0s, 1us)
  expect panics(() => Gap.within(limit)) == (limit < 0s)
  expect panics(() => Gap.right_after(limit)) == (limit < 0s)
  expect panics(() => Gap.right_before(limit)) == (limit < 0s)
}
