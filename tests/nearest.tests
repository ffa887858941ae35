import gapjoin { Gap, Join }
import ./helpers { Names, at, brief, is_lower }

test "a partner is given only once no nearer one can come" {
  var join = Names.nearest(Gap.within(60s))
  expect brief(join.add_left("k", at(100s), "a")) == ""
  expect brief(join.add_right("k", at(90s), "x")) == ""
  expect brief(join.promise_right(at(110s) - 1us)) == ""
  expect brief(join.promise_right(at(110s))) == "a+x"
}

test "a nearer partner takes over, and the first is unmatched once no other left item can come" {
  var join = Names.nearest(Gap.within(60s))
  _ = join.add_left("k", at(100s), "a")
  _ = join.add_right("k", at(90s), "x")
  expect brief(join.end_left()) == ""
  expect brief(join.add_right("k", at(103s), "y")) == "+x"
  expect brief(join.promise_right(at(103s))) == ""
  expect brief(join.promise_right(at(103s) + 1us)) == "a+y"
  expect join.held_left() == 0 and join.held_right() == 0
}

test "a tie goes to the earlier item and then the lesser value, in any order of arrival" {
  var rights = [(95s, "x"), (95s, "y"), (105s, "w")]
  rights.swap(0, each(0..3))
  rights.swap(1, each(1..3))
  var join = Names.nearest(Gap.within(60s))
  var outcomes = join.add_left("k", at(100s), "a")
  for (time, name) in rights { outcomes += join.add_right("k", at(time), name) }
  expect brief(outcomes + join.finish()) == "+y +w a+x"
}

test "several left items may choose the same partner" {
  var join = Names.nearest(Gap.within(5s))
  _ = join.add_right("k", at(10s), "x")
  for (time, name) in [(8s, "a"), (12s, "b"), (16s, "c")] { _ = join.add_left("k", at(time), name) }
  expect brief(join.finish()) == "a+x b+x c+"
}

test "a right item that's been superseded is dropped long before the gap runs out" {
  var join = Names.nearest(Gap.right_before(24h))
  _ = join.add_right("k", at(10s), "x")
  _ = join.add_right("k", at(20s), "y")
  expect brief(join.promise_left(at(20s) - 1us)) == ""
  expect brief(join.promise_left(at(20s))) == "+x"
  expect join.held_right() == 1
}

data Reading { celsius: F64, is_calibrated: Bool }

fn is_more_trusted(a: Reading, b: Reading) -> Bool { a.is_calibrated and not b.is_calibrated }

test "the caller's comparison breaks a tie, and after that the first to arrive wins" {
  var join = Join<Int, (), Reading>.nearest_by(Gap.within(5s), is_more_trusted)
  for (celsius, is_calibrated) in [(19.0, false), (21.5, true), (20.0, true)] {
    _ = join.add_right(1, at(10s), Reading { celsius, is_calibrated })
  }

  _ = join.add_left(1, at(10s), ())
  expect join.finish() is [:pair(_, right)] and right.value.celsius == 21.5
}

// The value that a left item gets, when these arrive in this order and all have the same time.
fn winner(values: [F64]) -> F64 {
  var join = Join<Int, (), F64>.nearest_by(Gap.within(5s), is_lower)
  for value in values { _ = join.add_right(1, at(10s), value) }
  _ = join.add_left(1, at(10s), ())
  [:pair(_, right)] = join.finish() else panic("the left item has a partner")
  right.value
}

// `nearest` doesn't take floats, as test/floats.sh checks. This is the README's way to join them.
test "the order of arrival doesn't decide which of two floats is the nearest partner" {
  (a, b) = each((21.5, F64.nan()), (21.5, -F64.nan()), (-0.0, 0.0))
  expect winner([a, b]).bits() == a.bits() and winner([b, a]).bits() == a.bits()
}
