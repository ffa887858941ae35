import gapjoin { Gap, Join, Late, Outcome }
import ./helpers { Numbers, add_lefts, add_rights, at, held, is_lower, sorted_brief }

fn is_less(a: Int, b: Int) -> Bool { a < b }

fn is_greater(a: Int, b: Int) -> Bool { a > b }

test "two items don't share a partner as in a nearest join, in any order of arrival" {
  var items = [(true, 0m, 1), (true, 2m, 2), (false, 3m, 10), (false, 5m, 20)]
  for i in 0..3 { items.swap(i, each(i..4)) }
  gap = Gap.right_after(10m)
  var join = Numbers.one_to_one(gap), nearest = Numbers.nearest(gap)
  for (is_left, time, value) in items {
    if is_left {
      add_lefts(edit join, [(time, value)])
      add_lefts(edit nearest, [(time, value)])
    } else {
      add_rights(edit join, [(time, value)])
      add_rights(edit nearest, [(time, value)])
    }
  }

  expect sorted_brief(join.finish()) == "1+10 2+20"
  expect sorted_brief(nearest.finish()) == "+20 1+10 2+10"
}

test "a pair waits while an older left item could take its right item" {
  var join = Numbers.one_to_one(Gap.right_after(10m))
  add_lefts(edit join, [(5m, 2)])
  add_rights(edit join, [(6m, 10)])
  expect sorted_brief(join.promise_right(at(7m))) == ""
  add_lefts(edit join, [(3m, 1)])
  expect sorted_brief(join.promise_left(at(3m))) == ""
  expect sorted_brief(join.promise_left(at(4m))) == "1+10" and held(join) == (1, 0)
  expect sorted_brief(join.promise_right(at(15m))) == ""
  expect sorted_brief(join.promise_right(at(16m))) == "2+" and held(join) == (0, 0)
}

test "an unmatched item only waits for those that could have been its partner" {
  var join = Numbers.one_to_one(Gap.right_after(10m))
  add_lefts(edit join, [(0m, 1), (1m, 2), (20m, 3)])
  add_rights(edit join, [(4m, 10)])
  expect sorted_brief(join.promise_right(at(31m))) == "3+" and held(join) == (2, 1)
  expect sorted_brief(join.promise_left(at(1m))) == "1+10 2+"
}

test "a left item takes the first right item, even if a later one is nearer" {
  var join = Numbers.one_to_one(Gap.within(5m))
  add_rights(edit join, [(5m, 10), (10m, 20), (15m, 30), (21m, 40)])
  add_lefts(edit join, [(10m, 1), (15m, 3)])
  expect join.add_left("other", at(10m), 2).is_empty()
  expect sorted_brief(join.finish()) == "+30 +40 1+10 2+ 3+20"
}

test "a tie goes to the lesser value, or by the caller's comparisons" {
  gap = Gap.right_after(10m)
  is_by_greatest = each(false, true)
  var join = if is_by_greatest {
    Numbers.one_to_one_by(gap, is_greater, is_greater)
  } else {
    Numbers.one_to_one(gap)
  }

  add_lefts(edit join, [(0m, 7), (0m, 3), (0m, 3)])
  add_rights(edit join, [(10m, 9), (10m, 8)])
  expect sorted_brief(join.finish()) == if is_by_greatest { "3+ 3+8 7+9" } else { "3+8 3+9 7+" }
}

test "each side goes by its own comparison" {
  var join = Numbers.one_to_one_by(Gap.right_after(10m), is_greater, is_less)
  add_lefts(edit join, [(0m, 1), (0m, 2)])
  add_rights(edit join, [(3m, 20), (3m, 10)])
  expect sorted_brief(join.finish()) == "1+20 2+10"
}

test "a payment that's delivered twice pays for two orders" {
  var join = Numbers.one_to_one(Gap.right_after(10m))
  add_lefts(edit join, [(0m, 1), (2m, 2)])
  add_rights(edit join, [(3m, 10), (3m, 10), (5m, 20)])
  expect sorted_brief(join.finish()) == "+20 1+10 2+10"
}

test "a late item is refused, and takes nobody's partner" {
  var join = Numbers.one_to_one(Gap.right_after(10m))
  add_lefts(edit join, [(0m, 1)])
  add_rights(edit join, [(2m, 10), (4m, 20)])
  expect sorted_brief(join.promise_left(at(4m))) == ""
  expect sorted_brief(join.promise_right(at(3m))) == "1+10"
  expect join.add_left("k", at(3m), 2) fails Late { time: at(3m), promise: :nothing_before(at(4m)) }
  expect held(join) == (0, 1)
  add_lefts(edit join, [(4m, 3)])
  expect sorted_brief(join.end_left()) == ""
  expect sorted_brief(join.promise_right(at(5m))) == "3+20"
}

test "a right item can be unmatched before its own stream's promise has passed it" {
  var join = Numbers.one_to_one(Gap.right_after(10m))
  add_lefts(edit join, [(0m, 1)])
  add_rights(edit join, [(2m, 10), (4m, 20)])
  expect sorted_brief(join.end_left()) == ""
  expect sorted_brief(join.promise_right(at(3m))) == "+20 1+10" and held(join) == (0, 0)
}

test "300,000 items that tie on each side are paired in order of value" {
  set_time_limit(120s)
  var join = Numbers.one_to_one(Gap.right_after(10m))
  for value in reverse 1..=300_000 { add_lefts(edit join, [(0m, value)]) }
  for value in reverse 1..300_000 { add_rights(edit join, [(1m, value)]) }
  outcomes = join.finish()
  expect outcomes.size == 300_000
  expect Set.of(outcomes.filter_map(outcome => match outcome {
    :pair(left, right) if left.value == right.value => some(left.value)
    else => none
  })).size == 299_999

  expect sorted_brief(outcomes.filter(outcome => outcome is not :pair(_, _))) == "300000+"
}

test "the order of arrival doesn't decide which of two floats goes first, on either side" {
  (first, second) = each((21.5, F64.nan()), (-0.0, 0.0))
  var join = Join<Int, F64, F64>.one_to_one_by(Gap.within(0s), is_lower, is_lower)
  for value in each([first, second], [second, first]) {
    _ = join.add_left(1, at(0m), value)
    _ = join.add_right(2, at(0m), value)
  }

  _ = join.add_right(1, at(0m), 1.0)
  _ = join.add_left(2, at(0m), 1.0)
  winners = join.finish().filter_map(outcome => match outcome {
    :pair(left, right) => some((if left.key == 1 { left.value } else { right.value }).bits())
    else => none
  })

  expect winners == [first.bits(), first.bits()]
}
