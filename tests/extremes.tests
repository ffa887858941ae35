import gapjoin { Gap, Late }
import ./helpers { Names, at, brief, each_kind }

const earliest = Moment.epoch() - (1 << 59) * 1us
const latest = Moment.epoch() + (1 << 59) * 1us

test "two empty streams have no answers, and can be finished twice" {
  var join: Names = each_kind(Gap.within(5s))
  expect join.finish().is_empty() and join.finish().is_empty()
  expect join.left_promise() == :ended and join.right_promise() == :ended
}

test "each stream has its own promise" {
  var join: Names = each_kind(Gap.within(5s))
  _ = join.promise_left(at(7s))
  expect join.left_promise() == :nothing_before(at(7s)) and join.right_promise() == :nothing_yet
}

test "a copy of a join and its original don't disturb each other" {
  var join: Names = each_kind(Gap.right_after(10m))
  expect brief(join.add_left("k", at(0s), "1")) == ""
  var other = copy join
  expect brief(other.finish()) == "1+"
  expect brief(join.add_right("k", at(4m), "10") + join.finish()) == "1+10"
}

test "the widest gap reaches from one end of time to the other" {
  (left, right) = each((earliest, latest), (latest, earliest))
  var join: Names = each_kind(Gap.within(latest - earliest))
  expect brief(join.add_left("k", left, "a") + join.add_right("k", right, "x") + join.finish())
    == "a+x"
}

test "a gap that reaches past the end of time doesn't pair the items that are there" {
  time = each(earliest, latest)
  var join: Names = each_kind(each(Gap { least: 1s, most: 5s }, Gap { least: -5s, most: -1s }))
  expect brief(join.add_left("k", time, "a") + join.add_right("k", time, "x") + join.finish())
    == "+x a+"
}

test "an item that's added twice counts as two" {
  gap = Gap.within(0s)
  var join = each(Names.all_pairs(gap), Names.nearest(gap))
  _ = join.add_left("k", at(1s), "a")
  _ = join.add_left("k", at(1s), "a")
  expect brief(join.add_right("k", at(1s), "x") + join.finish()) == "a+x a+x"
}

test "an item that's added twice can have two answers in a one-to-one join" {
  var join = Names.one_to_one(Gap.within(0s))
  _ = join.add_left("k", at(1s), "a")
  _ = join.add_left("k", at(1s), "a")
  expect brief(join.add_right("k", at(1s), "x") + join.finish()) == "a+x a+"
}

test "a lag that reaches past the start of time refuses nothing" {
  (newest, lag) = each((earliest, 1us), (earliest + 1s, 5s), (latest, latest - earliest))
  var join: Names = each_kind(Gap.within(0s))
  expect brief(join.set_left_lag(lag) + join.add_left("other", newest, "a")) == ""
  expect join.left_promise() == :nothing_before(earliest)
  outcomes = join.add_right("k", earliest, "x") + join.add_left("k", earliest, "b")
  expect brief((outcomes + join.finish()).filter(outcome => outcome is :pair(_, _))) == "b+x"
}

test "a lag is exact from one end of time to the other" {
  var join: Names = each_kind(Gap.within(0s))
  expect brief(join.set_right_lag(latest - earliest - 1us) + join.add_right("k", latest, "x")) == ""
  expect join.add_right("k", earliest, "y") fails Late { .. }
  expect brief(join.add_right("k", earliest + 1us, "z")) == ""
}
