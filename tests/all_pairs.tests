import gapjoin { Gap, Late }
import ./helpers { Names, at, brief }

test "a pair is reported when its second item arrives" {
  var join = Names.all_pairs(Gap.within(5s))
  expect brief(join.add_right("k", at(12s), "y")) == ""
  expect brief(join.add_right("k", at(8s), "x")) == ""
  expect brief(join.add_left("k", at(10s), "a")) == "a+x a+y"
  expect brief(join.add_right("k", at(10s), "z")) == "a+z"
  expect brief(join.finish()) == ""
}

test "partners share a key, and may be at either limit of the gap" {
  var join = Names.all_pairs(Gap { least: 2s, most: 5s })
  _ = join.add_left("k", at(10s), "a")
  expect brief(join.add_right("k", at(12s) - 1us, "early")) == ""
  expect brief(join.add_right("k", at(12s), "x")) == "a+x"
  expect brief(join.add_right("other", at(13s), "stranger")) == ""
  expect brief(join.add_right("k", at(15s), "y")) == "a+y"
  expect brief(join.add_right("k", at(15s) + 1us, "late")) == ""
  expect brief(join.finish()) == "+early +stranger +late"
}

test "an item is unmatched once the other stream has passed its last chance" {
  var join = Names.all_pairs(Gap.right_after(5s))
  _ = join.add_left("a", at(10s), "a")
  _ = join.add_right("x", at(30s), "x")
  expect brief(join.promise_right(at(15s))) == ""
  expect brief(join.promise_right(at(15s) + 1us)) == "a+"
  expect brief(join.promise_left(at(30s))) == ""
  expect brief(join.promise_left(at(30s) + 1us)) == "+x"
}

test "an item whose chance has passed meets those that are held, and isn't held itself" {
  var join = Names.all_pairs(Gap.within(5s))
  _ = join.add_right("k", at(10s), "x")
  expect brief(join.end_right()) == ""
  expect brief(join.add_left("k", at(11s), "a")) == "a+x"
  expect brief(join.add_left("k", at(20s), "b")) == "b+"
  expect join.held_left() == 0 and join.held_right() == 1
}

test "an item that breaks its stream's promise is refused" {
  var join = Names.all_pairs(Gap.within(5s))
  _ = join.add_right("k", at(10s), "x")
  _ = join.promise_left(at(10s))
  _ = join.promise_left(at(0s))
  expect join.add_left("k", at(9s), "a") fails Late {
    time: at(9s),
    promise: :nothing_before(at(10s)),
  }

  expect brief(join.finish()) == "+x"
  expect join.add_right("k", at(99s), "y") fails Late { time: at(99s), promise: :ended }
}

test "a refusal says which promise was broken" {
  start = "an item from 1970-01-01T00:00:09.000Z came after its stream had"
  late = Late { time: at(9s), promise: :nothing_before(at(10s)) }
  expect "{late}" == "{start} promised nothing before 1970-01-01T00:00:10.000Z"
  expect "{Late { ..late, promise: :ended }}" == "{start} ended"
}
