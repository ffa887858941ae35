import gapjoin { Gap, Late }
import sim
import tasks
import ./minutes { Numbers, add_lefts, add_rights, at, brief, held }

const gap = Gap.right_after(10m)

fn each_kind() -> Numbers {
  each(Numbers.all_pairs(gap), Numbers.nearest(gap), Numbers.one_to_one(gap))
}

test "an item of any key moves its stream's promise on, and its call gives the answers" {
  var join = Numbers.all_pairs(gap)
  expect join.set_left_lag(2m).is_empty() and join.set_right_lag(2m).is_empty()
  add_lefts(edit join, [(0, 1)])
  expect brief(join.add_left("second", at(1), 2)) == ""
  expect brief(join.add_right("k", at(4), 10)) == "1+10"
  expect brief(join.add_right("third", at(13), 20)) == "" and join.held_left() == 1
  expect brief(join.add_right("third", at(14), 30)) == "2+" and join.held_left() == 0
}

test "an item may be just the lag behind, and the other stream has promised nothing" {
  var join = Numbers.all_pairs(gap)
  expect join.set_left_lag(2m).is_empty()
  add_lefts(edit join, [(10, 1)])
  expect join.left_promise() == :nothing_before(at(8))
  add_lefts(edit join, [(8, 2)])
  expect join.left_promise() == :nothing_before(at(8))
  expect join.add_left("k", at(7), 3) fails Late { time: at(7), promise: :nothing_before(at(8)) }
  expect join.right_promise() == :nothing_yet
  expect brief(join.add_right("k", at(0), 10)) == "+10"
}

test "with lags of zero, a one-to-one pair waits for a newer item on each stream" {
  var join = Numbers.one_to_one(gap)
  expect join.set_left_lag(0m).is_empty() and join.set_right_lag(0m).is_empty()
  add_lefts(edit join, [(0, 1)])
  add_rights(edit join, [(3, 10), (3, 5)])
  add_lefts(edit join, [(2, 2)])
  expect brief(join.add_right("k", at(4), 20)) == "1+5"
  expect brief(join.add_left("k", at(3), 3)) == "2+10"
  expect brief(join.finish()) == "3+20"
}

test "a lag counts the items from before it was set, and setting it gives the answers" {
  var join = Numbers.nearest(Gap.within(5m))
  add_lefts(edit join, [(10, 1)])
  add_rights(edit join, [(9, 10), (20, 20)])
  expect brief(join.set_right_lag(10m)) == "" and join.right_promise() == :nothing_before(at(10))
  expect brief(join.set_right_lag(9m)) == "1+10"
}

test "the stronger of a lag's promise and one made by hand applies" {
  var join = Numbers.all_pairs(gap)
  expect join.set_right_lag(5m).is_empty()
  add_lefts(edit join, [(0, 1)])
  expect join.right_promise() == :nothing_yet
  expect brief(join.promise_right(at(11))) == "1+"
  add_rights(edit join, [(12, 10)])
  expect join.right_promise() == :nothing_before(at(11))
  expect join.add_right("k", at(10), 20) fails Late { .. }
  add_rights(edit join, [(20, 30)])
  expect join.right_promise() == :nothing_before(at(15))
}

test "a new lag replaces the old one" {
  var join = Numbers.all_pairs(gap)
  expect join.set_left_lag(2m).is_empty()
  add_lefts(edit join, [(10, 1)])
  expect join.set_left_lag(5m).is_empty()
  add_lefts(edit join, [(20, 2)])
  expect join.left_promise() == :nothing_before(at(15))
  add_lefts(edit join, [(15, 3)])
  expect join.add_left("k", at(14), 4) fails Late { .. }
}

test "a longer lag doesn't let in the partner of an item that was reported unmatched" {
  var join = each_kind()
  expect join.set_left_lag(2m).is_empty()
  add_lefts(edit join, [(10, 1)])
  expect brief(join.add_right("k", at(7), 10)) == "+10"
  expect join.set_left_lag(5m).is_empty()
  expect join.add_left("k", at(6), 2) fails Late { time: at(6), promise: :nothing_before(at(8)) }
  add_lefts(edit join, [(12, 3)])
  expect join.left_promise() == :nothing_before(at(8))
  add_lefts(edit join, [(14, 4)])
  expect join.left_promise() == :nothing_before(at(9))
}

test "a lag doesn't reopen an ended stream" {
  var join = Numbers.nearest(gap)
  add_lefts(edit join, [(0, 1)])
  expect join.end_left().is_empty() and join.set_left_lag(5m).is_empty()
  expect join.left_promise() == :ended
  expect join.add_left("k", at(0), 2) fails Late { time: at(0), promise: :ended }
}

fn is_refused(join: Numbers, is_left: Bool, lag: Duration) -> Bool {
  _ = tasks.isolated(() => {
    var own = copy join
    if is_left { own.set_left_lag(lag) } else { own.set_right_lag(lag) }
  }) catch _ {
    return true
  }

  false
}

test "a negative lag panics, even on an ended stream" {
  sim.allow_panics(1)
  var join = each_kind()
  add_lefts(edit join, [(0, 1)])
  if each(false, true) { expect join.end_left().is_empty() }
  lag = each(-1m, -1us, 0s, 1us)
  expect is_refused(join, each(true, false), lag) == (lag < 0s)
}

test "an item that's dated far ahead makes those that follow it late, whatever the lag is then" {
  var join = each_kind()
  expect join.set_right_lag(2m).is_empty()
  add_lefts(edit join, [(0, 1)])
  expect brief(join.add_right("other", at(1_000_000), 10)) == "1+" and held(join) == (0, 1)
  expect join.set_right_lag(2_000_000m).is_empty()
  expect join.add_right("k", at(5), 20) fails Late { .. }
}

test "one right item gives both its pair and what its lag leaves unmatched" {
  var join = Numbers.all_pairs(gap)
  expect join.set_right_lag(0m).is_empty()
  add_lefts(edit join, [(0, 1), (15, 2)])
  expect brief(join.add_right("k", at(20), 10)) == "1+ 2+10" and held(join) == (1, 1)
}

test "one left item gives both its pair and what its lag leaves unmatched" {
  var join = Numbers.all_pairs(gap)
  expect join.set_left_lag(0m).is_empty()
  add_rights(edit join, [(0, 10), (25, 20)])
  expect brief(join.add_left("k", at(20), 1)) == "+10 1+20" and held(join) == (1, 1)
}

test "a left lag lets a nearest join drop the right items that can't be chosen any more" {
  var join = Numbers.nearest(Gap.right_before(10m))
  expect join.set_left_lag(2m).is_empty()
  add_rights(edit join, [(0, 10), (5, 20)])
  add_lefts(edit join, [(6, 1)])
  expect brief(join.add_left("k", at(7), 2)) == "+10"
  expect brief(join.promise_right(at(7))) == "1+20"
  expect brief(join.end_right()) == "2+20" and held(join) == (0, 1)
  expect brief(join.add_left("k", at(18), 3)) == "3+" and held(join) == (0, 0)
}

test "lags alone never release a one-to-one join's last pair" {
  var join = Numbers.one_to_one(gap)
  expect join.set_left_lag(0m).is_empty() and join.set_right_lag(0m).is_empty()
  add_lefts(edit join, [(0, 1)])
  add_rights(edit join, [(4, 10), (1000, 20)])
  expect held(join) == (1, 2)
  expect brief(join.promise_left(at(1))) == "1+10"
}
