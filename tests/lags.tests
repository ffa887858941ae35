import gapjoin { Gap, Late }
import sim
import ./helpers { Numbers, add_lefts, add_rights, at, each_kind, held, panics, sorted_brief }

const gap = Gap.right_after(10m)

test "an item of any key moves its stream's promise on, and its call gives the answers" {
  var join = Numbers.all_pairs(gap)
  expect join.set_left_lag(2m).is_empty() and join.set_right_lag(2m).is_empty()
  add_lefts(edit join, [(0m, 1)])
  expect sorted_brief(join.add_left("second", at(1m), 2)) == ""
  expect sorted_brief(join.add_right("k", at(4m), 10)) == "1+10"
  expect sorted_brief(join.add_right("third", at(13m), 20)) == "" and join.held_left() == 1
  expect sorted_brief(join.add_right("third", at(14m), 30)) == "2+" and join.held_left() == 0
}

test "an item may be just the lag behind, and the other stream has promised nothing" {
  var join = Numbers.all_pairs(gap)
  expect join.set_left_lag(2m).is_empty()
  add_lefts(edit join, [(10m, 1)])
  expect join.left_promise() == :nothing_before(at(8m))
  add_lefts(edit join, [(8m, 2)])
  expect join.left_promise() == :nothing_before(at(8m))
  expect join.add_left("k", at(7m), 3) fails Late { time: at(7m), promise: :nothing_before(at(8m)) }
  expect join.right_promise() == :nothing_yet
  expect sorted_brief(join.add_right("k", at(0m), 10)) == "+10"
}

test "with lags of zero, a one-to-one pair waits for a newer item on each stream" {
  var join = Numbers.one_to_one(gap)
  expect join.set_left_lag(0m).is_empty() and join.set_right_lag(0m).is_empty()
  add_lefts(edit join, [(0m, 1)])
  add_rights(edit join, [(3m, 10), (3m, 5)])
  add_lefts(edit join, [(2m, 2)])
  expect sorted_brief(join.add_right("k", at(4m), 20)) == "1+5"
  expect sorted_brief(join.add_left("k", at(3m), 3)) == "2+10"
  expect sorted_brief(join.finish()) == "3+20"
}

test "a lag counts the items from before it was set, and setting it gives the answers" {
  var join = Numbers.nearest(Gap.within(5m))
  add_lefts(edit join, [(10m, 1)])
  add_rights(edit join, [(9m, 10), (20m, 20)])
  expect sorted_brief(join.set_right_lag(10m)) == ""
    and join.right_promise() == :nothing_before(at(10m))
  expect sorted_brief(join.set_right_lag(9m)) == "1+10"
}

test "the stronger of a lag's promise and one made by hand applies" {
  var join = Numbers.all_pairs(gap)
  expect join.set_right_lag(5m).is_empty()
  add_lefts(edit join, [(0m, 1)])
  expect join.right_promise() == :nothing_yet
  expect sorted_brief(join.promise_right(at(11m))) == "1+"
  add_rights(edit join, [(12m, 10)])
  expect join.right_promise() == :nothing_before(at(11m))
  expect join.add_right("k", at(10m), 20) fails Late { .. }
  add_rights(edit join, [(20m, 30)])
  expect join.right_promise() == :nothing_before(at(15m))
}

test "a new lag replaces the old one" {
  var join = Numbers.all_pairs(gap)
  expect join.set_left_lag(2m).is_empty()
  add_lefts(edit join, [(10m, 1)])
  expect join.set_left_lag(5m).is_empty()
  add_lefts(edit join, [(20m, 2)])
  expect join.left_promise() == :nothing_before(at(15m))
  add_lefts(edit join, [(15m, 3)])
  expect join.add_left("k", at(14m), 4) fails Late { .. }
}

test "a longer lag doesn't let in the partner of an item that was reported unmatched" {
  var join: Numbers = each_kind(gap)
  expect join.set_left_lag(2m).is_empty()
  add_lefts(edit join, [(10m, 1)])
  expect sorted_brief(join.add_right("k", at(7m), 10)) == "+10"
  expect join.set_left_lag(5m).is_empty()
  expect join.add_left("k", at(6m), 2) fails Late { time: at(6m), promise: :nothing_before(at(8m)) }
  add_lefts(edit join, [(12m, 3)])
  expect join.left_promise() == :nothing_before(at(8m))
  add_lefts(edit join, [(14m, 4)])
  expect join.left_promise() == :nothing_before(at(9m))
}

test "a lag doesn't reopen an ended stream" {
  var join = Numbers.nearest(gap)
  add_lefts(edit join, [(0m, 1)])
  expect join.end_left().is_empty() and join.set_left_lag(5m).is_empty()
  expect join.left_promise() == :ended
  expect join.add_left("k", at(0m), 2) fails Late { time: at(0m), promise: :ended }
}

test "a negative lag panics, even on an ended stream" {
  sim.allow_panics(1)
  var join: Numbers = each_kind(gap)
  add_lefts(edit join, [(0m, 1)])
  if each(false, true) { expect join.end_left().is_empty() }
  lag = each(-1m, -1us, 0s, 1us)
  is_left = each(true, false)
  is_refused = panics(() => {
    var own = copy join
    if is_left { own.set_left_lag(lag) } else { own.set_right_lag(lag) }
  })

  expect is_refused == (lag < 0s)
}

test "an item that's dated far ahead makes those that follow it late, whatever the lag is then" {
  var join: Numbers = each_kind(gap)
  expect join.set_right_lag(2m).is_empty()
  add_lefts(edit join, [(0m, 1)])
  expect sorted_brief(join.add_right("other", at(1_000_000m), 10)) == "1+" and held(join) == (0, 1)
  expect join.set_right_lag(2_000_000m).is_empty()
  expect join.add_right("k", at(5m), 20) fails Late { .. }
}

test "one right item gives both its pair and what its lag leaves unmatched" {
  var join = Numbers.all_pairs(gap)
  expect join.set_right_lag(0m).is_empty()
  add_lefts(edit join, [(0m, 1), (15m, 2)])
  expect sorted_brief(join.add_right("k", at(20m), 10)) == "1+ 2+10" and held(join) == (1, 1)
}

test "one left item gives both its pair and what its lag leaves unmatched" {
  var join = Numbers.all_pairs(gap)
  expect join.set_left_lag(0m).is_empty()
  add_rights(edit join, [(0m, 10), (25m, 20)])
  expect sorted_brief(join.add_left("k", at(20m), 1)) == "+10 1+20" and held(join) == (1, 1)
}

test "a left lag lets a nearest join drop the right items that can't be chosen any more" {
  var join = Numbers.nearest(Gap.right_before(10m))
  expect join.set_left_lag(2m).is_empty()
  add_rights(edit join, [(0m, 10), (5m, 20)])
  add_lefts(edit join, [(6m, 1)])
  expect sorted_brief(join.add_left("k", at(7m), 2)) == "+10"
  expect sorted_brief(join.promise_right(at(7m))) == "1+20"
  expect sorted_brief(join.end_right()) == "2+20" and held(join) == (0, 1)
  expect sorted_brief(join.add_left("k", at(18m), 3)) == "3+" and held(join) == (0, 0)
}

test "lags alone never release a one-to-one join's last pair" {
  var join = Numbers.one_to_one(gap)
  expect join.set_left_lag(0m).is_empty() and join.set_right_lag(0m).is_empty()
  add_lefts(edit join, [(0m, 1)])
  add_rights(edit join, [(4m, 10), (1000m, 20)])
  expect held(join) == (1, 2)
  expect sorted_brief(join.promise_left(at(1m))) == "1+10"
}
