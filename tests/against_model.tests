import gapjoin { Gap, Item, Join, Late, Outcome, Promise }
import random
import ./helpers { at }
import ./model { Answer, Event, Kind, Model, all_times }

type Side = left | right

// Runs the package and the model side by side, and compares them after each call.
// The model's keys are positions in `keys`.
type Trial<K: Key + Ordered + Copy + Owned> {
  join: Join<K, Int, Int>,
  keys: List<K>,
  model: Model,
  answers: List<Answer> = [],
}

fn by_remainder(a: Int, b: Int, divisor: Int) -> Bool { a % divisor < b % divisor }

fn by_remainder_then_greatest(a: Int, b: Int, divisor: Int) -> Bool {
  (a % divisor, b) < (b % divisor, a)
}

fn Trial.new(kind: Kind, least: Int, most: Int, take keys: List<K>) -> Trial<K> {
  gap = Gap { least: least * 1us, most: most * 1us }
  join: Join<K, Int, Int> = match kind {
    :all_pairs => Join.all_pairs(gap)
    :nearest => Join.nearest(gap)
    :nearest_by_greatest => Join.nearest_by(gap, by_remainder_then_greatest(_, _, 3))
    :nearest_by_arrival => Join.nearest_by(gap, by_remainder(_, _, 3))
    :one_to_one => Join.one_to_one(gap)
    :one_to_one_by_greatest => Join.one_to_one_by(
      gap,
      by_remainder_then_greatest(_, _, 2),
      by_remainder_then_greatest(_, _, 3),
    )
    :one_to_one_by_arrival => Join.one_to_one_by(gap, by_remainder(_, _, 2), by_remainder(_, _, 3))
  }

  Trial { join, keys, model: Model { kind, least, most } }
}

fn Trial.add(edit self, side: Side, event: Event) {
  Event { time, value, .. } = event
  key = @keys[event.key]
  match side {
    :left if @model.left_future.has(time) => {
      @model.lefts.push(event)
      @model.apply_lags()
      @compare(@join.add_left(key, at(time * 1us), value))
    }
    :right if @model.right_future.has(time) => {
      @model.rights.push(event)
      @model.apply_lags()
      @compare(@join.add_right(key, at(time * 1us), value))
    }
    :left => expect @join.add_left(key, at(time * 1us), value) fails Late { .. }
    :right => expect @join.add_right(key, at(time * 1us), value) fails Late { .. }
  }
}

fn Trial.promise(edit self, side: Side, earliest: Int) {
  edit future = if side is :left { @model.left_future } else { @model.right_future }
  future.retain(time => time >= earliest)
  outcomes = match side {
    :left => @join.promise_left(at(earliest * 1us))
    :right => @join.promise_right(at(earliest * 1us))
  }

  @compare(outcomes)
}

fn Trial.set_lag(edit self, side: Side, lag: Int) {
  if side is :left { @model.left_lag = lag } else { @model.right_lag = lag }
  @model.apply_lags()
  outcomes = match side {
    :left => @join.set_left_lag(lag * 1us)
    :right => @join.set_right_lag(lag * 1us)
  }

  @compare(outcomes)
}

fn Trial.end(edit self, side: Side) {
  edit future = if side is :left { @model.left_future } else { @model.right_future }
  future.clear()
  @compare(if side is :left { @join.end_left() } else { @join.end_right() })
}

fn Trial.finish(edit self) {
  @model.left_future.clear()
  @model.right_future.clear()
  @compare(@join.finish())
  expect in_order(@answers) == in_order(@model.complete_join())
}

// No answer may be early, late or repeated, and no item may be held for too long.
fn Trial.compare(edit self, outcomes: [Outcome<K, Int, Int>]) {
  lefts = @model.lefts
  rights = @model.rights
  for outcome in outcomes {
    @answers.push(match outcome {
      :pair(a, b) => Answer { left: @value_of(a, lefts), right: @value_of(b, rights) }
      :unmatched_left(a) => Answer { left: @value_of(a, lefts), right: none }
      :unmatched_right(b) => Answer { left: none, right: @value_of(b, rights) }
    })
  }

  expect in_order(@answers) == in_order(@model.certain_answers())
  expect @join.held_left() == @model.held_left()
  expect @join.held_right() == @model.held_right()
  expect @join.left_promise() == promise_of(@model.left_future)
  expect @join.right_promise() == promise_of(@model.right_future)
}

fn promise_of(future: [Int]) -> Promise {
  earliest = future.first() else return :ended
  if future == all_times() { :nothing_yet } else { :nothing_before(at(earliest * 1us)) }
}

// An item has to come out as it went in.
fn Trial.value_of(self, item: Item<K, Int>, added: [Event]) -> Int {
  expect @keys.find(item.key) is some(key)
    and added.has(Event { key, time: item.time.micros(), value: item.value })
  item.value
}

fn in_order(answers: [Answer]) -> List<Answer> {
  answers.sorted_by(answer => (answer.left else -1, answer.right else -1))
}

type SmallKey = Int where 0 <= it <= 1
type SmallTime = Int where -4 <= it <= 12
type Offset = Int where -8 <= it <= 8
type SmallLag = Int where 0 <= it <= 16

type Step =
  | add(Side, SmallKey, SmallTime)
  | promise(Side, SmallTime)
  | set_lag(Side, SmallLag)
  | end(Side)

test "any calls agree with the model" (kind: Kind, a: Offset, b: Offset, steps: List<Step>) {
  // `stet test --for` draws hundreds of steps, and the model starts again after each of them.
  set_time_limit(5m)
  var trial = Trial<Int>.new(kind, min(a, b), max(a, b), [0, 1])
  for value, step in steps {
    match step {
      :add(side, key, time) => trial.add(side, Event { key, time, value })
      :promise(side, earliest) => trial.promise(side, earliest)
      :set_lag(side, lag) => trial.set_lag(side, lag)
      :end(side) => trial.end(side)
    }
  }

  trial.finish()
}

// Generated steps soon end a stream or make its items late. Here each stream moves on a little at a
// time, and its items arrive out of order, so that many are held at once.
fn run_gradual_streams<K: Key + Ordered + Copy + Owned>(kind: Kind, seed: u64, take keys: List<K>) {
  var rng = random.new(seed)
  least = rng.below(25) - 15
  var trial = Trial<K>.new(kind, least, least + rng.below(20), keys), promised = [0, 0]
  for serial in 0..60 {
    side = Side.all[rng.below(2)]
    edit earliest = promised[Int(side)]
    if rng.below(3) == 0 {
      earliest = min(earliest + rng.below(5), 40)
      trial.promise(side, earliest)
    } else {
      // Values are unique, but aren't in the order of arrival.
      value = rng.below(10) * 100 + serial
      key = rng.below(keys.size)
      trial.add(side, Event { key, time: earliest - 1 + rng.below(14), value })
    }
  }

  trial.finish()
}

test "streams that move on gradually agree with the model" {
  run_gradual_streams<Int>(each(Kind.all), u64(each(0..300)), [0, 1])
}

// Each feed runs on at its own pace, and is sometimes further out of order than its lag allows.
test "feeds whose lags grow and shrink agree with the model" {
  var rng = random.new(each(0..150))
  least = rng.below(25) - 15
  var trial = Trial<Int>.new(each(Kind.all), least, least + rng.below(20), [0, 1]), clocks = [0, 0]
  for serial in 0..60 {
    side = Side.all[rng.below(2)]
    edit now = clocks[Int(side)]
    now = min(now + rng.below(4), 50)
    match rng.below(12) {
      0 | 1 => trial.set_lag(side, rng.below(12))
      2 => trial.promise(side, now - rng.below(12))
      else => {
        value = rng.below(10) * 100 + serial
        trial.add(side, Event { key: rng.below(2), time: now - rng.below(9), value })
      }
    }
  }

  trial.finish()
}

// In this test and the next, the first key shares one part with each of the others.
test "a key can be a tuple" {
  keys: List<(Text, Int)> = [("b", 1), ("b", 0), ("a", 1)]
  run_gradual_streams(each(Kind.all), u64(each(0..20)), keys)
}

data Account { bank: Text, number: Int }

Account is Ordered

test "a key can be a record" {
  keys = [("b", 1), ("b", 0), ("a", 1)].map(((bank, number)) => Account { bank, number })
  run_gradual_streams(each(Kind.all), u64(each(0..20)), keys)
}

test "the same items give the same answers in any order, under the tightest promises" {
  // The other kinds leave some ties to the order of arrival.
  kind = each(Kind.all_pairs, :nearest, :nearest_by_greatest, :one_to_one, :one_to_one_by_greatest)
  var rng = random.new(each(0..40))
  least = rng.below(13) - 8
  most = least + rng.below(10)
  var arrivals = List.filled_by(16, value => {
    (Side.all[rng.below(2)], Event { key: rng.below(2), time: rng.below(12), value })
  })

  var results = Set<List<Answer>>()
  for _ in 0..6 {
    rng.shuffle(edit arrivals)
    var trial = Trial<Int>.new(kind, least, most, [0, 1])
    for position, (side, event) in arrivals {
      trial.add(side, event)
      to_come = arrivals[position + 1..].filter(arrival => arrival.0 == side)
      match to_come.map(arrival => arrival.1.time).min() {
        some(earliest) => trial.promise(side, earliest)
        none => trial.end(side)
      }
    }

    trial.finish()
    results.add(in_order(trial.answers))
  }

  expect results.size == 1
}

// The most pairs that these items can make, found by trying every way to pair them.
fn most_pairs(model: Model, lefts: [Event], rights: [Event]) -> Int {
  left = lefts.first() else return 0
  var most = most_pairs(model, lefts[1..], rights)
  for right in rights.filter(right => model.fits(left, right)) {
    most = max(most, 1 + most_pairs(model, lefts[1..], rights.filter(other => other != right)))
  }

  most
}

test "no other one-to-one matching has more pairs" {
  var rng = random.new(each(0..300))
  least = rng.below(9) - 6
  var trial = Trial<Int>.new(:one_to_one, least, least + rng.below(6), [0])
  for value in 0..12 {
    trial.add(Side.all[rng.below(2)], Event { key: 0, time: rng.below(10), value })
  }

  trial.finish()
  expect trial.answers.count(answer => answer.left is not none and answer.right is not none)
    == most_pairs(trial.model, trial.model.lefts, trial.model.rights)
}
