import gapjoin { Gap, Item, Join, Late, Outcome }
import random
import ./model { Answer, Event, Kind, Model }

type Side = left | right

// Runs the package and the model side by side, and compares them after each call.
type Trial { join: Join<Int, Int, Int>, model: Model, answers: List<Answer> = [] }

fn at(micros: Int) -> Moment { Moment.epoch() + micros * 1us }

fn Trial.new(kind: Kind, least: Int, most: Int) -> Trial {
  gap = Gap { least: least * 1us, most: most * 1us }
  join: Join<Int, Int, Int> = match kind {
    :all_pairs => Join.all_pairs(gap)
    :nearest => Join.nearest(gap)
  }

  Trial { join, model: Model { kind, least, most } }
}

fn Trial.add(edit self, side: Side, event: Event) {
  Event { key, time, value } = event
  match side {
    :left if @model.left_future.has(time) => {
      @model.lefts.push(event)
      @compare(@join.add_left(key, at(time), value))
    }
    :right if @model.right_future.has(time) => {
      @model.rights.push(event)
      @compare(@join.add_right(key, at(time), value))
    }
    :left => expect @join.add_left(key, at(time), value) fails Late { .. }
    :right => expect @join.add_right(key, at(time), value) fails Late { .. }
  }
}

fn Trial.promise(edit self, side: Side, earliest: Int) {
  edit future = if side is :left { @model.left_future } else { @model.right_future }
  future.retain(time => time >= earliest)
  outcomes = match side {
    :left => @join.promise_left(at(earliest))
    :right => @join.promise_right(at(earliest))
  }

  @compare(outcomes)
}

fn Trial.end(edit self, side: Side) {
  edit future = if side is :left { @model.left_future } else { @model.right_future }
  future.clear()
  @compare(if side is :left { @join.end_left() } else { @join.end_right() })
}

fn Trial.finish(edit self) {
  @model.left_future.clear()
  @model.right_future.clear()
  @compare(@join.finish())
  expect in_order(@answers) == in_order(@model.complete_join())
}

// No answer may be early, late or repeated, and no item may be held for too long.
fn Trial.compare(edit self, outcomes: [Outcome<Int, Int, Int>]) {
  lefts = @model.lefts
  rights = @model.rights
  for outcome in outcomes {
    @answers.push(match outcome {
      :pair(a, b) => Answer { left: value_of(a, lefts), right: value_of(b, rights) }
      :unmatched_left(a) => Answer { left: value_of(a, lefts), right: none }
      :unmatched_right(b) => Answer { left: none, right: value_of(b, rights) }
    })
  }

  expect in_order(@answers) == in_order(@model.certain_answers())
  expect @join.held_left() == @model.held_left()
  expect @join.held_right() == @model.held_right()
}

// An item has to come out as it went in.
fn value_of(item: Item<Int, Int>, added: [Event]) -> Int {
  expect added.has(Event { key: item.key, time: item.time.micros(), value: item.value })
  item.value
}

fn in_order(answers: [Answer]) -> List<Answer> {
  answers.sorted_by(answer => (answer.left else -1, answer.right else -1))
}

type SmallKey = Int where 0 <= it <= 1
type SmallTime = Int where -4 <= it <= 12
type Offset = Int where -8 <= it <= 8
type Step = add(Side, SmallKey, SmallTime) | promise(Side, SmallTime) | end(Side)

test "any calls agree with the model" (kind: Kind, a: Offset, b: Offset, steps: List<Step>) {
  var trial = Trial(kind, min(a, b), max(a, b))
  for value, step in steps {
    match step {
      :add(side, key, time) => trial.add(side, Event { key, time, value })
      :promise(side, earliest) => trial.promise(side, earliest)
      :end(side) => trial.end(side)
    }
  }

  trial.finish()
}

// Generated steps soon end a stream or make its items late. Here each stream moves on a little at a
// time, and its items arrive out of order, so that many are held at once.
test "streams that move on gradually agree with the model" {
  var rng = random.new(each(0..300))
  least = rng.below(25) - 15
  var trial = Trial(each(Kind.all), least, least + rng.below(20)), promised = [0, 0]
  for serial in 0..60 {
    side = Side.all[rng.below(2)]
    edit earliest = promised[Int(side)]
    if rng.below(3) == 0 {
      earliest = min(earliest + rng.below(5), 40)
      trial.promise(side, earliest)
    } else {
      // Values are unique, but aren't in the order of arrival.
      value = rng.below(10) * 100 + serial
      trial.add(side, Event { key: rng.below(2), time: earliest - 1 + rng.below(14), value })
    }
  }

  trial.finish()
}

test "the same items give the same answers in any order, under the tightest promises" {
  kind = each(Kind.all)
  var rng = random.new(each(0..40))
  least = rng.below(13) - 8
  most = least + rng.below(10)
  var arrivals = List.filled_by(16, value => {
    (Side.all[rng.below(2)], Event { key: rng.below(2), time: rng.below(12), value })
  })

  var results = Set<List<Answer>>()
  for _ in 0..6 {
    rng.shuffle(edit arrivals)
    var trial = Trial(kind, least, most)
    for position, (side, event) in arrivals {
      trial.add(side, event)
      to_come = arrivals[position + 1..].filter(arrival => arrival.0 == side)
      match to_come.map(arrival => arrival.1.time).min() {
        some(earliest) => trial.promise(side, earliest)
        none => trial.end(side)
      }
    }

    trial.finish()
    results.add(in_order(trial.answers))
  }

  expect results.size == 1
}
