// A slow and obvious join, written from the spec. It remembers every item, and finds out what could
// still happen by trying each time at which another item could arrive. It shares no code with the
// package.

// Times are in microseconds, so that items tie and fall on the limits of the gap. No two items of a
// test have the same value, and none is negative.
pub data Event { key: Int, time: Int, value: Int }

// The values of a pair, or of one item that's unmatched.
pub data Answer { left: Int?, right: Int? }

// The kinds with "by" give a tie between right items to the value with the lesser remainder by 3.
// If those are equal too, one takes the greater value, and the other the first to arrive. In a
// one-to-one join they do the same for left items, with the remainder by 2.
pub type Kind =
  | all_pairs
  | nearest
  | nearest_by_greatest
  | nearest_by_arrival
  | one_to_one
  | one_to_one_by_greatest
  | one_to_one_by_arrival

fn Kind.is_one_to_one(self) -> Bool {
  self is :one_to_one | :one_to_one_by_greatest | :one_to_one_by_arrival
}

pub data Model {
  kind: Kind,
  least: Int,
  most: Int,
  lefts: List<Event> = [],
  rights: List<Event> = [],
  // The times at which each stream may still bring an item.
  left_future: List<Int> = all_times(),
  right_future: List<Int> = all_times(),
  left_lag: Int? = none,
  right_lag: Int? = none,
}

// Tests keep their items and gaps well inside this range.
pub fn all_times() -> List<Int> { List.filled_by(120, i => i - 30) }

// Rules out, for good, each time that's more than its stream's lag behind an item of that stream.
pub fn Model.apply_lags(edit self) {
  if @left_lag is some(lag) {
    for left in @lefts { @left_future.retain(time => left.time - time <= lag) }
  }

  if @right_lag is some(lag) {
    for right in @rights { @right_future.retain(time => right.time - time <= lag) }
  }
}

pub fn Model.fits(self, left: Event, right: Event) -> Bool {
  left.key == right.key and @least <= right.time - left.time <= @most
}

fn Model.partners(self, left: Event, rights: [Event]) -> List<Event> {
  var partners = rights.filter(right => @fits(left, right))
  if @kind is not :all_pairs {
    partners.sort_by(right => ((right.time - left.time).abs(), right.time, @rank(right.value, 3)))
    partners.truncate(1)
  }

  partners
}

// The lesser rank wins a tie. The sort is stable, so equal ranks stay in the order of arrival.
fn Model.rank(self, value: Int, divisor: Int) -> (Int, Int) {
  match @kind {
    :all_pairs | :nearest | :one_to_one => (value, 0)
    :nearest_by_greatest | :one_to_one_by_greatest => (value % divisor, -value)
    :nearest_by_arrival | :one_to_one_by_arrival => (value % divisor, 0)
  }
}

// Whether a right item could arrive and be its partner, even with a value that wins every tie.
fn Model.left_can_matter(self, left: Event) -> Bool {
  so_far = @partners(left, @rights)
  @right_future.any(time => {
    newcomer = Event { key: left.key, time, value: -1 }
    @partners(left, so_far + [newcomer]).has(newcomer)
  })
}

// Whether it could be in a pair that can't be reported yet.
fn Model.right_can_matter(self, right: Event) -> Bool {
  waiting = @lefts.any(left => @has_partner(left, right) and @is_provisional(left))
  waiting or @left_future.any(time => @has_partner(Event { ..right, time }, right))
}

fn Model.has_partner(self, left: Event, right: Event) -> Bool {
  @fits(left, right) and @partners(left, @rights).has(right)
}

// Whether the partner that it has now could still be replaced.
fn Model.is_provisional(self, left: Event) -> Bool {
  @kind is not :all_pairs and @left_can_matter(left)
}

pub fn Model.held_left(self) -> Int {
  if @kind.is_one_to_one() {
    return @lefts.size - @certain_answers().count(answer => answer.left is not none)
  }

  @lefts.count(left => @left_can_matter(left))
}

pub fn Model.held_right(self) -> Int {
  if @kind.is_one_to_one() {
    return @rights.size - @certain_answers().count(answer => answer.right is not none)
  }

  @rights.count(right => @right_can_matter(right))
}

// The answers that nothing can change any more.
pub fn Model.certain_answers(self) -> List<Answer> {
  if @kind.is_one_to_one() { return @one_to_one_answers(@left_future, @right_future) }

  @complete_join().filter(answer => {
    left = @lefts.first_where(event => event.value == answer.left)
    right = @rights.first_where(event => event.value == answer.right)
    match (left, right) {
      (some(a), some(_)) => not @is_provisional(a)
      (some(a), none) => not @left_can_matter(a)
      (none, some(b)) => not @right_can_matter(b)
      (none, none) => panic("every answer has an item")
    }
  })
}

// The join of the two lists, if nothing more were to come.
pub fn Model.complete_join(self) -> List<Answer> {
  if @kind.is_one_to_one() { return @one_to_one_answers([], []) }

  var answers = List<Answer>()
  for left in @lefts {
    partners = @partners(left, @rights)
    for right in partners {
      answers.push(Answer { left: left.value, right: right.value })
    }

    if partners.is_empty() { answers.push(Answer { left: left.value, right: none }) }
  }

  for right in @rights {
    if not answers.any(answer => answer.right == right.value) {
      answers.push(Answer { left: none, right: right.value })
    }
  }

  answers
}

// Each left item in turn takes the first right item that fits and hasn't been taken.
fn Model.one_to_one_pairs(self) -> List<(Event, Event)> {
  var free = @rights.sorted_by(right => (right.time, @rank(right.value, 3)))
  var pairs = List<(Event, Event)>()
  for left in @lefts.sorted_by(left => (left.time, @rank(left.value, 2))) {
    if free.find_where(right => @fits(left, right)) is some(at) {
      pairs.push((left, free.remove(at)))
    }
  }

  pairs
}

// The answers that are certain if the streams can only bring these times.
fn Model.one_to_one_answers(self, left_future: [Int], right_future: [Int]) -> List<Answer> {
  pairs = @one_to_one_pairs().filter(((left, right)) => {
    not left_future.has(left.time) and not right_future.has(right.time)
  })

  lefts = @lefts.filter(left => not pairs.any(pair => pair.0 == left))
  rights = @rights.filter(right => not pairs.any(pair => pair.1 == right))
  var answers = pairs.map(((left, right)) => Answer { left: left.value, right: right.value })
  for left in lefts {
    has_chance = right_future.any(time => @fits(left, Event { ..left, time }))
    if not has_chance and not rights.any(right => @fits(left, right)) {
      answers.push(Answer { left: left.value, right: none })
    }
  }

  for right in rights {
    has_chance = left_future.any(time => @fits(Event { ..right, time }, right))
    if not has_chance and not lefts.any(left => @fits(left, right)) {
      answers.push(Answer { left: none, right: right.value })
    }
  }

  answers
}
