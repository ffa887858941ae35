// A slow and obvious join, written from the spec. It remembers every item, and finds out what could
// still happen by trying each time at which another item could arrive. It shares no code with the
// package.

// Times are in microseconds, so that items tie and fall on the limits of the gap. No two items of a
// test have the same value.
pub data Event { key: Int, time: Int, value: Int }

// The values of a pair, or of one item that's unmatched.
pub data Answer { left: Int?, right: Int? }

pub data Model {
  least: Int,
  most: Int,
  lefts: List<Event> = [],
  rights: List<Event> = [],
  // The times at which each stream may still bring an item.
  left_future: List<Int> = all_times(),
  right_future: List<Int> = all_times(),
}

// Tests keep their items and gaps well inside this range.
fn all_times() -> List<Int> { List.filled_by(120, i => i - 30) }

fn Model.fits(self, left: Event, right: Event) -> Bool {
  left.key == right.key and @least <= right.time - left.time <= @most
}

fn Model.partners(self, left: Event) -> List<Event> { @rights.filter(right => @fits(left, right)) }

fn Model.left_can_matter(self, left: Event) -> Bool {
  @right_future.any(time => @fits(left, Event { ..left, time }))
}

fn Model.right_can_matter(self, right: Event) -> Bool {
  @left_future.any(time => @fits(Event { ..right, time }, right))
}

pub fn Model.held_left(self) -> Int { @lefts.count(left => @left_can_matter(left)) }

pub fn Model.held_right(self) -> Int { @rights.count(right => @right_can_matter(right)) }

// The answers that nothing can change any more.
pub fn Model.certain_answers(self) -> List<Answer> {
  @complete_join().filter(answer => {
    is_open_left = answer.right is none
      and @lefts.any(left => left.value == answer.left and @left_can_matter(left))
    is_open_right = answer.left is none
      and @rights.any(right => right.value == answer.right and @right_can_matter(right))
    not is_open_left and not is_open_right
  })
}

// The join of the two lists, if nothing more were to come.
pub fn Model.complete_join(self) -> List<Answer> {
  var answers = List<Answer>()
  for left in @lefts {
    partners = @partners(left)
    for right in partners {
      answers.push(Answer { left: left.value, right: right.value })
    }

    if partners.is_empty() { answers.push(Answer { left: left.value, right: none }) }
  }

  for right in @rights {
    if not answers.any(answer => answer.right == right.value) {
      answers.push(Answer { left: none, right: right.value })
    }
  }

  answers
}
