// Joins two live streams by key and time, such as orders and their payments.
//
// Give a Join each item as it arrives, and each stream's promises that nothing older will follow.
// Every such call returns the answers that have just become certain. The join never reads a clock
// or waits, so only a promise tells it that time has moved on.

pub module

must only panic explicitly

import ./core/all_pairs
import ./core/gap
import ./core/items { has_pair }
import ./core/nearest
import ./core/promise { has_passed, may_bring, stronger }
import ./core/state { State, fits }

// How far a right item's time may be from its left partner's, with both limits included. Use
// `Gap.within`, `Gap.right_after` or `Gap.right_before`, or write `Gap { least: -1s, most: 10m }`.
pub type Gap = gap.Gap

// An item's `key`, `time` and `value`, as they were added.
pub type Item<K, V> = items.Item<K, V>

// A final answer: `:pair(left, right)`, `:unmatched_left(left)` or `:unmatched_right(right)`.
pub type Outcome<K, L, R> = items.Outcome<K, L, R>

// What a stream has promised: `:nothing_yet`, `:nothing_before(time)` or `:ended`.
pub type Promise = promise.Promise

// An item broke its stream's promise. It was refused, since its partners may be gone already, and
// the join is unchanged.
pub data Late { time: Moment, promise: Promise }

Late is Shown {
  fn text(self) -> Text {
    if @promise is :nothing_before(earliest) {
      "an item from {@time} came after its stream had promised nothing before {earliest}"
    } else {
      "an item from {@time} came after its stream had ended"
    }
  }
}

// A nearest join keeps the function that breaks a tie between two right items with the same time.
type Kind<R> = all_pairs | nearest(fn(R, R) -> Bool)

// A join of a left stream of L with a right stream of R, by keys of type K.
pub type Join<K: Key + Ordered + Copy + Owned, L: Copy + Owned, R: Copy + Owned> {
  kind: Kind<R>,
  state: State<K, L, R>,
}
  claim is_valid(@kind, @state)
  claim @kind is not :all_pairs or all_pairs.is_settled(@state)
  claim every pub method { @state.gap == old @state.gap and identical(@kind, old @kind) }

// Returns a join that pairs each left item with every right item that has its key and is within
// the gap.
pub fn Join.all_pairs(gap: Gap) -> Join<K, L, R> {
  claim result.kind is :all_pairs and result.state.is_new(gap)

  Join { kind: :all_pairs, state: State.new(gap) }
}

// Returns a join that pairs each left item with only the nearest right item that has its key and is
// within the gap. A tie goes to the earlier one, and then to the one with the lesser value. Several
// left items may choose the same right item, and one that none chooses is unmatched.
pub fn Join.nearest<K: Key + Ordered + Copy + Owned, L: Copy + Owned, R: Ordered + Copy + Owned>(
  gap: Gap,
) -> Join<K, L, R> {
  claim result.kind is :nearest(_) and result.state.is_new(gap)

  Join.nearest_by(gap, is_less)
}

// Like `nearest`, but `precedes(a, b)` says whether a wins over b when they have the same time. It
// has to be an order, as `<` is. Where it prefers neither, the first to arrive wins, so compare
// something unique, such as an id, if the results mustn't depend on the order of arrival.
pub fn Join.nearest_by(gap: Gap, take precedes: fn(R, R) -> Bool) -> Join<K, L, R> {
  claim result.kind is :nearest(_) and result.state.is_new(gap)

  Join { kind: :nearest(precedes), state: State.new(gap) }
}

// Adds an item of the left stream, and returns the answers that this makes certain.
pub fn Join.add_left(edit self, take key: K, time: Moment, take value: L) -> List<Outcome<K, L, R>>
    fails Late {
  spec added = Item { key: old key, time, value: old value }

  claim fails == not may_bring(old @state.left_promise, time.micros())
  claim if fails { identical(self, old self) }
  claim if succeeds {
    @state.only_gained_left(old @state, added) and are_final(@kind, @state, result)
  }

  claim if succeeds and @kind is :all_pairs {
    every right in @state.rights.seen {
      if fits(@state.gap, added, right) { has_pair(result, added, right) }
    }
  }

  refuse_if_late(time, @state.left_promise)
  item = Item { key, time, value }
  found: List<Outcome<K, L, R>> = match @kind {
    :all_pairs => all_pairs.add_left(edit @state, item)
    :nearest(_) => {
      nearest.add_left(edit @state, item)
      []
    }
  }

  found + settle(@kind, edit @state)
}

// Adds an item of the right stream, and returns the answers that this makes certain.
pub fn Join.add_right(edit self, take key: K, time: Moment, take value: R) -> List<Outcome<K, L, R>>
    fails Late {
  spec added = Item { key: old key, time, value: old value }

  claim fails == not may_bring(old @state.right_promise, time.micros())
  claim if fails { identical(self, old self) }
  claim if succeeds {
    @state.only_gained_right(old @state, added) and are_final(@kind, @state, result)
  }

  claim if succeeds and @kind is :all_pairs {
    every left in @state.lefts.seen {
      if fits(@state.gap, left, added) { has_pair(result, left, added) }
    }
  }

  refuse_if_late(time, @state.right_promise)
  item = Item { key, time, value }
  found = match @kind {
    :all_pairs => all_pairs.add_right(edit @state, item)
    :nearest(precedes) => nearest.add_right(edit @state, item, precedes)
  }

  found + settle(@kind, edit @state)
}

// Promises that no more left items will be older than `earliest`, whatever their key, and returns
// the answers that this makes certain. A promise that's weaker than an earlier one does nothing.
pub fn Join.promise_left(edit self, earliest: Moment) -> List<Outcome<K, L, R>> {
  claim are_final(@kind, @state, result) and @right_promise() == (old self).right_promise()
  claim every time: Int {
    may_bring(@left_promise(), time)
      == (may_bring((old self).left_promise(), time) and time >= earliest.micros())
  }

  @state.left_promise = stronger(@state.left_promise, :nothing_before(earliest))
  settle(@kind, edit @state)
}

// Makes the same promise as `promise_left`, for the right stream.
pub fn Join.promise_right(edit self, earliest: Moment) -> List<Outcome<K, L, R>> {
  claim are_final(@kind, @state, result) and @left_promise() == (old self).left_promise()
  claim every time: Int {
    may_bring(@right_promise(), time)
      == (may_bring((old self).right_promise(), time) and time >= earliest.micros())
  }

  @state.right_promise = stronger(@state.right_promise, :nothing_before(earliest))
  settle(@kind, edit @state)
}

// Promises that there are no more left items, and returns the answers that this makes certain.
pub fn Join.end_left(edit self) -> List<Outcome<K, L, R>> {
  claim are_final(@kind, @state, result)
  claim @left_promise() == :ended and @right_promise() == (old self).right_promise()

  @state.left_promise = :ended
  settle(@kind, edit @state)
}

// Promises that there are no more right items, and returns the answers that this makes certain.
pub fn Join.end_right(edit self) -> List<Outcome<K, L, R>> {
  claim are_final(@kind, @state, result)
  claim @right_promise() == :ended and @left_promise() == (old self).left_promise()

  @state.right_promise = :ended
  settle(@kind, edit @state)
}

// Ends both streams, and returns all the answers that are still owed.
pub fn Join.finish(edit self) -> List<Outcome<K, L, R>> {
  claim are_final(@kind, @state, result)
    and @left_promise() == :ended
    and @right_promise() == :ended

  @end_left() + @end_right()
}

// The strongest promise that the left stream has made.
pub fn Join.left_promise(self) -> Promise { @state.left_promise }

// The strongest promise that the right stream has made.
pub fn Join.right_promise(self) -> Promise { @state.right_promise }

// How many left items are held. If this keeps growing, the right stream's promises have stalled.
pub fn Join.held_left(self) -> Size { @state.lefts.held.size }

// How many right items are held.
pub fn Join.held_right(self) -> Size { @state.rights.held.size }

fn is_less<R: Ordered>(a: R, b: R) -> Bool { a < b }

fn refuse_if_late(time: Moment, promise: Promise) fails Late {
  if has_passed(promise, time.micros()) { fail Late { time, promise } }
}

// Every change ends with this, so that nothing is left waiting that could be answered or dropped.
fn settle<K: Key + Ordered + Copy + Owned, L: Copy + Owned, R: Copy + Owned>(
  kind: Kind<R>,
  edit state: State<K, L, R>,
) -> List<Outcome<K, L, R>> {
  proved require is_valid(kind, state)
  claim is_valid(kind, state) and state.has_same_input(old state) and are_final(kind, state, result)
  claim kind is not :all_pairs or all_pairs.is_settled(state)

  match kind {
    :all_pairs => all_pairs.settle(edit state)
    :nearest(_) => nearest.settle(edit state)
  }
}

spec fn is_valid<K: Key + Ordered + Copy + Owned, L: Copy + Owned, R: Copy + Owned>(
  kind: Kind<R>,
  state: State<K, L, R>,
) -> Bool {
  match kind {
    :all_pairs => all_pairs.is_valid(state)
    :nearest(_) => nearest.is_valid(state)
  }
}

// Whether these answers are true of the items so far, and stay true whatever else arrives.
spec fn are_final<K: Key + Ordered + Copy + Owned, L: Copy + Owned, R: Copy + Owned>(
  kind: Kind<R>,
  state: State<K, L, R>,
  outcomes: [Outcome<K, L, R>],
) -> Bool {
  every outcome in outcomes {
    match kind {
      :all_pairs => all_pairs.is_final(state, outcome)
      :nearest(_) => nearest.is_final(state, outcome)
    }
  }
}
