// Joins two live streams by key and time, such as orders and their payments.
//
// Give a Join each item as it arrives, and each stream's promises that nothing older will follow.
// Every such call returns the answers that have just become certain. The join never reads a clock
// or waits, so only a promise tells it that time has moved on. If you give a stream a lag, the join
// makes promises for it as its items arrive.

pub module

import ./core/all_pairs { AllPairs }
import ./core/complete_join { Lists }
import ./core/gap
import ./core/items { Answer }
import ./core/lag { Lag, follows_lag, is_newest }
import ./core/nearest { Nearest }
import ./core/one_to_one { OneToOne }
import ./core/promise { has_passed, is_as_strong, may_bring }
import ./core/state { State }
import ./core/tie_break { can_sort, decides_every_tie, goes_by_less, is_order }

// How far a right item's time may be from its left partner's, with both limits included. Use
// `Gap.within`, `Gap.right_after` or `Gap.right_before`, or write `Gap { least: -1s, most: 10m }`.
pub type Gap = gap.Gap

// An item's `key`, `time` and `value`, as they were added.
pub type Item<K, V> = items.Item<K, V>

// A final answer: `:pair(left, right)`, `:unmatched_left(left)` or `:unmatched_right(right)`.
pub type Outcome<K, L, R> = items.Outcome<K, L, R>

// What a stream has promised: `:nothing_yet`, `:nothing_before(time)` or `:ended`.
pub type Promise = promise.Promise

// An item broke its stream's promise. It was refused, since its partners may be gone already, and
// the join is unchanged.
pub data Late { time: Moment, promise: Promise }

Late is Shown {
  fn text(self) -> Text {
    if @promise is :nothing_before(earliest) {
      "an item from {@time} came after its stream had promised nothing before {earliest}"
    } else {
      "an item from {@time} came after its stream had ended"
    }
  }
}

type Kind<K: Key + Ordered + Copy + Owned, L: Copy + Owned, R: Copy + Owned> =
  | all_pairs(AllPairs<K, L, R>)
  | nearest(Nearest<K, L, R>)
  | one_to_one(OneToOne<K, L, R>)

// A join of a left stream of L with a right stream of R, by keys of type K.
pub type Join<K: Key + Ordered + Copy + Owned, L: Copy + Owned, R: Copy + Owned> {
  kind: Kind<K, L, R>,
  left_lag: Lag = Lag.new(),
  right_lag: Lag = Lag.new(),
}
  // Each answer holds items that were added. An item that's no longer held has been in a pair, or
  // has been reported unmatched once, and never both.
  claim @state().reports_what_was_added()
  claim @state().accounts_for_lefts() and @state().accounts_for_rights()

  // Every answer has been returned, and none could turn out to be wrong.
  claim @state().outbox.pending.is_empty() and @are_final(@returned())

  // Each answer that's certain has been given once, and only the items that can matter are held.
  claim match @kind {
    :all_pairs(join) => join.has_given_what_is_certain() and join.is_settled()
    :nearest(join) => join.has_given_what_is_certain() and join.is_settled() and join.is_on_time()
    :one_to_one(join) =>
      join.has_given_what_is_certain() and join.is_settled() and join.is_on_time()
  }

  // So once both streams have ended, the results are those of a join of the complete lists.
  claim match @kind {
    :all_pairs(join) => join.is_complete_if_ended()
    :nearest(join) => join.is_complete_if_ended()
    :one_to_one(join) => join.is_complete_if_ended()
  }

  // In a one-to-one join no item is in two pairs, and one that's in a pair is no longer held.
  claim if @kind is :one_to_one(join) { join.pairs_each_item_once() }

  // Each lag knows its own stream's newest time.
  claim is_newest(@left_lag.newest, @state().lefts.seen)
  claim is_newest(@right_lag.newest, @state().rights.seen)

  // A lag stays as it was set.
  claim every pub method except [set_left_lag] { @left_lag.length == old @left_lag.length }
  claim every pub method except [set_right_lag] { @right_lag.length == old @right_lag.length }

  // No promise is ever taken back.
  claim every pub method {
    is_as_strong(@left_promise(), (old self).left_promise())
      and is_as_strong(@right_promise(), (old self).right_promise())
  }

  claim every pub method {
    @lists().gap == (old self).lists().gap and identical(@lists().rule, (old self).lists().rule)
  }

// Returns a join that pairs each left item with every right item that has its key and is within
// the gap.
pub fn Join.all_pairs(gap: Gap) -> Join<K, L, R> {
  claim result.kind is :all_pairs(_) and result.is_new(gap)

  Join { kind: :all_pairs(AllPairs.new(gap)) }
}

// Returns a join that pairs each left item with only the nearest right item that has its key and is
// within the gap. A tie goes to the earlier one, and then to the one with the lesser value. Several
// left items may choose the same right item, and one that none chooses is unmatched.
//
// R has to be a Key, which only rules out values that hold a float. `<` can't order a NaN, or 0.0
// and -0.0, so the order of arrival would decide their ties. Use `nearest_by` for those.
pub fn Join.nearest<K: Key + Ordered + Copy + Owned, L: Copy + Owned, R: Key + Ordered + Copy + Owned>(
  gap: Gap,
) -> Join<K, L, R> {
  claim result.is_new(gap)
  claim result.kind is :nearest(join) and goes_by_less(join.tie_break)

  // No tie is left to the order of arrival.
  claim result.kind is :nearest(join)
    and is_order(join.tie_break)
    and decides_every_tie(join.tie_break)

  Join.nearest_by(gap, is_less)
}

// Like `nearest`, but `precedes(a, b)` says whether a wins over b when they have the same time. It
// has to be an order, as `<` is. Where it prefers neither, the first to arrive wins, so compare
// something unique, such as an id, if the results mustn't depend on the order of arrival. Compare
// floats by their `ordered_bits()`, which puts a NaN last.
pub fn Join.nearest_by(gap: Gap, take precedes: fn(R, R) -> Bool) -> Join<K, L, R> {
  claim result.is_new(gap)
  claim result.kind is :nearest(join) and identical(join.tie_break.precedes, old precedes)

  Join { kind: :nearest(Nearest.new(gap, precedes)) }
}

// Returns a join that gives each item at most one partner. The left items go in order of time, and
// each takes the earliest right item that has its key, is within the gap and hasn't been taken. On
// either side, the lesser value goes first in a tie. A pair waits for both streams' promises.
//
// As with `nearest`, the values can't hold a float. Use `one_to_one_by` for those.
pub fn Join.one_to_one<K: Key + Ordered + Copy + Owned, L: Key + Ordered + Copy + Owned, R: Key + Ordered + Copy + Owned>(
  gap: Gap,
) -> Join<K, L, R> {
  claim result.is_new(gap)
  claim result.lists().rule is :one_to_one(left_tie_break, right_tie_break)
    and goes_by_less(left_tie_break)
    and goes_by_less(right_tie_break)

  // Both lists can be put in order, and no tie is left to the order of arrival.
  claim result.lists().rule is :one_to_one(left_tie_break, right_tie_break)
    and can_sort(left_tie_break)
    and can_sort(right_tie_break)
    and decides_every_tie(left_tie_break)
    and decides_every_tie(right_tie_break)

  Join.one_to_one_by(gap, is_less, is_less)
}

// Like `one_to_one`, but each side has a function that says whether a goes before b when they have
// the same time. Each has to be an order that a sort could use, as `<` is. Where it prefers
// neither, the first to arrive goes first, as in `nearest_by`.
pub fn Join.one_to_one_by(
  gap: Gap,
  take left_precedes: fn(L, L) -> Bool,
  take right_precedes: fn(R, R) -> Bool,
) -> Join<K, L, R> {
  claim result.is_new(gap)
  claim result.lists().rule is :one_to_one(left_tie_break, right_tie_break)
    and identical(left_tie_break.precedes, old left_precedes)
    and identical(right_tie_break.precedes, old right_precedes)

  Join { kind: :one_to_one(OneToOne.new(gap, left_precedes, right_precedes)) }
}

// Adds an item of the left stream, and returns the answers that this makes certain, including by
// the promise of the stream's lag.
pub fn Join.add_left(edit self, take key: K, time: Moment, take value: L) -> List<Outcome<K, L, R>>
    fails Late {
  spec added = Item { key: old key, time, value: old value }

  claim fails == not may_bring((old self).left_promise(), time.micros())
  claim if fails { identical(self, old self) }
  claim if succeeds {
    identical(@lists().lefts, (old self).lists().lefts + [added])
      and identical(@lists().rights, (old self).lists().rights)
      and @has_returned(old self, result)
      and @are_final(result)
  }

  claim if succeeds { @only_followed_left_lag(old self) }

  refuse_if_late(time, @left_promise())
  spec earlier = @state().lefts.seen
  @left_lag.record(time)
  proof @left_lag.speaks_for_all(earlier + [added], (old self).left_promise())
  @kind.add_left(Item { key, time, value })
  @kind.advance(@left_lag.implied_promise(), :nothing_yet)
}

// Adds an item of the right stream, and returns the answers that this makes certain, including by
// the promise of the stream's lag.
pub fn Join.add_right(edit self, take key: K, time: Moment, take value: R) -> List<Outcome<K, L, R>>
    fails Late {
  spec added = Item { key: old key, time, value: old value }

  claim fails == not may_bring((old self).right_promise(), time.micros())
  claim if fails { identical(self, old self) }
  claim if succeeds {
    identical(@lists().rights, (old self).lists().rights + [added])
      and identical(@lists().lefts, (old self).lists().lefts)
      and @has_returned(old self, result)
      and @are_final(result)
  }

  claim if succeeds { @only_followed_right_lag(old self) }

  refuse_if_late(time, @right_promise())
  spec earlier = @state().rights.seen
  @right_lag.record(time)
  proof @right_lag.speaks_for_all(earlier + [added], (old self).right_promise())
  @kind.add_right(Item { key, time, value })
  @kind.advance(:nothing_yet, @right_lag.implied_promise())
}

// Promises that no more left items will be older than `earliest`, whatever their key, and returns
// the answers that this makes certain. A promise that's weaker than an earlier one does nothing.
pub fn Join.promise_left(edit self, earliest: Moment) -> List<Outcome<K, L, R>> {
  claim @state().has_same_items((old self).state()) and @has_returned(old self, result)
  claim @are_final(result) and @right_promise() == (old self).right_promise()
  claim every time: Int {
    may_bring(@left_promise(), time)
      == (may_bring((old self).left_promise(), time) and time >= earliest.micros())
  }

  @kind.advance(:nothing_before(earliest), :nothing_yet)
}

// Makes the same promise as `promise_left`, for the right stream.
pub fn Join.promise_right(edit self, earliest: Moment) -> List<Outcome<K, L, R>> {
  claim @state().has_same_items((old self).state()) and @has_returned(old self, result)
  claim @are_final(result) and @left_promise() == (old self).left_promise()
  claim every time: Int {
    may_bring(@right_promise(), time)
      == (may_bring((old self).right_promise(), time) and time >= earliest.micros())
  }

  @kind.advance(:nothing_yet, :nothing_before(earliest))
}

// Says how much older a left item may be than the newest that the stream has brought, whatever
// their keys. The stream then promises nothing older than its newest time minus the lag, now and
// after each item. Returns the answers that this makes certain.
//
// It replaces any earlier lag, but a longer one can't take back what's been promised. A quiet
// stream still needs `promise_left`, and one item that's dated far ahead makes those that follow it
// late.
pub fn Join.set_left_lag(edit self, lag: Duration) -> List<Outcome<K, L, R>> {
  require lag >= 0s
  claim @state().has_same_items((old self).state()) and @has_returned(old self, result)
  claim @are_final(result)
  claim @left_lag.length == lag and @only_followed_left_lag(old self)

  @left_lag.set(lag)
  proof @left_lag.speaks_for_all(@state().lefts.seen, @left_promise())
  @kind.advance(@left_lag.implied_promise(), :nothing_yet)
}

// Does the same as `set_left_lag`, for the right stream.
pub fn Join.set_right_lag(edit self, lag: Duration) -> List<Outcome<K, L, R>> {
  require lag >= 0s
  claim @state().has_same_items((old self).state()) and @has_returned(old self, result)
  claim @are_final(result)
  claim @right_lag.length == lag and @only_followed_right_lag(old self)

  @right_lag.set(lag)
  proof @right_lag.speaks_for_all(@state().rights.seen, @right_promise())
  @kind.advance(:nothing_yet, @right_lag.implied_promise())
}

// Promises that there are no more left items, and returns the answers that this makes certain.
pub fn Join.end_left(edit self) -> List<Outcome<K, L, R>> {
  claim @state().has_same_items((old self).state()) and @has_returned(old self, result)
  claim @are_final(result)
  claim @left_promise() == :ended and @right_promise() == (old self).right_promise()

  @kind.advance(:ended, :nothing_yet)
}

// Promises that there are no more right items, and returns the answers that this makes certain.
pub fn Join.end_right(edit self) -> List<Outcome<K, L, R>> {
  claim @state().has_same_items((old self).state()) and @has_returned(old self, result)
  claim @are_final(result)
  claim @right_promise() == :ended and @left_promise() == (old self).left_promise()

  @kind.advance(:nothing_yet, :ended)
}

// Ends both streams, and returns all the answers that are still owed.
pub fn Join.finish(edit self) -> List<Outcome<K, L, R>> {
  claim @state().has_same_items((old self).state()) and @has_returned(old self, result)
  claim @are_final(result) and @left_promise() == :ended and @right_promise() == :ended
  claim if @lists().rule.is_usable() { @lists().is_joined_by(@returned(), @answers()) }
  claim if @kind is :one_to_one(_) { @held_left() == 0 and @held_right() == 0 }

  outcomes = @end_left() + @end_right()
  proof @has_joined_its_lists()
  outcomes
}

// The strongest promise that the left stream has made, by hand or by a lag.
pub fn Join.left_promise(self) -> Promise { @state().left_promise }

// The strongest promise that the right stream has made, by hand or by a lag.
pub fn Join.right_promise(self) -> Promise { @state().right_promise }

// How many left items are held. If this keeps growing, the right stream's promises have stalled, or
// in a one-to-one join either stream's, since a pair waits for both.
pub fn Join.held_left(self) -> Size { @state().lefts.held.size }

// How many right items are held. If this keeps growing, the left stream's promises have stalled, or
// in a nearest or a one-to-one join either stream's.
pub fn Join.held_right(self) -> Size { @state().rights.held.size }

fn is_less<R: Ordered>(a: R, b: R) -> Bool { a < b }

fn refuse_if_late(time: Moment, promise: Promise) fails Late {
  claim fails == has_passed(promise, time.micros())

  if has_passed(promise, time.micros()) { fail Late { time, promise } }
}

// An add leaves its answers pending, so it has to be followed by `advance`. Both adds are inline,
// since only their callers know that the item isn't late.
inline fn Kind.add_left(edit self, take item: Item<K, L>) {
  match edit self {
    :all_pairs(join) => join.add_left(item)
    :nearest(join) => join.add_left(item)
    :one_to_one(join) => join.add_left(item)
  }
}

inline fn Kind.add_right(edit self, take item: Item<K, R>) {
  match edit self {
    :all_pairs(join) => join.add_right(item)
    :nearest(join) => join.add_right(item)
    :one_to_one(join) => join.add_right(item)
  }
}

// Adds to what each stream has promised, and returns the answers that have become certain. Each
// `advance` is inline, so that a stream which promises nothing new costs nothing.
inline fn Kind.advance(edit self, left: Promise, right: Promise) -> List<Outcome<K, L, R>> {
  match edit self {
    :all_pairs(join) => join.advance(left, right)
    :nearest(join) => join.advance(left, right)
    :one_to_one(join) => join.advance(left, right)
  }
}

fn Join.state(self) -> read State<K, L, R> {
  match @kind {
    :all_pairs(join) => join.state
    :nearest(join) => join.state
    :one_to_one(join) => join.state
  }
}

// Every item that was ever added, and how they're to be joined.
internal spec fn Join.lists(self) -> Lists<K, L, R> {
  match @kind {
    :all_pairs(join) => join.lists()
    :nearest(join) => join.lists()
    :one_to_one(join) => join.lists()
  }
}

// All that the calls have returned, in order.
internal spec fn Join.returned(self) -> [Outcome<K, L, R>] { @state().outbox.outcomes }

// Which items each of those outcomes is about.
internal spec fn Join.answers(self) -> [Answer] { @state().outbox.answers }

// Whether nothing has been added or promised, and neither stream has a lag.
spec fn Join.is_new(self, gap: Gap) -> Bool {
  @state().is_new(gap) and @left_lag.length is none and @right_lag.length is none
}

// Links `returned` to what a call really returns.
spec fn Join.has_returned(self, was: Join<K, L, R>, outcomes: [Outcome<K, L, R>]) -> Bool {
  identical(@returned(), was.returned() + outcomes)
}

// Whether the left stream has promised just what its lag says since then, and the right one
// nothing.
spec fn Join.only_followed_left_lag(self, was: Join<K, L, R>) -> Bool {
  follows_lag(@left_promise(), was.left_promise(), @left_lag.length, @state().lefts.seen)
    and @right_promise() == was.right_promise()
}

spec fn Join.only_followed_right_lag(self, was: Join<K, L, R>) -> Bool {
  follows_lag(@right_promise(), was.right_promise(), @right_lag.length, @state().rights.seen)
    and @left_promise() == was.left_promise()
}

// Whether these answers are true of the items so far, and stay true whatever else arrives.
spec fn Join.are_final(self, outcomes: [Outcome<K, L, R>]) -> Bool {
  every outcome in outcomes {
    match @kind {
      :all_pairs(join) => join.is_final(outcome)
      :nearest(join) => join.is_final(outcome)
      :one_to_one(join) => join.is_final(outcome)
    }
  }
}

proof fn Join.has_joined_its_lists(self) {
  require @state().has_ended()
  claim if @lists().rule.is_usable() { @lists().is_joined_by(@returned(), @answers()) }

  match @kind {
    :all_pairs(join) => join.lists().has_same_join(@lists(), @returned(), @answers())
    :nearest(join) => join.lists().has_same_join(@lists(), @returned(), @answers())
    :one_to_one(join) => join.lists().has_same_join(@lists(), @returned(), @answers())
  }
}
