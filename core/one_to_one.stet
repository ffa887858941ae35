// The join that gives each item at most one partner, oldest first.
//
// A pair is certain once each stream's promise has passed its own item. By then all of the key's
// older items can be answered too, so a pair is always made of the key's earliest items, its heads.
//
// An item's deadline is the last time at which a partner can lie. After that it has no deadline,
// and stays only while a possible partner is held. A pair can only take the last of those from
// items at the front, so they're found as they become the head.
//
// When the heads can be paired but a promise is missing, one of them gets an earlier deadline,
// which is the other's time.

import ./gap { Gap, all_time, left_times, right_times }
import ./items { Item, Outcome }
import ./promise { Promise, has_passed }
import ./shelf { Id }
import ./state { State }
import ./ties { Ties }

pub type OneToOne<K: Key + Ordered + Copy + Owned, L: Copy + Owned, R: Copy + Owned> {
  pub readonly state: State<K, L, R>,
  pub readonly left_ties: Ties<K, L>,
  pub readonly right_ties: Ties<K, R>,
}

pub fn OneToOne.new(
  gap: Gap,
  take left_precedes: fn(L, L) -> Bool,
  take right_precedes: fn(R, R) -> Bool,
) -> OneToOne<K, L, R> {
  OneToOne {
    state: State.new(gap),
    left_ties: Ties.new(left_precedes),
    right_ties: Ties.new(right_precedes),
  }
}

pub fn OneToOne.promise(edit self, left: Promise, right: Promise) { @state.promise(left, right) }

pub fn OneToOne.add_left(edit self, take item: Item<K, L>) {
  require not has_passed(@state.left_promise, item.time.micros())

  key = item.key
  deadline = right_times(@state.gap, item.time).last
  _ = @state.add_left(item, deadline)
  @answer_heads(key)
}

pub fn OneToOne.add_right(edit self, take item: Item<K, R>) {
  require not has_passed(@state.right_promise, item.time.micros())

  key = item.key
  deadline = left_times(@state.gap, item.time).last
  _ = @state.add_right(item, deadline)
  @answer_heads(key)
}

// Reviews each item that's due, and returns the answers since the last call.
pub fn OneToOne.settle(edit self) -> List<Outcome<K, L, R>> {
  while @state.lefts.next_due(@state.right_promise) is some(id) { @review_left(id) }
  while @state.rights.next_due(@state.left_promise) is some(id) { @review_right(id) }
  @state.deliver()
}

// Reports a left item if it's unmatched, and otherwise gives it its usual deadline.
fn OneToOne.review_left(edit self, id: Id) {
  key = copy @state.lefts.item(id).key
  last = right_times(@state.gap, @state.lefts.item(id).time).last
  if @is_unmatched_left(id) {
    @give_up_left(id)
  } else {
    @state.set_left_deadline(id, if has_passed(@state.right_promise, last) { none } else { last })
  }

  @answer_heads(key)
}

fn OneToOne.review_right(edit self, id: Id) {
  key = copy @state.rights.item(id).key
  last = left_times(@state.gap, @state.rights.item(id).time).last
  if @is_unmatched_right(id) {
    @give_up_right(id)
  } else {
    @state.set_right_deadline(id, if has_passed(@state.left_promise, last) { none } else { last })
  }

  @answer_heads(key)
}

// Answers a key's earliest items, until the next answer isn't certain.
fn OneToOne.answer_heads(edit self, key: K) {
  while @answer_head(key) {}
}

// Gives one answer about a key's earliest items, or returns false if none is certain.
fn OneToOne.answer_head(edit self, key: K) -> Bool {
  left_head = @state.lefts.first_in(key, all_time)
  right_head = @state.rights.first_in(key, all_time)
  if left_head is some(left) and right_head is some(right) and @are_within_gap(left, right) {
    @pair_if_certain(left, right)
  } else if left_head is some(id) and @is_unmatched_left(id) {
    @give_up_left(id)
    true
  } else if right_head is some(id) and @is_unmatched_right(id) {
    @give_up_right(id)
    true
  } else {
    false
  }
}

// Reports a pair, or arranges to look again when the promise that it needs has come.
fn OneToOne.pair_if_certain(edit self, left: Id, right: Id) -> Bool {
  left_time = @state.lefts.item(left).time
  right_time = @state.rights.item(right).time
  if not has_passed(@state.right_promise, right_time.micros()) {
    @state.set_left_deadline(left, right_time.micros())
    false
  } else if not has_passed(@state.left_promise, left_time.micros()) {
    @state.set_right_deadline(right, left_time.micros())
    false
  } else {
    @pair_heads(left, right)
    true
  }
}

// Reports a pair of these two items, or of others that tie with them and go first.
fn OneToOne.pair_heads(edit self, left_head: Id, right_head: Id) {
  left = @left_ties.take_first(@state.lefts, left_head)
  right = @right_ties.take_first(@state.rights, right_head)
  @state.pair(left, right)
  @state.release_left(left)
  @state.release_right(right)
}

fn OneToOne.are_within_gap(self, left: Id, right: Id) -> Bool {
  right_times(@state.gap, @state.lefts.item(left).time).has(@state.rights.item(right).time.micros())
}

// Whether no possible partner is held, and none can still come.
fn OneToOne.is_unmatched_left(self, id: Id) -> Bool {
  left = @state.lefts.item(id)
  window = right_times(@state.gap, left.time)
  has_passed(@state.right_promise, window.last) and @state.rights.first_in(left.key, window) is none
}

fn OneToOne.is_unmatched_right(self, id: Id) -> Bool {
  right = @state.rights.item(id)
  window = left_times(@state.gap, right.time)
  has_passed(@state.left_promise, window.last) and @state.lefts.first_in(right.key, window) is none
}

fn OneToOne.give_up_left(edit self, id: Id) {
  @left_ties.forget(@state.lefts, id)
  @state.release_left(id)
}

fn OneToOne.give_up_right(edit self, id: Id) {
  @right_ties.forget(@state.rights, id)
  @state.release_right(id)
}
