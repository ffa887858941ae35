// The join that gives each item at most one partner, oldest first.
//
// A pair is certain once each stream's promise has passed its own item. By then all of the key's
// older items can be answered too, so a pair is always made of the key's earliest items, its heads.
//
// An item's deadline is the last time at which a partner can lie. After that it has no deadline,
// and stays only while a possible partner is held. A pair can only take the last of those from
// items at the front, so they're found as they become the head.
//
// When the heads can be paired but a promise is missing, one of them gets an earlier deadline,
// which is the other's time.

part one_to_one_terms, one_to_one_lemmas

import ./complete_join { Lists, fits }
import ./gap { Gap, all_time, left_times, right_times }
import ./items { Answer, Item, Outcome, once_if, stands_for }
import ./oldest_first { is_ahead, places_follow_order }
import ./promise { Promise, has_passed, may_bring }
import ./shelf { Id, Shelf }
import ./state { State }
import ./tie_break { TieBreak }
import ./tie_queues { TieQueues, is_held_at }

pub type OneToOne<K: Key + Ordered + Copy + Owned, L: Copy + Owned, R: Copy + Owned> {
  pub readonly state: State<K, L, R>,
  pub readonly left_queues: TieQueues<K, L>,
  pub readonly right_queues: TieQueues<K, R>,
}
  claim @pairs_each_item_once()
  claim @pairs_only_heads()
  claim @gives_up_on_none_too_soon()
  claim @skips_nobody()
  claim @lefts_have_deadlines()
  claim @rights_have_deadlines()
  claim @left_queues.agrees_with(@state.lefts, none)
    and @left_queues.is_closed_by(@state.left_promise)
  claim @right_queues.agrees_with(@state.rights, none)
    and @right_queues.is_closed_by(@state.right_promise)
  claim every method {
    identical(@left_queues.tie_break, old @left_queues.tie_break)
      and identical(@right_queues.tie_break, old @right_queues.tie_break)
  }
  claim every pub method {
    if (old self).is_on_time() { @is_on_time() }
  }

pub fn OneToOne.new(
  gap: Gap,
  take left_precedes: fn(L, L) -> Bool,
  take right_precedes: fn(R, R) -> Bool,
) -> OneToOne<K, L, R> {
  claim result.state.is_new(gap) and result.is_on_time() and result.is_settled()
  claim result.has_given_what_is_certain()
  claim identical(result.left_queues.tie_break.precedes, old left_precedes)
  claim identical(result.right_queues.tie_break.precedes, old right_precedes)

  OneToOne {
    state: State.new(gap),
    left_queues: TieQueues.new(left_precedes),
    right_queues: TieQueues.new(right_precedes),
  }
}

pub fn OneToOne.add_left(edit self, take item: Item<K, L>) {
  require not has_passed(@state.left_promise, item.time.micros())
  claim @state.only_gained_left(old @state, old item)

  key = item.key
  deadline = right_times(@state.gap, item.time).last
  _ = @state.add_left(item, deadline)
  proof @left_queues.agrees_after_add(old @state.lefts, @state.left_promise, old item, @state.lefts)
  @answer_heads(key)
  proof @keeps_other_keys_on_time(old self, key)
}

pub fn OneToOne.add_right(edit self, take item: Item<K, R>) {
  require not has_passed(@state.right_promise, item.time.micros())
  claim @state.only_gained_right(old @state, old item)

  key = item.key
  deadline = left_times(@state.gap, item.time).last
  _ = @state.add_right(item, deadline)
  proof @right_queues.agrees_after_add(
    old @state.rights,
    @state.right_promise,
    old item,
    @state.rights,
  )
  @answer_heads(key)
  proof @keeps_other_keys_on_time(old self, key)
}

// Takes the streams' new promises, and reviews each item that's due. Returns the answers since the
// last call.
pub inline fn OneToOne.advance(edit self, left: Promise, right: Promise) -> List<Outcome<K, L, R>> {
  claim @state.only_gained_promises(old @state, left, right)
    and @state.has_delivered(old @state, result)
  claim every outcome in @state.outbox.outcomes { @is_final(outcome) }
  claim if (old self).is_on_time() { @is_settled() and @has_given_what_is_certain() }
  claim if (old self).is_on_time() { @is_complete_if_ended() }

  @state.record_promises(left, right)
  @review_all_due()
  outcomes = @state.deliver()
  proof @gives_only_final_outcomes()
  proof if (old self).is_on_time() {
    @settles_when_nothing_is_due()
    @gives_what_is_certain()
    @ends_with_complete_join()
  }

  outcomes
}

fn OneToOne.review_all_due(edit self) {
  claim @state.has_same_input(old @state)
  claim @state.lefts.has_nothing_due(@state.right_promise)
  claim @state.rights.has_nothing_due(@state.left_promise)
  claim if (old self).is_on_time() { @is_on_time() }

  // Each review leaves fewer items due. The loops in this file have a bound, and not a `decreases`,
  // so that a user's release can see that they end without proving the claims again.
  count = @held_count()
  for done in 0..count {
    invariant @due_count() <= count - done

    if @state.lefts.next_due(@state.right_promise) is some(id) {
      @review_left(id)
    } else if @state.rights.next_due(@state.left_promise) is some(id) {
      @review_right(id)
    } else {
      return
    }
  }
}

// Reports a left item if it's unmatched, and otherwise gives it its usual deadline.
fn OneToOne.review_left(edit self, id: Id) {
  proved require @state.lefts.held.get(id) is some(entry) and entry.is_due(@state.right_promise)
  claim @state.has_same_input(old @state) and @due_count() < (old self).due_count()
  claim if (old self).is_on_time() { @is_on_time() }

  key = copy @state.lefts.item(id).key
  last = right_times(@state.gap, @state.lefts.item(id).time).last
  if @is_unmatched_left(id) {
    @give_up_left(id)
  } else {
    @state.set_left_deadline(id, if has_passed(@state.right_promise, last) { none } else { last })
    proof left_deadline_keeps_claims(old self, @state, id)
  }

  @answer_heads(key)
  proof @keeps_other_keys_on_time(old self, key)
}

fn OneToOne.review_right(edit self, id: Id) {
  proved require @state.rights.held.get(id) is some(entry) and entry.is_due(@state.left_promise)
  claim @state.has_same_input(old @state) and @due_count() < (old self).due_count()
  claim if (old self).is_on_time() { @is_on_time() }

  key = copy @state.rights.item(id).key
  last = left_times(@state.gap, @state.rights.item(id).time).last
  if @is_unmatched_right(id) {
    @give_up_right(id)
  } else {
    @state.set_right_deadline(id, if has_passed(@state.left_promise, last) { none } else { last })
    proof right_deadline_keeps_claims(old self, @state, id)
  }

  @answer_heads(key)
  proof @keeps_other_keys_on_time(old self, key)
}

// Answers a key's earliest items, until the next answer isn't certain.
fn OneToOne.answer_heads(edit self, key: K) {
  claim @only_changed_key(old self, key) and @due_count() <= (old self).due_count()
  claim @key_is_on_time(key)

  // Each answer releases an item.
  count = @held_count()
  for done in 0..count + 1 {
    invariant @held_count() <= count - done

    if not @answer_head(key) { return }
  }
}

// Gives one answer about a key's earliest items, or returns false if none is certain.
fn OneToOne.answer_head(edit self, key: K) -> Bool {
  claim @only_changed_key(old self, key) and @due_count() <= (old self).due_count()
  claim if result { @held_count() < (old self).held_count() } else { @key_is_on_time(key) }

  left_head = @state.lefts.first_in(key, all_time)
  right_head = @state.rights.first_in(key, all_time)
  if left_head is some(left) and right_head is some(right) and @are_within_gap(left, right) {
    @pair_if_certain(left, right)
  } else if left_head is some(id) and @is_unmatched_left(id) {
    @give_up_left(id)
    true
  } else if right_head is some(id) and @is_unmatched_right(id) {
    @give_up_right(id)
    true
  } else {
    proof @is_on_time_if_heads_are(key, left_head, right_head)
    false
  }
}

// Reports a pair, or arranges to look again when the promise that it needs has come.
fn OneToOne.pair_if_certain(edit self, left: Id, right: Id) -> Bool {
  proved require @are_heads(left, right)

  spec key = (old @state).lefts.seen[left].key

  claim @only_changed_key(old self, key) and @due_count() <= (old self).due_count()
  claim if result { @held_count() < (old self).held_count() } else { @key_is_on_time(key) }

  left_time = @state.lefts.item(left).time
  right_time = @state.rights.item(right).time
  if not has_passed(@state.right_promise, right_time.micros()) {
    @state.set_left_deadline(left, right_time.micros())
    proof left_deadline_keeps_claims(old self, @state, left)
    proof @is_on_time_if_heads_are(key, left, right)
    false
  } else if not has_passed(@state.left_promise, left_time.micros()) {
    @state.set_right_deadline(right, left_time.micros())
    proof right_deadline_keeps_claims(old self, @state, right)
    proof @is_on_time_if_heads_are(key, left, right)
    false
  } else {
    @pair_heads(left, right)
    true
  }
}

// Reports a pair of these two items, or of others that tie with them and go first.
fn OneToOne.pair_heads(edit self, left_head: Id, right_head: Id) {
  proved require @are_heads(left_head, right_head) and @is_past(left_head, right_head)
  claim @only_changed_key(old self, old @state.lefts.seen[left_head].key)
  claim @held_count() < (old self).held_count() and @due_count() <= (old self).due_count()

  left = @left_queues.take_first(@state.lefts, left_head)
  right = @right_queues.take_first(@state.rights, right_head)
  proof leads_its_key(@left_queues.tie_break, @state.lefts, left_head, left)
  proof leads_its_key(@right_queues.tie_break, @state.rights, right_head, right)
  @state.pair(left, right)
  @state.release_left(left)
  @state.release_right(right)
  proof pair_keeps_claims(old self, @state, @left_queues, @right_queues, left, right)
}

fn OneToOne.held_count(self) -> Int { @state.lefts.held.size + @state.rights.held.size }

fn OneToOne.are_within_gap(self, left: Id, right: Id) -> Bool {
  proved require @state.lefts.held.has(left) and @state.rights.held.has(right)

  right_times(@state.gap, @state.lefts.item(left).time).has(@state.rights.item(right).time.micros())
}

// Whether no possible partner is held, and none can still come.
fn OneToOne.is_unmatched_left(self, id: Id) -> Bool {
  proved require @state.lefts.held.has(id)
  claim result == not @left_may_pair(id)

  left = @state.lefts.item(id)
  window = right_times(@state.gap, left.time)
  has_passed(@state.right_promise, window.last) and @state.rights.first_in(left.key, window) is none
}

fn OneToOne.is_unmatched_right(self, id: Id) -> Bool {
  proved require @state.rights.held.has(id)
  claim result == not @right_may_pair(id)

  right = @state.rights.item(id)
  window = left_times(@state.gap, right.time)
  has_passed(@state.left_promise, window.last) and @state.lefts.first_in(right.key, window) is none
}

fn OneToOne.give_up_left(edit self, id: Id) {
  proved require @state.lefts.held.has(id) and not @left_may_pair(id)
  claim @only_changed_key(old self, old @state.lefts.seen[id].key)
  claim @held_count() < (old self).held_count()
  claim @due_count()
    == (old self).due_count() - once_if((old @state).lefts.held[id].is_due(@state.right_promise))

  @left_queues.forget(@state.lefts, id)
  @state.release_left(id)
  proof @left_queues.agrees_after_release(old @state.lefts, id, @state.lefts)
}

fn OneToOne.give_up_right(edit self, id: Id) {
  proved require @state.rights.held.has(id) and not @right_may_pair(id)
  claim @only_changed_key(old self, old @state.rights.seen[id].key)
  claim @held_count() < (old self).held_count()
  claim @due_count()
    == (old self).due_count() - once_if((old @state).rights.held[id].is_due(@state.left_promise))

  @right_queues.forget(@state.rights, id)
  @state.release_right(id)
  proof @right_queues.agrees_after_release(old @state.rights, id, @state.rights)
}
