// The join that gives each left item only its nearest partner.
//
// A left item doesn't store its best partner so far, since one new right item can become that for
// any number of them. It looks the partner up when its deadline has passed.
//
// A left item's deadline is its last chance of a better partner. New right items bring that
// forward, but a key's left items always run out of chances in order of time. So only the earliest
// one's deadline is kept up to date, and the others' may be too late until it's their turn.
//
// A right item is held while a left item could still choose it. Its deadline is the end of its
// territory. After that it has no deadline, and stays only while a held left item is in that
// territory. It's reviewed whenever such an item leaves, or it gets a new neighbor.

part nearest_terms, nearest_lemmas

import ./complete_join { Lists, choose, fits, is_candidate, wins }
import ./gap { Gap, Micros, Span, all_time, allows, right_times }
import ./items { Answer, Item, Outcome, is_at, once_if, stands_for }
import ./nearness { could_win, last_chance, prefers, takes_later, territory }
import ./promise { Promise, has_passed, may_bring }
import ./shelf { Id, Shelf }
import ./state { State }
import ./tie_break { TieBreak }

pub type Nearest<K: Key + Ordered + Copy + Owned, L: Copy + Owned, R: Copy + Owned> {
  pub readonly state: State<K, L, R>,
  pub readonly tie_break: TieBreak<R>,
}
  claim @keeps_the_best()
  claim @holds_no_twins()
  claim @has_no_early_deadline()
  claim @has_paired_its_choices()
  claim every pub method {
    if (old self).is_on_time() { @is_on_time() }
  }

pub fn Nearest.new(gap: Gap, take precedes: fn(R, R) -> Bool) -> Nearest<K, L, R> {
  claim result.state.is_new(gap)
    and identical(result.tie_break.precedes, old precedes)
    and result.is_on_time()
  claim result.is_settled() and result.has_given_what_is_certain()

  Nearest { state: State.new(gap), tie_break: TieBreak { precedes } }
}

pub fn Nearest.add_left(edit self, take item: Item<K, L>) {
  require not has_passed(@state.left_promise, item.time.micros())
  claim @state.only_gained_left(old @state, old item)

  deadline = @left_deadline(item.key, item.time)
  _ = @state.add_left(item, deadline)
  proof @stays_on_time_with_more_lefts(old self)
}

// Adds a right item, and releases those that can't be chosen now that it has come. It may be one.
pub fn Nearest.add_right(edit self, take item: Item<K, R>) {
  require not has_passed(@state.right_promise, item.time.micros())
  claim @state.only_gained_right(old @state, old item)

  key = item.key
  time = item.time
  id = @admit_right(item) else {
    proof @is_unchanged_by_loser(old self)
    return
  }

  (before, after) = neighbors(@state.rights, key, time)
  proof @takes_only_from_neighbors(old self, id, before, after)
  if before is some(neighbor) { @review_right(neighbor) }
  @review_right(id)
  if after is some(neighbor) { @review_right(neighbor) }
  @update_earliest_left(key)
}

// Adds a right item, and returns its id unless it loses a tie with one that's held.
fn Nearest.admit_right(edit self, take item: Item<K, R>) -> Id? {
  require not has_passed(@state.right_promise, item.time.micros())
  claim @state.only_gained_right(old @state, old item)
  claim if result is some(id) { id == old @state.rights.seen.size }
  claim @state.rights.held.has(old @state.rights.seen.size) == (result is not none)
  claim @has_admitted(old self)

  time = item.time.micros()
  twin = @state.rights.first_in(item.key, Span { first: time, last: time })
  proof @makes_way_for(item)
  id = @state.add_right(item, none)

  // Of two with the same key and time, every left item would choose the same one. Neither has been
  // chosen yet, because no answer is given while an item could still arrive to tie with it.
  other = twin else return id
  is_better = @tie_break.precedes(@state.rights.item(id).value, @state.rights.item(other).value)
  @state.release_right(if is_better { other } else { id })
  if is_better { id } else { none }
}

// Takes the streams' new promises. It then answers each left item that can't get a better partner,
// and releases each right item that can't be chosen any more. Returns the answers since the last
// call.
pub inline fn Nearest.advance(edit self, left: Promise, right: Promise) -> List<Outcome<K, L, R>> {
  claim @state.only_gained_promises(old @state, left, right)
  claim @state.has_delivered(old @state, result)
  claim every outcome in @state.outbox.outcomes { @is_final(outcome) }
  claim if (old self).is_on_time() { @is_settled() and @has_given_what_is_certain() }
  claim if (old self).is_on_time() { @is_complete_if_ended() }

  @state.record_promises(left, right)
  @answer_lefts()
  @review_rights()
  outcomes = @state.deliver()
  proof @gives_only_final_outcomes()
  proof if (old self).is_on_time() {
    @settles_when_nothing_is_due()
    @gives_what_is_certain()
    @ends_with_complete_join()
  }

  outcomes
}

fn Nearest.answer_lefts(edit self) {
  claim @state.has_same_input(old @state) and @state.lefts.has_nothing_due(@state.right_promise)
  claim if (old self).is_on_time() { @is_on_time() }

  while @state.lefts.next_due(@state.right_promise) is some(id) {
    decreases @state.lefts.held.size

    @answer_left(id)
  }
}

fn Nearest.review_rights(edit self) {
  claim @state.has_same_input(old @state) and @state.rights.has_nothing_due(@state.left_promise)
  claim identical(@state.lefts, old @state.lefts)
  claim if (old self).is_on_time() { @is_on_time() }

  // A review leaves its item not due, so none needs a second one.
  count = @state.rights.held.size
  for done in 0..count {
    invariant @state.rights.due_count(@state.left_promise) <= count - done

    id = @state.rights.next_due(@state.left_promise) else return
    @review_right(id)
  }
}

// Reports a left item with its partner, or as unmatched, and releases it.
fn Nearest.answer_left(edit self, id: Id) {
  proved require @state.lefts.held.has(id)
  proved require @state.lefts.held[id].deadline is some(time)
    and has_passed(@state.right_promise, time)
  claim @state.has_same_input(old @state)
  claim @state.lefts.held.size < old @state.lefts.held.size
  claim if (old self).is_on_time() { @is_on_time() }

  left = @state.lefts.item(id)
  key = copy left.key
  best = @best_partner(key, left.time)
  if best is some(partner) { @state.pair(id, partner) }
  @state.release_left(id)
  proof answer_keeps_claims(old self, @state, id, best)
  proof @delays_only_partner_and_key(old self, id, best)
  if best is some(partner) { @review_right(partner) }
  @update_earliest_left(key)
}

// Gives a right item a new deadline, or releases it if no left item could choose it.
fn Nearest.review_right(edit self, id: Id) {
  proved require @state.rights.held.has(id)
  claim @state.has_same_input(old @state)
  claim identical(@state.lefts, old @state.lefts)
    and @state.rights.differs_only_at(old @state.rights, id)
  claim if (old @state.rights.held)[id].is_due(@state.left_promise) {
    @state.rights.due_count(@state.left_promise)
      < (old @state.rights).due_count(@state.left_promise)
  }

  claim @right_is_on_time(id)
  claim every other: Id {
    if (old self).right_is_on_time(other) { @right_is_on_time(other) }
  }

  claim every key: K {
    if (old self).lefts_are_on_time(key) { @lefts_are_on_time(key) }
  }

  span = @territory_of(id)
  if not has_passed(@state.left_promise, span.last) {
    @state.set_right_deadline(id, span.last)
  } else if @state.lefts.first_in(@state.rights.item(id).key, span) is not none {
    @state.set_right_deadline(id, none)
  } else {
    prove every left: Int {
      not @is_waiting(@state.rights.seen[id].key, left) or not span.has(left)
    }

    @state.release_right(id)
  }
}

// The times of the left items that would choose this right item over the others that are held.
fn Nearest.territory_of(self, id: Id) -> Span {
  proved require @state.rights.held.has(id)
  spec key = @state.rights.seen[id].key

  claim result.first <= result.last
  claim every left: Int { @choice(key, left) != id or result.has(left) }
  claim every left: Int {
    if @is_waiting(key, left) and result.has(left) { @choice(key, left) == id }
  }

  right = @state.rights.item(id)
  (before, after) = neighbors(@state.rights, right.key, right.time)
  territory(
    @state.gap,
    before.map(neighbor => @state.rights.item(neighbor).time),
    right.time,
    after.map(neighbor => @state.rights.item(neighbor).time),
  )
}

fn Nearest.update_earliest_left(edit self, key: K) {
  claim @state.has_same_input(old @state)
  claim @state.lefts.held.size == old @state.lefts.held.size
  claim @lefts_are_on_time(key)
  claim every other: K {
    if (old self).lefts_are_on_time(other) { @lefts_are_on_time(other) }
  }

  claim every id: Id {
    if (old self).right_is_on_time(id) { @right_is_on_time(id) }
  }

  id = @state.lefts.first_in(key, all_time) else return
  deadline = @left_deadline(key, @state.lefts.item(id).time)
  prove every _, entry in @state.lefts.held {
    entry.item.key != key or deadline <= @last_chance(key, entry.item.time)
  } by {
    @runs_out_in_order(key, @state.lefts.seen[id].time, entry.item.time)
  }

  @state.set_left_deadline(id, deadline)
}

fn Nearest.left_deadline(self, key: K, time: Moment) -> Micros {
  claim if @is_waiting(key, time.micros()) { result == @last_chance(key, time) }

  last_chance(@state.gap, time, @best_partner(key, time).map(id => @state.rights.item(id).time))
}

// Returns the held right item that a left item with this key and time would choose.
fn Nearest.best_partner(self, key: K, time: Moment) -> Id? {
  claim if result is some(id) {
    @state.rights.held.get(id) is some(entry)
      and is_candidate(@state.gap, key, time.micros(), entry.item)
  }

  claim every _, entry in @state.rights.held {
    if is_candidate(@state.gap, key, time.micros(), entry.item) {
      result is some(id)
        and not prefers(
          time.micros(),
          entry.item.time.micros(),
          @state.rights.held[id].item.time.micros(),
        )
    }
  }

  // No item that's been released would have been better.
  claim if @is_waiting(key, time.micros()) { result == @choice(key, time.micros()) }

  window = right_times(@state.gap, time)
  earlier = @state.rights.last_in(key, window.before(time))
  later = @state.rights.first_in(key, window.starting(time))
  (some(a), some(b)) = (earlier, later) else return earlier else later
  if takes_later(time, @state.rights.item(a).time, @state.rights.item(b).time) { b } else { a }
}

fn neighbors<K: Key + Ordered + Copy + Owned, R: Owned>(
  rights: Shelf<K, R>,
  key: K,
  time: Moment,
) -> (Id?, Id?) {
  claim are_neighbors(rights, key, time, result.0, result.1)

  (rights.last_in(key, all_time.before(time)), rights.first_in(key, all_time.after(time)))
}
