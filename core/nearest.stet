// The join that gives each left item only its nearest partner.
//
// A left item doesn't store its best partner so far, since one new right item can become that for
// any number of them. It looks the partner up when its deadline has passed.
//
// A left item's deadline is its last chance of a better partner. New right items bring that
// forward, but a key's left items always run out of chances in order of time. So only the earliest
// one's deadline is kept up to date, and the others' may be too late until it's their turn.
//
// A right item is held while a left item could still choose it. Its deadline is the end of its
// territory. After that it has no deadline, and stays only while a held left item is in that
// territory. It's reviewed whenever such an item leaves, or it gets a new neighbor.

part nearest_terms

import ./gap { Gap, Micros, Span, all_time, allows, right_times }
import ./items { Item, Outcome }
import ./nearness { beats, last_chance, prefers, takes_later, territory }
import ./promise { Promise, has_passed, may_bring }
import ./shelf { Held, Id, Shelf }
import ./state { State, fits }

pub type Nearest<K: Key + Ordered + Copy + Owned, L: Copy + Owned, R: Copy + Owned> {
  pub readonly state: State<K, L, R>,
  // Breaks a tie between two right items with the same key and time.
  precedes: fn(R, R) -> Bool,
}
  claim @keeps_the_best() and @has_no_early_deadline()

pub fn Nearest.new(gap: Gap, take precedes: fn(R, R) -> Bool) -> Nearest<K, L, R> {
  claim result.state.is_new(gap)

  Nearest { state: State.new(gap), precedes }
}

pub fn Nearest.promise(edit self, left: Promise, right: Promise) { @state.promise(left, right) }

pub fn Nearest.add_left(edit self, take item: Item<K, L>) {
  require not has_passed(@state.left_promise, item.time.micros())
  claim @state.only_gained_left(old @state, old item)

  deadline = @left_deadline(item.key, item.time)
  _ = @state.lefts.add(Held { item, deadline })
}

// Returns the right items that can't be chosen now that this one has come, which may include it.
pub fn Nearest.add_right(edit self, take item: Item<K, R>) -> List<Outcome<K, L, R>> {
  claim @state.only_gained_right(old @state, old item)
  claim every outcome in result { outcome is :unmatched_right(_) }

  key = item.key
  time = item.time
  twin = @state.rights.first_in(key, Span { first: time.micros(), last: time.micros() })
  id = @state.rights.add(Held { item })
  var out = List<Outcome<K, L, R>>()
  prove @keeps_the_best() and @has_no_early_deadline()

  // Of two with the same key and time, every left item would choose the same one. Neither has been
  // chosen yet, because no answer is given while an item could still arrive to tie with it.
  if twin is some(other) {
    is_better = @precedes(@state.rights.held[id].item.value, @state.rights.held[other].item.value)
    @state.release_right(if is_better { other } else { id }, edit out)
    if not is_better { return out }
  }

  (before, after) = neighbors(@state.rights, key, time)
  if before is some(neighbor) { @review_right(neighbor, edit out) }
  @review_right(id, edit out)
  if after is some(neighbor) { @review_right(neighbor, edit out) }
  @update_earliest_left(key)
  out
}

// Answers each left item that can't get a better partner, and releases each right item that can't
// be chosen any more.
pub fn Nearest.settle(edit self) -> List<Outcome<K, L, R>> {
  claim @state.has_same_input(old @state)
  claim every outcome in result { @is_final(outcome) }

  var out = List<Outcome<K, L, R>>()
  while @state.lefts.next_due(@state.right_promise) is some(id) {
    decreases @state.lefts.held.size

    @answer_left(id, edit out)
  }

  while @state.rights.next_due(@state.left_promise) is some(id) { @review_right(id, edit out) }

  out
}

fn Nearest.answer_left(edit self, id: Id, edit out: List<Outcome<K, L, R>>) {
  require @state.lefts.held.has(id)
  require @state.lefts.held[id].deadline is some(time) and has_passed(@state.right_promise, time)
  claim @state.has_same_input(old @state)
  claim @state.lefts.held.size < old @state.lefts.held.size
  claim out.size >= (old out).size and identical(out[..(old out).size], old out)
  claim every at in (old out).size..out.size { (old self).is_final(out[at]) }

  left = @state.lefts.remove(id).item
  best = @best_partner(left.key, left.time)
  prove @keeps_the_best() and @has_no_early_deadline()
  match best {
    some(partner) => {
      right = @state.rights.held[partner].item
      prove (old self).is_nearest(left, right)
      prove (old self).is_unbeatable(left, right)
      out.push(:pair(left, right))
      @state.rights.mark_matched(partner)
      prove @keeps_the_best() and @has_no_early_deadline()
      @review_right(partner, edit out)
    }
    none => {
      spec last = right_times(@state.gap, left.time).last
      prove (old self).could_change(left.key, left.time, last)
      out.push(:unmatched_left(left))
    }
  }

  @update_earliest_left(left.key)
}

fn Nearest.review_right(edit self, id: Id, edit out: List<Outcome<K, L, R>>) {
  require @state.rights.held.has(id)
  claim @state.has_same_input(old @state)
  claim identical(@state.lefts, old @state.lefts)
    and @state.rights.differs_only_at(old @state.rights, id)
  claim identical(out, old out)
    or identical(out, old out + [:unmatched_right((old @state).rights.held[id].item)])

  right = @state.rights.held[id].item
  (before, after) = neighbors(@state.rights, right.key, right.time)
  span = territory(
    @state.gap,
    before.map(neighbor => @state.rights.time_of(neighbor)),
    right.time,
    after.map(neighbor => @state.rights.time_of(neighbor)),
  )

  if not has_passed(@state.left_promise, span.last) {
    @state.rights.set_deadline(id, span.last)
  } else if @state.lefts.first_in(right.key, span) is not none {
    @state.rights.set_deadline(id, none)
  } else {
    prove every left: Int { not @is_waiting(right.key, left) or not span.has(left) }
    @state.release_right(id, edit out)
  }
}

fn Nearest.update_earliest_left(edit self, key: K) {
  claim @state.has_same_input(old @state)
  claim @state.lefts.held.size == old @state.lefts.held.size

  id = @state.lefts.first_in(key, all_time) else return
  deadline = @left_deadline(key, @state.lefts.time_of(id))
  @state.lefts.set_deadline(id, deadline)
}

fn Nearest.left_deadline(self, key: K, time: Moment) -> Micros {
  claim every right: Int { right <= result or not @could_change(key, time, right) }

  last_chance(@state.gap, time, @best_partner(key, time).map(id => @state.rights.time_of(id)))
}

// Returns the held right item that a left item with this key and time would choose.
fn Nearest.best_partner(self, key: K, time: Moment) -> Id? {
  claim if result is some(id) {
    @state.rights.held.get(id) is some(entry) and @is_candidate(key, time.micros(), entry.item)
  }

  claim every _, entry in @state.rights.held {
    if @is_candidate(key, time.micros(), entry.item) {
      result is some(id)
        and not prefers(
          time.micros(),
          entry.item.time.micros(),
          @state.rights.held[id].item.time.micros(),
        )
    }
  }

  window = right_times(@state.gap, time)
  earlier = @state.rights.last_in(key, window.before(time))
  later = @state.rights.first_in(key, window.starting(time))
  (some(a), some(b)) = (earlier, later) else return earlier else later
  if takes_later(time, @state.rights.time_of(a), @state.rights.time_of(b)) { b } else { a }
}

fn neighbors<K: Key + Ordered + Copy + Owned, R: Owned>(
  rights: Shelf<K, R>,
  key: K,
  time: Moment,
) -> (Id?, Id?) {
  (rights.last_in(key, all_time.before(time)), rights.first_in(key, all_time.after(time)))
}
