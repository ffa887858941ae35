// The join that gives each left item only its nearest partner.
//
// A left item doesn't store its best partner so far, since one new right item can become that for
// any number of them. It looks the partner up when its deadline has passed.
//
// A left item's deadline is its last chance of a better partner. New right items bring that
// forward, but a key's left items always run out of chances in order of time. So only the earliest
// one's deadline is kept up to date, and the others' may be too late until it's their turn.
//
// A right item is held while a left item could still choose it. Its deadline is the end of its
// territory. After that it has no deadline, and stays only while a held left item is in that
// territory. It's reviewed whenever such an item leaves, or it gets a new neighbor.

import ./gap { Micros, Span, all_time, right_times }
import ./items { Item, Outcome }
import ./nearness { last_chance, takes_later, territory }
import ./promise { has_passed }
import ./shelf { Held, Id, Shelf }
import ./state { State }

pub fn add_left<K: Key + Ordered + Copy + Owned, L: Copy + Owned, R: Copy + Owned>(
  edit state: State<K, L, R>,
  take item: Item<K, L>,
) {
  deadline = left_deadline(state, item.key, item.time)
  _ = state.lefts.add(Held { item, deadline })
}

pub fn add_right<K: Key + Ordered + Copy + Owned, L: Copy + Owned, R: Copy + Owned>(
  edit state: State<K, L, R>,
  take item: Item<K, R>,
  precedes: fn(R, R) -> Bool,
) -> List<Outcome<K, L, R>> {
  var out = List<Outcome<K, L, R>>()
  key = item.key
  time = item.time

  // Of two with the same key and time, every left item would choose the same one. Neither has been
  // chosen yet, because no answer is given while an item could still arrive to tie with it.
  if state.rights.first_in(key, Span { first: time.micros(), last: time.micros() }) is some(twin) {
    if not precedes(item.value, state.rights.held[twin].item.value) {
      return [:unmatched_right(item)]
    }

    state.release_right(twin, edit out)
  }

  (before, after) = neighbors(state.rights, key, time)
  id = state.rights.add(Held { item })
  if before is some(neighbor) { review_right(edit state, neighbor, edit out) }
  review_right(edit state, id, edit out)
  if after is some(neighbor) { review_right(edit state, neighbor, edit out) }
  update_earliest_left(edit state, key)
  out
}

// Answers each left item that can't get a better partner, and releases each right item that can't
// be chosen any more.
pub fn settle<K: Key + Ordered + Copy + Owned, L: Copy + Owned, R: Copy + Owned>(
  edit state: State<K, L, R>,
) -> List<Outcome<K, L, R>> {
  var out = List<Outcome<K, L, R>>()
  while state.lefts.next_due(state.right_promise) is some(id) {
    answer_left(edit state, id, edit out)
  }

  while state.rights.next_due(state.left_promise) is some(id) {
    review_right(edit state, id, edit out)
  }

  out
}

fn answer_left<K: Key + Ordered + Copy + Owned, L: Copy + Owned, R: Copy + Owned>(
  edit state: State<K, L, R>,
  id: Id,
  edit out: List<Outcome<K, L, R>>,
) {
  left = state.lefts.remove(id).item
  update_earliest_left(edit state, left.key)
  match best_partner(state, left.key, left.time) {
    some(partner) => {
      state.rights.mark_matched(partner)
      out.push(:pair(left, state.rights.held[partner].item))
      review_right(edit state, partner, edit out)
    }
    none => out.push(:unmatched_left(left))
  }
}

fn review_right<K: Key + Ordered + Copy + Owned, L: Copy + Owned, R: Copy + Owned>(
  edit state: State<K, L, R>,
  id: Id,
  edit out: List<Outcome<K, L, R>>,
) {
  right = state.rights.held[id].item
  (before, after) = neighbors(state.rights, right.key, right.time)
  span = territory(
    state.gap,
    before.map(neighbor => state.rights.time_of(neighbor)),
    right.time,
    after.map(neighbor => state.rights.time_of(neighbor)),
  )

  if not has_passed(state.left_promise, span.last) {
    state.rights.set_deadline(id, span.last)
  } else if state.lefts.first_in(right.key, span) is not none {
    state.rights.set_deadline(id, none)
  } else {
    state.release_right(id, edit out)
  }
}

fn update_earliest_left<K: Key + Ordered + Copy + Owned, L: Copy + Owned, R: Copy + Owned>(
  edit state: State<K, L, R>,
  key: K,
) {
  id = state.lefts.first_in(key, all_time) else return
  deadline = left_deadline(state, key, state.lefts.time_of(id))
  state.lefts.set_deadline(id, deadline)
}

fn left_deadline<K: Key + Ordered + Copy + Owned, L: Copy + Owned, R: Copy + Owned>(
  state: State<K, L, R>,
  key: K,
  time: Moment,
) -> Micros {
  last_chance(state.gap, time, best_partner(state, key, time).map(id => state.rights.time_of(id)))
}

// Returns the held right item that a left item with this key and time would choose.
fn best_partner<K: Key + Ordered + Copy + Owned, L: Copy + Owned, R: Copy + Owned>(
  state: State<K, L, R>,
  key: K,
  time: Moment,
) -> Id? {
  window = right_times(state.gap, time)
  earlier = state.rights.last_in(key, window.before(time))
  later = state.rights.first_in(key, window.starting(time))
  (some(a), some(b)) = (earlier, later) else return earlier else later
  if takes_later(time, state.rights.time_of(a), state.rights.time_of(b)) { b } else { a }
}

fn neighbors<K: Key + Ordered + Copy + Owned, R: Owned>(
  rights: Shelf<K, R>,
  key: K,
  time: Moment,
) -> (Id?, Id?) {
  (rights.last_in(key, all_time.before(time)), rights.first_in(key, all_time.after(time)))
}
