// The join that reports every pair.
//
// A pair is reported when the second of its items arrives. An item's deadline is the last time at
// which a partner can lie.

import ./gap { allows, left_times, right_times }
import ./items { Item, Outcome, has_pair }
import ./promise { may_bring }
import ./shelf { Held }
import ./state { State, fits }

// Returns the pairs that a new left item makes.
pub fn add_left<K: Key + Ordered + Copy + Owned, L: Copy + Owned, R: Copy + Owned>(
  edit state: State<K, L, R>,
  item: Item<K, L>,
) -> List<Outcome<K, L, R>> {
  proved require is_valid(state) and may_bring(state.left_promise, item.time.micros())
  claim is_valid(state) and state.only_gained_left(old state, item)
  claim every outcome in result {
    outcome is :pair(left, right) and fits(state.gap, left, right)
  }

  claim every right in state.rights.seen {
    if fits(state.gap, item, right) { has_pair(result, item, right) }
  }

  window = right_times(state.gap, item.time)
  partners = state.rights.all_in(item.key, window)
  pairs: List<Outcome<K, L, R>> = partners.map(id => :pair(item, state.rights.held[id].item))
  prove every id, right in state.rights.seen { partners.has(id) == fits(state.gap, item, right) }
  prove partners.is_empty() != state.left_has_partner(item) by {
    if partners.first() is some(id) { prove fits(state.gap, item, state.rights.seen[id]) }
  }

  prove every id in partners { has_pair(pairs, item, state.rights.seen[id]) }
  state.rights.mark_all_matched(partners)
  _ = state.lefts.add(Held { item, is_matched: not partners.is_empty(), deadline: window.last })
  pairs
}

// Returns the pairs that a new right item makes.
pub fn add_right<K: Key + Ordered + Copy + Owned, L: Copy + Owned, R: Copy + Owned>(
  edit state: State<K, L, R>,
  item: Item<K, R>,
) -> List<Outcome<K, L, R>> {
  proved require is_valid(state) and may_bring(state.right_promise, item.time.micros())
  claim is_valid(state) and state.only_gained_right(old state, item)
  claim every outcome in result {
    outcome is :pair(left, right) and fits(state.gap, left, right)
  }

  claim every left in state.lefts.seen {
    if fits(state.gap, left, item) { has_pair(result, left, item) }
  }

  window = left_times(state.gap, item.time)
  partners = state.lefts.all_in(item.key, window)
  pairs: List<Outcome<K, L, R>> = partners.map(id => :pair(state.lefts.held[id].item, item))
  prove every id, left in state.lefts.seen { partners.has(id) == fits(state.gap, left, item) }
  prove partners.is_empty() != state.right_has_partner(item) by {
    if partners.first() is some(id) { prove fits(state.gap, state.lefts.seen[id], item) }
  }

  prove every id in partners { has_pair(pairs, state.lefts.seen[id], item) }
  state.lefts.mark_all_matched(partners)
  _ = state.rights.add(Held { item, is_matched: not partners.is_empty(), deadline: window.last })
  pairs
}

// Releases each item that can't get another partner.
pub fn settle<K: Key + Ordered + Copy + Owned, L: Copy + Owned, R: Copy + Owned>(
  edit state: State<K, L, R>,
) -> List<Outcome<K, L, R>> {
  proved require is_valid(state)
  claim is_valid(state) and state.has_same_input(old state) and is_settled(state)
  claim every outcome in result { is_final(state, outcome) }

  var out = List<Outcome<K, L, R>>()
  while state.lefts.next_due(state.right_promise) is some(id) {
    invariant is_valid(state) and state.has_same_input(old state)
    invariant every outcome in out { is_final(state, outcome) }
    decreases state.lefts.held.size

    state.release_left(id, edit out)
  }

  spec lefts = state.lefts
  while state.rights.next_due(state.left_promise) is some(id) {
    invariant is_valid(state) and state.has_same_input(old state) and identical(state.lefts, lefts)
    invariant every outcome in out { is_final(state, outcome) }
    decreases state.rights.held.size

    state.release_right(id, edit out)
  }

  out
}

// Whether an answer is true of the items so far, and stays true whatever else arrives.
pub spec fn is_final<K: Key + Ordered + Copy + Owned, L: Copy + Owned, R: Copy + Owned>(
  state: State<K, L, R>,
  outcome: Outcome<K, L, R>,
) -> Bool {
  match outcome {
    :pair(left, right) => fits(state.gap, left, right)
    :unmatched_left(left) => not state.left_has_partner(left) and not state.left_has_chance(left)
    :unmatched_right(right) =>
      not state.right_has_partner(right) and not state.right_has_chance(right)
  }
}

// Whether the items that are held are exactly those that could get another partner.
pub spec fn is_settled<K: Key + Ordered + Copy + Owned, L: Copy + Owned, R: Copy + Owned>(
  state: State<K, L, R>,
) -> Bool {
  (every id, left in state.lefts.seen { state.lefts.held.has(id) == state.left_has_chance(left) })
    and every id, right in state.rights.seen {
      state.rights.held.has(id) == state.right_has_chance(right)
    }
}

// What's true between any two steps. No item that has a chance was dropped, and what's recorded
// about the held ones is right.
pub spec fn is_valid<K: Key + Ordered + Copy + Owned, L: Copy + Owned, R: Copy + Owned>(
  state: State<K, L, R>,
) -> Bool {
  (every id, left in state.lefts.seen {
    state.lefts.held.has(id) or not state.left_has_chance(left)
  })
    and (every id, right in state.rights.seen {
      state.rights.held.has(id) or not state.right_has_chance(right)
    })
    and (every _, entry in state.lefts.held {
      entry.deadline == right_times(state.gap, entry.item.time).last
        and entry.is_matched == state.left_has_partner(entry.item)
    })
    and (every _, entry in state.rights.held {
      entry.deadline == left_times(state.gap, entry.item.time).last
        and entry.is_matched == state.right_has_partner(entry.item)
    })
}
