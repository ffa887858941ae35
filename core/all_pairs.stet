// The join that reports every pair.
//
// A pair is reported when the second of its items arrives. An item's deadline is the last time at
// which a partner can lie.

import ./gap { left_times, right_times }
import ./items { Item, Outcome }
import ./shelf { Held }
import ./state { State }

pub fn add_left<K: Key + Ordered + Copy + Owned, L: Copy + Owned, R: Copy + Owned>(
  edit state: State<K, L, R>,
  take item: Item<K, L>,
  edit out: List<Outcome<K, L, R>>,
) {
  window = right_times(state.gap, item.time)
  partners = state.rights.all_in(item.key, window)
  for id in partners {
    state.rights.mark_matched(id)
    out.push(:pair(item, state.rights.held[id].item))
  }

  _ = state.lefts.add(Held { item, is_matched: not partners.is_empty(), deadline: window.last })
}

pub fn add_right<K: Key + Ordered + Copy + Owned, L: Copy + Owned, R: Copy + Owned>(
  edit state: State<K, L, R>,
  take item: Item<K, R>,
  edit out: List<Outcome<K, L, R>>,
) {
  window = left_times(state.gap, item.time)
  partners = state.lefts.all_in(item.key, window)
  for id in partners {
    state.lefts.mark_matched(id)
    out.push(:pair(state.lefts.held[id].item, item))
  }

  _ = state.rights.add(Held { item, is_matched: not partners.is_empty(), deadline: window.last })
}

// Releases each item that can't get another partner.
pub fn settle<K: Key + Ordered + Copy + Owned, L: Copy + Owned, R: Copy + Owned>(
  edit state: State<K, L, R>,
  edit out: List<Outcome<K, L, R>>,
) {
  while state.lefts.next_due(state.right_promise) is some(id) { state.release_left(id, edit out) }
  while state.rights.next_due(state.left_promise) is some(id) { state.release_right(id, edit out) }
}
