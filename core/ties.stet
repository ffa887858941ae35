// Decides which of one stream's items goes first, of those with the same key and time.
//
// A sorted index can't use the caller's comparison. So the items that tie are sorted once, when the
// first of them is needed, and by then the stream's promise says that no more can join them.

import ./gap { Span }
import ./items { Item }
import ./nearness { TieBreak }
import ./shelf { Id, Shelf }

pub type Ties<K: Key + Ordered + Copy + Owned, V: Copy + Owned> {
  pub readonly order: TieBreak<V>,
  // The items that are still waiting at each key and time that's been sorted. The next one is last.
  queues: Map<(K, Int), List<Id>>,
}

pub fn Ties.new(take precedes: fn(V, V) -> Bool) -> Ties<K, V> {
  Ties { order: TieBreak { precedes }, queues: Map() }
}

// Returns the first of the held items that have the same key and time as this one. The caller has
// to release it.
internal fn Ties.take_first(edit self, shelf: Shelf<K, V>, id: Id) -> Id {
  item = shelf.item(id)
  place = (item.key, item.time.micros())
  var queue = @queues.swap_remove(place) else @sorted_queue(shelf, item.key, item.time)
  first = queue.pop() else panic("a queue is never empty")
  if not queue.is_empty() { @queues[place] = queue }
  first
}

// Call this before an item is released out of turn. That only happens if it's unmatched, and then
// so are all that tie with it.
pub fn Ties.forget(edit self, item: Item<K, V>) {
  _ = @queues.swap_remove((item.key, item.time.micros()))
}

fn Ties.sorted_queue(self, shelf: Shelf<K, V>, key: K, time: Moment) -> List<Id> {
  ids = shelf.all_in(key, Span { first: time.micros(), last: time.micros() })
  if ids.size == 1 { return ids }

  // The values are copied so that a comparison needs no lookups.
  var tied = ids.map(id => (id, copy shelf.item(id).value))
  tied.sort_with((a, b) => goes_first(@order, b, a))
  tied.map(entry => entry.0)
}

// If the comparison prefers neither value, the first to arrive goes first.
fn goes_first<V: Owned>(order: TieBreak<V>, a: (Id, V), b: (Id, V)) -> Bool {
  if a.0 < b.0 { not order.precedes(b.1, a.1) } else { order.precedes(a.1, b.1) }
}
