// Decides which of one stream's items goes first, of those with the same key and time.
//
// A sorted index can't use the caller's comparison. So the items that tie are sorted once, when the
// first of them is needed, and by then the stream's promise says that no more can join them.

import ./gap { Span }
import ./items { Item }
import ./oldest_first { goes_before, is_ahead }
import ./promise { Promise, may_bring }
import ./shelf { Id, Shelf }
import ./tie_break { TieBreak, can_sort }

pub type TieQueues<K: Key + Ordered + Copy + Owned, V: Copy + Owned> {
  pub readonly tie_break: TieBreak<V>,
  // The items that are still waiting at each key and time that's been sorted. The next one is last.
  queues: Map<(K, Int), List<Id>>,
}

pub fn TieQueues.new(take precedes: fn(V, V) -> Bool) -> TieQueues<K, V> {
  claim identical(result.tie_break.precedes, old precedes) and result.is_empty()

  TieQueues { tie_break: TieBreak { precedes }, queues: Map() }
}

// Returns the first of the held items that have the same key and time as this one. The caller has
// to release it.
internal fn TieQueues.take_first(edit self, shelf: Shelf<K, V>, id: Id) -> Id {
  proved require shelf.held.has(id) and @agrees_with(shelf, none)

  spec key = shelf.seen[id].key
  spec time = shelf.seen[id].time.micros()

  claim is_held_at(shelf, result, key, time)
  claim every other: Id {
    if other != result and is_held_at(shelf, other, key, time) {
      is_ahead(@tie_break, shelf.seen, result, other)
    }
  }

  claim @agrees_with(shelf, result) and identical(@tie_break, old @tie_break)
  claim every promise: Promise {
    if (old self).is_closed_by(promise) and not may_bring(promise, time) { @is_closed_by(promise) }
  }

  item = shelf.item(id)
  place = (item.key, item.time.micros())
  var queue = @queues.swap_remove(place) else @sorted_queue(shelf, item.key, item.time)
  first = queue.pop() else never
  if not queue.is_empty() { @queues[place] = queue }
  first
}

// Call this before an item is released out of turn. That only happens if it's unmatched, and then
// so are all that tie with it.
internal fn TieQueues.forget(edit self, shelf: Shelf<K, V>, id: Id) {
  proved require shelf.held.has(id) and @agrees_with(shelf, none)
  claim @agrees_with(shelf, id) and identical(@tie_break, old @tie_break)
  claim every promise: Promise {
    if (old self).is_closed_by(promise) { @is_closed_by(promise) }
  }

  item = shelf.item(id)
  _ = @queues.swap_remove((item.key, item.time.micros()))
}

fn TieQueues.sorted_queue(self, shelf: Shelf<K, V>, key: K, time: Moment) -> List<Id> {
  claim is_queue(@tie_break, result, shelf, key, time.micros(), none)

  ids = shelf.all_in(key, Span { first: time.micros(), last: time.micros() })
  if ids.size == 1 { return ids }

  // The values are copied so that a comparison needs no lookups.
  var tied = ids.map(id => (id, copy shelf.item(id).value))
  prove tied.size == ids.size and every i in 0..ids.size { tied[i].0 == ids[i] }
  tied.sort_with((a, b) => goes_first(@tie_break, b, a))
  prove every entry in tied {
    is_held_at(shelf, entry.0, key, time.micros()) and identical(entry.1, shelf.seen[entry.0].value)
  }

  prove every i in 0..tied.size {
    every j in 0..i { tied[i].0 != tied[j].0 }
  }

  prove if can_sort(@tie_break) { tied.sorted((a, b) => goes_first(@tie_break, b, a)) }
  queue = tied.map(entry => entry.0)
  prove queue.size == tied.size and every i in 0..queue.size { queue[i] == tied[i].0 }
  prove every id in ids { queue.has(id) }
  queue
}

// If the comparison prefers neither value, the first to arrive goes first.
fn goes_first<V: Owned>(tie_break: TieBreak<V>, a: (Id, V), b: (Id, V)) -> Bool {
  if a.0 < b.0 { not tie_break.precedes(b.1, a.1) } else { tie_break.precedes(a.1, b.1) }
}

// The rest of this file is for the claims.

pub spec fn TieQueues.is_empty(self) -> Bool { @queues.is_empty() }

// Whether each queue has just the held items with its key and time, but for one that's leaving.
pub spec fn TieQueues.agrees_with(self, shelf: Shelf<K, V>, leaving: Id?) -> Bool {
  opaque
  every place, queue in @queues {
    queue.size > 0 and is_queue(@tie_break, queue, shelf, place.0, place.1, leaving)
  }
}

// Whether no item can come that belongs in one of the queues.
pub spec fn TieQueues.is_closed_by(self, promise: Promise) -> Bool {
  every place, _ in @queues { not may_bring(promise, place.1) }
}

spec fn is_queue<K: Key + Ordered + Copy + Owned, V: Owned>(
  tie_break: TieBreak<V>,
  queue: [Id],
  shelf: Shelf<K, V>,
  key: K,
  time: Int,
  leaving: Id?,
) -> Bool {
  (every id in queue { id != leaving and is_held_at(shelf, id, key, time) })
    and (every id: Id {
      if id != leaving and is_held_at(shelf, id, key, time) { queue.has(id) }
    })
    and every i in 0..queue.size {
      every j in 0..i {
        queue[i] != queue[j] and is_ahead(tie_break, shelf.seen, queue[i], queue[j])
      }
    }
}

pub spec fn is_held_at<K: Key + Ordered + Copy + Owned, V: Owned>(
  shelf: Shelf<K, V>,
  id: Id,
  key: K,
  time: Int,
) -> Bool {
  shelf.held.has(id) and shelf.seen[id].key == key and shelf.seen[id].time.micros() == time
}

// The queues are still right once the item that's leaving has left.
pub proof fn TieQueues.agrees_after_release(self, was: Shelf<K, V>, gone: Id, shelf: Shelf<K, V>) {
  require @agrees_with(was, gone) and identical(shelf.seen, was.seen)
  require every id: Id { shelf.held.has(id) == (id != gone and was.held.has(id)) }
  claim @agrees_with(shelf, none)
}

// The queues only depend on which items are held, and not on their deadlines.
pub proof fn TieQueues.agrees_after_new_deadline(self, was: Shelf<K, V>, shelf: Shelf<K, V>) {
  require @agrees_with(was, none) and identical(shelf.seen, was.seen)
  require every id: Id { shelf.held.has(id) == was.held.has(id) }
  claim @agrees_with(shelf, none)
}

// An item that keeps its stream's promise belongs in none of the queues.
pub proof fn TieQueues.agrees_after_add(
  self,
  was: Shelf<K, V>,
  promise: Promise,
  item: Item<K, V>,
  shelf: Shelf<K, V>,
) {
  require @agrees_with(was, none)
    and @is_closed_by(promise)
    and may_bring(promise, item.time.micros())
  require identical(shelf.seen, was.seen + [item])
  require every id: Id {
    id == was.seen.size or shelf.held.has(id) == was.held.has(id)
  }

  claim @agrees_with(shelf, none)
}
