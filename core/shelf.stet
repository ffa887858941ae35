// The items that are held from one stream, which can be found by key and time, or by deadline.

import sorted { SortedMap }
import ./gap { Micros, Span }
import ./items { Item }
import ./promise { Promise, has_passed }

// Items are numbered as they arrive, which tells apart those with the same key and time.
pub type Id = Int where it >= 0

pub data Held<K, V> {
  item: Item<K, V>,
  is_matched: Bool = false,
  // The item is due to be looked at again once the other stream's promise has passed this time.
  deadline: Micros? = none,
}

pub type Shelf<K: Key + Ordered + Copy + Owned, V: Owned> {
  pub readonly held: Map<Id, Held<K, V>>,
  by_key: SortedMap<(K, Int, Id), ()>,
  by_deadline: SortedMap<(Micros, Id), ()>,
  next_id: Id,
}

pub fn Shelf.new() -> Shelf<K, V> {
  Shelf { held: Map(), by_key: SortedMap.new(), by_deadline: SortedMap.new(), next_id: 0 }
}

pub fn Shelf.add(edit self, take entry: Held<K, V>) -> Id {
  id = @next_id
  @next_id += 1
  _ = @by_key.put((entry.item.key, entry.item.time.micros(), id), ())
  if entry.deadline is some(deadline) { _ = @by_deadline.put((deadline, id), ()) }
  _ = @held.put(id, entry)
  id
}

pub fn Shelf.remove(edit self, id: Id) -> Held<K, V> {
  require @held.has(id)

  entry = @held.swap_remove(id) else panic("the id is held")
  _ = @by_key.remove((entry.item.key, entry.item.time.micros(), id))
  if entry.deadline is some(deadline) { _ = @by_deadline.remove((deadline, id)) }
  entry
}

pub fn Shelf.mark_matched(edit self, id: Id) {
  require @held.has(id)

  @held[id].is_matched = true
}

pub fn Shelf.set_deadline(edit self, id: Id, deadline: Micros?) {
  require @held.has(id)

  previous = replace(edit @held[id].deadline, deadline)
  if previous == deadline { return }
  if previous is some(time) { _ = @by_deadline.remove((time, id)) }
  if deadline is some(time) { _ = @by_deadline.put((time, id), ()) }
}

pub fn Shelf.time_of(self, id: Id) -> Moment {
  require @held.has(id)

  @held[id].item.time
}

// Returns the item with the earliest deadline, if the other stream's promise has passed that.
pub fn Shelf.next_due(self, other: Promise) -> Id? {
  (deadline, id) = (try @by_deadline.first()).key
  if has_passed(other, deadline) { id } else { none }
}

// Returns the items that have this key and a time in the span, earliest first.
pub fn Shelf.all_in(self, key: K, span: Span) -> List<Id> {
  @range(key, span).map((place, _) => place.2)
}

// Returns the earliest item that has this key and a time in the span.
pub fn Shelf.first_in(self, key: K, span: Span) -> Id? {
  var places = @range(key, span)
  (try places.next()).key.2
}

// Returns the latest item that has this key and a time in the span.
pub fn Shelf.last_in(self, key: K, span: Span) -> Id? {
  var places = @range(key, span).descending()
  (try places.next()).key.2
}

fn Shelf.range(self, key: K, span: Span) -> sorted.Iter<(K, Int, Id), ()> {
  from self

  @by_key.iter().at_least((key, span.first, 0)).less_than((key, span.last + 1, 0))
}
