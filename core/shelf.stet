// The items that are held from one stream, which can be found by key and time, or by deadline.

import sorted { SortedMap }
import ./gap { Micros, Span }
import ./items { Item, once_if }
import ./promise { Promise, has_passed, may_bring }

// Items are numbered as they arrive, which tells apart those with the same key and time.
pub type Id = Size

pub data Held<K, V> {
  item: Item<K, V>,
  is_matched: Bool = false,
  // The item is due to be looked at again once the other stream's promise has passed this time.
  deadline: Micros? = none,
}

// The methods that take an id have a `proved require`. They're `internal`, because each user's
// release would have to prove that again if they were `pub`.
pub type Shelf<K: Key + Ordered + Copy + Owned, V: Owned> {
  pub readonly held: Map<Id, Held<K, V>>,
  by_key: SortedMap<(K, Int, Id), ()>,
  by_deadline: SortedMap<(Micros, Id), ()>,
  next_id: Id,
  // Every item that was ever added, by id. Only the claims have this, and it takes no memory.
  pub readonly seen: ProofOnly<List<Item<K, V>>> = proof_only([]),
}
  claim @by_key.is_valid() and @by_deadline.is_valid()
  claim @seen.size == @next_id
  claim every id, entry in @held { id < @seen.size and identical(@seen[id], entry.item) }

  // The two indexes list what's held, and nothing else.
  claim every id, entry in @held { @by_key.has((entry.item.key, entry.item.time.micros(), id)) }
  claim every id, entry in @held {
    entry.deadline is not some(time) or @by_deadline.has((time, id))
  }
  claim every place in @by_key.entries() {
    @held.get(place.key.2) is some(entry)
      and entry.item.key == place.key.0
      and entry.item.time.micros() == place.key.1
  }
  claim every place in @by_deadline.entries() {
    @held.get(place.key.1) is some(entry) and entry.deadline == place.key.0
  }

pub fn Shelf.new() -> Shelf<K, V> {
  claim result.held.is_empty() and result.seen.size == 0

  Shelf { held: Map(), by_key: SortedMap.new(), by_deadline: SortedMap.new(), next_id: 0 }
}

pub fn Shelf.add(edit self, take entry: Held<K, V>) -> Id {
  claim not (old @held).has(result) and identical(@held.get(result), some(old entry))
  claim @differs_only_at(old self, result)
  claim result == (old @seen).size and identical(@seen, old @seen + [old entry.item])

  id = @next_id
  @next_id += 1
  @seen = proof_only(@seen + [entry.item])
  _ = @by_key.put((entry.item.key, entry.item.time.micros(), id), ())
  if entry.deadline is some(deadline) { _ = @by_deadline.put((deadline, id), ()) }
  _ = @held.put(id, entry)
  id
}

internal fn Shelf.remove(edit self, id: Id) -> Held<K, V> {
  proved require @held.has(id)
  claim identical(result, (old @held)[id]) and not @held.has(id)
  claim @differs_only_at(old self, id) and identical(@seen, old @seen)
  claim @held.size == old @held.size - 1
  claim every other: Promise {
    @due_count(other) == (old self).due_count(other) - once_if(result.is_due(other))
  }

  entry = @held.swap_remove(id) else never
  _ = @by_key.remove((entry.item.key, entry.item.time.micros(), id))
  if entry.deadline is some(deadline) { _ = @by_deadline.remove((deadline, id)) }
  entry
}

// Returns a copy of the item, for the pair that it's in.
internal fn Shelf.mark_matched<K: Key + Ordered + Copy + Owned, V: Copy + Owned>(
  edit self,
  id: Id,
) -> Item<K, V> {
  proved require @held.has(id)
  claim identical(@held.get(id), some(Held { ..(old @held)[id], is_matched: true }))
  claim @differs_only_at(old self, id) and identical(@seen, old @seen)
  claim identical(result, @seen[id]) and @held.size == old @held.size
  claim every other: Promise { @due_count(other) == (old self).due_count(other) }

  edit entry = @held[id]
  entry.is_matched = true
  entry.item
}

internal fn Shelf.set_deadline(edit self, id: Id, deadline: Micros?) {
  proved require @held.has(id)
  claim identical(@held.get(id), some(Held { ..(old @held)[id], deadline }))
  claim @held.size == old @held.size
  claim @differs_only_at(old self, id) and identical(@seen, old @seen)
  claim every other: Promise {
    @due_count(other) - once_if(@held[id].is_due(other))
      == (old self).due_count(other) - once_if((old @held)[id].is_due(other))
  }

  previous = replace(edit @held[id].deadline, deadline)
  if previous == deadline { return }
  if previous is some(time) { _ = @by_deadline.remove((time, id)) }
  if deadline is some(time) { _ = @by_deadline.put((time, id), ()) }
}

internal fn Shelf.item(self, id: Id) -> read Item<K, V> {
  proved require @held.has(id)

  @held[id].item
}

// Returns the item with the earliest deadline, if the other stream's promise has passed that.
pub fn Shelf.next_due(self, other: Promise) -> Id? {
  claim match result {
    some(id) =>
      @held.get(id) is some(entry) and entry.deadline is some(time) and not may_bring(other, time)
    none => @has_nothing_due(other)
  }

  (deadline, id) = (try @by_deadline.first()).key
  if has_passed(other, deadline) { id } else { none }
}

// Returns the items that have this key and a time in the span, earliest first.
pub fn Shelf.all_in(self, key: K, span: Span) -> List<Id> {
  claim every id in result { @held.has(id) and is_in(@held[id].item, key, span) }
  claim every id, entry in @held { not is_in(entry.item, key, span) or result.has(id) }
  claim every i in 0..result.size {
    every j in 0..i { result[i] != result[j] }
  }

  places = @range(key, span)
  spec entries = places.entries()
  proof places.is_ascending_when_valid()
  prove every i in 0..entries.size {
    every j in 0..i { entries[j].key < entries[i].key }
  }

  prove every i in 0..entries.size {
    every j in 0..i { entries[j].key.2 != entries[i].key.2 }
  }

  ids = places.map((place, _) => place.2)
  prove ids.size == entries.size and every i in 0..ids.size { ids[i] == entries[i].key.2 }
  ids
}

// Returns the earliest item that has this key and a time in the span.
pub fn Shelf.first_in(self, key: K, span: Span) -> Id? {
  claim @is_first_in(key, span, result)

  var places = @range(key, span)
  (try places.next()).key.2
}

// Returns the latest item that has this key and a time in the span.
pub fn Shelf.last_in(self, key: K, span: Span) -> Id? {
  claim @is_last_in(key, span, result)

  var places = @range(key, span).descending()
  (try places.next()).key.2
}

fn Shelf.range(self, key: K, span: Span) -> sorted.Iter<(K, Int, Id), ()> {
  from self

  @by_key.iter().at_least((key, span.first, 0)).less_than((key, span.last + 1, 0))
}

// The rest of this file defines terms for the claims.

// Whether an item has this key and a time in the span.
pub spec fn is_in<K: Key, V>(item: Item<K, V>, key: K, span: Span) -> Bool {
  item.key == key and span.first <= item.time.micros() <= span.last
}

// Whether what's held is the same, except perhaps for the item with this id.
pub spec fn Shelf.differs_only_at(self, was: Shelf<K, V>, id: Id) -> Bool {
  every other: Id {
    other == id or identical(@held.get(other), was.held.get(other))
  }
}

// Whether the same items are held, with the same deadlines.
pub spec fn Shelf.holds_same(self, was: Shelf<K, V>) -> Bool {
  (every id, _ in was.held { @held.has(id) }) and every id, entry in @held {
    was.held.get(id) is some(before)
      and identical(entry.item, before.item)
      and entry.deadline == before.deadline
  }
}

pub spec fn Held.is_due(self, other: Promise) -> Bool {
  @deadline is some(time) and not may_bring(other, time)
}

pub spec fn Shelf.due_count(self, other: Promise) -> Int {
  @held.entry_list().count(entry => entry.value.is_due(other))
}

pub spec fn Shelf.has_nothing_due(self, other: Promise) -> Bool {
  every _, entry in @held { entry.deadline is not some(time) or may_bring(other, time) }
}

// Whether an item with this id was added, and is no longer held.
pub spec fn Shelf.has_released(self, id: Int) -> Bool { 0 <= id < @seen.size and not @held.has(id) }

// Whether this is the earliest item that has the key and a time in the span, or there's no such
// item.
pub spec fn Shelf.is_first_in(self, key: K, span: Span, found: Id?) -> Bool {
  (found is not some(id) or (@held.has(id) and is_in(@held[id].item, key, span)))
    and every _, entry in @held {
      if is_in(entry.item, key, span) {
        found is some(id) and @held[id].item.time <= entry.item.time
      }
    }
}

// Whether this is the latest item that has the key and a time in the span, or there's no such item.
pub spec fn Shelf.is_last_in(self, key: K, span: Span, found: Id?) -> Bool {
  (found is not some(id) or (@held.has(id) and is_in(@held[id].item, key, span)))
    and every _, entry in @held {
      if is_in(entry.item, key, span) {
        found is some(id) and @held[id].item.time >= entry.item.time
      }
    }
}
