// What every kind of join keeps.

import ./gap { Gap }
import ./items { Outcome }
import ./promise { Promise }
import ./shelf { Id, Shelf }

pub data State<K: Key + Ordered + Copy + Owned, L: Copy + Owned, R: Copy + Owned> {
  gap: Gap,
  lefts: Shelf<K, L>,
  rights: Shelf<K, R>,
  left_promise: Promise = :nothing_yet,
  right_promise: Promise = :nothing_yet,
}

pub fn State.new(gap: Gap) -> State<K, L, R> {
  State { gap, lefts: Shelf.new(), rights: Shelf.new() }
}

// Stops holding a left item, and reports it if it was never in a pair.
pub fn State.release_left(edit self, id: Id, edit out: List<Outcome<K, L, R>>) {
  entry = @lefts.remove(id)
  if not entry.is_matched { out.push(:unmatched_left(entry.item)) }
}

// Stops holding a right item, and reports it if it was never in a pair.
pub fn State.release_right(edit self, id: Id, edit out: List<Outcome<K, L, R>>) {
  entry = @rights.remove(id)
  if not entry.is_matched { out.push(:unmatched_right(entry.item)) }
}
