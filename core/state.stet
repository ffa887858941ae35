// What every kind of join keeps.

import ./gap { Gap, allows }
import ./items { Item, Outcome }
import ./promise { Promise, may_bring, stronger }
import ./shelf { Id, Shelf }

pub data State<K: Key + Ordered + Copy + Owned, L: Copy + Owned, R: Copy + Owned> {
  gap: Gap,
  lefts: Shelf<K, L>,
  rights: Shelf<K, R>,
  left_promise: Promise = :nothing_yet,
  right_promise: Promise = :nothing_yet,
}

// Whether two items may be partners.
pub spec fn fits<K: Key, L, R>(gap: Gap, left: Item<K, L>, right: Item<K, R>) -> Bool {
  left.key == right.key and allows(gap, left.time.micros(), right.time.micros())
}

pub fn State.new(gap: Gap) -> State<K, L, R> {
  State { gap, lefts: Shelf.new(), rights: Shelf.new() }
}

// Adds to what each stream has promised.
pub fn State.promise(edit self, left: Promise, right: Promise) {
  @left_promise = stronger(@left_promise, left)
  @right_promise = stronger(@right_promise, right)
}

// Stops holding a left item, and reports it if it was never in a pair.
pub fn State.release_left(edit self, id: Id, edit out: List<Outcome<K, L, R>>) {
  require @lefts.held.has(id)

  entry = @lefts.remove(id)
  if not entry.is_matched { out.push(:unmatched_left(entry.item)) }
}

// Stops holding a right item, and reports it if it was never in a pair.
pub fn State.release_right(edit self, id: Id, edit out: List<Outcome<K, L, R>>) {
  require @rights.held.has(id)

  entry = @rights.remove(id)
  if not entry.is_matched { out.push(:unmatched_right(entry.item)) }
}

// The rest of this file defines terms for the claims.

// Whether a right item that may be its partner has ever arrived.
pub spec fn State.left_has_partner(self, left: Item<K, L>) -> Bool {
  any right in @rights.seen { fits(@gap, left, right) }
}

pub spec fn State.right_has_partner(self, right: Item<K, R>) -> Bool {
  any left in @lefts.seen { fits(@gap, left, right) }
}

// Whether a right item that may be its partner could still arrive. A stream that may bring any time
// within the gap may bring the last one.
pub spec fn State.left_has_chance(self, left: Item<K, L>) -> Bool {
  may_bring(@right_promise, left.time.micros() + @gap.most.micros())
}

pub spec fn State.right_has_chance(self, right: Item<K, R>) -> Bool {
  may_bring(@left_promise, right.time.micros() - @gap.least.micros())
}

pub spec fn State.is_new(self, gap: Gap) -> Bool {
  @gap == gap
    and @lefts.seen.size == 0
    and @rights.seen.size == 0
    and @left_promise == :nothing_yet
    and @right_promise == :nothing_yet
}

pub spec fn State.has_same_terms(self, was: State<K, L, R>) -> Bool {
  @gap == was.gap and @left_promise == was.left_promise and @right_promise == was.right_promise
}

pub spec fn State.has_same_items(self, was: State<K, L, R>) -> Bool {
  identical(@lefts.seen, was.lefts.seen) and identical(@rights.seen, was.rights.seen)
}

pub spec fn State.has_same_input(self, was: State<K, L, R>) -> Bool {
  @has_same_terms(was) and @has_same_items(was)
}

pub spec fn State.only_gained_left(self, was: State<K, L, R>, item: Item<K, L>) -> Bool {
  @has_same_terms(was)
    and identical(@lefts.seen, was.lefts.seen + [item])
    and identical(@rights.seen, was.rights.seen)
}

pub spec fn State.only_gained_right(self, was: State<K, L, R>, item: Item<K, R>) -> Bool {
  @has_same_terms(was)
    and identical(@lefts.seen, was.lefts.seen)
    and identical(@rights.seen, was.rights.seen + [item])
}
