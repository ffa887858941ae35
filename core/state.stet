// What every kind of join keeps. All items and answers pass through here, so this is where it's
// proved that no item is lost. Each kind of join only decides what to pair and when to release.

import ./complete_join { fits }
import ./gap { Gap, Micros }
import ./items { Answer, Item, Outcome, once_if, stands_for }
import ./outbox { Outbox }
import ./promise { Promise, may_bring, stronger }
import ./shelf { Held, Id, Shelf }

pub type State<K: Key + Ordered + Copy + Owned, L: Copy + Owned, R: Copy + Owned> {
  pub readonly gap: Gap,
  pub readonly lefts: Shelf<K, L>,
  pub readonly rights: Shelf<K, R>,
  pub readonly left_promise: Promise = :nothing_yet,
  pub readonly right_promise: Promise = :nothing_yet,
  pub readonly outbox: Outbox<K, L, R>,
}
  claim @reports_what_was_added()
  claim @accounts_for_lefts()
  claim @accounts_for_rights()

pub fn State.new(gap: Gap) -> State<K, L, R> {
  claim result.is_new(gap)

  State { gap, lefts: Shelf.new(), rights: Shelf.new(), outbox: Outbox.new() }
}

// Adds to what each stream has promised.
pub fn State.record_promises(edit self, left: Promise, right: Promise) {
  @left_promise = stronger(@left_promise, left)
  @right_promise = stronger(@right_promise, right)
}

pub fn State.add_left(edit self, take item: Item<K, L>, deadline: Micros?) -> Id {
  claim @only_gained_left(old self, old item) and @has_same_pairs(old self)
  claim result == old @lefts.seen.size and @lefts.differs_only_at(old @lefts, result)
  claim @lefts.held.get(result) is some(entry) and entry.deadline == deadline

  @lefts.add(Held { item, deadline })
}

pub fn State.add_right(edit self, take item: Item<K, R>, deadline: Micros?) -> Id {
  claim @only_gained_right(old self, old item) and @has_same_pairs(old self)
  claim result == old @rights.seen.size and @rights.differs_only_at(old @rights, result)
  claim @rights.held.get(result) is some(entry) and entry.deadline == deadline

  // No answer is about an item that hasn't been added yet.
  prove every left: Int { @times_paired(left, @rights.seen.size) == 0 } by {
    unfold @reports_what_was_added()
  }

  @rights.add(Held { item, deadline })
}

internal fn State.set_left_deadline(edit self, id: Id, deadline: Micros?) {
  proved require @lefts.held.has(id)
  claim @has_same_input(old self) and @lefts.differs_only_at(old @lefts, id)
  claim @lefts.held.get(id) is some(entry) and entry.deadline == deadline
  claim @lefts.held.size == old @lefts.held.size
  claim @lefts.due_count(@right_promise) - once_if(@lefts.held[id].is_due(@right_promise))
    == (old @lefts).due_count(@right_promise)
      - once_if((old @lefts).held[id].is_due(@right_promise))

  @lefts.set_deadline(id, deadline)
}

internal fn State.set_right_deadline(edit self, id: Id, deadline: Micros?) {
  proved require @rights.held.has(id)
  claim @has_same_input(old self) and @rights.differs_only_at(old @rights, id)
  claim @rights.held.get(id) is some(entry) and entry.deadline == deadline
  claim @rights.held.size == old @rights.held.size
  claim @rights.due_count(@left_promise) - once_if(@rights.held[id].is_due(@left_promise))
    == (old @rights).due_count(@left_promise)
      - once_if((old @rights).held[id].is_due(@left_promise))

  @rights.set_deadline(id, deadline)
}

// Reports two held items as a pair.
internal fn State.pair(edit self, left: Id, right: Id) {
  proved require @lefts.held.has(left) and @rights.held.has(right)
  claim @has_same_input(old self) and @holds_same(old self)
  claim @lefts.held.size == old @lefts.held.size
  claim every a: Int {
    every b: Int {
      @times_paired(a, b) == (old self).times_paired(a, b) + once_if(a == left and b == right)
    }
  }

  outcome: Outcome<K, L, R> = :pair(@lefts.mark_matched(left), @rights.mark_matched(right))
  @outbox.push(outcome, proof_only(:pair(left, right)))
  prove every id: Int {
    @is_paired_left(id) == (id == left or (old self).is_paired_left(id))
  }

  prove every id: Int {
    @is_paired_right(id) == (id == right or (old self).is_paired_right(id))
  }
}

// Stops holding a left item, and reports it if it was never in a pair.
internal fn State.release_left(edit self, id: Id) {
  proved require @lefts.held.has(id)
  claim @lefts.held.size < old @lefts.held.size
  claim not @lefts.held.has(id) and @lefts.differs_only_at(old @lefts, id)
  claim @has_same_input(old self) and @has_same_pairs(old self)

  entry = @lefts.remove(id)
  if not entry.is_matched {
    @outbox.push(:unmatched_left(entry.item), proof_only(:unmatched_left(id)))
  }
}

// Stops holding a right item, and reports it if it was never in a pair.
internal fn State.release_right(edit self, id: Id) {
  proved require @rights.held.has(id)
  claim @rights.held.size < old @rights.held.size
  claim not @rights.held.has(id) and @rights.differs_only_at(old @rights, id)
  claim @has_same_input(old self) and @has_same_pairs(old self)

  entry = @rights.remove(id)
  if not entry.is_matched {
    @outbox.push(:unmatched_right(entry.item), proof_only(:unmatched_right(id)))
  }
}

// Returns the answers that have been reported since the last call of this.
pub fn State.deliver(edit self) -> List<Outcome<K, L, R>> { @outbox.deliver() }

// The rest of this file defines terms for the claims.

// Whether each answer is about items that were added, and its outcome has those items unchanged.
pub spec fn State.reports_what_was_added(self) -> Bool {
  opaque
  every at, answer in @outbox.answers {
    stands_for(@outbox.outcomes[at], answer, @lefts.seen, @rights.seen)
  }
}

// Whether an item has been reported unmatched once if it has left the join without being in a pair,
// and otherwise never.
pub spec fn State.accounts_for_lefts(self) -> Bool {
  opaque
  (every id, entry in @lefts.held { entry.is_matched == @is_paired_left(id) }) and every id: Int {
    @outbox.times(:unmatched_left(id))
      == once_if(@lefts.has_released(id) and not @is_paired_left(id))
  }
}

pub spec fn State.accounts_for_rights(self) -> Bool {
  opaque
  (every id, entry in @rights.held { entry.is_matched == @is_paired_right(id) }) and every id: Int {
    @outbox.times(:unmatched_right(id))
      == once_if(@rights.has_released(id) and not @is_paired_right(id))
  }
}

// How many times two items have been reported as a pair.
pub spec fn State.times_paired(self, left: Int, right: Int) -> Int {
  @outbox.times(:pair(left, right))
}

pub spec fn State.is_paired_left(self, left: Int) -> Bool {
  any right: Int { @times_paired(left, right) > 0 }
}

pub spec fn State.is_paired_right(self, right: Int) -> Bool {
  any left: Int { @times_paired(left, right) > 0 }
}

// Whether a right item that may be its partner has ever arrived.
pub spec fn State.left_has_partner(self, left: Item<K, L>) -> Bool {
  any right in @rights.seen { fits(@gap, left, right) }
}

pub spec fn State.right_has_partner(self, right: Item<K, R>) -> Bool {
  any left in @lefts.seen { fits(@gap, left, right) }
}

// Whether a right item that may be its partner could still arrive. A stream that may bring any time
// within the gap may bring the last one.
pub spec fn State.left_has_chance(self, left: Item<K, L>) -> Bool {
  may_bring(@right_promise, left.time.micros() + @gap.most.micros())
}

pub spec fn State.right_has_chance(self, right: Item<K, R>) -> Bool {
  may_bring(@left_promise, right.time.micros() - @gap.least.micros())
}

pub spec fn State.is_new(self, gap: Gap) -> Bool {
  @gap == gap
    and @lefts.seen.size == 0
    and @rights.seen.size == 0
    and @outbox.answers.size == 0
    and @left_promise == :nothing_yet
    and @right_promise == :nothing_yet
}

pub spec fn State.has_ended(self) -> Bool { @left_promise == :ended and @right_promise == :ended }

pub spec fn State.has_same_terms(self, was: State<K, L, R>) -> Bool {
  @gap == was.gap and @left_promise == was.left_promise and @right_promise == was.right_promise
}

pub spec fn State.has_same_items(self, was: State<K, L, R>) -> Bool {
  identical(@lefts.seen, was.lefts.seen) and identical(@rights.seen, was.rights.seen)
}

pub spec fn State.has_same_input(self, was: State<K, L, R>) -> Bool {
  @has_same_terms(was) and @has_same_items(was)
}

// Whether the same items are held, with the same deadlines.
pub spec fn State.holds_same(self, was: State<K, L, R>) -> Bool {
  @lefts.holds_same(was.lefts) and @rights.holds_same(was.rights)
}

pub spec fn State.has_same_pairs(self, was: State<K, L, R>) -> Bool {
  every left: Int {
    every right: Int { @times_paired(left, right) == was.times_paired(left, right) }
  }
}

// Whether these are all the answers that have been delivered since then, and none is pending.
pub spec fn State.has_delivered(self, was: State<K, L, R>, outcomes: [Outcome<K, L, R>]) -> Bool {
  identical(@outbox.delivered, was.outbox.delivered + outcomes) and @outbox.pending.is_empty()
}

pub spec fn State.only_gained_promises(
  self,
  was: State<K, L, R>,
  left: Promise,
  right: Promise,
) -> Bool {
  @gap == was.gap
    and @has_same_items(was)
    and @left_promise == stronger(was.left_promise, left)
    and @right_promise == stronger(was.right_promise, right)
}

pub spec fn State.only_gained_left(self, was: State<K, L, R>, item: Item<K, L>) -> Bool {
  @has_same_terms(was)
    and identical(@lefts.seen, was.lefts.seen + [item])
    and identical(@rights.seen, was.rights.seen)
}

pub spec fn State.only_gained_right(self, was: State<K, L, R>, item: Item<K, R>) -> Bool {
  @has_same_terms(was)
    and identical(@lefts.seen, was.lefts.seen)
    and identical(@rights.seen, was.rights.seen + [item])
}
