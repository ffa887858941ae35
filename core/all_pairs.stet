// The join that reports every pair.
//
// A pair is reported when the second of its items arrives. An item's deadline is the last time at
// which a partner can lie.

import ./gap { Gap, left_times, right_times }
import ./items { Item, Outcome, has_pair }
import ./promise { Promise, has_passed }
import ./shelf { Held }
import ./state { State, fits }

pub type AllPairs<K: Key + Ordered + Copy + Owned, L: Copy + Owned, R: Copy + Owned> {
  pub readonly state: State<K, L, R>,
}
  // No item that has a chance was dropped.
  claim every id, left in @state.lefts.seen {
    @state.lefts.held.has(id) or not @state.left_has_chance(left)
  }
  claim every id, right in @state.rights.seen {
    @state.rights.held.has(id) or not @state.right_has_chance(right)
  }

  // What's recorded about the held items is right.
  claim every _, entry in @state.lefts.held {
    entry.deadline == right_times(@state.gap, entry.item.time).last
      and entry.is_matched == @state.left_has_partner(entry.item)
  }
  claim every _, entry in @state.rights.held {
    entry.deadline == left_times(@state.gap, entry.item.time).last
      and entry.is_matched == @state.right_has_partner(entry.item)
  }

pub fn AllPairs.new(gap: Gap) -> AllPairs<K, L, R> {
  claim result.state.is_new(gap) and result.is_settled()

  AllPairs { state: State.new(gap) }
}

pub fn AllPairs.promise(edit self, left: Promise, right: Promise) { @state.promise(left, right) }

// Returns the pairs that a new left item makes.
pub fn AllPairs.add_left(edit self, item: Item<K, L>) -> List<Outcome<K, L, R>> {
  require not has_passed(@state.left_promise, item.time.micros())
  claim @state.only_gained_left(old @state, item)
  claim every outcome in result {
    outcome is :pair(left, right) and fits(@state.gap, left, right)
  }

  claim every right in @state.rights.seen {
    if fits(@state.gap, item, right) { has_pair(result, item, right) }
  }

  window = right_times(@state.gap, item.time)
  partners = @state.rights.all_in(item.key, window)
  pairs: List<Outcome<K, L, R>> = partners.map(id => :pair(item, @state.rights.held[id].item))
  prove every id, right in @state.rights.seen { partners.has(id) == fits(@state.gap, item, right) }
  prove partners.is_empty() != @state.left_has_partner(item) by {
    if partners.first() is some(id) { prove fits(@state.gap, item, @state.rights.seen[id]) }
  }

  prove every id in partners { has_pair(pairs, item, @state.rights.seen[id]) }
  @state.rights.mark_all_matched(partners)
  _ = @state.lefts.add(Held { item, is_matched: not partners.is_empty(), deadline: window.last })

  // Only the items that were just marked have gained a partner.
  prove every right in @state.rights.seen {
    @state.right_has_partner(right)
      == ((old @state).right_has_partner(right) or fits(@state.gap, item, right))
  }

  pairs
}

// Returns the pairs that a new right item makes.
pub fn AllPairs.add_right(edit self, item: Item<K, R>) -> List<Outcome<K, L, R>> {
  require not has_passed(@state.right_promise, item.time.micros())
  claim @state.only_gained_right(old @state, item)
  claim every outcome in result {
    outcome is :pair(left, right) and fits(@state.gap, left, right)
  }

  claim every left in @state.lefts.seen {
    if fits(@state.gap, left, item) { has_pair(result, left, item) }
  }

  window = left_times(@state.gap, item.time)
  partners = @state.lefts.all_in(item.key, window)
  pairs: List<Outcome<K, L, R>> = partners.map(id => :pair(@state.lefts.held[id].item, item))
  prove every id, left in @state.lefts.seen { partners.has(id) == fits(@state.gap, left, item) }
  prove partners.is_empty() != @state.right_has_partner(item) by {
    if partners.first() is some(id) { prove fits(@state.gap, @state.lefts.seen[id], item) }
  }

  prove every id in partners { has_pair(pairs, @state.lefts.seen[id], item) }
  @state.lefts.mark_all_matched(partners)
  _ = @state.rights.add(Held { item, is_matched: not partners.is_empty(), deadline: window.last })

  // Only the items that were just marked have gained a partner.
  prove every left in @state.lefts.seen {
    @state.left_has_partner(left)
      == ((old @state).left_has_partner(left) or fits(@state.gap, left, item))
  }

  pairs
}

// Releases each item that can't get another partner.
pub fn AllPairs.settle(edit self) -> List<Outcome<K, L, R>> {
  claim @state.has_same_input(old @state) and @is_settled()
  claim every outcome in result { @is_final(outcome) }

  var out = List<Outcome<K, L, R>>()
  while @state.lefts.next_due(@state.right_promise) is some(id) {
    invariant @state.has_same_input(old @state)
    invariant every outcome in out { (old self).is_final(outcome) }
    decreases @state.lefts.held.size

    // It has no chance left, so it has either been matched or never will be.
    spec entry = @state.lefts.held[id]
    prove not (old @state).left_has_chance(entry.item)
    prove entry.is_matched == (old @state).left_has_partner(entry.item)
    @state.release_left(id, edit out)
  }

  spec lefts = @state.lefts
  while @state.rights.next_due(@state.left_promise) is some(id) {
    invariant @state.has_same_input(old @state) and identical(@state.lefts, lefts)
    invariant every outcome in out { (old self).is_final(outcome) }
    decreases @state.rights.held.size

    // It has no chance left, so it has either been matched or never will be.
    spec entry = @state.rights.held[id]
    prove not (old @state).right_has_chance(entry.item)
    prove entry.is_matched == (old @state).right_has_partner(entry.item)
    @state.release_right(id, edit out)
  }

  out
}

// Whether an answer is true of the items so far, and stays true whatever else arrives.
pub spec fn AllPairs.is_final(self, outcome: Outcome<K, L, R>) -> Bool {
  match outcome {
    :pair(left, right) => fits(@state.gap, left, right)
    :unmatched_left(left) => not @state.left_has_partner(left) and not @state.left_has_chance(left)
    :unmatched_right(right) =>
      not @state.right_has_partner(right) and not @state.right_has_chance(right)
  }
}

// Whether the items that are held are exactly those that could get another partner.
pub spec fn AllPairs.is_settled(self) -> Bool {
  (every id, left in @state.lefts.seen {
    @state.lefts.held.has(id) == @state.left_has_chance(left)
  })
    and every id, right in @state.rights.seen {
      @state.rights.held.has(id) == @state.right_has_chance(right)
    }
}
