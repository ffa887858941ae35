// The join that reports every pair.
//
// A pair is reported when the second of its items arrives. An item's deadline is the last time at
// which a partner can lie.

import ./gap { Gap, left_times, right_times }
import ./items { Item, Outcome }
import ./promise { Promise, has_passed }
import ./state { State, fits }

pub type AllPairs<K: Key + Ordered + Copy + Owned, L: Copy + Owned, R: Copy + Owned> {
  pub readonly state: State<K, L, R>,
}
  // No item that has a chance was dropped.
  claim every id, left in @state.lefts.seen {
    @state.lefts.held.has(id) or not @state.left_has_chance(left)
  }
  claim every id, right in @state.rights.seen {
    @state.rights.held.has(id) or not @state.right_has_chance(right)
  }

  // What's recorded about the held items is right.
  claim every _, entry in @state.lefts.held {
    entry.deadline == right_times(@state.gap, entry.item.time).last
      and entry.is_matched == @state.left_has_partner(entry.item)
  }
  claim every _, entry in @state.rights.held {
    entry.deadline == left_times(@state.gap, entry.item.time).last
      and entry.is_matched == @state.right_has_partner(entry.item)
  }

pub fn AllPairs.new(gap: Gap) -> AllPairs<K, L, R> {
  claim result.state.is_new(gap) and result.is_settled()

  AllPairs { state: State.new(gap) }
}

pub fn AllPairs.promise(edit self, left: Promise, right: Promise) { @state.promise(left, right) }

// Adds a left item, and reports the pairs that it makes.
pub fn AllPairs.add_left(edit self, take item: Item<K, L>) {
  require not has_passed(@state.left_promise, item.time.micros())
  claim @state.only_gained_left(old @state, old item)

  window = right_times(@state.gap, item.time)
  partners = @state.rights.all_in(item.key, window)
  id = @state.add_left(item, window.last)
  for partner in partners { @state.pair(id, partner) }
}

// Adds a right item, and reports the pairs that it makes.
pub fn AllPairs.add_right(edit self, take item: Item<K, R>) {
  require not has_passed(@state.right_promise, item.time.micros())
  claim @state.only_gained_right(old @state, old item)

  window = left_times(@state.gap, item.time)
  partners = @state.lefts.all_in(item.key, window)
  id = @state.add_right(item, window.last)
  for partner in partners { @state.pair(partner, id) }
}

// Releases each item that can't get another partner, and returns the answers since the last call.
pub fn AllPairs.settle(edit self) -> List<Outcome<K, L, R>> {
  claim @state.has_same_input(old @state) and @is_settled()
  claim @state.has_delivered(old @state, result)
  claim every outcome in result { @is_final(outcome) }

  while @state.lefts.next_due(@state.right_promise) is some(id) {
    decreases @state.lefts.held.size

    @state.release_left(id)
  }

  while @state.rights.next_due(@state.left_promise) is some(id) {
    decreases @state.rights.held.size

    @state.release_right(id)
  }

  @state.deliver()
}

// Whether an answer is true of the items so far, and stays true whatever else arrives.
pub spec fn AllPairs.is_final(self, outcome: Outcome<K, L, R>) -> Bool {
  match outcome {
    :pair(left, right) => fits(@state.gap, left, right)
    :unmatched_left(left) => not @state.left_has_partner(left) and not @state.left_has_chance(left)
    :unmatched_right(right) =>
      not @state.right_has_partner(right) and not @state.right_has_chance(right)
  }
}

// Whether the items that are held are exactly those that could get another partner.
pub spec fn AllPairs.is_settled(self) -> Bool {
  (every id, left in @state.lefts.seen {
    @state.lefts.held.has(id) == @state.left_has_chance(left)
  })
    and every id, right in @state.rights.seen {
      @state.rights.held.has(id) == @state.right_has_chance(right)
    }
}
