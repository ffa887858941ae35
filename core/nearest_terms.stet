// The terms in which the nearest join's claims are stated. None of this is compiled.

part of nearest

// Whether a left item's answer is true of the items so far, and stays true whatever else arrives.
// For right items, see `keeps_the_best`.
pub spec fn is_final<K: Key + Ordered + Copy + Owned, L: Copy + Owned, R: Copy + Owned>(
  state: State<K, L, R>,
  outcome: Outcome<K, L, R>,
) -> Bool {
  match outcome {
    :pair(left, right) => is_nearest(state, left, right) and is_unbeatable(state, left, right)
    :unmatched_left(left) => not state.left_has_partner(left) and not state.left_has_chance(left)
    :unmatched_right(_) => true
  }
}

// Whether the two may be partners, and no right item that has ever arrived is nearer.
spec fn is_nearest<K: Key + Ordered + Copy + Owned, L: Copy + Owned, R: Copy + Owned>(
  state: State<K, L, R>,
  left: Item<K, L>,
  right: Item<K, R>,
) -> Bool {
  fits(state.gap, left, right) and every other in state.rights.seen {
    not fits(state.gap, left, other)
      or not prefers(left.time.micros(), other.time.micros(), right.time.micros())
  }
}

// Whether this partner beats every right item that could still arrive.
spec fn is_unbeatable<K: Key + Ordered + Copy + Owned, L: Copy + Owned, R: Copy + Owned>(
  state: State<K, L, R>,
  left: Item<K, L>,
  right: Item<K, R>,
) -> Bool {
  every time: Int {
    if may_bring(state.right_promise, time) and allows(state.gap, left.time.micros(), time) {
      prefers(left.time.micros(), right.time.micros(), time)
    }
  }
}

// What's true between any two steps.
pub spec fn is_valid<K: Key + Ordered + Copy + Owned, L: Copy + Owned, R: Copy + Owned>(
  state: State<K, L, R>,
) -> Bool {
  keeps_the_best(state) and has_no_early_deadline(state)
}

// Whether no right item has been dropped too soon. For each left item that's held or could still
// come, a right item is held that's as near as any that has ever arrived.
spec fn keeps_the_best<K: Key + Ordered + Copy + Owned, L: Copy + Owned, R: Copy + Owned>(
  state: State<K, L, R>,
) -> Bool {
  every right in state.rights.seen {
    every left: Int {
      if is_waiting(state, right.key, left) and allows(state.gap, left, right.time.micros()) {
        holds_as_good(state, left, right)
      }
    }
  }
}

spec fn has_no_early_deadline<K: Key + Ordered + Copy + Owned, L: Copy + Owned, R: Copy + Owned>(
  state: State<K, L, R>,
) -> Bool {
  every _, entry in state.lefts.held {
    entry.deadline is some(deadline) and every right: Int {
      right <= deadline or not could_change(state, entry.item.key, entry.item.time, right)
    }
  }
}

// Whether a left item with this key and time is held, or could still come.
spec fn is_waiting<K: Key + Ordered + Copy + Owned, L: Copy + Owned, R: Copy + Owned>(
  state: State<K, L, R>,
  key: K,
  left: Int,
) -> Bool {
  may_bring(state.left_promise, left) or any _, entry in state.lefts.held {
    entry.item.key == key and entry.item.time.micros() == left
  }
}

// Whether a right item is held that a left item would like at least as much as this one.
spec fn holds_as_good<K: Key + Ordered + Copy + Owned, L: Copy + Owned, R: Copy + Owned>(
  state: State<K, L, R>,
  left: Int,
  right: Item<K, R>,
) -> Bool {
  any _, entry in state.rights.held {
    is_candidate(state, right.key, left, entry.item)
      and not prefers(left, right.time.micros(), entry.item.time.micros())
  }
}

// Whether a left item with this key and time may have this partner.
spec fn is_candidate<K: Key + Ordered + Copy + Owned, L: Copy + Owned, R: Copy + Owned>(
  state: State<K, L, R>,
  key: K,
  left: Int,
  right: Item<K, R>,
) -> Bool {
  right.key == key and allows(state.gap, left, right.time.micros())
}

// Whether a new right item at this time could change the answer for a left item.
spec fn could_change<K: Key + Ordered + Copy + Owned, L: Copy + Owned, R: Copy + Owned>(
  state: State<K, L, R>,
  key: K,
  left: Moment,
  right: Int,
) -> Bool {
  allows(state.gap, left.micros(), right) and every rival in state.rights.seen {
    rival.key != key or not beats(state.gap, left.micros(), rival.time, right)
  }
}
