// The terms in which the nearest join's claims are stated. None of this is compiled.

part of nearest

// Whether a left item's answer is true of the items so far, and stays true whatever else arrives.
// For right items, see `keeps_the_best`.
pub spec fn Nearest.is_final(self, outcome: Outcome<K, L, R>) -> Bool {
  match outcome {
    :pair(left, right) => @is_nearest(left, right) and @is_unbeatable(left, right)
    :unmatched_left(left) => not @state.left_has_partner(left) and not @state.left_has_chance(left)
    :unmatched_right(_) => true
  }
}

// Whether the two may be partners, and no right item that has ever arrived is nearer.
spec fn Nearest.is_nearest(self, left: Item<K, L>, right: Item<K, R>) -> Bool {
  fits(@state.gap, left, right) and every other in @state.rights.seen {
    not fits(@state.gap, left, other)
      or not prefers(left.time.micros(), other.time.micros(), right.time.micros())
  }
}

// Whether this partner beats every right item that could still arrive.
spec fn Nearest.is_unbeatable(self, left: Item<K, L>, right: Item<K, R>) -> Bool {
  every time: Int {
    if may_bring(@state.right_promise, time) and allows(@state.gap, left.time.micros(), time) {
      prefers(left.time.micros(), right.time.micros(), time)
    }
  }
}

// Whether no right item has been dropped too soon. For each left item that's held or could still
// come, a right item is held that's as near as any that has ever arrived.
spec fn Nearest.keeps_the_best(self) -> Bool {
  every right in @state.rights.seen {
    every left: Int {
      if @is_waiting(right.key, left) and allows(@state.gap, left, right.time.micros()) {
        @holds_as_good(left, right)
      }
    }
  }
}

spec fn Nearest.has_no_early_deadline(self) -> Bool {
  every _, entry in @state.lefts.held {
    entry.deadline is some(deadline) and every right: Int {
      right <= deadline or not @could_change(entry.item.key, entry.item.time, right)
    }
  }
}

// Whether a left item with this key and time is held, or could still come.
spec fn Nearest.is_waiting(self, key: K, left: Int) -> Bool {
  may_bring(@state.left_promise, left) or any _, entry in @state.lefts.held {
    entry.item.key == key and entry.item.time.micros() == left
  }
}

// Whether a right item is held that a left item would like at least as much as this one.
spec fn Nearest.holds_as_good(self, left: Int, right: Item<K, R>) -> Bool {
  any _, entry in @state.rights.held {
    @is_candidate(right.key, left, entry.item)
      and not prefers(left, right.time.micros(), entry.item.time.micros())
  }
}

// Whether a left item with this key and time may have this partner.
spec fn Nearest.is_candidate(self, key: K, left: Int, right: Item<K, R>) -> Bool {
  right.key == key and allows(@state.gap, left, right.time.micros())
}

// Whether a new right item at this time could change the answer for a left item.
spec fn Nearest.could_change(self, key: K, left: Moment, right: Int) -> Bool {
  allows(@state.gap, left.micros(), right) and every rival in @state.rights.seen {
    rival.key != key or not beats(@state.gap, left.micros(), rival.time, right)
  }
}
