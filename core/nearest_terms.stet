// The terms in which the nearest join's claims are stated. None of this is compiled.

part of nearest

pub spec fn Nearest.lists(self) -> Lists<K, L, R> {
  Lists {
    gap: @state.gap,
    rule: :nearest(@tie_break),
    lefts: @state.lefts.seen,
    rights: @state.rights.seen,
  }
}

// The right item that a left item with this key and time would choose, of all that have arrived.
spec fn Nearest.choice(self, key: K, left: Int) -> Int? {
  choose(@state.gap, @tie_break, @state.rights.seen, key, left)
}

// Whether each answer that's certain has been given once, and no other has been given.
pub spec fn Nearest.has_given_what_is_certain(self) -> Bool {
  every answer: Answer { @state.outbox.times(answer) == once_if(@is_certain(answer)) }
}

pub spec fn Nearest.is_complete_if_ended(self) -> Bool {
  not @state.has_ended() or @lists().is_joined_by(@state.outbox.outcomes, @state.outbox.answers)
}

// Whether the items that are held are exactly those that can still matter.
pub spec fn Nearest.is_settled(self) -> Bool {
  (every id, left in @state.lefts.seen { @state.lefts.held.has(id) == @choice_may_change(left) })
    and every id, _ in @state.rights.seen {
      @state.rights.held.has(id) == (@may_yet_be_chosen(id) or @is_chosen_by_held(id))
    }
}

// Whether a left item that's held would choose this right item.
spec fn Nearest.is_chosen_by_held(self, right: Int) -> Bool {
  any _, entry in @state.lefts.held { @choice(entry.item.key, entry.item.time.micros()) == right }
}

// Whether the join of the lists so far has this answer, and no item can come that would change it.
pub spec fn Nearest.is_certain(self, answer: Answer) -> Bool {
  @lists().has(answer) and match answer {
    :pair(left, _) | :unmatched_left(left) => not @choice_may_change(@state.lefts.seen[left])
    :unmatched_right(right) => not @may_yet_be_chosen(right)
  }
}

// Whether a right item could still come that would change this item's choice.
spec fn Nearest.choice_may_change(self, left: Item<K, L>) -> Bool {
  opaque

  claim result == may_bring(@state.right_promise, @last_chance(left.key, left.time))

  best = @choice(left.key, left.time.micros()).map(id => @state.rights.seen[id].time)
  any right: Int {
    may_bring(@state.right_promise, right)
      and could_win(@state.gap, left.time.micros(), best, right)
  }
}

// Whether a left item could still come that would choose this one.
spec fn Nearest.may_yet_be_chosen(self, right: Int) -> Bool {
  require 0 <= right < @state.rights.seen.size

  any left: Int {
    may_bring(@state.left_promise, left) and @choice(@state.rights.seen[right].key, left) == right
  }
}

// Whether an outcome is true of the items so far, and stays true whatever else arrives. This says
// what would harm a caller, and doesn't rely on `choose`, so a mistake there can't hide one here.
pub spec fn Nearest.is_final(self, outcome: Outcome<K, L, R>) -> Bool {
  match outcome {
    :pair(left, right) => @is_nearest(left, right) and @is_unbeatable(left, right)
    :unmatched_left(left) => not @state.left_has_partner(left) and not @state.left_has_chance(left)
    :unmatched_right(right) => any id: Int {
      is_at(@state.rights.seen, id, right) and @is_passed_over(id)
    }
  }
}

// Whether the two may be partners, and no right item that has ever arrived is nearer.
spec fn Nearest.is_nearest(self, left: Item<K, L>, right: Item<K, R>) -> Bool {
  fits(@state.gap, left, right) and every other in @state.rights.seen {
    not fits(@state.gap, left, other)
      or not prefers(left.time.micros(), other.time.micros(), right.time.micros())
  }
}

// Whether this partner beats every right item that could still arrive.
spec fn Nearest.is_unbeatable(self, left: Item<K, L>, right: Item<K, R>) -> Bool {
  every time: Int {
    if may_bring(@state.right_promise, time) and allows(@state.gap, left.time.micros(), time) {
      prefers(left.time.micros(), right.time.micros(), time)
    }
  }
}

// Whether a right item has never been in a pair, and each left item within its reach, whether it
// has arrived or still could, has another that's at least as near.
spec fn Nearest.is_passed_over(self, id: Int) -> Bool {
  require 0 <= id < @state.rights.seen.size

  right = @state.rights.seen[id]
  not @state.is_paired_right(id)
    and (every left in @state.lefts.seen {
      not fits(@state.gap, left, right) or @has_rival(id, left.time.micros())
    })
    and every left: Int {
      if may_bring(@state.left_promise, left) and allows(@state.gap, left, right.time.micros()) {
        @has_rival(id, left)
      }
    }
}

// Whether another right item is at least as near to a left item at this time.
spec fn Nearest.has_rival(self, id: Int, left: Int) -> Bool {
  require 0 <= id < @state.rights.seen.size

  right = @state.rights.seen[id]
  any other, rival in @state.rights.seen {
    other != id
      and rival.key == right.key
      and allows(@state.gap, left, rival.time.micros())
      and not prefers(left, right.time.micros(), rival.time.micros())
  }
}

// The terms above say what callers can rely on. The rest say why it stays true from call to call.

// The last time at which a new right item could change a left item's choice.
spec fn Nearest.last_chance(self, key: K, left: Moment) -> Micros {
  last_chance(@state.gap, left, @choice(key, left.micros()).map(id => @state.rights.seen[id].time))
}

// Whether a left item with this key and time is held, or could still come.
spec fn Nearest.is_waiting(self, key: K, left: Int) -> Bool {
  may_bring(@state.left_promise, left) or any _, entry in @state.lefts.held {
    entry.item.key == key and entry.item.time.micros() == left
  }
}

// Whether no right item has been dropped too soon. For each left item that's held or could still
// come, its choice is held.
spec fn Nearest.keeps_the_best(self) -> Bool {
  every key: K {
    every left: Int {
      if @is_waiting(key, left) and @choice(key, left) is some(id) { @state.rights.held.has(id) }
    }
  }
}

// Whether no two right items that are held have the same key and time.
spec fn Nearest.holds_no_twins(self) -> Bool {
  every a, first in @state.rights.held {
    every b, second in @state.rights.held {
      a == b or first.item.key != second.item.key or first.item.time != second.item.time
    }
  }
}

// Whether no left item has been answered, or is due to be, before its last chance has passed.
spec fn Nearest.has_no_early_deadline(self) -> Bool {
  every id, left in @state.lefts.seen {
    match @state.lefts.held.get(id) {
      some(entry) =>
        entry.deadline is some(deadline) and deadline >= @last_chance(left.key, left.time)
      none => not may_bring(@state.right_promise, @last_chance(left.key, left.time))
    }
  }
}

// Whether each left item that's been answered was paired once with its choice, and no other pair
// has been reported.
spec fn Nearest.has_paired_its_choices(self) -> Bool {
  every left: Int {
    every right: Int {
      @state.times_paired(left, right)
        == once_if(@state.lefts.has_released(left) and @lists().are_partners(left, right))
    }
  }
}

// Whether everything will be looked at in time. The join's helpers break this and then restore it,
// so it can't be a claim on the type.
pub spec fn Nearest.is_on_time(self) -> Bool {
  (every id, _ in @state.rights.held { @right_is_on_time(id) })
    and every key: K { @lefts_are_on_time(key) }
}

// Whether a right item has been released, is due, or has a reason to be held. With a deadline, the
// reason is a left item that could come at that time. Without one, it's a left item that's held.
spec fn Nearest.right_is_on_time(self, id: Id) -> Bool {
  entry = @state.rights.held.get(id) else return true
  match entry.deadline {
    some(time) => not may_bring(@state.left_promise, time) or @choice(entry.item.key, time) == id
    none => @is_chosen_by_held(id)
  }
}

// Whether one of a key's left items will be due by the time that any of them runs out of chances.
spec fn Nearest.lefts_are_on_time(self, key: K) -> Bool {
  every _, entry in @state.lefts.held {
    entry.item.key != key or @is_due_by(key, @last_chance(key, entry.item.time))
  }
}

spec fn Nearest.is_due_by(self, key: K, time: Int) -> Bool {
  any _, entry in @state.lefts.held {
    entry.item.key == key and entry.deadline is some(deadline) and deadline <= time
  }
}

// Whether the only change is one more right item, which may have replaced one with its key and
// time.
spec fn Nearest.has_admitted(self, was: Nearest<K, L, R>) -> Bool {
  newest = was.state.rights.seen.size
  @state.rights.seen.size == newest + 1
    and @state.only_gained_right(was.state, @state.rights.seen[newest])
    and identical(@tie_break, was.tie_break)
    and identical(@state.lefts, was.state.lefts)
    and (every id, entry in @state.rights.held {
      id == newest or identical(was.state.rights.held.get(id), some(entry))
    })
    and every key: K {
      every left: Int {
        @choice(key, left) == newest or @choice(key, left) == was.choice(key, left)
      }
    }
}

// Whether the only change in a later state is that a left item has left, paired with its choice if
// it has one.
spec fn Nearest.is_answered_in(self, later: State<K, L, R>, id: Id, best: Id?) -> Bool {
  @state.lefts.held.get(id) is some(entry)
    and best == @choice(entry.item.key, entry.item.time.micros())
    and later.has_same_input(@state)
    and not later.lefts.held.has(id)
    and later.lefts.differs_only_at(@state.lefts, id)
    and later.rights.holds_same(@state.rights)
    and every left: Int {
      every right: Int {
        later.times_paired(left, right)
          == @state.times_paired(left, right) + once_if(left == id and right == best)
      }
    }
}

// Whether these are the held items with this key that are just before and just after a time.
spec fn are_neighbors<K: Key + Ordered + Copy + Owned, R: Owned>(
  rights: Shelf<K, R>,
  key: K,
  time: Moment,
  before: Id?,
  after: Id?,
) -> Bool {
  rights.is_last_in(key, all_time.before(time), before)
    and rights.is_first_in(key, all_time.after(time), after)
}
