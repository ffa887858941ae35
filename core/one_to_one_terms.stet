// The terms in which the one-to-one join's claims are stated. None of this is compiled.

part of one_to_one

pub spec fn OneToOne.lists(self) -> Lists<K, L, R> {
  Lists {
    gap: @state.gap,
    rule: :one_to_one(@left_queues.tie_break, @right_queues.tie_break),
    lefts: @state.lefts.seen,
    rights: @state.rights.seen,
  }
}

// Whether each answer that's certain has been given once, and no other has been given.
pub spec fn OneToOne.has_given_what_is_certain(self) -> Bool {
  not @lists().rule.is_usable()
    or every answer: Answer { @state.outbox.times(answer) == once_if(@is_certain(answer)) }
}

// Whether the join of the lists so far has this answer, and nothing that's to come can change it.
spec fn OneToOne.is_certain(self, answer: Answer) -> Bool {
  @lists().has(answer) and match answer {
    :pair(left, right) => @is_past(left, right)
    :unmatched_left(left) => not @state.left_has_chance(@state.lefts.seen[left])
      and every right: Int {
        if @can_pair(left, right) { @state.is_paired_right(right) }
      }
    :unmatched_right(right) => not @state.right_has_chance(@state.rights.seen[right])
      and every left: Int {
        if @can_pair(left, right) { @state.is_paired_left(left) }
      }
  }
}

// Whether, once both streams have ended, nothing is held and the answers are the complete join.
pub spec fn OneToOne.is_complete_if_ended(self) -> Bool {
  not @state.has_ended()
    or (@held_count() == 0
      and (not @lists().rule.is_usable()
        or @lists().is_joined_by(@state.outbox.outcomes, @state.outbox.answers)))
}

// Whether no item is in two pairs, or is held once it's been in one.
pub spec fn OneToOne.pairs_each_item_once(self) -> Bool {
  opaque
  every left: Int {
    every right: Int {
      if @state.times_paired(left, right) > 0 {
        @state.times_paired(left, right) == 1
          and @state.lefts.has_released(left)
          and @state.rights.has_released(right)
          and (every other: Int { other == right or @state.times_paired(left, other) == 0 })
          and every other: Int { other == left or @state.times_paired(other, right) == 0 }
      }
    }
  }
}

// Whether no answer is owed. Each held item could still get a partner, and no two could be paired
// yet.
pub spec fn OneToOne.is_settled(self) -> Bool {
  opaque
  (every id: Id { not @state.lefts.held.has(id) or @left_may_pair(id) })
    and (every id: Id { not @state.rights.held.has(id) or @right_may_pair(id) })
    and every left: Int {
      every right: Int {
        if @are_candidates(left, right) { not @is_past(left, right) }
      }
    }
}

// Whether an outcome stays true whatever else arrives. This says what would harm a caller, and
// doesn't rely on `takes` or on the comparisons, so a mistake there can't hide one here.
pub spec fn OneToOne.is_final(self, outcome: Outcome<K, L, R>) -> Bool {
  match outcome {
    :pair(left, right) => fits(@state.gap, left, right)
      and not may_bring(@state.left_promise, left.time.micros())
      and not may_bring(@state.right_promise, right.time.micros())
    :unmatched_left(left) => not @state.left_has_chance(left)
      and every id, right in @state.rights.seen {
        if fits(@state.gap, left, right) { @state.is_paired_right(id) }
      }
    :unmatched_right(right) => not @state.right_has_chance(right)
      and every id, left in @state.lefts.seen {
        if fits(@state.gap, left, right) { @state.is_paired_left(id) }
      }
  }
}

// Whether two items have the same key and are within the gap.
spec fn OneToOne.can_pair(self, left: Int, right: Int) -> Bool { @lists().can_pair(left, right) }

// Whether each stream's promise has passed its own item.
spec fn OneToOne.is_past(self, left: Int, right: Int) -> Bool {
  0 <= left < @state.lefts.seen.size
    and 0 <= right < @state.rights.seen.size
    and not may_bring(@state.left_promise, @state.lefts.seen[left].time.micros())
    and not may_bring(@state.right_promise, @state.rights.seen[right].time.micros())
}

// Whether two items could be partners, and both are held.
spec fn OneToOne.are_candidates(self, left: Int, right: Int) -> Bool {
  @can_pair(left, right) and @state.lefts.held.has(left) and @state.rights.held.has(right)
}

spec fn OneToOne.left_has_candidate(self, left: Int) -> Bool {
  any right: Int { @are_candidates(left, right) }
}

spec fn OneToOne.right_has_candidate(self, right: Int) -> Bool {
  any left: Int { @are_candidates(left, right) }
}

// Whether an item that could be its partner is held, or could still come.
spec fn OneToOne.left_may_pair(self, id: Id) -> Bool {
  id < @state.lefts.seen.size
    and (@state.left_has_chance(@state.lefts.seen[id]) or @left_has_candidate(id))
}

spec fn OneToOne.right_may_pair(self, id: Id) -> Bool {
  id < @state.rights.seen.size
    and (@state.right_has_chance(@state.rights.seen[id]) or @right_has_candidate(id))
}

// The terms above say what callers can rely on. The rest say why it stays true from call to call.

// Whether each pair was made when both promises had passed it, and left no older item waiting.
spec fn OneToOne.pairs_only_heads(self) -> Bool {
  opaque
  every left: Int {
    every right: Int {
      if @state.times_paired(left, right) > 0 {
        @can_pair(left, right)
          and @is_past(left, right)
          and holds_none_before(@state.lefts, @state.lefts.seen[left])
          and holds_none_before(@state.rights, @state.rights.seen[right])
      }
    }
  }
}

spec fn holds_none_before<K: Key + Ordered + Copy + Owned, V: Owned>(
  shelf: Shelf<K, V>,
  item: Item<K, V>,
) -> Bool {
  every id, other in shelf.seen {
    if shelf.held.has(id) and other.key == item.key { other.time >= item.time }
  }
}

// Whether no item has been reported unmatched while a partner could still come.
spec fn OneToOne.gives_up_on_none_too_soon(self) -> Bool {
  opaque
  (every id, left in @state.lefts.seen {
    @state.outbox.times(:unmatched_left(id)) == 0 or not @state.left_has_chance(left)
  })
    and every id, right in @state.rights.seen {
      @state.outbox.times(:unmatched_right(id)) == 0 or not @state.right_has_chance(right)
    }
}

// Whether any two items that could be partners are both held, or else a pair explains why not.
spec fn OneToOne.skips_nobody(self) -> Bool {
  opaque
  every left: Int {
    every right: Int {
      if @can_pair(left, right) { @are_candidates(left, right) or @is_decided(left, right) }
    }
  }
}

// Whether two items were paired, or one of them was paired with an item that's ahead of the other.
spec fn OneToOne.is_decided(self, left: Int, right: Int) -> Bool {
  @state.times_paired(left, right) > 0
    or (any other: Int {
      @state.times_paired(left, other) > 0
        and is_ahead(@right_queues.tie_break, @state.rights.seen, other, right)
    })
    or any other: Int {
      @state.times_paired(other, right) > 0
        and is_ahead(@left_queues.tie_break, @state.lefts.seen, other, left)
    }
}

// Whether each held item is due by its last chance of a partner. If it has no deadline, that has
// passed, and a possible partner has arrived.
spec fn OneToOne.lefts_have_deadlines(self) -> Bool {
  opaque
  every id, left in @state.lefts.seen {
    if @state.lefts.held.get(id) is some(entry) {
      match entry.deadline {
        some(time) => time <= left.time.micros() + @state.gap.most.micros()
        none => not @state.left_has_chance(left) and @state.left_has_partner(left)
      }
    }
  }
}

spec fn OneToOne.rights_have_deadlines(self) -> Bool {
  opaque
  every id, right in @state.rights.seen {
    if @state.rights.held.get(id) is some(entry) {
      match entry.deadline {
        some(time) => time <= right.time.micros() - @state.gap.least.micros()
        none => not @state.right_has_chance(right) and @state.right_has_partner(right)
      }
    }
  }
}

// Whether every key will be looked at in time. The join's helpers break this and then restore it,
// so it can't be a claim on the type.
pub spec fn OneToOne.is_on_time(self) -> Bool {
  every key: K { @key_is_on_time(key) }
}

// Whether one of a key's items will be due by the time that an answer about the key is certain.
spec fn OneToOne.key_is_on_time(self, key: K) -> Bool {
  opaque
  (every id: Id {
    if has_no_deadline(@state.lefts, key, id) { @left_has_candidate(id) }
  })
    and (every id: Id {
      if has_no_deadline(@state.rights, key, id) { @right_has_candidate(id) }
    })
    and every left: Int {
      every right: Int {
        if @are_candidates(left, right) and @state.lefts.seen[left].key == key {
          @is_due_for(left, right)
        }
      }
    }
}

spec fn has_no_deadline<K: Key + Ordered + Copy + Owned, V: Owned>(
  shelf: Shelf<K, V>,
  key: K,
  id: Id,
) -> Bool {
  shelf.held.get(id) is some(entry) and entry.item.key == key and entry.deadline is none
}

// Whether an item with their key will be due by the time that both promises have passed these two.
spec fn OneToOne.is_due_for(self, left: Int, right: Int) -> Bool {
  require @can_pair(left, right)

  is_due_by(@state.lefts, @state.rights.seen[right].key, @state.rights.seen[right].time)
    or is_due_by(@state.rights, @state.lefts.seen[left].key, @state.lefts.seen[left].time)
}

spec fn is_due_by<K: Key + Ordered + Copy + Owned, V: Owned>(
  shelf: Shelf<K, V>,
  key: K,
  time: Moment,
) -> Bool {
  any id: Id {
    shelf.held.get(id) is some(entry)
      and entry.item.key == key
      and entry.deadline is some(deadline)
      and deadline <= time.micros()
  }
}

// Whether these are the earliest items of one key, and could be partners.
spec fn OneToOne.are_heads(self, left: Id, right: Id) -> Bool {
  @can_pair(left, right)
    and @state.lefts.is_first_in(@state.lefts.seen[left].key, all_time, left)
    and @state.rights.is_first_in(@state.lefts.seen[left].key, all_time, right)
}

// Whether a held item goes before all the others that are held with its key.
spec fn is_next_in_turn<K: Key + Ordered + Copy + Owned, V: Owned>(
  tie_break: TieBreak<V>,
  shelf: Shelf<K, V>,
  first: Id,
) -> Bool {
  shelf.held.has(first)
    and holds_none_before(shelf, shelf.seen[first])
    and every id, other in shelf.seen {
      if id != first and shelf.held.has(id) and other.key == shelf.seen[first].key {
        is_ahead(tie_break, shelf.seen, first, id)
      }
    }
}

// Whether the only change in a later state is one more pair, whose items have left.
spec fn OneToOne.is_paired_in(self, later: State<K, L, R>, left: Id, right: Id) -> Bool {
  later.has_same_input(@state)
    and not later.lefts.held.has(left)
    and not later.rights.held.has(right)
    and later.lefts.differs_only_at(@state.lefts, left)
    and later.rights.differs_only_at(@state.rights, right)
    and every answer: Answer {
      later.outbox.times(answer)
        == @state.outbox.times(answer) + once_if(answer == :pair(left, right))
    }
}

// Whether only this key's items have been answered or given deadlines since then.
spec fn OneToOne.only_changed_key(self, was: OneToOne<K, L, R>, key: K) -> Bool {
  @state.has_same_input(was.state)
    and differs_only_for(@state.lefts, was.state.lefts, key)
    and differs_only_for(@state.rights, was.state.rights, key)
}

spec fn differs_only_for<K: Key + Ordered + Copy + Owned, V: Owned>(
  shelf: Shelf<K, V>,
  was: Shelf<K, V>,
  key: K,
) -> Bool {
  was.seen.is_prefix_of(shelf.seen) and every id: Id {
    identical(shelf.held.get(id), was.held.get(id))
      or (id < shelf.seen.size and shelf.seen[id].key == key)
  }
}

spec fn OneToOne.due_count(self) -> Int {
  @state.lefts.due_count(@state.right_promise) + @state.rights.due_count(@state.left_promise)
}
