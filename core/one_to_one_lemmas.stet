// The longer steps in the one-to-one join's proofs.
//
// A join can't be passed to a lemma while its claims are broken. So the lemmas that restore them
// take the join as it was, and the fields that have changed.

part of one_to_one

// What happens to one key's items doesn't hold up another's.
proof fn OneToOne.keeps_other_keys_on_time(self, was: OneToOne<K, L, R>, key: K) {
  require @state.gap == was.state.gap
  require differs_only_for(@state.lefts, was.state.lefts, key)
  require differs_only_for(@state.rights, was.state.rights, key)
  claim every other: K {
    if other != key and was.key_is_on_time(other) { @key_is_on_time(other) }
  } by {
    @keeps_key_on_time(was, key, other)
  }
}

proof fn OneToOne.keeps_key_on_time(self, was: OneToOne<K, L, R>, changed: K, key: K) {
  require @state.gap == was.state.gap and key != changed and was.key_is_on_time(key)
  require differs_only_for(@state.lefts, was.state.lefts, changed)
  require differs_only_for(@state.rights, was.state.rights, changed)
  claim @key_is_on_time(key)

  unfold was.key_is_on_time(key)
  leaves_key_alone(@state.lefts, was.state.lefts, changed, key)
  leaves_key_alone(@state.rights, was.state.rights, changed, key)
  prove every left: Int {
    every right: Int {
      if was.are_candidates(left, right) and was.state.lefts.seen[left].key == key {
        @are_candidates(left, right)
      }
    }
  }

  prove every left: Int {
    every right: Int {
      if @are_candidates(left, right) and @state.lefts.seen[left].key == key {
        was.are_candidates(left, right) and @is_due_for(left, right)
      }
    }
  } by {
    prove was.are_candidates(left, right)
    prove was.is_due_for(left, right)
  }

  prove every id: Id {
    if has_no_deadline(@state.lefts, key, id) { @left_has_candidate(id) }
  } by {
    prove was.left_has_candidate(id)
  }

  prove every id: Id {
    if has_no_deadline(@state.rights, key, id) { @right_has_candidate(id) }
  } by {
    prove was.right_has_candidate(id)
  }
}

proof fn leaves_key_alone<K: Key + Ordered + Copy + Owned, V: Owned>(
  shelf: Shelf<K, V>,
  was: Shelf<K, V>,
  changed: K,
  key: K,
) {
  require key != changed and differs_only_for(shelf, was, changed)
  claim every id: Id {
    has_no_deadline(shelf, key, id) == has_no_deadline(was, key, id)
  }

  claim every time: Moment {
    if is_due_by(was, key, time) { is_due_by(shelf, key, time) }
  }
}

proof fn OneToOne.settles_when_nothing_is_due(self) {
  require @is_on_time()
  require @state.lefts.has_nothing_due(@state.right_promise)
  require @state.rights.has_nothing_due(@state.left_promise)
  claim @is_settled()

  prove every id: Id {
    if @state.lefts.held.has(id) { @left_may_pair(id) }
  } by {
    prove @key_is_on_time(@state.lefts.seen[id].key)
  }

  prove every id: Id {
    if @state.rights.held.has(id) { @right_may_pair(id) }
  } by {
    prove @key_is_on_time(@state.rights.seen[id].key)
  }

  prove every left: Int {
    every right: Int {
      if @are_candidates(left, right) { not @is_past(left, right) }
    }
  } by {
    prove @key_is_on_time(@state.lefts.seen[left].key)
  }
}

// With no answer to give, a key's earliest items stand for all the rest.
proof fn OneToOne.is_on_time_if_heads_are(self, key: K, left_head: Id?, right_head: Id?) {
  require @state.lefts.is_first_in(key, all_time, left_head)
  require @state.rights.is_first_in(key, all_time, right_head)
  require left_head is not some(id) or @left_may_pair(id)
  require right_head is not some(id) or @right_may_pair(id)
  require if left_head is some(left) and right_head is some(right) and @can_pair(left, right) {
    @is_due_for(left, right)
  }

  claim @key_is_on_time(key)

  unfold @lefts_have_deadlines()
  unfold @rights_have_deadlines()
  @leaves_no_older_item()
  prove every id: Id {
    if has_no_deadline(@state.lefts, key, id) { @left_has_candidate(id) }
  } by {
    left = @state.lefts.seen[id]
    prove not @state.left_has_chance(left) and @state.left_has_partner(left)
    prove left_head is some(head) and @left_has_candidate(head)
    prove right_head is some(head)
      and @state.rights.seen[head].time.micros() <= left.time.micros() + @state.gap.most.micros()
    prove every right, _ in @state.rights.seen {
      if fits(@state.gap, left, @state.rights.seen[right]) {
        @are_candidates(id, right) or (right_head is some(head) and @are_candidates(id, head))
      }
    } by {
      prove @can_pair(id, right)
    }
  }

  prove every id: Id {
    if has_no_deadline(@state.rights, key, id) { @right_has_candidate(id) }
  } by {
    right = @state.rights.seen[id]
    prove not @state.right_has_chance(right) and @state.right_has_partner(right)
    prove right_head is some(head) and @right_has_candidate(head)
    prove left_head is some(head)
      and @state.lefts.seen[head].time.micros() <= right.time.micros() - @state.gap.least.micros()
    prove every left, _ in @state.lefts.seen {
      if fits(@state.gap, @state.lefts.seen[left], right) {
        @are_candidates(left, id) or (left_head is some(head) and @are_candidates(head, id))
      }
    } by {
      prove @can_pair(left, id)
    }
  }

  prove every left: Int {
    every right: Int {
      if @are_candidates(left, right) and @state.lefts.seen[left].key == key {
        @is_due_for(left, right)
      }
    }
  }
}

// If an item is held and a possible partner isn't, then no older one is.
proof fn OneToOne.leaves_no_older_item(self) {
  claim every left: Int {
    every right: Int {
      if @can_pair(left, right)
          and @state.lefts.held.has(left)
          and not @state.rights.held.has(right) {
        holds_none_before(@state.rights, @state.rights.seen[right])
      }
    }
  }

  claim every left: Int {
    every right: Int {
      if @can_pair(left, right)
          and @state.rights.held.has(right)
          and not @state.lefts.held.has(left) {
        holds_none_before(@state.lefts, @state.lefts.seen[left])
      }
    }
  }

  // The partner must have left in a pair.
  unfold @skips_nobody()

  // A pair leaves nothing older behind.
  unfold @pairs_only_heads()
}

// An item that ties with the earliest and is ahead of the others that do is first of all.
proof fn leads_its_key<K: Key + Ordered + Copy + Owned, V: Owned>(
  tie_break: TieBreak<V>,
  shelf: Shelf<K, V>,
  head: Id,
  first: Id,
) {
  require shelf.held.has(head)

  spec item = shelf.seen[head]

  require shelf.is_first_in(item.key, all_time, head)
    and is_held_at(shelf, first, item.key, item.time.micros())
  require every other: Id {
    if other != first and is_held_at(shelf, other, item.key, item.time.micros()) {
      is_ahead(tie_break, shelf.seen, first, other)
    }
  }

  claim is_next_in_turn(tie_break, shelf, first)
}

// The type's claims hold again after an item that may still pair gets a new deadline, if that's no
// later than its last chance.
proof fn left_deadline_keeps_claims<K: Key + Ordered + Copy + Owned, L: Copy + Owned, R: Copy + Owned>(
  was: OneToOne<K, L, R>,
  state: State<K, L, R>,
  id: Id,
) {
  require was.state.lefts.held.has(id) and was.left_may_pair(id)
  require state.has_same_input(was.state) and identical(state.outbox, was.state.outbox)
  require state.lefts.differs_only_at(was.state.lefts, id)
  require identical(state.rights, was.state.rights)
  require state.lefts.held.get(id) is some(entry) and match entry.deadline {
    some(time) => time <= entry.item.time.micros() + state.gap.most.micros()
    none => not state.left_has_chance(entry.item)
  }

  spec now = OneToOne { ..was, state }

  claim now.lefts_have_deadlines() and now.rights_have_deadlines()
  claim now.only_changed_key(was, was.state.lefts.seen[id].key)
  claim was.left_queues.agrees_with(state.lefts, none)
  claim now.pairs_each_item_once() and now.pairs_only_heads()
  claim now.gives_up_on_none_too_soon() and now.skips_nobody()

  was.left_queues.agrees_after_new_deadline(was.state.lefts, state.lefts)
  prove state.left_has_chance(state.lefts.seen[id]) or state.left_has_partner(state.lefts.seen[id])
  prove now.lefts_have_deadlines() by { unfold was.lefts_have_deadlines() }
  prove now.rights_have_deadlines() by { unfold was.rights_have_deadlines() }
  prove now.pairs_each_item_once() by { unfold was.pairs_each_item_once() }
  prove now.pairs_only_heads() by { unfold was.pairs_only_heads() }
  prove now.gives_up_on_none_too_soon() by { unfold was.gives_up_on_none_too_soon() }
  prove now.skips_nobody() by { unfold was.skips_nobody() }
}

proof fn right_deadline_keeps_claims<K: Key + Ordered + Copy + Owned, L: Copy + Owned, R: Copy + Owned>(
  was: OneToOne<K, L, R>,
  state: State<K, L, R>,
  id: Id,
) {
  require was.state.rights.held.has(id) and was.right_may_pair(id)
  require state.has_same_input(was.state) and identical(state.outbox, was.state.outbox)
  require state.rights.differs_only_at(was.state.rights, id)
  require identical(state.lefts, was.state.lefts)
  require state.rights.held.get(id) is some(entry) and match entry.deadline {
    some(time) => time <= entry.item.time.micros() - state.gap.least.micros()
    none => not state.right_has_chance(entry.item)
  }

  spec now = OneToOne { ..was, state }

  claim now.lefts_have_deadlines() and now.rights_have_deadlines()
  claim now.only_changed_key(was, was.state.rights.seen[id].key)
  claim was.right_queues.agrees_with(state.rights, none)
  claim now.pairs_each_item_once() and now.pairs_only_heads()
  claim now.gives_up_on_none_too_soon() and now.skips_nobody()

  was.right_queues.agrees_after_new_deadline(was.state.rights, state.rights)
  prove state.right_has_chance(state.rights.seen[id])
    or state.right_has_partner(state.rights.seen[id])
  prove now.rights_have_deadlines() by { unfold was.rights_have_deadlines() }
  prove now.lefts_have_deadlines() by { unfold was.lefts_have_deadlines() }
  prove now.pairs_each_item_once() by { unfold was.pairs_each_item_once() }
  prove now.pairs_only_heads() by { unfold was.pairs_only_heads() }
  prove now.gives_up_on_none_too_soon() by { unfold was.gives_up_on_none_too_soon() }
  prove now.skips_nobody() by { unfold was.skips_nobody() }
}

// The type's claims hold again, since the only change is one more pair, whose items have left.
proof fn pair_keeps_claims<K: Key + Ordered + Copy + Owned, L: Copy + Owned, R: Copy + Owned>(
  was: OneToOne<K, L, R>,
  state: State<K, L, R>,
  left_queues: TieQueues<K, L>,
  right_queues: TieQueues<K, R>,
  left: Id,
  right: Id,
) {
  require was.are_candidates(left, right) and was.is_past(left, right)
  require is_next_in_turn(was.left_queues.tie_break, was.state.lefts, left)
  require is_next_in_turn(was.right_queues.tie_break, was.state.rights, right)
  require was.is_paired_in(state, left, right)
  require identical(left_queues.tie_break, was.left_queues.tie_break)
  require identical(right_queues.tie_break, was.right_queues.tie_break)
  require left_queues.agrees_with(was.state.lefts, left)
  require right_queues.agrees_with(was.state.rights, right)
  require left_queues.is_closed_by(state.left_promise)
  require right_queues.is_closed_by(state.right_promise)

  spec now = OneToOne { state, left_queues, right_queues }

  claim now.pairs_each_item_once() and now.pairs_only_heads()
  claim now.gives_up_on_none_too_soon() and now.skips_nobody()
  claim now.lefts_have_deadlines() and now.rights_have_deadlines()
  claim left_queues.agrees_with(state.lefts, none) and right_queues.agrees_with(state.rights, none)

  prove every a: Int {
    every b: Int {
      state.times_paired(a, b) == was.state.times_paired(a, b) + once_if(a == left and b == right)
    }
  }

  left_queues.agrees_after_release(was.state.lefts, left, state.lefts)
  right_queues.agrees_after_release(was.state.rights, right, state.rights)
  prove now.lefts_have_deadlines() by { unfold was.lefts_have_deadlines() }
  prove now.rights_have_deadlines() by { unfold was.rights_have_deadlines() }
  prove now.gives_up_on_none_too_soon() by { unfold was.gives_up_on_none_too_soon() }
  prove now.pairs_each_item_once() by { unfold was.pairs_each_item_once() }
  prove every item in state.lefts.seen {
    if holds_none_before(was.state.lefts, item) { holds_none_before(state.lefts, item) }
  }

  prove every item in state.rights.seen {
    if holds_none_before(was.state.rights, item) { holds_none_before(state.rights, item) }
  }

  prove now.pairs_only_heads() by { unfold was.pairs_only_heads() }

  // Each of the two was ahead of the other's remaining candidates, so none of those was skipped.
  prove every a: Int {
    every b: Int {
      if was.is_decided(a, b) { now.is_decided(a, b) }
    }
  }

  prove state.times_paired(left, right) > 0
  prove every b: Int {
    if was.are_candidates(left, b) { now.is_decided(left, b) }
  }

  prove every a: Int {
    if was.are_candidates(a, right) { now.is_decided(a, right) }
  }

  prove now.skips_nobody() by { unfold was.skips_nobody() }
}

proof fn OneToOne.gives_only_final_outcomes(self) {
  claim every outcome in @state.outbox.outcomes { @is_final(outcome) }

  prove every at, outcome in @state.outbox.outcomes { @is_final(outcome) } by {
    @given_is_final(@state.outbox.answers[at], outcome)
  }
}

proof fn OneToOne.given_is_final(self, answer: Answer, outcome: Outcome<K, L, R>) {
  require @state.outbox.times(answer) > 0
  require stands_for(outcome, answer, @state.lefts.seen, @state.rights.seen)
  claim @is_final(outcome)
}

// Unless both items are still held, they've been paired exactly if the complete join pairs them.
// The proof goes through the items in order.
proof fn OneToOne.agrees_with_complete_join(self, left: Int, right: Int) {
  require @lists().rule.is_usable() and @can_pair(left, right) and not @are_candidates(left, right)
  claim @lists().takes(left, right) == (@state.times_paired(left, right) > 0)
  decreases @lists().left_place(left) + @lists().right_place(right)

  lists = @lists()
  unfold @pairs_each_item_once()
  if @state.times_paired(left, right) > 0 {
    prove every other in 0..lists.lefts.size {
      if lists.left_place(other) < lists.left_place(left) and @can_pair(other, right) {
        not lists.takes(other, right)
      }
    } by {
      @agrees_with_complete_join(other, right)
    }

    prove every other in 0..lists.rights.size {
      if lists.right_place(other) < lists.right_place(right) and @can_pair(left, other) {
        not lists.takes(left, other)
      }
    } by {
      @agrees_with_complete_join(left, other)
    }
  } else {
    prove @is_decided(left, right)
    prove every other: Int {
      if @state.times_paired(other, right) > 0
          and is_ahead(@left_queues.tie_break, lists.lefts, other, left) {
        lists.left_place(other) < lists.left_place(left) and lists.takes(other, right)
      }
    } by {
      places_follow_order(@left_queues.tie_break, lists.lefts, other, left)
      @agrees_with_complete_join(other, right)
    }

    prove every other: Int {
      if @state.times_paired(left, other) > 0
          and is_ahead(@right_queues.tie_break, lists.rights, other, right) {
        lists.right_place(other) < lists.right_place(right) and lists.takes(left, other)
      }
    } by {
      places_follow_order(@right_queues.tie_break, lists.rights, other, right)
      @agrees_with_complete_join(left, other)
    }
  }
}

proof fn OneToOne.pairs_what_is_certain(self) {
  require @is_settled() and @lists().rule.is_usable()
  claim every left: Int {
    every right: Int {
      @state.times_paired(left, right)
        == once_if(@lists().are_partners(left, right) and not @are_candidates(left, right))
    }
  }

  claim every left: Int {
    every right: Int {
      @state.times_paired(left, right) == once_if(@is_certain(:pair(left, right)))
    }
  }

  prove every left: Int {
    every right: Int {
      if @can_pair(left, right) and not @are_candidates(left, right) {
        @lists().takes(left, right) == (@state.times_paired(left, right) > 0)
      }
    }
  } by {
    @agrees_with_complete_join(left, right)
  }
}

proof fn OneToOne.gives_what_is_certain(self) {
  require @is_settled()
  claim @has_given_what_is_certain()

  if @lists().rule.is_usable() {
    @pairs_what_is_certain()
    prove every left: Int {
      @state.outbox.times(:unmatched_left(left)) == once_if(@is_certain(:unmatched_left(left)))
    } by {
      @reports_left_when_certain(left)
    }

    prove every right: Int {
      @state.outbox.times(:unmatched_right(right)) == once_if(@is_certain(:unmatched_right(right)))
    } by {
      @reports_right_when_certain(right)
    }
  }
}

proof fn OneToOne.reports_left_when_certain(self, left: Int) {
  require @is_settled() and @lists().rule.is_usable() and Int.min_value() <= left <= Int.max_value()
  claim @state.outbox.times(:unmatched_left(left)) == once_if(@is_certain(:unmatched_left(left)))

  @pairs_what_is_certain()
  unfold @state.accounts_for_lefts()
  if @state.lefts.has_released(left) {
    prove @lists().has(:unmatched_left(left)) == not @state.is_paired_left(left)
  } else if 0 <= left < @state.lefts.seen.size {
    prove @left_may_pair(left)
    prove every right: Int {
      if @are_candidates(left, right) { not @state.is_paired_right(right) }
    } by {
      unfold @pairs_each_item_once()
    }
  }
}

proof fn OneToOne.reports_right_when_certain(self, right: Int) {
  require @is_settled()
    and @lists().rule.is_usable()
    and Int.min_value() <= right <= Int.max_value()
  claim @state.outbox.times(:unmatched_right(right))
    == once_if(@is_certain(:unmatched_right(right)))

  @pairs_what_is_certain()
  unfold @state.accounts_for_rights()
  if @state.rights.has_released(right) {
    prove @lists().has(:unmatched_right(right)) == not @state.is_paired_right(right)
  } else if 0 <= right < @state.rights.seen.size {
    prove @right_may_pair(right)
    prove every left: Int {
      if @are_candidates(left, right) { not @state.is_paired_left(left) }
    }
  }
}

// Once both streams have ended, no item has a reason to be held.
proof fn OneToOne.ends_with_complete_join(self) {
  require @is_settled()
  claim @is_complete_if_ended()

  if @state.has_ended() {
    unfold @is_settled()
    prove every left: Int {
      every right: Int { not @are_candidates(left, right) }
    }

    prove every id, _ in @state.lefts.held { not @left_may_pair(id) }
    prove every id, _ in @state.rights.held { not @right_may_pair(id) }
    prove @held_count() == 0
    if @lists().rule.is_usable() {
      @pairs_what_is_certain()
      prove every left: Int {
        @state.outbox.times(:unmatched_left(left)) == once_if(@lists().has(:unmatched_left(left)))
      } by {
        unfold @state.accounts_for_lefts()
      }

      prove every right: Int {
        @state.outbox.times(:unmatched_right(right))
          == once_if(@lists().has(:unmatched_right(right)))
      } by {
        unfold @state.accounts_for_rights()
      }

      prove every answer: Answer { @state.outbox.times(answer) == once_if(@lists().has(answer)) }
    }
  }
}
