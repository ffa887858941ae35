// The longer steps in the nearest join's proofs.

part of nearest

// An item is only released once its answer is certain.
proof fn Nearest.gives_only_what_is_certain(self) {
  claim every answer: Answer { @state.outbox.times(answer) <= once_if(@is_certain(answer)) }

  unfold @state.accounts_for_lefts()
  unfold @state.accounts_for_rights()
  prove every left: Int {
    every right: Int {
      @state.times_paired(left, right) <= once_if(@is_certain(:pair(left, right)))
    }
  }

  prove every left: Int {
    @state.outbox.times(:unmatched_left(left)) <= once_if(@is_certain(:unmatched_left(left)))
  }

  prove every right: Int {
    @state.outbox.times(:unmatched_right(right)) <= once_if(@is_certain(:unmatched_right(right)))
  }
}

proof fn Nearest.gives_only_final_outcomes(self) {
  claim every outcome in @state.outbox.outcomes { @is_final(outcome) }

  @gives_only_what_is_certain()
  prove every at, outcome in @state.outbox.outcomes { @is_final(outcome) } by {
    @certain_is_final(@state.outbox.answers[at], outcome)
  }
}

proof fn Nearest.certain_is_final(self, answer: Answer, outcome: Outcome<K, L, R>) {
  require @is_certain(answer) and stands_for(outcome, answer, @state.lefts.seen, @state.rights.seen)
  claim @is_final(outcome)

  if answer is :unmatched_right(id) {
    right = @state.rights.seen[id]
    prove every left: Int {
      if allows(@state.gap, left, right.time.micros()) and @choice(right.key, left) != id {
        @has_rival(id, left)
      }
    }
  }

  if answer is :unmatched_left(id) {
    left = @state.lefts.seen[id]
    if @choice(left.key, left.time.micros()) is some(right) {
      prove @lists().are_partners(id, right)
    }
  }
}

// A key's left items run out of chances in order of time.
proof fn Nearest.runs_out_in_order(self, key: K, earlier: Moment, later: Moment) {
  require earlier <= later
  claim @last_chance(key, earlier) <= @last_chance(key, later)
}

// A right item that loses a tie changes nobody's choice.
proof fn Nearest.is_unchanged_by_loser(self, was: Nearest<K, L, R>) {
  require @has_admitted(was) and @state.rights.has_released(was.state.rights.seen.size)
  claim if was.is_on_time() { @is_on_time() }

  prove every key: K {
    every left: Int {
      if @is_waiting(key, left) { @choice(key, left) == was.choice(key, left) }
    }
  }

  prove every id: Id {
    if was.right_is_on_time(id) { @right_is_on_time(id) }
  }

  prove every key: K {
    if was.lefts_are_on_time(key) { @lefts_are_on_time(key) }
  }
}

// A new right item only takes left items from its two neighbors.
proof fn Nearest.takes_only_from_neighbors(
  self,
  was: Nearest<K, L, R>,
  id: Id,
  before: Id?,
  after: Id?,
) {
  require @has_admitted(was) and id == was.state.rights.seen.size and @state.rights.held.has(id)

  spec item = @state.rights.seen[id]

  require are_neighbors(@state.rights, item.key, item.time, before, after)

  claim every other: Id {
    if other != id and other != before and other != after and was.right_is_on_time(other) {
      @right_is_on_time(other)
    }
  }

  claim every key: K {
    if key != item.key and was.lefts_are_on_time(key) { @lefts_are_on_time(key) }
  }

  prove every key: K {
    every left: Int {
      if was.choice(key, left) is some(other)
          and @state.rights.held.has(other)
          and other != before
          and other != after {
        @choice(key, left) == other
      }
    }
  } by {
    @is_shielded(was, before, after, key, left)
  }
}

proof fn Nearest.settles_when_nothing_is_due(self) {
  require @is_on_time()
  require @state.lefts.has_nothing_due(@state.right_promise)
    and @state.rights.has_nothing_due(@state.left_promise)
  claim @is_settled()

  prove every _, entry in @state.lefts.held {
    @lefts_are_on_time(entry.item.key) and @choice_may_change(entry.item)
  }
}

// An item whose answer is certain has been released, and so has been reported.
proof fn Nearest.gives_what_is_certain(self) {
  require @is_settled()
  claim @has_given_what_is_certain()

  unfold @state.accounts_for_lefts()
  unfold @state.accounts_for_rights()
  @gives_only_what_is_certain()
  prove every left: Int {
    every right: Int {
      if @is_certain(:pair(left, right)) { @state.times_paired(left, right) == 1 }
    }
  }

  prove every left: Int {
    if @is_certain(:unmatched_left(left)) { @state.outbox.times(:unmatched_left(left)) == 1 }
  }

  prove every right: Int {
    if @is_certain(:unmatched_right(right)) { @state.outbox.times(:unmatched_right(right)) == 1 }
  }
}

// A new left item has an exact deadline, and takes no other item's reason to be held.
proof fn Nearest.stays_on_time_with_more_lefts(self, was: Nearest<K, L, R>) {
  spec id = was.state.lefts.seen.size

  require identical(@tie_break, was.tie_break)
    and identical(@state.rights, was.state.rights)
    and @state.has_same_terms(was.state)
  require @state.lefts.differs_only_at(was.state.lefts, id)
  require @state.lefts.held.get(id) is some(entry)
    and entry.deadline == @last_chance(entry.item.key, entry.item.time)

  claim if was.is_on_time() { @is_on_time() }

  prove every other, entry in was.state.lefts.held {
    identical(@state.lefts.held.get(other), some(entry))
  }

  prove every right: Int {
    if was.is_chosen_by_held(right) { @is_chosen_by_held(right) }
  }

  prove every key: K {
    every time: Int {
      if was.is_due_by(key, time) { @is_due_by(key, time) }
    }
  }

  prove every right: Id {
    if was.right_is_on_time(right) { @right_is_on_time(right) }
  }

  prove every key: K {
    if was.lefts_are_on_time(key) { @lefts_are_on_time(key) }
  }
}

// A left item keeps its choice if another held item lies between that and the new one.
proof fn Nearest.is_shielded(
  self,
  was: Nearest<K, L, R>,
  before: Id?,
  after: Id?,
  key: K,
  left: Int,
) {
  spec id = was.state.rights.seen.size

  require @has_admitted(was) and @state.rights.held.has(id)

  spec item = @state.rights.seen[id]

  require are_neighbors(@state.rights, item.key, item.time, before, after)

  claim if was.choice(key, left) is some(other)
      and @state.rights.held.has(other)
      and other != before
      and other != after {
    @choice(key, left) == other
  }

  if was.choice(key, left) is some(other)
      and @state.rights.held.has(other)
      and other != before
      and other != after
      and @choice(key, left) == id {
    chosen = @state.rights.held[other].item
    prove chosen.key == key and item.key == key and chosen.time != item.time
    prove not prefers(left, chosen.time.micros(), item.time.micros())
    if (if chosen.time < item.time { before } else { after }) is some(between) {
      rival = was.state.rights.seen[between]
      prove identical(rival, @state.rights.held[between].item)
      prove chosen.time < rival.time < item.time or item.time < rival.time < chosen.time
      prove is_candidate(@state.gap, key, left, rival)
      prove prefers(left, rival.time.micros(), chosen.time.micros())
    }
  }
}

// Once both streams have ended, every answer of the complete join is certain.
proof fn Nearest.ends_with_complete_join(self) {
  require @has_given_what_is_certain()
  claim @is_complete_if_ended()
}

// What one more right item does to the left items' choices.
proof fn Nearest.makes_way_for(self, item: Item<K, R>) {
  require may_bring(@state.right_promise, item.time.micros())

  spec rights = @state.rights.seen + [item]

  claim every key: K {
    every left: Int {
      choose(@state.gap, @tie_break, rights, key, left)
        == if is_candidate(@state.gap, key, left, item)
            and (@choice(key, left) is not some(best)
              or wins(@tie_break, left, item, @state.rights.seen[best])) {
                some(@state.rights.seen.size)
              } else {
                @choice(key, left)
              }
    }
  }

  // Those that have been answered keep theirs.
  claim every id, left in @state.lefts.seen {
    @state.lefts.held.has(id)
      or choose(@state.gap, @tie_break, rights, left.key, left.time.micros())
        == @choice(left.key, left.time.micros())
  }
}

// The type's claims hold again, since no choice has changed and one less left item is waiting. This
// takes the new state and not the new join, which can't be passed until its claims hold.
proof fn answer_keeps_claims<K: Key + Ordered + Copy + Owned, L: Copy + Owned, R: Copy + Owned>(
  was: Nearest<K, L, R>,
  state: State<K, L, R>,
  id: Id,
  best: Id?,
) {
  require was.state.lefts.held.get(id) is some(entry) and entry.is_due(was.state.right_promise)
  require was.is_answered_in(state, id, best)

  spec now = Nearest { ..was, state }

  claim now.keeps_the_best() and now.holds_no_twins()
  claim now.has_no_early_deadline() and now.has_paired_its_choices()

  prove every key: K {
    every time: Int { not now.is_waiting(key, time) or was.is_waiting(key, time) }
  }
}

// Once a left item is answered, only its partner and its own key's left items may not be on time.
proof fn Nearest.delays_only_partner_and_key(self, was: Nearest<K, L, R>, id: Id, best: Id?) {
  require was.is_answered_in(@state, id, best) and identical(@tie_break, was.tie_break)

  spec key = was.state.lefts.seen[id].key

  claim every other: Id {
    if other != best and was.right_is_on_time(other) { @right_is_on_time(other) }
  }

  claim every other: K {
    if other != key and was.lefts_are_on_time(other) { @lefts_are_on_time(other) }
  }

  prove every other, entry in was.state.lefts.held {
    other == id
      or (@state.lefts.held.get(other) is some(now)
        and identical(now.item, entry.item)
        and now.deadline == entry.deadline)
  }

  prove every other: K {
    every time: Int {
      if other != key and was.is_due_by(other, time) { @is_due_by(other, time) }
    }
  }

  prove every right: Int {
    if right != best and was.is_chosen_by_held(right) { @is_chosen_by_held(right) }
  } by {
    prove every other, entry in was.state.lefts.held {
      if was.choice(entry.item.key, entry.item.time.micros()) == right { @is_chosen_by_held(right) }
    } by {
      prove other != id
      prove identical(@state.lefts.held.get(other), some(entry))
      prove identical(@state.rights.seen, was.state.rights.seen) and @state.gap == was.state.gap
      prove @choice(entry.item.key, entry.item.time.micros()) == right
      @held_item_chooses(other, entry.item, right)
    }
  }

  prove every other, entry in @state.lefts.held {
    identical(was.state.lefts.held.get(other), some(entry))
      and @last_chance(entry.item.key, entry.item.time)
        == was.last_chance(entry.item.key, entry.item.time)
  }
}

// A left item that's held is a reason to hold its choice.
proof fn Nearest.held_item_chooses(self, id: Id, left: Item<K, L>, right: Int) {
  require @state.lefts.held.get(id) is some(entry) and identical(entry.item, left)
  require @choice(left.key, left.time.micros()) == right
  claim @is_chosen_by_held(right)
}
