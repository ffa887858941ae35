// The join that reports every pair.
//
// A pair is reported when the second of its items arrives. An item's deadline is the last time at
// which a partner can lie.

import ./complete_join { Lists, fits }
import ./gap { Gap, left_times, right_times }
import ./items { Answer, Item, Outcome, once_if }
import ./promise { Promise, has_passed }
import ./state { State }

pub type AllPairs<K: Key + Ordered + Copy + Owned, L: Copy + Owned, R: Copy + Owned> {
  pub readonly state: State<K, L, R>,
}
  // Every pair so far has been reported once.
  claim every left: Int {
    every right: Int {
      @state.times_paired(left, right) == once_if(@lists().are_partners(left, right))
    }
  }

  // No item that has a chance was dropped.
  claim every id, left in @state.lefts.seen {
    @state.lefts.held.has(id) or not @state.left_has_chance(left)
  }
  claim every id, right in @state.rights.seen {
    @state.rights.held.has(id) or not @state.right_has_chance(right)
  }

  // The deadlines are right.
  claim every _, entry in @state.lefts.held {
    entry.deadline == right_times(@state.gap, entry.item.time).last
  }
  claim every _, entry in @state.rights.held {
    entry.deadline == left_times(@state.gap, entry.item.time).last
  }

  claim every method {
    (old @state.outbox.answers).is_prefix_of(@state.outbox.answers)
  }

pub fn AllPairs.new(gap: Gap) -> AllPairs<K, L, R> {
  claim result.state.is_new(gap) and result.is_settled() and result.has_given_what_is_certain()

  AllPairs { state: State.new(gap) }
}

// Adds a left item, and reports the pairs that it makes.
pub fn AllPairs.add_left(edit self, take item: Item<K, L>) {
  require not has_passed(@state.left_promise, item.time.micros())
  claim @state.only_gained_left(old @state, old item)

  window = right_times(@state.gap, item.time)
  partners = @state.rights.all_in(item.key, window)
  prove every id, right in @state.rights.seen { partners.has(id) == fits(@state.gap, item, right) }
  id = @state.add_left(item, window.last)
  spec before = @state
  for done, partner in partners {
    invariant @state.has_same_input(before) and @state.holds_same(before)
    invariant every left: Int {
      every right: Int {
        @state.times_paired(left, right)
          == before.times_paired(left, right)
            + once_if(left == id and any at in 0..done { partners[at] == right })
      }
    }

    @state.pair(id, partner)
  }

  prove every right: Int {
    @state.times_paired(id, right) == once_if(@lists().are_partners(id, right))
  }

  prove every left: Int {
    every right: Int {
      left == id
        or @lists().are_partners(left, right) == (old self).lists().are_partners(left, right)
    }
  }
}

// Adds a right item, and reports the pairs that it makes.
pub fn AllPairs.add_right(edit self, take item: Item<K, R>) {
  require not has_passed(@state.right_promise, item.time.micros())
  claim @state.only_gained_right(old @state, old item)

  window = left_times(@state.gap, item.time)
  partners = @state.lefts.all_in(item.key, window)
  prove every id, left in @state.lefts.seen { partners.has(id) == fits(@state.gap, left, item) }
  id = @state.add_right(item, window.last)
  spec before = @state
  for done, partner in partners {
    invariant @state.has_same_input(before) and @state.holds_same(before)
    invariant every left: Int {
      every right: Int {
        @state.times_paired(left, right)
          == before.times_paired(left, right)
            + once_if(right == id and any at in 0..done { partners[at] == left })
      }
    }

    @state.pair(partner, id)
  }

  // The search found exactly the new item's partners.
  prove every left: Int {
    @lists().are_partners(left, id) == any partner in partners { partner == left }
  }

  prove every left: Int {
    @state.times_paired(left, id) == once_if(@lists().are_partners(left, id))
  }

  // The other right items have the same partners as before.
  prove every left: Int {
    every right: Int {
      right == id
        or @lists().are_partners(left, right) == (old self).lists().are_partners(left, right)
    }
  }
}

// Takes the streams' new promises, and releases each item that can't get another partner. Returns
// the answers since the last call.
pub inline fn AllPairs.advance(edit self, left: Promise, right: Promise) -> List<Outcome<K, L, R>> {
  claim @state.only_gained_promises(old @state, left, right) and @is_settled()
  claim @state.has_delivered(old @state, result)
  claim @has_given_what_is_certain()
  claim @is_complete_if_ended()

  claim every outcome in @state.outbox.outcomes { @is_final(outcome) }

  @state.record_promises(left, right)
  @release_lefts()
  @release_rights()
  outcomes = @state.deliver()
  prove @is_settled()
  proof @gives_what_is_certain()
  proof @gives_only_final_outcomes()
  proof @ends_with_complete_join()
  outcomes
}

fn AllPairs.release_lefts(edit self) {
  claim @state.has_same_input(old @state)
  claim every _, entry in @state.lefts.held { @state.left_has_chance(entry.item) }

  while @state.lefts.next_due(@state.right_promise) is some(id) {
    invariant @state.has_same_input(old @state)
    decreases @state.lefts.held.size

    @state.release_left(id)
  }
}

fn AllPairs.release_rights(edit self) {
  claim @state.has_same_input(old @state) and identical(@state.lefts, old @state.lefts)
  claim every _, entry in @state.rights.held { @state.right_has_chance(entry.item) }

  while @state.rights.next_due(@state.left_promise) is some(id) {
    invariant @state.has_same_input(old @state)
    decreases @state.rights.held.size

    @state.release_right(id)
  }
}

// The rest of this file is for the claims.

pub spec fn AllPairs.lists(self) -> Lists<K, L, R> {
  Lists { gap: @state.gap, rule: :all_pairs, lefts: @state.lefts.seen, rights: @state.rights.seen }
}

// Whether an answer is true of the items so far, and stays true whatever else arrives.
pub spec fn AllPairs.is_final(self, outcome: Outcome<K, L, R>) -> Bool {
  match outcome {
    :pair(left, right) => fits(@state.gap, left, right)
    :unmatched_left(left) => not @state.left_has_partner(left) and not @state.left_has_chance(left)
    :unmatched_right(right) =>
      not @state.right_has_partner(right) and not @state.right_has_chance(right)
  }
}

// Whether the items that are held are exactly those that could get another partner.
pub spec fn AllPairs.is_settled(self) -> Bool {
  (every id, left in @state.lefts.seen {
    @state.lefts.held.has(id) == @state.left_has_chance(left)
  })
    and every id, right in @state.rights.seen {
      @state.rights.held.has(id) == @state.right_has_chance(right)
    }
}

// Whether the join of the lists so far has this answer, and no item can come that would change it.
pub spec fn AllPairs.is_certain(self, answer: Answer) -> Bool {
  @lists().has(answer) and match answer {
    :pair(_, _) => true
    :unmatched_left(left) => not @state.left_has_chance(@state.lefts.seen[left])
    :unmatched_right(right) => not @state.right_has_chance(@state.rights.seen[right])
  }
}

// Whether each answer that's certain has been given once, and no other has been given.
pub spec fn AllPairs.has_given_what_is_certain(self) -> Bool {
  every answer: Answer { @state.outbox.times(answer) == once_if(@is_certain(answer)) }
}

pub spec fn AllPairs.is_complete_if_ended(self) -> Bool {
  not @state.has_ended() or @lists().is_joined_by(@state.outbox.outcomes, @state.outbox.answers)
}

proof fn AllPairs.gives_only_final_outcomes(self) {
  require @has_given_what_is_certain()
  claim every outcome in @state.outbox.outcomes { @is_final(outcome) }

  unfold @state.reports_what_was_added()
}

proof fn AllPairs.gives_what_is_certain(self) {
  require @is_settled()
  claim @has_given_what_is_certain()

  // A left item that's been released without a pair has been reported unmatched.
  unfold @state.accounts_for_lefts()

  // So has such a right item.
  unfold @state.accounts_for_rights()
}

// Once both streams have ended, every answer of the complete join is certain.
proof fn AllPairs.ends_with_complete_join(self) {
  require @has_given_what_is_certain()
  claim @is_complete_if_ended()
}
