// The longer steps in the nearest join's proofs.

part of nearest

proof fn Nearest.gives_only_what_is_certain(self) {
  claim every answer: Answer { @state.outbox.times(answer) <= once_if(@is_certain(answer)) }

  unfold @state.accounts_for_lefts()
  unfold @state.accounts_for_rights()
  prove every left: Int {
    every right: Int {
      @state.times_paired(left, right) <= once_if(@is_certain(:pair(left, right)))
    }
  }

  prove every left: Int {
    @state.outbox.times(:unmatched_left(left)) <= once_if(@is_certain(:unmatched_left(left)))
  }

  prove every right: Int {
    @state.outbox.times(:unmatched_right(right)) <= once_if(@is_certain(:unmatched_right(right)))
  }
}

proof fn Nearest.gives_only_final_outcomes(self) {
  claim every outcome in @state.outbox.outcomes { @is_final(outcome) }

  unfold @state.reports_what_was_added()
  @gives_only_what_is_certain()
  prove every answer in @state.outbox.answers { @state.outbox.times(answer) > 0 }
  prove every at, outcome in @state.outbox.outcomes { @is_final(outcome) } by {
    @certain_is_final(@state.outbox.answers[at], outcome)
  }
}

proof fn Nearest.certain_is_final(self, answer: Answer, outcome: Outcome<K, L, R>) {
  require @is_certain(answer) and stands_for(outcome, answer, @state.lefts.seen, @state.rights.seen)
  claim @is_final(outcome)

  if answer is :unmatched_right(id) {
    right = @state.rights.seen[id]
    prove every left: Int {
      if allows(@state.gap, left, right.time.micros()) and @choice(right.key, left) != id {
        @has_rival(id, left)
      }
    }

    prove every left, item in @state.lefts.seen {
      not @lists().are_partners(left, id) and @choice(item.key, item.time.micros()) != id
    }

    prove @is_passed_over(id)
  }

  if answer is :unmatched_left(id) {
    left = @state.lefts.seen[id]
    if @choice(left.key, left.time.micros()) is some(right) {
      prove @lists().are_partners(id, right)
    }
  }
}
