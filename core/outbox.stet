// Collects a call's answers. For the claims, it also remembers every answer that it was ever given.

import ./items { Answer, Outcome }

pub type Outbox<K: Owned, L: Owned, R: Owned> {
  pub readonly pending: List<Outcome<K, L, R>>,
  // Every outcome so far, whether it's been delivered or is pending, and the answer that each one
  // stands for. These take no memory.
  pub readonly outcomes: ProofOnly<List<Outcome<K, L, R>>>,
  pub readonly answers: ProofOnly<List<Answer>>,
  pub readonly delivered: ProofOnly<List<Outcome<K, L, R>>>,
}
  claim identical(@outcomes, @delivered + @pending) and @answers.size == @outcomes.size

pub fn Outbox.new() -> Outbox<K, L, R> {
  claim result.answers.size == 0

  Outbox {
    pending: [],
    outcomes: proof_only([]),
    answers: proof_only([]),
    delivered: proof_only([]),
  }
}

pub fn Outbox.push(edit self, take outcome: Outcome<K, L, R>, answer: ProofOnly<Answer>) {
  claim identical(@outcomes, old @outcomes + [old outcome]) and @answers == old @answers + [answer]
  claim identical(@delivered, old @delivered)
  claim every other: Answer {
    @times(other) == (old self).times(other) + if other == answer { 1 } else { 0 }
  }

  @outcomes = proof_only(@outcomes + [outcome])
  @answers = proof_only(@answers + [answer])
  @pending.push(outcome)
}

// Returns the outcomes that are pending.
pub fn Outbox.deliver(edit self) -> List<Outcome<K, L, R>> {
  claim identical(@delivered, old @delivered + result) and @pending.is_empty()
  claim identical(@outcomes, old @outcomes) and @answers == old @answers

  @delivered = proof_only(@outcomes)
  replace(edit @pending, [])
}

// How many times an answer has been given.
pub spec fn Outbox.times(self, answer: Answer) -> Int {
  opaque

  claim result >= 0

  @answers.count_of(answer)
}
