// The join of two complete lists, which is what the package's answers are proved to equal. It's
// written from the spec, and none of it is compiled.

import ./gap { Gap, allows }
import ./items { Answer, Item, Outcome, once_if, stands_for }
import ./nearness { prefers }
import ./oldest_first { place }
import ./tie_break { TieBreak, can_sort, decides_every_tie, is_order }

// A kind of join, and what decides its ties.
pub type Rule<L: Owned, R: Owned> =
  | all_pairs
  | nearest(TieBreak<R>)
  | one_to_one(TieBreak<L>, TieBreak<R>)

// Whether the rule says who pairs with whom. A one-to-one join has to put both lists in order.
pub spec fn Rule.is_usable(self) -> Bool {
  self is not :one_to_one(left_tie_break, right_tie_break)
    or (can_sort(left_tie_break) and can_sort(right_tie_break))
}

// Two lists of items, and how to join them.
pub spec data Lists<K: Key, L: Owned, R: Owned> {
  gap: Gap,
  rule: Rule<L, R>,
  lefts: List<Item<K, L>>,
  rights: List<Item<K, R>>,
}

// Whether the outcomes are exactly the join of the lists, in some order. `answers` says which items
// each outcome is about.
pub spec fn Lists.is_joined_by(self, outcomes: [Outcome<K, L, R>], answers: [Answer]) -> Bool {
  opaque
  outcomes.size == answers.size
    and (every at, answer in answers { stands_for(outcomes[at], answer, @lefts, @rights) })
    and every answer: Answer { answers.count_of(answer) == once_if(@has(answer)) }
}

// The prover has to be told this where the lists could be those of any kind of join.
pub proof fn Lists.has_same_join(
  self,
  other: Lists<K, L, R>,
  outcomes: [Outcome<K, L, R>],
  answers: [Answer],
) {
  require identical(self, other)
  claim @is_joined_by(outcomes, answers) == other.is_joined_by(outcomes, answers)
}

// Whether the join of the lists has this answer.
pub spec fn Lists.has(self, answer: Answer) -> Bool {
  match answer {
    :pair(left, right) => @are_partners(left, right)
    :unmatched_left(left) => 0 <= left < @lefts.size
      and not any right: Int { @are_partners(left, right) }
    :unmatched_right(right) => 0 <= right < @rights.size
      and not any left: Int { @are_partners(left, right) }
  }
}

pub spec fn Lists.are_partners(self, left: Int, right: Int) -> Bool {
  if not (0 <= left < @lefts.size and 0 <= right < @rights.size) { return false }
  item = @lefts[left]
  match @rule {
    :all_pairs => fits(@gap, item, @rights[right])
    :nearest(tie_break) => choose(@gap, tie_break, @rights, item.key, item.time.micros()) == right
    :one_to_one(_, _) => @takes(left, right)
  }
}

// Whether a left item takes a right item in a one-to-one join. It does if they fit, no earlier left
// item has taken this right item, and it doesn't take an earlier one.
pub spec fn Lists.takes(self, left: Int, right: Int) -> Bool {
  opaque

  decreases @left_place(left) + @right_place(right)

  claim if result { @can_pair(left, right) }

  @can_pair(left, right)
    and not (any other in 0..@lefts.size {
      @left_place(other) < @left_place(left) and @takes(other, right)
    })
    and not any other in 0..@rights.size {
      @right_place(other) < @right_place(right) and @takes(left, other)
    }
}

pub spec fn Lists.can_pair(self, left: Int, right: Int) -> Bool {
  0 <= left < @lefts.size and 0 <= right < @rights.size and fits(@gap, @lefts[left], @rights[right])
}

// An item's position once its list is in order. Only a one-to-one join's rule reorders the lists.
pub spec fn Lists.left_place(self, left: Int) -> Int {
  if @rule is :one_to_one(tie_break, _) { place(tie_break, @lefts, left) } else { left }
}

pub spec fn Lists.right_place(self, right: Int) -> Int {
  if @rule is :one_to_one(_, tie_break) { place(tie_break, @rights, right) } else { right }
}

// The position of the right item that's nearest to a left item with this key and time. It goes
// through the whole list, and keeps the best so far.
pub spec fn choose<K: Key, R: Owned>(
  gap: Gap,
  tie_break: TieBreak<R>,
  rights: [Item<K, R>],
  key: K,
  time: Int,
) -> Int? {
  opaque

  claim if result is some(id) {
    0 <= id < rights.size and is_candidate(gap, key, time, rights[id])
  }

  claim every rival in rights {
    if is_candidate(gap, key, time, rival) {
      result is some(id) and not prefers(time, rival.time.micros(), rights[id].time.micros())
    }
  }

  if rights.size == 0 { return none }
  last = rights.size - 1
  so_far = choose(gap, tie_break, rights[..last], key, time)
  if not is_candidate(gap, key, time, rights[last]) { return so_far }
  best = so_far else return last
  if wins(tie_break, time, rights[last], rights[best]) { last } else { best }
}

// Whether a left item at this time would rather have `a` than `b`.
pub spec fn wins<K, R: Owned>(
  tie_break: TieBreak<R>,
  time: Int,
  a: Item<K, R>,
  b: Item<K, R>,
) -> Bool {
  if a.time == b.time {
    tie_break.precedes(a.value, b.value)
  } else {
    prefers(time, a.time.micros(), b.time.micros())
  }
}

// Whether a left item with this key and time may have this partner.
pub spec fn is_candidate<K: Key, R>(gap: Gap, key: K, time: Int, right: Item<K, R>) -> Bool {
  right.key == key and allows(gap, time, right.time.micros())
}

// Whether two items may be partners.
pub spec fn fits<K: Key, L, R>(gap: Gap, left: Item<K, L>, right: Item<K, R>) -> Bool {
  left.key == right.key and allows(gap, left.time.micros(), right.time.micros())
}

// The rest of this file shows that `choose` means what the spec does by "nearest", although it goes
// through the items in the order that they arrived.

// No right item is nearer than the chosen one, or has the same time and a better value.
pub proof fn nothing_beats_the_choice<K: Key, R: Owned>(
  gap: Gap,
  tie_break: TieBreak<R>,
  rights: [Item<K, R>],
  key: K,
  time: Int,
) {
  require is_order(tie_break)
  claim if choose(gap, tie_break, rights, key, time) is some(id) {
    every rival in rights {
      if is_candidate(gap, key, time, rival) { not wins(tie_break, time, rival, rights[id]) }
    }
  }

  if rights.size > 0 {
    nothing_beats_the_choice(gap, tie_break, rights[..rights.size - 1], key, time)
  }
}

// A left item gets the same partner, in whatever order the right items arrived.
pub proof fn choice_ignores_order<K: Key, R: Owned>(
  gap: Gap,
  tie_break: TieBreak<R>,
  a: [Item<K, R>],
  b: [Item<K, R>],
  key: K,
  time: Int,
) {
  require is_order(tie_break) and decides_every_tie(tie_break)
  require includes(a, b) and includes(b, a)
  claim match (choose(gap, tie_break, a, key, time), choose(gap, tie_break, b, key, time)) {
    (some(x), some(y)) => identical(a[x], b[y])
    (none, none) => true
    else => false
  }

  // Each list's choice is in the other list too, so neither choice beats the other.
  nothing_beats_the_choice(gap, tie_break, a, key, time)
  nothing_beats_the_choice(gap, tie_break, b, key, time)
}

pub spec fn includes<K, R>(all: [Item<K, R>], part: [Item<K, R>]) -> Bool {
  every item in part {
    any other in all { identical(other, item) }
  }
}
