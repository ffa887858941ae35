// What goes into a join, and what comes out.

// One item of a stream.
pub data Item<K, V> { key: K, time: Moment, value: V }

// A final answer. No item that arrives later can change it.
pub type Outcome<K, L, R> =
  | pair(Item<K, L>, Item<K, R>)
  | unmatched_left(Item<K, L>)
  | unmatched_right(Item<K, R>)

// An outcome in terms of its items' positions in their streams. Unlike an Outcome, it tells apart
// two items that are equal, so the claims can count each one's answers.
pub spec type Answer = pair(Int, Int) | unmatched_left(Int) | unmatched_right(Int)

pub spec fn once_if(condition: Bool) -> Int {
  if condition { 1 } else { 0 }
}

// Whether an outcome holds exactly the items at an answer's positions.
pub spec fn stands_for<K, L, R>(
  outcome: Outcome<K, L, R>,
  answer: Answer,
  lefts: [Item<K, L>],
  rights: [Item<K, R>],
) -> Bool {
  match (outcome, answer) {
    (:pair(a, b), :pair(left, right)) => is_at(lefts, left, a) and is_at(rights, right, b)
    (:unmatched_left(a), :unmatched_left(left)) => is_at(lefts, left, a)
    (:unmatched_right(b), :unmatched_right(right)) => is_at(rights, right, b)
    else => false
  }
}

pub spec fn is_at<K, V>(items: [Item<K, V>], position: Int, item: Item<K, V>) -> Bool {
  0 <= position < items.size and identical(items[position], item)
}
