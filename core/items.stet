// What goes into a join, and what comes out.

// One item of a stream.
pub data Item<K, V> { key: K, time: Moment, value: V }

// A final answer. No item that arrives later can change it.
pub type Outcome<K, L, R> =
  | pair(Item<K, L>, Item<K, R>)
  | unmatched_left(Item<K, L>)
  | unmatched_right(Item<K, R>)

// Whether these two items are reported as a pair.
pub spec fn has_pair<K, L, R>(
  outcomes: [Outcome<K, L, R>],
  left: Item<K, L>,
  right: Item<K, R>,
) -> Bool {
  any outcome in outcomes {
    outcome is :pair(a, b) and identical(a, left) and identical(b, right)
  }
}
