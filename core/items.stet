// What goes into a join, and what comes out.

// One item of a stream.
pub data Item<K, V> { key: K, time: Moment, value: V }

// A final answer. No item that arrives later can change it.
pub type Outcome<K, L, R> =
  | pair(Item<K, L>, Item<K, R>)
  | unmatched_left(Item<K, L>)
  | unmatched_right(Item<K, R>)
