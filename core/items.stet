// What goes into a join, and what comes out.

// One item of a stream.
pub data Item<K, V> { key: K, time: Moment, value: V }
