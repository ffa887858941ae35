// The order in which a one-to-one join goes through a complete list. None of this is compiled.

import ./items { Item, once_if }
import ./tie_break { TieBreak, can_sort }

// An item's position once its list has been put in order.
pub spec fn place<K, V: Owned>(tie_break: TieBreak<V>, items: [Item<K, V>], id: Int) -> Int {
  opaque

  claim result >= 0

  range_list(0, items.size).count(other => goes_before(tie_break, items, other, id))
}

// Whether the item at position a goes before the one at b: by time, then by value, and then by
// order of arrival.
pub spec fn goes_before<K, V: Owned>(
  tie_break: TieBreak<V>,
  items: [Item<K, V>],
  a: Int,
  b: Int,
) -> Bool {
  if not (0 <= a < items.size and 0 <= b < items.size) { return false }
  (first, second) = (items[a], items[b])
  if first.time != second.time { return first.time < second.time }
  tie_break.precedes(first.value, second.value)
    or (not tie_break.precedes(second.value, first.value) and a < b)
}

// The same as `goes_before`, but it asks nothing of a comparison that can't sort.
pub spec fn is_ahead<K, V: Owned>(
  tie_break: TieBreak<V>,
  items: [Item<K, V>],
  a: Int,
  b: Int,
) -> Bool {
  not can_sort(tie_break) or goes_before(tie_break, items, a, b)
}

// An item that goes before another has an earlier place.
pub proof fn places_follow_order<K, V: Owned>(
  tie_break: TieBreak<V>,
  items: [Item<K, V>],
  a: Int,
  b: Int,
) {
  require can_sort(tie_break) and goes_before(tie_break, items, a, b)
  claim place(tie_break, items, a) < place(tie_break, items, b)

  prove every c: Int {
    if goes_before(tie_break, items, c, a) { goes_before(tie_break, items, c, b) }
  } by {
    // This is where the comparison has to be one that can sort.
    goes_before_is_transitive(tie_break, items, c, a, b)
  }

  counts_more(
    range_list(0, items.size),
    a,
    c => goes_before(tie_break, items, c, a),
    c => goes_before(tie_break, items, c, b),
  )
}

proof fn goes_before_is_transitive<K, V: Owned>(
  tie_break: TieBreak<V>,
  items: [Item<K, V>],
  a: Int,
  b: Int,
  c: Int,
) {
  require can_sort(tie_break)
  require goes_before(tie_break, items, a, b) and goes_before(tie_break, items, b, c)
  claim goes_before(tie_break, items, a, c)

  unfold can_sort(tie_break)
  (x, y, z) = (items[a].value, items[b].value, items[c].value)
  prove if tie_break.precedes(x, y) { tie_break.precedes(x, z) or tie_break.precedes(z, y) }
  prove if tie_break.precedes(y, z) { tie_break.precedes(y, x) or tie_break.precedes(x, z) }
  prove if tie_break.precedes(z, x) { tie_break.precedes(z, y) or tie_break.precedes(y, x) }
  prove not (tie_break.precedes(x, y) and tie_break.precedes(y, x))
  prove not (tie_break.precedes(y, z) and tie_break.precedes(z, y))
}

proof fn counts_more(ids: [Int], extra: Int, few: fn(Int) -> Bool, many: fn(Int) -> Bool) {
  require many(extra) and not few(extra) and every id in ids {
    if few(id) { many(id) }
  }

  claim ids.count(few) + once_if(ids.has(extra)) <= ids.count(many)

  if ids.size > 0 { counts_more(ids[..ids.size - 1], extra, few, many) }
}
