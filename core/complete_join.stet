// The join of two complete lists, which is what the package's answers are proved to equal. It's
// written from the spec, and none of it is compiled.

import ./gap { Gap, allows }
import ./items { Answer, Item }

// Two lists of items, and how to join them.
pub spec data Lists<K: Key, L, R> { gap: Gap, lefts: List<Item<K, L>>, rights: List<Item<K, R>> }

// Whether the join of the lists has this answer.
pub spec fn Lists.has(self, answer: Answer) -> Bool {
  match answer {
    :pair(left, right) => @are_partners(left, right)
    :unmatched_left(left) => 0 <= left < @lefts.size
      and not any right: Int { @are_partners(left, right) }
    :unmatched_right(right) => 0 <= right < @rights.size
      and not any left: Int { @are_partners(left, right) }
  }
}

pub spec fn Lists.are_partners(self, left: Int, right: Int) -> Bool {
  0 <= left < @lefts.size and 0 <= right < @rights.size and fits(@gap, @lefts[left], @rights[right])
}

// Whether two items may be partners.
pub spec fn fits<K: Key, L, R>(gap: Gap, left: Item<K, L>, right: Item<K, R>) -> Bool {
  left.key == right.key and allows(gap, left.time.micros(), right.time.micros())
}
