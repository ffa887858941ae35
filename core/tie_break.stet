// The caller's comparison of values, and the terms in which the claims describe one.

// Decides between two items of one stream that have the same key and time.
pub data TieBreak<V: Owned> { precedes: fn(V, V) -> Bool }

// The rest of this file defines terms for the claims.

// Whether a comparison is consistent, as `<` is. It may prefer neither of two values.
pub spec fn is_order<V: Owned>(tie_break: TieBreak<V>) -> Bool {
  (every a: V { not tie_break.precedes(a, a) }) and every a: V {
    every b: V {
      every c: V {
        if tie_break.precedes(a, b) and tie_break.precedes(b, c) { tie_break.precedes(a, c) }
      }
    }
  }
}

// Whether a list can be put in order by this comparison, as it can by `<`. It's an order, and
// values that it can't tell apart compare alike with all the rest.
pub spec fn can_sort<V: Owned>(tie_break: TieBreak<V>) -> Bool {
  opaque
  is_order(tie_break) and every a: V {
    every b: V {
      every c: V {
        if tie_break.precedes(a, c) { tie_break.precedes(a, b) or tie_break.precedes(b, c) }
      }
    }
  }
}

// Whether it prefers one of any two values that differ.
pub spec fn decides_every_tie<V: Owned>(tie_break: TieBreak<V>) -> Bool {
  every a: V {
    every b: V {
      identical(a, b) or tie_break.precedes(a, b) or tie_break.precedes(b, a)
    }
  }
}

// Whether it's the values' own `<`.
pub spec fn goes_by_less<V: Ordered + Owned>(tie_break: TieBreak<V>) -> Bool {
  every a: V {
    every b: V { tie_break.precedes(a, b) == (a < b) }
  }
}
