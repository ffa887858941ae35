// Works out a stream's promise from how far out of order its items can be.

import ./items { Item }
import ./promise { Promise, may_bring, stronger }

pub type Lag {
  // How much older than the newest an item may be, if the user has said.
  pub readonly length: Duration? = none,
  // This is kept even without a length, since one that's set later counts the earlier items.
  pub readonly newest: Moment? = none,
}

pub fn Lag.new() -> Lag { Lag {} }

pub fn Lag.set(edit self, length: Duration) { @length = length }

// Takes note of an item that the stream has accepted.
pub fn Lag.record(edit self, time: Moment) { @newest = max(@newest else time, time) }

// What the lag promises now. After it's made longer, that's less than it has promised before.
pub fn Lag.implied_promise(self) -> Promise {
  (some(newest), some(length)) = (@newest, @length) else return :nothing_yet

  // This stops at the first Moment, which does no harm, since no item can be older.
  :nothing_before(newest - length)
}

// The rest of this file is for the claims.

// Whether `newest` is the greatest time among these items, or is none because there aren't any.
pub spec fn is_newest<K, V>(newest: Moment?, items: [Item<K, V>]) -> Bool {
  opaque

  claim if items.is_empty() and newest is none { result }

  match newest {
    some(time) => (any item in items { item.time == time })
      and every item in items { item.time <= time }
    none => items.is_empty()
  }
}

// Whether a promise rules out just the times that it did before, and those that are more than the
// lag behind one of these items.
pub spec fn follows_lag<K, V>(
  now: Promise,
  was: Promise,
  lag: Duration?,
  items: [Item<K, V>],
) -> Bool {
  opaque
  length = lag else return now == was
  every time: Int {
    may_bring(now, time)
      == (may_bring(was, time) and every item in items { time >= (item.time - length).micros() })
  }
}

// Only the newest item counts, since whatever is too far behind another is too far behind that one.
pub proof fn Lag.speaks_for_all<K, V>(self, items: [Item<K, V>], was: Promise) {
  require is_newest(@newest, items)
  claim follows_lag(stronger(was, @implied_promise()), was, @length, items)
}
