// What a stream has promised about the items that are still to come.

import ./gap { Micros }

pub type Promise = nothing_yet | nothing_before(Moment) | ended

// Whether an item with this time may still arrive. The claims are stated in terms of this.
pub spec fn may_bring(promise: Promise, time: Int) -> Bool {
  match promise {
    :nothing_yet => true
    :nothing_before(earliest) => time >= earliest.micros()
    :ended => false
  }
}

// Whether a promise rules out every time that another does.
pub spec fn is_as_strong(promise: Promise, other: Promise) -> Bool {
  every time: Int { may_bring(other, time) or not may_bring(promise, time) }
}

// Whether the stream can bring nothing more at this time, or at any earlier one.
pub fn has_passed(promise: Promise, time: Micros) -> Bool {
  claim result == not may_bring(promise, time)
  claim if result {
    every earlier: Int { earlier > time or not may_bring(promise, earlier) }
  }

  match promise {
    :nothing_yet => false
    :nothing_before(earliest) => time < earliest.micros()
    :ended => true
  }
}

// What's known once a stream has made both promises. It can't take one back, since answers may
// have been given that rely on it.
pub fn stronger(a: Promise, b: Promise) -> Promise {
  claim every time: Int {
    may_bring(result, time) == (may_bring(a, time) and may_bring(b, time))
  }

  match (a, b) {
    (:ended, _) | (_, :nothing_yet) => a
    (_, :ended) | (:nothing_yet, _) => b
    (:nothing_before(x), :nothing_before(y)) => :nothing_before(max(x, y))
  }
}
