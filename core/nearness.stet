// The rules of a nearest join, for one key. They never look at the items that are held.

import ./gap { Gap, Micros, Span, allows, left_times, right_times }

// Whether a left item would rather have a partner at `a` than one at `b`. Of two that are equally
// near, it takes the earlier, so that the order in which they arrive makes no difference.
pub spec fn prefers(left: Int, a: Int, b: Int) -> Bool {
  ((a - left).abs(), a) < ((b - left).abs(), b)
}

// Whether there's a rival, and a left item would take it over a partner at `right`.
pub spec fn beats(gap: Gap, left: Int, rival: Moment?, right: Int) -> Bool {
  rival is some(time) and allows(gap, left, time.micros()) and prefers(left, time.micros(), right)
}

// Whether a left item would take a partner that's at or after its time over one that's before it.
internal fn takes_later(left: Moment, earlier: Moment, later: Moment) -> Bool {
  proved require earlier < left <= later
  claim result == prefers(left.micros(), later.micros(), earlier.micros())

  later - left < left - earlier
}

// Whether a new right item could become a left item's partner, in place of the best so far. One
// with the same time as that could, since their values would decide.
pub spec fn could_win(gap: Gap, left: Int, best: Moment?, right: Int) -> Bool {
  allows(gap, left, right) and not beats(gap, left, best, right)
}

// The last time at which a new right item could change a left item's answer.
internal fn last_chance(gap: Gap, left: Moment, best: Moment?) -> Micros {
  proved require best is not some(time) or right_times(gap, left).has(time.micros())
  claim could_win(gap, left.micros(), best, result)
  claim every right: Int {
    right <= result or not could_win(gap, left.micros(), best, right)
  }

  window = right_times(gap, left)
  partner = best else return window.last
  if partner >= left { return partner.micros() }

  // An item that's just as far on the other side would lose the tie.
  min(window.last, left.micros() + (left - partner).micros() - 1)
}

// The times of the left items that would choose a right item, given the right items just before
// and after it.
internal fn territory(gap: Gap, before: Moment?, right: Moment, after: Moment?) -> Span {
  proved require before is not some(earlier) or earlier < right
  proved require after is not some(later) or right < later
  claim result.first <= result.last
  claim every left: Int {
    result.has(left)
      == (allows(gap, left, right.micros())
        and not beats(gap, left, before, right.micros())
        and not beats(gap, left, after, right.micros()))
  }

  // A neighbor takes the times that are both within its reach and on its side of the midpoint.
  var span = left_times(gap, right)
  if before is some(rival) {
    span.first = max(span.first, min(left_times(gap, rival).last, midpoint(rival, right)) + 1)
  }

  if after is some(rival) {
    span.last = min(span.last, max(left_times(gap, rival).first - 1, midpoint(right, rival)))
  }

  span
}

fn midpoint(a: Moment, b: Moment) -> Micros { (a.micros() + b.micros()).floor_div(2) }
