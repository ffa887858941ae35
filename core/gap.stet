// How far apart two partners may be, and the times at which an item's partners can lie.

// A time in microseconds since 1970. A Moment's arithmetic is clamped at the ends of its range,
// which would pair the wrong items there, so the join calculates with these. The range has room for
// any Moment plus any Duration.
pub type Micros = Int where -(1 << 61) <= it <= 1 << 61

// The times from `first` to `last`, including both.
pub data Span { first: Micros, last: Micros }

pub fn Span.has(self, time: Int) -> Bool { @first <= time <= @last }

pub const all_time = Span { first: -(1 << 61), last: 1 << 61 }

// The part of the span that's before a time.
pub fn Span.before(self, time: Moment) -> Span {
  Span { first: @first, last: min(@last, time.micros() - 1) }
}

// The part of the span that's at or after a time.
pub fn Span.starting(self, time: Moment) -> Span {
  Span { first: max(@first, time.micros()), last: @last }
}

// The part of the span that's after a time.
pub fn Span.after(self, time: Moment) -> Span {
  Span { first: max(@first, time.micros() + 1), last: @last }
}

// The least and the most that a right item's time minus its left partner's may be.
pub data Gap { least: Duration, most: Duration } where least <= most

// The right item may be up to `limit` before or after the left one.
pub fn Gap.within(limit: Duration) -> Gap {
  require limit >= 0s
  claim every left: Int {
    every right: Int {
      allows(result, left, right) == ((right - left).abs() <= limit.micros())
    }
  }

  Gap { least: -limit, most: limit }
}

// The right item may be up to `limit` after the left one, as a reply is after its request.
pub fn Gap.right_after(limit: Duration) -> Gap {
  require limit >= 0s
  claim every left: Int {
    every right: Int {
      allows(result, left, right) == (left <= right <= left + limit.micros())
    }
  }

  Gap { least: 0s, most: limit }
}

// The right item may be up to `limit` before the left one, as a quote is before a trade.
pub fn Gap.right_before(limit: Duration) -> Gap {
  require limit >= 0s
  claim every left: Int {
    every right: Int {
      allows(result, left, right) == (right <= left <= right + limit.micros())
    }
  }

  Gap { least: -limit, most: 0s }
}

// Whether items at these two times may be partners. The claims are stated in terms of this.
pub spec fn allows(gap: Gap, left: Int, right: Int) -> Bool {
  gap.least.micros() <= right - left <= gap.most.micros()
}

// The times at which a left item's partners can lie.
pub fn right_times(gap: Gap, left: Moment) -> Span {
  claim result.first <= result.last
  claim every right: Int { result.has(right) == allows(gap, left.micros(), right) }

  Span { first: left.micros() + gap.least.micros(), last: left.micros() + gap.most.micros() }
}

// The times at which a right item's partners can lie.
pub fn left_times(gap: Gap, right: Moment) -> Span {
  claim result.first <= result.last
  claim every left: Int { result.has(left) == allows(gap, left, right.micros()) }

  Span { first: right.micros() - gap.most.micros(), last: right.micros() - gap.least.micros() }
}
