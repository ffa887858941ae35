// This file is only here for its proofs. Generic code is proved for the types that it's called
// with, so these functions make each call on a join with Text keys.

import ./gapjoin { Gap, Join }

pub type Sample = Join<Text, Text, Int>

pub fn create(gap: Gap, is_nearest: Bool) -> Sample {
  if is_nearest { Join.nearest(gap) } else { Join.all_pairs(gap) }
}

pub fn make_each_call(edit join: Sample, key: Text, time: Moment, left: Text, right: Int) {
  _ = join.add_left(key, time, left)
  _ = join.add_right(key, time, right)
  _ = join.promise_left(time)
  _ = join.promise_right(time)
  _ = join.finish()
}
