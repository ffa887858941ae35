#!/bin/sh
# `Join.nearest` has to refuse right values that hold a float, and `Join.one_to_one` such values on
# either side, since the order of arrival could decide their ties. The same types with Ints in place
# of the floats have to be accepted.
set -eu
mkdir -p tmp

# Checks a program that makes a join by $1, in which Number stands for $2.
check() {
  cat > tmp/floats.stet <<END
import gapjoin { Gap, Join }

pub type Number = $2
pub data Quote { price: Number, id: Int }

Quote is Ordered

fn main() {
  _ = $1(Gap.within(5s))
}
END
  stet check tmp/floats.stet > tmp/floats.log 2>&1
}

stop() {
  echo "$1"
  cat tmp/floats.log
  exit 1
}

trap 'rm -f tmp/floats.stet tmp/floats.log' EXIT
for value in Number '(Text, Number)' 'List<Number>' Quote; do
  for join in "Join<Int, F64, $value>.nearest" \
    "Join<Int, Int, $value>.one_to_one" "Join<Int, $value, Int>.one_to_one"; do
    check "$join" Int || stop "$join was refused with Ints"
    for float in F32 F64; do
      if check "$join" $float; then stop "$join was accepted with $float"; fi
      grep -q 'unmet-trait.*float' tmp/floats.log || stop "$join was refused for another reason"
    done
  done
done
