#!/bin/sh
# `Join.nearest` has to refuse right values that hold a float, since the order of arrival could
# decide their ties. The same types with Ints in place of the floats have to be accepted.
set -eu
mkdir -p tmp

# Checks a program whose right values have the type $1, in which Number stands for $2.
check() {
  cat > tmp/floats.stet <<END
import gapjoin { Gap, Join }

pub type Number = $2
pub data Quote { price: Number, id: Int }

Quote is Ordered

fn main() {
  _ = Join<Int, F64, $1>.nearest(Gap.within(5s))
}
END
  stet check tmp/floats.stet > tmp/floats.log 2>&1
}

stop() {
  echo "$1"
  cat tmp/floats.log
  exit 1
}

trap 'rm -f tmp/floats.stet tmp/floats.log' EXIT
for value in Number '(Text, Number)' 'List<Number>' Quote; do
  check "$value" Int || stop "$value was refused with Ints"
  for float in F32 F64; do
    if check "$value" $float; then stop "$value was accepted with $float"; fi
    grep -q 'unmet-trait.*float' tmp/floats.log || stop "$value was refused for another reason"
  done
done
