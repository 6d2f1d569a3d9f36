#!/bin/sh
# Runs the built program, $PROGRAM, on long curves. It runs in an empty folder.
set -eu

expect_line() {
  grep -qE -- "^$1\$" out || { echo "expected '$1', but got: $(cat out)"; exit 1; }
}

# A million arrivals, none of which is answered before the last one starts.
"$PROGRAM" 'ramp 0 to 20000 for 100s' --response 1h --max-in-flight 1000000 > out
expect_line 'total +1,000,000 +1,000,000 +0 +0'
expect_line 'most in flight +1,000,000'

# The longest curve, at the lowest rate.
"$PROGRAM" 'steady 0.000001 for 100y' > out
expect_line 'total +3,154 +3,154 +0 +0'

# The longest curve at the highest rate, all of which is missed in a stall.
"$PROGRAM" 'steady 1000000000 for 99y, ramp 1000000000 to 0 for 1y' --stall 0s..100y > out
expect_line 'total +3,137,832,000,000,000,000 +0 +3,137,832,000,000,000,000 +0'
