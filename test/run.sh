#!/bin/sh
# Runs the built program, $PROGRAM, on long curves. It runs in an empty folder.
set -eu

expect_line() {
  grep -qE -- "^$1\$" out || { echo "expected '$1', but got: $(cat out)"; exit 1; }
}

# A million arrivals, none of which is answered before the last one starts.
"$PROGRAM" 'ramp 0 to 20000 for 100s' --response 1h --max-in-flight 1000000 > out
expect_line 'started +1,000,000'
expect_line 'most in flight +1,000,000'

# The longest curve, at the lowest rate.
"$PROGRAM" 'steady 0.000001 for 100y' > out
expect_line 'started +3,154'
