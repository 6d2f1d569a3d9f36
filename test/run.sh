#!/bin/sh
# Runs the built program, $PROGRAM, mostly on long curves. It runs in an empty folder.
set -eu

expect_line() {
  grep -qE -- "^$1\$" out || { echo "expected '$1', but got: $(cat out)"; exit 1; }
}

# A million arrivals, none of which is answered before the last one starts.
"$PROGRAM" 'ramp 0 to 20000 for 100s' --response 1h --max-in-flight 1000000 > out
expect_line 'total +1,000,000 +1,000,000 +0 +0'
expect_line 'most in flight +1,000,000'
expect_line 'total +0 +1h0m0s +1h0m0s +1h0m0s'

# The longest curve, at the lowest rate.
"$PROGRAM" 'steady 0.000001 for 100y' > out
expect_line 'total +3,154 +3,154 +0 +0'

# The longest curve at the highest rate, all of which is missed in a stall.
"$PROGRAM" 'steady 1000000000 for 99y, ramp 1000000000 to 0 for 1y' --stall 0s..100y > out
expect_line 'total +3,137,832,000,000,000,000 +0 +3,137,832,000,000,000,000 +0'

# The same two extremes per minute and per hour.
"$PROGRAM" 'steady 0.000001/h for 100y' > out
expect_line 'steady 0.000001/h for 876000h0m0s +1 +1 +0 +0'
"$PROGRAM" 'steady 60000000000/m for 99y, ramp 3600000000000/h to 0 for 1y' --stall 0s..100y > out
expect_line 'total +3,137,832,000,000,000,000 +0 +3,137,832,000,000,000,000 +0'

# The most arrivals that a goal can cover. Only the hundred that start after the stall are good.
code=0
"$PROGRAM" 'steady 1000000000 for 100y' --stall 0s..100y --goal '0.0001% within 1s' > out || code=$?
[ "$code" = 1 ] || { echo "expected exit code 1, but got $code"; exit 1; }
expect_line '0.0001% within 1s: broken, 100 of 3,153,600,000,000,000,000 good'

# The run in the README. A seed has to give the same response times in every later build.
"$PROGRAM" 'ramp 0 to 100 for 10s, steady 100 for 1m, pause for 5s' \
  --response 20ms..80ms --max-in-flight 50 --slowdown 30s..40s --stall 5s..6s > out
diff - out <<'END'
stretch                scheduled  started  missed: late  missed: at limit
ramp 0 to 100 for 10s        500      446            54                 0
steady 100 for 1m0s        6,000    5,250             0               750
pause for 5s                   0        0             0                 0
total                      6,500    5,696            54               750

most in flight    50
mean wait         135.461ms
longest wait      2s
last response at  1m10.039793s

stretch                failed     50%         90%         99%
ramp 0 to 100 for 10s       0  53.3ms  unanswered  unanswered
steady 100 for 1m0s         0  55.7ms  unanswered  unanswered
pause for 5s                0       -           -           -
total                       0  55.5ms  unanswered  unanswered
END

# The README's run with goals.
code=0
"$PROGRAM" 'steady 100 for 1m' --outage 30s..33s \
  --goal '95% within 50ms' --goal '99% within 3s' > out || code=$?
[ "$code" = 1 ] || { echo "expected exit code 1, but got $code"; exit 1; }
tail -n 6 out > end
diff - end <<'END'
stretch              failed   50%   90%         99%
steady 100 for 1m0s     300  50ms  50ms  unanswered
total                   300  50ms  50ms  unanswered

95% within 50ms: met, 5,700 of 6,000 good
99% within 3s: broken, 5,700 of 6,000 good
END

# Standard output is closed, so the summary or the help is lost.
for argument in 'steady 1 for 1s' --help; do
  code=0
  "$PROGRAM" "$argument" >&- 2> out || code=$?
  [ "$code" = 3 ] || { echo "$argument: expected exit code 3, but got $code"; exit 1; }
  expect_line 'pacer: output was lost: .*'
done
