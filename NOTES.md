# Notes

## Open questions
None.

## Rules that must always hold
1. By any moment, the number of starts scheduled is within one request of the area under my curve.
2. Slow responses never move a start time.
3. No request starts before its time, or later than my tolerance, so a missed start is never sent in a
   catch-up burst. Starts that are still within the tolerance may go together.
4. I never have more requests in flight than my limit.
5. However my run ends, each arrival that was due by then is counted exactly once, as started or as missed
   with a true reason. One that's missed is never started later.
6. Once I've stopped a run, nothing starts and no count of starts or misses changes.
7. A miss or a failure never gives me a better percentile or verdict than a successful response would have,
   if the other arrivals fare the same.
8. Once a goal is met or broken, its verdict never changes. When the run is over and nothing is in flight,
   none is undecided.
9. I can paste a stretch from the summary into a curve, and it means the same stretch.
10. The example's report says that it ended early exactly when some of my curve's arrivals never came due.
11. With the example's own sender, ending a run early never turns a success into a failure.
12. The command never runs with trouble that begins after my curve, an unused `--slow-response`, or a
    slowdown whose range is quicker than usual.

## Other rules
These are the ones that neither SPEC.md nor README.md gives.

### The library
- A written time is rounded down to the microsecond, and a year is 365 days. A rate or a share is never
  rounded: one with too many places is refused.
- A rate with an unknown ending is refused, even if it's 0.
- `steady` and `ramp` give a plain pause if the rate is 0 throughout, whatever the unit.
- A part of a request carries over from one stretch to the next, even across a pause.
- An arrival belongs to the stretch in which it was due, here and in the command's tables. That's the earlier
  one if it's due just where two meet.
- A caller that can't keep up is given the earliest arrival that's still on time, and not the newest. One
  that's late by exactly the tolerance is on time.
- A try that finds the limit reached misses everything that's due. Nothing queues for a place.
- A finish may be earlier than the last try or stop, and a stop may be earlier than a finish that's already
  reported.

### The command
- A range has two dots. One with three, such as `0s...5s`, is refused.
- A stall, a slowdown or an outage includes its first moment and not its last.
- Trouble that begins after the curve is refused even if a stall would delay a start into it.
- A response that ends just as an arrival is due makes room for it.
- A seed gives each arrival the same response time, whichever others are missed.
- The mean wait is rounded down to the microsecond.
- A goal is printed in a standard form, so `99.90% within 90s` appears as `99.9% within 1m30s`.
- If the output was lost, the exit code is 3 even if a goal is broken.

### The example
- A request that panics still counts as started, and frees its place.
- The sender's 5s apply whether or not the run ends early. A response that takes exactly 5s is a failure.
- A cancel or a deadline stops the pacer at the moment when it's noticed, which may be after a freeze.
  Waiting for the requests in flight then adds no misses. But a request that cancels just its own pool may
  not be noticed until the others have ended.
