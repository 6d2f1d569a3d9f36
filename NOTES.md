# Notes

## Open questions
None.

## Rules that must always hold
1. By any moment, the number of starts scheduled is within one request of the area under my curve.
2. Slow responses never move a start time.
3. No request starts before its time, or later than my tolerance.
4. I never have more requests in flight than my limit.
5. However my run ends, each arrival that was due by then is counted exactly once, as started or as missed
   with a true reason.
6. A missed start is never sent later in a catch-up burst.
7. Once I've stopped a run, nothing starts and no count changes.

## Other rules
- The rate is 0 before and after the curve. A part of a request carries over from one stretch to the
  next, even across a pause, and the total is the area rounded to the nearest request, with a half going up.
- A start that's late by exactly the tolerance is still on time.
- After a stall, the starts that are still within the tolerance may go together. That isn't a catch-up burst.
- A caller that can't keep up is given the earliest arrival that's still on time, and not the newest.
- The limit is judged when the start is tried, and not at the arrival's scheduled time.
- An arrival that's both late and at the limit is late.
- When the limit is reached, everything that's due is missed at once. Nothing queues for a place.
- A finish frees its place when it's reported. Its time may be earlier than the last try's or stop's.
- A try may be earlier than a finish that's already reported, and gets the freed place. A stop may be
  earlier than one too.
- The pacer is done once the last arrival is counted, even if the curve goes on with a pause.
- A written time is rounded down to the microsecond, and a year is 365 days. A rate is never rounded: one
  with too many places is refused.
- In the command, a response that ends just as an arrival is due makes room for it, and the requests
  in flight at the end are all waited for.
- In the command, a start or a miss is listed under the stretch in which it was due.
- In the command, a stall or a slowdown includes its first moment and not its last. A slowdown goes by when
  a request starts, and a stall doesn't delay the responses that are on their way.
- In the command, a range has two dots. One with three, such as `0s...5s`, is refused.
- In the command, a seed gives each arrival the same response time, whichever others are missed.
- In the command, the mean wait is over the requests that were started, rounded down to the microsecond.
- In the example, a request that panics counts as started, and frees its place.
- In the example, a cancel or a deadline stops the pacer at the moment when it's noticed, which may be after
  a freeze. The run then waits for the requests in flight, which adds no misses.
- In the example, a request that cancels just its own pool may not be noticed until the others have ended.
