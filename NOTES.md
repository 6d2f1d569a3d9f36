# Notes

## Open questions
- **When is the limit on requests in flight looked at?** When the caller tries the start, and not at the
  arrival's scheduled time. So if the caller is running late, within its tolerance, and reports a finish
  first, the arrival gets the freed place.
- **Is a late start within the tolerance a catch-up burst?** We take it that it isn't. After a stall, the
  arrivals of the last tolerance's worth of time start together, and all earlier ones are missed. At 1,000 a
  second, a tolerance of 1s lets 1,000 start at once. The alternative is to start only the newest.
- **Which reason does a start get if it's both late and at the limit?** Late, since a free place wouldn't
  have saved it.
- **May a try's time be earlier than a finish that's already reported?** Yes, and it gets the freed place, since
  two tasks can read the clock in one order and report in the other. So going by the times alone, more
  requests than the limit can overlap. The alternative is to refuse that try.
- **What about arrivals that are due when a run is ended early?** Only a try counts arrivals, so those that no
  try has reached stay uncounted. The alternative is a call that stops the run, and a third reason for a miss.

## Rules that must always hold
1. By any moment, the number of starts scheduled is within one request of the area under my curve.
2. Slow responses never move a start time.
3. No request starts before its time, or later than my tolerance.
4. I never have more requests in flight than my limit.
5. Every arrival that has come due is counted exactly once, as started or missed.
6. A missed start has a true reason, and is never sent later in a catch-up burst.

## Other rules
- The rate is 0 before and after the curve. A part of a request carries over from one stretch to the
  next, even across a pause, and the total is the area rounded to the nearest request, with a half going up.
- A start that's late by exactly the tolerance is still on time.
- A caller that can't keep up is given the earliest arrival that's still on time, and not the newest.
- When the limit is reached, everything that's due is missed at once. Nothing queues for a place.
- A finish frees its place when it's reported. Its time may be earlier than the last try's.
- The pacer is done once the last arrival is counted, even if the curve goes on with a pause.
- A written time is rounded down to the microsecond, and a year is 365 days. A rate is never rounded: one
  with too many places is refused.
- In the command, a response that ends just as an arrival is due makes room for it, and the requests
  in flight at the end are all waited for.
- In the command, a start or a miss is listed under the stretch in which it was due.
- In the command, a stall or a slowdown includes its first moment and not its last. A slowdown goes by when
  a request starts, and a stall doesn't delay the responses that are on their way.
- In the command, a range has two dots. One with three, such as `0s...5s`, is refused.
- In the command, a seed gives each arrival the same response time, whichever others are missed.
- In the command, the mean wait is over the requests that were started, rounded down to the microsecond.
- In the example, a request that panics counts as started, and frees its place.
- In the example, a cancel or a deadline ends the run, which returns the counts so far.
