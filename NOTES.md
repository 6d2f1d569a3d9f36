# Notes

## Open questions
None.

## Rules that must always hold
1. By any moment, the number of starts scheduled is within one request of the area under my curve.
2. Slow responses never move a start time.
3. No request starts before its time, or later than my tolerance.
4. I never have more requests in flight than my limit.
5. However my run ends, each arrival that was due by then is counted exactly once, as started or as missed
   with a true reason.
6. A missed start is never sent later in a catch-up burst.
7. Once I've stopped a run, nothing starts and no count of starts or misses changes.
8. A miss or a failure never gives me a better percentile or verdict than a successful response would have.
9. Once a goal is met or broken, its verdict never changes. When the run is over and nothing is in flight,
   none is undecided.
10. Every curve that was accepted before rates had units gives the same schedule, and the same summary in
    every run that rule 14 doesn't refuse.
11. I can paste a stretch from the summary into a curve, and it means the same stretch.
12. The example's report says that it ended early exactly when some of my curve's arrivals never came due.
13. With the example's own sender, ending a run early never turns a success into a failure.
14. The command never runs with trouble that begins after my curve, an unused `--slow-response`, or a
    slowdown whose range is quicker than usual.

## Other rules
- The rate is 0 before and after the curve. A part of a request carries over from one stretch to the
  next, even across a pause, and the total is the area rounded to the nearest request, with a half going up.
- A start that's late by exactly the tolerance is still on time.
- After a stall, the starts that are still within the tolerance may go together. That isn't a catch-up burst.
- A caller that can't keep up is given the earliest arrival that's still on time, and not the newest.
- The limit is judged when the start is tried, and not at the arrival's scheduled time.
- An arrival that's both late and at the limit is late.
- When the limit is reached, everything that's due is missed at once. Nothing queues for a place.
- A finish frees its place when it's reported. Its time may be earlier than the last try's or stop's.
- A try may be earlier than a finish that's already reported, and gets the freed place. A stop may be
  earlier than one too.
- The pacer is done once the last arrival is counted, even if the curve goes on with a pause.
- A written time is rounded down to the microsecond, and a year is 365 days. A rate is never rounded: one
  with too many places is refused.
- A rate may end in `/s`, `/m` or `/h`, with no space, and is per second with none. Any other ending is
  refused, even on a 0. A rate is at most a billion a second in any unit, and converting it rounds nothing.
- The two ends of a ramp have the same unit, even if they're equal rates, unless one is 0. A 0 goes with any
  unit, and a rate with no ending goes with `/s`.
- The summary shows a rate in the unit that it was written in. It leaves off `/s`, and shows 0 with no unit.
- In code, a stretch has one unit for both of its ends, which is per second unless it's given. `steady` and
  `ramp` give a plain pause if the rate is 0 throughout, whatever the unit.
- A finish is a success unless it says that the request failed. A failure frees its place, and counts as started.
- A finish after a stop still counts toward the failures, the percentiles and the goals.
- An arrival is unanswered if it was missed, failed or is in flight. It belongs to the stretch in which it was
  due, which is the earlier one if it's due just where two meet.
- A share is a percentage above 0 and at most 100. It's never rounded: one with over four places is refused.
- A percentile ranks all the arrivals counted so far, with the unanswered last, and takes the one at its share,
  rounded up to a whole rank. Its wait is rounded up to three significant digits, though never past the largest
  Duration, which is about 36,000 years.
- An arrival is good for a goal if it succeeded, and its exact wait was at most the goal's time, which may be 0.
- A goal covers all of the curve's arrivals, or those due by a stop. It's met once the good ones make up its
  share, and broken once they couldn't. One that's in flight might be good, however old it is.
- A run with no arrivals breaks every goal. Goals never stop a run, or change what starts or is missed.
- Rule 8 compares runs in which the other arrivals fare the same. A miss or a quick failure can still leave a
  place free for a later arrival.
- Memory levels off however many requests finish.
- In the command, a response that ends just as an arrival is due makes room for it, and the requests
  in flight at the end are all waited for.
- In the command, a start or a miss is listed under the stretch in which it was due.
- In the command, a stall, a slowdown or an outage includes its first moment and not its last. A slowdown or
  an outage goes by when a request starts, and a stall doesn't delay the responses that are on their way.
- In the command, trouble that begins after the curve is refused even if a stall would delay a start into it.
- In the command, an outage changes no response time.
- In the command, a range has two dots. One with three, such as `0s...5s`, is refused.
- In the command, a seed gives each arrival the same response time, whichever others are missed.
- In the command, the mean and longest waits are over the requests that were started, including those that
  failed. The mean is rounded down to the microsecond.
- The command exits with 1 if any goal is broken, unless its output was lost, which is still 3.
- The command prints a goal in a standard form, so `99.90% within 90s` appears as `99.9% within 1m30s`.
- In the example, a request that panics counts as started and failed, and frees its place.
- In the example, the sender's 5s apply whether or not the run ends early. A response that takes exactly 5s
  is a failure.
- In the example, a cancel or a deadline stops the pacer at the moment when it's noticed, which may be after
  a freeze. The run then waits for the requests in flight, which adds no misses.
- In the example, a request that cancels just its own pool may not be noticed until the others have ended.
