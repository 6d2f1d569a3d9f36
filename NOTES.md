# Notes

## Open questions
- **When is the limit on requests in flight looked at?** When the caller tries the start, and not at the
  arrival's scheduled time. So if the caller is running late, within its tolerance, and reports a finish
  first, the arrival gets the freed place.
- **Is a late start within the tolerance a catch-up burst?** We take it that it isn't. After a stall, the
  arrivals of the last tolerance's worth of time start together, and all earlier ones are missed.
- **Which reason does a start get if it's both late and at the limit?** Late, since a free place wouldn't
  have saved it.

## Rules that must always hold
1. By any moment, the number of starts scheduled is within one request of the area under my curve.
2. Slow responses never move a start time.
3. No request starts before its time, or later than my tolerance.
4. I never have more requests in flight than my limit.
5. Every arrival that has come due is counted exactly once, as started or missed.
6. A missed start has a true reason, and is never sent later in a catch-up burst.
