# Reviews

## 2027-01-06, at e41e2b1

**No bug found.**

### What was tried
- The built command against a separate model in exact fractions, on 3,000 random runs (178,232
  arrivals). They mixed units, lengths from 1us to years, ties, stalls, slowdowns, outages and goals.
  Every figure, verdict and exit code agreed, and pasting each summary's stretches back gave the same
  summary.
- About 80 odd rates, times, goals and options, such as `1,000`, `-0/m`, `0/d`, `30s1m`, numbers that
  overflow, CR LF and bad UTF-8. Each was read rightly or refused with 2. Lost output exits with 3.
- Size: the highest rate over 100 years (all stalled), 6,000 stretches, 2,000 stalls, a million in
  flight and 10 million arrivals. None took 10s. Memory was the same for 8 million finishes as for one
  million.
- The library, added to a new project: the README's three samples, units in code, an empty curve, the
  largest times, a second finish or stop, a clock that goes back, and values out of range.
- The example on the real clock, at up to 5 million a second and 60,000 in flight, with deadlines and
  requests that panic. The counts matched the time that each run ended, and nothing was left in flight.

### For the owner to decide
These are known or deliberate, but could hurt a user. Each was seen.

1. **A run that's cut short can meet its goal.** In the example, `steady 10 for 2s, steady 10000 for 1h`
   with a deadline of 1s meets `90% within 500ms`, on 10 of its 36 million arrivals. Nothing is counted
   as missed or stopped, so neither the counts nor the verdict show that the load never came.
2. **A miss can turn a broken goal into a met one,** by leaving a place free.
   `'steady 10 for 10s' --max-in-flight 1 --slowdown 0..100ms --goal '95% within 100ms'` is broken, with
   80 of 100 good. Add `--stall 0..100ms`, and it's met with 99, and exits with 0.
3. **Not every existing caller keeps working,** as the ticket on units asked. The pattern
   `Stretch { first, last, length }` no longer compiles. Code that rebuilds a stretch by
   `ramp(s.first, s.last, s.length)` does, but silently drops a unit: given `steady 90/m for 1m`, it
   schedules 5,400 arrivals and not 90.
4. **A large tolerance allows a burst,** though SPEC.md wants none.
   `'steady 1000 for 10s' --stall 2s..5s --tolerance 1s --max-in-flight 5000` starts about 1,000 at once,
   and has 1,050 in flight.
5. **A finish that's reported ahead of its time frees its place at once.** With a limit of 1 on
   `steady 10 for 1s`, `try_start(50ms)`, `finish(1, 900ms)` and `try_start(150ms)` start two requests
   whose times overlap.
6. **A percentile can seem to contradict a goal,** since only the percentile is rounded up.
   `'steady 10 for 1s' --response 1001ms --goal '100% within 1005ms'` shows a median of 1.01s, and the
   goal is met.

### What's called proved
In a scratch copy, `stet prove` still passed with all five of these slips. The tests caught each one.
- Every share counts for a tenth of itself, so 99% is judged as 9.9%. The claims take their 100% from the
  code's own `whole_share`.
- The simulation drops every goal but the first.
- It ignores a stall that begins after the run does.
- It doubles every response time.
- It fails the requests that end in an outage, and not those that start in one.
