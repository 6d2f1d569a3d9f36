# Reviews

## 2027-01-06, at e41e2b1

**No bug found.**

### What was tried
- The built command against a separate model in exact fractions, on 3,000 random runs (178,232
  arrivals). They mixed units, lengths from 1us to years, ties, stalls, slowdowns, outages and goals.
  Every figure, verdict and exit code agreed, and pasting each summary's stretches back gave the same
  summary.
- About 80 odd rates, times, goals and options, such as `1,000`, `-0/m`, `0/d`, `30s1m`, numbers that
  overflow, CR LF and bad UTF-8. Each was read rightly or refused with 2. Lost output exits with 3.
- Size: the highest rate over 100 years (all stalled), 6,000 stretches, 2,000 stalls, a million in
  flight and 10 million arrivals. None took 10s. Memory was the same for 8 million finishes as for one
  million.
- The library, added to a new project: the README's three samples, units in code, an empty curve, the
  largest times, a second finish or stop, a clock that goes back, and values out of range.
- The example on the real clock, at up to 5 million a second and 60,000 in flight, with deadlines and
  requests that panic. The counts matched the time that each run ended, and nothing was left in flight.

### For the owner to decide
These are known or deliberate, but could hurt a user. Each was seen.

1. **A run that's cut short can meet its goal.** In the example, `steady 10 for 2s, steady 10000 for 1h`
   with a deadline of 1s meets `90% within 500ms`, on 10 of its 36 million arrivals. Nothing is counted
   as missed or stopped, so neither the counts nor the verdict show that the load never came.
2. **A miss can turn a broken goal into a met one,** by leaving a place free.
   `'steady 10 for 10s' --max-in-flight 1 --slowdown 0..100ms --goal '95% within 100ms'` is broken, with
   80 of 100 good. Add `--stall 0..100ms`, and it's met with 99, and exits with 0.
3. **Not every existing caller keeps working,** as the ticket on units asked. The pattern
   `Stretch { first, last, length }` no longer compiles. Code that rebuilds a stretch by
   `ramp(s.first, s.last, s.length)` does, but silently drops a unit: given `steady 90/m for 1m`, it
   schedules 5,400 arrivals and not 90.
4. **A large tolerance allows a burst,** though SPEC.md wants none.
   `'steady 1000 for 10s' --stall 2s..5s --tolerance 1s --max-in-flight 5000` starts about 1,000 at once,
   and has 1,050 in flight.
5. **A finish that's reported ahead of its time frees its place at once.** With a limit of 1 on
   `steady 10 for 1s`, `try_start(50ms)`, `finish(1, 900ms)` and `try_start(150ms)` start two requests
   whose times overlap.
6. **A percentile can seem to contradict a goal,** since only the percentile is rounded up.
   `'steady 10 for 1s' --response 1001ms --goal '100% within 1005ms'` shows a median of 1.01s, and the
   goal is met.

### What's called proved
In a scratch copy, `stet prove` still passed with all five of these slips. The tests caught each one.
- Every share counts for a tenth of itself, so 99% is judged as 9.9%. The claims take their 100% from the
  code's own `whole_share`.
- The simulation drops every goal but the first.
- It ignores a stall that begins after the run does.
- It doubles every response time.
- It fails the requests that end in an outage, and not those that start in one.

## 2027-01-06, at 31e2fd6

**No bug found.** This review looked where the one above didn't.

### What was tried
- The command against its own builds from before units (e31a628) and before goals (96b7ae8), on 2,000
  random runs, a quarter of them with a typo in the curve. They accepted the same curves, and printed the
  same summaries, apart from the parts that goals added.
- The built library against a separate model, after each of 120,000 random calls. They mixed tries at the
  tolerance's edge, stops, finishes out of order or repeated, tied waits, failing all that's in flight, and
  stopping a copy of the pacer. Every answer, percentile and verdict agreed.
- 20,000 written times with mixed units and up to 12 decimal places, against exact fractions. Also about
  60 other spellings and misused options, such as `1M`, `PT1M`, `20..80ms` and two goals in one `--goal`.
  Response times were spread evenly, within a run and across 1,000 seeds.
- A day of 4 million arrivals, as 1,440 stretches with widely spread waits (8s, 90 MB), and with 1,440 each
  of stalls, slowdowns and outages (18s). Also 1,000 goals, and 30,000 stalls end to end (2s each).
- The example with real HTTP, against a local server that answered, gave 500s, hung or was down, and with
  senders that used all of the CPU. The server's count matched the starts, except as in point 4.
- The example with Ctrl-C and SIGTERM under `until_signal`, a suspended process, two runs at once, a panic
  in a request's child task, and about 300,000 in flight. Memory stayed level over 2 million requests, and
  over 100,000 that panicked.

### For the owner to decide
None of these breaks a written rule, but each could mislead a user. Each was seen.

1. **A slowdown can speed the site up.** Its responses take 2s by default, even if the usual ones are slower.
   `'steady 10 for 1m' --response 3s --goal '99% within 2.5s'` is broken, with 0 of 600 good. Add
   `--slowdown 0..1m`, and it's met with all 600, and exits with 0.
2. **Trouble that can never happen is accepted without a word.** `'steady 100 for 1m' --goal '99% within 3s'`
   is met with `--outage 30m..33m`, a slip for `30s..33s`, which breaks it. It's also met with
   `--slow-response 5s` and no `--slowdown`.
3. **Ending a run early can fail a healthy site.** With a sender like the example's, the requests that are
   cut short are failures. `steady 100 for 1s`, with responses of 100ms and a deadline of 500ms, has 10
   failures, and breaks `90% within 500ms` with 40 of 50 good. Ctrl-C also adds 10 failures.
4. **A request that never left the generator looks like the site's failure,** since a finish has no other
   way to report it. In the example, with HTTP, `ulimit -n 256`, a limit of 1,000 and responses of 1s,
   `steady 500 for 2s` reports 1,000 started, none missed and 510 failed. The server saw only 490. The
   runtime does warn on standard error.
5. **The command's stall is kinder than a real one,** since it doesn't delay responses.
   `'steady 100 for 4s' --response 100ms --tolerance 20ms --stall 1s..3s` has a median of 100ms. The example,
   suspended for those two seconds, misses the same number, 198, but has a median of 2.08s.
6. **The example skips a pause at the end of a curve.** On `steady 100 for 1s, pause for 5s`, with responses
   of 100ms, it returns after 1.1s. So a run that follows it begins with no rest.
