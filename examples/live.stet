// A load test on the real clock, with a task for each request.
// Put your own request in `pretend_to_send`, and your curve, limits and goal in `main`.
import tasks
import ../src/pacing/notation
import ../src/pacing/pacing { Limits, Outcome, Pacer, Request }
import ../src/pacing/ranking { Share }

// The tasks share one pacer through this port.
shared port Pace = Run { try_start, finish, stop, is_stopped, snapshot }

type Run { pacer: Pacer }

const run_stopped = tasks.Notify.new()

fn Run.try_start(edit self, now: Duration) -> pacing.Decision {
  @pacer.try_start(now) catch misuse { panic("{misuse}") }
}

fn Run.finish(edit self, number: Int, now: Duration, outcome: Outcome) {
  @pacer.finish(number, now, outcome) catch misuse { panic("{misuse}") }
}

fn Run.stop(edit self, now: Duration) {
  _ = @pacer.stop(now) catch misuse { panic("{misuse}") }
  run_stopped.wake_all()
}

fn Run.is_stopped(self) -> Bool { @pacer.is_stopped }
fn Run.snapshot(self) -> Pacer { @pacer }

// A request's place, which is freed however its task ends. The pool carries on after a panic, so
// otherwise that request would count toward the limit for the rest of the run. It's then a failure.
unique type Place { number: Int, began: MonotonicTime }
  cleanup report_finish(number, began, :failure)

fn Place.finish(take self, outcome: Outcome) {
  report_finish(@number, @began, outcome)
  @cancel_cleanup()
}

fn report_finish(number: Int, began: MonotonicTime, outcome: Outcome) {
  Pace.finish(number, Clock.monotonic() - began, outcome)
}

// Whichever task first notices that the run is over calls this. Later calls change no count.
fn stop_run(began: MonotonicTime) { Pace.stop(Clock.monotonic() - began) }

// How long to sleep before the next try. The system may add a small part of a sleep's length, so it
// wakes a little early. A sleep that's as long as `forever` would never end.
fn nap_within(time_left: Duration) -> Duration { min(time_left - time_left / 100, forever / 2) }

fn next_request(began: MonotonicTime) -> tasks.Next<Request> {
  // It only waits by Timer, since the waits in `tasks` may be put off to share a wakeup.
  claim never uses tasks except [tasks.is_canceled, tasks.Notify.wake_all]

  // A sleep can say :woke though the deadline has passed too, so that's checked before each try.
  while not tasks.is_canceled() {
    now = Clock.monotonic() - began
    match Pace.try_start(now).action {
      :start(request) => return :ok(request)
      :wait(until) => if Timer.sleep(nap_within(until - now)) is not :woke { break }
      :done => break
    }
  }

  stop_run(began)
  :done
}

fn send_requests(began: MonotonicTime, send: concurrent fn(Request) -> Outcome) {
  // The pool has no limit of its own, which would make arrivals wait for responses.
  tasks.workers(max_tasks: tasks.unlimited, next: () => next_request(began), work: request => {
    place = Place { number: request.number, began }
    outcome = send(request)
    place.finish(outcome)
  })

  stop_run(began)  // A request may have canceled the pool alone, which no other task would notice.
}

// A pool that's canceled doesn't ask for another request, and only returns once those in flight
// have ended. A stop that waited for that would miss arrivals that came due after the run.
fn stop_when_canceled(began: MonotonicTime) {
  if not run_stopped.wait_until(() => Pace.is_stopped()) { stop_run(began) }
}

// A cancel or a deadline ends the run early. It still waits for the requests that are in flight.
// `send` says whether its request succeeded. The pacer that's returned has the results.
pub fn load_test(take pacer: Pacer, send: concurrent fn(Request) -> Outcome) -> Pacer {
  began = Clock.monotonic()
  with Pace = Run { pacer } {
    _ = tasks.all(() => send_requests(began, send), () => stop_when_canceled(began))
    Pace.snapshot()
  }
}

const request_timeout = 5s

// Put your own request in place of the sleep. Keep it inside `uncanceled`, or ending the run early
// would cut it short, and blame the site. The timeout keeps a hung site from holding up the run.
fn pretend_to_send(response_time: Duration = 300ms) -> Outcome {
  tasks.uncanceled(request_timeout, () => {
    if tasks.sleep(response_time) is :woke { :success } else { :failure }
  })
}

fn describe(pacer: Pacer) -> Text {
  counts = pacer.counts
  scheduled = pacer.curve.arrivals()
  var text = ""

  // `is_stopped` can't tell, since a run that reaches its end stops its pacer too.
  if counts.total() < scheduled {
    came_due = "{counts.total().with_commas()} of {scheduled.with_commas()}"
    text.add("ended early: {came_due} arrivals came due\n")
  }

  missed = "{counts.late} late, {counts.at_limit} at the limit, {counts.stopped} stopped"
  text.add("{counts.started} started, {missed}\n{pacer.failures()} failed")
  for percent in [50, 90, 99] {
    if pacer.percentile(Share(percent)) is some(found) { text.add("\n{percent}%: {found}") }
  }

  for score in pacer.scores() {
    text.add("\n{notation.format_goal(score.goal)}: {score.verdict.name}")
  }

  text
}

fn main() {
  curve = notation.parse("ramp 0 to 100 for 1s, steady 100 for 1s")
  limits = Limits { tolerance: 20ms, max_in_flight: 25 }
  goal = notation.parse_goal("80% within 500ms")
  pacer = load_test(Pacer.new(curve, limits, [goal]), _ => pretend_to_send())
  Console.print(describe(pacer))
}
