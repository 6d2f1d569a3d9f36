// A rate curve, and the schedule of arrivals that it gives.
//
// Times are measured from the start of the run. Arrivals are numbered from 1, and arrival n is due
// at the first microsecond at which the area under the curve reaches n - 1/2.

pub module

must not panic

part curve_lemmas

import ./stretch { Stretch, area_per_request, max_area_per_micro, max_length }

pub const max_arrivals: Int = max_length.seconds() * stretch.max_rate

pub type TooLong {}

// How long the curve has lasted at some point, and the area under it up to there.
data Mark { micros: Int, area: i128 }
  where 0 <= micros <= max_length.micros(), 0 <= area <= i128(micros) * max_area_per_micro

// There's a mark where each stretch begins, and one more at the end.
pub type Curve { pub readonly stretches: List<Stretch>, marks: List<Mark> }
  claim @marks.size == @stretches.size + 1
  claim every i, mark in @marks {
    mark.micros == micros_of(@stretches[..i]) and mark.area == area_of(@stretches[..i])
  }
  claim micros_of(@stretches) <= max_length.micros()

pub spec fn micros_of(stretches: [Stretch]) -> Int { stretches.sum(each => each.length.micros()) }

pub spec fn area_of(stretches: [Stretch]) -> Int {
  stretches.sum(each => (each.hourly(each.first) + each.hourly(each.last)) * each.length.micros())
}

// Joins the stretches end to end. Fails if together they last longer than `max_length`.
pub fn Curve.of(stretches: [Stretch]) -> Curve fails TooLong {
  claim fails == (micros_of(stretches) > max_length.micros())
  claim if succeeds { result.stretches == stretches }

  var end = Mark { micros: 0, area: 0 }
  var marks: List<Mark> = [end]
  for done, each in stretches {
    invariant marks.size == done + 1 and marks[done] == end and end.micros <= max_length.micros()

    micros = each.length.micros()
    if end.micros + micros > max_length.micros() { fail TooLong {} }
    end = Mark { micros: end.micros + micros, area: end.area + each.area_until(micros) }
    marks.push(end)
  }

  Curve { stretches, marks }
}

pub fn Curve.length(self) -> Duration {
  claim result.micros() == micros_of(@stretches)

  @marks[@stretches.size].micros * 1us
}

// A part of a curve is the stretch at a position in `stretches`, or with none, all of the curve.
// Public functions label one as `position` or `stretch`, and callers may write those labels.
pub type Part = Int?

pub fn Curve.has_part(self, position: Part) -> Bool {
  if position is some(index) { 0 <= index < @stretches.size } else { true }
}

// Where two stretches meet, a due time is in the earlier one.
pub spec fn Curve.is_in_part(self, due: Duration, position: Part) -> Bool {
  index = position else return true
  0 <= index < @stretches.size
    and micros_of(@stretches[..index]) < due.micros() <= micros_of(@stretches[..index + 1])
}

// The position of the stretch that a due time is in.
internal fn Curve.stretch_at(self, due: Duration) -> Int {
  require 0s < due <= @length()
  claim 0 <= result < @stretches.size
  claim every index in 0..@stretches.size { (index == result) == @is_in_part(due, index) }

  prove every i in 0..@marks.size {
    every j in i..@marks.size { @marks[i].micros <= @marks[j].micros }
  }

  @marks.partition_point(mark => mark.micros < due.micros()) - 1
}

// The area under the curve up to a time, rounded down. The rate is 0 before and after the curve.
fn Curve.area_until(self, micros: Int) -> i128 {
  claim 0 <= result <= max_length.micros() * max_area_per_micro
  claim never panics

  passed = @marks.partition_point(mark => mark.micros <= micros)
  if passed == 0 { return 0 }
  mark = @marks[passed - 1]
  if passed == @marks.size { return mark.area }
  proof next_mark(self, passed - 1)
  mark.area + @stretches[passed - 1].area_until(micros - mark.micros)
}

// How many arrivals are scheduled at or before `time`.
pub fn Curve.arrivals_by(self, time: Duration) -> Int {
  claim 0 <= result <= max_arrivals
  claim never panics

  Int((@area_until(time.micros()) + area_per_request / 2) / area_per_request)
}

// How many arrivals the whole curve has.
pub fn Curve.arrivals(self) -> Int {
  // It's the area rounded to the nearest request, with a half going up.
  spec request = 2 * 1_000_000 * 3_600_000_000

  claim -request < 2 * (result * request - area_of(@stretches)) <= request

  @arrivals_by(@length())
}

// How many of the first `count` arrivals are due in a part of the curve.
internal fn Curve.arrivals_among(self, count: Int, part: Part) -> Int {
  require count >= 0, @has_part(part)
  claim result >= 0
  claim result
    == if part is some(index) {
      min(count, @arrivals_by(micros_of(@stretches[..index + 1]) * 1us))
        - min(count, @arrivals_by(micros_of(@stretches[..index]) * 1us))
    } else {
      count
    }

  index = part else return count
  proof arrivals_never_fall(self, @marks[index].micros * 1us, @marks[index + 1].micros * 1us)
  earlier = @arrivals_by(@marks[index].micros * 1us)
  last = @arrivals_by(@marks[index + 1].micros * 1us)
  min(count, last) - min(count, earlier)
}

// When an arrival is due, or none if the curve has no arrival with that number.
pub fn Curve.due_time(self, number: Int) -> Duration? {
  claim never panics
  claim terminates
  claim (result is not none) == (1 <= number <= @arrivals())
  claim if result is some(due) {
    0s < due <= @length() and @arrivals_by(due - 1us) < number <= @arrivals_by(due)
  }

  if number < 1 or number > @arrivals() { return none }

  // The search compares areas, since dividing each into requests would be slow.
  needed = i128(number) * area_per_request - area_per_request / 2
  var before = 0s, by = @length()
  while by - before > 1us {
    invariant 0s <= before < by <= @length() and @arrivals_by(before) < number <= @arrivals_by(by)
    decreases (by - before).micros()

    middle = before + (by - before) / 2
    if @area_until(middle.micros()) < needed { before = middle } else { by = middle }
  }

  by
}

// At any time in any stretch, the number of arrivals is the exact area rounded to the nearest
// request, with a half going up. That leaves just one schedule, whatever units the rates are in.
// Both sides are multiplied by the stretch's length, so that nothing is rounded.
pub proof fn arrivals_track_the_area(curve: Curve, index: Int, time: Duration) {
  require 0 <= index < curve.stretches.size
  require micros_of(curve.stretches[..index])
    <= time.micros()
    <= micros_of(curve.stretches[..index + 1])

  spec earlier = curve.stretches[..index]
  spec current = curve.stretches[index]
  spec area = area_of(earlier) * current.length.micros()
    + current.scaled_area(time.micros() - micros_of(earlier))

  // One request is a rate of a million millionths for an hour of microseconds, doubled.
  spec request = 2 * 1_000_000 * 3_600_000_000 * current.length.micros()

  claim -request < 2 * (curve.arrivals_by(time) * request - area) <= request

  area_within(curve, index, time.micros())
  rounding_is_close(
    curve.arrivals_by(time),
    curve.area_until(time.micros()),
    area,
    current.length.micros(),
  )
}

pub proof fn nothing_arrives_outside_the_curve(curve: Curve, time: Duration) {
  claim if time <= 0s { curve.arrivals_by(time) == 0 }
  claim if time >= curve.length() { curve.arrivals_by(time) == curve.arrivals() }
}

pub proof fn arrivals_never_fall(curve: Curve, earlier: Duration, later: Duration) {
  require earlier <= later
  claim curve.arrivals_by(earlier) <= curve.arrivals_by(later)

  area_never_falls(curve, earlier.micros(), later.micros())
}

// An arrival is among those scheduled by some time exactly when it's due by then.
pub proof fn due_times_match_arrivals(curve: Curve, number: Int, time: Duration) {
  require number >= 1
  claim curve.arrivals_by(time) <= curve.arrivals()
  claim (number <= curve.arrivals_by(time)) == (curve.due_time(number) is some(due) and due <= time)

  if time <= curve.length() { arrivals_never_fall(curve, time, curve.length()) }
  if curve.due_time(number) is some(due) {
    if due <= time {
      arrivals_never_fall(curve, due, time)
    } else {
      arrivals_never_fall(curve, time, due - 1us)
    }
  }
}
