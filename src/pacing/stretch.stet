// One piece of a rate curve, and the area under it.
//
// Areas are exact integers, so that no rounding error builds up over a long run.

pub module

must not panic

// These two limits keep the number of arrivals on any curve within an Int.
pub const max_rate = 1_000_000_000
pub const max_length = 876_000h  // This is 100 years.

pub type Millionths = Decimal(6)

// What a rate is counted per. `in_an_hour` follows from `seconds`, and is a column only because
// callers read it as one.
pub table Unit | seconds: Int | in_an_hour: Int {
  second       | 1            | times_in_an_hour(:second)
  minute       | 60           | times_in_an_hour(:minute)
  hour         | 3600         | times_in_an_hour(:hour)
}

fn times_in_an_hour(unit: Unit) -> Int { Unit.hour.seconds / unit.seconds }

// Requests per some unit. It's what a stretch holds, so choose it if the unit can vary. The top of
// its range is only allowed per hour, so check a rate with `Unit.allows` before you use it.
pub type UnitRate = Millionths where 0 <= it <= Millionths(max_rate * Unit.hour.seconds)

// Requests per second. It's for a caller whose rates are all per second, since `steady` and `ramp`
// accept any of these with no further check. The library itself doesn't need it.
pub type Rate = Millionths where 0 <= it <= Millionths(max_rate)

pub type Length = Duration where 0s < it <= max_length

// Whether a rate in this unit is at most `max_rate` a second.
pub fn Unit.allows(self, rate: UnitRate) -> Bool { rate.units <= max_rate * 1_000_000 * @seconds }

// The rate moves in a straight line from `first` to `last`, which are both in requests per `unit`.
pub data Stretch { first: UnitRate, last: UnitRate, length: Length, unit: Unit = :second }
  where unit.allows(first), unit.allows(last)

pub fn steady(rate: UnitRate, length: Length, unit: Unit = :second) -> Stretch {
  require unit.allows(rate)

  ramp(rate, rate, length, unit)
}

pub fn ramp(first: UnitRate, last: UnitRate, length: Length, unit: Unit = :second) -> Stretch {
  require unit.allows(first), unit.allows(last)

  // A rate of 0 is the same in every unit, so all pauses of one length are equal.
  if first == 0 and last == 0 { pause(length) } else { Stretch { first, last, length, unit } }
}

pub fn pause(length: Length) -> Stretch { Stretch { first: 0, last: 0, length } }

// An area is a rate in millionths of a request an hour times a time in microseconds, doubled so
// that a ramp's is whole.
internal const area_per_request = 2 * 1_000_000 * 3_600_000_000
internal const max_area_per_micro = 2 * max_rate * Unit.hour.seconds * 1_000_000

// One of the stretch's rates, in millionths of a request an hour.
pub spec fn Stretch.hourly(self, rate: UnitRate) -> Int {
  match @unit {
    :second => rate.units * 60 * 60
    :minute => rate.units * 60
    :hour => rate.units
  }
}

// The area of the first `micros` of the stretch, times the stretch's length in microseconds. It's a
// trapezoid, whose doubled area is its width times the sum of the rates at its two sides.
pub spec fn Stretch.scaled_area(self, micros: Int) -> Int {
  length = @length.micros()
  left = @hourly(@first) * length
  right = @hourly(@first) * (length - micros) + @hourly(@last) * micros
  micros * (left + right)
}

// The area of the first `micros` of the stretch, rounded down.
internal fn Stretch.area_until(self, micros: Int) -> i128 {
  require 0 <= micros <= @length.micros()
  claim result * @length.micros() <= @scaled_area(micros) < (result + 1) * @length.micros()
  claim 0 <= result <= micros * max_area_per_micro
  claim never panics

  length = i128(@length.micros())
  first = @first.units * @unit.in_an_hour
  last = @last.units * @unit.in_an_hour

  // A rectangle needs no division, which is most of the work in finding a due time.
  if @first == @last { return i128(first) * 2 * micros }

  sides = i128(first) * (2 * length - micros) + i128(last) * micros
  prove 2 * first <= max_area_per_micro and 2 * last <= max_area_per_micro
  prove 0 <= sides <= length * max_area_per_micro

  if sides.checked_mul(micros) is some(scaled) { return scaled / length }

  // This is the same quotient, in two parts because that product doesn't fit in an i128.
  (sides / length) * micros + (sides % length) * micros / length
}

internal proof fn area_never_shrinks(stretch: Stretch, earlier: Int, later: Int) {
  require 0 <= earlier <= later <= stretch.length.micros()
  claim stretch.area_until(earlier) <= stretch.area_until(later)
}
