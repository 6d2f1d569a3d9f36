import ./notation
import ./stretch { Unit, pause, ramp, steady }

fn due_times(curve: Curve) -> List<Duration> {
  var times = List<Duration>()
  while curve.due_time(times.size + 1) is some(due) { times.push(due) }
  times
}

test "a steady rate spaces its arrivals evenly" {
  expect due_times(Curve.of([steady(4, 1s)])) == [125ms, 375ms, 625ms, 875ms]
}

test "a ramp's arrivals get closer as it rises, and further apart as it falls" {
  // The area is t² on the way up, so arrival n is at the square root of n - 1/2.
  expect due_times(Curve.of([ramp(0, 4, 2s)])) == [707_107us, 1_224_745us, 1_581_139us, 1_870_829us]
  expect due_times(Curve.of([ramp(4, 0, 2s)])) == [129_172us, 418_862us, 775_256us, 1_292_894us]
}

test "a part of a request carries over a pause" {
  expect due_times(Curve.of([steady(1, 300ms), pause(5s), steady(1, 1.7s)])) == [5.5s, 6.5s]
}

test "a steady rate has the same schedule in any unit" {
  times: List<Duration> = [333_334us, 1s, 1_666_667us]
  expect due_times(notation.parse("steady {each("90/m", "5400/h", "1.5/s")} for 2s")) == times
  expect due_times(Curve.of([steady(90, 2s, :minute)])) == times
}

test "a ramp has the same schedule in any unit" {
  ends = each("0 to 120/m", "0/h to 120/m", "0 to 7200/h")
  expect due_times(notation.parse("ramp {ends} for 4s"))
    == [1_414_214us, 2_449_490us, 3_162_278us, 3_741_658us]
}

test "a part of a request carries over from one unit to another" {
  expect due_times(notation.parse("steady 15/m for 1s, pause for 1s, steady 900/h for 1s")) == [3s]
}

test "a rate isn't rounded to millionths of a request a second" {
  expect due_times(Curve.of([steady(1, 3m, :minute)])) == [30s, 90s, 150s]
  expect due_times(Curve.of([steady(0.000001, max_length, :hour)])) == [500_000h]
}

test "many short stretches lose nothing to rounding" {
  expect Curve.of(List.filled(10_000, steady(1, 1ms))).arrivals() == 10
}

test "half a request is rounded up, and anything less is rounded down" {
  expect Curve.of([steady(2.5, 1s)]).arrivals() == 3
  expect Curve.of([steady(2.499999, 1s)]).arrivals() == 2
}

test "a curve may have no arrivals" {
  for curve in [Curve.of([]), Curve.of([pause(1s)]), Curve.of([steady(0.4, 1s)])] {
    expect curve.arrivals() == 0 and curve.due_time(1) is none
  }
}

test "above a million a second, arrivals share a microsecond" {
  expect due_times(Curve.of([steady(2_000_000, 2us)])) == [1us, 1us, 2us, 2us]
}

test "the largest curve is exact to its last arrival" {
  curve = Curve.of([
    each(
      steady(1_000_000_000, max_length),
      steady(60_000_000_000, max_length, :minute),
      steady(3_600_000_000_000, max_length, :hour),
    ),
  ])

  expect curve.arrivals() == 3_153_600_000_000_000_000
  expect curve.due_time(curve.arrivals()) == max_length
  expect curve.due_time(curve.arrivals() - 1000) == max_length - 1us
  expect Curve.of([pause(max_length), pause(1us)]) fails TooLong {}
}

data Sketch { first: u8, last: u8, extra_ms: u8 }

test "the schedule follows an area that's added up a millisecond at a time" (sketches: [Sketch]) {
  curve = Curve.of(
    sketches.map(
      each => ramp(
        stretch.Rate(each.first),
        stretch.Rate(each.last),
        1ms + Int(each.extra_ms) * 1ms,
      )
    )
  )

  var area = 0.0, now = 0s
  for each in sketches {
    steps = 1 + Int(each.extra_ms)
    for step in 0..steps {
      progress = (F64(step) + 0.5) / F64(steps)
      area += (F64(each.first) + (F64(each.last) - F64(each.first)) * progress) / 1000.0
      now += 1ms
      expect (F64(curve.arrivals_by(now)) - area).abs() <= 0.500_001
    }
  }
}

// These are small enough that the model's products fit in an i128.
type Micros = Int where 1 <= it <= 1_000_000_000
data Piece { shape: Stretch, micros: Micros }
type Pieces = List<Piece> where 1 <= it.size <= 4

table times_an_hour(unit: Unit) -> Int {
  :second => 3600
  :minute => 60
  :hour   => 1
}

fn Piece.first(self) -> i128 { i128(@shape.first.units) * times_an_hour(@shape.unit) }

fn Piece.last(self) -> i128 { i128(@shape.last.units) * times_an_hour(@shape.unit) }

// The arrivals by `into` microseconds of the last piece. Nothing is divided until the end.
fn exact_arrivals(pieces: [Piece], into: Int) -> Int {
  current = pieces[pieces.size - 1]
  var area: i128 = 0
  for piece in pieces[..pieces.size - 1] {
    area += (piece.first() + piece.last()) * piece.micros * current.micros
  }

  area += current.first() * 2 * into * current.micros
  area += (current.last() - current.first()) * into * into
  request = i128(2) * 1_000_000 * 1h.micros() * current.micros
  Int((area + request / 2) / request)
}

test "each arrival is due at just the microsecond that exact sums give" (pieces: Pieces, at: Size) {
  curve = Curve.of(pieces.map(piece => Stretch { ..piece.shape, length: piece.micros * 1us }))
  micros = pieces[pieces.size - 1].micros
  began = curve.length() - micros * 1us
  into = at % (micros + 1)
  number = exact_arrivals(pieces, into)
  expect curve.arrivals_by(began + into * 1us) == number
  expect curve.arrivals() == exact_arrivals(pieces, micros)
  if curve.due_time(number + 1) is some(due) {
    offset = (due - began).micros()
    expect exact_arrivals(pieces, offset - 1) == number and exact_arrivals(pieces, offset) > number
  }
}
