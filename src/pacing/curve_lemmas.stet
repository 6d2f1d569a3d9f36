// Steps toward the claims in curve.stet.

part of curve

proof fn marks_rise(curve: Curve, earlier: Int, later: Int) {
  require 0 <= earlier <= later < curve.marks.size
  claim curve.marks[earlier].micros + (later - earlier) <= curve.marks[later].micros
  claim curve.marks[earlier].area <= curve.marks[later].area
  decreases later

  if earlier < later { marks_rise(curve, earlier, later - 1) }
}

proof fn next_mark(curve: Curve, index: Int) {
  require 0 <= index < curve.stretches.size

  spec micros = curve.stretches[index].length.micros()

  claim curve.marks[index + 1].micros == curve.marks[index].micros + micros
  claim curve.marks[index + 1].area
    == curve.marks[index].area + curve.stretches[index].area_until(micros)
  claim curve.marks[index + 1].area >= curve.marks[index].area
}

// The search finds the stretch that a time is in. Where two stretches meet, either gives the same.
proof fn area_within(curve: Curve, index: Int, micros: Int) {
  require 0 <= index < curve.stretches.size
  require curve.marks[index].micros <= micros <= curve.marks[index + 1].micros
  require curve.marks[index + 1].micros
    == curve.marks[index].micros + curve.stretches[index].length.micros()
  claim curve.area_until(micros)
    == curve.marks[index].area
      + curve.stretches[index].area_until(micros - curve.marks[index].micros)

  prove every i in 0..index { curve.marks[i].micros < micros }
  prove every i in index + 2..curve.marks.size { curve.marks[i].micros > micros }

  // At the stretch's end, the search finds the next mark, with nothing of the next stretch added.
  if micros == curve.marks[index + 1].micros { next_mark(curve, index) }
}

proof fn area_between_marks(curve: Curve, micros: Int) {
  spec passed = curve.marks.partition_point(mark => mark.micros <= micros)

  claim if passed > 0 { curve.marks[passed - 1].area <= curve.area_until(micros) }
  claim if passed < curve.marks.size { curve.area_until(micros) <= curve.marks[passed].area }

  if 0 < passed < curve.marks.size {
    spec current = curve.stretches[passed - 1]
    next_mark(curve, passed - 1)
    stretch.area_never_shrinks(
      current,
      micros - curve.marks[passed - 1].micros,
      current.length.micros(),
    )
  }
}

proof fn area_never_falls(curve: Curve, earlier: Int, later: Int) {
  require earlier <= later
  claim curve.area_until(earlier) <= curve.area_until(later)

  spec first = curve.marks.partition_point(mark => mark.micros <= earlier)
  spec second = curve.marks.partition_point(mark => mark.micros <= later)
  area_between_marks(curve, earlier)
  area_between_marks(curve, later)  // Each area is between the marks on either side of its time.
  if second < first {
    marks_rise(curve, second, first - 1)
  } else if first < second {
    marks_rise(curve, first, second - 1)
  } else if 0 < first < curve.marks.size {
    spec begins = curve.marks[first - 1].micros
    next_mark(curve, first - 1)
    stretch.area_never_shrinks(curve.stretches[first - 1], earlier - begins, later - begins)
  }
}

// `area` is `exact / scale` rounded down, and `count` is the nearest number of requests to it.
proof fn rounding_is_close(count: Int, area: Int, exact: Int, scale: Int) {
  require scale > 0 and area * scale <= exact < (area + 1) * scale
  require count * area_per_request <= area + area_per_request / 2 < (count + 1) * area_per_request

  spec request = area_per_request * scale

  claim -request < 2 * (count * request - exact) <= request
}
