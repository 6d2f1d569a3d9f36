// Reads a curve that's written as text, with commas or line breaks between its stretches:
//
//     ramp 0 to 100 for 10s, steady 100 for 1m30s, pause for 5s
//
// A rate is per second, unless it ends in /m or /h, as in `steady 90/m for 10m`.
//
// It also reads a goal, such as `99.9% within 500ms`.

pub module

must not panic

import time
import ./curve { Curve }
import ./goal { Goal, LongestWait }
import ./ranking { Percent, Share }
import ./stretch { Length, Millionths, Stretch, Unit, UnitRate }

pub table Mistake | advice: Str {
  unknown_form    | "write `steady RATE for TIME`, `ramp RATE to RATE for TIME` or `pause for TIME`"
  bad_rate        | "a rate is a number with at most 6 decimal places, from 0 to 1000000000 a second"
  bad_length      | "a time needs a unit, as in 250ms or 1m30s, and is from 1us to 100 years"
  bad_unit        | "a rate may end in /s, /m or /h, with no space"
  mixed_units     | "a ramp's ends need the same unit, and a rate with no ending is per second"
}

pub type Problem =
  | empty
  | too_long
  | bad_stretch(position: Int, mistake: Mistake)  // Positions count from 1.

pub Problem is Shown {
  fn text(self) -> Text {
    match self {
      :empty => "the curve has no stretches"
      :too_long => "the curve is longer than 100 years"
      :bad_stretch(position, mistake) => "stretch {position}: {mistake.advice}"
    }
  }
}

const separators = ascii_set(",\n")

pub fn parse(text: Str) -> Curve fails Problem {
  var stretches = List<Stretch>()
  for piece in text.split_in(separators) {
    if piece.is_blank() { continue }
    parsed = parse_stretch(piece) catch mistake {
      fail Problem.bad_stretch(stretches.size + 1, mistake)
    }

    stretches.push(parsed)
  }

  if stretches.is_empty() { fail Problem.empty }
  Curve.of(stretches) catch _ { fail Problem.too_long }
}

fn parse_stretch(text: Str) -> Stretch {
  words = text.words().list()
  match words {
    ["steady", rate, "for", length] => parse_steady_or_ramp(rate, rate, length)
    ["ramp", first, "to", last, "for", length] => parse_steady_or_ramp(first, last, length)
    ["pause", "for", length] => stretch.pause(parse_length(length))
    _ if words.any(word => word.starts_with("/") or word.ends_with("/")) => fail Mistake.bad_unit
    else => fail Mistake.unknown_form
  }
}

// A steady stretch has the same rate at both ends.
fn parse_steady_or_ramp(from: Str, to: Str, length: Str) -> Stretch {
  (first, first_unit) = parse_rate(from)
  (last, last_unit) = parse_rate(to)

  // `ramp 100 to 600/m` is too easily misread, but 0 is the same in every unit.
  if first_unit != last_unit and first != 0 and last != 0 { fail Mistake.mixed_units }
  stretch.ramp(first, last, parse_length(length), if first == 0 { last_unit } else { first_unit })
}

fn parse_rate(word: Str) -> (UnitRate, Unit) {
  (digits, ending) = word.cut('/')
  unit = Unit.all.first_where(each => letter(each) == (ending else "s")) else fail Mistake.bad_unit
  number = Millionths.read(digits) else fail Mistake.bad_rate
  rate = UnitRate.of(number) else fail Mistake.bad_rate
  if not unit.allows(rate) { fail Mistake.bad_rate }
  (rate, unit)
}

table letter(unit: Unit) -> Str {
  :second => "s"
  :minute => "m"
  :hour   => "h"
}

fn parse_length(word: Str) -> Length {
  duration = time.parse_duration(word) else fail Mistake.bad_length
  Length.of(duration) else fail Mistake.bad_length
}

// Writes a stretch so that `parse` reads it back.
pub fn format(piece: Stretch) -> Text {
  first = format_rate(piece.first, piece.unit)
  last = format_rate(piece.last, piece.unit)
  length = time.format_duration(piece.length)
  if piece.first != piece.last { return "ramp {first} to {last} for {length}" }
  if piece.first == 0 { "pause for {length}" } else { "steady {first} for {length}" }
}

fn format_rate(rate: UnitRate, unit: Unit) -> Text {
  number = rate.text().without_trailing_zeros()
  if rate == 0 or unit is :second { number } else { "{number}/{letter(unit)}" }
}

pub table GoalMistake | advice: Str {
  unknown_form        | "write `SHARE% within TIME`, as in `99.9% within 500ms`"
  bad_share           | "a share is above 0% and at most 100%, with at most 4 decimal places and a % sign"
  bad_time            | "a time needs a unit, as in 250ms or 1m30s, and can't be negative"
}

pub GoalMistake is Shown {
  fn text(self) -> Text { @advice }
}

pub fn parse_goal(text: Str) -> Goal fails GoalMistake {
  match text.words().list() {
    [share, "within", longest] => {
      Goal {
        share: parse_share(share) else fail :bad_share,
        time: parse_longest_wait(longest) else fail :bad_time,
      }
    }
    else => fail :unknown_form
  }
}

fn parse_share(word: Str) -> Share? { Share.of(try Percent.read(try word.strip_suffix("%"))) }

fn parse_longest_wait(word: Str) -> LongestWait? { LongestWait.of(try time.parse_duration(word)) }

// Writes a goal so that `parse_goal` reads it back.
pub fn format_goal(wanted: Goal) -> Text {
  "{wanted.share.text().without_trailing_zeros()}% within {time.format_duration(wanted.time)}"
}
