// Picks one line out from among the dots on a screen, as a player's eye does. Lengths are in dots.
import ./camera { whole }
import ./geometry { Point, direction, point }

// A place on a crest, the unit vector along it and its height in centimeters. After `n` dots it has
// curved clockwise by `bend * n * n`.
pub data Line { at: Point, along: Point, height: F64, bend: F64 = 0.0 }

pub fn Line.advanced(self, length: F64) -> Line {
  Line {
    ..self,
    at: @at + @along.rotate(direction(@bend * length)) * length,
    along: @along.rotate(direction(2.0 * @bend * length)),
  }
}

pub fn rounded(number: F64) -> Int { whole(number + 0.5) }

// The eye takes in a line as this many strips across it, of two dots each, half of them behind.
const strip_count = 16

// Where the middle of the line could cross a strip.
data Span { low: F64, high: F64 }

// A span for each run of dots across a strip. Where crests overlap, the run is wider than the line.
fn spans_of(asides: [F64], half_width: F64) -> List<Span> {
  var runs = List<Span>()
  for aside in asides.sorted() {
    if runs.last() is some(run) and aside - run.high < 1.2 {
      runs[runs.size - 1].high = aside
    } else {
      runs.push(Span { low: aside, high: aside })
    }
  }

  runs.map(run => {
    margin = min(half_width, (run.high - run.low) / 2.0)
    Span { low: run.low + margin, high: run.high - margin }
  })
}

fn strips_across(dots: [Point], line: Line, reach: F64) -> List<List<Span>> {
  var strips = List.filled(strip_count, List<F64>())
  for dot in dots {
    local = point((dot - line.at).dot(line.along), (dot - line.at).dot(line.along.perpendicular()))
    strip = whole(local.x / 2.0) + strip_count / 2
    if 0 <= strip < strip_count and local.y.abs() < reach { strips[strip].push(local.y) }
  }

  strips.map(asides => spans_of(asides, 0.3 + 0.03 * line.height))
}

// How much of a curve has dots on it, from 0 to 1.
fn cover(strips: [List<Span>], offset: F64, slope: F64, bend: F64) -> F64 {
  var total = 0.0
  for index, spans in strips {
    ahead = F64(2 * index + 1 - strip_count)
    aside = offset + ahead * (slope + ahead * bend)
    var miss = 1.5
    for span in spans {
      miss = min(miss, (aside - aside.clamp(span.low, span.high)).abs())
    }

    total += 1.0 - miss * miss / 2.25
  }

  total / F64(strip_count)
}

fn spread(limit: F64, step: F64) -> List<F64> {
  count = rounded(limit / step)
  List.filled_by(2 * count + 1, index => F64(index - count) * step)
}

// The curve that best fits the dots, within `shift` dots and `turn` radians of a guess, and about
// how much of it has dots. At a crossing two may fit, and it takes the one that's nearer the guess.
pub fn fit(dots: [Point], guess: Line, shift: F64, turn: F64) -> (Line, F64) {
  strips = strips_across(dots, guess, shift + 10.0)
  var best = (guess, 0.0)
  for offset in spread(shift, 0.33) {
    for slope in spread(turn, 0.03) {
      for change in spread(0.004, 0.002) {
        bend = guess.bend + change
        score = cover(strips, offset, slope, bend)
          - 0.02 * slope.abs() / turn
          - 5.0 * change.abs()
          - 5.0 * bend.abs()
        if score <= best.1 { continue }

        at = guess.at + guess.along.perpendicular() * offset
        best =
          (Line { ..guess, at, along: guess.along.rotate(direction(slope.atan())), bend }, score)
      }
    }
  }

  best
}
