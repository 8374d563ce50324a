// A detective who has only what the player has: the keys, and a screen of 80 by 24. If it solves
// the cases, the trail can be followed and the briefing's method works.
//
// It mostly works at ×8, where a dot is about a meter. Its places are in dots from the middle of
// the cursor's cell.
import extra/tui { Frame }
import ./boat { photo_tick }
import ./deal { Level, deal }
import ./eye { Line, fit, rounded }
import ./geometry { Point, distance, point }
import ./screen { Reading, Seat, cursor_in, gauge_of, lit_cell, picture_of, readings_in }

// The dots on a screen of bare water, and the line under it. `white` are those of tall crests.
data Sight {
  crests: List<Point> = [],
  white: List<Point> = [],
  hulls: List<Point> = [],
  gauge: Text,
}

fn see(frame: Frame) -> Sight {
  picture = picture_of(frame)
  (column, row) = cursor_in(picture)
  var sight = Sight { gauge: gauge_of(frame) }
  for y in 0..80 {
    for x in 0..160 {
      cell = lit_cell(picture, x, y) else continue
      dot = point(F64(x - 2 * column - 1), F64(y - 4 * row - 2)) + 0.5
      if cell.is_hull() {
        sight.hulls.push(dot)
      } else {
        sight.crests.push(dot)
        if cell.paleness() >= 180 { sight.white.push(dot) }
      }
    }
  }

  sight
}

// The keys for this many steps, given those for five steps and for one.
fn steps(count: Int, five: Str, one: Str) -> Text {
  if count < 0 { "" } else { five.repeat(count / 5) + one.repeat(count % 5) }
}

// Moves the cursor to the cell that a place is in. Returns what's seen, and where the place now is.
fn walk(edit seat: Seat, to: Point) -> (Sight, Point) {
  (columns, rows) = (rounded(to.x / 2.0), rounded(to.y / 4.0))
  across = steps(columns, "L", "l") + steps(-columns, "H", "h")
  down = steps(rows, "J", "j") + steps(-rows, "K", "k")
  (see(seat.press(across + down)), to - point(F64(2 * columns), F64(4 * rows)))
}

const stride = 6.0

// Follows a crest by its dots until it comes to a boat, and leaves the cursor there. Returns false
// if the gauge loses it first. `hand` is 1 if the crest is traveling clockwise from the line.
fn follow(edit seat: Seat, start: Line, hand: F64) -> Bool {
  var line = start, misses = 0, lowest = 2.0
  while misses < 3 {
    line = line.advanced(stride)
    (sight, at) = walk(edit seat, line.at)
    is_by_boat = sight.gauge.contains("km/h")
    if is_by_boat and sight.hulls.first_where(dot => distance(dot, at) < 4.5) is some(hull) {
      _ = walk(edit seat, hull)
      return true
    }

    // Toward its boat, a crest stays solid and only grows slowly.
    travel = line.along.perpendicular() * hand
    reading = readings_in(sight.gauge)
      .filter(
        crest => lowest <= crest.height <= 1.3 * line.height and crest.direction.dot(travel) > 0.8
      )
      .min_by(crest => (crest.height / line.height).ln().abs())

    // Once it has left the burst behind and is steady, it's never much lower again.
    if reading is some(crest) and crest.height < 10.5 and crest.height.is_near(line.height, 0.3) {
      lowest = max(0.75 * crest.height, 2.0)
    }

    // Among taller crests, the gauge may have no room for this one.
    is_busy = sight.gauge.ends_with("and more")
    misses = if reading is not none or is_busy { 0 } else { misses + 1 }

    // If it has strayed from the crest, it looks further around.
    (shift, turn) = if misses == 0 { (1.0, 0.09) } else { (4.0, 0.3) }
    line = fit(
      sight.crests,
      Line { ..line, at, height: reading?.height else line.height },
      shift,
      turn,
    ).0
  }

  false
}

// The number that comes after some words on the screen.
fn number_after(frame: Frame, words: Str) -> F64 {
  text = frame.text()
  (_, some(rest)) = text.cut_text(words) else panic("the screen doesn't say {words}")
  rest.words().first()?.to_float() else panic("no number follows {words}")
}

// Whether the gauge gives about this reading for a line. If another crest or a boat is in the way,
// it's tried a little further along.
fn gauges_as(edit seat: Seat, start: Line, wanted: Reading) -> Bool {
  var line = start
  for length in [0.0, 6.0, -12.0] {
    line = line.advanced(length)
    (sight, at) = walk(edit seat, line.at)
    line.at = at
    crests = readings_in(sight.gauge).filter(crest => crest.direction.dot(wanted.direction) > 0.85)
    if crests.is_empty() { continue }

    return crests.any(crest => crest.height.is_near(wanted.height, 0.15 * wanted.height))
  }

  false
}

// Winds the ring back until it touches the wake's other tall crest, and leaves the cursor on its
// center. `trail` is the way to the boat, and `travel` the way that the wave at the home is going.
// If it never touches, this takes the ring off and returns false.
fn wind_to_twin(edit seat: Seat, height: F64, trail: Point, travel: Point) -> Bool {
  _ = seat.press("gr<<")
  for _ in 0..30 {
    frame = seat.press(",,t")
    meters_per_dot = number_after(frame, "━ ") / F64(2 * frame.text().count("━"))

    // Both crests of a wake travel a little forward, and less so the faster their boat.
    angle = 2.0 * (1.5 * 3.6 / number_after(frame, "from a boat doing ")).asin()
    outward = trail * angle.sin() - travel * angle.cos()
    (sight, rim) = walk(edit seat, outward * (number_after(frame, "it came ") / meters_per_dot))
    (twin, cover) =
      fit(sight.white, Line { at: rim, along: outward.perpendicular(), height }, 5.0, 0.16)
    if cover < 0.65 { continue }

    if gauges_as(edit seat, twin, Reading { height, direction: outward }) {
      // The ring's far side moves by 3 m for each second.
      seconds = rounded((twin.at - rim).dot(outward) * meters_per_dot / 3.0)
      _ = seat.press(",." + steps(seconds, "<", ",") + steps(-seconds, ">", "."))
      return true
    }
  }

  _ = seat.press("rt")
  false
}

// The tall crest at the home, as a line that runs to the left or the right of the way that it's
// traveling.
fn crest_at_home(edit seat: Seat, hand: F64) -> Line {
  sight = see(seat.press("g"))
  wave = readings_in(sight.gauge)[0]
  along = -wave.direction.perpendicular() * hand
  fit(sight.white, Line { at: point(0.0, 0.0), along, height: wave.height }, 2.0, 0.44).0
}

// It follows the trail from `zooms` closer in than ×8.
fn solve(edit seat: Seat, zooms: Int = 0) {
  _ = seat.press("+++t")

  // Only one way along the crest leads to a boat. If it loses the trail, or the ring doesn't bear
  // out the way that it went, it goes home and tries again, at last from closer in.
  for (hand, closer) in [(1.0, zooms), (-1.0, zooms), (1.0, zooms + 1), (-1.0, zooms + 1)] {
    trail = crest_at_home(edit seat, hand)
    _ = seat.press("+".repeat(closer))
    start = crest_at_home(edit seat, hand)
    is_at_boat = follow(edit seat, start, hand)
    _ = seat.press("-".repeat(closer))
    if not is_at_boat { continue }

    _ = seat.press("b")
    if not wind_to_twin(edit seat, trail.height, trail.along, trail.along.perpendicular() * hand) {
      continue
    }

    expect seat.press("x\ry").text().lines()[22].starts_with(" Solved!")
    return
  }

  panic("the trail was lost")
}

test "a case can be solved by keys, from the screen alone" {
  set_time_limit(120s)
  var seat = Seat(u32(each(1..=5)), each(Level.all))
  solve(edit seat)
}

test "the detective solves cases with the youngest waves and the oldest" {
  set_time_limit(120s)
  (number, level, seconds) = each((9, Level.calm, 16), (2, :calm, 19), (8, :regatta, 60))
  expect (photo_tick - deal(number, level).wave().made) / 2 == seconds
  var seat = Seat(u32(number), level)
  solve(edit seat)
}

test "the detective solves cases of the kinds that once misled it" {
  set_time_limit(120s)
  var seat = each(
    Seat(2147, :busy),     // the trail bends sharply among crossings
    Seat(2037, :regatta),  // another tall crest lies beside the twin
    Seat(2056, :calm),     // past the home, the crest seems to lead on to another boat
    Seat(2091, :busy),     // a crossing throws it off, until it looks closer
    Seat(2009, :busy),     // a boat sits on the twin
  )
  solve(edit seat)
}

test "where crossings mislead the detective at ×8, they don't from closer in" {
  set_time_limit(120s)
  var seat = each(
    Seat(2065, :busy),
    Seat(2238, :busy),
    Seat(2114, :regatta),
    Seat(2127, :regatta),
    Seat(2180, :regatta),
    Seat(2212, :regatta),
    Seat(2273, :regatta),
  )
  solve(edit seat, zooms: 1)
}

test "with the filter on, a trail that's under 4 cm for 50 m or more can still be followed" {
  set_time_limit(120s)
  var seat = Seat(each(7, 12, 16), :regatta)
  expect seat.press("f").text().contains("filtered")
  solve(edit seat)
}
