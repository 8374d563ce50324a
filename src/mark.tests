// What `x` marks, and whether an X that's where the culprit sped is judged to be.
import ./boat { Boat, photo_tick }
import ./camera { max_zoom }
import ./deal { Level }
import ./game { Game }
import ./geometry { Point, direction, distance, point }
import ./screen { camera_of, cursor_cell, message_after, past_briefing, press }
import ./verdict { judge }
import ./view { App }

// Names the culprit and accuses it, and returns what the screen says to that.
fn accuse_culprit(take app: App) -> Text {
  app.game.look_at(app.game.mystery.culprit_boat().track[photo_tick].at)
  message_after(edit app, "b\ry")
}

test "from far out, an X in the very cell where the wave was made doesn't lose" {
  var app = past_briefing(Game(10, :calm))
  _ = press(edit app, "hhhkx")
  origin = app.game.mystery.culprit_boat().track[app.game.mystery.wave().made].at
  expect camera_of(app.game).spot_of(app.game.cursor).holds(origin)
  expect speeding_points(app.game.mystery.culprit_boat())
    .all(at => distance(at, app.game.cursor) > 15.0)
  expect not accuse_culprit(app).contains("didn't speed where you said")
}

// Points that are at most 14 cm apart, all along the stretch where a boat was over the limit.
fn speeding_points(boat: Boat) -> List<Point> {
  var points = List<Point>()
  for tick in 0..photo_tick {
    (from, to) = (boat.track[tick], boat.track[tick + 1])
    for step in 0..50 {
      part = F64(step) / 50.0
      speed = from.speed + (to.speed - from.speed) * part
      if speed * 3.6 > 15.0 { points.push(from.at.mix(to.at, part)) }
    }
  }

  points
}

// Presses x from each corner of each cell that the culprit sped in, at every zoom.
fn expect_true_marks_win(take game: Game, columns: Size, rows: Size) {
  points = speeding_points(game.mystery.culprit_boat())
  for zoom in 0..=max_zoom {
    camera = camera_of(game, (columns, rows))
    for (column, row) in Set.of(points.map(at => camera.cell_of(at))) {
      for corner in [point(-1.0, -1.0), point(-1.0, 1.0), point(1.0, -1.0), point(1.0, 1.0)] {
        var trial = copy game
        trial.look_at(camera.middle_of(column, row) + corner * camera.cell_size() * 0.4999)
        trial.mark_place(camera)
        if trial.mark is some(mark) {
          expect judge(game.mystery.value, game.mystery.culprit(), mark) is :solved
        } else {
          expect zoom < max_zoom or trial.refusal is some(:not_water)
        }
      }
    }

    game.zoom_in()
  }
}

// A screen that's any smaller is a tiny one.
type Columns = Int where 10 <= it <= 300
type Rows = Int where 8 <= it <= 100

test "an X that's taken in a cell where the culprit sped is right, on any but a tiny screen" (
  number: u32,
  level: Level,
  columns: Columns,
  rows: Rows,
) {
  set_time_limit(120s)
  game = Game(number, level)
  expect_true_marks_win(game, 80, 24)
  expect_true_marks_win(game, columns, rows)
}

const zoom_in_first = "Zoom in to mark the place, or use the ring."

test "by eye, x is refused at ×1 and ×2, and an earlier X stays" (number: u32, level: Level) {
  set_time_limit(120s)
  var app = past_briefing(Game(number, level))
  for keys in ["lx", "+x"] {
    expect message_after(edit app, keys) == zoom_in_first and app.game.mark is none
  }

  expect message_after(edit app, "+") != zoom_in_first
  expect cursor_cell(press(edit app, "x")).glyph == 'X'

  place = app.game.cursor
  for keys in ["-hhx", "-hx"] {
    expect message_after(edit app, keys) == zoom_in_first and app.game.mark == place
  }
}

test "at ×1, x takes the ring's center, but only from its cell" (number: u32, level: Level) {
  set_time_limit(120s)
  var app = past_briefing(Game(number, level))
  age = (photo_tick - app.game.mystery.wave().made) / 2
  _ = press(edit app, "r" + "<".repeat(age / 5) + ",".repeat(age % 5))
  for key in ["h", "j", "k", "l"] {
    var moved = copy app
    expect message_after(edit moved, "{key}x") == zoom_in_first and moved.game.mark is none
  }

  expect cursor_cell(press(edit app, "x")).glyph == 'X'
  expect accuse_culprit(app).starts_with("Solved!")
}

test "x marks the ring's center, wherever in its cell the cursor is" {
  var app = past_briefing(Game(1, :calm))
  _ = press(edit app, "+".repeat(each(0..=max_zoom)) + "r<<<")
  center = app.game.cursor
  middle = camera_of(app.game).spot_of(center).middle()
  app.game.look_at(middle)
  _ = press(edit app, "x")
  expect middle != center and app.game.mark == center
}

test "from far out, dry land is refused as dry land" {
  var app = past_briefing(Game(1, :calm))
  expect message_after(edit app, "KKKKKx") == "No boat sped on dry land." and app.game.mark is none
}

test "the closest zoom takes an X on any screen, though on a tiny one its cells are over 10 m" {
  (columns, rows, is_tiny) = each((10, 8, false), (9, 24, true), (80, 7, true), (1, 5, true))
  var game = Game(1, :calm)
  for _ in 0..max_zoom { game.zoom_in() }
  camera = camera_of(game, (columns, rows))
  game.mark_place(camera)
  expect game.mark == game.cursor and (camera.cell_size().length() > 10.0) == is_tiny
}

test "a mark is right just when it's within 10 m of where the culprit was over the limit" (
  number: u32,
  level: Level,
) {
  set_time_limit(120s)
  game = Game(number, level)
  points = speeding_points(game.mystery.culprit_boat())

  // Around both ends of the stretch, and places between its fixes.
  for part in 0..=8 {
    for degrees in 0..360 by 30 {
      for meters in [9.0, 9.9, 10.3, 11.0] {
        mark = points[(points.size - 1) * part / 8] + direction(F64(degrees).to_radians()) * meters
        gap = points.map(at => distance(at, mark)).min() else panic("the culprit sped")

        // The points may stop 10 cm short of an end.
        verdict = judge(game.mystery.value, game.mystery.culprit(), mark)
        if gap <= 10.0 { expect verdict is :solved }
        if gap > 10.1 { expect verdict is :wrong_place }
      }
    }
  }
}

test "a mark that's 9 m off solves the case, and one that's 11 m off doesn't" {
  var app = past_briefing(Game(1, each(Level.all)))
  fix = app.game.mystery.culprit_boat().track[app.game.mystery.wave().made]
  (meters, words) = each((9.0, "Solved!"), (11.0, ", but it didn't speed where you said."))
  app.game.look_at(fix.at + fix.heading.perpendicular() * meters)
  _ = press(edit app, "++x")
  expect accuse_culprit(app).contains(words)
}
