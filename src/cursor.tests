// The cursor is a point on the lake, but the player only sees which cell it's in. So the line under
// the picture and the keys have to go by what's between the brackets.
import extra/tui { Frame }
import ./boat { photo_tick }
import ./camera { Camera, Zoom, max_zoom }
import ./deal { Level }
import ./game { Game, Refusal }
import ./geometry { Point, direction, distance, point }
import ./lake { Lake }
import ./measure { Ring }
import ./mystery { Mystery }
import ./names { name_of }
import ./nearby { crests_near }
import ./picture { Picture, arrow }
import ./screen {
  camera_of, cursor_cell, cursor_in, direction_of, gauge_of, message_after, message_of,
  past_briefing, picture_of, press, readings_in,
}
import ./view { App }

test "from far out, b names the boat between the brackets, and not one in the next cell" {
  var app = past_briefing(Game(117, :calm))
  gauge = gauge_of(press(edit app, "Hjjj"))
  culprit = app.game.mystery.culprit_boat().track[photo_tick].at
  expect camera_of(app.game).cell_of(culprit) == camera_of(app.game).cell_of(app.game.cursor)
  expect app.game.mystery.lake.boats.any(boat => {
    distance(boat.track[photo_tick].at, app.game.cursor) < distance(culprit, app.game.cursor)
  })

  expect cursor_cell(press(edit app, "")).is_hull()
  expect gauge.contains(": Otter, doing ")
  expect press(edit app, "b").text().contains("You suspect Otter.")
}

test "with the home between the brackets, the ring goes on its wave, and not on one nearby" {
  var app = past_briefing(Game(4, :busy))
  wave = readings_in(gauge_of(press(edit app, "")))[0]
  expect press(edit app, "++l--").text().contains("[⌂←")
  (lake, camera) = (app.game.mystery.lake, camera_of(app.game))
  others = crests_near(lake, camera.spot_of(lake.home).middle(), camera.reach(), photo_tick)
  expect others[0].height > wave.height + 10.0
  _ = press(edit app, "r")
  expect app.game.ring is some(ring) and ring.crest.height.is_near(wave.height, 0.051)
}

test "a cell by the shore that shows a crest isn't called dry land" {
  var app = past_briefing(Game(7, :calm))
  gauge = gauge_of(press(edit app, "lllJjj"))
  expect cursor_cell(press(edit app, "")).has_dots()
  expect not app.game.mystery.lake.shore.is_water(app.game.cursor)
  expect not readings_in(gauge).is_empty()
  expect press(edit app, "x").text().contains("Zoom in to mark the place")
}

test "a boat in the next cell shows in place of a bracket" {
  var app = past_briefing(Game(7, :calm))
  expect press(edit app, "++ghhhKk").text().contains("[⡡↑")
  expect press(edit app, "ll").text().contains("⡡↑⠉]")
}

test "from on or beside a boat or the home, the cursor can be seen and hides neither" {
  var app = past_briefing(Game(7, :calm))
  _ = press(edit app, "t" + "+".repeat(each(0..=max_zoom)))
  lake = app.game.mystery.lake
  for at in [lake.home] + lake.boats.first_items(3).map(boat => boat.track[photo_tick].at) {
    for step in -2..=2 {
      app.game.look_at(at + point(F64(step), 0.0) * camera_of(app.game).cell_size())
      picture = picture_of(press(edit app, ""))
      (column, row) = camera_of(app.game).cell_of(app.game.cursor)
      expect cursor_in(picture) == (column, row)

      var frame = Frame.new((80, 20))
      Picture(lake, photo_tick, camera_of(app.game)).paint(edit frame, :true_color)
      for (beside, bracket) in [(column - 1, '['), (column + 1, ']')] {
        (shown, under) = (picture[row][beside], screen.cells_of(frame)[row][beside])
        expect if under.is_hull() or under.glyph == '⌂' {
          shown == under
        } else {
          shown.glyph == bracket
        }
      }
    }
  }
}

// What the line under the picture says is there, and what r, b and x each do. Only its distance
// from the home is left out, which is measured to the cursor itself.
data Response {
  is_home: Bool,
  gauge: Text,
  ring: Ring?,
  suspect: Size?,
  refusal: Refusal?,
  is_marked: Bool,
}

fn response_at(take app: App, at: Point) -> Response {
  app.game.look_at(at)
  (place, some(gauge)) = gauge_of(press(edit app, "rbx")).cut_text(": ") else panic("it's blank")
  Response {
    is_home: place == "At your home",
    gauge,
    ring: app.game.ring,
    suspect: app.game.suspect,
    refusal: app.game.refusal,
    is_marked: app.game.mark is not none,
  }
}

// Tries the cell that a point is in, from its middle and from two opposite corners.
fn expect_as_shown(edit app: App, at: Point) {
  app.game.look_at(at)
  shown = cursor_cell(press(edit app, ""))
  (lake, camera) = (app.game.mystery.lake, camera_of(app.game))
  (column, row) = camera.cell_of(at)
  middle = camera.middle_of(column, row)
  response = response_at(app, middle)
  for corner in [-0.49, 0.49] {
    expect response_at(app, middle + camera.cell_size() * corner) == response
  }

  expect response.is_home == shown.is_deck()
  if response.is_home {
    expect response.ring is some(ring) and ring.crest.height >= 20.0
  }

  is_land = not shown.is_deck() and not lake.shore.is_water(middle)
  is_ringed = response.ring is some(ring) and camera.cell_of(ring.center()) == (column, row)
  expect response.is_marked == (not is_land and (is_ringed or app.game.zoom >= 2))
  expect (response.refusal == :not_water) == is_land
  if is_land { expect response.ring is none } else { expect response.gauge != "dry land" }

  if shown.is_hull() and not shown.has_dots() {
    suspect = response.suspect else panic("no boat was named")
    fix = lake.boats[suspect].track[photo_tick]
    expect camera.cell_of(fix.at) == (column, row) and arrow(fix.heading) == shown.glyph
    expect response.gauge.starts_with("{name_of(suspect)}, ")
  }
}

// A point on the water's edge, due north or south of `at`.
fn shore_beyond(lake: Lake, at: Point) -> Point {
  var edge = at
  while lake.shore.is_water(edge) {
    edge.y += if at.y < 0.0 { -1.0 } else { 1.0 }
  }

  edge
}

test "the gauge and the keys go by the cursor's cell, as it's shown" (number: u32, level: Level) {
  set_time_limit(120s)
  var app = past_briefing(Game(number, level))
  lake = app.game.mystery.lake
  boats = lake.boats.map(boat => boat.track[photo_tick].at)

  // From far out, the boat that's most easily mistaken is the one with the nearest neighbor.
  crowded = boats.min_by(at => boats.map(other => distance(other, at)).sorted()[1])
    else panic("there are boats")
  expect_as_shown(edit app, crowded)

  _ = press(edit app, "+".repeat(Int(number) % (max_zoom + 1)))
  edge_of_deck = lake.home + direction(F64(number)) * 3.5
  for at in [lake.home, edge_of_deck, boats[0], shore_beyond(lake, boats[0])] {
    expect_as_shown(edit app, at)
  }
}

test "close up, every cell across a wide crest reads as that crest" {
  var app = past_briefing(Game(6, :calm))
  _ = press(edit app, "+++++KKllll")
  for _ in 0..7 {
    expect cursor_cell(press(edit app, "")).has_dots()
    [reading] = readings_in(gauge_of(press(edit app, ""))) else panic("it doesn't read one crest")
    expect reading.height.is_near(56.0, 0.2) and reading.direction == direction_of("→")
    _ = press(edit app, "h")
  }

  expect cursor_cell(press(edit app, "")).glyph == ' '
  expect gauge_of(press(edit app, "")).ends_with(": calm water")
}

test "the ring is as exact from the edge of a wide crest as from its middle" {
  var app = past_briefing(Game(6, :calm))
  expect message_after(edit app, "+++++KKllll" + each("hh", "") + "r<<<<")
    == "If the crest is 20 s old, it came 30 m, from a boat doing 39 km/h"
}

test "p pins a wide crest from its edge, filtered or not, and the home reads only what's under it" {
  var app = past_briefing(Game(7, :calm))
  expect message_after(edit app, each("", "f") + "+++++Kllllllp") == "Pin 1: 31.6 cm ↖"
  expect gauge_of(press(edit app, "g")) == "At your home: crests of 31.2 cm ↖, 4.3 cm ↗, 1.9 cm →"
}

test "a crest that's drawn at the shore can be read, ringed and pinned" {
  var app = past_briefing(Game(9, :calm))
  [reading] =
    readings_in(gauge_of(press(edit app, "LLLLLKk"))) else panic("it doesn't read one crest")
  expect cursor_cell(press(edit app, "")).glyph == '⠉' and reading.height.is_near(2.3, 0.2)
  expect message_after(edit app, "p").starts_with("Pin 1: {reading.height} cm ")
  expect message_after(edit app, "r").starts_with("If the crest is 0 s old")
}

test "a pin on a crest at the shore keeps its reading where, close up, it's on land" {
  var app = past_briefing(Game(9, :calm))
  frame = press(edit app, "LLLLLKkp+++++e")
  expect gauge_of(frame) == "485 m from home: dry land" and message_of(frame) == "Pin 1: 2.3 cm ↑"
}

test "the cursor stops at the edge of the picture, though the screen shows land beyond it" {
  var app = past_briefing(Game(7, :calm))
  for (key, column, meters) in [("L", 74, 570), ("H", 5, 630)] {
    frame = press(edit app, key.repeat(20))
    expect cursor_in(picture_of(frame)).0 == column
    expect gauge_of(frame) == "{meters} m from home: dry land"
  }
}

test "after the cursor has touched an edge, each key still moves it by one cell" {
  (size, start, there, back, (across, down)) =
    each(((80, 24), "KKK+", "j", "k", (0, 1)), ((60, 24), "HHHHHHHHHHHH+", "l", "h", (1, 0)))
  var app = past_briefing(Game(7, :calm))
  (column, row) = cursor_in(picture_of(press(edit app, start, size)))
  for (key, steps) in [(there, [1, 2, 3, 4, 5, 6, 7, 8]), (back, [7, 6, 5, 4, 3, 2, 1, 0])] {
    for step in steps {
      expect cursor_in(picture_of(press(edit app, key, size)))
        == (column + step * across, row + step * down)
    }
  }
}

// A cell's column and row on the whole lake, which stay the same as the camera pans.
fn lake_cell(at: Point, zoom: Zoom, size: (Int, Int)) -> (Int, Int) {
  Camera { ..Camera(at, zoom, size.0, size.1 - 4), first_column: 0, first_row: 0 }.cell_of(at)
}

// A case with no boat but its culprit, which is quick to draw.
fn quiet_game() -> Game {
  mystery = Game(7, :calm).mystery
  Game.of(Mystery.of(Lake { ..mystery.lake, boats: [mystery.culprit_boat()] }), 7, :calm)
}

const moving_keys: [(Str, Int, Int); 8] = [
  ("h", -1, 0),
  ("j", 0, 1),
  ("k", 0, -1),
  ("l", 1, 0),
  ("H", -5, 0),
  ("J", 0, 5),
  ("K", 0, -5),
  ("L", 5, 0),
]

type Columns = Int where 1 <= it <= 130
type Rows = Int where 5 <= it <= 45

test "a key moves the cursor just one cell, or five with Shift, unless the edge stops it" (
  columns: Columns,
  rows: Rows,
  zoom: Zoom,
) {
  set_time_limit(120s)
  size = (columns, rows)
  var app = past_briefing(quiet_game())
  _ = press(edit app, "+".repeat(zoom), size)
  corner = point(600.0, 330.0)
  ((left, top), (right, bottom)) = (lake_cell(-corner, zoom, size), lake_cell(corner, zoom, size))

  // The corners and the middle of the lake are apt to be on a line between cells.
  for start in [-corner, corner, point(0.0, 0.0), app.game.cursor] {
    for (key, across, down) in moving_keys {
      app.game.look_at(start)
      for _ in 0..4 {
        (column, row) = lake_cell(app.game.cursor, zoom, size)
        _ = press(edit app, key, size)
        expect lake_cell(app.game.cursor, zoom, size)
          == ((column + across).clamp(left, right), (row + down).clamp(top, bottom))
      }
    }
  }
}

test "from a corner, single steps reach every row and column of the picture" {
  set_time_limit(120s)
  (size, zoom) = (each((80, 24), (60, 24), (100, 30)), each(0..=2))
  var app = past_briefing(quiet_game())
  _ = press(edit app, "+".repeat(zoom), size)
  corner = point(600.0, 330.0)
  ((left, top), (right, bottom)) = (lake_cell(-corner, zoom, size), lake_cell(corner, zoom, size))
  app.game.look_at(-corner)
  for row in top + 1..=bottom {
    _ = press(edit app, "\x1b[B", size)
    expect lake_cell(app.game.cursor, zoom, size) == (left, row)
  }

  for column in left + 1..=right {
    _ = press(edit app, "\x1b[C", size)
    expect lake_cell(app.game.cursor, zoom, size) == (column, bottom)
  }
}
