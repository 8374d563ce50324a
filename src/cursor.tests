// The cursor is a point on the lake, but the player only sees which cell it's in. So the line under
// the picture and the keys have to go by what's between the brackets.
import ./boat { photo_tick }
import ./camera { Camera }
import ./game { Game }
import ./screen { Cell, gauge_of, past_briefing, picture_of, press, readings_in }
import ./view { App }

fn camera_of(app: App) -> Camera { Camera(app.game.cursor, app.game.zoom, 80, 20) }

fn between_brackets(edit app: App) -> Cell {
  (column, row) = camera_of(app).cell_of(app.game.cursor)
  picture_of(press(edit app, ""))[row][column]
}

test "from far out, b names the boat between the brackets, and not one in the next cell" {
  var app = past_briefing(Game(23, :calm))
  gauge = gauge_of(press(edit app, "Hhhkk"))
  culprit = app.game.mystery.lake.boats[app.game.mystery.culprit()].track[photo_tick].at
  expect camera_of(app).cell_of(culprit) == camera_of(app).cell_of(app.game.cursor)
  expect between_brackets(edit app).is_hull()
  expect gauge.contains(": Alibi, doing ")
  expect press(edit app, "b").text().contains("You suspect Alibi.")
}

test "with the home between the brackets, the ring goes on its wave, and not on one nearby" {
  var app = past_briefing(Game(1, :busy))
  wave = readings_in(gauge_of(press(edit app, "")))[0]
  expect press(edit app, "++l--").text().contains("[⌂]")
  _ = press(edit app, "r")
  expect app.game.ring is some(ring) and ring.crest.height.is_near(wave.height, 0.051)
}

test "a cell by the shore that shows a crest isn't called dry land" {
  var app = past_briefing(Game(1, :calm))
  gauge = gauge_of(press(edit app, "hhhJjjjj"))
  expect between_brackets(edit app).has_dots()
  expect not readings_in(gauge).is_empty()
  expect press(edit app, "x").text().contains("[X]")
}
