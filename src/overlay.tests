import ./boat { photo_tick }
import ./camera { Camera }
import ./geometry { point }
import ./screen { Cell, camera_of, past_briefing, picture_of, press }

// The middle of each cell of the picture that passes a test, on the lake.
fn places_where(picture: [List<Cell>], camera: Camera, is_wanted: fn(Cell) -> Bool) -> List<Point> {
  var places = List<Point>()
  for row, cells in picture {
    for column, cell in cells {
      if is_wanted(cell) { places.push(camera.middle_of(column, row)) }
    }
  }

  places
}

test "the X and the suspect's brackets stay on what will be judged, as the cursor moves on" {
  var app = past_briefing(Game(5, :calm))
  boat = app.game.mystery.culprit_boat().track[photo_tick].at
  place = boat + point(10.0, 30.0)
  app.game.look_at(boat)
  _ = press(edit app, "++b")
  app.game.look_at(place)
  picture = picture_of(press(edit app, "xLj\r"))
  camera = camera_of(app.game)
  (column, row) = camera.cell_of(boat)
  expect picture[row][column - 1].glyph == '»' and picture[row][column + 1].glyph == '«'
  expect places_where(picture, camera, cell => cell.glyph == 'X').map(at => camera.cell_of(at))
    == [camera.cell_of(place)]
}

test "the name beside a boat is the one that it's accused by" {
  var app = past_briefing(Game(5, :calm))
  _ = press(edit app, "+++++")
  var labeled = 0
  for number, boat in copy app.game.mystery.lake.boats {
    at = boat.track[photo_tick].at
    app.game.look_at(at)
    frame = press(edit app, "b")
    expect frame.text().contains("You suspect {name_of(number)}.")

    // The suspect's name has a color of its own. It's left out if there's no room for it.
    label = picture_of(frame)
      .flat_map(cells => cells.filter(cell => cell.style.color == accused_color.color()))
      .filter(cell => cell.glyph is not '»' | '«')
      .map(cell => "{cell.glyph}")
      .join("")
    if label.is_empty() { continue }

    expect label == name_of(number)
    labeled += 1
  }

  expect labeled >= 20
}

test "the replay picks out the culprit's wake, and draws in red just where it sped" {
  var app = past_briefing(Game(each(1, 5), :calm))
  boat = copy app.game.mystery.culprit_boat()

  // It shows the truth, whoever was accused.
  app.game.look_at(app.game.mystery.lake.boats[0].track[photo_tick].at)
  picture = picture_of(press(edit app, "++bx\ry" + ">".repeat(14)))
  camera = camera_of(app.game)
  reach = 2.0 * camera.reach()

  fast = boat.track.filter(fix => fix.speed * 3.6 > 15.0)
  red = places_where(picture, camera, cell => cell.style.color == speeding_color.color())
  expect red.all(at => fast.any(fix => distance(fix.at, at) < reach))
  expect fast.all(fix => red.any(at => distance(fix.at, at) < reach))

  wake = boat.arm(:port_side, photo_tick) + boat.arm(:starboard, photo_tick)
  tinted = places_where(picture, camera, cell => cell.style.color == guilty_wake_color.color())
  expect tinted.size > 20 and tinted.all(at => wake.any(crest => distance(crest.at, at) < reach))
}
