import ./boat { wake_ticks }
import ./camera { max_zoom }
import ./deal { Level, deal }
import ./screen {
  camera_of, direction_of, message_after, message_of, past_briefing, press, readings_in,
}
import ./trail { Trail }

test "every boat in the picture reads as its own name, speed and heading, within the limit" {
  var game = Game(5, :regatta)
  for number, boat in copy game.mystery.lake.boats {
    fix = boat.track[photo_tick]
    game.look_at(fix.at)
    (line, _) = reading(game, Camera(game.cursor, 3, 80, 20)).cut_text("; ")
    speed = (fix.speed * 3.6).round()
    (_, some(heading)) =
      line.cut_text(": {name_of(number)}, doing {speed} km/h ") else panic("it says {line}")
    expect speed <= 15.0 and direction_of(heading).dot(fix.heading) > 0.92
  }
}

test "the scale bar is as long as it says, to the nearest cell" {
  var game = Game(1, :calm)
  for _ in 0..=max_zoom {
    camera = camera_of(game)
    text = scale(game, camera)
    [_, bar, meters, "m"] = text.words().list() else panic("it says {text}")
    length = F64(2 * bar.char_count()) * camera.meters_per_dot
    expect meters.to_float() is some(said) and said.is_near(length, camera.meters_per_dot)
    game.zoom_in()
  }
}

test "the twin of the wave at the home can be measured when a boat is beside it" {
  var game = Game(4, :calm)
  twin = Trail(game.mystery.culprit_boat(), game.mystery.wave()).twin
  game.look_at(twin.at)
  line = reading(game, Camera(game.cursor, 2, 80, 20))
  expect line.contains("Heron")
  expect readings_in(line).first() is some(crest) and crest.height.is_near(twin.height, 1.0)
}

// What the replay says at each of its moments, from the first.
fn narrations(number: u32, level: Level) -> List<Text> {
  var game = Game(number, level)
  game.look_at(game.mystery.lake.boats[0].track[photo_tick].at)
  camera = Camera(game.cursor, 3, 80, 20)
  game.name_suspect(camera)
  game.mark_place(camera)
  game.accuse()
  game.confirm()
  game.rewind(90)
  game.play_or_pause()

  var lines = List<Text>()
  while game.is_playing {
    lines.push(narration(game))
    game.advance()
  }

  lines
}

test "the replay doesn't scold a boat for doing the limit" {
  mystery = deal(5, :calm)
  expect mystery.culprit_boat().track.any(fix => 15.0 < fix.speed * 3.6 < 15.5)
  expect not narrations(5, :calm).any(line => line.contains("doing 15 km/h! The limit is 15."))
}

test "the replay scolds just when the speed that it gives is over the limit" (number: u32) {
  set_time_limit(120s)
  mystery = deal(number, :calm)
  track = mystery.culprit_boat().track[wake_ticks..]
  for index, line in narrations(number, :calm) {
    (_, some(rest)) = line.cut_text(" is doing ") else panic("it says {line}")
    said = rest.words().first()?.to_float() else panic("it says {line}")
    speed = track[index].speed * 3.6
    expect said.is_near(speed, 1.0)
    expect (said > 15.0) == (speed > 15.0) and (said > 15.0) == line.ends_with("! The limit is 15.")
  }
}

test "at 60 columns, the title makes room for the whole scale" {
  var app = past_briefing(Game(54321, :regatta))
  expect press(edit app, "").text().starts_with(" Whose Wake Was That · Case 54321 · regatta  ")
  for zoom, (cells, meters) in [(10, 200), (10, 100), (10, 50), (8, 20), (16, 20), (16, 10)] {
    top = press(edit app, if zoom == 0 { "" } else { "+" }, (60, 24)).text().lines()[0].trim()
    expect top.starts_with("Case 54321 · regatta  ")
    expect top.ends_with(" ×{1 << zoom}  {"━".repeat(cells)} {meters} m")
  }
}

test "at 60 columns, the ring's line keeps its speed" {
  var app = past_briefing(Game(7, :calm))
  expect message_after(edit app, "r<<<<<<<<,")
    == "If the crest is 41 s old, it came 62 m, from a boat doing 35 km/h"
  expect message_of(press(edit app, "", (60, 24)))
    == "If 41 s old, it came 62 m, from a boat doing 35 km/h"
}

test "at 40 and 24 columns, the ring's line is just its three figures" {
  var app = past_briefing(Game(7, :calm))
  expect message_of(press(edit app, "r<<<<<<<<,", (each(40, 24), 24))) == "41 s, 62 m, 35 km/h"
}

type Columns = Int where 60 <= it <= 90
type Rows = Int where 5 <= it <= 60

// With this many columns, no line of text has to give way.
const wide = 120

test "from 60 columns, the scale is whole, and the title gives way no more than it must" (
  number: u32,
  columns: Columns,
  rows: Rows,
  is_filtered: Bool,
  is_closed: Bool,
) {
  set_time_limit(120s)
  var app = past_briefing(Game.of(deal(1, :calm), each(number, 4_294_967_295), :regatta))
  app.game.look_at(app.game.mystery.lake.boats[0].track[photo_tick].at)
  if is_filtered { _ = press(edit app, "f") }
  if is_closed { _ = press(edit app, "++bx\ry-----") }
  full: Text = press(edit app, "", (wide, 5)).text().cut_text("×").0.trim()
  brief = full.trim_prefix("Whose Wake Was That · ")
  for _ in 0..=max_zoom {
    whole_scale = scale(app.game, camera_of(app.game, (columns, rows)))
    top = press(edit app, "", (columns, rows)).text().lines()[0].trim()
    expect top.ends_with(" {whole_scale}")

    // There's a blank column at each end of the line.
    (shown, room) = (top.trim_suffix(whole_scale).trim(), columns - 3 - whole_scale.char_count())
    if full.char_count() <= room {
      expect shown == full
    } else if brief.char_count() <= room {
      expect shown == brief
    } else {
      expect shown.ends_with("…") and brief.starts_with(shown.trim_suffix("…"))
      expect shown.char_count() >= room - 1
    }

    app.game.zoom_in()
  }
}

// The numbers in a line, each with the word after it.
fn figures_in(line: Str) -> List<Text> {
  words = line.words().list()
  List
    .filled_by(words.size - 1, at => "{words[at]} {words[at + 1].trim_suffix(",")}")
    .filter(pair => pair[0].is_digit())
}

test "the ring's line gives its age, distance and speed, and is only shortened if it must be" (
  number: u32,
  seconds: i8,
) {
  set_time_limit(120s)
  var app = past_briefing(Game(number, :calm))
  _ = press(edit app, "r")
  app.game.wind_back(seconds)
  full = message_of(press(edit app, "", (wide, 24)))
  expect figures_in(full).map(pair => pair.cut(' ').1 else "") == ["s", "m", "km/h"]
  for columns in [24, 40, 52, 53, 54, 55, 60, 62, 63, 64, 65, 66, 67, 68] {
    line = message_of(press(edit app, "", (columns, 24)))
    expect figures_in(line) == figures_in(full) and not line.contains("…")
    expect (line == full) == (1 + full.char_count() <= columns)
  }
}
