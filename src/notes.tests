// Notes, as they're made and read through the keys and the screen.
import colors { ColorSupport }
import extra/tui
import ./boat { photo_tick }
import ./camera { max_zoom }
import ./cases { case_7 }
import ./deal { Level }
import ./game { Game }
import ./geometry { Point, distance }
import ./screen {
  Cell, camera_of, gauge_of, message_after, message_of, on_terminal, past_briefing, picture_of,
  press,
}
import ./view { App }

test "p goes round the crests that the gauge lists, and u takes the pin away" {
  var app = case_7()
  for reading in ["31.2 cm ↖", "4.3 cm ↗", "1.9 cm →", "31.2 cm ↖"] {
    expect message_after(edit app, "p") == "Pin 1: {reading}"
  }

  expect message_after(edit app, "u").starts_with("It takes a 20 cm wave to spill soup. ")
  expect app.game.cursor == app.game.mystery.lake.home
  expect message_after(edit app, each("u", "e")) == "There are no pins."
  expect message_after(edit app, "gHHp") == "There's no crest here to pin."
}

test "e goes to the last pin, and u to the one before" {
  var app = case_7()
  expect message_after(edit app, "gLKp") == "Pin 1: 10.9 cm ↖"
  expect message_after(edit app, "gLLllKKp") == "Pin 2: 7.1 cm ↖"
  expect gauge_of(press(edit app, "ge")).contains(" of 7.1 cm ↖")
  frame = press(edit app, "u")
  expect message_of(frame) == "Pin 1: 10.9 cm ↖" and gauge_of(frame).contains("10.9 cm ↖")
}

test "any other key between, even one that does nothing, makes the next p a new pin" {
  var app = case_7()
  between = each("z", "g", "tt", "+-", ",", "e", "b", "\r", "\t", "P", "\x1b[15~", "? ", "?p ")
  expect message_after(edit app, "pp{between}p") == "Pin 2: 31.2 cm ↖"
  expect app.game.pins[0].crest.height.is_near(4.3, 0.05)
}

test "a p that's refused leaves the pins alone, however often it's pressed" {
  var app = case_7()
  expect message_after(edit app, "pgHHppg") == "Pin 1: 31.2 cm ↖"
}

test "the ring and a suspect come before a pin on the message line, and an X doesn't" {
  var app = case_7()
  expect message_after(edit app, "rp").starts_with("If the crest is 0 s old")
  expect message_after(edit app, "rx") == "Pin 1: 31.2 cm ↖"
  expect message_after(edit app, "ghhKkb").starts_with("You say that Kingfisher")
}

test "beside a boat, p doesn't go on to crests that the gauge has no room for" {
  var app = case_7()
  expect gauge_of(press(edit app, "ghhKk")).ends_with("crests of 6.1 cm ↖ and more")
  for _ in 0..3 { expect message_after(edit app, "p") == "Pin 1: 6.1 cm ↖" }
}

test "p gives just the gauge's readings, and goes where the ring does" (number: u32, level: Level) {
  set_time_limit(120s)
  var start = past_briefing(Game(number, level))
  _ = press(edit start, "+".repeat(Int(number) % (max_zoom + 1)))
  for keys in ["", "l", "Hk", "LJ", "HHj", "LLK"] {
    var app = copy start
    gauge = gauge_of(press(edit app, keys))
    (_, some(listed)) = gauge.trim_suffix(" and more").cut_text(" of ") else {
      expect message_after(edit app, "p") == "There's no crest here to pin."
      continue
    }

    readings = listed.split_text(", ")
    for reading in readings + [readings[0]] {
      expect message_after(edit app, "p") == "Pin 1: {reading}"
    }

    _ = press(edit app, "re")
    expect app.game.ring is some(ring) and ring.center() == app.game.cursor
  }
}

test "the keys for notes end the bare view, even when they're refused" {
  var app = case_7()
  _ = press(edit app, each("p", "HH") + "t" + each("p", "e", "u", "o"))
  expect not app.game.is_bare
}

test "notes can't be changed during the question, and outlast it" {
  var app = case_7()
  asked = press(edit app, "gLKpgLLLLLKKKkkkoghhKkbx\r")
  (pins, ruled_out) = (copy app.game.pins, copy app.game.ruled_out)
  expect press(edit app, "pueo").runs() == asked.runs()
  _ = press(edit app, "n")
  expect app.game.pins == pins and app.game.ruled_out == ruled_out and ruled_out.size == 1
}

fn picture_on(edit app: App, size: (Int, Int), palette: ColorSupport) -> List<List<Cell>> {
  picture_of(on_terminal(press(edit app, "", size, palette), palette))
}

// The same view of the same game, with no pins.
fn unpinned(take app: App) -> App {
  (cursor, is_bare) = (app.game.cursor, app.game.is_bare)
  while not app.game.pins.is_empty() { app.game.remove_last_pin() }
  app.game.look_at(cursor)
  if is_bare { app.game.toggle_bare() }
  app
}

// How far a point is from a straight line between two others.
fn distance_to_line(at: Point, from: Point, to: Point) -> F64 {
  way = to - from
  distance(at, from + way * ((at - from).dot(way) / way.length_squared()).clamp(0.0, 1.0))
}

// Four pins, of which the last is under the deck, with an X and a suspect.
const noted = "gLKpgLLllKKpgLpgpppgLxghhKkbgK"

test "pins and their line show in any colors, on their spots, and change nothing that's drawn" {
  set_time_limit(120s)
  var app = case_7()
  _ = press(edit app, noted + "--" + "+".repeat(each(0..=max_zoom)))
  (size, palette) = each(
    ((80, 24), ColorSupport.true_color),
    ((80, 24), :ansi256),
    ((60, 24), :ansi16),
    ((131, 43), :no_color),
  )
  var plain = unpinned(app)
  (with_pins, without) =
    (picture_on(edit app, size, palette), picture_on(edit plain, size, palette))
  camera = camera_of(app.game, size)
  home = app.game.mystery.lake.home
  stops = [home] + app.game.pins.map(pin => pin.crest.at)
  pin_cells = stops[1..].map(at => camera.cell_of(at))
  legs = List.filled_by(app.game.pins.size, at => (stops[at], stops[at + 1]))

  var marked = List<(Int, Int)>(), pin_looks = List<Look>(), line_looks = List<Look>()
  for row, cells in with_pins {
    for column, cell in cells {
      before = without[row][column]
      expect cell.glyph == before.glyph
      if cell.glyph != ' ' {
        expect cell.style.color == before.style.color and cell.style.bold == before.style.bold
      }

      is_pin = pin_cells.has((column, row))
      if look_of(cell) == look_of(before) {
        expect not is_pin
        continue
      }

      expect palette is :no_color or cell.glyph == ' ' or cell.style.background != cell.style.color
      middle = camera.middle_of(column, row)
      expect legs.any(((from, to)) => distance_to_line(middle, from, to) <= camera.reach())
      marked.push((column, row))
      if is_pin { pin_looks.push(look_of(cell)) } else { line_looks.push(look_of(cell)) }
    }
  }

  expect not pin_looks.any(look => line_looks.has(look))

  // The line has no gaps.
  marked.push(camera.cell_of(home))
  for (from, to) in legs {
    for step in 0..=50 {
      (column, row) = camera.cell_of(from.mix(to, F64(step) / 50.0))
      if not (1 <= column < camera.columns - 1 and 1 <= row < camera.rows - 1) { continue }

      expect marked.any(((x, y)) => (x - column).abs() <= 1 and (y - row).abs() <= 1)
    }
  }
}

// What a note can change of a cell.
data Look { background: tui.Color, is_underlined: Bool, is_reversed: Bool }

fn look_of(cell: Cell) -> Look {
  Look {
    background: cell.style.background,
    is_underlined: cell.style.underline,
    is_reversed: cell.style.reverse,
  }
}

test "bare water looks the same with pins as without" {
  var app = case_7()
  _ = press(edit app, "gLKpgLLllKKpt--" + "+".repeat(each(0..=max_zoom)))
  var plain = unpinned(app)
  expect picture_of(press(edit app, "")) == picture_of(press(edit plain, ""))
}

test "the line leaves the deck its color" {
  var app = case_7()
  _ = press(edit app, "gLKpg+++")
  var plain = unpinned(app)
  decks = [press(edit app, ""), press(edit plain, "")].map(frame => {
    picture_of(frame).map(cells => cells.map(cell => cell.is_deck()))
  })

  expect decks[0] == decks[1]
}

test "o rules a boat out, even the suspect, and b or another o rules it back in" {
  var app = case_7()
  expect message_after(edit app, "ghhKkb").starts_with("You suspect Kingfisher.")
  expect gauge_of(press(edit app, "o"))
    == "53 m from home: Kingfisher, ruled out; crests of 6.1 cm ↖ and more"
  expect message_after(edit app, "\r").starts_with("First name a boat: ")

  key = each("b", "o")
  frame = press(edit app, key)
  expect gauge_of(frame).contains("Kingfisher, doing 11 km/h ↑")
  expect message_of(frame).starts_with("You suspect Kingfisher.") == (key == "b")
  expect message_after(edit app, "gHHo") == "There's no boat under the cursor."
}

test "ruling out one boat, or naming it, leaves the others as they were" {
  var app = case_7()
  expect message_after(edit app, "ghhKkbgLLLLLKKKkkko").starts_with("You suspect Kingfisher.")
  expect gauge_of(press(edit app, "ghhKkbgHHbgLLLLLKKKkkk")).contains("Marigold, ruled out")
}

test "a boat that's ruled out is dull in any colors, and nothing else changes" {
  var app = case_7()
  _ = press(edit app, "ghhKk")
  var plain = copy app
  zoom = "--" + "+".repeat(each(0..=max_zoom))
  (_, _) = (press(edit app, "o" + zoom), press(edit plain, zoom))
  boat = app.game.mystery.lake.boats[app.game.ruled_out[0]].track[photo_tick].at
  app.game.look_at(boat)
  plain.game.look_at(boat)
  camera = camera_of(app.game)
  colored = picture_of(press(edit plain, ""))

  palette = each(ColorSupport.true_color, :ansi256, :ansi16, :no_color)
  (dulled, usual) =
    (picture_on(edit app, (80, 24), palette), picture_on(edit plain, (80, 24), palette))
  for row, cells in dulled {
    for column, cell in cells {
      is_boat = colored[row][column].is_hull()
        and distance(camera.middle_of(column, row), boat) <= 5.0 + camera.reach()
      expect cell.glyph == usual[row][column].glyph and (cell != usual[row][column]) == is_boat
    }
  }

  expect dulled != usual
  expect picture_of(press(edit app, "t")) == picture_of(press(edit plain, "t"))
}
