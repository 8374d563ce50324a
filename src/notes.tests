// Notes, as they're made and read through the keys and the screen.
import extra/tui { Frame }
import ./camera { Camera, max_zoom }
import ./deal { Level }
import ./game { Game }
import ./screen { gauge_of, message_of, past_briefing, press, readings_in }
import ./view { App }

// Marigold is the culprit.
fn case_7() -> App {
  var app = App { game: Game(7, :calm) }
  _ = press(edit app, " ++")
  app
}

fn message_after(edit app: App, keys: Str) -> Text { message_of(press(edit app, keys)) }

test "p goes round the crests that the gauge lists, and u takes the pin away" {
  var app = case_7()
  for reading in ["31.2 cm ↖", "4.3 cm ↗", "1.9 cm →", "31.2 cm ↖"] {
    expect message_after(edit app, "p") == "Pin 1: {reading}"
  }

  expect message_after(edit app, "u").starts_with("It takes a 20 cm wave to spill soup. ")
  expect app.game.cursor == app.game.mystery.lake.home
  expect message_after(edit app, each("u", "e")) == "There are no pins."
  expect message_after(edit app, "gHHp") == "There's no crest here to pin."
}

test "e goes to the last pin, and u to the one before" {
  var app = case_7()
  expect message_after(edit app, "gLKp") == "Pin 1: 10.9 cm ↖"
  expect message_after(edit app, "gLLllKKp") == "Pin 2: 7.1 cm ↖"
  expect gauge_of(press(edit app, "ge")).contains(" of 7.1 cm ↖")
  frame = press(edit app, "u")
  expect message_of(frame) == "Pin 1: 10.9 cm ↖" and gauge_of(frame).contains("10.9 cm ↖")
}

test "any other key between, even one that does nothing, makes the next p a new pin" {
  var app = case_7()
  between = each("z", "g", "tt", "+-", ",", "e", "b", "\r", "\t", "P", "\x1b[15~", "? ", "?p ")
  expect message_after(edit app, "pp{between}p") == "Pin 2: 31.2 cm ↖"
  expect app.game.pins[0].height.is_near(4.3, 0.05)
}

test "a p that's refused leaves the pins alone, however often it's pressed" {
  var app = case_7()
  expect message_after(edit app, "pgHHppg") == "Pin 1: 31.2 cm ↖"
}

test "the ring and a suspect come before a pin on the message line, and an X doesn't" {
  var app = case_7()
  expect message_after(edit app, "rp").starts_with("If the crest is 0 s old")
  expect message_after(edit app, "rx") == "Pin 1: 31.2 cm ↖"
  expect message_after(edit app, "ghhKkb").starts_with("You say that Kingfisher")
}

test "beside a boat, p doesn't go on to crests that the gauge has no room for" {
  var app = case_7()
  expect gauge_of(press(edit app, "ghhKk")).ends_with("crests of 6.1 cm ↖ and more")
  for _ in 0..3 { expect message_after(edit app, "p") == "Pin 1: 6.1 cm ↖" }
}

test "p gives just the gauge's readings, and goes where the ring does" (number: u32, level: Level) {
  set_time_limit(120s)
  var start = past_briefing(Game(number, level))
  _ = press(edit start, "+".repeat(Int(number) % (max_zoom + 1)))
  for keys in ["", "l", "Hk", "LJ", "HHj", "LLK"] {
    var app = copy start
    gauge = gauge_of(press(edit app, keys))
    (_, some(listed)) = gauge.trim_suffix(" and more").cut_text(" of ") else {
      expect message_after(edit app, "p") == "There's no crest here to pin."
      continue
    }

    readings = listed.split_text(", ")
    for reading in readings + [readings[0]] {
      expect message_after(edit app, "p") == "Pin 1: {reading}"
    }

    _ = press(edit app, "re")
    expect app.game.ring is some(ring) and ring.center() == app.game.cursor
  }
}

test "the keys for notes end the bare view, even when they're refused" {
  var app = case_7()
  _ = press(edit app, each("p", "HH") + "t" + each("p", "e", "u"))
  expect not app.game.is_bare
}

test "notes can't be changed during the question, and outlast it" {
  var app = case_7()
  asked = press(edit app, "gLKpghhKkbx\r")
  pins = copy app.game.pins
  expect press(edit app, "pue").runs() == asked.runs()
  _ = press(edit app, "n")
  expect app.game.pins == pins
}
