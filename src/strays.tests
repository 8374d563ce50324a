// What the pins show once the case is closed.
import extra/tui { Frame }
import ./boat { Boat, photo_tick }
import ./cases { accuse_marigold, case_7 }
import ./deal { Level }
import ./game { Game }
import ./geometry { distance }
import ./names { name_of }
import ./screen { camera_of, message_after, on_terminal, past_briefing, picture_of, press }
import ./view { App }
import ./water { Crest, Side }

// Case 7, won after making these notes.
fn case_7_won(notes: Str) -> App {
  var app = case_7()
  expect message_after(edit app, "{notes}{accuse_marigold}y").starts_with("Solved! It was Marigold")
  app
}

const green: tui.Color = :rgb(0, 140, 0)
const red: tui.Color = :rgb(200, 0, 0)

// What's behind each pin's cell, all of which have to be on the screen.
fn pin_colors(game: Game, frame: Frame) -> List<tui.Color> {
  picture = picture_of(frame)
  game.pins.map(pin => {
    (column, row) = camera_of(game).cell_of(pin.crest.at)
    picture[row][column].style.background
  })
}

fn colors_after(edit app: App, keys: Str) -> List<tui.Color> {
  frame = press(edit app, keys)
  pin_colors(app.game, frame)
}

fn basic_colors(edit app: App) -> List<tui.Color> {
  frame = on_terminal(press(edit app, "", palette: :ansi16), :ansi16)
  pin_colors(app.game, frame)
}

const two_strays = "gLKpgLLllKKppgLpgLLLLLKKKkkko"

test "e stops the replay on the picture and the first stray, and the strays are red" {
  var app = case_7_won(two_strays)
  expect app.game.is_playing
  expect message_after(edit app, each("e", "te")) == "Pin 2 strayed onto Slow Poke's wake."
  expect app.game.now == photo_tick and not app.game.is_playing
  expect app.game.cursor == app.game.pins[1].crest.at
  expect app.game.pins[1].crest.height.is_near(4.6, 0.05)
  expect colors_after(edit app, "") == [green, red, red]
  expect basic_colors(edit app) == [:green, :red, :red]
}

test "after the verdict, notes can't be changed, and the next case has none" {
  var app = case_7_won(two_strays + "ghhKko")
  reviewed = press(edit app, "e")
  expect press(edit app, each("p", "u", "o")).runs() == reviewed.runs()
  expect message_after(edit app, "ne") == "There are no pins." and app.game.ruled_out.is_empty()
}

test "pins and their line show only at the picture's moment" {
  var app = case_7_won(two_strays), plain = case_7_won("")
  _ = press(edit app, "e")
  plain.game.look_at(app.game.cursor)
  _ = press(edit plain, ">".repeat(20))
  expect picture_of(press(edit app, ",")) == picture_of(press(edit plain, ","))
  expect colors_after(edit app, ".") == [green, red, red]
}

test "a pin on the other side of the wake is true, and the verdict returns when the cursor moves" {
  var app = case_7_won("gLKpgLLLLLllljjjp")
  expect app.game.pins[1].crest.height.is_near(31.4, 0.05)
  for keys in ["e", "+", "-", ",", "."] {
    expect message_after(edit app, keys) == "No pin strayed from Marigold's wake."
  }

  expect app.game.cursor == app.game.pins[1].crest.at
  expect colors_after(edit app, "") == [green, green]
  expect message_after(edit app, "h").starts_with("Solved! ")
}

test "a pin on another crest under the deck strayed" {
  var app = case_7_won("pp")
  expect message_after(edit app, "e") == "Pin 1 strayed onto Kingfisher's wake."
}

test "a cell with a stray and a true pin is red, and not the deck's red" {
  var app = case_7_won(each("ppgp", "pgpp"))
  expect colors_after(edit app, "e-----") == [red, red]
  expect basic_colors(edit app) == [:numbered(9), :numbered(9)]
}

test "with no pins, e only says so, until a key works" {
  var app = case_7_won("")
  _ = press(edit app, "t")
  before = copy app.game
  expect message_after(edit app, "e") == "There are no pins."
  expect app.game.is_playing and app.game.is_bare
  expect app.game.now == before.now and app.game.cursor == before.cursor
  expect message_after(edit app, each("h", " ", ",", "+")).starts_with("Solved! ")
}

test "the key row offers e just if there are pins" {
  notes = each("", "p")
  var app = case_7_won(notes)
  expect press(edit app, "", (each(60, 80), 24)).text().contains("e check pins") == (notes == "p")
}

// How unlike a crest the nearest point of a boat's wake is. The height counts too, since two wakes
// may cross right at a pin, as they do at the home.
fn mismatch(boat: Boat, crest: Crest) -> F64 {
  var least = F64.infinity()
  for side in Side.all {
    arm = boat.arm(side, photo_tick)
    for age in 1..arm.size {
      nearest = arm[age - 1].nearest_toward(arm[age], crest.at)
      least = min(least, distance(nearest.at, crest.at) + (nearest.height - crest.height).abs())
    }
  }

  least
}

fn maker_of(game: Game, crest: Crest) -> Int {
  game.mystery.lake.boats.find_where(boat => mismatch(boat, crest) < 0.000001)
    else panic("no boat made this crest")
}

test "win or lose, the boat that's blamed made the first stray's crest" (
  number: u32,
  level: Level,
) {
  set_time_limit(120s)
  var app = past_briefing(Game(number, level))
  _ = press(edit app, ["p", "p+lpgpp", "+pHppgJp", "pKppgLppp"][number % 4])
  app.game.look_at(app.game.mystery.lake.boats[0].track[photo_tick].at)
  message = message_after(edit app, "+++bx\rye")
  makers = app.game.pins.map(pin => maker_of(app.game, pin.crest))
  culprit = app.game.mystery.culprit()
  if makers.find_where(maker => maker != culprit) is some(at) {
    expect message == "Pin {at + 1} strayed onto {name_of(makers[at])}'s wake."
    expect app.game.cursor == app.game.pins[at].crest.at
  } else {
    expect message == "No pin strayed from {name_of(culprit)}'s wake."
  }
}
