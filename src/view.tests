// Whole cases, as they're played through the keys and the screen.
import ./boat { photo_tick }
import ./deal { Level }
import ./geometry { Point, point }
import ./names { name_of }
import ./screen { gauge_of, message_after, message_of, past_briefing, press, press_in, title_of }

// Names the boat at one point, and zooms in to mark another.
fn point_out(edit app: App, boat: Point, place: Point, size: (Int, Int) = (80, 24)) {
  app.game.look_at(boat)
  _ = press(edit app, "b", size)
  app.game.look_at(place)
  for _ in 0..camera.max_zoom { app.game.zoom_in() }
  _ = press(edit app, "x", size)
}

fn point_out_truth(edit app: App, size: (Int, Int) = (80, 24)) {
  track = app.game.mystery.culprit_boat().track
  point_out(edit app, track[photo_tick].at, track[app.game.mystery.wave().made].at, size)
}

// Lets the replay run until it stops by itself, and returns how many frames that took.
fn watch(edit session: ui.Session, edit app: App) -> Int {
  var frames = 0
  while app.game.is_playing {
    session.advance(replay_frame)
    _ = press_in(edit session, edit app, "")
    frames += 1
  }

  frames
}

// Every cell of the picture with its colors, from the home at each zoom, with no marks over it.
fn bare_pictures(edit app: App) -> List<List<List<tui.Run>>> {
  _ = press(edit app, "tg-----")
  var pictures = List<List<List<tui.Run>>>()
  for _ in 0..=camera.max_zoom {
    pictures.push(copy press(edit app, "").runs()[1..21])
    _ = press(edit app, "+")
  }

  _ = press(edit app, "t")
  pictures
}

test "the screen shows the shore, the cursor on the home and the keys" {
  var app = past_briefing(Game(1, :calm))
  shown = press(edit app, "").text()
  expect shown.contains("♣") and shown.contains("[⌂]") and shown.contains("q quit")
}

test "zooming stops at both ends" {
  var app = past_briefing(Game(1, :calm))
  expect press(edit app, "++++++++").text().contains("×32")
  expect press(edit app, "--------").text().contains("×1")
}

test "= zooms in as + does" {
  var equals = past_briefing(Game(7, :calm)), plus = past_briefing(Game(7, :calm))
  expect press(edit equals, "==").runs() == press(edit plus, "++").runs()
}

test "arrows and letters move the cursor, but never out of the picture" {
  var app = past_briefing(Game(1, :calm))
  _ = press(edit app, "")
  start = app.game.cursor
  _ = press(edit app, "\x1b[Cj")
  expect app.game.cursor.x > start.x and app.game.cursor.y > start.y
  _ = press(edit app, "H".repeat(30) + "\x1b[1;2A".repeat(30))
  expect app.game.cursor == point(-600.0, -330.0)
}

test "the ring goes on the wave at the home, and the cursor follows it back" {
  var app = past_briefing(Game(1, :calm))
  home = app.game.cursor
  expect press(edit app, "").text().contains("At your home: crests of ")
  expect press(edit app, "r<<<,,.").text().contains("If the crest is 16 s old, it came 24 m")
  expect geometry.distance(app.game.cursor, home).is_near(24.0, 0.1)
  expect not press(edit app, "rg").text().contains("If the crest") and app.game.cursor == home
}

test "the right boat and place solve the case, once the accusation is confirmed" {
  var app = past_briefing(Game(1, :calm))
  name = name_of(app.game.mystery.culprit())
  point_out_truth(edit app)
  expect press(edit app, "\r").text().contains("Accuse {name} of speeding at the X?")
  expect press(edit app, "n").text().contains("You say that {name} sped at the X.")
  expect press(edit app, "y").text().contains("You say that")
  expect press(edit app, "\ry").text().contains("Solved! It was {name}")
}

test "the case in README.md plays as it's shown there" {
  var app = App { game: Game(7, :calm) }
  expect gauge_of(press(edit app, " ")) == "At your home: crests of 31.2 cm ↖, 4.3 cm ↗, 1.9 cm →"
  for (keys, message) in [
    ("++LKp", "Pin 1: 10.9 cm ↖"),
    ("LllKp", "Pin 2: 7.1 cm ↖"),
    ("LLlllKkkkb", "You suspect Marigold. Now mark where it sped, with x."),
    ("gr<<<<<<<<,", "If the crest is 41 s old, it came 62 m, from a boat doing 35 km/h"),
    ("x\r", "Accuse Marigold of speeding at the X? You get one try."),
    ("y", "Solved! It was Marigold, right where you said. They owe you soup."),
  ] {
    expect message_after(edit app, keys) == message
  }
}

test "Escape withdraws an accusation" {
  var app = past_briefing(Game(7, :calm))
  expect message_after(edit app, "==ghhKkbx\r")
    == "Accuse Kingfisher of speeding at the X? You get one try."
  expect message_after(edit app, "\x1b")
    == "You say that Kingfisher sped at the X. Enter makes the accusation."
}

test "each verdict has its own words, and only a win is green, scores and leads to a harder case" {
  (is_right_boat, is_right_place, words) = each(
    (true, true, "Solved! It was Butterwick, right where you said. They owe you soup."),
    (true, false, "It was Butterwick, but it didn't speed where you said. It gets off."),
    (false, true, "You found the place, but not the boat. It was Butterwick."),
    (false, false, "Wrong boat, wrong place. It was Butterwick."),
  )
  var app = past_briefing(Game(5, :calm))
  mystery = app.game.mystery
  (fix, name) = if is_right_boat {
    (mystery.culprit_boat().track[photo_tick], "Butterwick")
  } else {
    (mystery.lake.boats[0].track[photo_tick], "Heron")
  }

  place = if is_right_place {
    mystery.culprit_boat().track[mystery.wave().made].at
  } else {
    mystery.lake.home
  }

  point_out(edit app, fix.at, place)
  expect press(edit app, "\r").text().contains("Accuse {name} of speeding at the X?")

  is_win = is_right_boat and is_right_place
  for keys in ["y", ">".repeat(20)] {
    shown = press(edit app, keys)
    expect message_of(shown) == words
    expect shown.runs()[22][0].style.color == if is_win { :green } else { :red }
    expect shown.text().contains("Solved!") == is_win
    expect shown.text().contains("Case 5 · calm · {if is_win { 1 } else { 0 }} of 1 solved")
  }

  next = if is_win { "Case 6 · busy · 1 of 1 solved" } else { "Case 6 · calm · 0 of 1 solved" }
  expect press(edit app, "n").text().contains(next)
}

test "a wrong accusation is final" {
  var app = past_briefing(Game(1, :calm))
  point_out(
    edit app,
    app.game.mystery.culprit_boat().track[photo_tick].at,
    app.game.mystery.lake.home,
  )
  expect press(edit app, "\ry").text().contains("didn't speed where you said")
  point_out_truth(edit app)
  expect press(edit app, "\ry").text().contains("didn't speed where you said")
}

test "a key that can't do anything says why" {
  var app = past_briefing(Game(1, :calm))
  expect press(edit app, "\r").text().contains("First name a boat")
  app.game.look_at(app.game.mystery.culprit_boat().track[photo_tick].at)
  expect press(edit app, "b\r").text().contains("First mark where it sped")
  app.game.look_at(point(600.0, 330.0))
  expect press(edit app, "b").text().contains("There's no boat")
  expect press(edit app, "x").text().contains("No boat sped on dry land")
  expect press(edit app, "r").text().contains("The ring needs a crest")
  expect app.game.suspect == app.game.mystery.culprit() and app.game.mark is none
}

test "zooming out to a boat takes away the message that there's none" {
  var app = past_briefing(Game(1, :calm))
  app.game.look_at(app.game.mystery.culprit_boat().track[photo_tick].at + point(15.0, 0.0))
  expect press(edit app, "+++++b").text().contains("There's no boat")
  shown = press(edit app, "-----").text()
  expect shown.contains("km/h") and not shown.contains("There's no boat")
}

test "the replay ends on the picture that was studied, cell for cell" {
  var app = past_briefing(Game(each(1, 2), each(:calm, :regatta)))
  var session = ui.Session.new((80, 24))
  _ = press_in(edit session, edit app, each("", "f"))
  studied = bare_pictures(edit app)
  point_out_truth(edit app)
  _ = press_in(edit session, edit app, "\ry")
  expect bare_pictures(edit app) != studied

  ticks_left = photo_tick - app.game.now
  expect watch(edit session, edit app) == ticks_left and ticks_left > 60
  expect press_in(edit session, edit app, "").text().contains("This is your picture.")
  expect bare_pictures(edit app) == studied
}

test "the replay shows the culprit speeding, and can be paused, stepped and played again" {
  var app = past_briefing(Game(1, :calm))
  var session = ui.Session.new((80, 24))
  point_out_truth(edit app)
  expect press_in(edit session, edit app, "\ry").text().contains("Space pause")
  expect press_in(edit session, edit app, " ").text().contains("Space play")
  expect press_in(edit session, edit app, ">>>").text().contains("km/h! The limit is 15.")
  expect press_in(edit session, edit app, ">>").text().contains("again, but its wave rolls on.")
  expect press_in(edit session, edit app, "<".repeat(20)).text().contains("70.0 s earlier")
  expect press_in(edit session, edit app, ">".repeat(20)).text().contains("This is your picture.")
  expect press_in(edit session, edit app, ",").text().contains("1.0 s earlier")
  expect press_in(edit session, edit app, ". ").text().contains("Space pause")
    and watch(edit session, edit app) > 60
}

fn expect_replay_from_before_burst(number: u32, level: Level) {
  var app = past_briefing(Game(number, level))
  point_out_truth(edit app)
  _ = press(edit app, "\ry")
  expect app.game.mystery.culprit_boat().track[..=app.game.now].all(fix => fix.speed * 3.6 <= 15.0)
}

test "the replay starts before the culprit speeds" (number: u32, level: Level) {
  set_time_limit(120s)
  expect_replay_from_before_burst(number, level)
}

test "with the oldest wave that's dealt, the replay still starts before the culprit speeds" {
  expect photo_tick - Game(4, :regatta).mystery.wave().made == Level.regatta.oldest
  expect_replay_from_before_burst(4, :regatta)
}

test "the replay's last line gives the speed at which the wave was made" {
  var app = past_briefing(Game(5, :calm))
  point_out_truth(edit app)

  // In this case the wave is from the height of the burst.
  top_speed = app.game.mystery.culprit_boat().track.map(fix => fix.speed * 3.6).max()
    else panic("it has a track")
  shown = press(edit app, "\ry" + ">".repeat(20)).text()
  expect shown.contains("The wave Butterwick made at {top_speed.round()} km/h hits your home.")
}

test "time stands still until the case is closed" {
  var app = past_briefing(Game(1, :calm))
  var session = ui.Session.new((80, 24))
  before = press_in(edit session, edit app, "")
  session.advance(10s)
  expect press_in(edit session, edit app, " ,<").runs() == before.runs()
}

test "solving a case leads to a harder one, and failing to another as hard" {
  var app = past_briefing(Game(1, :calm))
  expect press(edit app, "n").text().contains("Case 1 · calm")
  point_out_truth(edit app)
  expect press(edit app, "\ry").text().contains("Case 1 · calm · 1 of 1 solved")
  expect press(edit app, "n").text().contains("Case 2 · busy · 1 of 1 solved")
  expect app.game.mystery.lake == Game(2, :busy).mystery.lake and app.game.suspect is none

  point_out(
    edit app,
    app.game.mystery.culprit_boat().track[photo_tick].at,
    app.game.mystery.lake.home,
  )
  expect press(edit app, "\ryn").text().contains("Case 3 · busy · 1 of 2 solved")
}

test "solving a regatta case leads to another regatta case" {
  var app = past_briefing(Game(1, :regatta))
  expect message_after(edit app, "++gHHHHHHhhJJJbgr<<<<<<<,,,,x\ry")
    == "Solved! It was Bobbin, right where you said. They owe you soup."
  expect title_of(press(edit app, "n")) == "Case 2 · regatta · 1 of 1 solved"
}

test "after the last case number comes case 0" {
  var app = past_briefing(Game(4_294_967_295, :calm))
  expect message_after(edit app, "kkb++x\ry") == "Wrong boat, wrong place. It was Halcyon."
  expect title_of(press(edit app, "n")) == "Case 0 · calm · 0 of 1 solved"
}

test "the briefing fits a small screen, and its keys don't reach the game" {
  var app = past_briefing(Game(1, :calm))
  before = press(edit app, "")
  page = press(edit app, "?").text()
  expect page.contains("spilled the soup")
    and page.contains("Press Space")
    and not page.contains("…")
  expect press(edit app, "+lrx ").runs() == before.runs()
}

test "a mark that's made on bare water is shown" {
  var app = past_briefing(Game(1, :calm))
  expect press(edit app, "++LLtx").text().contains("[X]")
  expect not press(edit app, "t").text().contains("[X]")
}

const every_key = "hjklHJKL+-gtfr,.<>peuobx\ryn ?"

type Side = Int where 0 <= it <= 100
type Step = key(u8) | resize(Side, Side) | wait | point_out_truth | accuse

test "any keys, on a screen of any size, leave a game that can be drawn" (steps: List<Step>) {
  set_time_limit(120s)
  var app = past_briefing(Game(1, :calm))
  var size = (80, 24), session = ui.Session.new(size)
  for step in steps.first_items(30) {
    match step {
      :key(choice) =>
        _ = press_in(edit session, edit app, "{Char(every_key[choice % every_key.size])}")
      :resize(columns, rows) => {
        size = (columns, rows / 3)
        session.resize(size)
      }
      :wait => session.advance(replay_frame)
      :point_out_truth => point_out_truth(edit app, size)
      :accuse => _ = press_in(edit session, edit app, "\ry")
    }
  }

  session.resize((80, 24))
  shown = press_in(edit session, edit app, "").text()
  expect shown.contains("Press Space") or shown.contains("Case ")
}

test "a tiny screen is drawn and played on" {
  var app = past_briefing(Game(1, :calm))
  size = (each(0, 1, 2, 7), each(0, 1, 4, 5, 6))
  var session = ui.Session.new(size)
  _ = press_in(edit session, edit app, "lj+++++r<<Kx-----Hb")

  // From far out, one cell of such a screen holds most of the lake.
  _ = press_in(edit session, edit app, "+++++")
  point_out_truth(edit app, size)
  _ = press_in(edit session, edit app, "\ry")
  session.resize((80, 24))
  expect press_in(edit session, edit app, "").text().contains("Solved!")
}

test "the longest name fits every line of a small screen" {
  var app = past_briefing(Game(25, :regatta))
  expect name_of(app.game.mystery.culprit()).size == 12
  point_out_truth(edit app)
  for keys in ["", "\r", "y", ">>>", ">>", ">".repeat(20)] {
    expect not press(edit app, keys).text().contains("…")
  }
}
