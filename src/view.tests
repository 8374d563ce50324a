// A Session runs the view with no terminal.
import ./boat { Boat, photo_tick }
import ./geometry { Point, point }
import ./names { name_of }
import ./deal { Level }
import ./screen { message_after, past_briefing, press, title_of }

type Player { app: App, session: ui.Session }

fn Player.new(number: u32 = 1, level: Level = :calm) -> Player {
  app = App { game: Game(number, level), is_reading_briefing: false }
  Player { app, session: ui.Session.new((80, 24)) }
}

fn Player.culprit(self) -> Boat { @app.game.mystery.lake.boats[@app.game.mystery.culprit()] }

// Names the boat at one point, and zooms in to mark another.
fn Player.point_out(edit self, boat: Point, place: Point) {
  @app.game.look_at(boat)
  _ = @press("b")
  @app.game.look_at(place)
  for _ in 0..camera.max_zoom { @app.game.zoom_in() }
  _ = @press("x")
}

fn Player.point_out_truth(edit self) {
  track = @culprit().track
  @point_out(track[photo_tick].at, track[@app.game.mystery.wave().made].at)
}

// Lets the replay run until it stops by itself, and returns how many frames that took.
fn Player.watch(edit self) -> Int {
  var frames = 0
  while @app.game.is_playing {
    @session.advance(replay_frame)
    _ = @press("")
    frames += 1
  }

  frames
}

// Every cell of the picture with its colors, from the home at each zoom, with no marks over it.
fn Player.bare_pictures(edit self) -> List<List<List<tui.Run>>> {
  _ = @press("tg-----")
  var pictures = List<List<List<tui.Run>>>()
  for _ in 0..=camera.max_zoom {
    pictures.push(copy @press("").runs()[1..21])
    _ = @press("+")
  }

  _ = @press("t")
  pictures
}

// Types these keys, and returns the shown.
fn Player.press(edit self, keys: Str) -> Frame {
  @session.send_keys(keys)
  edit app = @app
  @session.render((edit provider) => with ui.View = edit provider { show(edit app, :true_color) })
}

test "the screen shows the shore, the cursor on the home and the keys" {
  var player = Player()
  shown = player.press("").text()
  expect shown.contains("♣") and shown.contains("[⌂]") and shown.contains("q quit")
}

test "zooming stops at both ends" {
  var player = Player()
  expect player.press("++++++++").text().contains("×32")
  expect player.press("--------").text().contains("×1")
}

test "= zooms in as + does" {
  var equals = past_briefing(Game(7, :calm)), plus = past_briefing(Game(7, :calm))
  expect press(edit equals, "==").runs() == press(edit plus, "++").runs()
}

test "arrows and letters move the cursor, but never out of the picture" {
  var player = Player()
  _ = player.press("")
  start = player.app.game.cursor
  _ = player.press("\x1b[Cj")
  expect player.app.game.cursor.x > start.x and player.app.game.cursor.y > start.y
  _ = player.press("H".repeat(30) + "\x1b[1;2A".repeat(30))
  expect player.app.game.cursor == point(-600.0, -330.0)
}

test "the ring goes on the wave at the home, and the cursor follows it back" {
  var player = Player()
  home = player.app.game.cursor
  expect player.press("").text().contains("At your home: crests of ")
  expect player.press("r<<<,,.").text().contains("If the crest is 16 s old, it came 24 m")
  expect geometry.distance(player.app.game.cursor, home).is_near(24.0, 0.1)
  expect not player.press("rg").text().contains("If the crest") and player.app.game.cursor == home
}

test "the right boat and place solve the case, once the accusation is confirmed" {
  var player = Player()
  name = name_of(player.app.game.mystery.culprit())
  player.point_out_truth()
  expect player.press("\r").text().contains("Accuse {name} of speeding at the X?")
  expect player.press("n").text().contains("You say that {name} sped at the X.")
  expect player.press("y").text().contains("You say that")
  expect player.press("\ry").text().contains("Solved! It was {name}")
}

test "Escape withdraws an accusation" {
  var app = past_briefing(Game(7, :calm))
  expect message_after(edit app, "==ghhKkbx\r")
    == "Accuse Kingfisher of speeding at the X? You get one try."
  expect message_after(edit app, "\x1b")
    == "You say that Kingfisher sped at the X. Enter makes the accusation."
}

test "each verdict has its own words, and only a win is green, scores and leads to a harder case" {
  (is_right_boat, is_right_place, words) = each(
    (true, true, "Solved! It was Butterwick, right where you said. They owe you soup."),
    (true, false, "It was Butterwick, but it didn't speed where you said. It gets off."),
    (false, true, "You found the place, but not the boat. It was Butterwick."),
    (false, false, "Wrong boat, wrong place. It was Butterwick."),
  )
  var player = Player(5)
  mystery = player.app.game.mystery
  (boat, name) = if is_right_boat {
    (player.culprit(), "Butterwick")
  } else {
    (mystery.lake.boats[0], "Heron")
  }

  place = if is_right_place {
    player.culprit().track[mystery.wave().made].at
  } else {
    mystery.lake.home
  }

  player.point_out(boat.track[photo_tick].at, place)
  expect player.press("\r").text().contains("Accuse {name} of speeding at the X?")

  is_win = is_right_boat and is_right_place
  for keys in ["y", ">".repeat(20)] {
    shown = player.press(keys)
    expect shown.text().lines()[22].trim() == words
    expect shown.runs()[22][0].style.color == if is_win { :green } else { :red }
    expect shown.text().contains("Solved!") == is_win
    expect shown.text().contains("Case 5 · calm · {if is_win { 1 } else { 0 }} of 1 solved")
  }

  next = if is_win { "Case 6 · busy · 1 of 1 solved" } else { "Case 6 · calm · 0 of 1 solved" }
  expect player.press("n").text().contains(next)
}

test "a wrong accusation is final" {
  var player = Player()
  player.point_out(player.culprit().track[photo_tick].at, player.app.game.mystery.lake.home)
  expect player.press("\ry").text().contains("didn't speed where you said")
  player.point_out_truth()
  expect player.press("\ry").text().contains("didn't speed where you said")
}

test "a key that can't do anything says why" {
  var player = Player()
  expect player.press("\r").text().contains("First name a boat")
  player.app.game.look_at(player.culprit().track[photo_tick].at)
  expect player.press("b\r").text().contains("First mark where it sped")
  player.app.game.look_at(point(600.0, 330.0))
  expect player.press("b").text().contains("There's no boat")
  expect player.press("x").text().contains("No boat sped on dry land")
  expect player.press("r").text().contains("The ring needs a crest")
  expect player.app.game.suspect == player.app.game.mystery.culprit()
    and player.app.game.mark is none
}

test "zooming out to a boat takes away the message that there's none" {
  var player = Player()
  player.app.game.look_at(player.culprit().track[photo_tick].at + point(15.0, 0.0))
  expect player.press("+++++b").text().contains("There's no boat")
  shown = player.press("-----").text()
  expect shown.contains("km/h") and not shown.contains("There's no boat")
}

test "the replay ends on the picture that was studied, cell for cell" {
  var player = Player(each(1, 2), each(:calm, :regatta))
  _ = player.press(each("", "f"))
  studied = player.bare_pictures()
  player.point_out_truth()
  _ = player.press("\ry")
  expect player.bare_pictures() != studied

  ticks_left = photo_tick - player.app.game.now
  expect player.watch() == ticks_left and ticks_left > 60
  expect player.press("").text().contains("This is your picture.")
  expect player.bare_pictures() == studied
}

test "the replay shows the culprit speeding, and can be paused, stepped and played again" {
  var player = Player()
  player.point_out_truth()
  expect player.press("\ry").text().contains("Space pause")
  expect player.press(" ").text().contains("Space play")
  expect player.press(">>>").text().contains("km/h! The limit is 15.")
  expect player.press(">>").text().contains("again, but its wave rolls on.")
  expect player.press("<".repeat(20)).text().contains("70.0 s earlier")
  expect player.press(">".repeat(20)).text().contains("This is your picture.")
  expect player.press(",").text().contains("1.0 s earlier")
  expect player.press(". ").text().contains("Space pause") and player.watch() > 60
}

fn expect_replay_from_before_burst(number: u32, level: Level) {
  var player = Player(number, level)
  player.point_out_truth()
  _ = player.press("\ry")
  expect player.culprit().track[..=player.app.game.now].all(fix => fix.speed * 3.6 <= 15.0)
}

test "the replay starts before the culprit speeds" (number: u32, level: Level) {
  set_time_limit(120s)
  expect_replay_from_before_burst(number, level)
}

test "it does for the oldest wave too" {
  expect photo_tick - Game(4, :regatta).mystery.wave().made == Level.regatta.oldest
  expect_replay_from_before_burst(4, :regatta)
}

test "the replay's last line gives the speed at which the wave was made" {
  var player = Player(5)
  player.point_out_truth()

  // In this case the wave is from the height of the burst.
  top_speed = player.culprit().track.map(fix => fix.speed * 3.6).max() else panic("it has a track")
  shown = player.press("\ry" + ">".repeat(20)).text()
  expect shown.contains("The wave Butterwick made at {top_speed.round()} km/h hits your home.")
}

test "time stands still until the case is closed" {
  var player = Player()
  before = player.press("")
  player.session.advance(10s)
  expect player.press(" ,<").runs() == before.runs()
}

test "solving a case leads to a harder one, and failing to another as hard" {
  var player = Player()
  expect player.press("n").text().contains("Case 1 · calm")
  player.point_out_truth()
  expect player.press("\ry").text().contains("Case 1 · calm · 1 of 1 solved")
  expect player.press("n").text().contains("Case 2 · busy · 1 of 1 solved")
  expect player.app.game.mystery.lake == Game(2, :busy).mystery.lake
    and player.app.game.suspect is none

  player.point_out(player.culprit().track[photo_tick].at, player.app.game.mystery.lake.home)
  expect player.press("\ryn").text().contains("Case 3 · busy · 1 of 2 solved")
}

test "solving a regatta case leads to another regatta case" {
  var app = past_briefing(Game(1, :regatta))
  expect message_after(edit app, "++gHHHHHHhhJJJbgr<<<<<<<,,,,x\ry")
    == "Solved! It was Bobbin, right where you said. They owe you soup."
  expect title_of(press(edit app, "n")) == "Case 2 · regatta · 1 of 1 solved"
}

test "after the last case number comes case 0" {
  var app = past_briefing(Game(4_294_967_295, :calm))
  expect message_after(edit app, "kkb++x\ry") == "Wrong boat, wrong place. It was Halcyon."
  expect title_of(press(edit app, "n")) == "Case 0 · calm · 0 of 1 solved"
}

test "the briefing fits a small screen, and its keys don't reach the game" {
  var player = Player()
  before = player.press("")
  page = player.press("?").text()
  expect page.contains("spilled the soup")
    and page.contains("Press Space")
    and not page.contains("…")
  expect player.press("+lrx ").runs() == before.runs()
}

test "a mark that's made on bare water is shown" {
  var player = Player()
  expect player.press("++LLtx").text().contains("[X]")
  expect not player.press("t").text().contains("[X]")
}

const every_key = "hjklHJKL+-gtfr,.<>peuobx\ryn ?"

type Side = Int where 0 <= it <= 100
type Step = key(u8) | resize(Side, Side) | wait | point_out_truth | accuse

test "any keys, on a screen of any size, leave a game that can be drawn" (steps: List<Step>) {
  set_time_limit(120s)
  var player = Player()
  for step in steps.first_items(30) {
    match step {
      :key(choice) => _ = player.press("{Char(every_key[choice % every_key.size])}")
      :resize(columns, rows) => player.session.resize((columns, rows / 3))
      :wait => player.session.advance(replay_frame)
      :point_out_truth => player.point_out_truth()
      :accuse => _ = player.press("\ry")
    }
  }

  player.session.resize((80, 24))
  shown = player.press("").text()
  expect shown.contains("Press Space") or shown.contains("Case ")
}

test "a tiny screen is drawn and played on" {
  var player = Player()
  player.session.resize((each(0, 1, 2, 7), each(0, 1, 4, 5, 6)))
  _ = player.press("lj+++++r<<Kx-----Hb")

  // From far out, one cell of such a screen holds most of the lake.
  _ = player.press("+++++")
  player.point_out_truth()
  _ = player.press("\ry")
  player.session.resize((80, 24))
  expect player.press("").text().contains("Solved!")
}

test "the longest name fits every line of a small screen" {
  var player = Player(25, :regatta)
  expect name_of(player.app.game.mystery.culprit()).size == 12
  player.point_out_truth()
  for keys in ["", "\r", "y", ">>>", ">>", ">".repeat(20)] {
    expect not player.press(keys).text().contains("…")
  }
}
