// A Session runs the view with no terminal.
import ./boat { Boat }
import ./names { name_of }

type Player { game: Game, session: ui.Session }

fn Player.new() -> Player {
  Player { game: Game(1, :calm), session: ui.Session.new((80, 24)) }
}

fn Player.culprit(self) -> Boat { @game.mystery.lake.boats[@game.mystery.culprit] }

// Names the boat at one point, and marks another.
fn Player.point_out(edit self, boat: Point, place: Point) {
  @game.look_at(boat)
  _ = @press("b")
  @game.look_at(place)
  _ = @press("x")
}

fn Player.point_out_truth(edit self) {
  track = @culprit().track
  @point_out(track[photo_tick].at, track[@game.mystery.wave.made].at)
}

// Types these keys, and returns the screen.
fn Player.press(edit self, keys: Str) -> Frame {
  @session.send_keys(keys)
  edit game = @game
  @session.render((edit provider) => with ui.View = edit provider { show(edit game) })
}

test "the screen shows the shore, the cursor on the home and the keys" {
  var player = Player()
  screen = player.press("").text()
  expect screen.contains("♣") and screen.contains("[⌂]") and screen.contains("q quit")
}

test "zooming stops at both ends" {
  var player = Player()
  expect player.press("++++++++").text().contains("×32")
  expect player.press("--------").text().contains("×1")
}

test "arrows and letters move the cursor, but never out of the picture" {
  var player = Player()
  _ = player.press("")
  start = player.game.cursor
  _ = player.press("\x1b[Cj")
  expect player.game.cursor.x > start.x and player.game.cursor.y > start.y
  _ = player.press("H".repeat(30) + "\x1b[1;2A".repeat(30))
  expect player.game.cursor == point(-600.0, -330.0)
}

test "the ring goes on the wave at the home, and the cursor follows it back" {
  var player = Player()
  home = player.game.cursor
  expect player.press("").text().contains("At your home: crests of ")
  expect player.press("r<<<,,.").text().contains("If the crest is 16 s old, it came 24 m")
  expect geometry.distance(player.game.cursor, home).is_near(24.0, 0.1)
  expect not player.press("rg").text().contains("If the crest") and player.game.cursor == home
}

test "the right boat and place solve the case, once the accusation is confirmed" {
  var player = Player()
  name = name_of(player.game.mystery.culprit)
  player.point_out_truth()
  expect player.press("\r").text().contains("Accuse {name} of speeding at the X?")
  expect player.press("n").text().contains("You say that {name} sped at the X.")
  expect player.press("y").text().contains("You say that")
  expect player.press("\ry").text().contains("Solved! It was {name}")
}

test "a wrong accusation is final" {
  var player = Player()
  player.point_out(player.culprit().track[photo_tick].at, player.game.mystery.lake.home)
  expect player.press("\ry").text().contains("didn't speed where you said")
  player.point_out_truth()
  expect player.press("\ry").text().contains("didn't speed where you said")
}

test "a key that can't do anything says why" {
  var player = Player()
  expect player.press("\r").text().contains("First name a boat")
  player.game.look_at(player.culprit().track[photo_tick].at)
  expect player.press("b\r").text().contains("First mark where it sped")
  player.game.look_at(point(600.0, 330.0))
  expect player.press("b").text().contains("There's no boat")
  expect player.press("x").text().contains("No boat sped on dry land")
  expect player.press("r").text().contains("The ring needs a crest")
  expect player.game.suspect == player.game.mystery.culprit and player.game.mark is none
}
