// A Session runs the view with no terminal.

type Player { game: Game, session: ui.Session }

fn Player.new() -> Player {
  Player { game: Game(1, :calm), session: ui.Session.new((80, 24)) }
}

// Types these keys, and returns the screen.
fn Player.press(edit self, keys: Str) -> Frame {
  @session.send_keys(keys)
  edit game = @game
  @session.render((edit provider) => with ui.View = edit provider { show(edit game) })
}

test "the screen shows the shore, the cursor on the home and the keys" {
  var player = Player()
  screen = player.press("").text()
  expect screen.contains("♣") and screen.contains("[⌂]") and screen.contains("q quit")
}

test "zooming stops at both ends" {
  var player = Player()
  expect player.press("++++++++").text().contains("×32")
  expect player.press("--------").text().contains("×1")
}

test "arrows and letters move the cursor, but never out of the picture" {
  var player = Player()
  _ = player.press("")
  start = player.game.cursor
  _ = player.press("\x1b[Cj")
  expect player.game.cursor.x > start.x and player.game.cursor.y > start.y
  _ = player.press("H".repeat(30) + "\x1b[1;2A".repeat(30))
  expect player.game.cursor == point(-600.0, -330.0)
}

test "the ring goes on the wave at the home, and the cursor follows it back" {
  var player = Player()
  home = player.game.cursor
  expect player.press("").text().contains("At your home: crests of ")
  expect player.press("r<<<,,.").text().contains("If the crest is 16 s old, it came 24 m")
  expect geometry.distance(player.game.cursor, home).is_near(24.0, 0.1)
  expect not player.press("rg").text().contains("If the crest") and player.game.cursor == home
}
