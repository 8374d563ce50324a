// What `x` marks, and whether an X that's where the culprit sped is judged to be.
import ./boat { Boat, photo_tick }
import ./camera { Camera }
import ./game { Game }
import ./screen { past_briefing, press }
import ./view { App }

fn culprit_of(game: Game) -> Boat { game.mystery.lake.boats[game.mystery.culprit()] }

// Names the culprit and accuses it, and returns what the screen says to that.
fn accuse_culprit(take app: App) -> Text {
  app.game.look_at(culprit_of(app.game).track[photo_tick].at)
  press(edit app, "b\ry").text().lines()[22].trim()
}

test "from far out, an X in the very cell where the wave was made doesn't lose" {
  var app = past_briefing(Game(1, :calm))
  _ = press(edit app, "hjjx")
  origin = culprit_of(app.game).track[app.game.mystery.wave().made].at
  expect Camera(app.game.cursor, 0, 80, 20).spot_of(app.game.cursor).holds(origin)
  expect not accuse_culprit(app).contains("didn't speed where you said")
}
