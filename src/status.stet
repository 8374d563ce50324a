// The lines of text above and below the picture.
import ./boat { photo_tick }
import ./camera { Camera, whole }
import ./game { Game }
import ./geometry { distance }
import ./measure { Ring }
import ./picture { arrow }

// No more than this many crests fit on the line.
const max_readings = 3

fn rounded(number: F64) -> Int { whole(number + 0.5) }

fn in_km_per_hour(speed: F64) -> Text { "{rounded(speed * 3.6)} km/h" }

pub fn title(game: Game) -> Text { "Case {game.number} · {game.level.name} · ×{1 << game.zoom}" }

// What's under the cursor.
pub fn reading(game: Game, camera: Camera) -> Text {
  lake = game.mystery.lake
  place: Text = if lake.is_on_deck(game.cursor) {
    "At your home"
  } else {
    "{rounded(distance(game.cursor, lake.home))} m from home"
  }

  if not lake.shore.is_water(game.cursor) { return "{place}: dry land" }

  crests = measure.crests_at(lake, game.cursor, camera.reach(), photo_tick)
  if crests.is_empty() { return "{place}: calm water" }

  readings = crests.first_items(max_readings)
    .map(crest => { "{crest.height.to_fixed(1)} cm {arrow(crest.direction)}" })
  more = if crests.size > max_readings { " and more" } else { "" }
  "{place}: {if crests.size == 1 { "a crest" } else { "crests" }} of {readings.join(", ")}{more}"
}

pub fn ring_reading(ring: Ring) -> Text {
  "If the crest is {ring.age} s old, it came {rounded(ring.radius())} m, from a boat doing {in_km_per_hour(ring.speed())}"
}
