// The lines of text above and below the picture.
import ./boat { photo_tick, speed_limit, tick_seconds }
import ./camera { Camera, whole }
import ./game { Game }
import ./geometry { distance }
import ./measure { Gauge, Ring }
import ./names { name_of }
import ./picture { arrow }
import ./verdict { Verdict, first_stray }
import ./water { Crest, spill_height }

fn rounded(number: F64) -> Int { whole(number + 0.5) }

const shown_limit = rounded(speed_limit * 3.6)

// A speed that's over the limit is never rounded down to it.
fn in_km_per_hour(speed: F64) -> Text {
  nearest = rounded(speed * 3.6)
  "{if speed > speed_limit { max(nearest, shown_limit + 1) } else { nearest }} km/h"
}

// The game's name is left out if it would take the title past `room` columns.
pub fn title(game: Game, room: Size) -> Text {
  var parts: List<Text> = ["Case {game.number}", game.level.name]
  verdicts = game.verdicts()
  if not verdicts.is_empty() {
    parts.push("{verdicts.count(verdict => verdict is :solved)} of {verdicts.size} solved")
  }

  if game.is_filtered { parts.push("filtered") }

  brief = parts.join(" · ")
  full = "Whose Wake Was That · {brief}"
  if verdicts.is_empty() and not game.is_filtered and full.char_count() <= room {
    full
  } else {
    brief
  }
}

// The zoom, and a bar of a round length.
pub fn scale(game: Game, camera: Camera) -> Text {
  cell = camera.cell_size().x
  meters = [200, 100, 50, 20, 10, 5, 2].first_where(length => F64(length) <= 16.0 * cell) else 1
  "×{1 << game.zoom}  {"━".repeat(rounded(F64(meters) / cell))} {meters} m"
}

// What's under the cursor.
pub fn reading(game: Game, camera: Camera) -> Text {
  (lake, spot) = (game.mystery.lake, camera.spot_of(game.cursor))
  place: Text = if lake.is_deck(spot) {
    "At your home"
  } else {
    "{rounded(distance(game.cursor, lake.home))} m from home"
  }

  gauge = measure.gauge_at(lake, spot, game.now)
  if gauge.boat is some(boat) {
    fix = lake.boats[boat].track[game.now]
    doing = "doing {in_km_per_hour(fix.speed)} {arrow(fix.heading)}"
    line = "{place}: {name_of(boat)}, {if game.ruled_out.has(boat) { "ruled out" } else { doing }}"
    return if gauge.listed.is_empty() { line } else { "{line}; {listed(gauge)}" }
  }

  if lake.is_land(spot) { return "{place}: dry land" }
  if gauge.listed.is_empty() { return "{place}: calm water" }
  "{place}: {listed(gauge)}"
}

fn crest_reading(crest: Crest) -> Text { "{crest.height.to_fixed(1)} cm {arrow(crest.direction)}" }

fn listed(gauge: Gauge) -> Text {
  readings = gauge.listed.map(sighting => crest_reading(sighting.crest)).join(", ")
  if gauge.has_more { return "crests of {readings} and more" }
  "{if gauge.listed.size == 1 { "a crest" } else { "crests" }} of {readings}"
}

// In as many words as fit in `room` columns.
pub fn ring_reading(ring: Ring, room: Int) -> Text {
  (age, way, speed) = ("{ring.age} s", "{rounded(ring.radius())} m", in_km_per_hour(ring.speed()))
  wordings = [
    "If the crest is {age} old, it came {way}, from a boat doing {speed}",
    "If {age} old, it came {way}, from a boat doing {speed}",
  ]
  wordings.first_where(line => line.char_count() <= room) else "{age}, {way}, {speed}"
}

// The player's answer so far, or their last pin, or what they have to find.
pub fn progress(game: Game) -> Text {
  if game.suspect is none and game.pins.last() is some(pin) {
    return "Pin {game.pins.size}: {crest_reading(pin.crest)}"
  }

  match (game.suspect, game.mark) {
    (none, none) =>
      "It takes a {spill_height} cm wave to spill soup. Whose was it, and where did they speed?"
    (some(suspect), none) => "You suspect {name_of(suspect)}. Now mark where it sped, with x."
    (none, some(_)) => "You've marked the place. Now name the boat, with b."
    (some(suspect), some(_)) =>
      "You say that {name_of(suspect)} sped at the X. Enter makes the accusation."
  }
}

pub fn question(game: Game) -> Text {
  "Accuse {name_of(game.suspect else panic("nobody is accused"))} of speeding at the X? You get one try."
}

pub fn outcome(game: Game, verdict: Verdict) -> Text {
  claim result.starts_with("Solved!") == (verdict is :solved)

  culprit = name_of(game.mystery.culprit())
  match verdict {
    :solved => "Solved! It was {culprit}, right where you said. They owe you soup."
    :wrong_place => "It was {culprit}, but it didn't speed where you said. It gets off."
    :wrong_boat => "You found the place, but not the boat. It was {culprit}."
    :wrong_both => "Wrong boat, wrong place. It was {culprit}."
  }
}

// Where the pins first left the culprit's wake.
pub fn pin_review(game: Game) -> Text {
  // The pin that it names is the first on another boat's crest, and that's the boat it blames.
  claim every at, pin in game.pins {
    if pin.maker() != game.mystery.culprit()
        and every earlier in game.pins[..at] { earlier.maker() == game.mystery.culprit() } {
      result == "Pin {at + 1} strayed onto {name_of(pin.maker())}'s wake."
    }
  }

  match first_stray(game.mystery.value, game.pins) {
    some(at) => "Pin {at + 1} strayed onto {name_of(game.pins[at].maker())}'s wake."
    none => "No pin strayed from {name_of(game.mystery.culprit())}'s wake."
  }
}

// What's happening at this moment of the replay.
pub fn narration(game: Game) -> Text {
  (wave, name) = (game.mystery.wave(), name_of(game.mystery.culprit()))
  boat = game.mystery.culprit_boat()
  if game.now == photo_tick {
    top_speed = in_km_per_hour(boat.track[wave.made].speed)
    return "This is your picture. The wave {name} made at {top_speed} hits your home."
  }

  doing = "{name} is doing {in_km_per_hour(boat.track[game.now].speed)}"
  story: Text = if boat.is_speeding(game.now) {
    "{doing}! The limit is {shown_limit}."
  } else if game.now > wave.made {
    "{doing} again, but its wave rolls on."
  } else {
    "{doing}."
  }

  "{(F64(photo_tick - game.now) * tick_seconds).to_fixed(1)} s earlier: {story}"
}
