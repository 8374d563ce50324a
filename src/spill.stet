// Whether a boat's wave spills the soup. This goes by each piece of crest's nearest point to the
// middle of the home, as the gauge does. deck.stet has a stricter measure, for innocent boats.
// Both decide which lakes are dealt, so changing either would give some cases a new one.
import ./boat { Boat, ShownTick, Wave, passes, photo_tick }
import ./geometry { Point, distance }
import ./lake { deck_reach }
import ./water { spill_height }

// The tallest of a boat's waves that's under the home's deck.
pub fn wave_at(home: Point, boat: Boat, now: ShownTick) -> Wave? {
  claim if result is some(wave) {
    boat.has_made(wave, home, now) and distance(wave.crest.at, home) <= 3.5
  }

  boat.waves_near(home, deck_reach, now).max_by(wave => wave.crest.height)
}

pub fn height_at(home: Point, boat: Boat, now: ShownTick) -> F64 {
  wave_at(home, boat, now)?.crest.height else 0.0
}

pub fn spills_soup(home: Point, boat: Boat) -> Bool {
  claim result == (wave_at(home, boat, photo_tick) is some(wave) and wave.crest.height >= 20.0)

  // A boat that kept to the limit is never to blame, wherever it went.
  claim if boat.is_lawful() { not result }

  height_at(home, boat, photo_tick) >= spill_height
}

// All of a boat's crests that are under the deck in the picture, added up. A wake that has folded
// may have several there.
pub fn combined_height(home: Point, boat: Boat) -> F64 {
  passes(boat.waves_near(home, deck_reach, photo_tick), wave => wave)
    .sum(pass => pass.map(wave => wave.crest.height).max() else panic("a pass isn't empty"))
}
