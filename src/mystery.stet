// What makes a lake a fair mystery. Nothing here knows how lakes are made up, and a Mystery can
// only come from `Mystery.of`, which finds the culprit from the water itself.
import ./boat { Boat, ShownTick, Tick, Wave, passes, photo_tick, speed_limit, wake_ticks }
import ./geometry { Point, distance }
import ./lake { Lake, deck_reach }
import ./measure { Sighting }
import ./trail { Trail }
import ./water { Side, spill_height }

// A tall crest is drawn up to 7 m wide, so it only clears the deck this many meters from the home's
// middle.
const near_miss_gap = 8.0

// The tallest of a boat's waves that's under the home's deck.
pub fn wave_at(home: Point, boat: Boat, now: ShownTick) -> Wave? {
  claim if result is some(wave) {
    boat.has_made(wave, home, now) and distance(wave.crest.at, home) <= 3.5
  }

  boat.waves_near(home, deck_reach, now).max_by(wave => wave.crest.height)
}

pub fn height_at(home: Point, boat: Boat, now: ShownTick) -> F64 {
  wave_at(home, boat, now)?.crest.height else 0.0
}

pub fn spills_soup(home: Point, boat: Boat) -> Bool {
  claim result == (wave_at(home, boat, photo_tick) is some(wave) and wave.crest.height >= 20.0)

  // A boat that kept to the limit is never to blame, wherever it went.
  claim if boat.is_lawful() { not result }

  height_at(home, boat, photo_tick) >= spill_height
}

// At no moment that can be shown is any piece of a boat's wake 20 cm tall under the deck.
spec fn never_spills(home: Point, boat: Boat) -> Bool {
  opaque
  every made in 0..photo_tick {
    every now: ShownTick { not is_tall_on_deck(home, boat, made, now) }
  }
}

// This is about the piece on each side that was made in the half second after `made`. It lasts as
// long as a ripple does, and a boat only has crests while it outruns its ripples.
spec fn is_tall_on_deck(home: Point, boat: Boat, made: Tick, now: Tick) -> Bool {
  opaque
  made < now <= made + wake_ticks
    and boat.track[made].speed > 1.5
    and boat.track[made + 1].speed > 1.5
    and any side: Side {
      boat.crest(side, made, now).tallest_within(boat.crest(side, made + 1, now), home, 3.5) >= 20.0
    }
}

// The tip of a tall crest can clip the edge of the deck for just one frame, so this tries them all.
fn ever_spills(home: Point, boat: Boat) -> Bool {
  claim result != never_spills(home, boat)

  for made in 0..photo_tick {
    if piece_ever_spills(home, boat, made) { return true }
  }

  false
}

fn piece_ever_spills(home: Point, boat: Boat, made: Tick) -> Bool {
  require made < photo_tick
  claim result == any now: ShownTick { is_tall_on_deck(home, boat, made, now) }

  // Only speeding makes a tall crest.
  if boat.track[made].speed <= speed_limit and boat.track[made + 1].speed <= speed_limit {
    prove every now: ShownTick { not is_tall_on_deck(home, boat, made, now) } by {
      lawful_piece_is_low(home, boat, :port_side, made, now)
      lawful_piece_is_low(home, boat, :starboard, made, now)
    }

    return false
  }

  for now in max(made + 1, wake_ticks)..min(made + wake_ticks, photo_tick) + 1 {
    if piece_spills(home, boat, made, now) { return true }
  }

  false
}

fn piece_spills(home: Point, boat: Boat, made: Tick, now: Tick) -> Bool {
  require made < now <= made + wake_ticks
  claim result == is_tall_on_deck(home, boat, made, now)

  Side.all.any(side => {
    (older, newer) = (boat.crest(side, made, now), boat.crest(side, made + 1, now))
    older.tallest_within(newer, home, deck_reach) >= spill_height
  })
}

proof fn lawful_piece_is_low(home: Point, boat: Boat, side: Side, made: Tick, now: Tick) {
  claim if made < now <= made + wake_ticks
      and 1.5 < boat.track[made].speed <= speed_limit
      and 1.5 < boat.track[made + 1].speed <= speed_limit {
    not (boat.crest(side, made, now).tallest_within(boat.crest(side, made + 1, now), home, 3.5)
      >= 20.0)
  }
}

// All of a boat's crests that are under the deck in the picture, added up. A wake that has folded
// may have several there.
fn combined_height(home: Point, boat: Boat) -> F64 {
  passes(boat.waves_near(home, deck_reach, photo_tick), wave => wave)
    .sum(pass => pass.map(wave => wave.crest.height).max() else panic("a pass isn't empty"))
}

pub type Unfair =
  | nobody_spilled
  | several_spilled
  | not_speeding
  | others_add_up
  | miss_too_near
  | caught_speeding
  | trail_lost
  | spilled_earlier

// `culprit` is a position in the lake's boats, and `wave` is the one that spilled the soup.
pub type Mystery { pub readonly lake: Lake, culprit: Size, wave: Wave }
  // The culprit's wave spills the soup, and no other boat's does.
  claim @culprit < @lake.boats.size
  claim every number, boat in @lake.boats { spills_soup(@lake.home, boat) == (number == @culprit) }
  // `wave` is that wave: the culprit made it, it's under the deck and it's tall enough.
  claim wave_at(@lake.home, @lake.boats[@culprit], photo_tick) is some(wave)
    and identical(wave, @wave)
  claim @lake.boats[@culprit].has_made(@wave, @lake.home, photo_tick)
  claim distance(@wave.crest.at, @lake.home) <= 3.5 and @wave.crest.height >= 20.0
  // The culprit was speeding when it made it.
  claim @lake.boats[@culprit].track[@wave.made].speed > 15.0 / 3.6
  // The other boats' waves wouldn't spill the soup even all together.
  claim innocent_total(@lake, @culprit, @lake.boats.size) < 20.0
  // Nor is another boat's tall crest so near that it would be drawn on the deck.
  claim others_miss_clearly(@lake, @culprit)
  // No other boat's wave spills the soup in any frame of the replay.
  claim every number, boat in @lake.boats { number == @culprit or never_spills(@lake.home, boat) }
  // Every boat is behaving in the picture.
  claim every boat in @lake.boats { boat.track[photo_tick].speed <= 15.0 / 3.6 }
  claim can_follow(@lake, @culprit, @wave)

pub fn Mystery.of(take lake: Lake) -> Mystery {
  culprit = sole_culprit(lake.boats.map(boat => spills_soup(lake.home, boat)))
  wave = wave_at(lake.home, lake.boats[culprit], photo_tick) else panic("the culprit made a wave")
  if not lake.boats[culprit].is_speeding(wave.made) { fail Unfair.not_speeding }
  if not (height_of_others(lake, culprit) < spill_height) { fail Unfair.others_add_up }
  if not others_miss_clearly(lake, culprit) { fail Unfair.miss_too_near }
  if not lake.boats.all(boat => boat.track[photo_tick].speed <= speed_limit) {
    fail Unfair.caught_speeding
  }

  if not can_follow(lake, culprit, wave) { fail Unfair.trail_lost }
  for number, boat in lake.boats {
    if number != culprit and ever_spills(lake.home, boat) { fail Unfair.spilled_earlier }
  }

  Mystery { lake, culprit, wave }
}

// The answer is only given out by these two calls, so that a claim can say when it's looked at.
pub fn Mystery.culprit(self) -> Size { @culprit }

pub fn Mystery.wave(self) -> Wave { @wave }

// This calls `culprit`, and doesn't read the field, so that such a claim sees it too.
pub fn Mystery.culprit_boat(self) -> read Boat { @lake.boats[@culprit()] }

// Nothing has asked for the answer, worked it out again, or asked whether a boat has sped or whose
// a crest is.
pub spec fn is_answer_unseen() -> Bool {
  Mystery.culprit never called
    and Mystery.wave never called
    and wave_at never called
    and Boat.has_sped never called
    and Boat.is_speeding never called
    and Sighting.maker never called
}

fn sole_culprit(spilled: [Bool]) -> Size {
  claim if succeeds {
    result < spilled.size and every number, did in spilled { did == (number == result) }
  }

  culprit = spilled.find(true) else fail Unfair.nobody_spilled
  if spilled[culprit + 1..].has(true) { fail Unfair.several_spilled }
  culprit
}

// The crests under the deck, added up for the first `count` boats apart from the culprit.
spec fn innocent_total(lake: Lake, culprit: Int, count: Int) -> F64 {
  boat = lake.boats.get(count - 1) else return 0.0
  earlier = innocent_total(lake, culprit, count - 1)
  if count - 1 == culprit { earlier } else { earlier + combined_height(lake.home, boat) }
}

fn height_of_others(lake: Lake, culprit: Size) -> F64 {
  claim identical(result, innocent_total(lake, culprit, lake.boats.size))

  var total = 0.0
  for number, boat in lake.boats {
    if number != culprit { total += combined_height(lake.home, boat) }
  }

  total
}

fn others_miss_clearly(lake: Lake, culprit: Size) -> Bool {
  claim if result {
    every number, boat in lake.boats {
      number == culprit
        or not boat.waves_near(lake.home, 8.0, photo_tick).any(wave => wave.crest.height >= 20.0)
    }
  }

  for number, boat in lake.boats {
    waves = boat.waves_near(lake.home, near_miss_gap, photo_tick)
    if number != culprit and waves.any(wave => wave.crest.height >= spill_height) { return false }
  }

  true
}

fn can_follow(lake: Lake, culprit: Size, wave: Wave) -> Bool {
  trail = Trail(lake.boats[culprit], wave)
  for number, boat in lake.boats {
    if number != culprit and trail.is_hidden_by(boat) { return false }
  }

  trail.is_clear(lake.shore)
}
