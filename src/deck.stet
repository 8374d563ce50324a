// Whether a boat's crest is ever tall on the home's deck, in the picture or the replay. This goes
// by each piece's tallest point there, so it also catches one that's tall only at the deck's edge,
// which spill.stet's nearest point misses.
import ./boat { Boat, ShownTick, Tick, photo_tick, speed_limit, wake_ticks }
import ./geometry { Point }
import ./lake { deck_reach }
import ./water { Side, spill_height }

// At no moment that can be shown is any piece of a boat's wake 20 cm tall under the deck.
pub spec fn is_never_tall_on_deck(home: Point, boat: Boat) -> Bool {
  opaque
  every made in 0..photo_tick {
    every now: ShownTick { not is_tall_on_deck(home, boat, made, now) }
  }
}

// This is about the piece on each side that was made in the half second after `made`. It lasts as
// long as a ripple does, and a boat only has crests while it outruns its ripples.
spec fn is_tall_on_deck(home: Point, boat: Boat, made: Tick, now: Tick) -> Bool {
  opaque
  made < now <= made + wake_ticks
    and boat.track[made].speed > 1.5
    and boat.track[made + 1].speed > 1.5
    and any side: Side {
      boat.crest(side, made, now).tallest_within(boat.crest(side, made + 1, now), home, 3.5) >= 20.0
    }
}

// The tip of a tall crest can clip the edge of the deck for just one frame, so this tries them all.
pub fn is_ever_tall_on_deck(home: Point, boat: Boat) -> Bool {
  claim result != is_never_tall_on_deck(home, boat)

  for made in 0..photo_tick {
    if is_piece_ever_tall(home, boat, made) { return true }
  }

  false
}

fn is_piece_ever_tall(home: Point, boat: Boat, made: Tick) -> Bool {
  require made < photo_tick
  claim result == any now: ShownTick { is_tall_on_deck(home, boat, made, now) }

  // Only speeding makes a tall crest.
  if boat.track[made].speed <= speed_limit and boat.track[made + 1].speed <= speed_limit {
    prove every now: ShownTick { not is_tall_on_deck(home, boat, made, now) } by {
      lawful_piece_is_low(home, boat, :port_side, made, now)
      lawful_piece_is_low(home, boat, :starboard, made, now)
    }

    return false
  }

  for now in max(made + 1, wake_ticks)..min(made + wake_ticks, photo_tick) + 1 {
    if is_piece_tall(home, boat, made, now) { return true }
  }

  false
}

fn is_piece_tall(home: Point, boat: Boat, made: Tick, now: Tick) -> Bool {
  require made < now <= made + wake_ticks
  claim result == is_tall_on_deck(home, boat, made, now)

  Side.all.any(side => {
    (older, newer) = (boat.crest(side, made, now), boat.crest(side, made + 1, now))
    older.tallest_within(newer, home, deck_reach) >= spill_height
  })
}

proof fn lawful_piece_is_low(home: Point, boat: Boat, side: Side, made: Tick, now: Tick) {
  claim if made < now <= made + wake_ticks
      and 1.5 < boat.track[made].speed <= speed_limit
      and 1.5 < boat.track[made + 1].speed <= speed_limit {
    not (boat.crest(side, made, now).tallest_within(boat.crest(side, made + 1, now), home, 3.5)
      >= 20.0)
  }
}
