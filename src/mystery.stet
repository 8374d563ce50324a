// What makes a lake a fair mystery. Nothing here knows how lakes are made up, and a Mystery can
// only come from `Mystery.of`, which finds the culprit from the water itself.
import ./boat { Boat, Wave, photo_tick, speed_limit }
import ./deck { is_ever_tall_on_deck, is_never_tall_on_deck }
import ./geometry { distance }
import ./lake { Lake }
import ./measure { Sighting }
import ./spill { combined_height, spills_soup, wave_at }
import ./trail { Trail }
import ./water { spill_height }

pub type Unfair =
  | nobody_spilled
  | several_spilled
  | not_speeding
  | others_add_up
  | miss_too_near
  | caught_speeding
  | trail_lost
  | other_tall_on_deck

// `culprit` is a position in the lake's boats, and `wave` is the one that spilled the soup.
pub type Mystery { pub readonly lake: Lake, culprit: Size, wave: Wave }
  // The culprit's wave spills the soup, and no other boat's does.
  claim @culprit < @lake.boats.size
  claim every number, boat in @lake.boats { spills_soup(@lake.home, boat) == (number == @culprit) }
  // `wave` is that wave: the culprit made it, it's under the deck and it's tall enough.
  claim wave_at(@lake.home, @lake.boats[@culprit], photo_tick) is some(wave)
    and identical(wave, @wave)
  claim @lake.boats[@culprit].has_made(@wave, @lake.home, photo_tick)
  claim distance(@wave.crest.at, @lake.home) <= 3.5 and @wave.crest.height >= 20.0
  // The culprit was speeding when it made it.
  claim @lake.boats[@culprit].track[@wave.made].speed > 15.0 / 3.6
  // The other boats' waves wouldn't spill the soup even all together.
  claim innocent_total(@lake, @culprit, @lake.boats.size) < 20.0
  // Nor is another boat's tall crest so near that it would be drawn on the deck.
  claim others_miss_clearly(@lake, @culprit)
  // No point of another boat's crest is 20 cm tall on the deck, in any frame of the replay.
  claim every number, boat in @lake.boats {
    number == @culprit or is_never_tall_on_deck(@lake.home, boat)
  }
  // Every boat is behaving in the picture.
  claim every boat in @lake.boats { boat.track[photo_tick].speed <= 15.0 / 3.6 }
  claim can_follow(@lake, @culprit, @wave)

pub fn Mystery.of(take lake: Lake) -> Mystery {
  culprit = sole_culprit(lake.boats.map(boat => spills_soup(lake.home, boat)))
  wave = wave_at(lake.home, lake.boats[culprit], photo_tick) else panic("the culprit made a wave")
  if not lake.boats[culprit].is_speeding(wave.made) { fail Unfair.not_speeding }
  if not (height_of_others(lake, culprit) < spill_height) { fail Unfair.others_add_up }
  if not others_miss_clearly(lake, culprit) { fail Unfair.miss_too_near }
  if not lake.boats.all(boat => boat.track[photo_tick].speed <= speed_limit) {
    fail Unfair.caught_speeding
  }

  if not can_follow(lake, culprit, wave) { fail Unfair.trail_lost }
  for number, boat in lake.boats {
    if number != culprit and is_ever_tall_on_deck(lake.home, boat) {
      fail Unfair.other_tall_on_deck
    }
  }

  Mystery { lake, culprit, wave }
}

// The answer is only given out by these two calls, so that a claim can say when it's looked at.
pub fn Mystery.culprit(self) -> Size { @culprit }

pub fn Mystery.wave(self) -> Wave { @wave }

// This calls `culprit`, and doesn't read the field, so that such a claim sees it too.
pub fn Mystery.culprit_boat(self) -> read Boat { @lake.boats[@culprit()] }

// Nothing has asked for the answer, worked it out again, or asked whether a boat has sped or whose
// a crest is.
pub spec fn is_answer_unseen() -> Bool {
  Mystery.culprit never called
    and Mystery.wave never called
    and wave_at never called
    and combined_height never called
    and is_ever_tall_on_deck never called
    and Boat.has_sped never called
    and Boat.is_speeding never called
    and Sighting.maker never called
}

fn sole_culprit(spilled: [Bool]) -> Size {
  claim if succeeds {
    result < spilled.size and every number, did in spilled { did == (number == result) }
  }

  culprit = spilled.find(true) else fail Unfair.nobody_spilled
  if spilled[culprit + 1..].has(true) { fail Unfair.several_spilled }
  culprit
}

// The crests under the deck, added up for the first `count` boats apart from the culprit.
spec fn innocent_total(lake: Lake, culprit: Int, count: Int) -> F64 {
  boat = lake.boats.get(count - 1) else return 0.0
  earlier = innocent_total(lake, culprit, count - 1)
  if count - 1 == culprit { earlier } else { earlier + combined_height(lake.home, boat) }
}

fn height_of_others(lake: Lake, culprit: Size) -> F64 {
  claim identical(result, innocent_total(lake, culprit, lake.boats.size))

  var total = 0.0
  for number, boat in lake.boats {
    if number != culprit { total += combined_height(lake.home, boat) }
  }

  total
}

// A tall crest is drawn up to 7 m wide, so it only clears the deck this many meters from the home's
// middle. This goes by each piece's nearest point.
const near_miss_gap = 8.0

fn others_miss_clearly(lake: Lake, culprit: Size) -> Bool {
  claim if result {
    every number, boat in lake.boats {
      number == culprit
        or not boat.waves_near(lake.home, 8.0, photo_tick).any(wave => wave.crest.height >= 20.0)
    }
  }

  for number, boat in lake.boats {
    waves = boat.waves_near(lake.home, near_miss_gap, photo_tick)
    if number != culprit and waves.any(wave => wave.crest.height >= spill_height) { return false }
  }

  true
}

fn can_follow(lake: Lake, culprit: Size, wave: Wave) -> Bool {
  trail = Trail(lake.boats[culprit], wave)
  for number, boat in lake.boats {
    if number != culprit and trail.is_hidden_by(boat) { return false }
  }

  trail.is_clear(lake.shore)
}
