// Judges an accusation, and the pins that led to it.
import ./boat { Boat, photo_tick, speed_limit }
import ./geometry { Point, distance }
import ./measure { Sighting }
import ./mystery { Mystery }
import ./spill { spills_soup }
import ./water { Fix }

// How many meters a mark may be from where the culprit was speeding.
pub const place_tolerance = 10.0

pub table Verdict | is_right_boat: Bool | is_right_place: Bool {
  solved          | true                | true
  wrong_place     | true                | false
  wrong_boat      | false               | true
  wrong_both      | false               | false
}

claim every verdict: Verdict {
  (verdict is :solved) == (verdict.is_right_boat and verdict.is_right_place)
}

pub fn judge(mystery: Mystery, suspect: Size, mark: Point) -> Verdict {
  claim result.is_right_boat == (suspect == mystery.culprit())
  spec track = mystery.lake.boats[mystery.culprit()].track
  claim result.is_right_place == any tick in 0..photo_tick {
    nearest_speeding(track[tick], track[tick + 1], mark) is some(at) and distance(at, mark) <= 10.0
  }

  // Nobody wins by accusing a boat whose wave didn't spill the soup.
  claim if result is :solved { spills_soup(mystery.lake.home, mystery.lake.boats[suspect]) }

  match (suspect == mystery.culprit(), sped_near(mystery.culprit_boat(), mark)) {
    (true, true) => :solved
    (true, false) => :wrong_place
    (false, true) => :wrong_boat
    (false, false) => :wrong_both
  }
}

// A fast boat's fixes are 7 m apart, so the way between them counts too.
fn sped_near(boat: Boat, mark: Point) -> Bool {
  for tick in 0..photo_tick {
    at = nearest_speeding(boat.track[tick], boat.track[tick + 1], mark) else continue
    if distance(at, mark) <= place_tolerance { return true }
  }

  false
}

// Of the points between two fixes at which a boat was over the limit, the nearest to `mark`.
fn nearest_speeding(from: Fix, to: Fix, mark: Point) -> Point? {
  claim (result is not none) == (from.speed > 15.0 / 3.6 or to.speed > 15.0 / 3.6)

  (fast, other) = if from.speed > speed_limit { (from, to) } else { (to, from) }
  if not (fast.speed > speed_limit) { return none }

  // How much of the way from `fast` the boat stays over the limit.
  share = if other.speed > speed_limit {
    1.0
  } else {
    (fast.speed - speed_limit) / (fast.speed - other.speed)
  }

  way = other.at - fast.at
  fast.at + way * ((mark - fast.at).dot(way) / way.length_squared()).clamp(0.0, share)
}

// A pin is true if its crest is the culprit's, however near the trail another boat's may lie.
pub fn is_stray(mystery: Mystery, pin: Sighting) -> Bool { pin.maker() != mystery.culprit() }

pub fn first_stray(mystery: Mystery, pins: [Sighting]) -> Size? {
  claim match result {
    some(at) => at < pins.size
      and pins[at].maker() != mystery.culprit()
      and every pin in pins[..at] { pin.maker() == mystery.culprit() }
    none => every pin in pins { pin.maker() == mystery.culprit() }
  }

  pins.find_where(pin => is_stray(mystery, pin))
}
