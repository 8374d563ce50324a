// Judges an accusation.
import ./boat { Boat, speed_limit }
import ./geometry { Point, distance }
import ./mystery { Mystery, spills_soup }

// How many meters a mark may be from where the culprit was speeding.
const place_tolerance = 15.0

pub table Verdict | is_right_boat: Bool | is_right_place: Bool {
  solved          | true                | true
  wrong_place     | true                | false
  wrong_boat      | false               | true
  wrong_both      | false               | false
}

claim every verdict: Verdict {
  (verdict is :solved) == (verdict.is_right_boat and verdict.is_right_place)
}

pub fn judge(mystery: Mystery, suspect: Size, mark: Point) -> Verdict {
  claim result.is_right_boat == (suspect == mystery.culprit())
  claim result.is_right_place == any fix in mystery.lake.boats[mystery.culprit()].track {
    fix.speed > 15.0 / 3.6 and distance(fix.at, mark) <= 15.0
  }

  // Nobody wins by accusing a boat whose wave didn't spill the soup.
  claim if result is :solved { spills_soup(mystery.lake.home, mystery.lake.boats[suspect]) }

  match (suspect == mystery.culprit(), sped_near(mystery.lake.boats[mystery.culprit()], mark)) {
    (true, true) => :solved
    (true, false) => :wrong_place
    (false, true) => :wrong_boat
    (false, false) => :wrong_both
  }
}

fn sped_near(boat: Boat, mark: Point) -> Bool {
  boat.track.any(fix => fix.speed > speed_limit and distance(fix.at, mark) <= place_tolerance)
}
