// The player's instruments. They only tell what could be read off the picture, and never whose a
// crest is or how old.
import ./boat { ShownTick, hull_length, passes }
import ./geometry { Point, distance }
import ./lake { Lake, deck_reach }
import ./water { Crest, ripple_speed, visible_height }

// The crests that pass within `reach` of `at`, tallest first. On the home, it's just those under
// its deck, so that a near miss isn't taken for the wave that hit.
pub fn crests_at(lake: Lake, at: Point, reach: F64, now: ShownTick) -> List<Crest> {
  (middle, radius) = if lake.is_on_deck(at) { (lake.home, deck_reach) } else { (at, reach) }
  var crests = List<Crest>()
  for boat in lake.boats {
    waves = boat.waves_near(middle, radius, now).filter(wave => {
      wave.crest.height >= visible_height and lake.shore.is_water(wave.crest.at)
    })

    for pass in passes(waves) {
      nearest = pass.min_by(crest => distance(crest.at, middle)) else panic("a pass isn't empty")
      crests.push(nearest)
    }
  }

  crests.sorted_by(crest => -crest.height)
}

// The nearest boat, if it's about under the cursor. The cursor needn't be exactly on it.
pub fn boat_at(lake: Lake, at: Point, reach: F64, now: ShownTick) -> Size? {
  nearest = try lake.boats.find_min_by(boat => distance(boat.track[now].at, at))
  if distance(lake.boats[nearest].track[now].at, at) <= 1.5 * reach + hull_length {
    nearest
  } else {
    none
  }
}

// In seconds. A ripple that's any older has faded away.
const oldest_guess = 89
type Guess = Int where 0 <= it <= oldest_guess

// The ripple that a point of a crest would be part of, if it were `age` seconds old. The guess is
// right when the ring also touches the other crest of the same wake.
pub data Ring { crest: Crest, age: Guess = 0 }

pub fn Ring.radius(self) -> F64 { ripple_speed * F64(@age) }

// Where the boat would have been.
pub fn Ring.center(self) -> Point { @crest.at - @crest.direction * @radius() }

// How fast the boat would have been going.
pub fn Ring.speed(self) -> F64 { water.speed_to_make(@crest.height, F64(@age)) }

// The guess stops at each end of its range.
pub fn Ring.wind_back(edit self, seconds: i8) { @age = (@age + seconds).clamp(0, oldest_guess) }
