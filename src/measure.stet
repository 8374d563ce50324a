// The player's instruments. They only tell what could be read off the picture, and never whose a
// crest is or how old.
import ./boat { ShownTick, hull_length, passes }
import ./camera { Camera }
import ./geometry { Point, distance }
import ./lake { Lake, deck_reach }
import ./water { Crest, ripple_speed, visible_height }

// The crests in the cursor's cell, tallest first. The player can't see where in the cell the cursor
// is, so this measures from the middle. On the home, it's just those under its deck, so that a near
// miss isn't taken for the wave that hit.
pub fn crests_at(lake: Lake, cursor: Point, camera: Camera, now: ShownTick) -> List<Crest> {
  if lake.is_on_deck(cursor) { return crests_near(lake, lake.home, deck_reach, now) }

  (column, row) = camera.cell_of(cursor)
  crests_near(lake, camera.middle_of(column, row), camera.reach(), now)
}

// The crests that pass within `radius` of `middle`, tallest first.
pub fn crests_near(lake: Lake, middle: Point, radius: F64, now: ShownTick) -> List<Crest> {
  var crests = List<Crest>()
  for boat in lake.boats {
    waves = boat.waves_near(middle, radius, now).filter(wave => {
      wave.crest.height >= visible_height and lake.shore.is_water(wave.crest.at)
    })

    for pass in passes(waves) {
      nearest = pass.min_by(crest => distance(crest.at, middle)) else panic("a pass isn't empty")
      crests.push(nearest)
    }
  }

  crests.sorted_by(crest => -crest.height)
}

// The nearest boat, if it's about under the cursor. The cursor needn't be exactly on it.
pub fn boat_at(lake: Lake, at: Point, reach: F64, now: ShownTick) -> Size? {
  nearest = try lake.boats.find_min_by(boat => distance(boat.track[now].at, at))
  if distance(lake.boats[nearest].track[now].at, at) <= 1.5 * reach + hull_length {
    nearest
  } else {
    none
  }
}

// In seconds. A ripple that's any older has faded away.
const oldest_guess = 89
type Guess = Int where 0 <= it <= oldest_guess

// The ripple that a point of a crest would be part of, if it were `age` seconds old. The guess is
// right when the ring also touches the other crest of the same wake.
pub data Ring { crest: Crest, age: Guess = 0 }

pub fn Ring.radius(self) -> F64 { ripple_speed * F64(@age) }

// Where the boat would have been.
pub fn Ring.center(self) -> Point { @crest.at - @crest.direction * @radius() }

// How fast the boat would have been going.
pub fn Ring.speed(self) -> F64 { water.speed_to_make(@crest.height, F64(@age)) }

// The guess stops at each end of its range.
pub fn Ring.wind_back(edit self, seconds: i8) { @age = (@age + seconds).clamp(0, oldest_guess) }
