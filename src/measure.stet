// The player's instruments. They only tell what could be read off the picture, and never how old a
// crest is. Whose it is stays sealed in a Sighting, for after the verdict.
import ./boat { Boat, ShownTick, hull_length, passes, wake_ticks }
import ./camera { Spot }
import ./geometry { Point, distance }
import ./lake { Lake, deck_reach }
import ./stroke { are_boats_arrows, is_drawn_in }
import ./water { Crest, Side, ripple_speed, visible_height }

// A crest that was found on the lake. `maker` is its boat's position among the lake's boats.
pub type Sighting { pub readonly crest: Crest, maker: Size }

// This is the only way to learn whose a crest is, so that a claim can say when that's looked at.
pub fn Sighting.maker(self) -> Size { @maker }

// The boat that it names made its crest.
pub spec fn Sighting.is_real(self, lake: Lake, now: ShownTick) -> Bool {
  @maker() < lake.boats.size and lake.boats[@maker()].has_crest(@crest, now)
}

// No more than this many crests fit on the gauge's line, alone or after a boat.
const max_readings = 3
const readings_by_boat = 1

// What the line under the picture says is in a cell. `has_more` is whether it left crests out.
pub data Gauge { boat: Size?, listed: List<Sighting>, has_more: Bool }

pub fn gauge_at(lake: Lake, spot: Spot, now: ShownTick) -> Gauge {
  claim every sighting in result.listed { sighting.is_real(lake, now) }

  boat = if lake.is_deck(spot) { none } else { boat_at(lake, spot, now) }
  crests = sightings_at(lake, spot, now)
  room = if boat is none { max_readings } else { readings_by_boat }
  Gauge { boat, listed: copy crests.first_items(room), has_more: crests.size > room }
}

// The crests that pass close by a cell's middle or are drawn in it, tallest first. On the home,
// it's just those under its deck, so that a near miss isn't taken for the wave that hit.
fn sightings_at(lake: Lake, spot: Spot, now: ShownTick) -> List<Sighting> {
  claim every sighting in result { sighting.is_real(lake, now) }

  if lake.is_deck(spot) { return sightings_near(lake, lake.home, deck_reach, now) }
  if lake.is_land(spot) { return [] }

  var sightings = sightings_near(lake, spot.middle(), spot.camera.reach(), now)
  if are_boats_arrows(spot.camera) and lake.boats.any(boat => spot.holds(boat.track[now].at)) {
    return sightings
  }

  for maker, boat in lake.boats {
    invariant every sighting in sightings { sighting.is_real(lake, now) }

    for side in Side.all {
      for crest in also_drawn(boat, side, spot, now, sightings) {
        sightings.push(Sighting { crest, maker })
      }
    }
  }

  sightings.sorted_by(sighting => -sighting.crest.height)
}

// The crests on one side of a wake that are drawn in a cell, and haven't been `found` already, such
// as the edge of a wide one or one at the shore. Each is given by a point on its true line.
fn also_drawn(
  boat: Boat,
  side: Side,
  spot: Spot,
  now: ShownTick,
  found: [Sighting],
) -> List<Crest> {
  claim every crest in result { boat.has_crest(crest, now) }

  arm = boat.arm(side, now)
  is_drawn = List.filled_by(wake_ticks, age => is_drawn_in(spot, arm[age], arm[age + 1]))
  if not is_drawn.has(true) { return [] }

  nearest = boat.nearest_points(side, spot.middle(), now)
  gaps = nearest.map(crest => distance(crest.at, spot.middle()))
  var crests = List<Crest>()
  for ages in visits(gaps, spot.camera.reach()) {
    if ages.any(age => found.any(sighting => sighting.crest == nearest[age])) { continue }

    drawn = ages.filter(age => is_drawn[age])
    if drawn.min_by(age => gaps[age]) is some(age) { crests.push(nearest[age]) }
  }

  crests
}

// Given how far each piece of a crest is from a cell, groups their positions into its visits there.
// A crest that has folded makes several: it goes out of `reach`, and then comes nearer again.
fn visits(gaps: [F64], reach: F64) -> List<List<Size>> {
  var groups = List<List<Size>>()
  for at, gap in gaps {
    is_returning = at >= 2 and gaps[at - 1] > max(gap, reach) and gaps[at - 1] >= gaps[at - 2]
    if at == 0 or is_returning { groups.push([at]) } else { groups[groups.size - 1].push(at) }
  }

  groups
}

pub fn crests_at(lake: Lake, spot: Spot, now: ShownTick) -> List<Crest> {
  sightings_at(lake, spot, now).map(sighting => sighting.crest)
}

// The crests that pass within `radius` of `middle`, tallest first.
pub fn sightings_near(lake: Lake, middle: Point, radius: F64, now: ShownTick) -> List<Sighting> {
  claim every sighting in result { sighting.is_real(lake, now) }

  var sightings = List<Sighting>()
  for maker, boat in lake.boats {
    waves = boat.waves_near(middle, radius, now).filter(wave => {
      wave.crest.height >= visible_height and lake.shore.is_water(wave.crest.at)
    })

    for pass in passes(waves) {
      nearest = pass.min_by(crest => distance(crest.at, middle)) else panic("a pass isn't empty")
      sightings.push(Sighting { crest: nearest, maker })
    }
  }

  sightings.sorted_by(sighting => -sighting.crest.height)
}

pub fn crests_near(lake: Lake, middle: Point, radius: F64, now: ShownTick) -> List<Crest> {
  sightings_near(lake, middle, radius, now).map(sighting => sighting.crest)
}

// The boat that a cell shows, which of two is the one that's drawn last. The cursor needn't be
// exactly on a boat, so failing that it's the nearest one that's close by.
pub fn boat_at(lake: Lake, spot: Spot, now: ShownTick) -> Size? {
  // If there's a boat in the cell, it's never one from another cell.
  claim if lake.boats.any(boat => spot.holds(boat.track[now].at)) {
    result is some(found) and spot.holds(lake.boats[found].track[now].at)
  }

  if lake.boats.find_last_where(boat => spot.holds(boat.track[now].at)) is some(shown) {
    return shown
  }

  nearest = try lake.boats.find_min_by(boat => distance(boat.track[now].at, spot.middle()))
  gap = distance(lake.boats[nearest].track[now].at, spot.middle())
  if gap <= 1.5 * spot.camera.reach() + hull_length { nearest } else { none }
}

// In seconds. A ripple that's any older has faded away.
const oldest_guess = 89
type Guess = Int where 0 <= it <= oldest_guess

// The ripple that a point of a crest would be part of, if it were `age` seconds old. The guess is
// right when the ring also touches the other crest of the same wake.
pub data Ring { crest: Crest, age: Guess = 0 }

pub fn Ring.radius(self) -> F64 { ripple_speed * F64(@age) }

// Where the boat would have been.
pub fn Ring.center(self) -> Point { @crest.at - @crest.direction * @radius() }

// How fast the boat would have been going.
pub fn Ring.speed(self) -> F64 { water.speed_to_make(@crest.height, F64(@age)) }

// The guess stops at each end of its range.
pub fn Ring.wind_back(edit self, seconds: i8) { @age = (@age + seconds).clamp(0, oldest_guess) }
