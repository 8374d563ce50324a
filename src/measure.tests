import ./boat { Boat, Burst, Plan, Turn, photo_tick }
import ./camera { Camera, max_zoom }
import ./deal { Level, deal }
import ./geometry { point }
import ./nearby { crests_near }
import ./water { Side }

test "at the true age, the ring on the home's wave shows where the culprit was and how fast" {
  mystery = deal(each(1..=5), each(Level.all))
  lake = mystery.lake

  // However far out the player has zoomed, the reading on the home is of the waves under it.
  camera = each(Camera(lake.home, 5, 100, 25), Camera(lake.home, 0, 40, 10))
  crests = crests_at(lake, camera.spot_of(lake.home), photo_tick)
  expect crests[0].height >= 20.0 and crests[1..].all(crest => crest.height < 20.0)

  // The reading is of the point that's nearest the middle of the deck, which may not be the
  // tallest.
  boat = mystery.culprit_boat()
  waves = boat.waves_near(lake.home, 0.01, photo_tick)
  made = waves.max_by(wave => wave.crest.height)?.made else panic("no crest is at the home")
  ring = Ring { crest: crests[0], age: (photo_tick - made) / 2 }
  fix = boat.track[made]
  expect distance(ring.center(), fix.at) < 1.0 and ring.speed().is_near(fix.speed, 0.1)

  // There it touches the twin, and 5 seconds short of that it doesn't.
  other_side: Side = if mystery.wave().side is :starboard { :port_side } else { :starboard }
  twin = boat.arm(other_side, photo_tick)
  short = Ring { ..ring, age: ring.age - 5 }
  expect twin.any(crest => distance(crest.at, ring.center()).is_near(ring.radius(), 2.0))
  expect twin.all(
    crest => crest.height < 20.0 or distance(crest.at, short.center()) > short.radius() + 8.0
  )
}

test "there are no crests on land" {
  corner = Scope { middle: point(599.0, 329.0), reach: 60.0 }
  expect sightings_in(deal(1, :regatta).lake, corner, photo_tick).is_empty()
}

test "the ring stops at both ends" {
  var ring = Ring { crest: Crest { at: point(0.0, 0.0), direction: point(1.0, 0.0), height: 5.0 } }
  ring.wind_back(-1)
  expect ring.age == 0
  ring.wind_back(120)
  expect ring.age == 89 and ring.center() == point(-133.5, 0.0) and ring.speed().is_finite()
}

test "where a folded crest crosses itself, both parts are read" {
  swerve = Turn { start: 230, ticks: 30, angle: 1.5 }
  boat = Boat(Plan { heading: 0.0, cruise: 4.0, turns: [swerve] }, point(-450.0, -100.0))
  lake = Lake { ..deal(1, :calm).lake, boats: [boat] }
  counts = boat.arm(:starboard, photo_tick)[..60].map(crest => {
    sightings_in(lake, Scope { middle: crest.at, reach: 2.0 }, photo_tick).size
  })

  expect counts[..55].all(count => count >= 1) and counts.has(2)
}

// The surveyor reads the lake through `crests_near`, so this ties what it finds to the gauge.
test "the gauge's close crests are just those that a plain search finds" (
  number: u32,
  level: Level,
) {
  set_time_limit(120s)
  mystery = deal(number, level)
  lake = mystery.lake
  arm = mystery.culprit_boat().arm(mystery.wave().side, photo_tick)
  for middle in [lake.home] + List.filled_by(19, step => arm[10 * step].at) {
    for reach in [2.0, 3.5, 20.0] {
      taken = sightings_in(lake, Scope { middle, reach }, photo_tick)
      expect taken.map(sighting => sighting.crest) == crests_near(lake, middle, reach, photo_tick)
    }
  }
}

test "a crest is read once in a cell, however many of its pieces are drawn there" (heading: u8) {
  set_time_limit(120s)

  // The boat goes straight, so its two crests are the only ones, and the fast stretch runs ashore.
  plan = Plan { heading: F64(heading), cruise: 4.0, burst: Burst { peak: 240, speed: 13.0 } }
  voyage = Boat(plan, point(0.0, 0.0))
  tall = voyage.crest(:starboard, 240, photo_tick)
  var lake = deal(1, :calm).lake, edge = point(0.0, 0.0)
  while lake.shore.is_water(edge) { edge.y += 1.0 }
  lake.boats = [voyage.shifted(edge - tall.at)]
  for zoom in 0..=max_zoom {
    camera = Camera(edge, zoom, 80, 20)
    Spot { column, row, .. } = camera.spot_of(edge)
    var found = 0
    for at in 0..21 * 11 {
      spot = Spot { camera, column: column - 10 + at % 21, row: row - 5 + at / 21 }
      sides = crests_at(lake, spot, photo_tick)
        .filter(crest => crest.height > 20.0)
        .map(crest => crest.direction.cross(voyage.track[0].heading) > 0.0)
      expect Set.of(sides).size == sides.size
      found += sides.size
    }

    expect found > 0
  }
}
