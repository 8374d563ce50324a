import ./geometry { distance }
import ./measure

data PlainWave { made: Int, height: F64 }

// A boat's waves at the home, worked out from its track alone. A crest is there when a ripple has
// got further past the home than those from just before and after it, or less far.
fn plain_waves(boat: Boat, home: Point, now: Int) -> List<PlainWave> {
  past =
    List.filled_by(now + 1, tick => 0.75 * F64(now - tick) - distance(boat.track[tick].at, home))
  var waves = List<PlainWave>()
  for made in max(now - 179, 1)..now {
    is_turning_point = (past[made] - past[made - 1]) * (past[made + 1] - past[made]) <= 0.0
    if is_turning_point and past[made].abs() <= 3.0 {
      height = 0.6 * boat.track[made].speed.powi(2) * F64(180 - now + made) / 180.0
      waves.push(PlainWave { made, height })
    }
  }

  waves
}

fn plain_height(boat: Boat, home: Point, now: Int) -> F64 {
  plain_waves(boat, home, now).map(wave => wave.height).max() else 0.0
}

test "one boat spilled the soup, by speeding, and now they all behave" (number: u32, level: Level) {
  set_time_limit(120s)
  mystery = deal(number, level)
  lake = mystery.lake
  expect lake.boats.size == level.boats
  expect lake.boats[mystery.culprit()].track[mystery.wave().made].speed * 3.6 > 30.0
  for index, boat in lake.boats {
    expect boat.track[photo_tick].speed * 3.6 <= 15.0
    if index == mystery.culprit() {
      expect plain_height(boat, lake.home, photo_tick) >= 20.0
    } else {
      for now in wake_ticks..=photo_tick by 4 { expect plain_height(boat, lake.home, now) < 20.0 }
    }
  }
}

test "the case's wave is the one at the home, and all the others there add up to no spill" (
  number: u32,
  level: Level,
) {
  set_time_limit(120s)
  mystery = deal(number, level)
  var others = 0.0
  for index, boat in mystery.lake.boats {
    waves = plain_waves(boat, mystery.lake.home, photo_tick)
    if index != mystery.culprit() {
      others += waves.sum(wave => wave.height)
      continue
    }

    // The deck is 7 m wide, so the tallest point under it may be two ticks from its middle.
    tallest = waves.max_by(wave => wave.height) else panic("the culprit has no wave at the home")
    expect (tallest.made - mystery.wave().made).abs() <= 2
    expect tallest.height.is_near(mystery.wave().crest.height, 1.0)
  }

  expect others < 20.0
}

// One lake that's proposed for it has four innocent crests at the home, of 20.9 cm in all.
test "regatta case 303 isn't dealt with a folded wake that adds up to a spill" {
  lake = deal(303, :regatta).lake
  crests = measure.crests_near(lake, lake.home, 3.5, photo_tick)
  expect crests[1..].sum(crest => crest.height) < 20.0
}

test "no boat runs aground, or into the home or another boat" {
  lake = deal(each(1, 2), each(Level.all)).lake
  for number, boat in lake.boats {
    for tick, fix in boat.track {
      expect lake.shore.clearance(fix.at) > 10.0 and distance(fix.at, lake.home) > 15.0
      expect lake.boats[..number].all(other => distance(other.track[tick].at, fix.at) > 9.0)
    }
  }
}

test "a case number always gives the same lake, and another gives another" {
  expect deal(7, :calm).lake == deal(7, :calm).lake
  expect deal(7, :calm).lake != deal(8, :calm).lake
}

test "guessing doesn't work" {
  set_time_limit(120s)
  var culprits = Set<Size>(), times_nearest = 0
  for number in 1..=20 {
    mystery = deal(number, :calm)
    lake = mystery.lake
    nearest = lake.boats.find_min_by(boat => distance(boat.track[photo_tick].at, lake.home))
    if nearest == mystery.culprit() { times_nearest += 1 }
    culprits.add(mystery.culprit())
    expect lake.boats.count(boat => boat.has_sped()) == 4
  }

  expect culprits.size >= 10 and times_nearest <= 2
}
