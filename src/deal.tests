import ./camera { Camera }
import ./geometry { distance }
import ./measure { Ring }
import ./nearby { crests_near }
import ./verdict { judge }

data PlainWave { made: Int, height: F64 }

// A boat's waves at the home, worked out from its track alone. A crest is there when a ripple has
// got further past the home than those from just before and after it, or less far.
fn plain_waves(boat: Boat, home: Point, now: Int) -> List<PlainWave> {
  past =
    List.filled_by(now + 1, tick => 0.75 * F64(now - tick) - distance(boat.track[tick].at, home))
  var waves = List<PlainWave>()
  for made in max(now - 179, 1)..now {
    is_turning_point = (past[made] - past[made - 1]) * (past[made + 1] - past[made]) <= 0.0
    if is_turning_point and past[made].abs() <= 3.0 {
      height = 0.6 * boat.track[made].speed.powi(2) * F64(180 - now + made) / 180.0
      waves.push(PlainWave { made, height })
    }
  }

  waves
}

fn plain_height(boat: Boat, home: Point, now: Int) -> F64 {
  plain_waves(boat, home, now).map(wave => wave.height).max() else 0.0
}

test "one boat spilled the soup, by speeding, and now they all behave" (number: u32, level: Level) {
  set_time_limit(120s)
  mystery = deal(number, level)
  lake = mystery.lake
  expect lake.boats.size == level.boats
  expect lake.boats.count(boat => boat.has_sped()) == [4, 7, 11][Int(level)]
  expect mystery.culprit_boat().track[mystery.wave().made].speed * 3.6 > 24.0
  for index, boat in lake.boats {
    expect boat.track[photo_tick].speed * 3.6 <= 15.0
    if index == mystery.culprit() {
      expect plain_height(boat, lake.home, photo_tick) >= 20.0
    } else {
      for now in wake_ticks..=photo_tick by 4 { expect plain_height(boat, lake.home, now) < 20.0 }
    }
  }
}

test "the case's wave is the one at the home, and all the others there add up to no spill" (
  number: u32,
  level: Level,
) {
  set_time_limit(120s)
  mystery = deal(number, level)
  var others = 0.0
  for index, boat in mystery.lake.boats {
    waves = plain_waves(boat, mystery.lake.home, photo_tick)
    if index != mystery.culprit() {
      others += waves.sum(wave => wave.height)
      continue
    }

    // The deck is 7 m wide, so the tallest point under it may be two ticks from its middle.
    tallest = waves.max_by(wave => wave.height) else panic("the culprit has no wave at the home")
    expect (tallest.made - mystery.wave().made).abs() <= 2
    expect tallest.height.is_near(mystery.wave().crest.height, 1.0)
  }

  expect others < 20.0
}

// One lake that's proposed for this case has five innocent crests at the home, of 21 cm in all.
test "regatta case 228 isn't dealt with a folded wake that adds up to a spill" {
  lake = deal(228, :regatta).lake
  crests = crests_near(lake, lake.home, 3.5, photo_tick)
  expect crests[1..].sum(crest => crest.height) < 20.0
}

test "no boat runs aground, or into the home or another boat" {
  lake = deal(each(1, 2), each(Level.all)).lake
  for number, boat in lake.boats {
    for tick, fix in boat.track {
      expect lake.shore.clearance(fix.at) > 10.0 and distance(fix.at, lake.home) > 15.0
      expect lake.boats[..number].all(other => distance(other.track[tick].at, fix.at) > 9.0)
    }
  }
}

test "a case number always gives the same lake, and another gives another" {
  expect deal(7, :calm).lake == deal(7, :calm).lake
  expect deal(7, :calm).lake != deal(8, :calm).lake
}

// How far a boat is from the home in the picture, and the cosine of the angle between its heading
// and the way straight out from there.
data Looks { distance: F64, away: F64 }

fn looks_of(boat: Boat, home: Point) -> Looks {
  fix = boat.track[photo_tick]
  Looks {
    distance: distance(fix.at, home),
    away: fix.heading.dot((fix.at - home).normalize_or_zero()),
  }
}

// What a guesser goes by, and what's right. `rings` are those on the home, by their age, and
// `right_ages` those whose center is a right place.
data Quiz { boats: List<Looks>, culprit: Size, rings: List<Ring>, right_ages: List<Int> }

fn quiz_of(mystery: Mystery) -> Quiz {
  lake = mystery.lake
  crest = measure.crests_at(lake, Camera(lake.home, 0, 80, 20).spot_of(lake.home), photo_tick)[0]
  rings = List.filled_by(90, age => Ring { crest, age })
  right = rings.filter(ring => judge(mystery, mystery.culprit(), ring.center()).is_right_place)
  Quiz {
    boats: lake.boats.map(boat => looks_of(boat, lake.home)),
    culprit: mystery.culprit(),
    right_ages: right.map(ring => ring.age),
    rings,
  }
}

fn Quiz.is_right_at_speed(self, km_per_hour: Int) -> Bool {
  nearest = @rings.min_by(ring => (ring.speed() * 3.6 - F64(km_per_hour)).abs())
  nearest is some(ring) and @right_ages.has(ring.age)
}

fn mean(numbers: [F64]) -> F64 { numbers.sum() / F64(numbers.size) }

// How often the culprit is the boat that's most nearly at its usual distance, and heading away.
fn times_typical(quizzes: [Quiz]) -> Int {
  distances = quizzes.map(quiz => quiz.boats[quiz.culprit].distance)
  usual = mean(distances)
  deviation = mean(distances.map(meters => (meters - usual).powi(2))).sqrt()
  quizzes.count(quiz => {
    quiz.culprit == quiz.boats.find_min_by(boat => {
      ((boat.distance - usual) / deviation).powi(2) + ((1.0 - boat.away) / 0.2).powi(2)
    })
  })
}

test "guessing doesn't work" {
  set_time_limit(600s)
  level = each(Level.all)
  quizzes = List.filled_by(300, index => quiz_of(deal(index + 1, level)))
  var winners = List<Text>()

  for seconds in 0..=89 {
    if quizzes.count(quiz => quiz.right_ages.has(seconds)) > 149 { winners.push("{seconds} s") }
  }

  for speed in 20..=70 {
    if quizzes.count(quiz => quiz.is_right_at_speed(speed)) > 149 { winners.push("{speed} km/h") }
  }

  if times_typical(quizzes) > 75 { winners.push("the typical boat") }
  expect winners == []

  expect quizzes.count(quiz => quiz.boats.find_min_by(boat => boat.distance) == quiz.culprit) <= 30
  expect Set.of(quizzes.map(quiz => quiz.culprit)).size >= level.boats * 3 / 4
}

// This holds case by case, so no rule that goes by distance and heading can do well.
test "five innocent boats look as likely as the culprit" (number: u32, level: Level) {
  set_time_limit(120s)
  mystery = deal(number, level)
  boats = mystery.lake.boats.map(boat => looks_of(boat, mystery.lake.home))
  culprit = boats[mystery.culprit()]
  alike = boats.count(boat => {
    boat.distance.is_near(culprit.distance, 0.15 * culprit.distance)
      and (boat.away.acos() - culprit.away.acos()).abs() <= 15.0.to_radians()
  })

  expect alike >= 1 + 5
}

// How many seconds ago a boat was at its fastest, and that speed in km/h.
fn burst_of(boat: Boat) -> (F64, F64) {
  top = boat.track.map(fix => fix.speed).max() else panic("a track isn't empty")
  ticks = List.filled_by(photo_tick + 1, tick => tick).filter(tick => boat.track[tick].speed == top)
  (mean(ticks.map(tick => F64(photo_tick - tick) / 2.0)), top * 3.6)
}

// The middle four fifths of the numbers are at least `width` apart from end to end.
fn expect_spread(numbers: [F64], width: F64) {
  sorted = numbers.sorted()
  expect sorted[sorted.size * 9 / 10] - sorted[sorted.size / 10] >= width
}

test "guilty or not, speeders vary widely in speed and age, and a harder level's waves are older" {
  set_time_limit(300s)
  var easier_age = 0.0
  for level in Level.all {
    var guilty = List<(F64, F64)>(), innocent = List<(F64, F64)>()
    for number in 1..=50 {
      mystery = deal(number, level)
      for index, boat in mystery.lake.boats {
        if not boat.has_sped() { continue }

        edit bursts = if index == mystery.culprit() { guilty } else { innocent }
        bursts.push(burst_of(boat))
      }
    }

    for bursts in [guilty, innocent] {
      speeds = bursts.map(burst => burst.1)
      expect_spread(bursts.map(burst => burst.0), 22.0)
      expect_spread(speeds, 12.0)
      expect speeds.max() is some(fastest) and 48.0 < fastest <= 50.0
    }

    age = mean(guilty.map(burst => burst.0))
    expect age > easier_age
    easier_age = age
  }
}

// The tallest of a boat's crests within 3.5 m of the home in any frame of the replay, from fifty
// points on each piece that passes nearby.
fn tallest_in_replay(boat: Boat, home: Point) -> F64 {
  var tallest = 0.0
  for now in wake_ticks..=photo_tick {
    for made in now - wake_ticks..now {
      // A crest is on its ripple, and no piece is 20 m long.
      if (distance(boat.track[made].at, home) - 0.75 * F64(now - made)).abs() > 25.0 { continue }

      for side in Side.all {
        (from, to) = (boat.crest(side, made, now), boat.crest(side, made + 1, now))
        if distance(from.at, home) > 25.0 { continue }

        for step in 0..=50 {
          part = F64(step) / 50.0
          if distance(from.at.mix(to.at, part), home) > 3.5 { continue }

          tallest = max(tallest, from.height + (to.height - from.height) * part)
        }
      }
    }
  }

  tallest
}

fn expect_no_earlier_spill(mystery: Mystery) {
  for number, boat in mystery.lake.boats {
    expect (tallest_in_replay(boat, mystery.lake.home) >= 20.0) == (number == mystery.culprit())
  }
}

// For each of these cases, the dealer proposes a lake in which the tip of an innocent boat's tall
// crest clips the deck. In the last three, that crest is only tall at the edge of the deck.
test "a lake isn't dealt if an innocent boat's tall crest clips the deck in its replay" {
  set_time_limit(120s)
  expect_no_earlier_spill(
    each(
      deal(1945, :busy),
      deal(11729, :regatta),
      deal(1338, :regatta),
      deal(2948, :busy),
      deal(4856, :calm),
    )
  )
}

test "in no frame of a replay is an innocent boat's crest 20 cm tall under the deck" (
  number: u32,
  level: Level,
) {
  set_time_limit(120s)
  expect_no_earlier_spill(deal(number, level))
}

test "known cases keep their lakes" {
  (number, level, total) = each(
    (6, Level.calm, -12452.01),
    (7, :calm, 27184.02),
    (9, :calm, -51966.08),
    (1944, :busy, 9975.03),
    (1946, :busy, 106266.07),
    (54321, :regatta, 143896.58),
  )
  var sum = 0.0
  for at, boat in deal(number, level).lake.boats {
    sum += boat.track[photo_tick].at.x * F64(at + 1)
  }

  expect sum.is_near(total, 0.01)
}
