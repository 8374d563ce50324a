import ./geometry { distance, point }

type Degrees = Int where -120 <= it <= 120
type TopSpeed = Int where 5 <= it <= 14

fn swerving_boat(degrees: Degrees, top_speed: TopSpeed, peak: Tick) -> Boat {
  turn = Turn { start: 200, ticks: 60, angle: F64(degrees).to_radians() }
  burst = Burst { peak, speed: F64(top_speed) }
  Boat(Plan { heading: 1.0, cruise: 3.5, turns: [turn], burst }, point(0.0, 0.0))
}

expect F64(wake_ticks) * tick_seconds == water.ripple_life

test "a steady boat leaves a straight V, which is narrower the faster it goes" {
  (speed, degrees) = each((3.0, 30.0), (6.0, 14.4775))
  boat = Boat(Plan { heading: 0.0, cruise: speed }, point(0.0, 0.0))
  bow = boat.track[photo_tick].at
  expect distance(bow, point(speed * 160.0, 0.0)) < 1e-6
  for crest in boat.arm(:starboard, photo_tick)[1..] {
    expect crest.at.y.atan2(bow.x - crest.at.x).to_degrees().is_near(degrees, 0.001)
  }
}

test "a boat moves as fast as its fixes say" (degrees: Degrees, top_speed: TopSpeed, peak: Tick) {
  track = swerving_boat(degrees, top_speed, peak).track
  for tick in 1..photo_tick {
    velocity = (track[tick + 1].at - track[tick - 1].at) / (2.0 * tick_seconds)
    expect distance(velocity, track[tick].heading * track[tick].speed) < 0.15
  }
}

// This goes by the spec's words, and by the boat's positions alone. A crest is where ripples pile
// up, so the ripples from just before and just after have to reach the same point.
test "every crest is where the ripples from the boat's earlier positions meet" (
  degrees: Degrees,
  top_speed: TopSpeed,
  peak: Tick,
  now: ShownTick,
) {
  boat = swerving_boat(degrees, top_speed, peak)
  arm = boat.arm(each(Side.all), now)
  expect arm[0].at == boat.track[now].at and arm[wake_ticks].height == 0.0
  for age in 30..wake_ticks {
    (made, crest) = (now - age, arm[age])
    expect distance(boat.track[made].at, crest.at).is_near(0.75 * F64(age), 1e-6)

    // In the tenth of a second between these two points, a ripple spreads by 15 cm.
    at = boat.track[made].at
    (earlier, later) = (at.mix(boat.track[made - 1].at, 0.1), at.mix(boat.track[made + 1].at, 0.1))
    expect (distance(earlier, crest.at) - distance(later, crest.at)).is_near(0.15, 0.02)

    speed = boat.track[made].speed
    expect crest.height.is_near(0.6 * speed * speed * F64(180 - age) / 180.0, 1e-9)
  }
}

test "a burst leaves a tall stretch in both crests, long after the boat has slowed" {
  boat = swerving_boat(60, 10, 230)
  expect boat.track[photo_tick].speed == 3.5
  arm = boat.arm(each(Side.all), photo_tick)
  expect arm[90].height == 30.0 and arm[70].height < 5.0 and arm[110].height < 5.0
}
