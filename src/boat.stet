// A boat's voyage, and the wake that it leaves.
import math { pi }
import ./geometry { Point, direction, distance }
import ./water { Crest, Fix, Side }

// Time is counted in ticks from the start of the voyages, and ends when the picture is taken.
pub const ticks_per_second = 2
pub const tick_seconds = 1.0 / F64(ticks_per_second)
pub const photo_tick = 320
pub type Tick = Int where 0 <= it <= photo_tick

// How long a ripple lasts. The water can only be shown once the voyages are that old, since until
// then it would hold ripples from before them.
pub const wake_ticks = 180
pub type ShownTick = Int where wake_ticks <= it <= photo_tick

// 15 km/h, in meters a second.
pub const speed_limit = 15.0 / 3.6

// In meters.
pub const hull_length = 9.0
pub const hull_width = 3.2

// A change of course by `angle` radians clockwise, which eases in and out.
pub data Turn { start: Int, ticks: Int, angle: F64 }

// A burst of speed, which is at its fastest around the tick `peak`.
pub data Burst { peak: Tick, speed: F64 }

const burst_hold_ticks = 6.0
const burst_ramp_ticks = 10.0

pub data Plan { heading: F64, cruise: F64, turns: List<Turn> = [], burst: Burst? = none }

// Rises smoothly from 0 to 1 as `progress` does.
fn ease(progress: F64) -> F64 {
  if progress <= 0.0 { return 0.0 }
  if progress >= 1.0 { return 1.0 }
  (1.0 - (progress * pi).cos()) / 2.0
}

fn Plan.heading_at(self, tick: Int) -> F64 {
  var heading = @heading
  for turn in @turns {
    heading += turn.angle * ease(F64(tick - turn.start) / F64(turn.ticks))
  }

  heading
}

fn Plan.speed_at(self, tick: Tick) -> F64 {
  burst = @burst else return @cruise
  past_hold = F64((tick - burst.peak).abs()) - burst_hold_ticks / 2.0
  @cruise + (burst.speed - @cruise) * ease(1.0 - past_hold / burst_ramp_ticks)
}

// There's a fix for every tick. It's the only record of a boat, so that its wake, its hull and its
// replay can't disagree.
pub type Boat { pub readonly track: List<Fix> } where track.size == photo_tick + 1

pub fn Boat.new(plan: Plan, start: Point) -> Boat {
  var track = List<Fix>(), at = start
  for tick in 0..=photo_tick {
    (heading, speed) = (direction(plan.heading_at(tick)), plan.speed_at(tick))
    if track.last() is some(last) {
      at += (last.heading * last.speed + heading * speed) * (tick_seconds / 2.0)
    }

    track.push(Fix { at, heading, speed })
  }

  Boat { track }
}

// The same voyage, somewhere else.
pub fn Boat.shifted(self, offset: Point) -> Boat {
  Boat { track: @track.map(fix => Fix { ..fix, at: fix.at + offset }) }
}

// The point of a crest that the boat made at one tick, as it is at a later one.
pub fn Boat.crest(self, side: Side, made: Tick, now: Tick) -> Crest {
  require made <= now
  claim identical(result, @track[made].crest(side, F64(now - made) * 0.5))

  @track[made].crest(side, F64(now - made) * tick_seconds)
}

pub spec fn Boat.is_lawful(self) -> Bool {
  every fix in @track { fix.speed <= 15.0 / 3.6 }
}

// A fresh ripple from a boat at the limit is 10.4 cm tall. This leaves room for rounding.
pub spec fn is_low(wave: Wave) -> Bool { not (wave.crest.height >= 11.0) }

// One side of the wake, from the boat to where it has faded away. An index is an age in ticks.
pub fn Boat.arm(self, side: Side, now: ShownTick) -> List<Crest> {
  claim result.size == wake_ticks + 1
  claim every age, crest in result { identical(crest, @crest(side, now - age, now)) }
  claim if @is_lawful() {
    every crest in result { 0.0 <= crest.height <= 10.5 }
  }

  List.filled_by(wake_ticks + 1, age => @crest(side, now - age, now))
}

// A point of a crest, and the nearest tick to when it was made.
pub data Wave { crest: Crest, side: Side, made: Tick }

// Whether a wave is on the piece of crest that this boat made in the half second before its tick,
// or in the half second after.
pub spec fn Boat.has_made(self, wave: Wave, target: Point, now: Tick) -> Bool {
  @is_on_piece(wave, wave.made - 1, target, now) or @is_on_piece(wave, wave.made, target, now)
}

// Whether a point of a crest is somewhere on this boat's wake, with its height and direction there.
pub spec fn Boat.has_crest(self, crest: Crest, now: Tick) -> Bool {
  any wave: Wave {
    any target: Point {
      identical(wave.crest, crest) and @has_made(wave, target, now)
    }
  }
}

spec fn Boat.is_on_piece(self, wave: Wave, start: Int, target: Point, now: Tick) -> Bool {
  0 <= start < now
    and identical(
      wave.crest,
      @crest(wave.side, start + 1, now).nearest_toward(@crest(wave.side, start, now), target),
    )
}

// The age in ticks of a point on the piece from `arm[age]` to the next. It goes by the nearer end.
pub fn age_on_piece(arm: [Crest], age: Int, at: Point) -> Int {
  if distance(at, arm[age + 1].at) < distance(at, arm[age].at) { age + 1 } else { age }
}

// For each piece of the wake that comes within `reach` of `target`, its nearest point.
pub fn Boat.waves_near(self, target: Point, reach: F64, now: ShownTick) -> List<Wave> {
  claim every wave in result {
    @has_made(wave, target, now) and distance(wave.crest.at, target) <= reach
  }

  claim if @is_lawful() {
    every wave in result { is_low(wave) }
  }

  var waves = List<Wave>()
  for side in Side.all {
    invariant if @is_lawful() {
      every wave in waves { is_low(wave) }
    }

    invariant every wave in waves {
      @has_made(wave, target, now) and distance(wave.crest.at, target) <= reach
    }

    arm = @arm(side, now)
    for age in 0..wake_ticks {
      crest = arm[age].nearest_toward(arm[age + 1], target)
      if not (distance(crest.at, target) <= reach) { continue }

      waves.push(Wave { crest, side, made: now - age_on_piece(arm, age, crest.at) })
    }
  }

  waves
}

// A wave is dated by either end of its piece, so the waves on two neighboring pieces can be this
// many ticks apart. Allowing for that can also bridge a gap of a piece or two.
const neighbor_ticks = 2

// Groups some of a wake's pieces, given from the boat back, into stretches that were made without a
// break. A crest that has folded can pass one spot twice.
pub fn passes<T: Copy>(pieces: [T], wave_of: fn(T) -> Wave) -> List<List<T>> {
  claim every group in result {
    every member in group {
      any piece in pieces { identical(piece, member) }
    }
  }

  var groups = List<List<T>>()
  for at, piece in pieces {
    is_joined = at > 0 and are_neighbors(wave_of(pieces[at - 1]), wave_of(piece))
    if is_joined { groups[groups.size - 1].push(piece) } else { groups.push([piece]) }
  }

  groups
}

fn are_neighbors(newer: Wave, older: Wave) -> Bool {
  newer.side == older.side and newer.made - older.made <= neighbor_ticks
}

pub fn Boat.is_speeding(self, tick: Tick) -> Bool { @track[tick].speed > speed_limit }

pub fn Boat.has_sped(self) -> Bool { @track.any(fix => fix.speed > speed_limit) }
