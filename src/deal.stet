// Makes up a mystery. This only proposes lakes, and `Mystery.of` decides whether one is fair.
import math { tau }
import random { Rng }
import ./boat { Boat, Burst, Plan, Tick, photo_tick, tick_seconds, wake_ticks }
import ./geometry { Point, direction, point }
import ./lake { Lake }
import ./mystery { Mystery }
import ./spill { height_at, wave_at }
import ./trail { Trail }
import ./traffic { between, lawful_plan }
import ./water { Side, speed_to_make, spill_height }

// A speeder was at its fastest from `youngest` to `oldest` ticks ago, and an older wave has a
// longer trail. One place fits about 27 ticks' worth of waves, so each range is well over twice
// that. `speeders` is how many other boats sped too, and `crossers` how many wakes are laid over
// the trail.
pub table Level | boats: Size | youngest: Age | oldest: Age | speeders: Size | crossers: Size {
  calm          | 24          | 32            | 104         | 3              | 3
  busy          | 36          | 40            | 112         | 6              | 7
  regatta       | 48          | 48            | 120         | 10             | 12
}

// The replay can't go back more than 140 ticks, and has to show a burst from before it began.
type Age = Int where 0 <= it <= 120

// 50 km/h, in meters a second.
const top_speed = 50.0 / 3.6

// With the culprit, they make six boats that only the water tells apart.
const decoys = 5

pub fn Level.harder(self) -> Level {
  if self is :calm { :busy } else { :regatta }
}

// What a boat is on the lake for, apart from the culprit.
type Role =
  | decoy      // it's about as far from the home as the culprit, and heads away from it as much
  | passer     // its small wave is at the home too
  | near_miss  // it sped, and its tall wave is close to the home
  | speeder    // it sped somewhere else
  | crosser    // its wake crosses the trail
  | wanderer

// What the other boats are placed by. `stance` is the one that the decoys and the culprit are near.
data Plot { level: Level, trail: Trail, stance: Point }

// How many places are tried for one boat, before the whole lake is started again.
const tries_per_boat = 2000

// The same number and level always give the same mystery.
pub fn deal(number: Int, level: Level) -> Mystery {
  var rng = random.stream(number, Int(level))

  // Some bursts are harder to build a lake around, and would be rare if each try drew its own.
  burst = draw_burst(edit rng, level)
  loop {
    lake = propose(edit rng, level, burst) else continue
    return Mystery.of(lake) catch _ { continue }
  }
}

// Any of the level's ages, and any speed whose wave is still well able to spill soup at that age.
fn draw_burst(edit rng: Rng, level: Level) -> Burst {
  age = rng.between(level.youngest, level.oldest)
  slowest = speed_to_make(1.1 * spill_height, F64(age) * tick_seconds)
  Burst { peak: photo_tick - age, speed: between(edit rng, slowest, top_speed) }
}

fn propose(edit rng: Rng, level: Level, burst: Burst) -> Lake? {
  var lake = traffic.empty_lake(edit rng)
  culprit = speeder_reaching(edit rng, lake.home, burst)
  trail = Trail(culprit, try wave_at(lake.home, culprit, photo_tick))
  if not (lake.has_room_for(culprit) and trail.is_clear(lake.shore)) { return none }

  // The decoys aren't spread around the culprit itself, or it would be the middle one.
  plot = Plot { level, trail, stance: nudged(edit rng, stance_of(culprit, lake.home)) }
  lake.boats.push(culprit)
  for role in cast(level) { lake.boats.push(try find_place(edit rng, role, lake, plot)) }

  // A boat's name and the order of drawing go by its position, which mustn't be a clue.
  rng.shuffle(edit lake.boats)
  lake
}

fn cast(level: Level) -> List<Role> {
  near_misses = level.speeders / 2 + 1
  var roles = List.filled(decoys, Role.decoy)
  roles.push(:passer)
  roles.grow_by(near_misses, :near_miss)
  roles.grow_by(level.speeders - near_misses, :speeder)
  roles.grow_by(level.crossers, :crosser)
  roles.grow_to(level.boats - 1, :wanderer)
  roles
}

fn find_place(edit rng: Rng, role: Role, lake: Lake, plot: Plot) -> Boat? {
  for _ in 0..tries_per_boat {
    boat = audition(edit rng, role, lake.home, plot)
    if lake.has_room_for(boat)
        and not plot.trail.is_hidden_by(boat)
        and seems_innocent(boat, lake.home) {
      return boat
    }
  }

  none
}

fn audition(edit rng: Rng, role: Role, home: Point, plot: Plot) -> Boat {
  match role {
    :decoy => cruiser_standing(edit rng, home, nudged(edit rng, plot.stance))
    :passer => cruiser_reaching(edit rng, home)
    :near_miss => {
      target = home + direction(between(edit rng, 0.0, tau)) * between(edit rng, 15.0, 110.0)
      speeder_reaching(edit rng, target, draw_burst(edit rng, plot.level))
    }
    :speeder =>
      speeder_reaching(edit rng, traffic.anywhere(edit rng), draw_burst(edit rng, plot.level))
    :crosser => cruiser_reaching(edit rng, plot.trail.crests[rng.below(plot.trail.crests.size)].at)
    :wanderer => traffic.wanderer(edit rng)
  }
}

// A quick look for a crest that's tall on the deck earlier in the replay. `Mystery.of` catches the
// few that it misses. Looking harder here would give many fair cases a new lake.
fn seems_innocent(boat: Boat, home: Point) -> Bool {
  if not boat.has_sped() { return true }

  for ago in 0..=photo_tick - wake_ticks by 6 {
    if height_at(home, boat, photo_tick - ago) >= spill_height * 0.6 { return false }
  }

  true
}

// Where the home is from a boat in the picture, in meters ahead of it and to starboard. That gives
// both its distance and its heading from the home.
fn stance_of(boat: Boat, home: Point) -> Point {
  fix = boat.track[photo_tick]
  point((home - fix.at).dot(fix.heading), (home - fix.at).dot(fix.heading.perpendicular()))
}

// Up to 6% nearer or further, turned by up to 7 degrees, and as often to port as to starboard.
fn nudged(edit rng: Rng, stance: Point) -> Point {
  moved = stance.rotate(direction(between(edit rng, -0.12, 0.12))) * between(edit rng, 0.94, 1.06)
  if rng.chance(0.5) { moved } else { point(moved.x, -moved.y) }
}

fn cruiser_standing(edit rng: Rng, home: Point, stance: Point) -> Boat {
  boat = Boat(lawful_plan(edit rng), point(0.0, 0.0))
  fix = boat.track[photo_tick]
  boat.shifted(home - stance.rotate(fix.heading) - fix.at)
}

fn speeder_reaching(edit rng: Rng, target: Point, burst: Burst) -> Boat {
  plan = Plan { ..lawful_plan(edit rng), burst }
  reaching(edit rng, plan, target, photo_tick - burst.peak)
}

fn cruiser_reaching(edit rng: Rng, target: Point) -> Boat {
  plan = lawful_plan(edit rng)
  reaching(edit rng, plan, target, rng.between(16, 110))
}

// Moves a voyage so that one of the crests that it made `age` ticks ago is at `target`.
fn reaching(edit rng: Rng, plan: Plan, target: Point, age: Tick) -> Boat {
  side: Side = if rng.chance(0.5) { :port_side } else { :starboard }
  boat = Boat(plan, point(0.0, 0.0))
  boat.shifted(target - boat.crest(side, photo_tick - age, photo_tick).at)
}
