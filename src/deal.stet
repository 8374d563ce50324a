// Makes up a mystery. This only proposes lakes, and `Mystery.of` decides whether one is fair.
import math { tau }
import random { Rng }
import ./boat { Boat, Burst, Plan, Tick, photo_tick, wake_ticks }
import ./geometry { Point, direction, point }
import ./lake { Lake }
import ./mystery { Mystery, height_at, spill_height, wave_at }
import ./trail { Trail }
import ./traffic { between, lawful_plan }
import ./water { Side }

// `age` is about how many ticks ago the culprit sped, so an older wave has a longer trail.
// `speeders` is how many other boats sped too, and `crossers` how many wakes are laid over the
// trail.
pub table Level | boats: Size | age: Int | speeders: Size | crossers: Size {
  calm          | 24          | 68       | 3              | 3
  busy          | 36          | 90       | 6              | 7
  regatta       | 48          | 110      | 10             | 12
}

pub fn Level.harder(self) -> Level {
  if self is :calm { :busy } else { :regatta }
}

// What a boat is on the lake for, apart from the culprit.
type Role =
  | passer     // its small wave is at the home too
  | near_miss  // it sped, and its tall wave is close to the home
  | speeder    // it sped somewhere else
  | crosser    // its wake crosses the trail
  | wanderer

// How many places are tried for one boat, before the whole lake is started again.
const tries_per_boat = 2000

// The same number and level always give the same mystery.
pub fn deal(number: Int, level: Level) -> Mystery {
  var rng = random.stream(number, Int(level))
  loop {
    lake = propose(edit rng, level) else continue
    return Mystery.of(lake) catch _ { continue }
  }
}

fn propose(edit rng: Rng, level: Level) -> Lake? {
  var lake = traffic.empty_lake(edit rng)
  culprit = speeder_reaching(edit rng, lake.home, level.age + rng.between(-6, 6))
  trail = Trail(culprit, try wave_at(lake.home, culprit, photo_tick))
  if not (lake.has_room_for(culprit) and trail.is_clear(lake.shore)) { return none }

  lake.boats.push(culprit)
  for role in cast(level) { lake.boats.push(try find_place(edit rng, role, lake, trail)) }

  // A boat's name and the order of drawing go by its position, which mustn't be a clue.
  rng.shuffle(edit lake.boats)
  lake
}

fn cast(level: Level) -> List<Role> {
  near_misses = level.speeders / 2 + 1
  var roles: List<Role> = [:passer]
  roles.grow_by(near_misses, :near_miss)
  roles.grow_by(level.speeders - near_misses, :speeder)
  roles.grow_by(level.crossers, :crosser)
  roles.grow_to(level.boats - 1, :wanderer)
  roles
}

fn find_place(edit rng: Rng, role: Role, lake: Lake, trail: Trail) -> Boat? {
  for _ in 0..tries_per_boat {
    boat = audition(edit rng, role, lake.home, trail)
    if lake.has_room_for(boat) and not trail.is_hidden_by(boat) and is_innocent(boat, lake.home) {
      return boat
    }
  }

  none
}

fn audition(edit rng: Rng, role: Role, home: Point, trail: Trail) -> Boat {
  match role {
    :passer => cruiser_reaching(edit rng, home)
    :near_miss => {
      target = home + direction(between(edit rng, 0.0, tau)) * between(edit rng, 15.0, 110.0)
      speeder_reaching(edit rng, target, rng.between(56, 120))
    }
    :speeder => speeder_reaching(edit rng, traffic.anywhere(edit rng), rng.between(40, 120))
    :crosser => cruiser_reaching(edit rng, trail.crests[rng.below(trail.crests.size)].at)
    :wanderer => traffic.wanderer(edit rng)
  }
}

// The replay mustn't show another boat's wave spilling the soup first. A crest takes longer than 6
// ticks to pass under the deck.
fn is_innocent(boat: Boat, home: Point) -> Bool {
  if not boat.has_sped() { return true }

  for ago in 0..=photo_tick - wake_ticks by 6 {
    if height_at(home, boat, photo_tick - ago) >= spill_height * 0.6 { return false }
  }

  true
}

fn speeder_reaching(edit rng: Rng, target: Point, age: Tick) -> Boat {
  burst = Burst { peak: photo_tick - age, speed: between(edit rng, 10.0, 11.5) }
  plan = Plan { ..lawful_plan(edit rng), burst }
  reaching(edit rng, plan, target, age)
}

fn cruiser_reaching(edit rng: Rng, target: Point) -> Boat {
  plan = lawful_plan(edit rng)
  reaching(edit rng, plan, target, rng.between(16, 110))
}

// Moves a voyage so that one of the crests that it made `age` ticks ago is at `target`.
fn reaching(edit rng: Rng, plan: Plan, target: Point, age: Tick) -> Boat {
  side: Side = if rng.chance(0.5) { :port_side } else { :starboard }
  boat = Boat(plan, point(0.0, 0.0))
  boat.shifted(target - boat.crest(side, photo_tick - age, photo_tick).at)
}
