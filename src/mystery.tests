import math { pi }
import random
import extra/tui
import ./boat { Burst, Plan, Turn, wake_ticks }
import ./camera { Camera }
import ./geometry { Point, point }
import ./picture { Picture }
import ./screen { cells_of }
import ./shore { Shore }
import ./spill { height_at }

const home = point(0.0, 0.0)

// A boat whose starboard crest from 40 seconds ago is now at `target`.
fn reaching(target: Point, plan: Plan) -> Boat {
  boat = Boat(plan, target)
  boat.shifted(target - boat.crest(:starboard, 240, photo_tick).at)
}

fn cruising(heading: F64) -> Plan { Plan { heading, cruise: 4.0 } }

fn speeding(heading: F64, speed: F64 = 10.0) -> Plan {
  Plan { ..cruising(heading), burst: Burst { peak: 240, speed } }
}

fn mystery_of(boats: List<Boat>, at: Point = home) -> Mystery {
  var rng = random.new(1)
  Mystery.of(Lake { shore: Shore.random(edit rng), home: at, boats })
}

const speeder = reaching(home, speeding(0.0))

test "the culprit is the boat whose tall wave is at the home, not one whose wave is weak or nearby" {
  weak = reaching(home, cruising(1.5))
  nearby = reaching(point(15.0, 0.0), speeding(1.5))
  mystery = mystery_of([weak, speeder, nearby])
  expect mystery.culprit == 1 and mystery.wave.side is :starboard
  expect (mystery.wave.made - 240).abs() <= 2 and mystery.wave.crest.height.is_near(33.3, 0.7)
}

test "a wave that's too low, that has passed or that hasn't arrived spills nothing" {
  expect mystery_of([]) fails :nobody_spilled
  expect mystery_of([reaching(home, speeding(0.0, speed: 7.5))]) fails :nobody_spilled
  expect mystery_of([speeder], at: point(0.0, each(-5.0, 5.0))) fails :nobody_spilled
}

test "two tall waves make no mystery, and nor do low ones that add up to a tall one" {
  expect mystery_of([speeder, reaching(home, speeding(1.5))]) fails :several_spilled
  low = [1.0, 2.0].map(heading => reaching(home, speeding(heading, speed: 6.5)))
  expect mystery_of(low + [speeder]) fails :others_add_up
}

test "a lake is only fair if a near miss is drawn clear of the deck" {
  // The last is the widest crest that's dealt, made at 50 km/h and 16 seconds ago. The headings are
  // ones at which the wake doesn't run along the trail.
  (speed, peak, headings) =
    each((9.0, 240, [0.9, 1.5, 2.2]), (11.5, 240, [0.9, 1.5, 2.2]), (13.9, 288, [0.9, 1.8, 2.4]))
  (heading, gap) = (headings[each(0..3)], 0.25 * F64(each(15..=36)))
  boat = Boat(Plan { ..cruising(heading), burst: Burst { peak, speed } }, home)
  crest = boat.crest(:starboard, peak, photo_tick)
  near_miss = boat.shifted(home - crest.direction * gap - crest.at)
  mystery = mystery_of([speeder, near_miss]) catch _ {
    expect gap < 8.5
    return
  }

  var frame = tui.Frame.new((80, 20))
  Picture(Lake { ..mystery.lake, boats: [near_miss] }, photo_tick, Camera(home, 5, 80, 20))
    .paint(edit frame, :true_color)
  expect cells_of(frame).all(row => not row.any(cell => cell.is_deck() and cell.has_dots()))
}

fn swerving(angle: F64) -> Boat {
  turn = Turn { start: 230, ticks: 20, angle }
  reaching(home, Plan { ..speeding(1.5, speed: 7.0), turns: [turn] })
}

test "where another boat's wake has folded over the home, each of its crests counts" {
  // Each has a crest of 16 cm at the home, and the sharper turn folds one of 9 cm over it.
  expect mystery_of([speeder, swerving(0.8)]) succeeds
  expect mystery_of([speeder, swerving(1.2)]) fails :others_add_up
}

test "a boat's wave at the home is the tallest of its crests there" {
  expect height_at(home, swerving(1.2), photo_tick).is_near(16.3, 0.2)
}

test "the culprit has to be speeding at the moment that the replay gives for its wave" {
  // It drops from 49 to 14 km/h in a tick, so that piece of crest is tall even near its slow end.
  rocket = Boat(speeding(0.0, speed: 400.0), home)
  slow = rocket.crest(:starboard, 253, photo_tick)
  fast = rocket.crest(:starboard, 252, photo_tick)
  expect mystery_of([rocket], at: slow.at.mix(fast.at, 0.4)) fails :not_speeding
}

test "no boat may be speeding in the picture" {
  late =
    Boat(Plan { ..cruising(0.0), burst: Burst { peak: 315, speed: 9.0 } }, point(-600.0, 200.0))
  expect mystery_of([speeder, late]) fails :caught_speeding
}

test "a wake may cross the trail, but not run along it, and a boat may not sit on it" {
  // The second point is past the home, where a player who sets off the wrong way would go.
  on_trail = speeder.crest(:starboard, each(280, 200), photo_tick).at
  expect mystery_of([speeder, reaching(on_trail, cruising(1.2))]) succeeds
  expect mystery_of([speeder, reaching(on_trail, cruising(0.1))]) fails :trail_lost

  crossing = Boat(cruising(2.0), home)
  sitting = crossing.shifted(on_trail - crossing.track[photo_tick].at)
  expect mystery_of([speeder, sitting]) fails :trail_lost
}

test "a trail may not fold, fade or run ashore" {
  swerve = Turn { start: 256, ticks: 20, angle: 1.5 }
  expect mystery_of([reaching(home, Plan { ..speeding(0.0), turns: [swerve] })]) fails :trail_lost
  expect mystery_of([reaching(home, Plan { ..speeding(0.0), cruise: 2.0 })]) fails :trail_lost

  near_shore = point(400.0, 0.0)
  expect mystery_of([reaching(near_shore, speeding(0.0))], at: near_shore) fails :trail_lost
}

test "no other boat's crest may pass for the twin" {
  twin = speeder.crest(:port_side, 240, photo_tick)
  impostor = speeding(pi + 0.3)
  expect mystery_of([
    speeder,
    reaching(twin.at + twin.direction * 60.0 + point(150.0, 0.0), impostor),
  ]) succeeds
  expect mystery_of([
    speeder,
    reaching(twin.at + twin.direction * 60.0, impostor),
  ]) fails :trail_lost
}

test "no other boat's tall wave may have passed under the deck, at any moment that can be shown" {
  (passed, is_fair) = each((300, false), (wake_ticks, false), (wake_ticks - 10, true))
  boat = Boat(Plan { ..cruising(1.5), burst: Burst { peak: passed - 80, speed: 10.0 } }, home)
  earlier = boat.shifted(home - boat.crest(:starboard, passed - 80, passed).at)
  if is_fair {
    expect mystery_of([speeder, earlier]) succeeds
  } else {
    expect mystery_of([speeder, earlier]) fails :other_tall_on_deck
  }
}
