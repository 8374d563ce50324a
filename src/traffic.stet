// Makes up voyages.
import math { tau }
import random { Rng }
import ./boat { Boat, Plan, Turn, photo_tick, speed_limit }
import ./geometry { Point, point }
import ./lake { Lake }
import ./shore { Shore, half_height, half_width }

pub fn between(edit rng: Rng, low: F64, high: F64) -> F64 { low + (high - low) * rng.float() }

// A lake with a home somewhere in its middle part, and no boats yet.
pub fn empty_lake(edit rng: Rng) -> Lake {
  home = point(between(edit rng, -250.0, 250.0), between(edit rng, -130.0, 130.0))
  Lake { shore: Shore.random(edit rng), home }
}

// A voyage within the speed limit, with a few turns. They're mostly gentle, since a sharp one folds
// the crest on its inside.
pub fn lawful_plan(edit rng: Rng) -> Plan {
  var turns = List<Turn>(), start = rng.between(-40, 30)
  while start < photo_tick {
    ticks = rng.between(50, 110)
    turns.push(Turn { start, ticks, angle: between(edit rng, -0.018, 0.018) * F64(ticks) })
    start += ticks + rng.between(0, 50)
  }

  Plan { heading: between(edit rng, 0.0, tau), cruise: between(edit rng, 3.0, speed_limit), turns }
}

// A lawful boat that's anywhere in the picture. It may not fit on the lake.
pub fn wanderer(edit rng: Rng) -> Boat {
  boat = Boat(lawful_plan(edit rng), point(0.0, 0.0))
  boat.shifted(anywhere(edit rng) - boat.track[photo_tick].at)
}

pub fn anywhere(edit rng: Rng) -> Point {
  point(between(edit rng, -half_width, half_width), between(edit rng, -half_height, half_height))
}
