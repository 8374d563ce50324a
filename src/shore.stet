// The outline of the lake.
import math { tau }
import random { Rng }
import ./geometry { Point }

// The aerial picture reaches this far from the middle of the lake, and shows all of the shore.
pub const half_width = 600.0
pub const half_height = 330.0

// The lake is an ellipse with these radii, which its bulges push out of shape.
const long_radius = 540.0
const short_radius = 295.0

// A swelling that comes `count` times around the shore. `size` is a fraction of the radius.
data Bulge { count: F64, size: F64, phase: F64 }

pub type Shore { bulges: [Bulge; 3] }

// The bulges are small enough to leave the lake convex, so no crest can cross land and come out
// on the other side.
pub fn Shore.random(edit rng: Rng) -> Shore {
  Shore {
    bulges: [
      Bulge { count: 2.0, size: 0.02, phase: rng.float() * tau },
      Bulge { count: 3.0, size: 0.045, phase: rng.float() * tau },
      Bulge { count: 5.0, size: 0.014, phase: rng.float() * tau },
    ],
  }
}

// Roughly how many meters of water lie between `at` and the shore. It's negative on land.
pub fn Shore.clearance(self, at: Point) -> F64 {
  (x, y) = (at.x / long_radius, at.y / short_radius)
  angle = y.atan2(x)
  var edge = 1.0
  for bulge in @bulges {
    edge += bulge.size * (bulge.count * angle + bulge.phase).cos()
  }

  (edge - (x * x + y * y).sqrt()) * short_radius
}

pub fn Shore.is_water(self, at: Point) -> Bool { @clearance(at) > 0.0 }
