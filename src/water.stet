// How this simplified water behaves.
//
// At every instant a boat starts a ripple, which spreads as a circle at a steady rate and fades.
// Boats outrun their ripples, so the circles pile up along two crests, one on each side. Each
// circle touches each crest at one point, and that's all that can be seen of it.
import ./geometry { Point, distance }

// Speeds are in meters a second, heights in centimeters and ages in seconds.
pub const ripple_speed = 1.5
pub const ripple_life = 90.0

// A fresh ripple is this many times as tall as the square of its boat's speed.
const height_factor = 0.6

// From the air, a crest shows as a broken line from the first of these heights, and as a solid one
// from the second.
pub const visible_height = 0.8
pub const solid_height = 2.0

// A crest this tall spills the soup.
pub const spill_height = 20.0

// The side of the boat that a crest spreads to. `turn` is 1 for clockwise from its heading.
pub table Side | turn: F64 {
  port_side    | -1.0
  starboard    | 1.0
}

// Where a boat was at one instant, and how it was moving. `heading` is a unit vector.
pub data Fix { at: Point, heading: Point, speed: F64 }

// One point of a crest. `direction` is the unit vector along which it's traveling.
pub data Crest { at: Point, direction: Point, height: F64 }

// The part of a ripple's height that's left at this age.
fn remaining(age: F64) -> F64 { max(1.0 - age / ripple_life, 0.0) }

pub fn height(speed: F64, age: F64) -> F64 { height_factor * speed * speed * remaining(age) }

// The speed of a boat whose ripple has this height at this age.
pub fn speed_to_make(crest_height: F64, age: F64) -> F64 {
  require age < ripple_life

  (crest_height / (height_factor * remaining(age))).sqrt()
}

// Where the ripple that began at this fix touches the crest on one side, `age` seconds later.
pub fn Fix.crest(self, side: Side, age: F64) -> Crest {
  require @speed > ripple_speed

  // It has come from where the boat was at 1.5 m/s, and its height is from the speed it had there.
  claim identical(result.at, @at + result.direction * (1.5 * age))
  claim identical(result.height, 0.6 * @speed * @speed * max(1.0 - age / 90.0, 0.0))
  claim if 0.0 <= age <= 90.0 and @speed <= 15.0 / 3.6 { 0.0 <= result.height <= 10.5 }

  // The faster the boat, the more squarely its crests move away from its path.
  ahead = ripple_speed / @speed
  aside = side.turn * (1.0 - ahead * ahead).sqrt()
  direction = @heading * ahead + @heading.perpendicular() * aside
  Crest { at: @at + direction * (ripple_speed * age), direction, height: height(@speed, age) }
}

// The point that's nearest to `target` on the piece of crest from here to `next`.
pub fn Crest.nearest_toward(self, next: Crest, target: Point) -> Crest {
  // Between two of a lawful boat's crests there's no tall one.
  claim if 0.0 <= @height <= 10.5 and 0.0 <= next.height <= 10.5 { not (result.height >= 11.0) }

  part = @nearest_part(next, target) else return self
  Crest {
    at: @at.mix(next.at, part),
    direction: @direction.mix(next.direction, part).normalize_or_zero(),
    height: @height + (next.height - @height) * part,
  }
}

// How far `nearest_toward` is from `target`. This is much quicker than working out all of it.
pub fn Crest.gap_toward(self, next: Crest, target: Point) -> F64 {
  claim identical(result, distance(@nearest_toward(next, target).at, target))

  part = @nearest_part(next, target) else return distance(@at, target)
  distance(@at.mix(next.at, part), target)
}

// How much of the way to `next` is nearest to `target`, or none if the piece has no length.
fn Crest.nearest_part(self, next: Crest, target: Point) -> F64? {
  piece = next.at - @at
  if piece.length_squared() == 0.0 { return none }
  ((target - @at).dot(piece) / piece.length_squared()).clamp(0.0, 1.0)
}

// The greatest height that's within `reach` of `target` on the piece of crest from here to `next`.
// That's 0 if none of the piece is.
pub fn Crest.tallest_within(self, next: Crest, target: Point, reach: F64) -> F64 {
  claim if 0.0 <= @height <= 10.5 and 0.0 <= next.height <= 10.5 { not (result >= 11.0) }

  if distance(@nearest_toward(next, target).at, target) > reach { return 0.0 }

  (low, high) = if @height <= next.height { (self, next) } else { (next, self) }
  if distance(high.at, target) <= reach { return high.height }

  // It's tallest where it goes out of reach, on the way to its higher end.
  (piece, offset) = (high.at - low.at, target - low.at)
  beyond = max(reach * reach * piece.length_squared() - piece.cross(offset).powi(2), 0.0).sqrt()
  part = ((offset.dot(piece) + beyond) / piece.length_squared()).clamp(0.0, 1.0)
  low.height + (high.height - low.height) * part
}
