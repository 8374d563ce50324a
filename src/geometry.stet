// Points on the lake, in meters from its middle. As on the screen, x runs east and y runs south.
import vectors { Vec2, vec2 }

pub type Point = Vec2<F64>

pub fn point(x: F64, y: F64) -> Point { vec2(x, y) }

pub fn distance(a: Point, b: Point) -> F64 { (a - b).length() }

// The unit vector at this angle, in radians clockwise from east.
pub fn direction(angle: F64) -> Point { point(angle.cos(), angle.sin()) }

expect distance(point(1.0, 1.0), point(4.0, 5.0)) == 5.0
