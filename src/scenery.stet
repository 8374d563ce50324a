// The colors of the water and the land.
import extra/tui
import ./camera { whole }
import ./geometry { Point }
import ./shore { Shore }

pub data Rgb { red: F64, green: F64, blue: F64 }
pub Rgb is vector

pub fn rgb(red: Int, green: Int, blue: Int) -> Rgb {
  Rgb { red: F64(red), green: F64(green), blue: F64(blue) }
}

// Goes from this color at 0 to the other at 1, and no further.
pub fn Rgb.mix(self, other: Rgb, amount: F64) -> Rgb {
  self + (other - self) * amount.clamp(0.0, 1.0)
}

pub fn Rgb.color(self) -> tui.Color { :rgb(channel(@red), channel(@green), channel(@blue)) }

fn channel(level: F64) -> u8 { u8(level.to_int_clamped(0, 255)) }

const deep_water = rgb(6, 26, 48)
const shallows = rgb(16, 66, 84)
const sand = rgb(150, 138, 98)
const meadow = rgb(36, 98, 30)
const forest = rgb(10, 68, 20)
pub const treetops = rgb(70, 140, 56)

// What one cell shows where nothing floats. Land has a glyph, so that it shows without colors too.
pub data Ground { color: Rgb, glyph: Char, is_water: Bool }

pub fn ground(shore: Shore, at: Point, cell_size: Point) -> Ground {
  clearance = shore.clearance(at)
  if clearance > 0.0 {
    color = sand.mix(shallows, 0.6 + clearance / 10.0).mix(deep_water, clearance / 50.0)
    return Ground { color, glyph: ' ', is_water: true }
  }

  inland = -clearance
  luck = noise(whole(at.x / cell_size.x), whole(at.y / cell_size.y))
  color = shallows
    .mix(sand, 0.5 + inland / 6.0)
    .mix(meadow, (inland - 6.0) / 10.0)
    .mix(forest, inland / 70.0 - 0.3 + 0.3 * luck)
  glyph = if inland < 12.0 {
    '.'
  } else if luck > 0.72 {
    '♣'
  } else if luck > 0.5 {
    ','
  } else {
    ' '
  }

  Ground { color, glyph, is_water: false }
}

// A number from 0 to 1 that looks random, but is always the same for a cell.
fn noise(column: Int, row: Int) -> F64 {
  mixed = (u32.wrap(column) *% 0x9e3779b1) ^ (u32.wrap(row) *% 0x85ebca77)
  F64(((mixed ^ (mixed >> 15)) *% 0x2c1b3c6d) >> 24) / 255.0
}
