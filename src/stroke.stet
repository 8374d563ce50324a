// Which dots a line or a piece of crest lights.
import ./camera { Camera, whole }
import ./geometry { Point }
import ./water { Crest, solid_height, visible_height }

// A crest is at least two dots wide from this height.
const double_height = 15.0

// A line is `width` dots wide, and has one dot in every `spacing` along it.
pub data Stroke { width: Int = 1, spacing: Int = 1 }

pub const dotted = Stroke { spacing: 2 }

// Calls `plot` with the dots of a line. It takes one step for each dot whose
// middle the line passes, so the short pieces of a curve join up without gaps or lumps.
pub fn each_dot(from: Point, to: Point, stroke: Stroke, plot: fn(Int, Int)) {
  is_steep = (to.y - from.y).abs() > (to.x - from.x).abs()
  (start, end) = if is_steep { (from.y, to.y) } else { (from.x, to.x) }
  (side_start, side_end) = if is_steep { (from.x, to.x) } else { (from.y, to.y) }
  for along in whole(min(start, end) + 0.5)..whole(max(start, end) + 0.5) {
    if along % stroke.spacing != 0 { continue }

    middle = side_start + (side_end - side_start) * (F64(along) + 0.5 - start) / (end - start)
    first = whole(middle - F64(stroke.width - 1) / 2.0)
    for aside in first..first + stroke.width {
      if is_steep { plot(aside, along) } else { plot(along, aside) }
    }
  }
}

// A piece of crest runs from one of its points to the next, and is drawn as tall as its middle is.
pub fn piece_height(from: Crest, to: Crest) -> F64 { (from.height + to.height) / 2.0 }

// Calls `plot` with each dot of a piece of crest.
pub fn each_piece_dot(from: Crest, to: Crest, camera: Camera, plot: fn(Int, Int)) {
  height = piece_height(from, to)
  if height < visible_height { return }

  stroke = if height < solid_height {
    dotted
  } else {
    Stroke { width: crest_width(height, camera) }
  }

  each_dot(camera.dot_of(from.at), camera.dot_of(to.at), stroke, plot)
}

// In dots. A taller crest is wider, so that heights can be told apart without colors.
fn crest_width(height: F64, camera: Camera) -> Int {
  max(
    whole(0.07 * height / camera.meters_per_dot + 0.7),
    if height < double_height { 1 } else { 2 },
  )
}
