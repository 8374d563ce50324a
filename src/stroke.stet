// Which dots a line or a piece of crest lights. The picture and the gauge both go by this, so that
// they agree on what's in a cell.
import ./boat { hull_length }
import ./camera { Camera, Spot, dots_across, dots_down, whole }
import ./geometry { Point, distance }
import ./water { Crest, solid_height, visible_height }

// A crest is at least two dots wide from this height.
const double_height = 15.0

// A line is `width` dots wide, and has one dot in every `spacing` along it.
pub data Stroke { width: Int = 1, spacing: Int = 1 }

pub const dotted = Stroke { spacing: 2 }

// Calls `plot` with the dots of a line. It takes one step for each dot whose
// middle the line passes, so the short pieces of a curve join up without gaps or lumps.
pub fn each_dot(from: Point, to: Point, stroke: Stroke, plot: fn(Int, Int)) {
  is_steep = (to.y - from.y).abs() > (to.x - from.x).abs()
  (start, end) = if is_steep { (from.y, to.y) } else { (from.x, to.x) }
  (side_start, side_end) = if is_steep { (from.x, to.x) } else { (from.y, to.y) }
  for along in whole(min(start, end) + 0.5)..whole(max(start, end) + 0.5) {
    if along % stroke.spacing != 0 { continue }

    middle = side_start + (side_end - side_start) * (F64(along) + 0.5 - start) / (end - start)
    first = whole(middle - F64(stroke.width - 1) / 2.0)
    for aside in first..first + stroke.width {
      if is_steep { plot(aside, along) } else { plot(along, aside) }
    }
  }
}

// A piece of crest runs from one of its points to the next, and is drawn as tall as its middle is.
pub fn piece_height(from: Crest, to: Crest) -> F64 { (from.height + to.height) / 2.0 }

// Calls `plot` with each dot of a piece of crest.
pub fn each_piece_dot(from: Crest, to: Crest, camera: Camera, plot: fn(Int, Int)) {
  height = piece_height(from, to)
  if height < visible_height { return }

  stroke = if height < solid_height {
    dotted
  } else {
    Stroke { width: crest_width(height, camera) }
  }

  each_dot(camera.dot_of(from.at), camera.dot_of(to.at), stroke, plot)
}

// Whether any dot of a piece of crest is in a cell.
pub fn is_drawn_in(spot: Spot, from: Crest, to: Crest) -> Bool {
  // Nearly all pieces are too far off to be worth drawing.
  camera = spot.camera
  width = F64(crest_width(piece_height(from, to), camera)) * camera.meters_per_dot
  if distance(from.at, spot.middle()) > distance(from.at, to.at) + width + camera.reach() {
    return false
  }

  var is_drawn = false
  each_piece_dot(from, to, camera, (x, y) => {
    if (x.floor_div(dots_across), y.floor_div(dots_down)) == (spot.column, spot.row) {
      is_drawn = true
    }
  })

  is_drawn
}

// In dots. A taller crest is wider, so that heights can be told apart without colors.
fn crest_width(height: F64, camera: Camera) -> Int {
  max(
    whole(0.07 * height / camera.meters_per_dot + 0.7),
    if height < double_height { 1 } else { 2 },
  )
}

// From far away a boat is an arrow, which takes the place of any dots in its cell.
pub fn are_boats_arrows(camera: Camera) -> Bool { hull_length < 6.0 * camera.meters_per_dot }
