// Which dots a line or a piece of crest lights. The picture and the gauge both go by this, so that
// they agree on what's in a cell.
import ./boat { hull_length }
import ./camera { Camera, Spot, cell_of_dot, whole }
import ./geometry { Point, distance }
import ./water { Crest, solid_height, visible_height }

// A crest is at least two dots wide from this height.
const double_height = 15.0

// A crest is drawn this many meters wide for each centimeter of its height. That makes the tallest
// in a picture about 7 m wide, which the gap around the home in mystery.stet allows for.
const width_per_height = 0.07

// This is added to a width in dots before it's rounded down. It's over a half, so a crest that's
// between two widths leans toward the wider.
const width_rounding = 0.7

// A line on a grid is `width` squares wide, and covers one square in every `spacing` along it.
pub data Stroke { width: Int = 1, spacing: Int = 1 }

pub const dotted = Stroke { spacing: 2 }

// Calls `plot` with each square of a grid that a line covers. The grid is of dots or of cells,
// whichever its ends are measured in. It takes one step for each square whose middle the line
// passes, so the short pieces of a curve join up without gaps or lumps.
pub fn each_square(from: Point, to: Point, stroke: Stroke, plot: fn(Int, Int)) {
  is_steep = (to.y - from.y).abs() > (to.x - from.x).abs()
  (start, end) = if is_steep { (from.y, to.y) } else { (from.x, to.x) }
  (side_start, side_end) = if is_steep { (from.x, to.x) } else { (from.y, to.y) }
  for along in whole(min(start, end) + 0.5)..whole(max(start, end) + 0.5) {
    if along % stroke.spacing != 0 { continue }

    middle = side_start + (side_end - side_start) * (F64(along) + 0.5 - start) / (end - start)
    first = whole(middle - F64(stroke.width - 1) / 2.0)
    for aside in first..first + stroke.width {
      if is_steep { plot(aside, along) } else { plot(along, aside) }
    }
  }
}

// A piece of crest runs from one of its points to the next, and is drawn as tall as its middle is.
pub fn piece_height(from: Crest, to: Crest) -> F64 { (from.height + to.height) / 2.0 }

// Calls `plot` with each dot of a piece of crest.
pub fn each_piece_dot(from: Crest, to: Crest, camera: Camera, plot: fn(Int, Int)) {
  height = piece_height(from, to)
  if height < visible_height { return }

  stroke = if height < solid_height {
    dotted
  } else {
    Stroke { width: crest_width(height, camera) }
  }

  each_square(camera.dot_of(from.at), camera.dot_of(to.at), stroke, plot)
}

// Whether any dot of a piece of crest is in a cell.
pub fn is_drawn_in(spot: Spot, from: Crest, to: Crest) -> Bool {
  // Nearly all pieces are too far off to be worth drawing.
  camera = spot.camera
  width = F64(crest_width(piece_height(from, to), camera)) * camera.meters_per_dot
  if distance(from.at, spot.middle()) > distance(from.at, to.at) + width + camera.reach() {
    return false
  }

  var is_drawn = false
  each_piece_dot(from, to, camera, (x, y) => {
    if cell_of_dot(x, y) == (spot.column, spot.row) { is_drawn = true }
  })

  is_drawn
}

// In dots. A taller crest is wider, so that heights can be told apart without colors.
fn crest_width(height: F64, camera: Camera) -> Int {
  max(
    whole(width_per_height * height / camera.meters_per_dot + width_rounding),
    if height < double_height { 1 } else { 2 },
  )
}

// From far away a boat is an arrow, which takes the place of any dots in its cell.
pub fn are_boats_arrows(camera: Camera) -> Bool { hull_length < 6.0 * camera.meters_per_dot }
