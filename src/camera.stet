// Which part of the lake is on the screen. Each cell of the terminal holds a braille pattern of 2
// by 4 dots, which are about square.
import ./geometry { Point, point }
import ./shore { half_height, half_width }

pub const dots_across = 2
pub const dots_down = 4

// At 0 the whole lake fits the screen, and each level doubles the magnification.
pub const max_zoom = 5
pub type Zoom = Int where 0 <= it <= max_zoom

// The lake is ruled into cells, and the camera only moves by whole ones, so that the dots of a
// crest don't shimmer as it pans.
pub data Camera {
  columns: Size,
  rows: Size,
  meters_per_dot: F64,
  first_column: Int,
  first_row: Int,
}

// Puts `target` as near the middle of the screen as the edges of the picture allow.
pub fn Camera.new(target: Point, zoom: Zoom, columns: Size, rows: Size) -> Camera {
  across = 2.0 * half_width / F64(max(columns - 1, 1) * dots_across)
  down = 2.0 * half_height / F64(max(rows - 1, 1) * dots_down)
  meters_per_dot = max(across, down) / F64(1 << zoom)
  cell = cell_size(meters_per_dot)
  Camera {
    columns,
    rows,
    meters_per_dot,
    first_column: first_cell(target.x / cell.x, half_width / cell.x, columns),
    first_row: first_cell(target.y / cell.y, half_height / cell.y, rows),
  }
}

// The closest zoom that shows an area of this width and height, with a margin, on any screen.
pub fn zoom_to_fit(size: Point) -> Zoom {
  share = 1.15 * max(size.x / (2.0 * half_width), size.y / (2.0 * half_height))
  var zoom: Zoom = 0
  while zoom < max_zoom and share * F64(2 << zoom) <= 1.0 { zoom += 1 }
  zoom
}

fn cell_size(meters_per_dot: F64) -> Point {
  point(F64(dots_across), F64(dots_down)) * meters_per_dot
}

// Along one axis, the first of `count` cells to show. The picture runs from `-reach` to `reach`.
fn first_cell(target: F64, reach: F64, count: Size) -> Int {
  (lowest, highest) = (whole(-reach), whole(reach) + 1 - count)
  if highest <= lowest { return (lowest + highest).floor_div(2) }
  (whole(target) - count / 2).clamp(lowest, highest)
}

// The number of the cell or dot that a coordinate falls in.
pub fn whole(coordinate: F64) -> Int {
  coordinate.floor().to_int() else panic("a coordinate isn't a finite number")
}

// The column and row of the cell that a dot is in.
pub fn cell_of_dot(x: Int, y: Int) -> (Int, Int) {
  (x.floor_div(dots_across), y.floor_div(dots_down))
}

// The width and height of a cell, in meters.
pub fn Camera.cell_size(self) -> Point { cell_size(@meters_per_dot) }

// How far from the cursor something can be and still be under it: about to the corner of its cell.
pub fn Camera.reach(self) -> F64 { @cell_size().length() / 2.0 }

// The column and row that show `at`, which may be off the screen.
pub fn Camera.cell_of(self, at: Point) -> (Int, Int) {
  cell = @cell_size()
  (whole(at.x / cell.x) - @first_column, whole(at.y / cell.y) - @first_row)
}

pub fn Camera.middle_of(self, column: Int, row: Int) -> Point {
  point(F64(@first_column + column) + 0.5, F64(@first_row + row) + 0.5) * @cell_size()
}

// Where `at` is on the screen, in dots from its top left corner.
pub fn Camera.dot_of(self, at: Point) -> Point {
  at / @meters_per_dot - point(F64(@first_column * dots_across), F64(@first_row * dots_down))
}

// One cell of the picture. The player can't see where in its cell the cursor is, so whatever reads
// the lake for them is given this, and not the cursor.
pub data Spot { camera: Camera, column: Int, row: Int }

pub fn Camera.spot_of(self, at: Point) -> Spot {
  (column, row) = @cell_of(at)
  Spot { camera: self, column, row }
}

pub fn Spot.middle(self) -> Point { @camera.middle_of(@column, @row) }

pub fn Spot.holds(self, at: Point) -> Bool { @camera.cell_of(at) == (@column, @row) }

// The same place in the cell that's so many columns and rows from the one that `at` is in.
pub fn Camera.step(self, at: Point, across: Int, down: Int) -> Point {
  (column, row) = @cell_of(at)
  goal = Spot { camera: self, column: column + across, row: row + down }
  moved = at + point(F64(across), F64(down)) * @cell_size()

  // A point on the line between two cells may be rounded into either, so it's moved a hair inward.
  if goal.holds(moved) { moved } else { moved.mix(goal.middle(), 0.000001) }
}
