type Percent = Int where -100 <= it <= 100
type Cells = Int where 1 <= it <= 500

fn Camera.shows(self, at: Point) -> Bool {
  (column, row) = @cell_of(at)
  0 <= column < @columns and 0 <= row < @rows
}

test "the target is always on the screen" (
  x: Percent,
  y: Percent,
  zoom: Zoom,
  columns: Cells,
  rows: Cells,
) {
  target = point(half_width * F64(x) / 100.0, half_height * F64(y) / 100.0)
  expect Camera(target, zoom, columns, rows).shows(target)
}

test "zoomed out, the whole lake is on the screen wherever the target is" {
  (columns, rows) = each((80, 20), (81, 21), (200, 50), (40, 60))
  camera = Camera(point(each(-590.0, 0.0, 590.0), 300.0), 0, columns, rows)
  expect camera.shows(point(-590.0, -325.0)) and camera.shows(point(590.0, 325.0))
}

test "the middle of a cell is in that cell" (zoom: Zoom, column: Cells, row: Cells) {
  camera = Camera(point(-123.0, 45.0), zoom, 80, 20)
  expect camera.cell_of(camera.middle_of(column, row)) == (column, row)
}
