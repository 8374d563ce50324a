// The tools with which the overlay draws on a finished picture.
part of picture

const dull_hull_color = rgb(128, 128, 128)

fn Picture.put_text(edit self, column: Int, row: Int, text: Str, color: Rgb) {
  for offset, glyph in text.char_list() { @put_cell(column + offset, row, glyph, color) }
}

// Writes a label beside a point, at least `gap` meters from it, where it covers no crest or symbol.
// If there's no such place, it's left out.
pub fn Picture.label(edit self, at: Point, gap: F64, text: Str, color: Rgb) {
  (column, row) = @camera.cell_of(at)
  size = text.char_count()
  across = 2 + whole(gap / @camera.cell_size().x)
  down = 1 + whole(gap / @camera.cell_size().y)
  places = [
    (column + across, row),
    (column - across - size + 1, row),
    (column - size / 2, row - down),
    (column - size / 2, row + down),
  ]
  if places.first_where(((left, top)) => @is_blank(left, top, size)) is some((left, top)) {
    @put_text(left, top, text, color)
  }
}

// A crest that's filtered out still counts, so that the filter doesn't move a label.
fn Picture.is_blank(self, left: Int, row: Int, size: Size) -> Bool {
  for column in left..left + size {
    index = @index(column, row) else return false
    cell = @cells[index]
    if cell.dots != 0 or cell.has_hidden_crest or cell.is_symbol { return false }
  }

  true
}

pub fn Picture.draw_line(
  edit self,
  from: Point,
  to: Point,
  color: Rgb,
  stroke: Stroke = Stroke {},
) {
  each_square(@camera.dot_of(from), @camera.dot_of(to), stroke, (x, y) => @put_dot(x, y, color))
}

// Changes the color of a crest that's already drawn, and none of its dots.
pub fn Picture.tint(edit self, arm: [Crest], color: Rgb) {
  each_crest_dot(arm, copy @camera, (x, y, piece) => {
    if @is_filtered and piece.is_clutter { return }
    if @locate(x, y) is some((index, bit)) and (@cells[index].dots & bit) != 0 {
      @cells[index].color = color
    }
  })
}

pub fn Picture.draw_circle(edit self, center: Point, radius: F64, color: Rgb) {
  corners = List.filled_by(181, corner => center + direction(F64(corner) * tau / 180.0) * radius)
  for at in 1..corners.size { @draw_line(corners[at - 1], corners[at], color) }
}

// Changes the color of boats that are already drawn.
pub fn Picture.dull(edit self, boats: [Size]) {
  for edit cell in @cells {
    if cell.boat is some(boat) and boats.has(boat) {
      cell.color = dull_hull_color
      cell.is_dull = true
    }
  }
}

pub fn Picture.highlight(edit self, at: Point, highlight: Highlight) {
  if @index_of(at) is some(index) { @cells[index].highlight = highlight }
}

// A highlighter's line is a whole cell wide, and passes under the home.
pub fn Picture.highlight_line(edit self, from: Point, to: Point) {
  dots_per_cell = point(F64(dots_across), F64(dots_down))
  (start, end) = (@camera.dot_of(from) / dots_per_cell, @camera.dot_of(to) / dots_per_cell)
  each_square(start, end, Stroke {}, (column, row) => {
    if @index(column, row) is some(index) and @cells[index].glyph != home_glyph {
      @cells[index].highlight = :line
    }
  })
}

// Puts brackets on each side of a point, which leaves the point itself in view.
pub fn Picture.bracket(edit self, at: Point, open: Char, close: Char, color: Rgb) {
  (column, row) = @camera.cell_of(at)
  @put_cell(column - 1, row, open, color)
  @put_cell(column + 1, row, close, color)
}

// The cursor's brackets give way to a boat or the home. If neither is left, as in the middle of a
// hull, its own cell is reversed.
pub fn Picture.draw_cursor(edit self, at: Point, color: Rgb) {
  (column, row) = @camera.cell_of(at)
  var is_bracketed = false
  for (beside, glyph) in [(column - 1, '['), (column + 1, ']')] {
    index = @index(beside, row) else continue
    if @cells[index].boat is not none or @cells[index].glyph == home_glyph { continue }

    @put_cell(beside, row, glyph, color)
    is_bracketed = true
  }

  if not is_bracketed and @index(column, row) is some(index) { @cells[index].is_reversed = true }
}
