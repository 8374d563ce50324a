// The aerial picture, as a grid of cells. The study and the replay are both drawn by `Picture.new`.
part markup

import colors { ColorSupport }
import math { tau }
import extra/tui { Frame }
import ./boat { ShownTick, hull_length, hull_width }
import ./camera { Camera, Spot, cell_of_dot, dots_across, dots_down, whole }
import ./cell { Cell, Highlight, Surface }
import ./filter { Piece, pieces_of }
import ./geometry { Point, direction, point }
import ./lake { Lake }
import ./scenery { Rgb, rgb }
import ./stroke { Stroke, are_boats_arrows, each_piece_dot, each_square }
import ./water { Crest, Fix, Side }

const faint_crest = rgb(58, 104, 150)
const plain_crest = rgb(110, 190, 225)
const tall_crest = rgb(255, 255, 255)
const foam = rgb(90, 150, 185)
pub const hull_color = rgb(255, 170, 80)
const deck_color = rgb(170, 50, 50)

const home_glyph = '⌂'

// The bit of a braille pattern for each row and column of its dots.
const dot_bits: [[u8; 2]; 4] = [[0x01, 0x08], [0x02, 0x10], [0x04, 0x20], [0x40, 0x80]]

pub type Picture { pub readonly camera: Camera, is_filtered: Bool, cells: List<Cell> }

pub fn Picture.new(
  lake: Lake,
  now: ShownTick,
  camera: Camera,
  is_filtered: Bool = false,
) -> Picture {
  var picture = Picture { camera, is_filtered, cells: ground_cells(lake, camera) }
  for boat in lake.boats {
    for side in Side.all {
      each_crest_dot(boat.arm(side, now), camera, (x, y, piece) => picture.put_crest(x, y, piece))
    }
  }

  picture.light_crests()
  for number, boat in lake.boats { picture.draw_boat(number, boat.track[now]) }
  picture.draw_home(lake)
  picture
}

fn ground_cells(lake: Lake, camera: Camera) -> List<Cell> {
  List.filled_by(camera.columns * camera.rows, index => {
    at = camera.middle_of(index % camera.columns, index / camera.columns)
    scenery.Ground { color, glyph, is_water } = scenery.ground(lake.shore, at, camera.cell_size())
    surface: Surface = if is_water { :water } else { :land }
    Cell { glyph, color: scenery.treetops, background: color, surface }
  })
}

// The position in `cells` of a column and row, or none if that's off the screen.
fn Picture.index(self, column: Int, row: Int) -> Int? {
  if not (0 <= column < @camera.columns and 0 <= row < @camera.rows) { return none }
  row * @camera.columns + column
}

fn Picture.index_of(self, at: Point) -> Int? {
  (column, row) = @camera.cell_of(at)
  @index(column, row)
}

// The cell that a dot is in, and its bit there.
fn Picture.locate(self, x: Int, y: Int) -> (Int, u8)? {
  (column, row) = cell_of_dot(x, y)
  index = try @index(column, row)
  (index, dot_bits[y.floor_mod(dots_down)][x.floor_mod(dots_across)])
}

// Calls `plot` with each dot of a crest, and the piece that it's on.
fn each_crest_dot(arm: [Crest], camera: Camera, plot: fn(Int, Int, Piece)) {
  for age, piece in pieces_of(arm) {
    each_piece_dot(arm[age], arm[age + 1], camera, (x, y) => plot(x, y, piece))
  }
}

fn Picture.put_crest(edit self, x: Int, y: Int, piece: Piece) {
  (index, bit) = @locate(x, y) else return
  edit cell = @cells[index]
  if cell.surface is not :water { return }

  if @is_filtered and piece.is_clutter {
    cell.has_hidden_crest = true
  } else {
    cell.dots |= bit
    cell.height = max(cell.height, piece.height)
  }
}

fn Picture.light_crests(edit self) {
  for edit cell in @cells {
    if cell.dots == 0 { continue }
    cell.color = faint_crest
      .mix(plain_crest, (cell.height - 1.0) / 7.0)
      .mix(tall_crest, (cell.height - 8.0) / 14.0)
    cell.background = cell.background.mix(foam, min(cell.height, 40.0) / 130.0)
  }
}

// From far away a boat is an arrow, and close up it has a hull.
fn Picture.draw_boat(edit self, number: Size, fix: Fix) {
  if are_boats_arrows(@camera) {
    @put_glyph(fix.at, arrow(fix.heading), hull_color)
    if @index_of(fix.at) is some(index) { @cells[index].boat = number }
    return
  }

  middle = @camera.dot_of(fix.at)
  reach = whole(hull_length / @camera.meters_per_dot)
  for y in whole(middle.y) - reach..=whole(middle.y) + reach {
    for x in whole(middle.x) - reach..=whole(middle.x) + reach {
      offset = (point(F64(x), F64(y)) + 0.5 - middle) * @camera.meters_per_dot
      if is_in_hull(offset.dot(fix.heading), offset.cross(fix.heading)) {
        @put_dot(x, y, hull_color)
        if @locate(x, y) is some((index, _)) { @cells[index].boat = number }
      }
    }
  }
}

// The stern is square, and the bow comes to a point. The wake starts from the middle.
fn is_in_hull(ahead: F64, aside: F64) -> Bool {
  bow = max(ahead, 0.0) / (hull_length / 2.0)
  ahead >= -hull_length / 2.0 and aside.abs() <= hull_width / 2.0 * (1.0 - bow * bow)
}

// The arrow that's nearest to this direction.
pub fn arrow(direction: Point) -> Char {
  eighths = whole(direction.y.atan2(direction.x) / tau * 8.0 + 0.5)
  ['→', '↘', '↓', '↙', '←', '↖', '↑', '↗'][eighths.floor_mod(8)]
}

fn Picture.draw_home(edit self, lake: Lake) {
  for index in 0..@cells.size {
    spot = Spot { camera: @camera, column: index % @camera.columns, row: index / @camera.columns }
    if lake.is_deck(spot) {
      @cells[index] = Cell { ..@cells[index], background: deck_color, surface: :deck }
    }
  }

  @put_glyph(lake.home, home_glyph, tall_crest)
}

// A dot never covers a symbol, such as the home or a boat.
fn Picture.put_dot(edit self, x: Int, y: Int, color: Rgb) {
  (index, bit) = @locate(x, y) else return
  if @cells[index].is_symbol { return }

  @cells[index].dots |= bit
  @cells[index].color = color
}

fn Picture.put_cell(edit self, column: Int, row: Int, glyph: Char, color: Rgb) {
  index = @index(column, row) else return
  @cells[index] = Cell {
    ..@cells[index],
    glyph,
    dots: 0,
    color,
    is_symbol: true,
    boat: none,
    is_dull: false,
  }
}

pub fn Picture.put_glyph(edit self, at: Point, glyph: Char, color: Rgb) {
  (column, row) = @camera.cell_of(at)
  @put_cell(column, row, glyph, color)
}

pub fn Picture.paint(self, edit frame: Frame, palette: ColorSupport) {
  for index, cell in @cells {
    (column, row) = (index % @camera.columns, index / @camera.columns)
    frame.put(column, row, "{cell.character()}", cell.style(palette))
  }
}
