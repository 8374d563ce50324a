// Reads a drawn screen back, for the tests that should go only by what a player sees.
import colors { ColorSupport }
import math { tau }
import extra/term_ui as ui
import extra/tui { Frame, Style }
import ./camera { Camera }
import ./deal { Level }
import ./game { Game }
import ./geometry { Point, direction }
import ./view { App }

// Types these keys on a screen of this size, and returns what it then shows.
pub fn press(
  edit app: App,
  keys: Str,
  size: (Int, Int) = (80, 24),
  palette: ColorSupport = :true_color,
) -> Frame {
  var session = ui.Session.new(size)
  press_in(edit session, edit app, keys, palette)
}

// This is `press` for a test that keeps one session, so that it can let time pass or resize it.
pub fn press_in(
  edit session: ui.Session,
  edit app: App,
  keys: Str,
  palette: ColorSupport = :true_color,
) -> Frame {
  session.send_keys(keys)
  session.render((edit provider) => with ui.View = edit provider { view.show(edit app, palette) })
}

// Types these keys, and returns the line under the gauge.
pub fn message_after(edit app: App, keys: Str) -> Text { message_of(press(edit app, keys)) }

// The part of the lake that a screen of this size shows, between its four rows of text.
pub fn camera_of(game: Game, size: (Int, Int) = (80, 24)) -> Camera {
  Camera(game.cursor, game.zoom, size.0, size.1 - 4)
}

pub fn past_briefing(take game: Game) -> App { App { game, is_reading_briefing: false } }

// A game that can only be reached through its keys and its screen, so that the detective can't
// peek.
pub type Seat { app: App }

pub fn Seat.new(number: u32, level: Level) -> Seat {
  Seat { app: past_briefing(Game(number, level)) }
}

pub fn Seat.press(edit self, keys: Str) -> Frame { press(edit @app, keys) }

// What a terminal with these colors makes of a frame.
pub fn on_terminal(frame: Frame, palette: ColorSupport) -> Frame {
  var terminal = tui.Pane.new(frame.columns, frame.rows, 0)
  for row, runs in frame.runs() {
    _ = terminal.push("\x1b[{row + 1}H{tui.format_runs(runs, palette)}")
  }

  terminal.frame(0)
}

pub data Cell { glyph: Char, style: Style }

// Row by row, from the top.
pub fn cells_of(frame: Frame) -> List<List<Cell>> {
  frame.runs().map(runs => {
    var row =
      runs.flat_map(run => run.text.char_list().map(glyph => Cell { glyph, style: run.style }))
    row.grow_to(frame.columns, Cell { glyph: ' ', style: Style {} })
    row
  })
}

pub fn Cell.has_dots(self) -> Bool { @glyph is '⠁'..='⣿' }

// The rows between the title and the lines of text.
pub fn picture_of(frame: Frame) -> List<List<Cell>> { copy cells_of(frame)[1..frame.rows - 3] }

// The cell that holds a dot, if that dot is lit.
pub fn lit_cell(picture: [List<Cell>], x: Int, y: Int) -> Cell? {
  if not (0 <= x < 160 and 0 <= y < 80) { return none }

  // Unicode numbers a pattern's top three rows down each column, and then its bottom row.
  bit = if y % 4 == 3 { 6 + x % 2 } else { y % 4 + 3 * (x % 2) }
  cell = picture[y / 4][x / 2]
  if cell.has_dots() and ((Int(cell.glyph) >> bit) & 1) == 1 { cell } else { none }
}

// The column and row of the cursor in a picture, from either bracket, or else its reversed cell.
pub fn cursor_in(picture: [List<Cell>]) -> (Int, Int) {
  for row, cells in picture {
    if cells.find_where(cell => cell.glyph == '[') is some(column) { return (column + 1, row) }
    if cells.find_where(cell => cell.glyph == ']') is some(column) { return (column - 1, row) }
    if cells.find_where(cell => cell.style.reverse) is some(column) { return (column, row) }
  }

  panic("there's no cursor")
}

pub fn cursor_cell(frame: Frame) -> Cell {
  picture = picture_of(frame)
  (column, row) = cursor_in(picture)
  picture[row][column]
}

pub fn Cell.is_hull(self) -> Bool { @style.color == :rgb(255, 170, 80) }

pub fn Cell.is_deck(self) -> Bool { @style.background == :rgb(170, 50, 50) }

// How much red is in the color of a cell's dots. A crest has 255 when it's white.
pub fn Cell.paleness(self) -> Int {
  if @style.color is :rgb(red, _, _) { red } else { 0 }
}

// The top line, without the zoom and the scale.
pub fn title_of(frame: Frame) -> Text { frame.text().lines()[0].cut_text("×").0.trim() }

// The line under the picture, which says what's at the cursor.
pub fn gauge_of(frame: Frame) -> Text { frame.text().lines()[21].trim() }

// The line under the gauge.
pub fn message_of(frame: Frame) -> Text { frame.text().lines()[22].trim() }

// The unit vector of one of the eight arrows.
pub fn direction_of(arrow: Str) -> Point {
  eighths =
    ["→", "↘", "↓", "↙", "←", "↖", "↑", "↗"].find(arrow) else panic("{arrow} isn't an arrow")
  direction(F64(eighths) * tau / 8.0)
}

pub data Reading { height: F64, direction: Point }

// The crests in a line such as "At your home: crests of 31.0 cm ↗, 4.2 cm ←".
pub fn readings_in(gauge: Str) -> List<Reading> {
  (_, some(listed)) = gauge.trim_suffix(" and more").cut_text(" of ") else return []
  listed.split_text(", ").map(entry => {
    (height, some(arrow)) = entry.cut_text(" cm ") else panic("{entry} isn't a reading")
    Reading {
      height: height.to_float() else panic("{height} isn't a height"),
      direction: direction_of(arrow),
    }
  })
}
