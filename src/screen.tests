// Reads a drawn screen back, for the tests that should go only by what a player sees.
import extra/term_ui as ui
import extra/tui { Frame, Style }
import ./game { Game }
import ./view { App }

// Types these keys on a screen of 80 by 24, and returns what it then shows.
pub fn press(edit app: App, keys: Str) -> Frame {
  var session = ui.Session.new((80, 24))
  session.send_keys(keys)
  session.render((edit provider) => with ui.View = edit provider {
    view.show(edit app, :true_color)
  })
}

pub fn past_briefing(take game: Game) -> App { App { game, is_reading_briefing: false } }

pub data Cell { glyph: Char, style: Style }

// Row by row, from the top.
pub fn cells_of(frame: Frame) -> List<List<Cell>> {
  frame.runs().map(runs => {
    var row =
      runs.flat_map(run => run.text.char_list().map(glyph => Cell { glyph, style: run.style }))
    row.grow_to(frame.columns, Cell { glyph: ' ', style: Style {} })
    row
  })
}

pub fn Cell.has_dots(self) -> Bool { @glyph is '⠁'..='⣿' }

// The rows between the title and the lines of text.
pub fn picture_of(frame: Frame) -> List<List<Cell>> { copy cells_of(frame)[1..21] }

// The cell that holds a dot, if that dot is lit.
pub fn lit_cell(picture: [List<Cell>], x: Int, y: Int) -> Cell? {
  if not (0 <= x < 160 and 0 <= y < 80) { return none }

  // Unicode numbers a pattern's top three rows down each column, and then its bottom row.
  bit = if y % 4 == 3 { 6 + x % 2 } else { y % 4 + 3 * (x % 2) }
  cell = picture[y / 4][x / 2]
  if cell.has_dots() and ((Int(cell.glyph) >> bit) & 1) == 1 { cell } else { none }
}

// How much red is in the color of a cell's dots. A crest has 255 when it's white.
pub fn Cell.paleness(self) -> Int {
  if @style.color is :rgb(red, _, _) { red } else { 0 }
}
