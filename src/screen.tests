// Reads a drawn screen back, for the tests that should go only by what a player sees.
import extra/tui { Frame, Style }

pub data Cell { glyph: Char, style: Style }

// Row by row, from the top.
pub fn cells_of(frame: Frame) -> List<List<Cell>> {
  frame.runs().map(runs => {
    var row =
      runs.flat_map(run => run.text.char_list().map(glyph => Cell { glyph, style: run.style }))
    row.grow_to(frame.columns, Cell { glyph: ' ', style: Style {} })
    row
  })
}

pub fn Cell.has_dots(self) -> Bool { @glyph is '⠁'..='⣿' }
