// The page that says what happened and how to play. It fits a screen of 80 by 24.
import extra/term_ui as ui
import extra/tui { Style }

const story = """
  A wave has just rocked your floating home ⌂ and spilled the soup. You have one
  picture of the lake, taken at that moment, and every boat in it is behaving.
  But water remembers. A boat trails two crests, which spread at 1.5 m/s and
  fade. A turn bends them, and a burst of speed leaves a tall white stretch.
  """

const diagram: [Str; 7] = [
  "⠒⠒⠒⠒⠒⠒⠒⠒⠿⠿⠿⠿⠿⠿⠿⠿⠒⠒⠤⠤⣀⡀         ",
  "       ⡠⠊     ⠑⢄     ⠈⠉⠒⠢⠤⣀    ",
  "      ⢰⠁       ⠈⡆          ⠉⠒⠤⡀",
  "      ⢸    X    ⡇  ·  ·  ·  ·  →",
  "      ⠸⡀       ⢀⠇          ⣀⠤⠒⠁",
  "       ⠑⢄     ⡠⠊     ⢀⣀⠤⠔⠒⠉    ",
  "⠤⠤⠤⠤⠤⠤⠤⠤⣶⣶⣶⌂⣶⣶⣶⣶⠤⠤⠒⠒⠉⠁         ",
]

const method = """
  WHO?  Zoom in on your home, and follow its
  tall crest through the other wakes to the
  boat at its tip. Name that boat with b.

  WHERE?  Press r on your home, then comma
  until the ring just touches the wake's
  other tall crest. Mark its center with x.
  """

const key_rows: [[(Str, Str); 2]; 6] = [
  [("←↑↓→ hjkl", "move, further with Shift"), ("b", "name this boat")],
  [("+ -", "zoom in and out"), ("x", "mark where it sped")],
  [("g", "go back to your home"), ("Enter", "accuse (one try)")],
  [("r", "put the ring on a crest, or off"), ("t", "show the bare water")],
  [(", .", "wind the ring 1 s back or on"), ("?", "this page")],
  [("< >", "the same, by 5 s"), ("q", "quit")],
]

pub const key_style = Style { color: :cyan, bold: true }

pub fn show() {
  ui.column(gap: 1, padding: (1, 0), () => {
    ui.label("WHOSE WAKE WAS THAT", style: Style { bold: true })
    ui.text(story)
    ui.row(gap: 3, () => {
      ui.text(diagram.join("\n"), style: Style { color: :cyan }, width: :fixed(32))
      ui.text(method)
    })

    ui.column(() => {
      for [left, right] in key_rows {
        ui.row(() => {
          describe_key(left, 11, 35)
          describe_key(right, 7, 25)
        })
      }
    })

    ui.label("Press Space to look at the picture.", style: Style { color: :yellow, bold: true })
  })
}

fn describe_key(entry: (Str, Str), key_width: Size, action_width: Size) {
  ui.label(entry.0, style: key_style, width: :fixed(key_width))
  ui.label(entry.1, width: :fixed(action_width))
}
