// What happened and how to play, in as many pages as the screen needs.
import extra/term_ui as ui
import extra/tui { Key, Run, Style }

// A paragraph's line breaks are only for the source. It's wrapped to fit the screen.
const story = """
  A wave has just rocked your floating home ⌂ and spilled the soup. You have one
  picture of the lake, taken at that moment, and every boat in it is behaving.
  But water remembers. A boat trails two crests, which spread at 1.5 m/s and
  fade. A turn bends them, and a burst of speed leaves a tall white stretch.
  """

const diagram: [Str; 7] = [
  "⠒⠒⠒⠒⠒⠒⠒⠒⠿⠿⠿⠿⠿⠿⠿⠿⠒⠒⠤⠤⣀⡀         ",
  "       ⡠⠊     ⠑⢄     ⠈⠉⠒⠢⠤⣀    ",
  "      ⢰⠁       ⠈⡆          ⠉⠒⠤⡀",
  "      ⢸    X    ⡇  ·  ·  ·  ·  →",
  "      ⠸⡀       ⢀⠇          ⣀⠤⠒⠁",
  "       ⠑⢄     ⡠⠊     ⢀⣀⠤⠔⠒⠉    ",
  "⠤⠤⠤⠤⠤⠤⠤⠤⣶⣶⣶⌂⣶⣶⣶⣶⠤⠤⠒⠒⠉⠁         ",
]

const who = """
  WHO?  Zoom in on your home, and follow its tall crest through the other wakes
  to the boat at its tip. Name that boat with b.
  """

const place = """
  WHERE?  Press r on your home, then comma until the ring just touches the
  wake's other tall crest. Mark its center with x.
  """

const notes = """
  NOTES  Pin crests as you follow a wake, and a highlighter line joins them to
  your home. Rule out the boats that you don't suspect, and they go dull. Notes
  don't count toward the verdict. After it, a pin is green if its crest is the
  culprit's, and red if it strayed onto another wake.
  """

const note_keys: [(Str, Str); 6] = [
  ("p", "pin the first crest that's listed"),
  ("p again", "change that pin to the next one listed"),
  ("e", "go to the last pin"),
  ("u", "remove the last pin"),
  ("o", "rule this boat out, or back in"),
  ("e", "after the verdict, go to the first stray"),
]

const looking_keys: [(Str, Str); 7] = [
  ("←↑↓→ hjkl", "move, further with Shift"),
  ("+ -", "zoom in and out"),
  ("g", "go back to your home"),
  ("r", "put the ring on a crest, or off"),
  (", .", "wind the ring 1 s back or on"),
  ("< >", "the same, by 5 s"),
  ("f", "filter out faint crests, or not"),
]

const answering_keys: [(Str, Str); 6] = [
  ("b", "name this boat"),
  ("x", "mark where it sped"),
  ("Enter", "accuse (one try)"),
  ("t", "show the bare water"),
  ("?", "this page"),
  ("q", "quit"),
]

pub const key_style = Style { color: :cyan, bold: true }

// In columns. With this many, blocks go side by side, and any more are left empty.
const full_width = 78
const beside_diagram = 35
const beside_keys = 46
const key_width = 11

// The title, the last line, and a gap beside each.
const frame_rows = 4

type Line = List<Run>

// Lines that stay together on a page.
type Block = List<Line>

fn paragraph(text: Str, width: Size) -> Block {
  var lines = tui.wrap([Run { text: text.replace("\n", " ") }], width)
  for edit line in lines { tui.trim_row_end(edit line) }
  lines
}

fn key_list(keys: [(Str, Str)], width: Size = key_width) -> Block {
  keys.map(((key, action)) => [
    Run { text: key.pad_end(width), style: key_style },
    Run { text: action },
  ])
}

// `right` starts at `column`.
fn side_by_side(left: [Line], column: Size, right: [Line]) -> Block {
  var lines = copy left
  lines.grow_to(right.size, [])
  for at, line in right {
    lines[at].push(Run { text: " ".repeat(column - tui.row_width(lines[at])) })
    lines[at].extend(line)
  }

  lines
}

fn blocks(width: Size) -> List<Block> {
  drawing: Block = diagram.map(line => [Run { text: line, style: Style { color: :cyan } }])
  about_notes = paragraph(notes, min(width, full_width)) + [[]] + key_list(note_keys)
  if width < full_width {
    return [
      paragraph(story, width),
      drawing,
      paragraph(who, width),
      paragraph(place, width),
      key_list(looking_keys[..] + answering_keys),
      about_notes,
    ]
  }

  rest = full_width - beside_diagram
  [
    paragraph(story, full_width),
    side_by_side(drawing, beside_diagram, paragraph(who, rest) + [[]] + paragraph(place, rest)),
    side_by_side(key_list(looking_keys), beside_keys, key_list(answering_keys, 7)),
    about_notes,
  ]
}

// A block is only split if it's taller than a page.
fn pages_for(columns: Size, rows: Size) -> List<Block> {
  height = max(rows - frame_rows, 1)
  var pages = List<Block>()
  for block in blocks(max(columns - 2, 1)) {
    for piece in block.chunks(height) {
      if edit pages.last() is some(page) and page.size + 1 + piece.size <= height {
        page.push([])
        page.extend(piece)
      } else {
        pages.push(copy piece)
      }
    }
  }

  pages
}

// Shows a page, counted from 0, and lets the keys turn it.
pub fn show(edit page: Size) {
  ui.with_size((columns, rows) => {
    pages = pages_for(columns, rows)

    // There may be fewer pages since the screen grew.
    last = pages.size - 1
    shown = min(page, last)
    ui.column(gap: 1, padding: (1, 0), () => {
      ui.label("WHOSE WAKE WAS THAT", style: Style { bold: true })
      ui.column(() => {
        for line in pages[shown] { ui.styled_text(line, wraps: false) }
      })

      ui.row(gap: 2, () => {
        ui.label("Press Space to look at the picture.", style: Style { color: :yellow, bold: true })
        if last > 0 {
          ui.label(if shown < last { "→ more" } else { "← back" }, style: key_style)
          ui.label("Page {shown + 1} of {pages.size}")
        }
      })
    })

    for (key, step) in turns {
      if ui.is_pressed(key) { page = (shown + step).clamp(0, last) }
    }
  })
}

// The keys that turn the page, and which way.
const turns: [(Key, Int); 10] = [
  (:right, 1),
  (:down, 1),
  (:page_down, 1),
  (:char('l'), 1),
  (:char('j'), 1),
  (:left, -1),
  (:up, -1),
  (:page_up, -1),
  (:char('h'), -1),
  (:char('k'), -1),
]
