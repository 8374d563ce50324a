// What the screen shows, and what each key does.
import extra/term_ui as ui
import extra/tui { Frame, Key, Style }
import ./boat { photo_tick }
import ./camera { Camera }
import ./game { Game }
import ./geometry { Point, point }
import ./picture { Picture }
import ./scenery { rgb }

const cursor_color = rgb(255, 240, 90)

// How many cells the cursor moves with Shift.
const stride = 5.0

// Each direction's arrow, its letter and that letter with Shift.
const moves: [(Key, Char, Char, Point); 4] = [
  (:left, 'h', 'H', point(-1.0, 0.0)),
  (:down, 'j', 'J', point(0.0, 1.0)),
  (:up, 'k', 'K', point(0.0, -1.0)),
  (:right, 'l', 'L', point(1.0, 0.0)),
]

// This runs again after every key or timer, so it changes the game only inside a handler.
pub fn show(edit game: Game) {
  ui.label(
    " Whose Wake Was That  case {game.number} · {game.level.name}  ×{1 << game.zoom}",
    style: Style { bold: true },
  )
  ui.with_size((columns, rows) => {
    camera = Camera(game.cursor, game.zoom, columns, rows)
    ui.canvas((edit frame) => draw_lake(edit frame, game, camera))
    look_around(edit game, camera)
  })

  ui.label(" arrows move  + - zoom  q quit")
  if is_typed('q') { ui.quit() }
}

fn is_typed(letter: Char) -> Bool { ui.is_pressed(:char(letter)) }

fn look_around(edit game: Game, camera: Camera) {
  for (arrow, letter, capital, toward) in moves {
    step = toward * camera.cell_size()
    if ui.is_pressed(arrow) or is_typed(letter) { game.look_at(game.cursor + step) }
    if ui.is_pressed(arrow, mods: :shift) or is_typed(capital) {
      game.look_at(game.cursor + step * stride)
    }
  }

  if is_typed('+') or is_typed('=') { game.zoom_in() }
  if is_typed('-') { game.zoom_out() }
}

fn draw_lake(edit frame: Frame, game: Game, camera: Camera) {
  var picture = Picture(game.mystery.lake, photo_tick, camera)
  picture.bracket(game.cursor, '[', ']', cursor_color)
  picture.paint(edit frame)
}
