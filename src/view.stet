// What the screen shows, and what each key does.
import extra/term_ui as ui
import extra/tui { Frame, Key, Style }
import ./boat { photo_tick }
import ./camera { Camera }
import ./game { Game }
import ./geometry { Point, point }
import ./overlay
import ./picture { Picture }
import ./status

// How many rows of the screen aren't the picture.
const text_rows = 4

// How many cells the cursor moves with Shift.
const stride = 5.0

// Each direction's arrow, its letter and that letter with Shift.
const moves: [(Key, Char, Char, Point); 4] = [
  (:left, 'h', 'H', point(-1.0, 0.0)),
  (:down, 'j', 'J', point(0.0, 1.0)),
  (:up, 'k', 'K', point(0.0, -1.0)),
  (:right, 'l', 'L', point(1.0, 0.0)),
]

// This runs again after every key or timer, so it changes the game only inside a handler.
pub fn show(edit game: Game) {
  ui.with_size((columns, rows) => {
    camera = Camera(game.cursor, game.zoom, columns, max(rows - text_rows, 0))
    ui.label(" Whose Wake Was That · {status.title(game)}", style: Style { bold: true })
    ui.canvas((edit frame) => draw_lake(edit frame, game, camera))
    ui.label(" {status.reading(game, camera)}")
    if game.ring is some(ring) {
      ui.label(" {status.ring_reading(ring)}", style: Style { color: overlay.ring_color.color() })
    } else {
      ui.label(" It takes a wave of 20 cm to spill soup.")
    }

    ui.label(" arrows move  + - zoom  g home  r ring  , . wind it  q quit")
    look_around(edit game, camera)
    use_ring(edit game, camera)
  })

  if is_typed('q') { ui.quit() }
}

fn is_typed(letter: Char) -> Bool { ui.is_pressed(:char(letter)) }

fn look_around(edit game: Game, camera: Camera) {
  for (arrow, letter, capital, toward) in moves {
    step = toward * camera.cell_size()
    if ui.is_pressed(arrow) or is_typed(letter) { game.look_at(game.cursor + step) }
    if ui.is_pressed(arrow, mods: :shift) or is_typed(capital) {
      game.look_at(game.cursor + step * stride)
    }
  }

  if is_typed('+') or is_typed('=') { game.zoom_in() }
  if is_typed('-') { game.zoom_out() }
  if is_typed('g') { game.go_home() }
}

// The keys that turn time back, and by how many seconds.
const winds: [(Char, i8); 4] = [(',', 1), ('.', -1), ('<', 5), ('>', -5)]

fn use_ring(edit game: Game, camera: Camera) {
  if is_typed('r') { game.toggle_ring(camera.reach()) }
  for (key, seconds) in winds {
    if is_typed(key) { game.wind_back(seconds) }
  }
}

fn draw_lake(edit frame: Frame, game: Game, camera: Camera) {
  var picture = Picture(game.mystery.lake, photo_tick, camera)
  overlay.draw(edit picture, game)
  picture.paint(edit frame)
}
