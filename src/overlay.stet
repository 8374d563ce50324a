// What's drawn over the picture: the cursor, the player's instruments and marks, and the boats'
// names.
import ./boat { hull_length, photo_tick }
import ./camera { whole }
import ./game { Game }
import ./names { name_of }
import ./picture { Picture, dotted }
import ./scenery { rgb }

// Any further out, the names would crowd the lake.
const naming_zoom = 2

const cursor_color = rgb(255, 240, 90)
pub const ring_color = rgb(120, 255, 140)
const accused_color = rgb(255, 110, 220)
const name_color = rgb(190, 135, 80)
const scale_color = rgb(220, 220, 220)

pub fn draw(edit picture: Picture, game: Game) {
  if game.ring is some(ring) {
    picture.draw_circle(ring.center(), ring.radius(), ring_color)
    picture.draw_line(ring.center(), ring.crest.at, ring_color, dotted)
  }

  boats = game.mystery.lake.boats
  if game.mark is some(mark) { picture.put_glyph(mark, 'X', accused_color) }
  if game.suspect is some(suspect) {
    picture.bracket(boats[suspect].track[photo_tick].at, '»', '«', accused_color)
  }

  draw_scale(edit picture)
  picture.bracket(game.cursor, '[', ']', cursor_color)
  if game.zoom >= naming_zoom {
    for number, boat in boats {
      color = if game.suspect == number { accused_color } else { name_color }
      picture.label(boat.track[photo_tick].at, hull_length / 2.0, name_of(number), color)
    }
  }
}

// A bar of a round length, in the bottom left corner.
fn draw_scale(edit picture: Picture) {
  cell = picture.camera.cell_size().x
  meters = [200, 100, 50, 20, 10, 5, 2].first_where(length => F64(length) <= 16.0 * cell) else 1
  cells = whole(F64(meters) / cell + 0.5)
  picture.put_text(1, picture.camera.rows - 1, "{"━".repeat(cells)} {meters} m", scale_color)
}
