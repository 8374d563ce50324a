// What's drawn over the picture: the cursor and the player's instruments.
import ./camera { whole }
import ./game { Game }
import ./picture { Picture, dotted }
import ./scenery { rgb }

const cursor_color = rgb(255, 240, 90)
pub const ring_color = rgb(120, 255, 140)
const scale_color = rgb(220, 220, 220)

pub fn draw(edit picture: Picture, game: Game) {
  if game.ring is some(ring) {
    picture.draw_circle(ring.center(), ring.radius(), ring_color)
    picture.draw_line(ring.center(), ring.crest.at, ring_color, dotted)
  }

  draw_scale(edit picture)
  picture.bracket(game.cursor, '[', ']', cursor_color)
}

// A bar of a round length, in the bottom left corner.
fn draw_scale(edit picture: Picture) {
  cell = picture.camera.cell_size().x
  meters = [200, 100, 50, 20, 10, 5, 2].first_where(length => F64(length) <= 16.0 * cell) else 1
  cells = whole(F64(meters) / cell + 0.5)
  picture.put_text(1, picture.camera.rows - 1, "{"━".repeat(cells)} {meters} m", scale_color)
}
