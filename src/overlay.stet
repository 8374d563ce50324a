// What's drawn over the picture: the cursor, the player's instruments and marks, the boats' names,
// and once the case is closed, the truth.
import ./boat { ShownTick, hull_length, photo_tick, wake_ticks }
import ./game { Game }
import ./geometry { Point, distance }
import ./mystery { Mystery }
import ./names { name_of }
import ./picture { Picture, hull_color }
import ./scenery { rgb }
import ./stroke { Stroke, dotted }
import ./verdict { is_stray }
import ./water { Side }

// Any further out, the names would crowd the lake.
const naming_zoom = 2

const cursor_color = rgb(255, 240, 90)
const ring_color = rgb(120, 255, 140)
const accused_color = rgb(255, 110, 220)
const guilty_wake_color = rgb(255, 225, 130)
const speeding_color = rgb(255, 70, 60)
const name_color = rgb(190, 135, 80)

pub fn draw(edit picture: Picture, game: Game) {
  if not game.is_bare {
    picture.dull(game.ruled_out)
    if game.phase is :closed(_) { draw_truth(edit picture, game.mystery.value, game.now) }
    if game.ring is some(ring) { draw_ring(edit picture, ring.center(), ring.crest.at) }
    draw_accusation(edit picture, game)
    if game.now == photo_tick { draw_pins(edit picture, game) }
  }

  if not game.is_playing { picture.draw_cursor(game.cursor, cursor_color) }
  if not game.is_bare { draw_names(edit picture, game) }
}

fn draw_ring(edit picture: Picture, center: Point, rim: Point) {
  picture.draw_circle(center, distance(center, rim), ring_color)
  picture.draw_line(center, rim, ring_color, dotted)
}

// The culprit's wake and path, and the one ripple that will reach the home.
fn draw_truth(edit picture: Picture, mystery: Mystery, now: ShownTick) {
  boat = mystery.culprit_boat()
  for side in Side.all { picture.tint(boat.arm(side, now), guilty_wake_color) }

  wave = mystery.wave()
  if now > wave.made {
    draw_ring(edit picture, boat.track[wave.made].at, boat.crest(wave.side, wave.made, now).at)
  }

  for tick in now - wake_ticks..now {
    (from, to) = (boat.track[tick].at, boat.track[tick + 1].at)
    if boat.is_speeding(tick) {
      picture.draw_line(from, to, speeding_color, Stroke { width: 2 })
    } else {
      picture.draw_line(from, to, hull_color, Stroke { spacing: 3 })
    }
  }
}

fn draw_pins(edit picture: Picture, game: Game) {
  var from = game.mystery.lake.home
  for pin in game.pins {
    picture.highlight_line(from, pin.crest.at)
    from = pin.crest.at
  }

  if game.phase is not :closed(_) {
    for pin in game.pins { picture.highlight(pin.crest.at, :pin) }
    return
  }

  // The strays go on last, so that a true pin in the same cell doesn't hide one.
  for pin in game.pins { picture.highlight(pin.crest.at, :true_pin) }
  for pin in game.pins {
    if is_stray(game.mystery.value, pin) { picture.highlight(pin.crest.at, :stray_pin) }
  }
}

fn draw_accusation(edit picture: Picture, game: Game) {
  if game.mark is some(mark) { picture.put_glyph(mark, 'X', accused_color) }
  if game.suspect is some(suspect) {
    picture.bracket(game.mystery.lake.boats[suspect].track[game.now].at, '»', '«', accused_color)
  }
}

fn draw_names(edit picture: Picture, game: Game) {
  for number, boat in game.mystery.lake.boats {
    is_suspect = game.suspect == number
    if is_suspect or game.zoom >= naming_zoom {
      color = if is_suspect { accused_color } else { name_color }
      picture.label(boat.track[game.now].at, hull_length / 2.0, name_of(number), color)
    }
  }
}
