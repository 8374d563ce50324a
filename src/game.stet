// The state of a game, and what the player can do to it. This module knows nothing about the
// screen.
import ./boat { photo_tick }
import ./camera { Zoom, max_zoom }
import ./deal { Level, deal }
import ./geometry { Point, point }
import ./measure { Ring }
import ./mystery { Mystery }
import ./shore { half_height, half_width }

pub type Game {
  pub readonly number: Int,
  pub readonly level: Level,
  pub readonly mystery: Frozen<Mystery>,
  pub readonly cursor: Point,
  pub readonly zoom: Zoom = 0,
  pub readonly ring: Ring? = none,
}

pub fn Game.new(number: Int, level: Level) -> Game {
  mystery = deal(number, level)
  Game { number, level, cursor: mystery.lake.home, mystery: Frozen.of(mystery) }
}

// The cursor stops at the edge of the picture.
pub fn Game.look_at(edit self, at: Point) {
  @cursor = point(at.x.clamp(-half_width, half_width), at.y.clamp(-half_height, half_height))
}

pub fn Game.zoom_in(edit self) {
  if @zoom < max_zoom { @zoom += 1 }
}

pub fn Game.zoom_out(edit self) {
  if @zoom > 0 { @zoom -= 1 }
}

pub fn Game.go_home(edit self) { @cursor = @mystery.lake.home }

// Takes the ring off, or else puts it on the tallest crest under the cursor.
pub fn Game.toggle_ring(edit self, reach: F64) {
  if @ring.take() is not none { return }

  crests = measure.crests_at(@mystery.lake, @cursor, reach, photo_tick)
  if crests.first() is some(crest) { @ring = Ring { crest } }
}

// Changes the ring's age, and moves the cursor to where that would put the boat.
pub fn Game.wind_back(edit self, seconds: i8) {
  var ring = @ring else return
  ring.wind_back(seconds)
  @look_at(ring.center())
  @ring = ring
}
