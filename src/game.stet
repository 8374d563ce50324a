// The state of a game, and what the player can do to it. This module knows nothing about the
// screen.
import ./camera { Zoom, max_zoom }
import ./deal { Level, deal }
import ./geometry { Point, point }
import ./mystery { Mystery }
import ./shore { half_height, half_width }

pub type Game {
  pub readonly number: Int,
  pub readonly level: Level,
  pub readonly mystery: Frozen<Mystery>,
  pub readonly cursor: Point,
  pub readonly zoom: Zoom = 0,
}

pub fn Game.new(number: Int, level: Level) -> Game {
  mystery = deal(number, level)
  Game { number, level, cursor: mystery.lake.home, mystery: Frozen.of(mystery) }
}

// The cursor stops at the edge of the picture.
pub fn Game.look_at(edit self, at: Point) {
  @cursor = point(at.x.clamp(-half_width, half_width), at.y.clamp(-half_height, half_height))
}

pub fn Game.zoom_in(edit self) {
  if @zoom < max_zoom { @zoom += 1 }
}

pub fn Game.zoom_out(edit self) {
  if @zoom > 0 { @zoom -= 1 }
}
