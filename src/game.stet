// The state of a game, and what the player can do to it. This module knows nothing about the
// screen.
import random
import ./camera { Zoom, max_zoom }
import ./geometry { Point, point }
import ./lake { Lake }
import ./shore { half_height, half_width }
import ./traffic

pub type Game {
  pub readonly lake: Frozen<Lake>,
  pub readonly cursor: Point,
  pub readonly zoom: Zoom,
}

pub fn Game.new(seed: Int) -> Game {
  var rng = random.new(seed)
  lake = traffic.busy_lake(edit rng, 36)
  Game { cursor: lake.home, lake: Frozen.of(lake), zoom: 0 }
}

// The cursor stops at the edge of the picture.
pub fn Game.look_at(edit self, at: Point) {
  @cursor = point(at.x.clamp(-half_width, half_width), at.y.clamp(-half_height, half_height))
}

pub fn Game.zoom_in(edit self) {
  if @zoom < max_zoom { @zoom += 1 }
}

pub fn Game.zoom_out(edit self) {
  if @zoom > 0 { @zoom -= 1 }
}
