// The state of a game, and what the player can do to it. This module knows nothing about the
// screen.
import ./boat { photo_tick }
import ./camera { Zoom, max_zoom }
import ./deal { Level, deal }
import ./geometry { Point, point }
import ./measure { Ring }
import ./mystery { Mystery }
import ./shore { half_height, half_width }
import ./verdict { Verdict, judge }

pub type Phase = studying | confirming | closed(Verdict)

pub table Refusal | message: Str {
  no_crest        | "The ring needs a crest under the cursor."
  no_boat         | "There's no boat under the cursor."
  not_water       | "No boat sped on dry land."
  no_suspect      | "First name a boat: put the cursor on it and press b."
  no_mark         | "First mark where it sped: put the cursor there and press x."
}

pub type Game {
  pub readonly number: Int,
  pub readonly level: Level,
  pub readonly mystery: Frozen<Mystery>,
  pub readonly cursor: Point,
  pub readonly zoom: Zoom = 0,
  pub readonly ring: Ring? = none,
  pub readonly suspect: Size? = none,
  pub readonly mark: Point? = none,
  pub readonly phase: Phase = :studying,
  // Why the last key did nothing. It's shown until the cursor moves or another key works.
  pub readonly refusal: Refusal? = none,
}

pub fn Game.new(number: Int, level: Level) -> Game {
  mystery = deal(number, level)
  Game { number, level, cursor: mystery.lake.home, mystery: Frozen.of(mystery) }
}

// The cursor stops at the edge of the picture.
pub fn Game.look_at(edit self, at: Point) {
  @cursor = point(at.x.clamp(-half_width, half_width), at.y.clamp(-half_height, half_height))
  @refusal = none
}

pub fn Game.zoom_in(edit self) {
  if @zoom < max_zoom { @zoom += 1 }
}

pub fn Game.zoom_out(edit self) {
  if @zoom > 0 { @zoom -= 1 }
}

pub fn Game.go_home(edit self) { @look_at(@mystery.lake.home) }

// Takes the ring off, or else puts it on the tallest crest under the cursor.
pub fn Game.toggle_ring(edit self, reach: F64) {
  @refusal = none
  if @ring.take() is not none { return }

  crests = measure.crests_at(@mystery.lake, @cursor, reach, photo_tick)
  if crests.first() is some(crest) { @ring = Ring { crest } } else { @refusal = :no_crest }
}

// Changes the ring's age, and moves the cursor to where that would put the boat.
pub fn Game.wind_back(edit self, seconds: i8) {
  var ring = @ring else return
  ring.wind_back(seconds)
  @look_at(ring.center())
  @ring = ring
}

pub fn Game.boat_at_cursor(self, reach: F64) -> Size? {
  measure.boat_at(@mystery.lake, @cursor, reach, photo_tick)
}

pub fn Game.name_suspect(edit self, reach: F64) {
  if @phase is not :studying { return }

  boat = @boat_at_cursor(reach)
  @refusal = if boat is none { :no_boat } else { none }
  @suspect = boat else @suspect
}

pub fn Game.mark_place(edit self) {
  if @phase is not :studying { return }

  is_water = @mystery.lake.shore.is_water(@cursor)
  @refusal = if is_water { none } else { :not_water }
  if is_water { @mark = @cursor }
}

// There's only one try, so an accusation has to be confirmed.
pub fn Game.accuse(edit self) {
  if @phase is not :studying { return }

  @refusal = if @suspect is none { :no_suspect } else if @mark is none { :no_mark } else { none }
  if @refusal is none { @phase = :confirming }
}

pub fn Game.withdraw(edit self) {
  if @phase is :confirming { @phase = :studying }
}

pub fn Game.confirm(edit self) {
  if @phase is :confirming and @suspect is some(suspect) and @mark is some(mark) {
    @phase = :closed(judge(@mystery.value, suspect, mark))
    @ring = none
  }
}
