// The state of a game, and what the player can do to it. Nothing here draws or reads keys, but an
// action that goes by the cursor's cell takes the camera, which says where that cell is.
part notes

import ./boat { ShownTick, photo_tick, ticks_per_second, wake_ticks }
import ./camera { Camera, Zoom, max_zoom }
import ./deal { Level, deal }
import ./geometry { Point, point }
import ./measure { Ring, Sighting }
import ./mystery { Mystery, is_answer_unseen }
import ./shore { half_height, half_width }
import ./verdict { Verdict, first_stray, judge, place_tolerance }

pub type Phase = studying | confirming | closed(Verdict)

pub table Refusal | message: Str {
  no_crest        | "The ring needs a crest under the cursor."
  no_boat         | "There's no boat under the cursor."
  not_water       | "No boat sped on dry land."
  too_far_out     | "Zoom in to mark the place, or use the ring."
  nothing_to_pin  | "There's no crest here to pin."
  no_pins         | "There are no pins."
  no_suspect      | "First name a boat: put the cursor on it and press b."
  no_mark         | "First mark where it sped: put the cursor there and press x."
}

// How an action ended.
type Outcome =
  | looked        // it only changed how the lake is viewed
  | used_overlay  // it used something that's drawn over the water, such as the ring or a pin
  | refused(Refusal)

// The replay starts this many ticks before the wave was made.
const lead_in = 30

pub type Game {
  pub readonly number: u32,
  pub readonly level: Level,
  // How the earlier cases of this sitting went.
  pub readonly earlier: List<Verdict> = [],
  pub readonly mystery: Frozen<Mystery>,
  pub readonly cursor: Point,
  pub readonly zoom: Zoom = 0,
  pub readonly ring: Ring? = none,
  pub readonly suspect: Size? = none,
  pub readonly mark: Point? = none,
  // The crests that the player has pinned, from pin 1 on.
  pub readonly pins: List<Sighting> = [],
  // Which of the gauge's crests the last pin is on, for as long as pinning again would change it.
  pub readonly pin_choice: Size? = none,
  pub readonly ruled_out: List<Size> = [],
  pub readonly phase: Phase = :studying,
  // The moment that's on the screen. Only the replay leaves the one in the picture.
  pub readonly now: ShownTick = photo_tick,
  pub readonly is_playing: Bool = false,
  // Whether the water is shown with nothing drawn over it but the cursor.
  pub readonly is_bare: Bool = false,
  // Whether the picture leaves out the faint crests.
  pub readonly is_filtered: Bool = false,
  // Whether the verdict on the pins is shown in place of the one on the case.
  pub readonly is_reviewing_pins: Bool = false,
  // Why the last key did nothing. It's shown until the cursor moves or another key works.
  pub readonly refusal: Refusal? = none,
}
  // Until the case is closed, time stands still.
  claim if @phase is not :closed(_) { @now == photo_tick and not @is_playing }
  claim if @is_playing { @now < photo_tick }
  // Once the player accuses, the boat and the place stay as they were chosen.
  claim if @phase is :confirming { @suspect is not none and @mark is not none }
  claim every method {
    if @phase is not :studying { @suspect == old @suspect and identical(@mark, old @mark) }
  }
  // The verdict is the one on the boat and the place that the player chose.
  claim if @phase is :closed(verdict) {
    @suspect is some(suspect)
      and @mark is some(mark)
      and verdict == judge(@mystery.value, suspect, mark)
  }
  // A refusal doesn't outlast the view that it was about.
  claim every method {
    if @zoom != old @zoom
        or not identical(@cursor, old @cursor)
        or (@is_bare and not old @is_bare) {
      @refusal is none
    }
  }
  // Notes stay as they are once the player accuses, and the suspect is never ruled out.
  claim every method {
    if old @phase is not :studying or @phase is not :studying {
      identical(@pins, old @pins) and @ruled_out == old @ruled_out
    }
  }
  claim if @suspect is some(suspect) { not @ruled_out.has(suspect) }
  // Each pin is on a crest in the picture, and knows the boat that made it.
  claim every pin in @pins { pin.is_real(@mystery.lake, photo_tick) }
  claim if @is_reviewing_pins { @phase is :closed(_) and not @pins.is_empty() }
  // The replay is of the lake that was studied, and there's only one try.
  claim every method { identical(@mystery, old @mystery) }
  claim every method {
    if old @phase is :closed(_) { @phase == old @phase }
  }

pub fn Game.new(number: u32, level: Level) -> Game {
  claim Mystery.culprit never called and Mystery.wave never called

  Game.of(deal(number, level), number, level)
}

pub fn Game.of(take mystery: Mystery, number: u32, level: Level) -> Game {
  claim is_answer_unseen()

  Game { number, level, cursor: mystery.lake.home, mystery: Frozen.of(mystery) }
}

// Each of the player's actions ends here, and nothing else sets or clears a refusal. An action that
// doesn't apply just now, such as a pin after the verdict, returns without it and changes nothing.
fn Game.finish(edit self, outcome: Outcome) {
  @refusal = if outcome is :refused(reason) { reason } else { none }
  ends_bare_view = match outcome {
    :looked => false
    :used_overlay => true
    :refused(_) => @phase is :studying
  }

  if ends_bare_view { @is_bare = false }
}

// The cursor stops at the edge of the picture.
pub fn Game.look_at(edit self, at: Point) {
  @cursor = point(at.x.clamp(-half_width, half_width), at.y.clamp(-half_height, half_height))
  @is_reviewing_pins = false
  @finish(:looked)
}

pub fn Game.zoom_in(edit self) {
  if @zoom < max_zoom { @zoom += 1 }
  @finish(:looked)
}

pub fn Game.zoom_out(edit self) {
  if @zoom > 0 { @zoom -= 1 }
  @finish(:looked)
}

pub fn Game.go_home(edit self) { @look_at(@mystery.lake.home) }

// Takes the ring off, or else puts it on the tallest crest under the cursor.
pub fn Game.toggle_ring(edit self, camera: Camera) {
  if @ring.take() is none {
    crests = measure.crests_at(@mystery.lake, camera.spot_of(@cursor), photo_tick)
    crest = crests.first() else return @finish(:refused(:no_crest))
    @ring = Ring { crest }
  }

  @finish(:used_overlay)
}

// Changes the ring's age, and moves the cursor to where that would put the boat.
pub fn Game.wind_back(edit self, seconds: i8) {
  var ring = @ring else return
  ring.wind_back(seconds)
  @look_at(ring.center())
  @ring = ring
  @finish(:used_overlay)
}

// The boat at the cursor. If there's none, this refuses the action that asked for it.
fn Game.boat_or_refuse(edit self, camera: Camera) -> Size? {
  boat = measure.boat_at(@mystery.lake, camera.spot_of(@cursor), @now)
  if boat is none { @finish(:refused(:no_boat)) }
  boat
}

pub fn Game.name_suspect(edit self, camera: Camera) {
  claim if @phase is :studying
      and measure.boat_at(@mystery.lake, camera.spot_of(@cursor), @now) is some(named) {
    @suspect == named
  }

  if @phase is not :studying { return }

  boat = @boat_or_refuse(camera) else return
  @suspect = boat
  @ruled_out.retain(other => other != boat)
  @finish(:used_overlay)
}

// The player can't see where in its cell the cursor is, so it's only taken from a cell whose points
// are all near enough to each other. The ring's center is exact, and is as good at any zoom.
pub fn Game.mark_place(edit self, camera: Camera) {
  spec spot = camera.spot_of(old @cursor)
  claim if @phase is :studying {
    if @mystery.lake.is_land(spot) {
      @refusal == :not_water and identical(@mark, old @mark)
    } else if (old @ring) is some(ring) and spot.holds(ring.center()) {
      @refusal is none and @mark is some(mark) and identical(mark, ring.center())
    } else if camera.cell_size().length() > 10.0 and @zoom != max_zoom {
      @refusal == :too_far_out and identical(@mark, old @mark)
    } else {
      @refusal is none and @mark is some(mark) and identical(mark, old @cursor)
    }
  }

  if @phase is not :studying { return }

  cell = camera.spot_of(@cursor)
  if @mystery.lake.is_land(cell) { return @finish(:refused(:not_water)) }

  if @ring is some(ring) and cell.holds(ring.center()) {
    @mark = ring.center()
  } else if camera.cell_size().length() > place_tolerance and @zoom < max_zoom {
    return @finish(:refused(:too_far_out))
  } else {
    @mark = @cursor
  }

  @finish(:used_overlay)
}

// There's only one try, so an accusation has to be confirmed.
pub fn Game.accuse(edit self) {
  claim if old @phase is :studying {
    @phase == if @suspect is none or @mark is none { :studying } else { :confirming }
  }

  if @phase is not :studying { return }

  if @suspect is none { return @finish(:refused(:no_suspect)) }
  if @mark is none { return @finish(:refused(:no_mark)) }

  @phase = :confirming
  @finish(:used_overlay)
}

pub fn Game.withdraw(edit self) {
  if @phase is not :confirming { return }

  @phase = :studying
  @finish(:used_overlay)
}

pub fn Game.confirm(edit self) {
  claim (@phase is :closed(_)) == (old @phase is not :studying)

  if @phase is :confirming and @suspect is some(suspect) and @mark is some(mark) {
    @phase = :closed(judge(@mystery.value, suspect, mark))
    @ring = none
    @frame_story()
    @play_or_pause()
    @finish(:used_overlay)
  }
}

pub fn Game.toggle_bare(edit self) {
  @is_bare = not @is_bare
  @finish(:looked)
}

pub fn Game.toggle_filter(edit self) {
  claim identical(self, Game { ..old self, is_filtered: not old @is_filtered, refusal: none })

  @is_filtered = not @is_filtered
  @finish(:looked)
}

// The moment at which the replay starts.
fn Game.opening(self) -> ShownTick { max(@mystery.wave().made - lead_in, wake_ticks) }

// Zooms in as far as shows the home, and the culprit all through the replay.
fn Game.frame_story(edit self) {
  var low = @mystery.lake.home, high = low
  for fix in @mystery.culprit_boat().track[@opening()..] {
    (low, high) = (low.min(fix.at), high.max(fix.at))
  }

  @look_at((low + high) / 2.0)
  @zoom = camera.zoom_to_fit(high - low)
}

// At the end of the replay, this starts it again.
pub fn Game.play_or_pause(edit self) {
  if @phase is not :closed(_) { return }

  if @now == photo_tick { @now = @opening() }
  @is_playing = not @is_playing
  @finish(:looked)
}

// Moves a replay that's playing on by one frame. It stops by itself on the picture. This is the
// timer's doing and not the player's, so a refusal stays.
pub fn Game.advance(edit self) {
  claim if old @is_playing { @now == old @now + 1 and @is_playing == (@now != photo_tick) }

  if not @is_playing { return }

  @now += 1
  @is_playing = @now < photo_tick
}

// Pauses the replay, and moves it back or forward as far as it goes.
pub fn Game.rewind(edit self, seconds: i8) {
  if @phase is not :closed(_) { return }

  @now = (@now - Int(seconds) * ticks_per_second).clamp(wake_ticks, photo_tick)
  @is_playing = false
  @finish(:looked)
}

// The verdicts of this sitting, oldest first.
pub fn Game.verdicts(self) -> List<Verdict> {
  if @phase is :closed(verdict) { @earlier + [verdict] } else { @earlier }
}

// The case after this one, which is a level harder if this one was solved. After the last case
// number comes 0.
pub fn Game.next(take self) -> Game {
  claim Mystery.culprit never called and Mystery.wave never called
  claim result.is_filtered == old @is_filtered

  level = if @phase is :closed(:solved) { @level.harder() } else { @level }
  Game { ..Game(@number +% 1, level), earlier: @verdicts(), is_filtered: @is_filtered }
}
