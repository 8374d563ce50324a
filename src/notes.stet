// The player's notes on the picture.
part of game

spec fn Game.has_answer_of(self, earlier: Game) -> Bool {
  @suspect == earlier.suspect and identical(@mark, earlier.mark) and @phase == earlier.phase
}

// Pins the first crest that the gauge lists, or changes the pin that was just placed to the next.
pub fn Game.pin(edit self, camera: Camera) {
  claim @has_answer_of(old self)

  // A pin is only ever on a crest that the gauge lists.
  spec shown = measure.gauge_at((old @mystery).lake, camera.spot_of(old @cursor), photo_tick).listed
  claim if @phase is :studying and not shown.is_empty() {
    @pins.last() is some(last) and any crest in shown { identical(crest, last) }
  } else {
    identical(@pins, old @pins)
  }

  if @phase is not :studying { return }

  @is_bare = false
  listed = measure.gauge_at(@mystery.lake, camera.spot_of(@cursor), photo_tick).listed
  @refusal = if listed.is_empty() { :nothing_to_pin } else { none }
  if listed.is_empty() { return }

  var choice = 0
  if @pin_choice is some(earlier) {
    _ = @pins.pop()
    choice = (earlier + 1) % listed.size
  }

  @pins.push(listed[choice])
  @pin_choice = choice
}

// Leaves the last pin as it is, so that the next one is a new pin.
pub fn Game.settle_pin(edit self) { @pin_choice = none }

pub fn Game.go_to_last_pin(edit self) {
  claim @has_answer_of(old self)

  if @phase is not :studying { return }

  @is_bare = false
  if @pins.last() is some(last) { @look_at(last.crest.at) } else { @refusal = :no_pins }
}

pub fn Game.remove_last_pin(edit self) {
  claim @has_answer_of(old self)

  if @phase is not :studying { return }

  @is_bare = false
  @pin_choice = none
  if @pins.pop() is none {
    @refusal = :no_pins
  } else {
    @look_at(@pins.last()?.crest.at else @mystery.lake.home)
  }
}

// Rules out the boat that would be named here, or rules it back in.
pub fn Game.toggle_ruled_out(edit self, camera: Camera) {
  claim identical(@mark, old @mark) and @phase == old @phase
  claim @suspect
    == if old @suspect is some(suspect) and @ruled_out.has(suspect) { none } else { old @suspect }

  if @phase is not :studying { return }

  @is_bare = false
  found = measure.boat_at(@mystery.lake, camera.spot_of(@cursor), @now)
  @refusal = if found is none { :no_boat } else { none }
  boat = found else return
  if @ruled_out.has(boat) {
    @ruled_out.retain(other => other != boat)
  } else {
    @ruled_out.push(boat)
    if @suspect == boat { @suspect = none }
  }
}

// After the verdict, goes back to the picture and to the first pin that strayed, or else the last.
pub fn Game.review_pins(edit self) {
  claim if @phase is :closed(_) and not @pins.is_empty() {
    @is_reviewing_pins and @now == photo_tick and not @is_playing
  }

  if @phase is not :closed(_) { return }
  if @pins.is_empty() {
    @refusal = :no_pins
    return
  }

  @is_playing = false
  @now = photo_tick
  @is_bare = false
  shown = first_stray(@mystery.value, @pins) else @pins.size - 1
  @look_at(@pins[shown].crest.at)
  @is_reviewing_pins = true
}
