// The player's notes on the picture.
part of game

spec fn Game.has_answer_of(self, earlier: Game) -> Bool {
  @suspect == earlier.suspect and identical(@mark, earlier.mark) and @phase == earlier.phase
}

// Pins the first crest that the gauge lists, or changes the pin that was just placed to the next.
pub fn Game.pin(edit self, camera: Camera) {
  claim @has_answer_of(old self)

  // A pin is only ever on a crest that the gauge lists.
  spec shown = measure.gauge_at((old @mystery).lake, camera.spot_of(old @cursor), photo_tick).listed
  claim if @phase is :studying and not shown.is_empty() {
    @pins.last() is some(last) and any crest in shown { identical(crest, last) }
  } else {
    identical(@pins, old @pins)
  }

  if @phase is not :studying { return }

  listed = measure.gauge_at(@mystery.lake, camera.spot_of(@cursor), photo_tick).listed
  if listed.is_empty() { return @finish(:refused(:nothing_to_pin)) }

  var choice = 0
  if @pin_choice is some(earlier) {
    _ = @pins.pop()
    choice = (earlier + 1) % listed.size
  }

  @pins.push(listed[choice])
  @pin_choice = choice
  @finish(:used_overlay)
}

// Leaves the last pin as it is, so that the next one is a new pin. This comes before another key's
// action and isn't one itself, so a refusal stays.
pub fn Game.settle_pin(edit self) { @pin_choice = none }

pub fn Game.go_to_last_pin(edit self) {
  claim @has_answer_of(old self)

  if @phase is not :studying { return }

  last = @pins.last() else return @finish(:refused(:no_pins))
  @look_at(last.crest.at)
  @finish(:used_overlay)
}

pub fn Game.remove_last_pin(edit self) {
  claim @has_answer_of(old self)

  if @phase is not :studying { return }

  @pin_choice = none
  if @pins.pop() is none { return @finish(:refused(:no_pins)) }

  @look_at(@pins.last()?.crest.at else @mystery.lake.home)
  @finish(:used_overlay)
}

// Rules out the boat that would be named here, or rules it back in.
pub fn Game.toggle_ruled_out(edit self, camera: Camera) {
  claim identical(@mark, old @mark) and @phase == old @phase
  claim @suspect
    == if old @suspect is some(suspect) and @ruled_out.has(suspect) { none } else { old @suspect }

  if @phase is not :studying { return }

  boat = @boat_or_refuse(camera) else return
  if @ruled_out.has(boat) {
    @ruled_out.retain(other => other != boat)
  } else {
    @ruled_out.push(boat)
    if @suspect == boat { @suspect = none }
  }

  @finish(:used_overlay)
}

// After the verdict, goes back to the picture and to the first pin that strayed, or else the last.
pub fn Game.review_pins(edit self) {
  claim if @phase is :closed(_) and not @pins.is_empty() {
    @is_reviewing_pins and @now == photo_tick and not @is_playing
  }

  if @phase is not :closed(_) { return }
  if @pins.is_empty() { return @finish(:refused(:no_pins)) }

  @is_playing = false
  @now = photo_tick
  shown = first_stray(@mystery.value, @pins) else @pins.size - 1
  @look_at(@pins[shown].crest.at)
  @is_reviewing_pins = true
  @finish(:used_overlay)
}
