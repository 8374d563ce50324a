// The player's instruments. They only tell what could be read off the picture, and never how old a
// crest is. Whose it is stays sealed in a Sighting, for after the verdict.
import ./boat { Boat, ShownTick, Wave, age_on_piece, hull_length, passes, wake_ticks }
import ./camera { Spot }
import ./geometry { Point, distance }
import ./lake { Lake, deck_reach }
import ./shore { Shore }
import ./stroke { are_boats_arrows, is_drawn_in }
import ./water { Crest, Side, ripple_speed, visible_height }

// A crest that was found on the lake. `maker` is its boat's position among the lake's boats.
pub type Sighting { pub readonly crest: Crest, maker: Size }

// This is the only way to learn whose a crest is, so that a claim can say when that's looked at.
pub fn Sighting.maker(self) -> Size { @maker }

// The boat that it names made its crest.
pub spec fn Sighting.is_real(self, lake: Lake, now: ShownTick) -> Bool {
  @maker() < lake.boats.size and lake.boats[@maker()].has_crest(@crest, now)
}

// No more than this many crests fit on the gauge's line, alone or after a boat.
const max_readings = 3
const readings_by_boat = 1

// What the line under the picture says is in a cell. `has_more` is whether it left crests out.
pub data Gauge { boat: Size?, listed: List<Sighting>, has_more: Bool }

pub fn gauge_at(lake: Lake, spot: Spot, now: ShownTick) -> Gauge {
  claim every sighting in result.listed { sighting.is_real(lake, now) }

  boat = if lake.is_deck(spot) { none } else { boat_at(lake, spot, now) }
  crests = sightings_at(lake, spot, now)
  room = if boat is none { max_readings } else { readings_by_boat }
  Gauge { boat, listed: copy crests.first_items(room), has_more: crests.size > room }
}

// All the crests that the gauge takes in a cell, whether or not there's room to list them.
pub fn crests_at(lake: Lake, spot: Spot, now: ShownTick) -> List<Crest> {
  sightings_at(lake, spot, now).map(sighting => sighting.crest)
}

fn sightings_at(lake: Lake, spot: Spot, now: ShownTick) -> List<Sighting> {
  claim every sighting in result { sighting.is_real(lake, now) }

  scope = scope_of(lake, spot, now) else return []
  sightings_in(lake, scope, now)
}

// Where the gauge looks. A crest is close if its line can be seen on the water within `reach` of
// `middle`. It's drawn if it lights a dot of `cell`, as it may from further off if it's wide, or
// from just ashore. With no cell, only close crests count.
data Scope { middle: Point, reach: F64, cell: Spot? = none }

// This is none on land. On the home the gauge only looks under the deck, so that a near miss isn't
// taken for the wave that hit.
fn scope_of(lake: Lake, spot: Spot, now: ShownTick) -> Scope? {
  if lake.is_deck(spot) { return Scope { middle: lake.home, reach: deck_reach } }
  if lake.is_land(spot) { return none }

  // No crest is drawn under a boat's arrow.
  has_arrow =
    are_boats_arrows(spot.camera) and lake.boats.any(boat => spot.holds(boat.track[now].at))
  Scope {
    middle: spot.middle(),
    reach: spot.camera.reach(),
    cell: if has_arrow { none } else { spot },
  }
}

// What the gauge takes: each crest that's close or drawn, once, at a point on its true line. The
// tallest comes first, and of two that are as tall, one that's close.
fn sightings_in(lake: Lake, scope: Scope, now: ShownTick) -> List<Sighting> {
  claim every sighting in result { sighting.is_real(lake, now) }

  var close = List<Sighting>(), drawn = List<Sighting>()
  for maker, boat in lake.boats {
    invariant every sighting in close { sighting.is_real(lake, now) }
    invariant every sighting in drawn { sighting.is_real(lake, now) }

    for side in Side.all {
      chosen = choose(pieces_in(scope, lake.shore, boat, side, now))
      for piece in chosen.close { close.push(Sighting { crest: piece.wave.crest, maker }) }
      for piece in chosen.drawn { drawn.push(Sighting { crest: piece.wave.crest, maker }) }
    }
  }

  (close + drawn).sorted_by(sighting => -sighting.crest.height)
}

// Half a second's piece of crest. `wave` is its nearest point to the scope's middle, and `gap` is
// how far off that is. `visit` is how many times the crest has turned back before this piece.
data Piece { wave: Wave, gap: F64, visit: Int, is_close: Bool, is_drawn: Bool }

// The pieces on one side of a wake that are within reach or drawn, from the boat back.
fn pieces_in(scope: Scope, shore: Shore, boat: Boat, side: Side, now: ShownTick) -> List<Piece> {
  claim every piece in result { boat.has_crest(piece.wave.crest, now) }

  arm = boat.arm(side, now)
  var pieces = List<Piece>(), gaps = [0.0; wake_ticks], visit = 0
  for age in 0..wake_ticks {
    gap = arm[age].gap_toward(arm[age + 1], scope.middle)
    gaps[age] = gap
    if age >= 2 and is_returning(gaps[age - 2], gaps[age - 1], gap, scope.reach) { visit += 1 }

    is_drawn = scope.cell is some(spot) and is_drawn_in(spot, arm[age], arm[age + 1])
    if gap > scope.reach and not is_drawn { continue }

    crest = arm[age].nearest_toward(arm[age + 1], scope.middle)
    is_close = gap <= scope.reach and crest.height >= visible_height and shore.is_water(crest.at)
    wave = Wave { crest, side, made: now - age_on_piece(arm, age, crest.at) }
    pieces.push(Piece { wave, gap, visit, is_close, is_drawn })
  }

  pieces
}

// Given the gaps of three pieces in a row, whether the crest has gone out of `reach` and now comes
// nearer again.
fn is_returning(first: F64, second: F64, third: F64, reach: F64) -> Bool {
  second > reach and first <= second and third < second
}

// The pieces at which one side of a wake is read.
data Chosen { close: List<Piece>, drawn: List<Piece> }

// One crest has many pieces, and one that has folded may be in a cell twice. So this takes the
// nearest piece of each pass, and then the nearest drawn piece of each visit that hasn't given one.
//
// A pass is a run of close pieces, so it also ends where a crest fades or goes ashore. That won't
// do for drawn pieces, since short ones between them may light no dot, and one crest would be read
// several times. So they go by visits, which only end where the line turns back.
fn choose(pieces: [Piece]) -> Chosen {
  claim every piece in result.close { piece.is_among(pieces) }
  claim every piece in result.drawn { piece.is_among(pieces) }

  close = passes(pieces.filter(piece => piece.is_close), piece => piece.wave)
    .map(pass => nearest_of(pass))
  unread = pieces.filter(piece => piece.is_drawn and close.all(other => other.visit != piece.visit))
  Chosen { close, drawn: unread.chunks_by(piece => piece.visit).map(visit => nearest_of(visit)) }
}

spec fn Piece.is_among(self, pieces: [Piece]) -> Bool {
  any piece in pieces { identical(piece, self) }
}

fn nearest_of(pieces: [Piece]) -> Piece {
  pieces.min_by(piece => piece.gap) else panic("a pass or a visit isn't empty")
}

// The boat that a cell shows, which of two is the one that's drawn last. The cursor needn't be
// exactly on a boat, so failing that it's the nearest one that's close by.
pub fn boat_at(lake: Lake, spot: Spot, now: ShownTick) -> Size? {
  // If there's a boat in the cell, it's never one from another cell.
  claim if lake.boats.any(boat => spot.holds(boat.track[now].at)) {
    result is some(found) and spot.holds(lake.boats[found].track[now].at)
  }

  if lake.boats.find_last_where(boat => spot.holds(boat.track[now].at)) is some(shown) {
    return shown
  }

  nearest = try lake.boats.find_min_by(boat => distance(boat.track[now].at, spot.middle()))
  gap = distance(lake.boats[nearest].track[now].at, spot.middle())
  if gap <= 1.5 * spot.camera.reach() + hull_length { nearest } else { none }
}

// In seconds. A ripple that's any older has faded away.
const oldest_guess = 89
type Guess = Int where 0 <= it <= oldest_guess

// The ripple that a point of a crest would be part of, if it were `age` seconds old. The guess is
// right when the ring also touches the other crest of the same wake.
pub data Ring { crest: Crest, age: Guess = 0 }

pub fn Ring.radius(self) -> F64 { ripple_speed * F64(@age) }

// Where the boat would have been.
pub fn Ring.center(self) -> Point { @crest.at - @crest.direction * @radius() }

// How fast the boat would have been going.
pub fn Ring.speed(self) -> F64 { water.speed_to_make(@crest.height, F64(@age)) }

// The guess stops at each end of its range.
pub fn Ring.wind_back(edit self, seconds: i8) { @age = (@age + seconds).clamp(0, oldest_guess) }
