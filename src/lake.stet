// Everything that's on the lake. It doesn't know who the culprit is, so nothing that's drawn or
// measured from it can give that away.
import ./boat { Boat, photo_tick }
import ./camera { Spot }
import ./geometry { Point, distance }
import ./shore { Shore }

// In meters. Boats keep further apart in the picture, so that it's plain which wake is whose.
const shore_gap = 15.0
const home_gap = 20.0
const passing_gap = 12.0
const photo_gap = 30.0

// How far the home's deck reaches from its middle.
pub const deck_reach = 3.5

pub data Lake { shore: Shore, home: Point, boats: List<Boat> = [] }

// Whether a cell shows the home. One always does, however far out the camera is.
pub fn Lake.is_deck(self, spot: Spot) -> Bool {
  spot.holds(@home) or distance(spot.middle(), @home) <= deck_reach
}

pub fn Lake.is_land(self, spot: Spot) -> Bool {
  not @is_deck(spot) and not @shore.is_water(spot.middle())
}

// Whether a boat could make this voyage without coming close to the shore, the home or another
// boat.
pub fn Lake.has_room_for(self, boat: Boat) -> Bool {
  // The lake is convex, so the shore can't reach in between two fixes that are this close.
  for tick in 0..=photo_tick by 8 {
    if @shore.clearance(boat.track[tick].at) < shore_gap { return false }
  }

  boat.track.all(fix => distance(fix.at, @home) >= home_gap)
    and @boats.all(other => keep_apart(boat, other))
}

fn keep_apart(a: Boat, b: Boat) -> Bool {
  for tick in 0..photo_tick {
    if distance(a.track[tick].at, b.track[tick].at) < passing_gap { return false }
  }

  distance(a.track[photo_tick].at, b.track[photo_tick].at) >= photo_gap
}
