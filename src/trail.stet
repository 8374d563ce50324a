// The trail is the stretch of crest from the culprit to the home, which the player has to follow.
import ./boat { Boat, Wave, photo_tick }
import ./geometry { distance }
import ./shore { Shore }
import ./water { Crest, Side, solid_height, visible_height }

// In meters.
const shore_gap = 25.0
const boat_gap = 15.0
const crest_gap = 5.0

// The cosines of 20 degrees, for the shallowest crossing, and 25, for the sharpest bend.
const shallowest_crossing = 0.94
const sharpest_bend = 0.9

// `twin` is the point on the boat's other side that was made together with the wave at the home.
// The two are how the player finds where the boat was.
pub data Trail { crests: List<Crest>, twin: Crest }

pub fn Trail.new(boat: Boat, wave: Wave) -> Trail {
  other_side: Side = if wave.side is :starboard { :port_side } else { :starboard }
  Trail {
    crests: copy boat.arm(wave.side, photo_tick).first_items(photo_tick - wave.made + 1),
    twin: boat.crest(other_side, wave.made, photo_tick),
  }
}

// Whether the trail is a solid line on open water, which never folds back on itself.
pub fn Trail.is_clear(self, shore: Shore) -> Bool {
  for at in 2..@crests.size {
    before = (@crests[at - 1].at - @crests[at - 2].at).normalize_or_zero()
    after = (@crests[at].at - @crests[at - 1].at).normalize_or_zero()
    if before.dot(after) < sharpest_bend { return false }
  }

  is_plain(@twin, shore) and @crests.all(crest => is_plain(crest, shore))
}

fn is_plain(crest: Crest, shore: Shore) -> Bool {
  crest.height >= solid_height and shore.clearance(crest.at) >= shore_gap
}

// Whether another boat could throw the player off. Its wake may cross the trail, but not merge with
// it, and the boat mustn't sit where the trail would seem to end at it.
pub fn Trail.is_hidden_by(self, other: Boat) -> Bool {
  @crests.any(crest => distance(crest.at, other.track[photo_tick].at) < boat_gap)
    or Side.all.any(side => other.arm(side, photo_tick).any(crest => @merges_with(crest)))
}

fn Trail.merges_with(self, other: Crest) -> Bool {
  other.height >= visible_height and @crests.any(crest => {
    (crest.at - other.at).length_squared() < crest_gap * crest_gap
      and crest.direction.dot(other.direction).abs() > shallowest_crossing
  })
}
