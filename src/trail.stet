// The trail is the stretch of crest from the culprit to the home, which the player has to follow.
import ./boat { Boat, Wave, photo_tick }
import ./geometry { distance }
import ./shore { Shore }
import ./water { Crest, Side, solid_height, visible_height }

// In meters.
const shore_gap = 25.0
const boat_gap = 15.0
const crest_gap = 5.0
const tightest_bend_radius = 40.0

// The cosine of 20 degrees.
const shallowest_crossing = 0.94

// `twin` is the point on the boat's other side that was made together with the wave at the home.
// The two are how the player finds where the boat was.
//
// `arm` is all that's visible of the trail's side of the wake, on both sides of the home. The
// player may set off the wrong way along it, and then has to see it fade, and not reach another
// boat.
pub data Trail { crests: List<Crest>, twin: Crest, arm: List<Crest> }

pub fn Trail.new(boat: Boat, wave: Wave) -> Trail {
  other_side: Side = if wave.side is :starboard { :port_side } else { :starboard }
  arm = boat.arm(wave.side, photo_tick)
  Trail {
    crests: copy arm.first_items(photo_tick - wave.made + 1),
    twin: boat.crest(other_side, wave.made, photo_tick),
    arm: arm.filter(crest => crest.height >= visible_height),
  }
}

// Whether the trail is a solid line on open water, with no corner or fold in it.
pub fn Trail.is_clear(self, shore: Shore) -> Bool {
  for at in 2..@crests.size {
    (first, second, third) = (@crests[at - 2], @crests[at - 1], @crests[at])
    if (second.at - first.at).dot(third.at - second.at) <= 0.0 { return false }

    bend = distance(second.direction, third.direction)
    if distance(second.at, third.at) < bend * tightest_bend_radius { return false }
  }

  is_plain(@twin, shore) and @crests.all(crest => is_plain(crest, shore))
}

fn is_plain(crest: Crest, shore: Shore) -> Bool {
  crest.height >= solid_height and shore.clearance(crest.at) >= shore_gap
}

// Whether another boat could throw the player off. Its wake may cross the trail, but not merge with
// it or pass for the twin, and the boat mustn't sit where the trail would seem to end at it.
pub fn Trail.is_hidden_by(self, other: Boat) -> Bool {
  @arm.any(crest => distance(crest.at, other.track[photo_tick].at) < boat_gap)
    or Side.all.any(
      side => other.arm(side, photo_tick).any(crest => @merges_with(crest) or @mimics_twin(crest))
    )
}

fn Trail.merges_with(self, other: Crest) -> Bool {
  other.height >= visible_height and @arm.any(crest => {
    (crest.at - other.at).length_squared() < crest_gap * crest_gap
      and crest.direction.dot(other.direction).abs() > shallowest_crossing
  })
}

// Whether a crest is about as tall as the wave at the home, and would fit some ring together with
// it.
fn Trail.mimics_twin(self, other: Crest) -> Bool {
  wave = @crests[@crests.size - 1]
  if (other.height - wave.height).abs() > 0.2 * wave.height { return false }

  (apart, spread) = (other.at - wave.at, other.direction - wave.direction)
  spread.length() > 1.0
    and distance(spread * (apart.length() / spread.length()), apart) < 2.0 * crest_gap
}
