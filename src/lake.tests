import math { pi }
import random
import ./boat { Burst, Plan }
import ./geometry { point }

// A boat that's at this point at the tick 240, doing 50 km/h.
fn racing(heading: F64, at: Point) -> Boat {
  boat = Boat(Plan { heading, cruise: 2.0, burst: Burst { peak: 240, speed: 13.9 } }, at)
  boat.shifted(at - boat.track[240].at)
}

test "two boats at top speed can't pass through each other between two looks" {
  var rng = random.new(1)
  lake = Lake {
    shore: Shore.random(edit rng),
    home: point(0.0, 100.0),
    boats: [racing(0.0, point(0.0, 0.0))],
  }

  (ahead, aside) = (F64(each(0..28)), each(0.0, 9.0, 13.0))
  expect lake.has_room_for(racing(pi, point(ahead, aside))) == (aside > 12.0)
}
