import ./geometry { distance, point }

test "a crest on the starboard side of a boat that's heading east is south of it" {
  // At 2.5 m/s the crest moves along a 3-4-5 triangle.
  fix = Fix { at: point(100.0, 0.0), heading: point(1.0, 0.0), speed: 2.5 }
  expect distance(fix.crest(:starboard, 10.0).at, point(109.0, 12.0)) < 1e-9
  expect distance(fix.crest(:port_side, 10.0).at, point(109.0, -12.0)) < 1e-9
}

test "twice the speed makes four times the height, which fades steadily to nothing" {
  expect height(5.0, 0.0) == 15.0 and height(10.0, 0.0) == 60.0
  expect height(10.0, 45.0) == 30.0
  expect height(10.0, 90.0) == 0.0 and height(10.0, 500.0) == 0.0
}

type Meters = Int where -8 <= it <= 8
type Place = (Meters, Meters)

test "the tallest point within reach is the tallest of a thousand along the piece" (
  from: Place,
  to: Place,
  heights: (u8, u8),
) {
  [start, end] = [(from, heights.0), (to, heights.1)].map((((x, y), height)) => {
    Crest { at: point(F64(x), F64(y)), direction: point(1.0, 0.0), height: F64(height) }
  }) else panic("there are two")

  target = point(0.1, 0.2)
  var tallest = 0.0
  for step in 0..=1000 {
    part = F64(step) / 1000.0
    if distance(start.at.mix(end.at, part), target) <= 3.5 {
      tallest = max(tallest, start.height + (end.height - start.height) * part)
    }
  }

  expect start.tallest_within(end, target, 3.5).is_near(tallest, 0.26)
}
