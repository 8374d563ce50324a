import ./geometry { direction, point }

// The last point of open water on the way out from the middle of the lake.
fn Shore.edge(self, angle: F64) -> Point {
  var wet = 0.0, dry = 1000.0
  for _ in 0..40 {
    middle = (wet + dry) / 2.0
    if @is_water(direction(angle) * middle) { wet = middle } else { dry = middle }
  }

  direction(angle) * wet
}

test "the whole lake is in the picture, and is convex" (seed: u32) {
  var rng = random.new(seed)
  shore = Shore.random(edit rng)
  expect shore.is_water(point(0.0, 0.0))

  edge = List.filled_by(92, step => shore.edge(F64(step) * tau / 90.0))
  for at in 0..90 {
    expect edge[at].x.abs() < half_width and edge[at].y.abs() < half_height
    expect (edge[at + 1] - edge[at]).cross(edge[at + 2] - edge[at + 1]) > 0.0
  }
}
