import ./geometry { distance }

test "no boat runs aground, or into the home or another boat" {
  var rng = random.new(each(0..4))
  lake = busy_lake(edit rng, 36)
  for number, boat in lake.boats {
    for tick, fix in boat.track {
      expect lake.shore.clearance(fix.at) > 10.0 and distance(fix.at, lake.home) > 15.0
      expect lake.boats[..number].all(other => distance(other.track[tick].at, fix.at) > 9.0)
    }
  }
}
