// Finds the crests around any point, which a player can't do. It's a plain model of the ones that
// the gauge calls close, and is kept apart from the gauge's own search.
import ./boat { ShownTick, passes }
import ./geometry { Point, distance }
import ./lake { Lake }
import ./water { Crest, visible_height }

// The crests that pass within `radius` of `middle`, tallest first.
pub fn crests_near(lake: Lake, middle: Point, radius: F64, now: ShownTick) -> List<Crest> {
  var crests = List<Crest>()
  for boat in lake.boats {
    waves = boat.waves_near(middle, radius, now).filter(wave => {
      wave.crest.height >= visible_height and lake.shore.is_water(wave.crest.at)
    })

    for pass in passes(waves, wave => wave) {
      nearest =
        pass.min_by(wave => distance(wave.crest.at, middle)) else panic("a pass isn't empty")
      crests.push(nearest.crest)
    }
  }

  crests.sorted_by(crest => -crest.height)
}
