import random
import ./boat { Boat, Burst, Plan, Turn, photo_tick }
import ./geometry { distance }
import ./traffic
import ./water { solid_height }

// One boat, which sped up and then swerved, and is now in the middle of the lake.
fn lake_with_speeder(heading: F64) -> Lake {
  var rng = random.new(1)
  turn = Turn { start: 250, ticks: 60, angle: 1.0 }
  plan = Plan { heading, cruise: 3.5, turns: [turn], burst: Burst { peak: 230, speed: 10.0 } }
  boat = Boat(plan, point(0.0, 0.0))
  Lake { ..traffic.empty_lake(edit rng), boats: [boat.shifted(-boat.track[photo_tick].at)] }
}

// The middle of each dot that's lit, on the lake.
fn Picture.lit_dots(self) -> List<Point> {
  var dots = List<Point>()
  for y in 0..@camera.rows * dots_down {
    for x in 0..@camera.columns * dots_across {
      (index, bit) = @locate(x, y) else panic("the dot is on the screen")
      offset = point(F64(x), F64(y)) + 0.5 - @camera.dot_of(point(0.0, 0.0))
      if (@cells[index].dots & bit) != 0 { dots.push(offset * @camera.meters_per_dot) }
    }
  }

  dots
}

fn Picture.is_open_water(self, at: Point) -> Bool {
  (column, row) = @camera.cell_of(at)
  @index(column, row) is some(index)
    and @cells[index].surface is :water
    and @cells[index].glyph == ' '
}

test "the dots are the boat's crests: nothing else, and nothing missing" {
  lake = lake_with_speeder(each(0.0, 0.8, 2.0, 4.5))
  now = each(260, photo_tick)
  boat = lake.boats[0]
  camera = Camera(boat.track[now - 60].at, each(0, 1, 2), 80, 20)
  picture = Picture(lake, now, camera)
  crests = boat.arm(:port_side, now) + boat.arm(:starboard, now)
  dots = picture.lit_dots()
  expect dots.size > 30

  // Points of a crest are up to 5 m apart, and a tall one is two dots wide.
  for dot in dots {
    expect crests.any(crest => distance(crest.at, dot) < 2.5 + 1.2 * camera.meters_per_dot)
  }

  for crest in crests {
    if crest.height < solid_height or not picture.is_open_water(crest.at) { continue }
    expect dots.any(dot => distance(crest.at, dot) < 2.0 * camera.meters_per_dot)
  }
}

test "a boat is an arrow from far away, and a hull close up" {
  lake = lake_with_speeder(-1.0)
  var far = Frame.new((80, 20)), near = Frame.new((80, 20))
  Picture(lake, photo_tick, Camera(point(0.0, 0.0), 0, 80, 20)).paint(edit far, :true_color)
  Picture(lake, photo_tick, Camera(point(0.0, 0.0), 5, 80, 20)).paint(edit near, :true_color)
  expect far.text().contains("→") and not near.text().contains("→")
  expect near.text().contains("⣿⣿⣿⣿⣿⣿")
}

expect arrow(point(1.0, -1.0)) == '↗' and arrow(point(-1.0, 0.01)) == '←'

test "with 16 colors, no crest is the color of the water under it" {
  lake = lake_with_speeder(0.0)
  var frame = Frame.new((80, 20)), terminal = tui.Pane.new(80, 1, 0)
  Picture(lake, photo_tick, Camera(point(0.0, 0.0), 0, 80, 20)).paint(edit frame, :ansi16)
  for row in frame.runs() {
    _ = terminal.push("\r{tui.format_runs(row, :ansi16)}")
    for run in terminal.frame(0).runs()[0] {
      if run.text.chars.any(glyph => glyph is '⠁'..='⣿') {
        expect run.style.color != run.style.background
      }
    }
  }
}

test "a crest that's filtered out doesn't tint one that's drawn over it" {
  lake = lake_with_speeder(0.0)
  faint = lake.boats[0].arm(:starboard, photo_tick).map(crest => Crest { ..crest, height: 3.9 })
  is_filtered = each(false, true)
  plain = Picture(lake, photo_tick, Camera(point(0.0, 0.0), 1, 80, 20), is_filtered)
  var tinted = copy plain
  tinted.tint(faint, hull_color)
  expect (tinted == plain) == is_filtered
}
