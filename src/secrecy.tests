// Plays the same keys on two lakes whose boats are alike in the picture, but have different pasts
// and a different culprit. The claim on `view.show` rules out a look at the answer. This also
// catches a clue that's taken straight from a boat's track.
import random
import ./boat { Boat, Burst, Plan, photo_tick }
import ./game { Game }
import ./geometry { Point, distance, point }
import ./lake { Lake }
import ./mystery { Mystery }
import ./screen { camera_of, cells_of, cursor_in, past_briefing, picture_of, press }
import ./shore { Shore }
import ./view { App }
import ./water { Side }
import ./camera { max_zoom }

const home = point(-70.0, -40.0)
const burst = Burst { peak: 240, speed: 10.0 }

// A burst is over by this many ticks before the picture, so newer crests are the same on both
// lakes.
const calm_ticks = 66

// A boat whose tall wave is at `target`, or else one that has got to the same place lawfully.
fn voyage(heading: F64, target: Point, has_sped: Bool) -> Boat {
  plan = Plan { heading, cruise: 4.0 }
  (lawful, fast) = (Boat(plan, target), Boat(Plan { ..plan, burst }, target))
  speeder = fast.shifted(target - fast.crest(:starboard, burst.peak, photo_tick).at)
  if has_sped { return speeder }
  lawful.shifted(speeder.track[photo_tick].at - lawful.track[photo_tick].at)
}

fn case_with_culprit(culprit: Size) -> App {
  var rng = random.new(1)
  boats: List<Boat> = [
    voyage(0.0, home, culprit == 0),
    voyage(1.2, home, culprit == 1),
    voyage(-0.3, point(-200.0, 160.0), culprit == 0),
  ]
  mystery = Mystery.of(Lake { shore: Shore.random(edit rng), home, boats })
  expect mystery.culprit() == culprit
  past_briefing(Game.of(mystery, 1, :calm))
}

fn old_crests(game: Game) -> List<Point> {
  game.mystery.lake.boats.flat_map(boat => {
    Side.all.flat_map(side => boat.arm(side, photo_tick)[calm_ticks..].map(crest => crest.at))
  })
}

// The two screens may differ only in the water at the older crests, and in the gauge's reading of
// it.
fn expect_alike(edit first: App, edit second: App, keys: Str) {
  (left, right) = (cells_of(press(edit first, keys)), cells_of(press(edit second, keys)))
  game = first.game
  camera = camera_of(game)
  crests = old_crests(first.game) + old_crests(second.game)

  // Points of a crest are up to 7 m apart, and a tall one is wide.
  reach = 5.0 + 1.5 * camera.reach()
  expect left[0] == right[0] and left[22..] == right[22..]
  expect left[21] == right[21] or crests.any(crest => distance(crest, game.cursor) < reach)
  for row in 0..20 {
    for column in 0..80 {
      pair = [left[row + 1][column], right[row + 1][column]]
      if pair[0] == pair[1] { continue }

      // A crest's foam shows behind a symbol, such as the cursor.
      is_same_symbol = pair[0].glyph == pair[1].glyph and pair[0].style.color == pair[1].style.color
      expect is_same_symbol or pair.all(cell => cell.glyph == ' ' or cell.has_dots())
      expect crests.any(crest => distance(crest, camera.middle_of(column, row)) < reach)
    }
  }
}

test "until the verdict, only the water tells a culprit from a boat that never sped" {
  set_time_limit(120s)
  var first = case_with_culprit(0), second = case_with_culprit(1)
  suspect = each(0..3)
  zoom = each(0..=max_zoom)
  expect_alike(edit first, edit second, "+".repeat(zoom))

  // From far out the first x is refused, so it takes a closer look.
  marking: Text = if zoom < 2 { "x++x--" } else { "x" }

  // The mark goes where the suspect sped on one lake, and didn't on the other.
  track = copy (if suspect == 1 { second } else { first }).game.mystery.lake.boats[suspect].track
  for (tick, keys) in [(burst.peak, marking), (photo_tick, "btt??\rn\r")] {
    first.game.look_at(track[tick].at)
    second.game.look_at(track[tick].at)
    expect_alike(edit first, edit second, "")
    for key in keys.chars { expect_alike(edit first, edit second, "{key}") }
  }

  expect press(edit first, "y").text().contains("Solved!") == (suspect == 0)
  expect press(edit second, "y").text().contains("Solved!") == (suspect == 1)
}

test "the filter spares as much of an innocent speeder's wake as of the culprit's" {
  var rng = random.new(1)
  shore = Shore.random(edit rng)
  homes = [home, point(110.0, 120.0)]

  // At this cruising speed, a crest is under 4 cm after 24 seconds.
  speeder = Boat(Plan { heading: 0.0, cruise: 3.0, burst }, home)
  boats =
    homes.map(at => speeder.shifted(at - speeder.crest(:starboard, burst.peak, photo_tick).at))
  for culprit, at in homes {
    mystery = Mystery.of(Lake { shore, home: at, boats })
    expect mystery.culprit() == culprit
    var app = past_briefing(Game.of(mystery, 1, :calm))
    _ = press(edit app, "f+++")
    for boat in boats {
      for (made, is_drawn) in [(260, true), (210, false)] {
        faint = boat.crest(:starboard, made, photo_tick)
        expect 2.0 < faint.height < 4.0
        app.game.look_at(faint.at)
        picture = picture_of(press(edit app, ""))
        (column, row) = cursor_in(picture)
        expect picture[row - 1..=row + 1].any(cells => cells[column].has_dots()) == is_drawn
      }
    }
  }
}

test "until the verdict, notes on the culprit look like notes on any other boat" {
  set_time_limit(120s)
  var first = case_with_culprit(0), second = case_with_culprit(1)
  boat = each(0, 1)
  expect_alike(edit first, edit second, "+".repeat(each(0..=max_zoom)))

  // The gauge reads the same on both lakes here, since these crests are new and no older one is
  // near.
  voyager = copy first.game.mystery.lake.boats[boat]
  for (at, keys) in [
    (voyager.crest(:starboard, photo_tick - 15, photo_tick).at, "ppe"),
    (voyager.crest(:port_side, photo_tick - 20, photo_tick).at, "pge"),
    (voyager.track[photo_tick].at, "ottuob"),
  ] {
    first.game.look_at(at)
    second.game.look_at(at)
    for key in keys.chars { expect_alike(edit first, edit second, "{key}") }
  }

  expect first.game.pins.size == 1 and second.game.pins.size == 1
}
