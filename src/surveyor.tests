// A surveyor who can read the exact height and direction of a crest at any point, which is more
// than the player can. If it solves the cases, the water holds the answer.
import ./boat { photo_tick }
import ./camera { Camera, whole }
import ./deal { Level }
import ./game { Game }
import ./geometry { Point, distance }
import ./lake { Lake }
import ./mystery { Mystery }
import ./nearby { crests_near }
import ./screen { camera_of, lit_cell, past_briefing, picture_of, press }
import ./water { Crest, ripple_speed }

// In meters.
const stride = 4.0
const reach = 2.0

fn crests_at(lake: Lake, at: Point) -> List<Crest> { crests_near(lake, at, reach, photo_tick) }

// Walks along a crest, to the left or the right of the way that it's traveling, until it ends. At a
// crossing it keeps to the crest that's most like the one that it's on.
fn follow(lake: Lake, start: Crest, hand: F64) -> List<Point> {
  var crest = start, path: List<Point> = [start.at]
  loop {
    ahead = crest.at + crest.direction.perpendicular() * (hand * stride)
    next =
      crests_at(lake, ahead).min_by(other => distance(other.direction, crest.direction)) else break
    if distance(next.direction, crest.direction) > 0.2 or distance(next.at, crest.at) < 1.0 {
      break
    }

    crest = next
    path.push(crest.at)
  }

  path
}

// The path from the home to a boat. A wake opens out behind its boat, so only one way leads there.
fn find_trail(lake: Lake) -> List<Point> {
  start = crests_at(lake, lake.home)[0]
  paths = [-1.0, 1.0].map(hand => follow(lake, start, hand)).filter(path => {
    (tip, before) = (path[path.size - 1], path[max(path.size - 2, 0)])
    lake.boats.any(boat => {
      fix = boat.track[photo_tick]
      distance(fix.at, tip) < 5.0 and (tip - before).normalize_or_zero().dot(fix.heading) > 0.8
    })
  })

  paths.max_by(path => path.size) else panic("the trail was lost")
}

// Whether the ring touches a crest that's as tall as its own, and is moving straight out from it.
fn touches_twin(game: Game) -> Bool {
  ring = game.ring else panic("the ring is off")

  // The two crests of a wake part by this much less than a half turn.
  angle = 2.0 * min(ripple_speed / ring.speed(), 1.0).asin()
  for turn in [-angle, angle] {
    outward = -ring.crest.direction.rotate(geometry.direction(turn))
    is_touching = crests_at(game.mystery.lake, ring.center() + outward * ring.radius())
      .any(crest => {
        crest.height.is_near(ring.crest.height, 0.7) and distance(crest.direction, outward) < 0.05
      })

    if is_touching { return true }
  }

  false
}

// The trail has dots all along it when the culprit is alone on the lake, so they're its own, and
// the player's screen has every one of them, among the other boats and their names, filtered or
// not.
fn expect_drawn(game: Game, trail: [Point]) {
  lake = game.mystery.lake
  culprit = game.mystery.culprit_boat()
  var crowded = past_briefing(game)
  var alone =
    past_briefing(Game.of(Mystery.of(Lake { ..lake, boats: [culprit] }), game.number, game.level))
  var filtered = past_briefing(game)
  _ = press(edit crowded, "++")
  _ = press(edit filtered, "++f")
  _ = press(edit alone, "++t")
  for stretch in trail.chunks(15) {
    crowded.game.look_at(stretch[0])
    filtered.game.look_at(stretch[0])
    alone.game.look_at(stretch[0])
    own = picture_of(press(edit alone, ""))
    screens = [picture_of(press(edit crowded, "")), picture_of(press(edit filtered, ""))]
    camera = Camera(stretch[0], 2, 80, 20)
    (column, row) = camera.cell_of(stretch[0])
    symbols = [
      (column - 1, row),
      (column + 1, row),
      camera.cell_of(lake.home),
      camera.cell_of(culprit.track[photo_tick].at),
    ]
    for at in stretch {
      near = dots_around(camera.dot_of(at))
      lit = near.filter(((x, y)) => lit_cell(own, x, y) is not none)
      expect not lit.is_empty() or near.any(((x, y)) => symbols.has((x / 2, y / 4)))
      for shown in screens {
        expect lit.all(((x, y)) => lit_cell(shown, x, y) is not none)
      }
    }
  }
}

// A dot and its eight neighbors.
fn dots_around(dot: Point) -> List<(Int, Int)> {
  List.filled_by(9, index => (whole(dot.x) + index % 3 - 1, whole(dot.y) + index / 3 - 1))
}

fn solve(number: u32, level: Level) {
  var game = Game(number, level)
  trail = find_trail(game.mystery.lake)
  expect_drawn(game, trail)
  for _ in 0..3 { game.zoom_in() }
  game.toggle_ring(camera_of(game))
  game.wind_back(15)
  while not touches_twin(game) {
    expect game.ring is some(ring) and ring.age < 89
    game.wind_back(1)
  }

  game.mark_place(camera_of(game))
  game.look_at(trail[trail.size - 1])
  game.name_suspect(camera_of(game))
  game.accuse()
  game.confirm()
  expect game.phase is :closed(:solved)
}

test "a case can be solved from the water, and its trail is drawn" (number: u32, level: Level) {
  set_time_limit(120s)
  solve(number, level)
}

test "the water holds the answer in the cases that have beaten the detective" {
  (number, level) = each(
    (2065, Level.busy),
    (2238, :busy),
    (2114, :regatta),
    (2127, :regatta),
    (2180, :regatta),
    (2212, :regatta),
    (2273, :regatta),
  )
  solve(u32(number), level)
}
