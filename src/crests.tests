// Compares what the game shows of a dealt lake with a plain model of its crests, which shares no
// code with the wakes or their drawing.
import extra/tui { Frame }
import ./boat { photo_tick }
import ./camera { Camera, Spot, max_zoom, whole }
import ./deal { Level, deal }
import ./game { Game }
import ./geometry { Point, direction, distance, point }
import ./lake { Lake }
import ./measure { crests_at }
import ./nearby { crests_near }
import ./picture { Picture }
import ./screen {
  Cell, Reading, camera_of, gauge_of, lit_cell, past_briefing, picture_of, press, readings_in,
}
import ./view { App }
import ./water { Crest }

// The stretch of a crest that was made in one tick. Its height and direction are those at its
// middle, and the height changes by `rise` from end to end.
data Piece { from: Point, to: Point, height: F64, rise: F64, direction: Point }

// The pieces that are tall enough to draw.
fn plain_pieces(lake: Lake, now: Int, is_filtered: Bool = false) -> List<Piece> {
  all_pieces(lake, now, is_filtered).filter(piece => piece.height >= 0.8)
}

fn all_pieces(lake: Lake, now: Int, is_filtered: Bool = false) -> List<Piece> {
  var pieces = List<Piece>()
  for boat in lake.boats {
    for side in [-1.0, 1.0] {
      ends = List.filled_by(181, age => {
        fix = boat.track[now - age]
        angle = fix.heading.y.atan2(fix.heading.x) + side * (1.5 / fix.speed).acos()
        height = 0.6 * fix.speed.powi(2) * F64(180 - age) / 180.0
        (fix.at + direction(angle) * (0.75 * F64(age)), height, direction(angle))
      })

      for age in 0..180 {
        ((from, newer, first), (to, older, last)) = (ends[age], ends[age + 1])
        if is_filtered and newer + older < 8.0 and ends[age..].all(end => end.1 < 20.0) { continue }

        pieces.push(Piece {
          from,
          to,
          height: (newer + older) / 2.0,
          rise: (newer - older).abs(),
          direction: (first + last).normalize_or_zero(),
        })
      }
    }
  }

  pieces
}

fn Piece.distance_to(self, at: Point) -> F64 {
  along = @to - @from
  if (at - @from).dot(along) <= 0.0 { return distance(at, @from) }
  if (at - @to).dot(along) >= 0.0 { return distance(at, @to) }
  along.cross(at - @from).abs() / along.length()
}

// The picture on the screen, and which part of the lake it's of.
data Shot { cells: List<List<Cell>>, camera: Camera }

fn shoot(edit app: App) -> Shot {
  cells = picture_of(press(edit app, ""))
  Shot { cells, camera: camera_of(app.game) }
}

// In dots from the top left corner.
fn Shot.place(self, at: Point) -> Point {
  at / @camera.meters_per_dot - point(F64(2 * @camera.first_column), F64(4 * @camera.first_row))
}

// The pieces that are on the screen or near it, with their ends in dots.
fn Shot.in_view(self, pieces: [Piece]) -> List<Piece> {
  pieces
    .map(piece => Piece { ..piece, from: @place(piece.from), to: @place(piece.to) })
    .filter(piece => piece.distance_to(point(80.0, 40.0)) < 100.0)
}

// The dots whose middles are within `reach` of a piece, whether or not they're on the screen.
fn Piece.dots_within(self, reach: F64) -> List<(Int, Int)> {
  (low, high) = (@from.min(@to) - point(reach, reach), @from.max(@to) + point(reach, reach))
  var dots = List<(Int, Int)>()
  for y in whole(low.y)..=whole(high.y) {
    for x in whole(low.x)..=whole(high.x) {
      if @distance_to(point(F64(x), F64(y)) + 0.5) <= reach { dots.push((x, y)) }
    }
  }

  dots
}

// The dots that a piece may light. It's 7 cm wide for each of its height, rounded up to whole dots.
fn Piece.band(self, meters_per_dot: F64) -> List<(Int, Int)> {
  width = max((0.07 * @height / meters_per_dot).ceil(), if @height < 15.0 { 1.0 } else { 2.0 })
  @dots_within(width / 2.0 + 0.01)
}

// Each lit dot is on a hull or a crest, and is only as pale as a crest in its cell is tall.
fn expect_nothing_else(shot: Shot, game: Game, pieces: [Piece]) {
  scale = shot.camera.meters_per_dot
  var on_crest = Set<(Int, Int)>(), tallest = Map<(Int, Int), F64>()
  for piece in pieces {
    for (x, y) in piece.band(scale) {
      on_crest.add((x, y))
      edit height = tallest.get_or_insert((x.floor_div(2), y.floor_div(4)), 0.0)
      height = max(height, piece.height)
    }
  }

  hulls = game.mystery.lake.boats.map(boat => shot.place(boat.track[game.now].at))
  for y in 0..80 {
    for x in 0..160 {
      cell = lit_cell(shot.cells, x, y) else continue
      if cell.is_hull() {
        middle = point(F64(x), F64(y)) + 0.5
        expect on_crest.has((x, y)) or hulls.any(hull => distance(hull, middle) * scale < 4.8)
      } else {
        expect on_crest.has((x, y))
        height = tallest.get((x / 2, y / 4)) else panic("a crest is in this cell")
        expect cell.paleness()
          <= if height <= 8.0 { 110 } else if height < 21.9 { 254 } else { 255 }
      }
    }
  }
}

// A crest can only be hidden by the edge of the screen, the land, the home, a boat or the cursor.
fn hidden_cells(shot: Shot, game: Game) -> Set<(Int, Int)> {
  lake = game.mystery.lake
  (across, down) = shot.camera.cell_of(game.cursor)
  var hidden = Set.of([(across - 1, down), (across + 1, down), shot.camera.cell_of(lake.home)])
  hidden.extend(lake.boats.map(boat => shot.camera.cell_of(boat.track[game.now].at)))
  for row in 0..20 {
    for column in 0..80 {
      if lake.shore.is_water(shot.camera.middle_of(column, row)) { continue }

      expect not shot.cells[row][column].has_dots()
      hidden.add((column, row))
    }
  }

  hidden
}

fn Piece.is_steep(self) -> Bool { (@to.y - @from.y).abs() > (@to.x - @from.x).abs() }

// The points at which a crest bends through a diagonal.
fn diagonal_bends(pieces: [Piece]) -> List<Point> {
  var bends = List<Point>()
  for at in 1..pieces.size {
    (newer, older) = (pieces[at - 1], pieces[at])
    if newer.to == older.from and newer.is_steep() != older.is_steep() { bends.push(newer.to) }
  }

  bends
}

// All along each crest there are lit dots, which are white where it's tall.
fn expect_nothing_missing(shot: Shot, game: Game, pieces: [Piece]) {
  hidden = hidden_cells(shot, game)
  bends = diagonal_bends(pieces)
  var checked = 0
  for piece in pieces {
    steps = 1 + whole(distance(piece.from, piece.to))
    for step in 0..steps {
      at = piece.from.mix(piece.to, (F64(step) + 0.5) / F64(steps))

      // A line may stop a diagonal step short, and a broken one has only every other dot. At a bend
      // it goes from stepping by columns to stepping by rows, and can fall short in both.
      gap = if piece.height < 2.0 { 2.84 } else { 1.42 }
      is_at_bend = bends.any(bend => distance(bend, at) < gap)
      near = Piece { ..piece, from: at, to: at }.dots_within(
        0.5 + if is_at_bend { 2.0 * gap } else { gap }
      )
      if near.any(((x, y)) => not (0 <= x < 160 and 0 <= y < 80) or hidden.has((x / 2, y / 4))) {
        continue
      }

      lit = near.filter_map(((x, y)) => lit_cell(shot.cells, x, y))
      expect not lit.is_empty()
      if piece.height >= 30.0 { expect lit.any(cell => cell.paleness() == 255) }
      checked += 1
    }
  }

  expect checked > 20
}

// Looks at the crest that's nearest the home, the culprit and the tallest crest, at every zoom.
fn expect_true_to_life(edit app: App) {
  (lake, now) = (app.game.mystery.lake, app.game.now)
  pieces = plain_pieces(lake, now, app.game.is_filtered)
  boat = app.game.mystery.culprit_boat()
  tallest = pieces.filter(piece => lake.shore.is_water(piece.from)).max_by(piece => piece.height)
    else panic("there are crests")
  nearest = pieces.min_by(piece => piece.distance_to(lake.home)) else panic("there are crests")
  for target in [nearest.from, boat.track[now].at, tallest.from] {
    app.game.look_at(target)
    for _ in 0..max_zoom { app.game.zoom_out() }
    for _ in 0..=max_zoom {
      shot = shoot(edit app)
      in_view = shot.in_view(pieces)
      expect_nothing_else(shot, app.game, in_view)
      expect_nothing_missing(shot, app.game, in_view)
      app.game.zoom_in()
    }
  }
}

test "at every zoom, a dealt lake's dots are its boats' crests" (number: u32, level: Level) {
  set_time_limit(120s)
  var app = past_briefing(Game(number, level))
  _ = press(edit app, "t")
  expect_true_to_life(edit app)
}

test "at every zoom, the filter leaves out just the faint crests" (number: u32, level: Level) {
  set_time_limit(120s)
  var app = past_briefing(Game(number, level))
  _ = press(edit app, "tf")
  expect app.game.is_filtered
  expect_true_to_life(edit app)
}

test "in the replay, the dots are the crests as they were then, filtered or not" {
  set_time_limit(120s)
  var app = past_briefing(Game(3, each(Level.all)))
  app.game.look_at(app.game.mystery.lake.boats[0].track[photo_tick].at)
  (presses, now) = each((0, 320), (5, 270), (14, 180))
  _ = press(edit app, "++bx\ryt" + ">".repeat(14) + "<".repeat(presses) + each("", "f"))
  expect app.game.phase is :closed(_) and app.game.now == now
  expect_true_to_life(edit app)
}

// An arrow is within 22.5 degrees of a crest's direction, which turns a little along a piece.
fn Piece.reads_as(self, reading: Reading) -> Bool {
  reading.height.is_near(@height, @rise / 2.0 + 0.051)
    and reading.direction.dot(@direction) > 25.0.to_radians().cos()
}

// Whether the gauge may take a piece: its line passes close by a cell, or its band reaches into it.
fn Piece.is_at(self, spot: Spot) -> Bool {
  (camera, gap) = (spot.camera, @distance_to(spot.middle()))
  if gap <= camera.cell_size().length() / 2.0 { return true }

  // No band is as much as 10 m wide, unless that's just two dots.
  gap < camera.cell_size().length() + 5.0
    and Piece { ..self, from: camera.dot_of(@from), to: camera.dot_of(@to) }.band(
      camera.meters_per_dot
    ).any(((x, y)) => (x.floor_div(2), y.floor_div(4)) == (spot.column, spot.row))
}

test "the gauge reads only real crests, and finds the one in the cursor's cell" {
  set_time_limit(120s)
  var app = past_briefing(Game(4, each(Level.all)))
  _ = press(edit app, "+".repeat(each(0..=max_zoom)))
  lake = app.game.mystery.lake
  pieces = plain_pieces(lake, photo_tick)
  samples = List.filled_by(pieces.size.ceil_div(251), index => pieces[251 * index])
  beside_boats = lake.boats.first_items(4).filter_map(boat => {
    pieces.min_by(piece => piece.distance_to(boat.track[photo_tick].at + point(6.0, 0.0)))
  })

  var checked = 0
  for piece in samples + beside_boats {
    if piece.height < 2.0 or lake.shore.clearance(piece.from) < 50.0 { continue }

    // The cursor moves by whole cells from the home, so it may be anywhere in its cell.
    camera = Camera(piece.from, app.game.zoom, 80, 20)
    (column, row) = camera.cell_of(piece.from)
    middle = camera.middle_of(column, row)
    in_reach = pieces.filter(other => other.is_at(Spot { camera, column, row }))
    for corner in [point(-0.49, -0.49), point(0.49, -0.49), point(0.49, 0.49)] {
      var trial = copy app
      trial.game.look_at(middle + corner * camera.cell_size())
      gauge = gauge_of(press(edit trial, "r"))
      expect not gauge.contains("…")
      if gauge.starts_with("At your home") { continue }

      // A crest that's fading out is read a little further than its last whole piece.
      readings = readings_in(gauge).filter(reading => reading.height > 0.9)
      expect not readings.is_empty()
      expect readings.all(reading => in_reach.any(other => other.reads_as(reading)))

      // The ring goes on the first crest that's listed.
      expect trial.game.ring is some(ring) and ring.crest.height.is_near(readings[0].height, 0.051)
      checked += 1
    }
  }

  expect checked > 10
}

// Whether a point is on the true line of the same crest as `pieces[start]`, which gets there
// without going further from the cell than that piece is, or than the cell's corners are.
fn Shot.leads_to(self, pieces: [Piece], start: Int, crest: Crest, spot: Spot) -> Bool {
  (middle, end) = (@place(spot.middle()), @place(crest.at))
  limit = max(pieces[start].distance_to(middle), point(1.0, 2.0).length()) + 0.001
  for step in [-1, 1] {
    var at = start
    while pieces.get(at) is some(piece) and piece.distance_to(middle) <= limit {
      if piece.distance_to(end) < 0.001 { return true }
      at += step
    }
  }

  false
}

// In each cell off the deck, the gauge takes every crest that lights a dot and every one whose line
// passes close by, tallest first, and no others.
fn expect_gauge_as_drawn(lake: Lake, camera: Camera) {
  var frame = Frame.new((80, 20))
  Picture(lake, photo_tick, camera).paint(edit frame, :true_color)
  shot = Shot { cells: screen.cells_of(frame), camera }

  // A crest that's fading out is read a little further than its last whole piece.
  pieces = shot.in_view(all_pieces(lake, photo_tick))

  // For each lit dot, the pieces that could have lit it.
  var makers = Map<(Int, Int), List<Int>>(), cells = Set<(Int, Int)>()
  for at, piece in pieces {
    for (x, y) in piece.band(camera.meters_per_dot) {
      if piece.height < 0.8 or lit_cell(shot.cells, x, y) is none { continue }

      makers.get_or_insert((x, y), []).push(at)
      cells.extend([(x / 2, y / 4), (min(x / 2 + 1, 79), y / 4), (x / 2, max(y / 4 - 1, 0))])
    }
  }

  for (column, row) in cells {
    spot = Spot { camera, column, row }
    if lake.is_deck(spot) or lake.is_land(spot) { continue }

    // A hull's dots can't be told from a crest's.
    if shot.cells[row][column].is_hull() and shot.cells[row][column].has_dots() { continue }

    taken = crests_at(lake, spot, photo_tick)
    dots = List.filled_by(8, at => (2 * column + at % 2, 4 * row + at / 2))
    lit = dots.filter_map(dot => copy makers.get(dot))
    for starts in lit {
      expect starts.any(start => taken.any(crest => shot.leads_to(pieces, start, crest, spot)))
    }

    close_by = crests_near(lake, spot.middle(), camera.reach(), photo_tick)
    expect close_by.all(crest => taken.has(crest)) and taken.map(crest => -crest.height).is_sorted()
    for crest in taken {
      expect close_by.has(crest)
        or lit.any(starts => starts.any(start => shot.leads_to(pieces, start, crest, spot)))
    }
  }
}

fn expect_gauge_as_drawn_in(number: u32, level: Level) {
  mystery = deal(number, level)
  shore = mystery.lake.shore

  // The culprit's wake has a wide crest, and the other is the one that gets furthest ashore.
  culprit = mystery.culprit_boat()
  inshore = mystery.lake.boats.min_by(boat => {
    ends = plain_pieces(Lake { ..mystery.lake, boats: [boat] }, photo_tick)
    ends.map(piece => shore.clearance(piece.to)).min() else panic("it has a wake")
  }) else panic("there are boats")

  lake = Lake { ..mystery.lake, boats: [culprit, inshore] }
  by_shore = plain_pieces(lake, photo_tick).min_by(piece => shore.clearance(piece.to).abs())
    else panic("there are crests")
  for zoom in 0..=max_zoom {
    for target in [lake.home, by_shore.to] {
      expect_gauge_as_drawn(lake, Camera(target, zoom, 80, 20))
    }
  }
}

test "off the deck, the gauge takes every crest that's drawn in a cell" (
  number: u32,
  level: Level,
) {
  set_time_limit(120s)
  expect_gauge_as_drawn_in(number, level)
}

test "the gauge takes both crests of a fold that turns just outside a cell, and a fading one's end" {
  set_time_limit(120s)
  (number, level) = each((0, Level.regatta), (256, :calm))
  expect_gauge_as_drawn_in(u32(number), level)
}

// For each of these cases, the dealer proposes a lake with an innocent boat's tall crest on the
// deck, which has to be refused.
test "no other boat's tall crest is drawn across the deck" {
  var app = past_briefing(each(Game(440, :calm), Game(382, :regatta)))
  _ = press(edit app, "t+++++")
  shot = shoot(edit app)
  lake = app.game.mystery.lake
  var others = copy lake.boats
  _ = others.remove(app.game.mystery.culprit())
  for piece in shot.in_view(plain_pieces(Lake { ..lake, boats: others }, photo_tick)) {
    if piece.height < 20.0 { continue }

    half_width = 0.07 * piece.height / shot.camera.meters_per_dot / 2.0
    cells = piece.dots_within(half_width).filter_map(((x, y)) => lit_cell(shot.cells, x, y))
    expect not cells.any(cell => cell.is_deck())
  }
}
