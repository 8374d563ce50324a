// The filter, as it's worked and seen through the keys and the screen.
import extra/tui { Frame }
import ./camera { max_zoom }
import ./cases { accuse_marigold, case_7 }
import ./deal { Level }
import ./game { Game }
import ./screen {
  Cell, cursor_cell, gauge_of, message_after, message_of, past_briefing, picture_of, press,
  title_of,
}

// A bit for each dot that's lit.
fn dots_in(cell: Cell) -> Int {
  if cell.has_dots() { Int(cell.glyph) - 0x2800 } else { 0 }
}

// The only characters that differ are those that have lost dots, and the lines of text are the
// same.
fn expect_only_fewer_dots(filtered: Frame, full: Frame) {
  expect filtered.runs()[21..] == full.runs()[21..]
  before = picture_of(full)
  for row, cells in picture_of(filtered) {
    for column, cell in cells {
      was = before[row][column]
      expect (dots_in(cell) & ~dots_in(was)) == 0
      expect cell.is_hull() == was.is_hull() and cell.is_deck() == was.is_deck()
      if was.has_dots() {
        expect cell.has_dots() or cell.glyph == ' '
      } else {
        expect cell.glyph == was.glyph and cell.style.color == was.style.color
      }
    }
  }
}

test "f takes a crest of 3.8 cm out of the picture but not the gauge, and f brings it back" {
  var app = case_7()
  full = press(edit app, "gHHHJjj")
  expect cursor_cell(full).glyph == '⢸' and gauge_of(full) == "89 m from home: a crest of 3.8 cm ←"
  filtered = press(edit app, "f")
  expect cursor_cell(filtered).glyph == ' ' and gauge_of(filtered) == gauge_of(full)
  expect title_of(filtered) == "Case 7 · calm · filtered"
  expect press(edit app, "f").runs() == full.runs()
}

test "a crest that's filtered out looks like calm water" {
  var app = case_7()
  calm = press(edit app, "gHH")
  expect gauge_of(calm).ends_with("calm water")
  expect cursor_cell(press(edit app, "fgHHHJjj")) == cursor_cell(calm)
}

test "crests of 4.2 and 10.9 cm stay, and so do the home, the boats and their names" {
  (keys, glyph, height) = each(("gHHHjjj", '⡇', "4.2 cm"), ("gLK", '⠎', "10.9 cm"))
  var app = case_7(), plain = case_7()
  filtered = press(edit app, "f{keys}")
  expect cursor_cell(filtered).glyph == glyph and gauge_of(filtered).contains(" of {height}")
  expect_only_fewer_dots(filtered, press(edit plain, keys))
}

test "the gauge, the ring and p still take a crest that's filtered out" {
  var app = case_7()
  expect cursor_cell(press(edit app, "gL")).glyph == '⠒'
  filtered = press(edit app, "fgL")
  expect cursor_cell(filtered).glyph == ' '
  expect gauge_of(filtered) == "22 m from home: a crest of 2.5 cm ↑"
  expect message_after(edit app, "r")
    == "If the crest is 0 s old, it came 0 m, from a boat doing 7 km/h"
  pinned = press(edit app, "rp")
  expect message_of(pinned) == "Pin 1: 2.5 cm ↑"
  expect cursor_cell(pinned).glyph == ' '
    and cursor_cell(pinned).style.background == :rgb(150, 96, 0)
}

test "f and t don't affect each other" {
  var app = case_7()
  for (keys, has_names) in [("gHHHJjjtf", false), ("t", true)] {
    expect cursor_cell(press(edit app, keys)).glyph == ' '

    // No boat is in view from here.
    var by_boats = copy app
    expect press(edit by_boats, "gK").text().contains("Minnow") == has_names
  }
}

test "f does nothing during the question, doesn't stop the replay, and lasts into the next case" {
  var app = case_7()
  asked = press(edit app, "f{accuse_marigold}")
  expect press(edit app, "f").runs() == asked.runs()
  expect message_after(edit app, "y").starts_with("Solved!")
  for title in ["Case 7 · calm · 1 of 1 solved", "Case 7 · calm · 1 of 1 solved · filtered"] {
    expect title_of(press(edit app, "f")) == title
    expect app.game.is_playing
  }

  (keys, next) =
    each(("n", "Case 8 · busy · 1 of 1 solved · filtered"), ("fn", "Case 8 · busy · 1 of 1 solved"))
  expect title_of(press(edit app, keys)) == next
}

test "f does nothing in the briefing" {
  var app = case_7()
  expect title_of(press(edit app, "?f ")) == "Whose Wake Was That · Case 7 · calm"
}

test "f clears a refusal, but not the verdict on the pins" {
  var app = case_7()
  expect message_after(edit app, "e") == "There are no pins."
  expect message_after(edit app, "f").starts_with("It takes a 20 cm wave")
  expect message_after(edit app, "gLKp{accuse_marigold}yef")
    == "No pin strayed from Marigold's wake."
}

test "all through a case, the filter only takes dots away" (number: u32, level: Level) {
  set_time_limit(120s)
  var plain = past_briefing(Game(number, level))
  plain.game.look_at(plain.game.mystery.lake.boats[0].track[plain.game.now].at)
  var app = copy plain
  _ = press(edit app, "f")
  zoom = "-".repeat(max_zoom) + "+".repeat(Int(number) % (max_zoom + 1))
  for keys in ["o", "bgppLpJp", "gr<<<", "t", "rg++x", "\ry", "<", ">>>>", "e"] {
    full = press(edit plain, keys + zoom)
    expect_only_fewer_dots(press(edit app, keys + zoom), full)
    var restored = copy app
    expect press(edit restored, "f").runs() == full.runs()
    expect restored.game == plain.game
  }

  expect app.game.phase is :closed(_)
}
