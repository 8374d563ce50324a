import ./screen { past_briefing, press }
import ./view { App }

// The entries on the bottom row of a screen that's this wide.
fn entries_shown(edit app: App, columns: Int) -> List<Text> {
  row = press(edit app, "", (columns, 24)).text().lines().get(23) else ""
  row.trim().split_text("  ").map(shown => Text(shown))
}

test "while studying, every entry is whole at any width, and ? is one of them" {
  var app = past_briefing(Game(7, :calm))
  _ = press(edit app, each("", "r"))
  whole = entries_shown(edit app, 200)
  for columns in 8..=130 {
    shown = entries_shown(edit app, columns)
    expect shown == whole.filter(listed => shown.has(listed)) and shown.has("? help")
  }
}

test "at 80 columns the keys for a pin and an answer are there, with the ring on or off" {
  var app = past_briefing(Game(7, :calm))
  _ = press(edit app, each("", "r"))
  shown = entries_shown(edit app, 80)
  expect ["p pin", "b boat", "x place", "Enter accuse", "? help"].all(wanted => shown.has(wanted))
}

test "during the question and the replay, every entry of the key row is whole" {
  var app = past_briefing(Game(7, :calm))
  _ = press(edit app, "++ghhKkbx\r" + each("", "y"))
  whole = entries_shown(edit app, 200)
  for columns in 20..=80 {
    shown = entries_shown(edit app, columns)
    expect shown == whole.filter(listed => shown.has(listed))
  }
}

test "f comes last wherever it works" {
  (keys, works) = each(("", true), ("r", true), ("++ghhKkbx\r", false), ("++ghhKkbx\ry", true))
  var app = past_briefing(Game(7, :calm))
  _ = press(edit app, keys)
  expect press(edit app, "", (200, 50)).text().trim().ends_with("q quit  f filter") == works
}

test "f never takes another entry's room" {
  var app = past_briefing(Game(7, :calm))
  _ = press(edit app, each("", "r", "++ghhKkbx\ry", "++pghhKkbx\ry"))
  entries = entries_for(app.game)
  others = entries.filter(listed => listed.key != "f")
  for columns in 0..=140 {
    expect fitting(entries, columns).filter(at => entries[at].key != "f")
      == fitting(others, columns)
  }
}
