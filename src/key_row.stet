// The bottom row of the screen, which lists keys and what they do.
import extra/term_ui as ui
import ./briefing
import ./game { Game }

// On a narrow screen, the entries with the lowest `rank` get the room first.
data Entry { key: Str, action: Str, rank: Int }

fn entry(key: Str, action: Str, rank: Int) -> Entry { Entry { key, action, rank } }

fn entries_for(game: Game) -> List<Entry> {
  match game.phase {
    :studying if game.ring is none => [
      entry("←↑↓→", "move", 5),
      entry("+ -", "zoom", 3),
      entry("r", "ring", 2),
      entry("p", "pin", 1),
      entry("e", "last pin", 7),
      entry("u", "unpin", 6),
      entry("o", "rule out", 8),
      entry("b", "boat", 1),
      entry("x", "place", 1),
      entry("Enter", "accuse", 1),
      entry("?", "help", 0),
      entry("q", "quit", 4),
      entry("f", "filter", 9),
    ]
    :studying => [
      entry(", <", "older", 1),
      entry(". >", "newer", 1),
      entry("r", "ring off", 1),
      entry("+ -", "zoom", 4),
      entry("p", "pin", 2),
      entry("b", "boat", 3),
      entry("x", "place", 1),
      entry("Enter", "accuse", 3),
      entry("?", "help", 0),
      entry("q", "quit", 5),
      entry("f", "filter", 6),
    ]
    :confirming => [entry("y", "accuse", 0), entry("n", "keep looking", 0)]
    :closed(_) => {
      var entries: List<Entry> = [
        entry("Space", if game.is_playing { "pause" } else { "play" }, 1),
        entry(", .", "step", 3),
        entry("t", "bare water", 4),
        entry("n", "next case", 0),
        entry("q", "quit", 2),
        entry("f", "filter", 5),
      ]
      if not game.pins.is_empty() { entries.insert(2, entry("e", "check pins", 0)) }
      entries
    }
  }
}

// In columns: between two entries, and at each end of the row.
const gap = 2
const margin = 1

fn Entry.width(self) -> Int { @key.char_count() + 1 + @action.char_count() }

// The positions of the entries that there's room to show whole.
fn fitting(entries: [Entry], columns: Size) -> List<Int> {
  var shown = List<Int>(), room = columns - 2 * margin
  for at in List.filled_by(entries.size, at => at).sorted_by(at => entries[at].rank) {
    if entries[at].width() > room { continue }

    shown.push(at)
    room -= entries[at].width() + gap
  }

  shown.sorted()
}

pub fn show(game: Game, columns: Size) {
  entries = entries_for(game)
  ui.row(height: :fixed(1), gap: gap, padding: (margin, 0), () => {
    for at in fitting(entries, columns) {
      ui.row(gap: 1, () => {
        ui.label(entries[at].key, style: briefing.key_style)
        ui.label(entries[at].action)
      })
    }
  })
}
