import ./game { Game }
import ./screen { gauge_of, press }
import ./view { App }

// Every page, as → brings them up.
fn read_through(edit app: App, size: (Int, Int)) -> List<Text> {
  var pages: List<Text> = [press(edit app, "", size).text()]
  while pages[pages.size - 1].contains("→ more") {
    pages.push(press(edit app, "\x1b[C", size).text())
  }

  pages
}

fn squeezed(text: Str) -> Text { text.words().list().join(" ") }

test "from 60 by 24 up, every sentence and key can be read whole" {
  var app = App { game: Game(7, :calm) }
  for columns in [60, 61, 70, 79, 80, 81, 200] {
    for rows in [24, 25, 30, 60] {
      app.briefing_page = 0
      pages = read_through(edit app, (columns, rows))
      expect pages.all(page => page.contains("Press Space to look at the picture."))
      text = pages.join("\n")
      expect not text.contains("…")
      expect diagram.all(line => text.contains(line.trim()))

      // The diagram may be beside a paragraph.
      var prose = copy text
      for line in diagram { prose = prose.replace(line.trim(), "") }
      keys =
        (looking_keys[..] + answering_keys + note_keys).map(((key, action)) => "{key} {action}")
      for wanted in keys + [story, who, place, notes] {
        expect squeezed(prose).contains(squeezed(wanted))
      }
    }
  }
}

test "the pages stop at both ends, and Space goes to the picture from any of them" {
  var app = App { game: Game(7, :calm) }
  pages = read_through(edit app, (60, 24))
  expect pages.size > 1
  expect press(edit app, "l", (60, 24)).text() == pages[pages.size - 1]
  expect press(edit app, "hhhhh", (60, 24)).text() == pages[0]
  for turned, page in pages {
    expect press(edit app, "j".repeat(turned), (60, 24)).text() == page
    expect press(edit app, " ", (60, 24)).text().contains("At your home")
    expect press(edit app, "?", (60, 24)).text() == pages[0]
  }
}

test "a screen that grows to hold it all shows it all" {
  var app = App { game: Game(7, :calm) }
  whole = press(edit app, "", (100, 60)).text()
  _ = read_through(edit app, (60, 24))
  expect press(edit app, "", (100, 60)).text() == whole and not whole.contains("Page ")
}

test "the briefing lists f" {
  var app = App { game: Game(7, :calm) }
  pages = read_through(edit app, (each(60, 80), 24))
  expect pages.any(page => squeezed(page).contains(" f filter out faint crests"))
}

test "Space, Enter, Escape and ? each close the briefing" {
  var app = App { game: Game(7, :calm) }
  expect gauge_of(press(edit app, each(" ", "\r", "\x1b", "?")))
    == "At your home: crests of 31.2 cm ↖, 4.3 cm ↗, 1.9 cm →"
}

test "Page Down and Page Up turn the briefing's pages" {
  var app = App { game: Game(7, :calm) }
  (down, up) = ("\x1b[6~", "\x1b[5~")
  for (key, page) in [("", 1), (down, 2), (down, 3), (down, 3), (up, 2)] {
    expect press(edit app, key, (60, 24)).text().contains("Page {page} of 3")
  }
}
