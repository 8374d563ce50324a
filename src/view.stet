// What the screen shows, and what each key does.
import colors { ColorSupport }
import extra/term_ui as ui
import extra/tui { Frame, Key, Style }
import ./briefing
import ./camera { Camera }
import ./game { Game }
import ./key_row
import ./mystery { is_answer_unseen }
import ./overlay
import ./picture { Picture }
import ./status

// How many rows of the screen aren't the picture.
const text_rows = 4

// The replay shows a tick this often, which is five times as fast as life.
const replay_frame = 100ms

// How many cells the cursor moves with Shift.
const stride = 5

// Each direction's arrow, its letter, that letter with Shift, and its step in columns and rows.
const moves: [(Key, Char, Char, Int, Int); 4] = [
  (:left, 'h', 'H', -1, 0),
  (:down, 'j', 'J', 0, 1),
  (:up, 'k', 'K', 0, -1),
  (:right, 'l', 'L', 1, 0),
]

pub data App { game: Game, is_reading_briefing: Bool = true, briefing_page: Size = 0 }

// This runs again after every key or timer, so it changes the game only inside a handler.
pub fn show(edit app: App, palette: ColorSupport) {
  // Until the verdict, neither the screen nor what a key does can depend on the answer.
  claim if old app.game.phase is not :closed(_) and app.game.phase is not :closed(_) {
    is_answer_unseen()
  }

  // Any other key counts, even one that does nothing. Listening for them all draws the picture once
  // more for each, so it's only done while there's a pin to settle.
  if app.game.pin_choice is not none {
    ui.intercept_keys(event => {
      if event is not :key(:char('p'), :plain) { app.game.settle_pin() }
      false
    })
  }

  if app.is_reading_briefing {
    briefing.show(edit app.briefing_page)
    if is_typed(' ') or is_typed('?') or ui.is_pressed(:enter) or ui.is_pressed(:escape) {
      app.is_reading_briefing = false
    }
  } else {
    show_game(edit app.game, palette)
    if is_typed('?') { (app.is_reading_briefing, app.briefing_page) = (true, 0) }
  }

  if is_typed('q') { ui.quit() }
}

fn show_game(edit game: Game, palette: ColorSupport) {
  ui.with_size((columns, rows) => {
    camera = Camera(game.cursor, game.zoom, columns, max(rows - text_rows, 0))
    show_top_line(game, camera, columns)
    ui.canvas((edit frame) => draw_lake(edit frame, game, camera, palette))
    is_closed = game.phase is :closed(_)
    ui.label(" {if is_closed { status.narration(game) } else { status.reading(game, camera) }}")
    show_message(game, columns)
    key_row.show(game, columns)
    match game.phase {
      :studying => study(edit game, camera)
      :confirming => ask(edit game)
      :closed(_) => review(edit game, camera)
    }
  })
}

// The title gets the room that's left by the scale, the space before it and a margin at each end.
fn show_top_line(game: Game, camera: Camera, columns: Size) {
  scale = status.scale(game, camera)
  room = max(columns - scale.char_count() - 3, 0)
  ui.row(gap: 1, padding: (1, 0), () => {
    ui.label(status.title(game, room), style: Style { bold: true }, width: :fixed(room))
    ui.label(scale)
  })
}

fn show_message(game: Game, columns: Size) {
  if game.refusal is some(refusal) { return say(refusal.message, :yellow) }

  match game.phase {
    :confirming => say(status.question(game), :yellow)
    :closed(_) if game.is_reviewing_pins => say(status.pin_review(game), :yellow)
    :closed(verdict) =>
      say(status.outcome(game, verdict), if verdict is :solved { :green } else { :red })
    :studying if game.ring is some(ring) => say(status.ring_reading(ring, columns - 1), :green)
    :studying => say(status.progress(game), :usual)
  }
}

fn say(message: Str, color: tui.Color) {
  ui.label(" {message}", style: Style { color, bold: true })
}

fn study(edit game: Game, camera: Camera) {
  claim is_answer_unseen()

  look_around(edit game, camera)
  use_ring(edit game, camera)
  take_notes(edit game, camera)
  if is_typed('b') { game.name_suspect(camera) }
  if is_typed('x') { game.mark_place(camera) }
  if ui.is_pressed(:enter) { game.accuse() }
}

fn ask(edit game: Game) {
  if is_typed('y') { game.confirm() }
  if is_typed('n') or ui.is_pressed(:escape) { game.withdraw() }
}

fn review(edit game: Game, camera: Camera) {
  look_around(edit game, camera)
  if is_typed(' ') { game.play_or_pause() }
  if game.is_playing and ui.every("replay", replay_frame) { game.advance() }
  for (key, seconds) in winds {
    if is_typed(key) { game.rewind(seconds) }
  }

  if is_typed('e') { game.review_pins() }
  if is_typed('n') { game = game.next() }
}

fn is_typed(letter: Char) -> Bool { ui.is_pressed(:char(letter)) }

fn look_around(edit game: Game, camera: Camera) {
  for (arrow, letter, capital, across, down) in moves {
    if ui.is_pressed(arrow) or is_typed(letter) {
      game.look_at(camera.step(game.cursor, across, down))
    }

    if ui.is_pressed(arrow, mods: :shift) or is_typed(capital) {
      game.look_at(camera.step(game.cursor, across * stride, down * stride))
    }
  }

  if is_typed('+') or is_typed('=') { game.zoom_in() }
  if is_typed('-') { game.zoom_out() }
  if is_typed('g') { game.go_home() }
  if is_typed('t') { game.toggle_bare() }
  if is_typed('f') { game.toggle_filter() }
}

// The keys that turn time back, and by how many seconds.
const winds: [(Char, i8); 4] = [(',', 1), ('.', -1), ('<', 5), ('>', -5)]

fn use_ring(edit game: Game, camera: Camera) {
  if is_typed('r') { game.toggle_ring(camera) }
  for (key, seconds) in winds {
    if is_typed(key) { game.wind_back(seconds) }
  }
}

fn take_notes(edit game: Game, camera: Camera) {
  if is_typed('p') { game.pin(camera) }
  if is_typed('e') { game.go_to_last_pin() }
  if is_typed('u') { game.remove_last_pin() }
  if is_typed('o') { game.toggle_ruled_out(camera) }
}

fn draw_lake(edit frame: Frame, game: Game, camera: Camera, palette: ColorSupport) {
  claim if game.phase is not :closed(_) { is_answer_unseen() }

  var picture = Picture(game.mystery.lake, game.now, camera, game.is_filtered)
  overlay.draw(edit picture, game)
  picture.paint(edit frame, palette)
}
