// wake
//
// A detective game on one frozen aerial view of a lake.
import cli
import io
import screen_io { ScreenIo }
import terminal
import extra/term_ui as ui
import ./deal { Level }
import ./game { Game }
import ./view { App }

// Find the boat whose wake spilled your soup.
data Options {
  case: u32?,            // a number, which gives the same lake every time
  level: Level = :calm,  // how crowded the lake is
}

Options is cli.Cli { case as "CASE", level as "--level" }

// A case that's chosen at random has a number that's easy to pass on.
const random_cases = 99_999

// How long the program has to finish after a signal such as SIGTERM.
const time_to_stop = 5s

// Takes over the terminal, runs the view until it ends, and then puts the terminal back.
fn run_on_screen(edit app: App) -> ui.Ending {
  (ending, received) = terminal.full_screen(time_to_stop, screen => with ScreenIo = screen.io() {
    palette = ScreenIo.palette()
    ui.run(
      edit app,
      ui.Options { uses_mouse: false, uses_alt: false },
      (edit draft, edit provider) => with ui.View = edit provider {
        view.show(edit draft, palette)
      },
    )
  })

  // If a signal stopped the program, it exits by that signal once main has returned.
  if received is some(signal) { Signals.exit_with_signal(signal) }
  ending
}

fn main() -> u8 {
  options = cli.read<Options>("wake") catch e { return cli.report(e) }
  number = options.case else u32(1 + Random.below(random_cases))
  var app = App { game: Game(number, options.level) }
  ending = run_on_screen(edit app) catch e {
    return io.report(1, "wake: can't use the terminal: {e}")
  }

  match ending {
    :quit => 0
    :interrupted => 130  // as a shell reports Ctrl-C
  }
}
