// Plays a whole case in the built program, PROGRAM, on a terminal of its own.
import exec
import net
import settings
import tasks
import extra/tui

// The keys that solve case 5, and what each group of them brings onto the screen.
const solution: [(Str, Str); 11] = [
  ("", "spilled the soup"),
  (" ", "At your home"),
  ("f", "Case 5 · calm · filtered"),
  ("++r<<<<<,", "If the crest is 26 s old"),
  ("xrg", "Now name the boat"),
  ("p", "Pin 1: "),
  ("HHHHHhhhhjjb", "You say that Butterwick sped at the X"),
  ("\ry", "Solved! It was Butterwick"),
  (">>>>>>>>> ", "This is your picture"),
  ("e", "No pin strayed from Butterwick's wake."),
  ("n", "Case 6 · busy · 1 of 1 solved · filtered"),
]

// Plays the program's output on `screen`, which is a terminal emulator, until that shows `text`.
fn wait_for(terminal: net.Conn, edit screen: tui.Pane, text: Str) {
  while not screen.frame(0).text().contains(text) {
    output = tasks.limit_waits(10s, () => terminal.next()) catch _ { none }
    _ = screen.push(output else panic("it didn't show {text}, but {screen.frame(0).text()}"))
  }
}

fn main() {
  program = settings.program("PROGRAM") else panic("PROGRAM isn't set")
  options = exec.Start {
    input: :terminal,
    output: :terminal,
    rows: 24,
    columns: 80,
    input_permit: exec.any_input(),
  }

  :started(child) = exec.start("{program} 5", options) else panic("it didn't start")
  terminal = Exec.stream(child, :input) else panic("it has no terminal")
  var screen = tui.Pane.new(80, 24, 0)
  for (keys, shown) in solution {
    terminal.add(keys.bytes)
    wait_for(terminal, edit screen, shown)
  }

  terminal.add("q".bytes)

  // Read to the end, since it can't end while the terminal's buffer is full.
  while tasks.limit_waits(10s, () => terminal.next()) is not none {}
  if not exec.wait_for_end(child) is :exited(0) { panic("it didn't end cleanly") }
}
