// Types into the built program, PROGRAM, on a terminal of its own, and checks what it draws.
//
// The script is as long as all of Shakespeare.
import exec
import io
import net
import settings
import tasks
import extra/tui

// Plays the program's output on `screen`, which is a terminal emulator, until that shows `text`.
fn wait_for(terminal: net.Conn, edit screen: tui.Pane, text: Str) {
  while not screen.frame(0).text().contains(text) {
    output = tasks.limit_waits(60s, () => terminal.next()) catch _ { none }
    _ = screen.push(output else panic("it didn't show {text}, but {screen.frame(0).text()}"))
  }
}

fn main() {
  program = settings.program("PROGRAM") else panic("PROGRAM isn't set")
  options = exec.Start {
    input: :terminal,
    output: :terminal,
    rows: 24,
    columns: 80,
    settings: [exec.EnvVar { name: "XDG_DATA_HOME", value: "data" }],
    input_permit: exec.any_input(),
  }

  filler = "ANN: When shall we three meet again, in thunder or in the rain?\n".repeat(80_000)
  io.save("play.txt", "ACT I\nSCENE I\n{filler}SCENE II\nBOB: [In the rain.] Fair  is\r\nfoul.\n")
  :started(child) = exec.start("{program} play.txt", options) else panic("it didn't start")
  terminal = Exec.stream(child, :input) else panic("it has no terminal")
  var screen = tui.Pane.new(80, 24, 0)
  steps = [
    ("", "Find a word"),
    ("rain\r", "80,000 uses"),
    ("\t\r", "near"),
    ("/foul\r", "Act 1, Scene 2, BOB"),
    ("\rbp", "Printed to play-quotations.txt"),
  ]
  for (keys, expected) in steps {
    terminal.add(keys.bytes)
    wait_for(terminal, edit screen, expected)
  }

  terminal.add("q".bytes)

  // Read to the end, since it can't end while the terminal's buffer is full.
  while tasks.limit_waits(60s, () => terminal.next()) is not none {}
  if not exec.wait_for_end(child) is :exited(0) { panic("it didn't end cleanly") }

  sheet = io.read_text("play-quotations.txt")
  if sheet != "Fair  is\r\nfoul.\n    -- Act 1, Scene 2, BOB\n\n" { panic("it printed {sheet}") }
}
