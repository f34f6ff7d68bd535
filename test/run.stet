// Types into the built program, PROGRAM, on a terminal of its own, and checks what it draws.
import exec
import io
import net
import settings
import tasks
import extra/tui

const data_home = exec.EnvVar { name: "XDG_DATA_HOME", value: "../data" }

// Plays the program's output on `screen`, which is a terminal emulator, until that shows `text`.
fn wait_for(terminal: net.Conn, edit screen: tui.Pane, text: Str) {
  while not screen.frame(0).text().contains(text) {
    output = tasks.limit_waits(60s, () => terminal.next()) catch _ { none }
    _ = screen.push(output else panic("it didn't show {text}, but {screen.frame(0).text()}"))
  }
}

// Opens a script in a folder, and types each step's keys and waits for its text, and then quits.
fn visit(folder: Path, script: Str, steps: [(Str, Str)]) {
  program = settings.program("PROGRAM") else panic("PROGRAM isn't set")
  options = exec.Start {
    input: :terminal,
    output: :terminal,
    folder,
    rows: 24,
    columns: 80,
    settings: [data_home],
    input_permit: exec.any_input(),
  }

  :started(child) =
    exec.start("{program} {exec.any_argument(script)}", options) else panic("it didn't start")
  terminal = Exec.stream(child, :input) else panic("it has no terminal")
  var screen = tui.Pane.new(80, 24, 0)
  wait_for(terminal, edit screen, "Find a word")
  for (keys, expected) in steps {
    terminal.add(keys.bytes)
    wait_for(terminal, edit screen, expected)
  }

  terminal.add("q".bytes)

  // Read to the end, since it can't end while the terminal's buffer is full.
  while tasks.limit_waits(60s, () => terminal.next()) is not none {}
  if not exec.wait_for_end(child) is :exited(0) { panic("it didn't end cleanly") }
}

// The script is as long as all of Shakespeare.
fn quote_from_long_play() {
  filler = "ANN: When shall we three meet again, in thunder or in the rain?\n".repeat(80_000)
  io.make_folders("long")
  io.save(
    "long/play.txt",
    "ACT I\nSCENE I\n{filler}SCENE II\nBOB: [In the rain.] Fair  is\r\nfoul.\n",
  )
  visit("long", "play.txt", [
    ("rain\r", "80,000 uses"),
    ("\t\r", "near"),
    ("/t* + r* + the rain + snow", "80,000  the rain"),
    ("\r", "Nobody says \"snow\""),
    ("f", "Forms"),
    ("\r", "160,000 uses"),
    ("\x1b/foul\r", "Act 1, Scene 2, BOB"),
    ("\rbp", "Printed to play-quotations.txt"),
    ("p", "Updated play-quotations.txt"),
  ])
  sheet = io.read_text("long/play-quotations.txt")
  if sheet != "Fair  is\r\nfoul.\n    -- Act 1, Scene 2, BOB\n\n" { panic("it printed {sheet}") }
}

// Only the built program has a working folder that can change, and limits on what it may look at.
fn keep_two_plays_apart() {
  io.make_folders("a")
  io.make_folders("b")
  io.save("a/script.txt", "MACBETH: It will have blood.")
  io.save("b/script.txt", "HAMLET: The rest is silence.")
  visit("a", "script.txt", [("blood\rbv", "1 bookmark")])
  visit("b", "script.txt", [("silence\rbv", "1 bookmark"), ("dd", "0 bookmarks")])
  io.save("a/script.txt", "MACBETH: It will have gold.")
  visit("b", "../a/script.txt", [("gold\rv", "no longer has")])
  io.rename("a", "c")
  visit("c", "script.txt", [("gold\rv", "no longer has")])
}

const macbeth: [u8] = embed "../samples/macbeth.txt"

// What --print gives when it's run in a folder.
fn print_in(folder: Path, script: Str) -> Text {
  program = Env.get("PROGRAM") else panic("PROGRAM isn't set")
  options = exec.Start { folder, settings: [data_home] }
  exec.output(exec.any_program(program, ["--print", script]), options, timeout: 60s)
}

fn expect_sheet(folder: Str, expected: Str) {
  sheet = io.read_text("./{folder}/macbeth-quotations.txt")
  if sheet != expected { panic("the sheet in {folder} has {sheet}") }
  if io.list_names("./{folder}").size != 1 { panic("{folder} has more than the sheet") }
}

fn keep_a_sheet_in_each_folder() {
  io.make_folders("first")
  io.make_folders("second")
  io.save("macbeth.txt", macbeth)
  visit("first", "../macbeth.txt", [("blood\rbp", "Printed to macbeth-quotations.txt.")])
  one = io.read_text("first/macbeth-quotations.txt")
  visit("second", "../macbeth.txt", [("blood\r\x1b[Bbp", "Printed to macbeth-quotations.txt.")])
  both = print_in("first", "../macbeth.txt")
  if not (both.starts_with(one) and one.count(" -- Act") == 1 and both.count(" -- Act") == 2) {
    panic("it printed {one}, and then {both}")
  }

  expect_sheet("second", both)
  expect_sheet("first", one)
  visit("first", "../macbeth.txt", [("blood\rp", "Updated macbeth-quotations.txt.")])
  expect_sheet("first", both)
}

fn main() {
  quote_from_long_play()
  keep_two_plays_apart()
  keep_a_sheet_in_each_folder()
}
