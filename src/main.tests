// These tests run the real main on a simulated machine.
import extra/tui
import server/scenarios {
  CommandResult, HostProcess, becomes_true, read_file, run_command, start_command, write_file,
}
import ./samples

fn with_machine(scene: fn()) {
  script = samples.macbeth_script()
  scenarios.run(
    main,
    autostart: false,
    settings: ["HOME=/home/ann"],
    files: [("plays/macbeth.txt", script)],
    scene,
  )
}

fn screen(process: HostProcess) -> Text {
  var pane = tui.Pane.new(80, 24, 0)
  _ = pane.push(process.terminal_output().bytes)
  pane.frame(0).text()
}

// Types the keys, and waits for the screen to show the text.
fn press(process: HostProcess, keys: Str, expected: Str) {
  process.type_text(keys)
  expect becomes_true(5s, () => screen(process).contains(expected))
}

fn open_macbeth() -> HostProcess {
  process = start_command("plays/macbeth.txt", has_terminal: true)
  press(process, "", "Find a word")
  process
}

fn refusal(message: Str) -> CommandResult {
  CommandResult { exit_code: 1, stderr: "concordance: {message}\n" }
}

test "quitting is a success, and Ctrl-C isn't" with scenarios {
  (keys, code) = each(("\x1b", 0), ("\x03", 130))
  with_machine(() => {
    process = open_macbeth()
    process.type_text(keys)
    expect process.wait_for_exit(5s) == code
  })
}

test "it says what's wrong with a script" with scenarios {
  with_machine(() => {
    write_file("essay", "There is no dialogue here.")
    write_file("binary", [0xff])
    expect run_command("x") == refusal(`can't read the script: "x": no such file or folder`)
    write_file("escapes", "ANN: \x1b[2JHello.")
    expect run_command("escapes") == refusal("the script isn't plain UTF-8 text")
    expect run_command("binary").stderr.contains("UTF-8")
    expect run_command("essay")
      == refusal("found no speeches: each needs a label, such as HAMLET. or Nora:")
  })
}

test "it says so if there's no terminal" with scenarios {
  with_machine(() => {
    result = run_command("plays/macbeth.txt")
    expect result.exit_code == 1 and result.stderr.contains("can't use the terminal")
  })
}

test "it says so if there's nowhere to keep bookmarks" with scenarios {
  script = samples.macbeth_script()
  scenarios.run(main, autostart: false, files: [("macbeth.txt", script)], () => {
    expect run_command("--print macbeth.txt")
      == refusal("there's nowhere to keep bookmarks: HOME: it isn't set")
  })
}

test "the terminal is put back after SIGTERM" with scenarios {
  with_machine(() => {
    process = open_macbeth()
    process.signal(:term)
    expect process.wait_for_exit(10s) == 143
    expect process.terminal_output().contains("\x1b[?1049l")
  })
}

const bookmarks_file = "/home/ann/.local/share/concordance/macbeth.txt.json"

test "bookmarks from two windows survive their being killed" with scenarios {
  with_machine(() => {
    (first, second) = (open_macbeth(), open_macbeth())
    first.type_text("bell\rb")
    press(second, "murky\rb", "* 5.1")
    press(first, "", "* 2.1")
    first.signal(:kill)
    second.signal(:kill)
    press(open_macbeth(), "blood\rv", "2 bookmarks")
  })
}

test "a damaged file of bookmarks is reported, and left alone" with scenarios {
  with_machine(() => {
    process = open_macbeth()
    write_file(bookmarks_file, "my essay")
    press(process, "bell\rb", "That change wasn't saved")
    result = run_command("plays/macbeth.txt")
    expect result.exit_code == 1 and result.stderr.contains(bookmarks_file)
    expect read_file(bookmarks_file) == "my essay"
  })
}

const bell = "The bell invites me.\n    -- Act 2, Scene 1, MACBETH\n\n"
const murky = "Hell is murky!\n    -- Act 5, Scene 1, LADY MACBETH\n\n"

test "README.md's example goes from a word to a sheet" with scenarios {
  with_machine(() => {
    process = open_macbeth()
    press(process, "hand\r", `8 uses of "hand"`)
    press(process, "\t\r", `2 uses of "hand" near "come"`)
    press(process, "\t\r", `1 use of "hand" near "come" by LADY MACBETH`)
    press(process, "\tbp", "Printed to macbeth-quotations.txt.")
    process.type_text("q")
    expect process.wait_for_exit(5s) == 0
    expect read_file("macbeth-quotations.txt")
      == "Come, come, come, come,\ngive me your hand.\n    -- Act 5, Scene 1, LADY MACBETH\n\n"
  })
}

test "quotations print in the play's order, and never over another file" with scenarios {
  with_machine(() => {
    process = open_macbeth()
    press(process, "murky\rp", "There's nothing to print")
    press(process, "bp", "Printed to macbeth-quotations.txt")
    expect read_file("macbeth-quotations.txt") == murky
    write_file("macbeth-quotations.txt", murky + "My notes.")
    press(process, "/bell\rbp", "Printed to macbeth-quotations-2.txt")
    expect read_file("macbeth-quotations.txt") == murky + "My notes."
    expect read_file("macbeth-quotations-2.txt") == bell + murky
    expect run_command("--print plays/macbeth.txt") == CommandResult { stdout: bell + murky }
  })
}

test "a quotation that no longer matches the script isn't printed, or forgotten" with scenarios {
  with_machine(() => {
    expect run_command("--print plays/macbeth.txt") == refusal("there are no bookmarks to print")
    press(open_macbeth(), "murky\rb/bell\rbv", "2 bookmarks")
    write_file("plays/macbeth.txt", samples.macbeth_script().replace("murky!", "murky."))
    warning = "concordance: Left out 1 bookmark that the script no longer has.\n"
    expect run_command("--print plays/macbeth.txt")
      == CommandResult { stdout: bell, stderr: warning }
    write_file("plays/macbeth.txt", samples.macbeth_script())
    expect run_command("--print plays/macbeth.txt") == CommandResult { stdout: bell + murky }
  })
}

test "a word that's typed while the script loads is looked up" with scenarios {
  with_machine(
    () => press(start_command("plays/macbeth.txt", has_terminal: true), "blood\n", "13 uses")
  )
}

test "a quotation leaves out its label's manner, and cites the name" with scenarios {
  script = samples.crucible.replace("get ", each("get ", "get\n"))
  with_machine(() => {
    write_file("crucible.txt", script)
    press(start_command("crucible.txt", has_terminal: true), "name\rbv", "1 bookmark")
    expect run_command("--print crucible.txt")
      == CommandResult { stdout: "Because it is my name!\n    -- Act 1, PROCTOR\n\n" }
  })
}

test "an old bookmark that's now read differently is kept and flagged" with scenarios {
  (script, citation, text) = each(
    (
      samples.crucible,
      "Act 1, MRS",
      "PROCTOR, with a cry of his whole soul: Because it is my name!",
    ),
    (samples.pygmalion, "Act 2, MRS. PEARCE", "Pickering returns to the hearthrug."),
  )
  saved = `{"bookmarks":[{"citation":"` + citation + `","text":"` + text + `","repeat":0}]}`
  with_machine(() => {
    write_file("plays/macbeth.txt", script)
    write_file(bookmarks_file, saved)
    press(open_macbeth(), "you\rbv", "The script no longer has this")
    expect not run_command("--print plays/macbeth.txt").stdout.contains(text)
    expect read_file(bookmarks_file) is some(kept) and kept.contains(text)
  })
}

const macbeth = "ACT I\n\nMACBETH: It will have blood.\n\nROSS: Good night."
const hamlet = "ACT I\n\nHAMLET: The rest is silence.\n\nHORATIO: Good night."
const blood = "It will have blood.\n    -- Act 1, MACBETH\n\n"
const silence = "The rest is silence.\n    -- Act 1, HAMLET\n\n"
const flag = "The script no longer has this"

// Opens a script, types the keys, waits for the text, and returns the last screen.
fn visit(script: Str, keys: Str, expected: Str) -> Text {
  process = start_command(script, has_terminal: true)
  press(process, "", "Find a word")
  press(process, keys, expected)
  shown = screen(process)
  process.type_text("q")
  expect process.wait_for_exit(5s) == 0
  shown
}

fn with_two_plays(scene: fn()) {
  with_machine(() => {
    write_file("a/script.txt", macbeth)
    write_file("b/script.txt", hamlet)
    _ = visit("a/script.txt", "blood\rbv", "It will have blood.")
    _ = visit("b/script.txt", "silence\rbv", "The rest is silence.")
    scene()
  })
}

fn rename(from: Path, to: Path) {
  scenarios.main_host().run_function(() => io.rename(from, to) catch e { panic("{e}") })
}

test "two plays with one file name keep their own bookmarks" with scenarios {
  with_two_plays(() => {
    for (folder, quotation) in [("a", blood), ("b", silence)] {
      _ = visit("{folder}/script.txt", "night\rv", "1 bookmark")
      expect run_command("--print {folder}/script.txt") == CommandResult { stdout: quotation }
    }

    _ = visit("b/script.txt", "night\rvdd", "0 bookmarks")
    expect run_command("--print a/script.txt") == CommandResult { stdout: blood }
  })
}

test "a bookmark survives a move, and is flagged if its sentence then changes" with scenarios {
  with_two_plays(() => {
    rename("a", "c")
    expect run_command("--print c/script.txt") == CommandResult { stdout: blood }
    write_file("c/script.txt", macbeth.replace("blood", "gold"))
    shown = visit("c/script.txt", "gold\rv", "1 bookmark")
    expect shown.contains(flag) and shown.contains("It will have blood.")
  })
}

type Folder = a | b | c

// Every script has ROSS's "Good night.", and may have these too.
table Saying | spoken: Str {
  blood      | "Blood."
  gold       | "Gold."
}

type Step =
  | write(Folder, Set<Saying>)
  | discard(Folder)
  | move(Folder, Folder)
  | mark(Folder, Saying)
  | delete_all(Folder)

type Steps = List<Step> where it.size <= 12

// What each folder's script.txt says, and in which folder each bookmark was made.
type Shelf { scripts: Map<Folder, Set<Saying>> = Map(), marks: Map<Saying, Folder> = Map() }

fn Shelf.says(self, folder: Folder, saying: Saying) -> Bool {
  @scripts.get(folder) is some(sayings) and sayings.has(saying)
}

fn Shelf.shown_in(self, folder: Folder) -> List<Saying> {
  Saying.all.filter(saying => {
    made_in = @marks.get(saying) else return false
    @says(folder, saying) or made_in == folder or not @scripts.has(made_in)
  })
}

fn Shelf.perform(edit self, step: Step) {
  match step {
    :write(folder, sayings) => {
      speeches = Saying.all.filter(each => sayings.has(each)).map(each => "ANN: {each.spoken}\n")
      write_file("{folder.name}/script.txt", "ACT I\n{speeches.join("")}ROSS: Good night.")
      @scripts[folder] = sayings
    }
    :discard(folder) if @scripts.has(folder) => {
      scenarios.main_host().run_function(() => {
        io.remove_tree("./{folder.name}") catch e { panic("{e}") }
      })

      _ = @scripts.swap_remove(folder)
    }
    :move(from, to) if not @scripts.has(to) => {
      @scripts[to] = @scripts.swap_remove(from) else return
      rename("./{from.name}", "./{to.name}")
    }
    :mark(folder, saying) if @says(folder, saying) => {
      if @marks.swap_remove(saying) is none { @marks[saying] = folder }
      _ = visit("{folder.name}/script.txt", "{saying.name}\rbv", "delete")
    }
    :delete_all(folder) if @scripts.has(folder) => {
      for saying in @shown_in(folder) { _ = @marks.swap_remove(saying) }
      _ = visit("{folder.name}/script.txt", "night\rvddd", "0 bookmarks")
    }
    else => {}
  }
}

fn Shelf.expect_same(self, folder: Folder, path: Str) {
  shown = @shown_in(folder)
  found = shown.filter(saying => @says(folder, saying))
  listed = visit(path, "night\rv", " {shown.size.with_noun("bookmark", "bookmarks")} ")
  expect Saying.all.filter(saying => listed.contains(saying.spoken)) == shown
  expect listed.count(flag) == shown.size - found.size

  printed = run_command("--print {path}")
  expect printed.stdout == found.map(saying => "{saying.spoken}\n    -- Act 1, ANN\n\n").join("")
  expect printed.stderr.contains("Left out") == (found != shown)
}

test "a script has the bookmarks that a plain model gives it, however files come and go" (
  steps: Steps,
  is_absolute: Bool,
) with scenarios {
  set_time_limit(120s)
  start: List<Step> = [
    :write(:a, Set.of(Saying.all)),
    :write(:b, Set.of([Saying.gold])),
    :mark(:a, :blood),
  ]
  with_machine(() => {
    var shelf = Shelf {}
    for step in start + steps { shelf.perform(step) }
    for folder, _ in shelf.scripts {
      shelf.expect_same(
        folder,
        "{if is_absolute { "/here" } else { "." }}/{folder.name}/script.txt",
      )
    }
  })
}

const sheet = "macbeth-quotations.txt"
const second_sheet = "macbeth-quotations-2.txt"
const down = "\x1b[B"

const thick = "Make thick my blood,\nStop up th’ access and passage to remorse,\n"
  + "That no compunctious visitings of nature\nShake my fell purpose, nor keep peace between\n"
  + "Th’ effect and it!\n    -- Act 1, Scene 5, LADY MACBETH\n\n"

const gouts =
  "I see thee still;\nAnd on thy blade and dudgeon, gouts of blood,\nWhich was not so before.\n"
    + "    -- Act 2, Scene 1, MACBETH\n\n"

// Opens Macbeth, bookmarks the first line of "blood", and prints it.
fn print_first_line(name: Str = sheet) -> HostProcess {
  process = open_macbeth()
  press(process, "blood\rbp", "Printed to {name}.")
  expect read_file(name) == thick
  process
}

// Presses p once the last message has gone, so that the same one can be expected again.
fn print_again(process: HostProcess, expected: Str) {
  process.type_text("x")
  expect becomes_true(5s, () => not screen(process).contains("-quotations"))
  press(process, "p", expected)
}

test "printing again updates the sheet, from any screen" with scenarios {
  to_screen = each("", "\r", "v")
  with_machine(() => {
    process = print_first_line()
    press(process, "{down}b{to_screen}p", "Updated {sheet}.")
    expect read_file(sheet) == thick + gouts
    print_again(process, "Updated {sheet}.")
    expect read_file(sheet) == thick + gouts and read_file(second_sheet) is none
  })
}

test "a sheet that's renamed is left alone, and a new one is printed" with scenarios {
  with_machine(() => {
    process = print_first_line()
    rename("./{sheet}", "draft.txt")
    process.type_text("{down}b")
    print_again(process, "Printed to {sheet}.")
    expect read_file(sheet) == thick + gouts and read_file("draft.txt") == thick
    print_again(process, "Updated {sheet}.")
  })
}

test "a sheet that had to be numbered is the one that's updated" with scenarios {
  with_machine(() => {
    write_file("{sheet}/essay.txt", "My essay.")
    press(print_first_line(second_sheet), "{down}bp", "Updated {second_sheet}.")
    expect read_file(second_sheet) == thick + gouts
    expect read_file("macbeth-quotations-3.txt") is none
  })
}

test "a later run updates the sheet, unless there's nothing to print" with scenarios {
  with_machine(() => {
    _ = visit("plays/macbeth.txt", "blood\rbp{down}bp", "Updated {sheet}.")
    process = open_macbeth()
    press(process, "blood\rvdp", "Updated {sheet}.")
    expect read_file(sheet) == gouts
    press(process, "dp", "There's nothing to print")
    expect read_file(sheet) == gouts and read_file(second_sheet) is none
  })
}

test "a later run leaves alone a sheet that the student has written in" with scenarios {
  with_machine(() => {
    _ = visit("plays/macbeth.txt", "blood\rbp", "Printed to {sheet}.")
    write_file(sheet, thick + "My notes.")
    _ = visit("plays/macbeth.txt", "blood\rp", "Printed to {second_sheet}.")
    _ = visit("plays/macbeth.txt", "blood\r{down}bp", "Updated {second_sheet}.")
    expect read_file(sheet) == thick + "My notes." and read_file(second_sheet) == thick + gouts
  })
}

test "the warning about a bookmark that's left out follows either message" with scenarios {
  warning = "Left out 1 bookmark"
  with_machine(() => {
    _ = visit("plays/macbeth.txt", "murky\rb/bell\rbv", "2 bookmarks")
    write_file("plays/macbeth.txt", samples.macbeth_script().replace("murky!", "murky."))
    _ = visit("plays/macbeth.txt", "bell\rp", "Printed to {sheet}. {warning}")
    _ = visit("plays/macbeth.txt", "bell\rp", "Updated {sheet}. {warning}")
    expect read_file(sheet) == bell
  })
}

test "a script keeps its own sheet through an edit or a move, and a copy doesn't" with scenarios {
  with_two_plays(() => {
    _ = visit("a/script.txt", "night\rp", "Printed to script-quotations.txt.")
    write_file("a/script.txt", "{macbeth} Sleep well.")
    _ = visit("/here/a/script.txt", "night\rp", "Updated script-quotations.txt.")
    rename("a", "c")
    _ = visit("b/script.txt", "night\rp", "Printed to script-quotations-2.txt.")
    _ = visit("c/script.txt", "night\rp", "Updated script-quotations.txt.")
    write_file("copy/script.txt", hamlet)
    _ = visit("copy/script.txt", "night\rp", "Printed to script-quotations-3.txt.")
    _ = visit("b/script.txt", "night\rp", "Updated script-quotations-2.txt.")
    expect read_file("script-quotations.txt") == blood
    expect read_file("script-quotations-2.txt") == silence
  })
}

test "a script doesn't take back a name that another has printed to since" with scenarios {
  with_machine(() => {
    write_file("plays/macbeth.md", samples.macbeth_script())
    process = print_first_line()
    scenarios.remove_file(sheet)
    _ = visit("plays/macbeth.md", "blood\rbp", "Printed to {sheet}.")
    press(process, "{down}bp", "Printed to {second_sheet}.")
    expect read_file(sheet) == thick
  })
}

const history_folder = "/home/ann/.local/share/concordance/sheets"

test "a damaged history is begun again" with scenarios {
  with_machine(() => {
    _ = visit("plays/macbeth.txt", "blood\rbp", "Printed to {sheet}.")
    write_file("{history_folder}/history.json", `{"sheets":[{"fol`)
    _ = visit("plays/macbeth.txt", "blood\rp", "Printed to {second_sheet}.")
    _ = visit("plays/macbeth.txt", "blood\rp", "Updated {second_sheet}.")
  })
}

test "if the history can't be saved, it says so, and updates the sheet in that run" with scenarios {
  with_machine(() => {
    write_file(history_folder, "not a folder")
    process = print_first_line()
    press(process, "{down}bp", "Updated {sheet}. After you quit")
    expect read_file(sheet) == thick + gouts
  })
}

fn expect_sheet_and_print_give(quotations: Str) {
  expect read_file(sheet) == quotations and read_file(second_sheet) is none
  expect run_command("--print plays/macbeth.txt").stdout == quotations
}

test "two windows keep one sheet, with each other's changes, as --print gives" with scenarios {
  with_machine(() => {
    (first, second) = (print_first_line(), open_macbeth())
    press(second, "bell\rbp", "Updated {sheet}.")
    print_again(first, "Updated {sheet}.")
    expect_sheet_and_print_give(thick + bell)
    press(second, "vd", "1 bookmark")
    print_again(first, "Updated {sheet}.")
    expect_sheet_and_print_give(bell)
  })
}

test "a script that's edited while it's open prints as --print gives it" with scenarios {
  with_machine(() => {
    process = open_macbeth()
    press(process, "murky\rb/bell\rbp", "Printed to {sheet}.")
    write_file("plays/macbeth.txt", samples.macbeth_script().replace("murky!", "murky."))
    press(process, "p", "Updated {sheet}. Left out 1 bookmark")
    expect_sheet_and_print_give(bell)
  })
}

test "a window still prints once its script or its bookmarks can't be loaded" with scenarios {
  with_machine(() => {
    process = print_first_line()
    match each("moved", "emptied", "damaged") {
      "moved" => rename("plays", "old")
      "emptied" => write_file("plays/macbeth.txt", "")
      else => write_file(bookmarks_file, "my essay")
    }

    press(process, "{down}bp", "Updated {sheet}.")
    expect read_file(sheet) == thick + gouts
  })
}

test "changes that weren't saved count on the sheet, until they're changed again" with scenarios {
  with_machine(() => {
    process = print_first_line()
    saved = read_file(bookmarks_file) else panic("it wasn't saved")
    write_file(bookmarks_file, "my essay")
    press(process, "b{down}b/bell\rbv", "2 bookmarks")
    write_file(bookmarks_file, saved)
    press(process, "dp", "Updated {sheet}.")
    expect read_file(sheet) == bell
  })
}

test "a print that fails says so, and the sheet is updated once there's room" with scenarios {
  with_machine(() => {
    process = print_first_line()
    scenarios.set_disk_fault(:full)
    press(process, "{down}bp", "Nothing was printed")
    expect read_file(sheet) == thick
    scenarios.set_disk_fault(:ok)
    press(process, "p", "Updated {sheet}.")
    expect read_file(sheet) == thick + gouts
  })
}

// Each number is a sheet's, as in its name.
type SheetNumber = Int where 1 <= it <= 3

type SheetStep =
  | print(Folder)
  | mark_and_print(Folder)
  | write_in(SheetNumber)
  | delete(SheetNumber)

type SheetSteps = List<SheetStep> where it.size <= 8

// What's in the working folder, which script may still update each sheet, and which have a
// bookmark.
type Desk {
  texts: Map<Int, Text> = Map(),
  sheets: Map<Folder, Int> = Map(),
  marked: Set<Folder> = Set(),
}

fn sheet_name(number: Int) -> Text {
  if number == 1 { "script-quotations.txt" } else { "script-quotations-{number}.txt" }
}

fn Desk.print(edit self, folder: Folder, keys: Str) {
  script = "{folder.name}/script.txt"
  if not @marked.has(folder) {
    _ = visit(script, keys, "There's nothing to print")
    return
  }

  var free = 1
  while @texts.has(free) { free += 1 }
  verb = if @sheets.has(folder) { "Updated" } else { "Printed to" }
  number = @sheets.get_or_insert(folder, free)
  _ = visit(script, keys, "{verb} {sheet_name(number)}.")
  @texts[number] = run_command("--print {script}").stdout
}

fn Desk.perform(edit self, step: SheetStep) {
  match step {
    :print(folder) => @print(folder, "night\rp")
    :mark_and_print(folder) => {
      // That bookmarks another sentence each time, so that the sheet changes.
      @marked.add(folder)
      printed = run_command("--print {folder.name}/script.txt").stdout.count(" -- ")
      @print(folder, "night\r{down.repeat(printed)}bp")
    }
    :write_in(number) => {
      edit text = @texts.get_or_insert(number, "")
      text.add("My notes.")
      write_file(sheet_name(number), text)
      @sheets.retain((_, other) => other != number)
    }
    :delete(number) => {
      if @texts.swap_remove(number) is not none { scenarios.remove_file(sheet_name(number)) }
      @sheets.retain((_, other) => other != number)
    }
  }
}

test "the working folder has the sheets and the notes that a plain model gives it" (
  steps: SheetSteps,
) with scenarios {
  set_time_limit(120s)
  start: List<SheetStep> = [:mark_and_print(:a)]
  with_machine(() => {
    for folder in Folder.all {
      speeches = "ANN: Good night, {folder.name}.\n".repeat(9)
      write_file("{folder.name}/script.txt", "ACT I\n{speeches}")
    }

    var desk = Desk {}
    for step in start + steps {
      desk.perform(step)
      for number in 1..=12 {
        expect read_file(sheet_name(number)) == desk.texts.get(number)
      }
    }
  })
}
