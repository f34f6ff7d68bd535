import ./bookmarks { Bookmark }
import ./samples
import ./screens { Screen, app_after, down, escape, frame_after, rows_for, screen_after }

test "typing lists the words that begin that way, with their counts" {
  screen = screen_after("Bloo")
  expect screen.contains("13  blood ")
    and screen.contains("1  bloody")
    and not screen.contains("hand")
  expect screen.contains("spoken by 8 speakers")
}

// The column at which each highlighted hit starts, in the list of lines.
fn hit_columns(frame: Frame) -> List<Size> {
  frame.runs()[..17].filter_map(row => {
    tui.row_width(row[..try row.find_where(run => run.style.color == excerpts.hit_style.color)])
  })
}

test "every use is lined up in one column" {
  frame = frame_after("blood\r")
  expect frame.text().contains(`13 uses of "blood"`)
  columns = hit_columns(frame)
  expect columns.size == 13 and columns.all(column => column == columns[0])
}

// The first two lines of "blood", on a screen this wide, with their spaces squeezed.
fn first_lines(columns: Int) -> List<Text> {
  var screen = Screen.new(samples.macbeth_script(), size: (columns, 24))
  screen.press("blood\r")
    .text()
    .lines()[1..3]
    .map(row => { row.trim_prefix("│").words().list().join(" ") })
}

test "the lines have a column for the speaker from 105 columns up" {
  (wide, narrow) = (first_lines(105), first_lines(104))
  expect wide[0].starts_with("1.5 LADY MACBETH ") and wide[1].starts_with("2.1 MACBETH ")
  expect narrow[0].starts_with("1.5 ") and narrow[1].starts_with("2.1 ")
  expect not narrow.any(row => row.contains("MACBETH"))
}

test "the selected line's sentence and citation are shown" {
  screen = screen_after("blood\r{down}{down}")
  expect screen.contains("Act 2, Scene 2, LADY MACBETH")
    and screen.contains("They must lie there: go")
}

test "a suggestion or a phrase can be looked up" {
  expect screen_after("bloo{down}\r").contains(`1 use of "bloody"`)
  expect screen_after("To  bed!\r").contains(`5 uses of "to bed"`)
}

test "a word that's only in directions isn't found" {
  typed = each("exeunt", "bell rings", "bed blood")
  expect screen_after("{typed}\r").contains("Nobody says \"{typed}\" in this play.")
}

test "a new search can be made or abandoned" {
  expect screen_after("blood\r{down}{down}/quit\r").contains(`1 use of "quit"`)
  expect screen_after("blood\r/quit{escape}").contains(`13 uses of "blood"`)
}

const war = """
  ACT 1
  KING: The long war. The long cold war. Peace will come to us all, but war first.
  PAGE: Cold war!
  """

test "the side lists show their ranks and raw counts" {
  rows = rows_for("war", war)
  expect rows[2].contains("cold 3") and rows[3].contains("peace 2")
  page = rows.find("PAGE 500.0 1/2") else panic("the page is listed")
  expect rows[page + 1] == "KING 187.5 3/16" and rows.has("Whole play: 222.2, 4/18")
}

test "choosing a neighbor narrows the lines, and choosing it again undoes that" {
  expect screen_after("war\r\t{down}\r", war).contains(`2 uses of "war" near "peace"`)
  expect screen_after("war\r\t{down}\r\r", war).contains(`4 uses of "war" ─`)
}

test "choosing a speaker narrows the lines, in place of any other" {
  expect screen_after("war\r\t\t\r", war).contains(`1 use of "war" by PAGE`)
  expect screen_after("war\r\t\t\r{down}\r", war).contains(`3 uses of "war" by KING`)
  expect screen_after("war\r\t\t{down}\r\r", war).contains(`4 uses of "war" ─`)
}

test "both narrow together, until Esc" {
  keys = "war\r\t\r\t{down}\r"
  expect screen_after(keys, war).contains(`2 uses of "war" near "cold" by KING`)
  expect screen_after("{keys}{escape}", war).contains(`4 uses of "war" ─`)
}

test "little words are listed only on request" {
  expect not screen_after("war\r", war).contains("│the ")
  expect screen_after("war\r\tl", war).contains("│the ")
}

test "a line opens into its scene, with its sentence selected" {
  frame = frame_after("bell\r\r")
  expect frame.text().contains("Act 2, Scene 1, MACBETH")
    and frame.text().contains("[_A bell rings._]")
  expect ui.highlighted_text(frame).trim() == "The bell invites me."
}

test "the citation follows the selected sentence, and Esc returns to the same line" {
  keys = "blood\r{down}{down}"
  expect screen_after("{keys}\r{down}").contains("Act 2, Scene 2, MACBETH")
  expect screen_after("{keys}\r{down}{escape}") == screen_after(keys)
}

test "b bookmarks a line's sentence, and b again removes it" {
  expect screen_after("bell\rb").contains("* 2.1")
  expect screen_after("bell\rbv").contains("The bell invites me.")
  expect screen_after(each("bell\rbbv", "bell\rbvd")).contains("0 bookmarks")
}

test "any sentence of a scene can be bookmarked, and a bookmark opens into its scene" {
  keys = "war\r\r{down}b"
  expect screen_after(keys, war).contains("* KING")
  expect ui.highlighted_text(frame_after("{keys}{escape}v\r", war)).trim() == "The long cold war."
}

test "a bookmark that the script no longer has is flagged" {
  stale = Bookmark { citation: "Act 1, KING", text: "Gone.", repeat: 0 }
  var screen = Screen.new(war, [stale])
  expect screen.press("war\rv\r").text().contains("The script no longer has this")
}

test "no keys, clicks or screen size leave a selection off its list" (
  choices: List<u8>,
  columns: u8,
  rows: u8,
) {
  set_time_limit(120s)
  var screen = Screen.new(war, size: (Int(columns / 2), Int(rows / 8)))
  _ = screen.press(each("\r", "w* + cold war + long\r"))
  for choice in choices {
    events = screen.session.active_events()
    if events.is_empty() { break }
    screen.session.send_event(events[choice % events.size])
    _ = screen.render()
    expect screen.app.results is some(found) and screen.app.line_row < found.hits.size
  }
}

test "each screen's keys fit on one line" {
  keys = each("", "\t", "\t\r", "\t\r\t", "\t\r\t\t", "\r", "v", "f")
  rows = screen_after("blood\r{keys}").lines()
  expect rows[22].starts_with("╰") and rows[23].contains("q quit")
}

test "the selected line is highlighted" {
  expect ui.highlighted_text(frame_after("blood\r{down}")).contains("gouts of blood")
}

test "narration shows in its scene as a direction" {
  runs = frame_after("matter\r\r", samples.pygmalion).runs().flat_map(row => row)
  line = each(samples.pygmalion.lines()[6..9] + ["Pickering returns to the hearthrug."])
  expect runs.any(run => run.text == line and run.style == excerpts.unspoken_style)
}

test "b in a scene bookmarks the highlighted sentence, however it was reached" {
  (moves, sentence) = each(
    ("{down}{down}\x1b[A", "The long cold war."),
    ("\x1b[6~", "Cold war!"),
    ("\x1b[6~\x1b[5~", "The long war."),
  )
  expect ui.highlighted_text(frame_after("war\r\r{moves}", war)).trim() == sentence
  screen = screen_after("war\r\r{moves}b{escape}v", war)
  expect screen.contains("1 bookmark") and screen.contains(sentence)
}

const wheel_up = "\x1b[<64;10;5M"
const wheel_down = "\x1b[<65;10;5M"

test "the mouse wheel steps through a scene's sentences, and stops at its end" {
  var screen = Screen.new(
    "ACT I\n\nANN: One fish. Two birds.\n\nBOB: Three cats.\n\nACT II\n\nANN: Four dogs."
  )
  expect screen.press("fish\r\r{wheel_down.repeat(3)}").text().starts_with("╭ Act 1, BOB ─")
  _ = screen.press("b{wheel_up}bp")
  expect screen.app.request == :print
  expect screen.app.quotation_sheet()
    == "Two birds.\n    -- Act 1, ANN\n\nThree cats.\n    -- Act 1, BOB\n\n"
}

test "b bookmarks the selected line once the lines are narrowed" {
  screen = screen_after("war\r\t\r\t\t{down}{down}bv", war)
  expect screen.contains("1 bookmark")
    and screen.contains("Act 1, PAGE")
    and screen.contains("Cold war!")
}

test "with no bookmarks, v says how to make one, and d and Enter do nothing" {
  screen = screen_after("blood\rv")
  expect screen.starts_with("╭ 0 bookmarks ─")
    and screen.contains("Press b on a line, or in a scene, to bookmark its sentence.")
  expect screen_after("blood\rvd\r") == screen and app_after("blood\rvd\r").request is none
  expect title_after("blood\rvd\r{escape}") == `13 uses of "blood"`
}

test "d deletes just the selected bookmark" {
  screen = screen_after("war\rb{down}bv{down}d", war)
  expect screen.contains("The long war.") and not screen.contains("The long cold war.")
}

test "a direction before a label stays on its line in the scene, and is dimmed" {
  frame = frame_after("bridge\r\r", "CARL: Yes.\n[Enter Carl.] CARL: The bridge is down.")
  expect frame.text().contains("[Enter Carl.] CARL: The bridge is down.")
  runs = frame.runs()[2].map(run => (run.text.trim(), run.style))
  expect runs.has(("[Enter Carl.]", excerpts.unspoken_style))
    and runs.has(("CARL:", excerpts.label_style))
}

test "a line number is dimmed in its scene" {
  runs = frame_after("year\r\r", samples.numbered).runs().flat_map(row => row)
  number = each("40", "45")
  expect runs.any(run => run.text == number and run.style == excerpts.unspoken_style)
}

// The speakers' names and raw counts on a screen, in order, and then the whole play's counts.
fn counts_after(keys: Str) -> List<Text> {
  screen_after(keys).lines().filter_map(row => {
    cells = (try row.split_text("││").get(1)).trim_suffix("│").words().list()
    _ = try (try cells.last()).cut('/').1?.to_int()
    "{cells[..cells.size - 2].join(" ")} {cells[cells.size - 1]}"
  })
}

// The text that's highlighted as a use, on each row that has any.
fn highlighted_uses(rows: [List<tui.Run>]) -> List<Text> {
  rows
    .map(
      row => row
        .filter(run => run.style.color == excerpts.hit_style.color)
        .map(run => run.text)
        .join("")
    )
    .filter(text => not text.is_empty())
}

test "a star looks up a whole family, in the play's order" {
  frame = frame_after("blood*\r")
  expect frame.text().contains(`14 uses of "blood*"`)
  expect highlighted_uses(frame.runs()[1..4]) == ["blood", "blood", "bloody"]
  expect frame.text().lines()[3].contains(" 2.1 ")
  expect counts_after("blood*\r") == ["MACBETH 10/323", "LADY MACBETH 4/283", "Whole play: 14/712"]
}

test "parts that find the same words add nothing" {
  expect screen_after("BLOOD + blood*+blood\r").lines()[1..]
    == screen_after("blood*\r").lines()[1..]
}

test "each use of a family is centered, and highlighted whole, also in its scene" {
  script = "ANN: Take my hand.\nBOB: What hand?"
  frame = frame_after("hand + my hand\r", script)
  expect frame.text().contains(`2 uses of "hand + my hand"`)
  expect highlighted_uses(frame.runs()[1..17]) == ["my hand", "hand"]
  expect hit_columns(frame)
    == ["my hand", "hand"].map(alone => hit_columns(frame_after("{alone}\r", script))[0])
  expect highlighted_uses(frame_after("hand + my hand\r\r", script).runs()[..23])
    == ["my hand", "hand"]
}

test "uses that overlap are all highlighted in their scene" {
  frame = frame_after("a b + b c + b\r\r", "ANN: x a b c y")
  expect highlighted_uses(frame.runs()[..23]) == ["a b c"]
}

test "the parts that nobody says are named, and the rest are shown" {
  screen = screen_after("dagger* + knife + blade +\r")
  expect screen.contains(`5 uses of "dagger* + knife + blade"`)
    and screen.contains(`Nobody says "knife" in this play.`)
  expect app_after("Knife + blade + gor* + Knife\r").notice
    == `Nobody says "Knife" or "gor*" in this play.`
  expect app_after("to bed + bed\r").notice.is_empty()
}

test "a family's line is bookmarked as any other is" {
  expect app_after("dagger* + knife + blade +\rb").quotation_sheet()
    == "Is this a dagger which I see before me,\nThe handle toward my hand?\n    -- Act 2, Scene 1, MACBETH\n\n"
}

test "a family that's refused, or that nobody says, stays in the box" {
  (typed, message) = each(
    ("murk + gore", `Nobody says "murk + gore" in this play.`),
    ("murk +", `Nobody says "murk +" in this play.`),
    ("*ness", "A star goes straight after a word"),
    ("bl*d", "A star goes straight after a word"),
    ("blood *", "A star goes straight after a word"),
    ("+", "A family needs at least one word"),
  )
  rows = screen_after("{each("", "blood\r/")}{typed}\r").lines()
  expect rows[0].contains("Find a word") and rows[1].contains(typed) and rows[23].contains(message)
}

test "a comma doesn't separate a family's parts" {
  expect screen_after("Out, damned spot\r").contains(`1 use of "out damned spot"`)
}

// The rows of the list under the search box.
fn suggested(keys: Str) -> List<Text> {
  screen_after(keys)
    .lines()[3..21]
    .map(row => row.replace("│", "").words().list().join(" "))
    .filter(row => not row.is_empty())
}

test "while a family is typed, its forms are listed with their counts" {
  expect suggested("hand*") == ["8 hand", "4 hands", "1 handle"]
  expect suggested("hand+") == ["8 hand"]
  expect suggested("hand + my hand") == ["5 hand", "3 my hand"]
  expect suggested(each("hand**", "+", "murk + gore")).is_empty()
  expect suggested("murk+\x7f") == ["1 murky"]
}

test "Enter looks up the whole family, whichever form is highlighted" {
  expect screen_after("hand*{down}\r").contains(`13 uses of "hand*"`)
}

// The rows of the list of forms, as in "hand 8, handle left out 1".
fn forms_after(keys: Str) -> Text {
  rows = screen_after("{keys}f").lines()
  top = rows.find_where(row => row.contains("╭ Forms ")) else panic("the forms are shown")
  rows[top + 2..top + 12]
    .map(row => row.char_list()[13..67].map(char => "{char}").join("").words().list().join(" "))
    .filter(row => not row.is_empty())
    .join(", ")
}

fn title_after(keys: Str) -> Text { screen_after(keys).cut_text(" ─").0.trim_prefix("╭ ") }

test "f shows the forms from the lines or either list, and Esc goes back there" {
  keys = "hand\r{each("", "\t", "\t\t", "\t\r", "\t\r\t", "\t\r\t\t")}{down}"
  expect screen_after(keys).lines()[23].contains("f forms")
  expect forms_after(keys).starts_with("hand ")
  expect frame_after("{keys}f{escape}").runs() == frame_after(keys).runs()
}

const without_handle = "hand*\rf{down}{down}\r{escape}"

test "a form that's left out counts in neither the lines nor the speakers" {
  expect forms_after("hand*\r") == "hand 8, hands 4, handle 1"
  expect counts_after("hand*\r") == [
    "GENTLEWOMAN 1/25", "DOCTOR 1/26", "MACBETH 6/323", "LADY MACBETH 5/283", "Whole play: 13/712",
  ]
  expect title_after(without_handle) == `12 uses of "hand*", 1 form left out`
  expect counts_after(without_handle) == [
    "GENTLEWOMAN 1/25", "DOCTOR 1/26", "LADY MACBETH 5/283", "MACBETH 5/323", "Whole play: 12/712",
  ]
}

test "a form that's left out can still be a neighbor, and isn't highlighted in its scene" {
  app = app_after(without_handle)
  found = app.results else panic("it was looked up")
  expect found.neighbors
      .filter(row => app.play.terms[row.term].key == "handle")
      .map(row => row.hit_count)
    == [1]
  expect highlighted_uses(frame_after("{without_handle}{down}\r").runs()[..23]) == ["hand"]
}

test "forms are counted for the chosen speaker, and Esc keeps them left out" {
  keys = "{without_handle}\t\t{down}{down}{down}\r"
  expect screen_after(keys).contains(`5 uses of "hand*" by MACBETH`)
  expect forms_after(keys) == "hand 4, hands 1, handle left out 1"
  expect title_after("{keys}\t{escape}") == `12 uses of "hand*", 1 form left out`
  expect title_after("{keys}\t{escape}f{down}{down}\r") == `13 uses of "hand*"`
}

test "the chosen neighbor stays, and the last form with a line can't be left out" {
  keys = "hand*\r\t\r"
  expect title_after(keys) == `3 uses of "hand*" near "come"`
  expect forms_after(keys) == "hand 2, hands 0, handle 1"
  refused = "{keys}f\r{down}{down}\r"
  expect screen_after(refused).contains(`Can't leave out "handle": no line would remain.`)
  expect screen_after("{refused}{escape}") == screen_after("{keys}f\r{escape}")
  expect screen_after(refused).contains(`1 use of "hand*" near "come"`)
  expect forms_after("{refused}{escape}") == "hand left out 2, hands 0, handle 1"
  expect forms_after("{keys}f{down}\r{escape}") == "hand 2, hands left out 0, handle 1"
}

test "shorter matches inside a form that's left out don't return" {
  keys = "hand + hands + my hand*\r"
  expect screen_after(keys).contains("12 uses")
  pruned = "{keys}f{down}\r{down}{down}\r{escape}"
  expect forms_after(pruned) == "hand 5, my hand left out 3, hands 3, my hands left out 1"
  expect screen_after(pruned).contains("8 uses")
  expect counts_after(pruned)[2..4] == ["LADY MACBETH 4/283", "MACBETH 2/323"]
}

test "a family's only form can't be left out" {
  screen = screen_after("to bed + bed\rf\r")
  expect screen.contains("5 uses") and screen.contains(`Can't leave out "to bed"`)
}

test "a new search starts afresh" {
  expect screen_after("{without_handle}/hand*\r") == screen_after("hand*\r")
  expect forms_after("{without_handle}/bell\r") == "bell 1"
}

test "the title shows that forms are left out, however long the search is" {
  keys = "hand* + {"x".repeat(each(1..40))}\rf\r{escape}"
  expect screen_after(keys).lines()[..2].any(row => row.contains(" 1 form left out"))
}
