import ./editions { Book, Edition, Printing, Reading, Turn, plain_turn, readings_of }
import ./play { Play }
import ./samples
import ./screens { app_after, finds_nothing, screen_after, speakers_of }

test "a line number in the margin isn't spoken" {
  expect finds_nothing(each("40", "45"), samples.numbered)
  expect screen_after("duncan under\r", samples.numbered).contains(`1 use of "duncan under"`)
  expect speakers_of("1606", samples.numbered) == ["MACBETH 250.0 1/4"]
  expect speakers_of("Raven", samples.numbered) == ["LADY MACBETH 52.6 1/19"]
}

test "a quotation keeps a line number that it runs past, and stops before one at its end" {
  (word, quotation) =
    each(("raven", samples.numbered.lines()[3..6].join("\n")), ("blood", "Make thick my blood."))
  expect app_after("{word}\rb", samples.numbered).quotation_sheet()
    == "{quotation}\n    -- Act 1, LADY MACBETH\n\n"
}

table Margin | written: Text {
  narrow     | "  4045"
  wide       | "{" ".repeat(60)}4045"
  tabbed     | "\t4045"
  padded     | " \t4045 "
  no_break   | "\u{a0}\u{a0}4045"
}

// Numbers every line that has a spoken word.
fn with_numbers(script: Str, margin: Margin) -> Text {
  var numbered = "", done = 0
  for word in Play.new(script).words {
    if word.span.start < done { continue }
    end = word.span.end + script[word.span.end..].cut_in(ascii_set("\r\n")).0.size
    numbered.add(script[done..end] + margin.written)
    done = end
  }

  numbered + script[done..]
}

// A sentence keeps just the numbers that it runs past.
fn expect_same_when_numbered(script: Str, margin: Margin) {
  found = readings_of(with_numbers(script, margin))
  expect found.map(reading => Reading { ..reading, text: reading.text.replace(margin.written, "") })
    == readings_of(script)
  expect not found.any(reading => reading.text.trim_end().ends_with("4045"))
}

test "a play reads the same with its lines numbered" (
  printing: Printing,
  turns: List<Turn>,
  margin: Margin,
) {
  set_time_limit(120s)
  expect_same_when_numbered(Book.new(printing, turns).script, margin)
}

test "a line number doesn't change how the lines around it are judged" {
  speech = each(
    "It was our valiant\nHamlet\n(For so this side of the world esteem'd him) who slew him.",
    "It is (he\nstops) done.",
    "I go. Exit.",
    "I slept through\nAct II. Did you?",
    "I go to\nAnn.\nScene 2.\nBOB. Here.",
    "I go.\nScene 2.\nBOB. Here.",
    "I go.\nBOB. Here.",
  )
  script = "ACT 1\n\nANN. One.\n\nANN. Two.\n\nANN. Now.\n\nANN. {speech}"
  expect_same_when_numbered(script, each(Margin.all))
}

test "a number is spoken unless it ends its line after speech and a gap" {
  (speech, spoken) = each(
    ("It is 40", "it is 40"),
    ("It is  40.", "it is 40"),
    ("It is  40 now", "it is 40 now"),
    ("It is  B40", "it is b40"),
    ("It is\n    40", "it is 40"),
    ("  40", "40"),
    ("[Counting.]  40", "40"),
  )
  book = Book.new(Printing { edition: each(Edition.all) }, [plain_turn, plain_turn, plain_turn])
  (before, after) = book.script.cut_text("Blood will have blood.")
  found = readings_of(before + speech + (after else ""))
  expect found[0].words == spoken and found[1..] == book.readings[1..]
}

test "a heading keeps its number after a gap" {
  heading = each("ACT  3\nSCENE\t4", "Act 3, Scene  4")
  expect readings_of("{heading}\nANN: Go.").map(reading => reading.citation)
    == ["Act 3, Scene 4, ANN"]
}
