import ./readings { play_of, quoted, summary }

const openings = """
  Yes. Go.|He.|I.|O.|NO.|NO I will not.|I AM Ann.|GET OUT!|MURDER. Most foul.|Horatio
  Well: go.|Horatio, truly: go.|O, Horatio.|'Tis late.|'tis late.|“Stand,” I say.|“stand,” I say.
  _Never_ again.|...and then?|— and then?|12 men came.|1601.|He enters.|Yes (softly) go.|(low) Go.
  """.replace("\n", "|")
  .split('|')
  .map(opening => "{opening}")

test "one space after a label reads as two do, however the speech begins" {
  (name, between) = (each("BOB", "LADY GREY", "GUARD 2", "K. HENRY"), each("\n", "\n\n"))
  for opening in openings {
    speeches: List<Text> = [
      "ACT I",
      "ANN~Who is it?",
      "{name}~It is I.",
      "LADY~Come in.",
      "{name}~{opening}",
      "ANN~Go on.",
    ]
    script = speeches.join(between)
    expect summary(script.replace("~", " ")) == summary(script.replace("~", "  "))
  }
}

test "with one space after labels, a name before a verb begins a direction" {
  name = each("ANN", "LADY GREY", "GUARD 2", "ANN & LADY GREY", "THE OLD MAN")
  verb = each("exits.", "exits with a torch.", "_takes a torch._")
  script = "ANN Who is it?\n\nLADY GREY It is I.\n\nGUARD 2 Halt there!\n\n{name} {verb}"
  expect summary(script) == [" ANN: who is it", " LADY GREY: it is i", " GUARD 2: halt there"]
}

test "one space may follow a label that's usually on a line of its own" {
  expect summary(
    "ANN\nWho?\n\nBOB\nIt is I.\n\nANN 'Tis late.\n\nBOB Yes. Go.\n\nANN\nNo!\nNOT Eve."
  )[2..] == [" ANN: tis late", " BOB: yes go", " ANN: no not eve"]
}

test "a name that's partly in capitals stays whole where labels don't have one space" {
  (name, mark) = (each("TV Announcer", "PC Jones", "3rd Lord"), each(". ", ": ", "\n"))
  script = "{name}{mark}Go on.\n\nAnn{mark}Who is it?\n\n{name}{mark}It is I."
  expect summary(script) == [" {name}: go on", " Ann: who is it", " {name}: it is i"]
}

test "narration doesn't decide that one space follows the labels" {
  script = "ANN [rising] Go on.\n\nTHE OLD MAN slowly sits.\n\nBOB [rising] It is I."
  expect summary(script) == [" ANN: go on", " BOB: it is i"]
}

test "a speech of one word and a period may follow a label and one space" {
  play = play_of(
    "ACT I // HAMLET Is he mad? // GRAVEDIGGER Yes. You sent him to England."
      + " // HAMLET Why was he sent? // GRAVEDIGGER Because he was mad."
  )
  expect quoted(play, "england") == ["You sent him to England. -- Act 1, GRAVEDIGGER"]
  expect quoted(play, "gravedigger").is_empty()
  expect (play.words.size, play.speakers.size) == (17, 2)
}

test "a speech that begins with a mark may follow a label and one space" {
  play = play_of(
    "ACT I // FRANCISCO You come most carefully. // BARNARDO 'Tis now struck twelve."
      + " // FRANCISCO Who goes there? // BARNARDO He. // FRANCISCO Give you good night."
      + " // BARNARDO “Stand,” I say. // FRANCISCO I am sick at heart."
      + " // BARNARDO Well, good night. // BARNARDO exits with a torch."
  )
  expect quoted(play, "twelve") == ["'Tis now struck twelve. -- Act 1, BARNARDO"]
  expect quoted(play, "he") == ["He. -- Act 1, BARNARDO"]
  expect quoted(play, "stand") == ["“Stand,” I say. -- Act 1, BARNARDO"]
  expect quoted(play, each("barnardo", "torch")).is_empty()
  expect (play.words.size, play.speakers.size) == (27, 2)
}

test "speech or narration that's like a label before one space is left as it is" {
  (line, speech) = each(
    ("\nBBC News.", "go on bbc news"),
    ("\n\nANN “accidentally” drops the tray.", "go on"),
    ("\n\nANN - alone now - sits down.", "go on"),
  )
  expect summary("ANN Who is it?\n\nANN It is I.\n\nBOB Go on.{line}")[2..] == [" BOB: {speech}"]
}
