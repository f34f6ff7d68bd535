table letter(kind: Kind) -> Str {
  :blank      => " "
  :heading(_) => "H"
  :label(_)   => "L"
  :direction  => "D"
  :apparatus  => "A"
  :text       => "t"
}

// Each line of `marked` is the letter of its kind, a bar and a line of a script.
fn check(marked: Str) {
  script = marked.lines().map(line => line[2..]).join(each("\n", "\r\n", "\r"))
  found = classify(script).map(line => "{letter(line.kind)}|{line.span.text_in(script)}")
  expect found.join("\n") == marked
}

test "Project Gutenberg's Shakespeare" {
  check("""
    A|Title: Hamlet
    A|*** START OF THE PROJECT GUTENBERG EBOOK HAMLET ***
    A|ACT I
    A|Scene I. Elsinore.
    A|Dramatis Personæ
    A|HAMLET.
    H|ACT I
     |
    L|BARNARDO.
    t|Horatio.
     |
    D| Enter Claudius King of Denmark, Gertrude the Queen, Hamlet,
    D|Lords and Attendants.
     |
    L|PROLOGUE.
    t|For us, and for our tragedy.
     |
    D| The cock crows.
     |
    t|The time is out of joint.
    A|*** END OF THE PROJECT GUTENBERG EBOOK HAMLET ***
    A|LICENSE.
    """)
}

test "a script with no blank lines and no brackets" {
  check("""
    t|MACBETH
    t|by William Shakespeare
    H|SCENE I. A desert place.
    D|Thunder and lightning. Enter three Witches
    L|First Witch
    t|Where the place?
    L|MACBETH
    t|Speak.
    D|Knocking within
    t|Whence is that knocking?
    D|Exeunt
    """)
}

test "abbreviated names that only their indent sets off" {
  check("""
    L|  Hor. Hail to your lordship!
    L|  Ham. I am glad to see you well.
    t|    Horatio. Or I do forget myself.
    L|  Hor. The same, my lord.
    """)
}

test "wrapped prose" {
  check("""
    L|Algernon. I have invented an invalid called
    t|Bunbury. He is invaluable. [Turns to
    t|Lane. Sits.]
     |
    L|Lane. Yes, sir.
    """)
}

test "a cast list in a script with no headings" {
  check("""
    A|CHARACTERS:
    A|ANN: a baker
     |
    L|ANN: Hello.
    A|THE END
    """)
}

test "nothing is guessed where every direction is enclosed" {
  check("""
    L|ANN: Wait.
    t|[She listens.]
     |
    t|The thunder has stopped.
    """)
}

test "a speech may come a blank line after its label" {
  check("""
    L|ANN.
     |
    t|The thunder has stopped.
    """)
}

test "a byte-order mark isn't part of the first line" {
  expect classify("\u{feff}ACT I")[0].kind is :heading(_)
}
