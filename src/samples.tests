import ./family { Family }
import ./parts
import ./play { Play }
import ./words

const macbeth_bytes: [u8] = embed "../samples/macbeth.txt"

pub fn macbeth_script() -> Text { macbeth_bytes.utf8() else panic("the sample is UTF-8") }

pub fn macbeth() -> Play { Play.new(macbeth_script()) }

pub fn term_in(play: Play, word: Str) -> Size? {
  play.terms.find_where(term => term.key == words.key(word))
}

pub fn family_in(play: Play, typed: Str) -> Frozen<Family> {
  Frozen.of(Family.new(play, parts.parse(typed) catch _ { panic("{typed} is refused") }))
}

// Its labels say how each line is spoken.
pub const crucible = """
  ACT ONE

  PARRIS: Out of here!

  ABIGAIL: Uncle? The doctor is here.

  SUSANNA, craning around Parris to get a look at Betty: He bid me come and tell you.

  PARRIS: Then he must search on.

  MRS. PUTNAM, full of breath, shiny-eyed: It is a marvel.

  PROCTOR, with a cry of his whole soul: Because it is my name!
  """

// Its directions between speeches are unmarked.
pub const pygmalion = """
  ACT II

  HIGGINS [rising] What is the matter?

  MRS. PEARCE. A young woman wants to see you, sir.

  The flower girl enters in state. She has a hat with three ostrich
  feathers, orange, sky-blue, and red. She has a nearly clean apron, and
  the shoddy coat has been tidied a little.

  Pickering returns to the hearthrug.

  HIGGINS. Be off with you.

  I don't want you.

  LIZA. Then I shall go.
  """

const scraps = (
  "\n|\n\n|\r| |.|,|:|[|]|(|)|_|é|’|ANN|Bob|ACT I|SCENE 2|PROLOGUE|CAST|THE|Exit|Enter |"
    + "\nANN: |\n\nBOB. |\nANN, to\n|\nMRS. |\nEPILOGUE\n|\nTHE END\n|go|!|“|2|\t|\u{300}|\u{feff}"
).split('|').map(scrap => "{scrap}")

// Scraps of labels, headings, directions and speech, in any order.
pub fn jumble(choices: [u8]) -> Text {
  choices.map(choice => scraps[choice % scraps.size]).join("")
}

// It has line numbers in its margin.
pub const numbered = """
  ACT I

  LADY MACBETH.
  The raven himself is hoarse
  That croaks the fatal entrance of Duncan     40
  Under my battlements.
  Make thick my blood.                         45

  MACBETH.
  The year is 1606
  """
