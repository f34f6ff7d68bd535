// Writes made-up plays as different publishers would, and expects each to read back as it was made.
import unicode
import ./play { Play }
import ./words as spelling

// `before` and `after` go around a name, and `indent` begins each of a speech's later lines.
pub table Edition | before: Str    | after: Str | indent: Str | between: Str | has_capitals: Bool {
  gutenberg       | ""             | ".\n"      | ""          | "\n\n"       | true
  shaw            | ""             | ". "       | ""          | "\n\n"       | true
  wilde           | ""             | ".  "      | ""          | "\n\n"       | false
  ibsen           | "_"            | "_. "      | ""          | "\n\n"       | false
  folger          | ""             | "  "       | ""          | "\n\n"       | true
  pasted          | ""             | " "        | ""          | "\n\n"       | true
  packed          | ""             | " "        | ""          | "\n"         | true
  moby            | ""             | "\t"       | ""          | "\n\n"       | true
  tabbed          | ""             | "\t"       | "\t"        | "\n\n"       | true
  hanging         | "  "           | ". "       | "    "      | "\n"         | true
  web             | ""             | "\n"       | ""          | "\n"         | true
  stage           | "            " | "\n"       | ""          | "\n\n"       | true
  typed           | ""             | ": "       | ""          | "\n"         | true
  miller          | ""             | ": "       | ""          | "\n\n"       | true
  markdown        | "**"           | "**: "     | ""          | "\n\n"       | true
  casual          | ""             | ": "       | ""          | "\n"         | false
  handout         | ""             | ":\n"      | ""          | "\n\n"       | false
  letter          | ""             | ": "       | ""          | "\n\n"       | false
  crowded         | ""             | ". "       | ""          | "\n"         | true
  italic          | "_"            | "._ "      | ""          | "\n\n"       | true
}

pub fn Edition.spell(self, name: Str) -> Text {
  if @has_capitals { unicode.upper(name) } else { name }
}

// Their labels are just a name, a colon and a space.
pub type ColonEdition = Edition where it is :miller | :typed | :letter

pub table Role | title: Str {
  ann          | "Ann"
  lady         | "Lady Grey"
  witch        | "First Witch"
  married      | "Mrs. Linde"
  doctor       | "Dr. Rank"
  duke         | "Duke of York"
  knight       | "Sir Toby Belch"
  girl         | "The Flower Girl"
  servant      | "A Servant"
  accented     | "Zoë"
  french       | "Émile"
  russian      | "Ирина"
  irish        | "O'Brien"
  curled       | "D’Arcy"
  scottish     | "McCann"
  hyphenated   | "Jean-Paul"
  numbered     | "Guard 2"
  counted      | "2 Citizen"
  ordinal      | "3rd Lord"
  king         | "King Henry IV"
  queen        | "Elizabeth I"
  pair         | "Ross and Angus"
  everyone     | "All"
  common_word  | "Will"
  chorus       | "Chorus"
  initial      | "K"
}

// Names that have no mark or number, and aren't like any word of a manner or of narration.
pub type PlainRole = Role where it is :ann | :lady | :witch

// Each is one sentence. Most have something that could pass for a label, a heading or a direction.
pub table Saying | written: Str                                | spoken: Str {
  plain          | "Blood will have blood."                    | "blood will have blood"
  verse          | "Go to Ann,\nAnd say we enter."             | "go to ann and say we enter"
  order          | "Act now!"                                  | "act now"
  paused         | "It is (wiping the blood) done."            | "it is done"
  knocking       | "Who knocks?"                               | "who knocks"
  asking         | "Is it you?"                                | "is it you"
  yes            | "Yes."                                      | "yes"
  going          | "I go."                                     | "i go"
  name           | "Ann."                                      | "ann"
  call           | "Lady Grey!"                                | "lady grey"
  one_word       | "Tomorrow."                                 | "tomorrow"
  titled         | "Mrs. Linde is here."                       | "mrs linde is here"
  addressed      | "Ann, come here."                           | "ann come here"
  name_alone     | "It was my sister\nAnn."                    | "it was my sister ann"
  colon          | "Hear this: the king is dead."              | "hear this the king is dead"
  late_colon     | "I say but this,\nRemember: keep the oath." | "i say but this remember keep the oath"
  shout          | "MURDER!"                                   | "murder"
  stressed       | "NO, I will NOT."                           | "no i will not"
  oath           | "O God!"                                    | "o god"
  article        | "A Roman would not."                        | "a roman would not"
  enter          | "Enter our gates, my lord."                 | "enter our gates my lord"
  exit           | "Exit is a word I hate."                    | "exit is a word i hate"
  act            | "Act one part, and I another."              | "act one part and i another"
  scene          | "Scene two was dull."                       | "scene two was dull"
  prologue       | "Prologue to what?"                         | "prologue to what"
  cast           | "Characters!"                               | "characters"
  silence        | "Silence."                                  | "silence"
  ending         | "The end."                                  | "the end"
  music          | "The music dies within."                    | "the music dies within"
  elided         | "’Tis o’er, i’ faith."                      | "tis o'er i faith"
  quoted         | "“Give me,” quoth I."                       | "give me quoth i"
  italic         | "_Never_ again."                            | "never again"
  figures        | "It was in 1601, at 3.30."                  | "it was in 1601 at 3 30"
  spanish        | "¿Qué será?"                                | "qué será"
  russian        | "В Москву!"                                 | "в москву"
}

pub table Term | written: Str    | spoken: Str {
  blood        | "blood"         | "blood"
  capitals     | "BLOOD"         | "blood"
  possessive   | "blood’s"       | "blood's"
  hyphenated   | "to-morrow"     | "to morrow"
  accented     | "cursèd"        | "cursèd"
  combining    | "curse\u{300}d" | "cursèd"
  elided       | "'tis"          | "tis"
  italic       | "_so_"          | "so"
  name         | "Ann"           | "ann"
  titled       | "Dr. Rank"      | "dr rank"
  pronoun      | "I"             | "i"
  number       | "2"             | "2"
  enter        | "enter"         | "enter"
  exit         | "exit"          | "exit"
  aside        | "aside"         | "aside"
  act          | "act"           | "act"
  war          | "戦争"          | "戦争"
}

// What comes between two words of a sentence.
pub table Joint | written: Str                                | spoken: Str {
  space         | " "                                         | " "
  comma         | ", "                                        | " "
  colon         | ": "                                        | " "
  dash          | "—"                                         | " "
  prose         | "\nand "                                    | " and "
  verse         | ",\nAnd yet "                               | " and yet "
  bracketed     | " [She stops. Blood!] "                     | " "
  parenthesized | " (softly) "                                | " "
  own_line      | "\n[She kneels.]\nand "                     | " and "
  own_lines     | ",\n(Pause.)\nEnter Ann.\nAnd yet "         | " and yet "
  wrapped       | " [she rises,\nand goes. Then\nshe stops] " | " "
}

pub table Stop | written: Str {
  period       | "."
  question     | "?"
  exclamation  | "!"
  ellipsis     | "..."
}

pub type Sentence = known(Saying) | made_up(List<(Joint, Term)>, Stop)

// A sentence as it's written, and its words as they're indexed.
fn Sentence.forms(self) -> (Text, Text) {
  match self {
    :known(saying) => (saying.written, saying.spoken)
    :made_up(terms, stop) => (
      "We saw{terms.map(((joint, term)) => joint.written + term.written).join("")}{stop.written}",
      "we saw{terms.map(((joint, term)) => joint.spoken + term.spoken).join("")}",
    )
  }
}

// What comes before a speech's first sentence, between two of them, and after its last.
pub table Opening | written: Str {
  nothing         | ""
  aside           | "[Aside, in blood.] "
  italic          | "[_To Ann._] "
  parenthesized   | "(laughing) "
  own_line        | "[Reads.]\n"
}

pub table Pause | written: Str {
  space         | " "
  line          | "\n"
  bracketed     | " [He waits. Will she come?] "
  nested        | " [Takes the [bloody] knife.] "
  wrapped       | " [She turns to\nANN. A bell: ding.] "
  parenthesized | " (Pause.) "
  own_line      | "\n[Knocking within.]\n"
  cue           | "\nEnter Ann.\n"
  paragraph     | "\n\n[Thunder. Blood falls.]\n\n"
  entrance      | "\n\nEnter Ann with blood.\n\n"
}

pub table Closing | written: Str {
  nothing         | ""
  bracketed       | " [Dies.]"
  unclosed        | " [Exit."
  bare            | "    Exit Ann."
  own_line        | "\nExeunt"
  paragraph       | "\n\n[Exit Ann.]"
  sounds          | "\n\nFlourish. Enter Lady Grey and Lords."
}

// Ordinary speeches, for tests that vary only what's around them.
pub table Reply | opening: Opening | first: Saying | more: List<(Pause, Saying)>
    | closing: Closing {
  plain       | :nothing | :plain    | []                     | :nothing
  verse       | :nothing | :verse    | []                     | :nothing
  aside       | :aside   | :order    | []                     | :nothing
  paused      | :nothing | :paused   | []                     | :nothing
  interrupted | :nothing | :knocking | [(:entrance, :asking)] | :nothing
  leaving     | :nothing | :yes      | [(:space, :going)]     | :paragraph
}

pub fn Reply.written(self) -> Text {
  later = @more.map(((pause, saying)) => pause.written + saying.written)
  "{@opening.written}{@first.written}{later.join("")}{@closing.written}"
}

pub fn Reply.spoken(self) -> Text {
  "{@first.spoken}{@more.map(((_, saying)) => " {saying.spoken}").join("")}"
}

pub table Heading | act: Str    | scene: Str {
  shakespeare     | "ACT #"     | "SCENE #. A field of blood."
  modern          | "Act #"     | "Scene #"
  titled          | "ACT #."    | "Scene #: Ann's room"
  markdown        | "**Act #**" | "_Scene #_"
  shortened       | "Act #"     | "Sc. #"
  bracketed       | "[ACT #]"   | "[Scene #.]"
}

const cast_list = "BLOOD\nby Ann Grey\n\nCHARACTERS\n\nANN, a baker.\nLADY GREY: her aunt.\n\n"
const header = "Title: Blood\n*** START OF THE PROJECT GUTENBERG EBOOK ***\n"
const footer = "*** END OF THE PROJECT GUTENBERG EBOOK ***\nNOTE: You may copy it.\n"

pub table Matter | front: Str   | back: Str {
  title          | "A PLAY\n\n" | ""
  bare           | ""           | ""
  marked         | "\u{feff}"   | "THE END\n"
  cast           | cast_list    | "CURTAIN\n"
  notices        | header       | footer
}

pub table Newline | written: Str | in_speech: Str {
  lf              | "\n"         | "\n"
  crlf            | "\r\n"       | "\r\n"
  cr              | "\r"         | "\r"
  mixed           | "\r\n"       | "\n"
}

// A web page or a word processor may have its own kind of space.
pub table Space | written: Str {
  plain         | " "
  no_break      | "\u{a0}"
  narrow        | "\u{202f}"
  em            | "\u{2003}"
}

pub data Printing {
  edition: Edition,
  heading: Heading = :shakespeare,
  matter: Matter = :title,
  newline: Newline = :lf,
  space: Space = :plain,
  // Whether each heading and each speech begins a page, with a form feed.
  has_pages: Bool = false,
}

pub type Division = same_scene | new_scene | new_act

pub data Turn {
  role: Role,
  first: Sentence,
  more: List<(Pause, Sentence)> = [],
  opening: Opening = :nothing,
  closing: Closing = :nothing,
  division: Division = :same_scene,
}

pub const plain_turn = Turn { role: :ann, first: :known(:plain) }

// A script's habits go by most of its lines, so a book has plain speeches to outnumber the lines of
// speech that look like labels.
pub fn Turn.misleading_lines(self) -> Int {
  Int(is_like_label(@first)) + @more.count(((_, sentence)) => is_like_label(sentence))
}

fn is_like_label(sentence: Sentence) -> Bool {
  sentence is :known(:name | :one_word | :titled | :name_alone | :silence | :russian)
}

// As "Hear this:" is a label if it opens two paragraphs.
fn is_like_phrase(sentence: Sentence) -> Bool {
  sentence.forms().0.cut(':') is (opening, some(_)) and spelling.split(opening).size <= 3
}

fn is_like_direction(sentence: Sentence) -> Bool { sentence is :known(:silence | :music) }

// Whether a line that began with this sentence could as well be a label or a direction, so that no
// reader could be sure. A book puts a question before it, which settles that.
fn Turn.is_ambiguous(self, edition: Edition, pause: Pause, sentence: Sentence) -> Bool {
  is_phrase = edition.after.has(':') and is_like_phrase(sentence)
  is_label = is_phrase or match edition {
    :wilde => is_like_label(sentence)
    :ibsen => sentence is :known(:name)
    // A later colon would end a manner.
    :casual | :handout | :letter => sentence is :known(:addressed)
    :pasted | :packed => sentence is :known(:russian)  // "В" could be a name, or the end of one.
    else => false
  }

  is_cue = is_like_direction(sentence) and @closing is :bare
  match pause {
    :entrance => true  // The rule for narration applies.
    // An indent of one column is how some editions mark a direction.
    :paragraph =>
      is_label or edition is :tabbed or @more.any(((_, each)) => is_like_direction(each))
    :own_line | :cue => is_label or is_cue
    :line if edition.after == " " => is_label or is_cue
    else => is_cue
  }
}

// What the program should make of a sentence.
pub data Reading { citation: Text, text: Text, words: Text }

// A script, and how each of its sentences should be read.
pub data Book {
  printing: Printing,
  script: Text = "",
  readings: List<Reading> = [],
  act: Int = 2,
  scene: Int = 1,
}

pub fn Book.new(printing: Printing, turns: [Turn]) -> Book {
  var book = Book { printing }
  book.write(printing.matter.front)
  book.write_heading(printing.heading.act, book.act)
  book.write_heading(printing.heading.scene, book.scene)
  for turn in turns {
    book.divide(turn.division)
    book.write_speech(turn)
    for _ in 0..turn.misleading_lines() {
      book.write_speech(plain_turn)
      book.write_speech(plain_turn)
    }
  }

  book.write(printing.matter.back)
  book
}

fn Book.print(edit self, text: Str, newline: Str) {
  @script.add(text.replace("\n", newline).replace(" ", @printing.space.written))
}

pub fn Book.write(edit self, text: Str) { @print(text, @printing.newline.written) }

fn Book.write_in_speech(edit self, text: Str) {
  @print(text, @printing.newline.in_speech + @printing.edition.indent)
}

fn Book.turn_page(edit self) {
  if @printing.has_pages { @write("\u{c}") }
}

fn Book.write_heading(edit self, form: Str, number: Int) {
  @turn_page()
  @write(form.replace("#", "{number}") + @printing.edition.between)
}

pub fn Book.divide(edit self, division: Division) {
  if division is :same_scene { return }
  if division is :new_act {
    (@act, @scene) = (@act + 1, 0)
    @write_heading(@printing.heading.act, @act)
  }

  @scene += 1
  @write_heading(@printing.heading.scene, @scene)
}

pub fn Book.write_speech(edit self, turn: Turn) {
  edition = @printing.edition

  // With one space after her name, the I of "ELIZABETH I" is taken for speech.
  role: Role = if edition.after == " " and turn.role is :queen { :king } else { turn.role }
  name = edition.spell(role.title)
  @turn_page()
  @write("{edition.before}{name}{edition.after}")
  @write_in_speech(turn.opening.written)
  first_pause: Pause = if turn.opening is :own_line { :own_line } else { :line }
  for number, (pause, sentence) in [(first_pause, turn.first)] + turn.more {
    if number > 0 { @write_in_speech(pause.written) }
    if turn.is_ambiguous(edition, pause, sentence) {
      @write_sentence(name, :known(:knocking))
      @write(" ")
    }

    @write_sentence(name, sentence)
  }

  @write_in_speech(turn.closing.written)
  @write(edition.between)
}

fn Book.write_sentence(edit self, name: Str, sentence: Sentence) {
  (written, words) = sentence.forms()
  start = @script.size
  @write_in_speech(written)
  @readings.push(Reading {
    citation: "Act {@act}, Scene {@scene}, {name}",
    text: @script[start..],
    words,
  })
}

pub fn readings_of(script: Str) -> List<Reading> {
  play = Play.new(script)
  var keys = List.filled(play.sentences.size, List<Text>())
  for number, word in play.words {
    keys[play.sentence_of(number)].push(play.terms[word.term].key)
  }

  List.filled_by(keys.size, number => Reading {
    citation: play.citation(play.sentences[number].speech),
    text: play.sentences[number].span.text_in(play.script),
    words: keys[number].join(" "),
  })
}

pub fn expect_reads_back(printing: Printing, turns: [Turn]) {
  book = Book.new(printing, turns)
  expect readings_of(book.script) == book.readings
}

test "a play reads the same in every edition" (printing: Printing, turns: List<Turn>) {
  set_time_limit(120s)
  expect_reads_back(printing, turns)
}

test "anyone can say anything in every edition" {
  set_time_limit(120s)
  edition = each(Edition.all)
  for role in Role.all {
    for saying in Saying.all {
      expect_reads_back(Printing { edition }, [Turn { role, first: :known(saying) }])
    }
  }
}

test "any saying can follow any pause in every edition" {
  set_time_limit(120s)
  edition = each(Edition.all)
  for pause in Pause.all {
    for saying in Saying.all {
      expect_reads_back(Printing { edition }, [
        Turn { ..plain_turn, more: [(pause, :known(saying))] },
      ])
    }
  }
}

test "any kind of space reads as a space, and a page break as nothing" {
  (edition, space) = (each(Edition.all), each(Space.all))
  turns = Role.all.map(role => Turn {
    role,
    first: :known(:plain),
    more: [(:space, :known(:titled))],
    closing: :bare,
    division: :new_scene,
  })

  expect_reads_back(Printing { edition, space, has_pages: true }, turns)
}

// Lines that would begin or end a speech if they stood alone.
pub table Lookalike | written: Str {
  act               | "Act I. It is evening,"
  scene             | "SCENE 3"
  epilogue          | "Epilogue"
  colon             | "ANN: she weeps,"
  manner            | "ANN, weeping: so"
  period            | "ANN. She weeps,"
  plain_name        | "Night. A room,"
  alone             | "LADY GREY"
  entrance          | "Enter Ann"
  cast              | "CHARACTERS"
  ending            | "THE END"
}

// Three plain speeches, with this in place of the break after the second.
pub fn readings_around(edition: Edition, between: Str) -> List<Reading> {
  var book = Book.new(Printing { edition }, [plain_turn, plain_turn])
  book.script = book.script.trim_end() + between
  book.write_speech(plain_turn)
  readings_of(book.script)
}
