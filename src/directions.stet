// Telling stage directions from speech. Square brackets settle it. Without them, the wording has
// to.
import ./punctuation { padding }
import ./span { Span }
import ./wording { ends_sentence, sounds_spoken }
import ./words

const stage_words = Set.of(words.keys("""
  enter enters entering exit exits exeunt aside within offstage dies falls fight draws stabs kneels
  rises sits stands sings reads laughs sighs weeps whispers sleeps wakes vanishes vanish descends
  withdraws retires beckons kisses embrace leaves crosses knock knocks knocking alarum alarums
  flourish sennet hautboys trumpet trumpets drum drums thunder lightning music rings pause
  beat silence lights blackout curtain tableau song finis intermission
  """))
const filler_words = words.keys("a an the and he she they all up down out fade long bell")
const counting_words = words.keys("a an two three four all both several")

pub fn has_stage_word(text: Str) -> Bool { words.keys(text).any(key => stage_words.has(key)) }

fn has_only_stage_words(text: Str) -> Bool {
  has_stage_word(text)
    and words.keys(text).all(key => stage_words.has(key) or filler_words.has(key))
}

// True of "Enter Ross" and "Ross exits", but not of "Enter our gates".
fn is_entrance_or_exit(text: Str) -> Bool {
  spelled = words.split(text)
  [first, ..] = spelled else return false
  if not words.is_capitalized(first) { return false }

  match words.keys(text) {
    ["exeunt" | "manet" | "manent", ..] | ["exit"] => not text.has('?') and not text.has('!')
    ["enter" | "exit", next, ..] | ["re", "enter", next, ..] => {
      names_someone = counting_words.has(next) or spelled[1..].any(words.is_capitalized)
      names_someone and not sounds_spoken(text) and not text.contains("{first},")
    }
    ["they" | "all" | "both", "enter" | "exit"] => not sounds_spoken(text)
    [_, "enters" | "exits"] | [_, _, "enters" | "exits"] => {
      text.trim().trim_suffix(".") == spelled.join(" ") and not sounds_spoken(text)
    }
    else => false
  }
}

// Whether a line is an entrance, an exit or an effect, and so a direction wherever it stands, even
// in the middle of a speech.
pub fn is_cue(line: Str) -> Bool {
  text = line.trim_chars(padding)
  if text.has('[') or text.starts_with("(") {
    return is_entrance_or_exit(text.cut('[').0.cut('(').0)
  }

  // Sound effects may come first, as in "Thunder. Enter three Witches."
  (opening, rest) = text.cut('.')
  if is_entrance_or_exit(text) { return true }
  if has_only_stage_words(opening) and is_entrance_or_exit(rest else "") {
    // But "and dies. Exit." is the end of a speech.
    return words.is_capitalized(opening) or trailing_exit(text) is none
  }

  // Someone may well say "Silence." or "The end.", so those count only in capitals or unpunctuated.
  is_set_apart =
    words.is_in_capitals(text) or (text.bytes.last() is some(last) and last.is_letter())
  if not is_set_apart or not words.is_capitalized(text) or text.has('!') or text.has(':') {
    return false
  }

  has_only_stage_words(text)
    or words.keys(text) is ["end"]
      | ["the", "end"]
      | ["act", "drop"]
      | ["end", "of", "act" | "scene" | "play", ..]
}

// The last word of each name that a direction brings on, as "Enter Time, the Chorus", "The Author
// enters" and "Time and Ann enter" do, but not "Enter Ariel with Music".
pub fn entrants(direction: Str) -> List<Text> {
  var names = List<Text>()
  for sentence in direction.split('.') {
    var is_listing = false
    for clause in sentence.split(',') {
      spelled = words.split(clause)
      subject = spelled.first_items(spelled.find("enter") else 0)
      is_listing = is_listing
        or (subject.has("and")
          and subject.all(word => words.is_capitalized(word) or word is "and" | "the"))
      for at, word in spelled {
        (key, next) = (words.key(word), spelled.get(at + 1) else "")
        if key is "enter" | "with" { is_listing = key == "enter" }
        is_last_word = not words.is_capitalized(next) or next == "AND"
        is_entrant = words.key(next) == "enters" or (is_listing and is_last_word)
        if is_entrant and words.is_capitalized(word) and word.size > 1 { names.push(key) }
      }
    }
  }

  names
}

// Where a direction begins in a line such as "I go, my lord.    Exit Servant."
pub fn trailing_exit(line: Str) -> Size? {
  for word in ["Exeunt", "Exit"] {
    // The speech may have the word too, and the direction may have it twice.
    for found in [line.bytes.find_bytes(word), line.bytes.find_last_bytes(word)] {
      start = found else continue
      if ends_sentence(line[..start]) and is_entrance_or_exit(line[start..]) { return start }
    }
  }

  none
}

// True of "Nora hides the macaroons", but not of "Nora is hiding them" or "Nora, yes".
pub fn has_name_and_verb(line: Str, names: Set<Text>) -> Bool {
  found = words.spans(line)
  keys = found.map(word => words.key(word.text_in(line)))
  verb = keys.find_where(key => key != "the" and not names.has(key)) else return false
  keys[..verb].any(key => key != "the")
    and line[found[verb - 1].end..found[verb].start].bytes.find_in(ascii_set(".,;:")) is none
    and keys[verb].ends_with("s")
    and keys[verb] is not "is" | "was" | "has" | "does"
}

// The outermost pairs of a kind of bracket, and the offsets of those that are never closed.
fn pairs(script: Str, within: Span, opener: u8, closer: u8) -> (List<Span>, List<Size>) {
  var closed = List<Span>(), open = List<Size>()
  if not script.bytes[within.start..within.end].has(opener) { return (closed, open) }
  for at in within.start..within.end {
    if script[at] == opener { open.push(at) }
    if script[at] == closer and open.pop() is some(start) {
      closed.push(Span { start, end: at + 1 })
    }
  }

  (span.merged(closed), open)
}

// What's in square brackets. Old editions leave one open, as in "[Exit.", and it ends with its
// line.
pub fn in_brackets(script: Str, within: Span) -> List<Span> {
  (closed, open) = pairs(script, within, '[', ']')
  var unclosed = List<Span>()
  for start in open {
    if unclosed.last() is some(last) and start < last.end { continue }
    rest_of_line = script[start..within.end].cut_in(ascii_set("\r\n")).0
    unclosed.push(Span { start, end: start + rest_of_line.size })
  }

  span.merged(closed + unclosed)
}

// The square brackets that close, apart from an old edition's "[Exit.", which may be followed by
// its "Aside.]".
pub fn in_closed_brackets(script: Str) -> List<Span> {
  pairs(script, Span.of(script), '[', ']').0.filter(pair => {
    opening = script[pair.start + 1..pair.end].cut_in(ascii_set("\r\n")).0
    not (ends_sentence(opening) and words.keys(opening) is ["exit" | "exeunt", ..])
  })
}

pub fn in_parentheses(script: Str, within: Span) -> List<Span> { pairs(script, within, '(', ')').0 }

// What's in square brackets, and then what's in parentheses.
pub fn enclosures(script: Str, within: Span) -> List<Span> {
  in_brackets(script, within) + in_parentheses(script, within)
}

// Picks the directions from all of a script's parentheses. Modern plays put their directions in
// parentheses, but Shakespeare's characters speak in them, so the script's habit decides the
// doubtful ones.
pub fn among_parentheses(script: Str, parentheses: [Span]) -> List<Span> {
  evident = parentheses.filter(pair => is_evident_direction(script, pair))
  if evident.size * 2 > parentheses.size { copy parentheses } else { evident }
}

// Whether these parentheses come straight after the name in a label, as in "ANN (O.S.):".
pub fn is_beside_name(script: Str, label: Span, pair: Span) -> Bool {
  between = script[label.end..pair.start].trim_chars(ascii_set("_*,"))
  label.text_in(script).bytes.last() is not some('.' | ':')
    and between.first_chars(2).char_count() <= 1
    and between.chars.all(char => char.is_space() and char is not '\t' | '\r' | '\n')
}

fn is_evident_direction(script: Str, pair: Span) -> Bool {
  text = pair.text_in(script)
  keys = words.keys(text)
  if sounds_spoken(text) { return false }
  keys.size <= 2
    or has_stage_word(text)
    or keys[0].ends_with("ly")
    or keys[0].ends_with("ing")
    or not interrupts_sentence(script[..pair.start])
}

fn interrupts_sentence(before: Str) -> Bool {
  words.trim_end(before).bytes.last() is some('a'..='z' | ',' | ';')
}
