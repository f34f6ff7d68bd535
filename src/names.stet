// What a speaker's name may look like, and how far one can be trusted. labels.stet reads what comes
// after a name.
import ./directions
import ./punctuation { emphasis }
import ./span { Span }
import ./wording
import ./words

// How far some words can be trusted to be one name, from the least. A line shows the first three.
pub type Trust =
  | doubtful  // "LIEUT. KAFFEE" looks just like a label and its speech.
  | evident  // "JUROR NO. 8" is a name if it ends as the script's other labels do.
  | sure  // "MRS. LINDE" has no mark that's likely to end a label.
  | confirmed  // The rest of the script shows that "K. Hen" or "Police officer" is a name.
  | confirmed_despite_doubt  // It does so for "Lieut. Kaffee", which was doubtful.

fn Trust.is_at_least(self, other: Trust) -> Bool { Int(self) >= Int(other) }

pub fn Trust.once_confirmed(self) -> Trust {
  if self is :doubtful { :confirmed_despite_doubt } else { :confirmed }
}

pub fn Trust.is_confirmed(self) -> Bool { @is_at_least(:confirmed) }

// A doubt still counts against a confirmed name as evidence of the script's habits.
pub fn Trust.is_doubtful(self) -> Bool { self is :doubtful | :confirmed_despite_doubt }

// Some names, compared as words are, so that their case doesn't matter.
pub data Roster { keys: Set<Text> = Set() }

pub fn Roster.of(names: [Text]) -> Roster { Roster { keys: Set.of(names.map(words.key)) } }

// Returns whether the name is new.
pub fn Roster.add(edit self, name: Str) -> Bool { @keys.add(words.key(name)) }

pub fn Roster.has(self, name: Str) -> Bool { not @keys.is_empty() and @keys.has(words.key(name)) }

// A name that a line could begin with, and where it ends in that line.
pub data Name {
  text: Str,
  last_word: Str,
  end: Size,
  trust: Trust,
  // Whether it has a word in lower case that names don't usually have, as "Police officer" does.
  is_phrase: Bool = false,
}

// The names that a line could begin with, from the shortest. One that's `known` is read whatever it
// looks like. Any other has to look like a name, and be trusted at least as far as `least`.
pub fn leading(line: Str, known: Roster, least: Trust) -> List<Name> {
  // With no name known, it would only waste time to read past a link that's too weak.
  weakest: Trust = if known.keys.is_empty() { least } else { :doubtful }
  var found = List<Name>()
  for name in linked_openings(line, weakest) {
    if not name.looks_like_name() and not known.has(name.text) { continue }
    if name.text.to_int() is not none { continue }
    found.push(name)
    if name.with_last_period(line) is some(longer) { found.push(longer) }
  }

  found.retain(name => {
    name.trust is :sure
      or known.has(name.text)
      or (name.trust.is_at_least(least)
        and not name.ends_in_speech()
        and not name.ends_in_manner(known))
  })

  found
}

// The first word of a line, its first two words and so on, for as long as they're linked as a
// name's words are, and can be trusted as far as `least`.
fn linked_openings(line: Str, least: Trust) -> List<Name> {
  spans = words.spans(line)
  first = spans.first() else return []
  word = first.text_in(line)
  if not line[..first.start].trim().trim_chars(emphasis).is_empty() or not is_name_word(word) {
    return []
  }

  var name = Name { text: word, last_word: word, end: first.end, trust: :sure }
  var openings: List<Name> = [name]
  for index in 1..spans.size {
    name = name.linked_to(line, spans[index]) else break
    if index >= max_words(name.is_phrase, name.trust) or not name.trust.is_at_least(least) { break }
    if not particles.has(name.last_word) { openings.push(name) }
  }

  openings
}

pub const max_phrase_words = 3

// "JUROR NO. 3, JUROR NO. 8, JUROR NO. 9" needs more words than other names do.
table max_words(is_phrase: Bool, trust: Trust) -> Size {
  true  | :sure => max_phrase_words
  true  | _     => 0
  false | :sure => 8
  false | _     => 16
}

// These may be in lower case after a name's first word, as in "Duke of York" and "Old man".
const particles = words.keys("and of the de la du van von")
const roles = words.keys("man woman boy girl lord lady witch citizen servant soldier guard")

// The name with the line's next word too. It's only as sure as its weakest link.
fn Name.linked_to(self, line: Str, next: Span) -> Name? {
  word = next.text_in(line)
  link = try @link(line[@end..next.start], word)
  Name {
    text: line[@end - @text.size..next.end],
    last_word: word,
    end: next.end,
    trust: if link.is_at_least(@trust) { @trust } else { link },
    is_phrase: @is_phrase or not (is_name_word(word) or particles.has(word) or roles.has(word)),
  }
}

// How far the marks between a name and the next word can be trusted to keep them in one name. It's
// none if they can't be in a name at all.
fn Name.link(self, between: Str, next: Str) -> Trust? {
  match between {
    " " | "-" | " & " | "/" | " #" => :sure

    // MRS. LINDE, 1. WITCH and K. HENRY, but not "K. No."
    ". " if words.is_title(@last_word) or ends_in_ordinal(@text) => :sure
    ". " if is_initial_or_possible_title(@last_word) and not is_interjection(next) => :sure

    // JUROR NO. 8, the P.C of P.C. JONES, and D.I. SMITH
    "." | ". " if words.key(@last_word) == "no" and next[0].is_digit() => :evident
    "." if is_capital_letter(@last_word) and is_capital_letter(next) => :evident
    ". " if @last_word == "I" and @text.has('.') => :evident
    "." | ". " => :doubtful

    // "MACBETH, LENNOX", "WITCH 1, WITCH 2" and "GUARD 2, ANN"
    ", " if words.is_in_capitals(@last_word) => :sure
    ", " if @last_word[0].is_digit() and words.is_in_capitals(@text) => {
      if @text.starts_with("{next} ") { :evident } else { :doubtful }
    }

    // MR. & MRS. GREY and JAMES' MOTHER
    ". & " if words.is_title(@last_word) => :evident
    "' " | "’ " if words.key(@last_word).ends_with("s") => :evident
    else => none
  }
}

// The period in "1. WITCH" is part of the name, but the one in "GUARD 2. Yes." ends it.
fn ends_in_ordinal(name: Str) -> Bool {
  parts = name.words().list()
  begins_name = parts.get(parts.size - 2)
      .map(link => link == "&" or link.ends_with(",") or particles.has(words.key(link)))
    else true
  begins_name and parts.last()?.to_int() is not none
}

// The period after "J.B." is part of the name, and the one in "SMITH JR.:" doesn't end its label.
fn Name.with_last_period(self, line: Str) -> Name? {
  if not line[@end..].starts_with(".") { return none }
  longer = Name { ..self, end: @end + 1, trust: if @trust is :sure { :evident } else { @trust } }
  if is_capital_letter(@last_word) and @text.ends_with(".{@last_word}") {
    return Name { ..longer, text: line[@end - @text.size..longer.end] }
  }

  if line[longer.end..].starts_with(":") { longer } else { none }
}

fn Name.looks_like_name(self) -> Bool { not @is_phrase and not is_interjection(@text) }

// As "ANN. NO" and "P.S." do.
fn Name.ends_in_speech(self) -> Bool {
  @text is "P.S" | "P.S."
    or (@trust is :doubtful and not @text.ends_with(".") and is_seldom_in_name(@last_word))
}

// As "GUARD 2, ASIDE" and "ANN, V.O." do.
fn Name.ends_in_manner(self, known: Roster) -> Bool {
  (_, some(last)) = @text.cut_last(',') else return false
  (is_capital_letter(@last_word)
      or wording.is_evident_manner(last)
      or directions.has_stage_word(last))
    and not known.has(last.trim())
}

fn is_name_word(word: Str) -> Bool { words.is_capitalized(word) or word[0].is_digit() }

const interjections = Set.of(words.keys("""
  i o oh ah yes no ay nay well now so look listen come hark wait stop why what good never nothing
  ok okay help remember farewell title author
  """))

fn is_interjection(word: Str) -> Bool { interjections.has(words.key(word)) }

// The I of "HAMLET I die" is spoken, though it's in capitals.
pub fn is_always_capital(word: Str) -> Bool {
  word is "I" | "O" | "A" or words.key(word).starts_with("i'")
}

// Whether a word in capitals is likelier to begin a speech, as in "NO, I won't", than to end a
// name.
pub fn is_seldom_in_name(word: Str) -> Bool { is_always_capital(word) or is_interjection(word) }

fn is_capital_letter(word: Str) -> Bool { word.char_count() == 1 and words.is_capitalized(word) }

pub fn is_initial(word: Str) -> Bool { is_capital_letter(word) and word != "I" }

// Each may be a whole label too, as in "K. Who knocks?" or "Sen. Hail!"
fn is_initial_or_possible_title(word: Str) -> Bool {
  is_initial(word) or words.is_possible_title(word)
}

// Whether a label could end within this name, as one does in "K. Tomorrow" and "Gen. Hail".
pub fn may_hold_label(name: Str) -> Bool {
  name.words().any(part => {
    part.strip_suffix(".") is some(word) and is_initial_or_possible_title(word)
  })
}

// Whether a label with this name could be the start of a longer name, as "MRS." or "M." could.
pub fn may_begin_longer_name(name: Str) -> Bool {
  words.is_title(name) or is_initial_or_possible_title(name)
}

const prefixes = words.split("De Di Du Fitz La Le Mac Mc Van").map(prefix => "{prefix}")

// Unlike `words.is_in_capitals`, this is true of "MacDUFF", "3rd LORD" and "ROSS and ANGUS".
pub fn is_name_in_capitals(name: Str) -> Bool {
  words.split(name).all(word => {
    words.is_in_capitals(word)
      or prefixes.any(prefix => words.is_in_capitals(word.trim_prefix(prefix)))
      or word[0].is_digit()
      or particles.has(word)
  })
}
