// What some words show by themselves, such as whether they're spoken, or go on in the next line.
// Those two questions each have two tests, which answer differently, and so can't be merged.
import unicode
import ./punctuation
import ./words

// These count only as whole words. They have "O" and "oh", but not "yourself" or "ours".
const words_of_speech = Set.of(words.keys("""
  i i'm i'll i've i'd me my mine we we'll we're us let's our you you're you'll your thou thee thy
  thine ye o oh
  """))

// A direction doesn't ask, exclaim or address anyone. This is the usual test for speech.
pub fn sounds_spoken(text: Str) -> Bool {
  asks_or_exclaims(text) or words.keys(text).any(key => words_of_speech.has(key))
}

// These count in any contraction too. They have "yourself" and "ours", but not "O" or "oh".
const pronouns = Set.of(words.keys("""
  i me my mine myself we us our ours ourself ourselves you your yours yourself yourselves thou thee
  thy thine thyself ye
  """))

// The test for speech in README.md's rule for narration, and only there. Unlike `sounds_spoken`,
// it's true of "Warm yourself." and not of "Oh, the rain."
pub fn involves_speaker_or_hearer(text: Str) -> Bool {
  asks_or_exclaims(text) or words.keys(text).any(key => {
    key is "let's" | "y'all" | "y'are" or key.split('\'').any(part => pronouns.has(part))
  })
}

fn asks_or_exclaims(text: Str) -> Bool { text.has('?') or text.has('!') }

// True of the words between the name and the colon in "NURSE, calling:" or "ORGON, to Dorine:".
// These show a manner even in a script whose other labels don't end in a colon.
pub fn is_evident_manner(text: Str) -> Bool {
  keys = words.keys(text)
  1 <= keys.size <= 4
    and (keys[0] is "to" | "aside" or keys[0].ends_with("ing") or keys[0].ends_with("ly"))
}

pub fn ends_sentence(text: Str) -> Bool {
  unicode.trim_where(text, char => char.is_space() or char == '_').bytes.last()
    is some('.' | '!' | '?')
}

// A line this long may have been wrapped.
pub const wrapped_line_bytes = 55

// A sentence seldom ends in one of these, as in "We met in" or "At night, during".
const unfinishing_words = words.keys("and at during for from in of since the through to until with")

// Whether a line evidently goes on in the next, and hasn't just been typed without its period. It's
// true of "I go to", but not of "I go".
pub fn evidently_breaks_off(line: Str) -> Bool {
  text = line.trim()
  last = words.split(text).last() else return false
  text.ends_with(",")
    or (text.ends_with(last) and (text.size >= wrapped_line_bytes or unfinishing_words.has(last)))
}

// The last word of a line that may go on in the next, since no stop, dash or direction ends it.
// Unlike `evidently_breaks_off`, it takes "I go" and "Ask Mrs." for such lines.
pub fn last_word_if_unstopped(line: Str) -> Str? {
  last = try words.spans(line).last()
  (word, marks) = (last.text_in(line), line[last.end..].trim())
  is_stopped = punctuation.has_dash_or(marks, ".!?…]")
  if not is_stopped or (marks == "." and words.is_title(word)) { word } else { none }
}

// These lead to a person, as in "turning to" or "standing behind". Unlike `unfinishing_words`, they
// have the words for where someone stands, and none for time.
const words_before_names = words.keys("and at behind beside for from of on over the to toward with")

// Whether a line that ends in this word is likely to go on with a name.
pub fn leads_to_name(word: Str) -> Bool { words_before_names.has(word) or words.is_title(word) }
