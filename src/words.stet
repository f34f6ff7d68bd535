// What a word is, and when two spellings are the same word.
import unicode
import ./span { Span }

fn is_apostrophe(char: Char) -> Bool { char is '\'' | '’' | 'ʼ' }

fn is_word_char(char: Char) -> Bool {
  if is_apostrophe(char) { return false }
  unicode.is_letter(char)
    or unicode.is_digit(char)
    or unicode.category(char) is :nonspacing_mark | :spacing_mark
}

// Finds the words in a part of the script. A word is a run of letters and digits, and may have
// apostrophes inside it. One at either end is left out, since it may be a quotation mark.
pub fn find(script: Str, within: Span) -> List<Span> {
  claim every word in result { within.contains(word) }

  var found = List<Span>(), joins_at: Int? = none
  for (offset, char) in unicode.char_indices(within.text_in(script)) {
    start = within.start + offset
    end = start + char.utf8_size()
    if is_word_char(char) {
      if joins_at == start and found.pop() is some(word) {
        found.push(Span { start: word.start, end })
      } else {
        found.push(Span { start, end })
      }

      joins_at = end
    } else if is_apostrophe(char) and found.last()?.end == start {
      joins_at = end
    }
  }

  found
}

// The form in which words are compared. Case and the shape of an apostrophe don't matter.
pub fn key(word: Str) -> Text {
  if word.bytes.is_ascii() { return word.lower_ascii() }
  unicode.name_key(word.replace("’", "'").replace("ʼ", "'"))
}

// The words of a text, as they're spelled there.
pub fn split(text: Str) -> List<Str> {
  find(text, Span { start: 0, end: text.size }).map(word => word.text_in(text))
}

pub fn keys(text: Str) -> List<Text> { split(text).map(word => key(word)) }

pub fn is_capitalized(text: Str) -> Bool {
  text.bytes.decode_char(0) is some((first, _)) and unicode.is_upper(first)
}

pub fn is_in_capitals(text: Str) -> Bool {
  text.chars.any(unicode.is_upper) and not text.chars.any(unicode.is_lower)
}

const abbreviations = keys("mr mrs ms dr st mme mlle prof rev capt col sgt lt")

// Whether a period after this word is part of a title, as in "Mrs. Linde".
pub fn is_abbreviation(word: Str) -> Bool { abbreviations.has(key(word)) }
