// What a word is, and when two spellings are the same word.
import unicode
import ./span { Span }

fn is_apostrophe(char: Char) -> Bool { char is '\'' | '’' | 'ʼ' }

fn is_word_char(char: Char) -> Bool {
  if is_apostrophe(char) { return false }
  unicode.is_letter(char)
    or unicode.is_digit(char)
    or unicode.category(char) is :nonspacing_mark | :spacing_mark
}

// Here a digit or an accent counts as a letter.
spec fn is_in_letter(script: Str, part: Span, offset: Int) -> Bool {
  any start in part.start..part.end {
    script.bytes.decode_char(start) is some((char, size))
      and start <= offset < start + size
      and is_word_char(char)
  }
}

spec fn is_in_inner_apostrophe(script: Str, part: Span, offset: Int) -> Bool {
  any start in part.start..part.end {
    script.bytes.decode_char(start) is some((char, size))
      and start <= offset < start + size
      and is_apostrophe(char)
      and is_in_letter(script, part, start - 1)
      and is_in_letter(script, part, start + size)
  }
}

spec fn is_in_word(script: Str, part: Span, offset: Int) -> Bool {
  is_in_letter(script, part, offset) or is_in_inner_apostrophe(script, part, offset)
}

// A word is a whole run of letters and digits in a part of the script, and may have apostrophes
// inside it. One at either end is left out, since it may be a quotation mark.
pub spec fn is_word(script: Str, part: Span, word: Span) -> Bool {
  part.contains(word)
    and word.start < word.end
    and every offset in word.start..word.end { is_in_word(script, part, offset) }
    and not is_in_word(script, part, word.start - 1)
    and not is_in_word(script, part, word.end)
}

// Finds the words in a part of the script.
pub fn find(script: Str, within: Span) -> List<Span> {
  require script.slice(within.start, within.end) is not none

  // It finds every word, once and in order, and nothing else.
  claim every word in result { is_word(script, within, word) }
  claim every word: Span {
    if is_word(script, within, word) { result.has(word) }
  }

  claim span.are_in_order(result)

  var found = List<Span>(), start = within.start, follows_letter = false
  while start < within.end {
    invariant follows_letter == is_in_letter(script, within, start - 1)
    invariant span.are_in_order(found)
    invariant every word in found {
      within.start <= word.start < word.end <= start
        and every offset in word.start..word.end { is_in_word(script, within, offset) }
        and not is_in_word(script, within, word.start - 1)
        and (word.end == start or not is_in_word(script, within, word.end))
    }

    invariant every offset in within.start..start {
      if is_in_word(script, within, offset) { found.any(word => word.has(offset)) }
    }

    (char, size) = script.bytes.decode_char(start) else panic("it steps by whole characters")
    end = start + size
    is_letter = is_word_char(char)
    proof bytes_of_char(script, within, start, char, size)
    is_kept =
      is_letter or (is_apostrophe(char) and follows_letter and is_letter_at(script, within, end))

    // All of a character's bytes are in a word, or none is.
    prove every offset in start..end { is_in_word(script, within, offset) == is_kept }
    if is_kept { span.add_joined(edit found, Span { start, end }) }

    (start, follows_letter) = (end, is_letter)
  }

  found
}

// A word, and the unbroken stretch of speech that it's in.
pub data Located { word: Span, part: Span }

// Whether the words are in order, and each has some of its part.
pub spec fn are_in_order(found: [Located]) -> Bool {
  every at, each in found {
    each.part.start <= each.word.start < each.word.end <= each.part.end
      and every earlier in 0..at { found[earlier].word.end <= each.word.start }
  }
}

// Finds the words in all the parts of a speech.
pub fn locate(script: Str, parts: [Span]) -> List<Located> {
  proved require span.are_in_order(parts)
  claim every each in result {
    parts.has(each.part) and is_word(script, each.part, each.word)
  }

  claim every part in parts {
    every word: Span {
      if is_word(script, part, word) { result.any(each => each.word == word) }
    }
  }

  claim are_in_order(result)

  var found = List<Located>()
  for done, part in parts {
    invariant every each in found {
      every later in done..parts.size { each.word.end <= parts[later].start }
    }

    invariant every earlier in 0..done {
      every word: Span {
        if is_word(script, parts[earlier], word) { found.any(each => each.word == word) }
      }
    }

    found += find(script, part).map(word => Located { word, part })
  }

  found
}

fn is_letter_at(script: Str, part: Span, start: Size) -> Bool {
  proved require part.start <= start and script.bytes.is_boundary(start)
  claim result == is_in_letter(script, part, start)

  start < part.end and script.bytes.decode_char(start) is some((char, _)) and is_word_char(char)
}

// Characters don't overlap, so each byte goes by the one that it's in.
proof fn bytes_of_char(script: Str, part: Span, start: Size, char: Char, size: Size) {
  require part.has(start), script.bytes.decode_char(start) == (char, size)
  claim script.bytes.is_boundary(start + size)
  claim every offset in start..start + size {
    is_in_letter(script, part, offset) == is_word_char(char)
  }

  claim every offset in start..start + size {
    is_in_inner_apostrophe(script, part, offset)
      == (is_apostrophe(char)
        and is_in_letter(script, part, start - 1)
        and is_in_letter(script, part, start + size))
  }

  utf8_chars_cut(script.bytes, start)
  utf8_rest(script.bytes[start..])
  if start + size < script.size { utf8_rest(script.bytes[start..][size..]) }
}

// The form in which words are compared. Case and the shape of an apostrophe don't matter.
pub fn key(word: Str) -> Text {
  if word.bytes.is_ascii() { return word.lower_ascii() }
  unicode.name_key(word.replace("’", "'").replace("ʼ", "'"))
}

// Where the words of a text are.
pub fn spans(text: Str) -> List<Span> { find(text, Span.of(text)) }

// The words of a text, as they're spelled there.
pub fn split(text: Str) -> List<Str> { spans(text).map(word => word.text_in(text)) }

pub fn keys(text: Str) -> List<Text> { split(text).map(word => key(word)) }

// Unlike `Str.trim_end`, this knows every kind of space.
pub fn trim_end(text: Str) -> Str {
  claim result.size <= text.size

  unicode.split_suffix_where(text, char => char.is_space()).0
}

pub fn is_capitalized(text: Str) -> Bool {
  text.bytes.decode_char(0) is some((first, _)) and unicode.is_upper(first)
}

pub fn begins_in_lower_case(text: Str) -> Bool {
  text.trim_start().bytes.decode_char(0) is some((first, _)) and unicode.is_lower(first)
}

pub fn is_in_capitals(text: Str) -> Bool {
  text.chars.any(unicode.is_upper) and not text.chars.any(unicode.is_lower)
}

const titles = keys("mr mrs ms dr st mme mlle prof rev capt col sgt lt")

// Whether this is always short for a title, as "Mrs." is, so that its period ends no sentence and
// any name may follow it.
pub fn is_title(word: Str) -> Bool { titles.has(key(word)) }

const possible_titles = keys("adm cdr cmdr cpl det fr gen gov insp maj pvt sen sr supt")

// Whether this is short for a title in "Gen. Burgoyne", but may be a whole label, as in "Sen.
// Hail!" Unlike a title's, its period does end a sentence.
pub fn is_possible_title(word: Str) -> Bool { possible_titles.has(key(word)) }
