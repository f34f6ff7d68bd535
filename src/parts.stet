// Reads what's typed in the search box, such as `dagger* + blade + my hand`, as a family's parts.
import unicode
import ./words

// One word of a part. With a star, it stands for every word that begins that way.
pub data Pattern { key: Text, has_star: Bool = false }

pub fn Pattern.fits(self, key: Str) -> Bool {
  if @has_star { key.starts_with(@key) } else { key == @key }
}

// A word, or several in a row, as in "to-morrow".
pub data Part { typed: Text, patterns: List<Pattern> } where not patterns.is_empty()

pub fn Part.of_word(key: Str) -> Part { Part { typed: key, patterns: [Pattern { key }] } }

pub table Refusal | message: Str {
  misplaced_star  | "A star goes straight after a word, at its end, as in blood*."
  no_word         | "A family needs at least one word, as in dagger + blade."
}

pub fn is_family(typed: Str) -> Bool { typed.has('+') or typed.has('*') }

pub fn parse(typed: Str) -> List<Part> {
  var parts = List<Part>()
  for text in typed.split('+') {
    patterns = patterns_in(text)
    if not patterns.is_empty() { parts.push(Part { typed: unicode.trim(text), patterns }) }
  }

  if parts.is_empty() { fail Refusal.no_word }
  parts
}

fn patterns_in(text: Str) -> List<Pattern> {
  patterns = words.spans(text).map(word => Pattern {
    key: words.key(word.text_in(text)),
    has_star: text.get(word.end) == '*',
  })

  is_after_no_word = patterns.count(pattern => pattern.has_star) != text.count("*")
  is_inside_word = words.split(text.replace("*", "")).size != patterns.size
  if is_after_no_word or is_inside_word { fail Refusal.misplaced_star }
  patterns
}

fn Pattern.spelling(self) -> Text {
  if @has_star { "{@key}*" } else { @key }
}

// The search as it was understood, as in `dagger* + to morrow`.
pub fn spelling(parts: [Part]) -> Text {
  parts.map(part => part.patterns.map(pattern => pattern.spelling()).join(" ")).join(" + ")
}
