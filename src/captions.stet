// Captions are the lines such as "Time: Late at night." They're directions, unless they're part of
// a speech, a scene's heading, or the label of someone who enters.
import ./labels
import ./layout { Line }
import ./names { Name, Roster }
import ./punctuation { decoration, emphasis, padding }
import ./sightings
import ./wording
import ./words

const caption_titles: List<Text> = ["SCENE", "SETTING", "TIME", "PLACE", "AT RISE"]

// The title and the rest of a line such as "At Rise: Ann is asleep."
fn cut(line: Str) -> (Str, Str)? {
  (before, some(after)) = line.cut(':') else return none
  title = before.trim_chars(decoration)
  if not words.is_capitalized(title) { return none }
  if not caption_titles.has(title.upper_ascii().trim_prefix("THE ")) { return none }
  (title, after.trim_chars(decoration))
}

// Whether a line looks like a caption. Without a colon, that takes a title in capitals by itself,
// or SCENE and another mark, as in "SCENE. A room."
pub fn is_caption(line: Str) -> Bool {
  if cut(line) is not none { return true }
  text = line.trim_chars(padding)
  is_setting = text.strip_prefix("SCENE") is some(setting)
    and (setting.starts_with(".")
      or (punctuation.begins_with_dash_or(setting, ",") and not wording.sounds_spoken(setting)))
  (is_setting or caption_titles.has(text)) and not text.has('[')
}

// Whether the number in a line such as "SCENE: 10 Downing Street" begins a setting, so that the
// line is no heading. `before` is what's between "SCENE" and the number. If that has a mark, a
// scene's number ends its line, or has a mark of its own before its title.
pub fn number_begins_setting(before: Str, number: Int, after: Str) -> Bool {
  if not punctuation.has_dash_or(before, ":.,") { return false }

  // It may be a year, and "SCENE: 3.2" has its act too.
  rest = after.trim_start_chars(emphasis).trim_suffix(".")
  if rest is "" | ":" or rest.strip_prefix(".")?.to_int() is not none { return number >= 1000 }

  // These are within a word in "10:30" and "TWO-ROOM FLAT". The longest dash never is.
  is_joined = [".", ":", "-", "–"].any(mark => {
    rest.strip_prefix(mark) is some(next) and not words.split(next.first_chars(1)).is_empty()
  })

  number >= 100 or is_joined or not punctuation.is_set_off(rest)
}

// Whether what looks like a name and its manner is a caption, as in "SETTING - A room: dark."
pub fn is_caption_before_dash(name: Name, line: Str, speakers: Roster) -> Bool {
  caption_titles.has(name.text)
    and labels.after_dash(line[name.end..]) is not none
    and not speakers.has(name.text)
}

// A line of speech may begin as a caption does, as in "Time: that old thief". Each that may have is
// judged as any other line is.
pub fn unmark_spoken(script: Str, edit lines: [Line]) {
  for at in 0..lines.size {
    if lines[at].kind is not :direction { continue }
    text = lines[at].span.text_in(script)
    (title, rest) = cut(text) else continue
    (goes_on, sounds_spoken) = (words.begins_in_lower_case(rest), wording.sounds_spoken(rest))
    may_be_spoken = match sightings.position(script, lines, at, []) {
      :after_blank | :after_break => goes_on and sounds_spoken
      :after_sentence => goes_on or sounds_spoken
      :mid_paragraph | :in_brackets => true
    }

    if may_be_spoken and not words.is_in_capitals(title) {
      lines[at].kind = if labels.parse(text) is some(candidate) { :label(candidate) } else { :text }
    }
  }
}

// Marks the captions that were taken for labels, and the lines that a caption runs on to.
// `entrants` has the names that enter.
pub fn mark(script: Str, edit lines: [Line], entrants: Roster) {
  for at in 0..lines.size {
    if lines[at].kind is not :label(_) | :direction { continue }
    (title, rest) = cut(lines[at].span.text_in(script)) else continue
    if lines[at].kind is :label(_) and entrants.has(title) { continue }
    runs_on = rest.is_empty() or wording.evidently_breaks_off(lines[at].span.text_in(script))
    end = if runs_on { layout.run_end(lines, at + 1, kind => kind is not :text) } else { at + 1 }
    layout.mark(edit lines[at..end], :direction)
  }
}
