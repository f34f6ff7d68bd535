// How a script writes its labels. One line can't show whether "Horatio." names a speaker or is
// spoken, so each candidate is judged by the habits of the whole script.
import ./labels { Candidate, Ending, Form }
import ./layout { Line }
import ./names { Roster, Trust }
import ./sightings { Position, Sighting }

pub type Habits {
  form: Form,
  indent: Size,
  // Whether blank lines separate its speeches, and whether they don't. A script shows neither if
  // each of its labels follows a heading or a direction.
  is_spaced: Bool,
  pub readonly is_unspaced: Bool,
  // The names that are confirmed, or appear in the usual form, where a speech would begin.
  pub readonly speakers: Roster,
  // Those of them that appear in italics or bold, if most labels do.
  emphasized_speakers: Roster? = none,
}

fn commonest<T: Key + Copy + Owned>(items: [T]) -> T? {
  var counts = Map<T, Int>()
  for item in items { counts.increment(item) }
  counts.entry_list().max_by(entry => entry.value)?.key
}

fn commonest_form(found: [Sighting]) -> Form? {
  form = try commonest(found.map(seen => seen.candidate.form))

  // A name such as "K" is in capitals in any script, so it can't show the habit by itself.
  speakers = sightings.names_of(found.filter(seen => seen.candidate.form == form))
  is_one_initial = speakers.keys.size == 1 and speakers.keys.all(key => key.char_count() == 1)
  plain = Form { ..form, is_in_capitals: false }
  if is_one_initial and found.any(seen => seen.candidate.form == plain) { plain } else { form }
}

// A title page says nothing about how the play itself is laid out, unless it's all that there is.
// `found` is in the order of its lines.
pub fn Habits.of_play(found: [Sighting], lines: [Line]) -> Habits? {
  front_end = layout.front_end(lines)
  later = found[found.partition_point(seen => seen.at < front_end)..]
  Habits.of(if later.is_empty() { found } else { later })
}

fn Habits.of(found: [Sighting]) -> Habits? {
  // A direction that wraps may have a name at the start of a line.
  unenclosed = found.filter(seen => seen.position is not :in_brackets)
  form = try (commonest_form(unenclosed) else commonest_form(found))
  usual = found.filter(seen => seen.candidate.form == form)
  (spaced, unspaced) = sightings.count_spaced_and_unspaced(usual)
  is_spaced = spaced > 0 and spaced >= unspaced
  sure = usual.filter(seen => {
    may_begin_speech(seen.position, is_spaced) and not seen.candidate.needs_plain_label()
  })

  confirmed = found.filter(seen => {
    may_begin_speech(seen.position, is_spaced) and seen.candidate.trust.is_confirmed()
  })

  emphasized = sure.filter(seen => seen.candidate.is_emphasized)
  is_emphasized = emphasized.size * 2 > sure.size
  Habits {
    form,
    indent: try commonest(usual.map(seen => seen.candidate.indent)),
    is_spaced,
    is_unspaced: unspaced > spaced,
    speakers: sightings.names_of(sure + confirmed),
    emphasized_speakers: if is_emphasized { sightings.names_of(emphasized) } else { none },
  }
}

// The habits of a script like The Crucible, for trying whether a script has manners.
pub fn Habits.with_colons() -> Habits {
  Habits {
    form: Form { is_in_capitals: true, ending: :colon },
    indent: 0,
    is_spaced: true,
    is_unspaced: false,
    speakers: Roster {},
  }
}

pub fn Habits.ending(self) -> Ending { @form.ending }

pub fn Habits.has_colons(self) -> Bool { @form.ending is :colon }

pub fn Habits.has_single_spaces(self) -> Bool { @form.ending is :space }

pub fn Habits.has_gaps(self) -> Bool { @form.ending is :gap }

// Whether its labels look like "Exe." or "Jack."
pub fn Habits.looks_like_sentences(self) -> Bool {
  @form.ending is :period and not @form.is_in_capitals
}

table may_begin_speech(position: Position, is_spaced: Bool) -> Bool {
  :after_blank or :after_break      | _     => true
  :after_sentence or :mid_paragraph | false => true
  _                                 | _     => false
}

pub fn Habits.may_begin_speech(self, position: Position) -> Bool {
  may_begin_speech(position, @is_spaced)
}

pub fn Habits.is_usual(self, candidate: Candidate) -> Bool { candidate.form == @form }

// Whether a candidate is in the script's usual form, and that form couldn't be a title's.
pub fn Habits.is_unmistakable(self, candidate: Candidate) -> Bool {
  @is_usual(candidate) and @form.ending is :period | :colon
}

pub fn Habits.accepts(self, seen: Sighting) -> Bool {
  (candidate, position) = (seen.candidate, seen.position)
  form = candidate.form
  is_known = @speakers.has(candidate.name)
  may_begin = may_begin_speech(position, @is_spaced)
  opens_paragraph = position.opens_paragraph()
  if form.is_in_capitals and form.ending is :colon and (form == @form or is_known) { return true }
  if position is :in_brackets { return false }

  if candidate.needs_plain_label() { return false }  // The other labels decide these.
  if (form.is_in_capitals or candidate.trust.is_confirmed()) and form.ending == @form.ending {
    return may_begin or is_known or position is :after_sentence
  }

  match form.ending {
    :space => may_begin and is_known
    _ if form.is_in_capitals => opens_paragraph or (may_begin and is_known)
    :colon =>
      @form.ending is :colon and (is_known or opens_paragraph or (may_begin and form == @form))
    :gap => may_begin and (@form.ending is :gap or (is_known and not @form.is_in_capitals))
    // Any short sentence looks like this form, so it needs the script's italics, and within a
    // paragraph its indent.
    :period => form == @form
      and (candidate.is_emphasized or (@emphasized_speakers?.has(candidate.name) else true))
      and (opens_paragraph or (may_begin and candidate.indent == @indent))
  }
}

// "LIEUT. KAFFEE" is one name, but "ANN. WARNING" isn't if ANN is a speaker.
pub fn Habits.rules_out(self, name: Str, trust: Trust) -> Bool {
  trust is :doubtful and not @speakers.has(name) and @speakers.has(name.cut('.').0)
}
