// How a script writes its labels. One line can't show whether "Horatio." names a speaker or is
// spoken, so each candidate is judged by the habits of the whole script.
import ./labels { Candidate, Form, Position }
import ./names { Roster, Trust }

// How a script writes its labels.
pub type Habits {
  form: Form,
  indent: Size,
  // Whether blank lines separate its speeches, and whether they don't. A script shows neither if
  // each of its labels follows a heading or a direction.
  is_spaced: Bool,
  pub readonly is_unspaced: Bool,
  // The names that are confirmed, or appear in the usual form, where a speech would begin.
  pub readonly speakers: Roster,
  // Those of them that appear in italics or bold, if most labels do.
  emphasized_speakers: Roster? = none,
}

fn commonest<T: Key + Copy + Owned>(items: [T]) -> T? {
  var counts = Map<T, Int>()
  for item in items { counts.increment(item) }
  counts.entry_list().max_by(entry => entry.value)?.key
}

fn commonest_form(found: [(Candidate, Position)]) -> Form? {
  form = try commonest(found.map(((candidate, _)) => candidate.form))

  // A name such as "K" is in capitals in any script, so it can't show the habit by itself.
  keys = names_of(found.filter(((candidate, _)) => candidate.form == form)).keys.keys()
  is_one_initial = keys is [only] and only.char_count() == 1
  plain = Form { ..form, is_in_capitals: false }
  if is_one_initial and found.any(((candidate, _)) => candidate.form == plain) {
    plain
  } else {
    form
  }
}

pub fn Habits.of(found: [(Candidate, Position)]) -> Habits? {
  // A direction that wraps may have a name at the start of a line.
  unenclosed = found.filter(((_, position)) => position is not :in_brackets)
  form = try (commonest_form(unenclosed) else commonest_form(found))
  usual = found.filter(((candidate, _)) => candidate.form == form)
  spaced = usual.count(((_, position)) => position is :after_blank)
  unspaced = usual.count(((_, position)) => position is :after_sentence | :mid_paragraph)
  is_spaced = spaced > 0 and spaced >= unspaced
  sure = usual.filter(((candidate, position)) => {
    may_begin_speech(position, is_spaced) and not candidate.needs_plain_label()
  })

  confirmed = found.filter(((candidate, position)) => {
    candidate.trust.is_confirmed() and may_begin_speech(position, is_spaced)
  })

  emphasized = sure.filter(((candidate, _)) => candidate.is_emphasized)
  Habits {
    form,
    indent: try commonest(usual.map(((candidate, _)) => candidate.indent)),
    is_spaced,
    is_unspaced: unspaced > spaced,
    speakers: names_of(sure + confirmed),
    emphasized_speakers: if emphasized.size * 2 > sure.size { names_of(emphasized) } else { none },
  }
}

fn names_of(found: [(Candidate, Position)]) -> Roster {
  Roster.of(found.map(((candidate, _)) => candidate.name))
}

// The habits of a script like The Crucible, for trying whether a script has manners.
pub fn Habits.with_colons() -> Habits {
  Habits {
    form: Form { is_in_capitals: true, ending: :colon },
    indent: 0,
    is_spaced: true,
    is_unspaced: false,
    speakers: Roster {},
  }
}

pub fn Habits.has_colons(self) -> Bool { @form.ending is :colon }

pub fn Habits.has_single_spaces(self) -> Bool { @form.ending is :space }

pub fn Habits.has_gaps(self) -> Bool { @form.ending is :gap }

// Whether its labels look like "Exe." or "Jack."
pub fn Habits.looks_like_sentences(self) -> Bool {
  @form.ending is :period and not @form.is_in_capitals
}

table may_begin_speech(position: Position, is_spaced: Bool) -> Bool {
  :after_blank or :after_break      | _     => true
  :after_sentence or :mid_paragraph | false => true
  _                                 | _     => false
}

pub fn Habits.may_begin_speech(self, position: Position) -> Bool {
  may_begin_speech(position, @is_spaced)
}

pub fn Habits.is_usual(self, candidate: Candidate) -> Bool { candidate.form == @form }

// Whether a candidate is in the script's usual form, and that form couldn't be a title's.
pub fn Habits.is_unmistakable(self, candidate: Candidate) -> Bool {
  @is_usual(candidate) and @form.ending is :period | :colon
}

pub fn Habits.accepts(self, candidate: Candidate, position: Position) -> Bool {
  form = candidate.form
  is_known = @speakers.has(candidate.name)
  may_begin = may_begin_speech(position, @is_spaced)
  opens_paragraph = position is :after_blank | :after_break
  if form.is_in_capitals and form.ending is :colon and (form == @form or is_known) { return true }
  if position is :in_brackets { return false }

  if candidate.needs_plain_label() { return false }  // The other labels decide these.
  if (form.is_in_capitals or candidate.trust.is_confirmed()) and form.ending == @form.ending {
    return may_begin or is_known or position is :after_sentence
  }

  match form.ending {
    :space => may_begin and is_known
    _ if form.is_in_capitals => opens_paragraph or (may_begin and is_known)
    :colon =>
      @form.ending is :colon and (is_known or opens_paragraph or (may_begin and form == @form))
    :gap => may_begin and (@form.ending is :gap or (is_known and not @form.is_in_capitals))
    // Any short sentence looks like this form, so it needs the script's italics, and within a
    // paragraph its indent.
    :period => form == @form
      and (candidate.is_emphasized or (@emphasized_speakers?.has(candidate.name) else true))
      and (opens_paragraph or (may_begin and candidate.indent == @indent))
  }
}

// "LIEUT. KAFFEE" is one name, but "ANN. WARNING" isn't if ANN is a speaker.
pub fn Habits.rules_out(self, name: Str, trust: Trust) -> Bool {
  trust is :doubtful and not @speakers.has(name) and @speakers.has(name.cut('.').0)
}

// The candidate is from `labels.parse_whole_name`.
pub fn Habits.accepts_whole_name(self, candidate: Candidate, position: Position) -> Bool {
  if candidate.form.ending != @form.ending or position is :in_brackets { return false }
  @speakers.has(candidate.name)
    or (may_begin_speech(position, @is_spaced)
      and (candidate.trust is :evident or candidate.form.is_in_capitals)
      and not @rules_out(candidate.name, candidate.trust))
}
