// The state of the interface, and what a student can do to it. It knows nothing of keys or files.
import ./bookmarks { Bookmark, Change }
import ./family { Family, Form }
import ./parts { Part }
import ./play { Play }
import ./quotations { Passage }
import ./reader { Reader }
import ./results { Results }
import ./search { Query }

// A bookmark and its sentence, unless the script no longer has that.
pub data Mark { bookmark: Bookmark, sentence: Size? }

// Work that needs a file, which main does.
pub type Request = save(Change) | print

pub type App {
  pub readonly play: Frozen<Play>,
  pub typed: Text = "",
  // The words that begin with what's typed, or the forms of the family that's typed.
  pub readonly suggestions: List<Form>,
  pub suggestion_row: Size = 0,
  pub readonly is_asking: Bool = true,
  // These always have a hit.
  pub readonly results: Frozen<Results>? = none,
  pub line_row: Size = 0,
  pub neighbor_row: Size = 0,
  pub speaker_row: Size = 0,
  pub form_row: Size = 0,
  pub shows_forms: Bool = false,
  shows_little_words: Bool = false,
  // While a scene is open, it covers the screen that it was opened from.
  pub reader: Reader? = none,
  // In the play's order.
  pub readonly marks: List<Mark>,
  pub mark_row: Size = 0,
  pub shows_marks: Bool = false,
  pub request: Request? = none,
  // A message that's shown until the next key.
  pub notice: Text = "",
}
  // The lines and the lists that are shown are always right for their query.
  claim if @results is some(found) {
    found.query.family.is_true_of(@play.value) and found.value.is_true_of(@play.words)
  }
  claim every mark in @marks { mark.sentence == mark.bookmark.sentence_in(@play.value) }

pub fn App.new(take play: Play, saved: [Bookmark]) -> App {
  claim every bookmark: Bookmark { result.has_bookmark(bookmark) == saved.has(bookmark) }

  suggestions = suggestions_for(play, "")
  marks = marks_of(play, saved)
  App { play: Frozen.of(play), suggestions, marks }
}

fn suggestions_for(play: Play, typed: Str) -> List<Form> {
  if parts.is_family(typed) {
    return Family.new(play, parts.parse(typed) catch _ { return [] }).forms
  }

  play.terms_starting_with(typed)
    .map(term => Form { terms: [term], hit_count: play.terms[term].count })
}

pub fn App.suggest(edit self) {
  @suggestions = suggestions_for(@play.value, @typed)
  @suggestion_row = 0
}

pub fn App.ask_for_word(edit self) {
  @typed.clear()
  @suggest()
  @is_asking = true
}

pub fn App.stop_asking(edit self) { @is_asking = false }

// The selected suggestion, or else the family or the several words that were typed.
fn App.chosen_parts(self) -> List<Part> {
  if not parts.is_family(@typed) and @suggestions.get(@suggestion_row) is some(word) {
    return [Part.of_word(word.spelling(@play.value))]
  }

  parts.parse(@typed)
}

fn nobody_says(typed: [Text]) -> Text {
  "Nobody says {typed.map(text => "\"{text.trim()}\"").join(" or ")} in this play."
}

pub fn App.look_up(edit self) {
  chosen = @chosen_parts() catch refusal {
    @notice = refusal.message
    return
  }

  sought = Family.new(@play.value, chosen)
  if sought.uses.is_empty() {
    @notice = nobody_says([@typed])
    return
  }

  missing = Set.of(sought.missing_parts(@play.value).map(part => part.typed))
  if not missing.is_empty() { @notice = nobody_says(missing.keys()) }
  @narrow_to(Query { family: Frozen.of(sought) })
  @is_asking = false
}

fn App.narrow_to(edit self, query: Query) {
  proved require query.family.is_true_of(@play.value)
  claim @results is some(found) and found.query == query

  found = Results.new(@play.value, query, @shows_little_words)
  (@line_row, @neighbor_row) = (0, 0)
  @speaker_row = found.speakers.find_where(row => query.speaker == row.speaker) else 0
  @results = Frozen.of(found)
}

// Narrows the lines to the selected neighbor, or undoes that.
pub fn App.toggle_neighbor(edit self) {
  // That leaves just the lines that have it, as many as its row said.
  claim if old @results is some(before)
      and before.neighbors.get(old @neighbor_row) is some(row)
      and not before.query.neighbors.has(row.term) {
    @results is some(after)
      and after.hits == search.wanted_near(@play.words, before.query, row.term)
      and after.hits.size == row.hit_count
  }

  found = @results else return
  selected = found.neighbors.get(@neighbor_row) else return
  term = selected.term
  chosen = found.query.neighbors
  neighbors = if chosen.has(term) { chosen.filter(other => other != term) } else { chosen + [term] }
  query = Query { ..found.query, neighbors }
  proof if not chosen.has(term) {
    search.narrows_by_neighbor(@play.words, found.query, term, query)
    prove selected.hit_count == found.hits.count(hit => search.is_near(@play.words, hit, term))
  }

  @narrow_to(query)
}

// Narrows the lines to the selected speaker, or undoes that.
pub fn App.toggle_speaker(edit self) {
  // That leaves just the speaker's lines with the chosen neighbors, as many as the row said.
  claim if old @results is some(before)
      and before.speakers.get(old @speaker_row) is some(row)
      and before.query.speaker != row.speaker {
    @results is some(after)
      and after.hits == search.wanted(@play.words, Query { ..before.query, speaker: row.speaker })
      and after.hits.size == row.hit_count
  }

  found = @results else return
  selected = found.speakers[@speaker_row].speaker
  speaker: Size? = if found.query.speaker == selected { none } else { selected }
  @narrow_to(Query { ..found.query, speaker })
}

pub fn App.open_forms(edit self) { (@shows_forms, @form_row) = (true, 0) }

// Leaves the selected form out, or puts it back.
pub fn App.toggle_form(edit self) {
  // That changes only whether this form is kept, and is refused just if it has every line.
  claim if old @results is some(before) and before.forms.get(old @form_row) is some(row) {
    @results is some(after)
      and after.query == Query { ..before.query, left_out: after.query.left_out }
      and every form: List<Size> {
        after.query.left_out.has(form)
          == if form == row.terms {
            not before.query.left_out.has(form)
              and before.hits.any(hit => family.form_of(@play.words, hit) != form)
          } else {
            before.query.left_out.has(form)
          }
      }
  }

  // It never takes the last line away.
  claim if old @results is some(before) and not before.hits.is_empty() {
    @results is some(after) and not after.hits.is_empty()
  }

  found = @results else return
  selected = found.forms[@form_row]
  before = found.query.left_out

  // A form that's kept has fewer lines than there are just if some line has another form.
  prove if not before.has(selected.terms) {
    (selected.hit_count < found.hits.size)
      == found.hits.any(hit => family.form_of(@play.words, hit) != selected.terms)
  } by {
    search.keeps_hits_of_form(@play.words, found.query, selected.terms)
    prove selected.hit_count
      == found.hits.count(hit => family.form_of(@play.words, hit) == selected.terms)
  }

  if before.has(selected.terms) {
    query = Query { ..found.query, left_out: before.filter(form => form != selected.terms) }
    prove if found.hits.first() is some(hit) { search.wanted(@play.words, query).has(hit) }
    @narrow_to(query)
  } else if selected.hit_count < found.hits.size {
    @narrow_to(Query { ..found.query, left_out: before + [selected.terms] })
  } else {
    @notice = "Can't leave out \"{selected.spelling(@play.value)}\": no line would remain."
  }
}

// Forms that are left out stay out.
pub fn App.show_all_lines(edit self) {
  if @results is some(found) {
    @narrow_to(Query { ..found.query, neighbors: [], speaker: none })
  }
}

pub fn App.toggle_little_words(edit self) {
  found = @results else return
  @shows_little_words = not @shows_little_words
  @results = Frozen.of(Results.new(@play.value, found.query, @shows_little_words))
  @neighbor_row = 0
}

pub fn App.open_line(edit self) {
  if @results is some(found) {
    @reader = Reader.at_word(@play.value, found.hits[@line_row].start)
  }
}

fn marks_of(play: Play, saved: [Bookmark]) -> List<Mark> {
  claim every mark in result {
    saved.has(mark.bookmark) and mark.sentence == mark.bookmark.sentence_in(play)
  }

  claim every bookmark in saved { result.any(mark => mark.bookmark == bookmark) }

  marks = saved.map(bookmark => Mark { bookmark, sentence: bookmark.sentence_in(play) })
  marks.sorted_by(mark => mark.sentence else play.sentences.size)
}

pub fn App.is_marked(self, sentence: Size) -> Bool { @marks.any(mark => mark.sentence == sentence) }

pub spec fn App.has_bookmark(self, bookmark: Bookmark) -> Bool {
  @marks.any(mark => mark.bookmark == bookmark)
}

fn App.change_bookmarks(edit self, change: Change) {
  claim @request == :save(change)
  claim every bookmark: Bookmark {
    @has_bookmark(bookmark)
      == (change == :add(bookmark)
        or ((old self).has_bookmark(bookmark) and change != :remove(bookmark)))
  }

  var kept = @marks.map(mark => mark.bookmark)
  bookmarks.apply(edit kept, change)
  @marks = marks_of(@play.value, kept)
  @request = :save(change)
}

pub fn App.toggle_mark(edit self, sentence: Size) {
  // It marks or unmarks this sentence, and leaves every other bookmark, even one that's flagged.
  claim @is_marked(sentence) != (old self).is_marked(sentence)
  claim every mark in old @marks { mark.sentence == sentence or @has_bookmark(mark.bookmark) }
  claim every mark in @marks {
    mark.sentence == sentence or (old self).has_bookmark(mark.bookmark)
  }

  bookmark = Bookmark.new(@play.value, sentence)

  // A sentence has just one possible bookmark, so that's the one to add or to remove.
  prove every mark in @marks { (mark.sentence == sentence) == (mark.bookmark == bookmark) } by {
    bookmarks.is_only_bookmark(@play.value, mark.bookmark, sentence)
  }

  @change_bookmarks(if @is_marked(sentence) { :remove(bookmark) } else { :add(bookmark) })
}

pub fn App.remove_selected_mark(edit self) {
  claim every mark in old @marks {
    @has_bookmark(mark.bookmark) == ((old @marks).get(old @mark_row)?.bookmark != mark.bookmark)
  }

  if @marks.get(@mark_row) is some(mark) { @change_bookmarks(:remove(mark.bookmark)) }
}

pub fn App.open_selected_mark(edit self) {
  if @marks.get(@mark_row)?.sentence is some(sentence) {
    @reader = Reader.at_sentence(@play.value, sentence)
  }
}

pub fn App.stale_mark_count(self) -> Size { @marks.count(mark => mark.sentence is none) }

fn App.marked_passages(self) -> List<Passage> {
  claim every number, sentence in @play.sentences {
    if @is_marked(number) {
      result.any(passage => passage.holds(sentence))
    } else {
      result.all(passage => passage.span.is_apart_from(sentence.span))
    }
  }

  quotations.passages(@play.value, Set.of(@marks.filter_map(mark => mark.sentence)))
}

pub fn App.quotation_sheet(self) -> Text { quotations.sheet(@play.value, @marked_passages()) }
