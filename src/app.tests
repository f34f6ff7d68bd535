// Compares the app with a plain model, which knows how its play was written and never reads a
// script.

// With so few, words are often near each other, and sentences are often repeated.
type Term = blood | bloody | hand | night | the
type Name = ann | bob | eve

type Saying = List<Term> where 1 <= it.size <= 8

data Speech { name: Name, sayings: List<Saying>, begins_scene: Bool } where 1 <= sayings.size <= 3

type Speeches = List<Speech> where 1 <= it.size <= 8

data Use { term: Term, name: Name, speech: Int, sentence: Int }
data Sought { term: Term, has_star: Bool = false }

type Phrase = List<Sought> where 1 <= it.size <= 3
type Phrases = List<Phrase> where 1 <= it.size <= 3

// The positions of a match's first and last words.
data Line { first: Int, last: Int }
data Quotation { text: Text, citation: Text, speech: Int }

type Model {
  script: Text = "ACT 1\nSCENE 1\n",
  spoken: List<Use> = [],
  sentences: List<Quotation> = [],
  phrases: List<Phrase> = [],
  left_out: List<List<Term>> = [],
  neighbors: List<Term> = [],
  speaker: Name? = none,
  shows_little_words: Bool = false,
  marked: Set<Int> = Set(),
}

fn Model.new(speeches: [Speech]) -> Model {
  var model = Model {}, scene = 1
  for number, speech in speeches {
    if speech.begins_scene {
      scene += 1
      model.script.add("SCENE {scene}\n")
    }

    label = speech.name.name.upper_ascii()
    model.script.add("{label}: [Blood on the hand.]")
    for saying in speech.sayings {
      sentence = model.sentences.size
      model.spoken += saying.map(term => Use { term, name: speech.name, speech: number, sentence })
      spelled = saying.map(term => term.name).join(" ")
      text = "{spelled[..1].upper_ascii()}{spelled[1..]}!"
      model.sentences.push(Quotation {
        text,
        citation: "Act 1, Scene {scene}, {label}",
        speech: number,
      })

      model.script.add(" {text}")
    }

    model.script.add("\n")
  }

  model
}

fn Model.is_said(self, term: Term, at: Int, speech: Int) -> Bool {
  @spoken.get(at) is some(use) and use.term == term and use.speech == speech
}

fn Sought.terms(self) -> List<Term> {
  if @has_star and @term is :blood { [:blood, :bloody] } else { [@term] }
}

fn Model.matches_of(self, phrase: [Sought]) -> List<Line> {
  List
    .filled_by(@spoken.size, at => Line { first: at, last: at + phrase.size - 1 })
    .filter(line => {
      every offset, sought in phrase {
        sought.terms().any(term => @is_said(term, line.first + offset, @spoken[line.first].speech))
      }
    })
}

fn Model.uses_of(self, phrases: [Phrase]) -> List<Line> {
  found = Set.of(phrases.flat_map(phrase => @matches_of(phrase))).keys()
  found
    .filter(line => not found.any(other => {
      other != line and other.first <= line.first and line.last <= other.last
    }))
    .sorted_by(line => line.first)
}

fn Model.is_near(self, line: Line, term: Term) -> Bool {
  any distance in 1..=5 {
    @is_said(term, line.first - distance, @spoken[line.first].speech)
      or @is_said(term, line.last + distance, @spoken[line.first].speech)
  }
}

fn Model.form_of(self, line: Line) -> List<Term> {
  @spoken[line.first..line.last + 1].map(use => use.term)
}

fn Model.lines_by(self, speaker: Name?) -> List<Line> {
  @lines_of_any_form(speaker).filter(line => not @left_out.has(@form_of(line)))
}

fn Model.form_rows(self) -> List<(List<Term>, Int)> {
  all = @uses_of(@phrases).map(line => @form_of(line))
  narrowed = @lines_of_any_form(@speaker).map(line => @form_of(line))
  Set.of(all)
    .keys()
    .sorted_by(form => (-all.count(other => other == form), all.find(form) else panic("it's used")))
    .map(form => (form, Int(narrowed.count(other => other == form))))
}

fn Model.lines_of_any_form(self, speaker: Name?) -> List<Line> {
  @uses_of(@phrases).filter(line => {
    @neighbors.all(term => @is_near(line, term))
      and (speaker is none or speaker == @spoken[line.first].name)
  })
}

fn Model.sheet(self) -> Text {
  var sheet = ""
  for number, sentence in @sentences {
    if not @marked.has(number) { continue }
    goes_on = @marked.has(number + 1) and @sentences[number + 1].speech == sentence.speech
    sheet.add(
      if goes_on { "{sentence.text} " } else { "{sentence.text}\n    -- {sentence.citation}\n\n" }
    )
  }

  sheet
}

fn App.found(self) -> Frozen<Results> { @results else panic("a word has been looked up") }

fn App.term(self, number: Size) -> Term {
  Term.from_name(@play.terms[number].key) else panic("it's a term")
}

fn App.neighbor_rows(self) -> List<(Term, Int)> {
  @found().neighbors.map(row => (@term(row.term), Int(row.hit_count)))
}

fn App.form_rows(self) -> List<(List<Term>, Int)> {
  @found().forms.map(row => (row.terms.map(term => @term(term)), Int(row.hit_count)))
}

fn App.speaker_rows(self) -> List<(Name, Int, Int)> {
  @found().speakers.map(row => {
    name = Name.from_name(@play.speakers[row.speaker].lower_ascii()) else panic("it's a name")
    (name, Int(row.hit_count), Int(row.word_count))
  })
}

fn expect_same(app: App, model: Model) {
  lines = model.lines_by(model.speaker)
  expect app.found().hits.map(hit => Line { first: hit.start, last: hit.end - 1 }) == lines
  expect not lines.is_empty()

  neighbors = Term.all
    .filter(term => term is not :the or model.shows_little_words or model.neighbors.has(term))
    .map(term => (term, Int(lines.count(hit => model.is_near(hit, term)))))
  expect app.neighbor_rows().sorted_by(row => Int(row.0)) == neighbors.filter(row => row.1 > 0)
  expect app.neighbor_rows()
    .map(
      ((term, count)) => (
        not model.neighbors.has(term),
        -count,
        model.spoken.count(use => use.term == term),
      )
    )
    .is_sorted()

  speakers = Name.all
    .map(
      name => (
        name,
        Int(model.lines_by(name).size),
        Int(model.spoken.count(use => use.name == name)),
      )
    )
    .filter(row => row.1 > 0)
    .sorted_by(
      ((name, hit_count, total)) => (-F64(hit_count) / F64(total), model.lines_by(name)[0].first)
    )
  expect app.speaker_rows() == speakers
  expect app.form_rows() == model.form_rows()
  expect app.form_rows().filter(row => not model.left_out.has(row.0)).sum(row => row.1)
    == lines.size
  expect app.quotation_sheet() == model.sheet()
}

// The numbers pick rows.
type Action =
  | look_up(Term, Term?)
  | look_up_family(Phrases)
  | neighbor(u8)
  | speaker(u8)
  | form(u8)
  | show_all
  | little_words
  | mark(u8)
  | restart

fn spelled(phrase: [Sought]) -> Text {
  phrase.map(sought => "{sought.term.name}{if sought.has_star { "*" } else { "" }}").join(" ")
}

fn search_for_family(edit app: App, edit model: Model, phrases: [Phrase]) {
  app.ask_for_word()
  app.notice.clear()
  app.typed = phrases.map(phrase => spelled(phrase)).join(" + ")
  app.suggest()

  // If nobody says a word that's typed by itself, Enter takes the suggestion that begins with it.
  takes_suggestion = app.typed == "blood" and not model.spoken.any(use => use.term is :blood)
  meant: List<Phrase> = if takes_suggestion { [[Sought { term: :bloody }]] } else { copy phrases }
  app.look_up()
  expect app.is_asking == model.uses_of(meant).is_empty()
  if not app.is_asking {
    (model.phrases, model.left_out, model.neighbors, model.speaker) = (meant, [], [], none)
    for phrase in meant {
      expect app.notice.contains("\"{spelled(phrase)}\"") == model.matches_of(phrase).is_empty()
    }
  }
}

fn search_for(edit app: App, edit model: Model, phrase: [Term]) {
  search_for_family(edit app, edit model, [phrase.map(term => Sought { term })])
}

fn perform(action: Action, edit app: App, edit model: Model, saved: [Bookmark]) {
  match action {
    :look_up(first, some(second)) => search_for(edit app, edit model, [first, second])
    :look_up(term, none) => search_for(edit app, edit model, [term])
    :look_up_family(phrases) => search_for_family(edit app, edit model, phrases)
    :neighbor(pick) => {
      rows = app.neighbor_rows()
      app.neighbor_row = pick % max(rows.size, 1)
      if rows.get(app.neighbor_row) is some((term, _)) {
        others = model.neighbors.filter(other => other != term)
        model.neighbors = if model.neighbors.has(term) { others } else { others + [term] }
      }

      app.toggle_neighbor()
    }
    :speaker(pick) => {
      app.speaker_row = pick % app.speaker_rows().size
      name = app.speaker_rows()[app.speaker_row].0
      model.speaker = if model.speaker == name { none } else { name }
      app.toggle_speaker()
    }
    :form(pick) => {
      app.form_row = pick % app.form_rows().size
      form = app.form_rows()[app.form_row].0
      others = model.left_out.filter(other => other != form)
      is_refused = model.lines_by(model.speaker).all(line => model.form_of(line) == form)
      if not is_refused {
        model.left_out = if model.left_out.has(form) { others } else { others + [form] }
      }

      app.notice.clear()
      app.toggle_form()
      expect app.notice.contains("no line would remain") == is_refused
    }
    :show_all => {
      (model.neighbors, model.speaker) = ([], none)
      app.show_all_lines()
    }
    :little_words => {
      model.shows_little_words = not model.shows_little_words
      app.toggle_little_words()
    }
    :mark(pick) => {
      lines = model.lines_by(model.speaker)
      app.line_row = pick % lines.size
      sentence = model.spoken[lines[app.line_row].first].sentence
      if not model.marked.add(sentence) { _ = model.marked.swap_remove(sentence) }
      app.open_line()
      app.toggle_mark(app.reader?.sentence else panic("the scene is open"))
    }
    :restart => {
      app = App.new(Play.new(model.script), saved)
      model.shows_little_words = false
      search_for(edit app, edit model, [model.spoken[0].term])
    }
  }
}

fn expect_same_throughout(speeches: [Speech], actions: [Action]) {
  var model = Model.new(speeches), saved = List<Bookmark>()
  var app = App.new(Play.new(model.script), saved)
  for action in [Action.restart] + actions {
    perform(action, edit app, edit model, saved)
    if app.request.take() is some(:save(change)) { bookmarks.apply(edit saved, change) }
    expect_same(app, model)
  }
}

test "the lines, the lists and the sheet agree with a plain model" (
  speeches: Speeches,
  actions: List<Action>,
) {
  set_time_limit(120s)
  expect_same_throughout(speeches, actions)
}

// Few of the searches above have several forms, and last long enough to lose some.
test "pruning and narrowing a large family agree with the model" (
  speeches: Speeches,
  phrase: Phrase,
  picks: List<u8>,
) {
  set_time_limit(120s)
  large: Phrases = [phrase, [Sought { term: :blood, has_star: true }], [Sought { term: :hand }]]
  actions = picks.map(pick => match pick % 7 {
    0..=2 => Action.form(pick / 7)
    3..=4 => Action.neighbor(pick / 7)
    5 => Action.speaker(pick / 7)
    else => Action.show_all
  })

  expect_same_throughout(speeches, [Action.look_up_family(large)] + actions)
}
