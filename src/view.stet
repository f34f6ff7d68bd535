// What each screen shows, and what each key does.
import extra/term_ui as ui
import extra/tui { Style, StyledRange }
import ./app { App }
import ./excerpts
import ./play { Play }
import ./results { Results }

const muted = Style { dim: true }

// This runs several times for each key, so it changes the state only inside a handler.
pub fn show(edit app: App) {
  ui.intercept_keys(_ => {
    app.notice.clear()
    false
  })

  if not app.is_asking and app.results is some(found) {
    concordance_screen(edit app, found.value)
  } else {
    search_screen(edit app)
  }

  if app.notice.is_empty() {
    ui.key_help()
  } else {
    ui.text(app.notice, style: Style { bold: true })
  }
}

fn search_screen(edit app: App) {
  ui.panel("Find a word", padding: (1, 0), () => {
    if ui.text_input("word", edit app.typed, placeholder: "Type a word, and press Enter") {
      app.look_up()
    }

    if ui.has_changed("typed", app.typed) { app.suggest() }
    ui.separator()
    app.suggestion_row = ui.list(
      "suggestions",
      app.suggestions.size,
      app.suggestion_row,
      takes_focus: false,
      row => {
        term = app.play.terms[app.suggestions[row]]
        ui.label("{term.count.with_commas().pad_start(7)}  {term.key}")
      },
    )
    words = app.play.words.size.with_noun("word", "words")
    ui.label(
      "{words}, spoken by {app.play.speakers.size.with_noun("speaker", "speakers")}",
      style: muted,
    )
  })

  if app.results is none and ui.is_pressed(:escape, help: "quit") { ui.quit() }
  if app.results is not none and ui.is_pressed(:escape, help: "back") { app.stop_asking() }
}

fn concordance_screen(edit app: App, found: Results) {
  ui.autofocus("lines")
  lines_panel(edit app, found)
  sentence_panel(app.play.value, found, found.hits[app.line_row])
  if ui.is_pressed(:char('/'), help: "word") { app.ask_for_word() }
  if ui.is_pressed(:char('q'), help: "quit") { ui.quit() }
}

// A narrower panel gives all of its room to the text.
const min_columns_for_speakers = 70

fn lines_panel(edit app: App, found: Results) {
  ui.panel(found.title(app.play.value), width: :fill, () => ui.with_size((columns, _) => {
    app.line_row = ui.list("lines", found.hits.size, app.line_row, row => {
      line(app, found, found.hits[row], columns >= min_columns_for_speakers)
    })
  }))
}

fn line(app: App, found: Results, hit: Size, shows_speaker: Bool) {
  play = app.play.value
  speech = play.words[hit].speech
  scene = play.scene_of(speech)
  ui.row(gap: 1, () => {
    ui.label(scene.place.short_title(), style: muted, width: :fixed(5))
    if shows_speaker {
      ui.label(play.speeches[speech].name, style: Style { color: :cyan }, width: :fixed(12))
    }

    ui.canvas(height: :fixed(1), (edit frame) => {
      excerpts.draw_centered(
        edit frame,
        play,
        found.span_of(play, hit),
        scene.span(),
        highlights(play, found, hit),
      )
    })
  })
}

fn highlights(play: Play, found: Results, hit: Size) -> List<StyledRange> {
  [excerpts.styled(found.span_of(play, hit), excerpts.hit_style)]
}

// The selected line's citation, and the sentence that a bookmark would quote.
fn sentence_panel(play: Play, found: Results, hit: Size) {
  sentence = play.sentences[play.sentence_of(hit)]
  ui.panel(play.citation(sentence.speech), height: :fixed(5), padding: (1, 0), () => {
    ui.styled_text(
      excerpts.flattened(excerpts.runs(play, sentence.span, highlights(play, found, hit)))
    )
  })
}
