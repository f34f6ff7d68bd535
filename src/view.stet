// What each screen shows, and what each key does.
import extra/term_ui as ui
import extra/tui { Style }
import ./app { App }

const muted = Style { dim: true }

// This runs several times for each key, so it changes the state only inside a handler.
pub fn show(edit app: App) {
  search_screen(edit app)
  ui.key_help()
}

fn search_screen(edit app: App) {
  ui.panel("Find a word", padding: (1, 0), () => {
    _ = ui.text_input("word", edit app.typed, placeholder: "Type a word, and press Enter")
    if ui.has_changed("typed", app.typed) { app.suggest() }
    ui.separator()
    app.suggestion_row = ui.list(
      "suggestions",
      app.suggestions.size,
      app.suggestion_row,
      takes_focus: false,
      row => {
        term = app.play.terms[app.suggestions[row]]
        ui.label("{term.count.with_commas().pad_start(7)}  {term.key}")
      },
    )
    words = app.play.words.size.with_noun("word", "words")
    ui.label(
      "{words}, spoken by {app.play.speakers.size.with_noun("speaker", "speakers")}",
      style: muted,
    )
  })

  if ui.is_pressed(:escape, help: "quit") { ui.quit() }
}
