// What each screen shows, and what each key does.
import extra/term_ui as ui
import extra/tui { Frame, Style, StyledRange }
import ./app { App, Mark }
import ./excerpts
import ./family { Hit }
import ./play { Play }
import ./reader { Reader, Viewport }
import ./results { Results }
import ./search

const muted = Style { dim: true }
const mark_style = Style { color: :magenta, bold: true }
const mark_sign = "*"

// This runs several times for each key, so it changes the state only inside a handler.
pub fn show(edit app: App) {
  ui.intercept_keys(_ => {
    app.notice.clear()
    false
  })

  shown = copy app.results
  if app.reader is some(reader) {
    scene_screen(edit app, reader)
  } else if app.shows_marks {
    bookmarks_screen(edit app)
  } else if not app.is_asking and shown is some(found) {
    concordance_screen(edit app, found.value)
  } else {
    search_screen(edit app)
  }

  if app.notice.is_empty() {
    ui.key_help()
  } else {
    ui.text(app.notice, style: Style { bold: true })
  }
}

fn search_screen(edit app: App) {
  ui.panel("Find a word", padding: (1, 0), () => {
    if ui.text_input("word", edit app.typed, placeholder: "Type a word, and press Enter") {
      app.look_up()
    }

    if ui.has_changed("typed", app.typed) { app.suggest() }
    ui.separator()
    app.suggestion_row = ui.list(
      "suggestions",
      app.suggestions.size,
      app.suggestion_row,
      takes_focus: false,
      row => {
        form = app.suggestions[row]
        ui.label("{form.hit_count.with_commas().pad_start(7)}  {form.spelling(app.play.value)}")
      },
    )
    words = app.play.words.size.with_noun("word", "words")
    ui.label(
      "{words}, spoken by {app.play.speakers.size.with_noun("speaker", "speakers")}",
      style: muted,
    )
  })

  if app.results is none and ui.is_pressed(:escape, help: "quit") { ui.quit() }
  if app.results is not none and ui.is_pressed(:escape, help: "back") { app.stop_asking() }
}

const side_columns = 33

fn help_if(is_shown: Bool, help: Str) -> Str {
  if is_shown { help } else { "" }
}

fn concordance_screen(edit app: App, found: Results) {
  ui.autofocus("lines")
  ui.row(() => {
    ui.with_size((columns, _) => lines_panel(edit app, found, columns))
    ui.column(width: :fixed(side_columns), () => {
      neighbors_panel(edit app, found)
      speakers_panel(edit app, found)
    })
  })

  sentence_panel(app.play.value, found, found.hits[app.line_row])
  if found.query.is_narrowed() and ui.is_pressed(:escape, help: "all") { app.show_all_lines() }

  if ui.is_pressed(:char('f'), help: "forms") { app.open_forms() }

  // The side lists need the line of help for their own keys.
  is_on_lines = ui.has_focus("lines")
  if ui.is_pressed(:char('b'), help: help_if(is_on_lines, "mark")) {
    app.toggle_mark(app.play.sentence_of(found.hits[app.line_row].start))
  }

  if ui.is_pressed(:char('v'), help: help_if(is_on_lines, "marks")) { app.shows_marks = true }
  if ui.is_pressed(:char('p'), help: help_if(is_on_lines, "print")) { app.request = :print }
  if ui.is_pressed(:char('/'), help: "word") { app.ask_for_word() }
  if ui.is_pressed(:char('q'), help: "quit") { ui.quit() }
  if app.shows_forms { forms_dialog(edit app, found) }
}

// A narrower panel gives all of its room to the text.
const min_columns_for_speakers = 72

// The corners of a panel's border, and the gaps between them and its title.
const title_margin_columns = 4

// A title that's too long is cut short, so the note on forms then gets a row of its own.
fn title_rows(play: Play, found: Results, columns: Size) -> (Text, Text?) {
  title = found.title(play)
  note = found.left_out_note() else return (title, none)
  whole = "{title}, {note}"
  fits = tui.row_width([tui.Run { text: whole }]) + title_margin_columns <= columns
  if fits { (whole, none) } else { (title, note) }
}

fn lines_panel(edit app: App, found: Results, columns: Size) {
  (title, second_row) = title_rows(app.play.value, found, columns)
  ui.panel(title, () => {
    if second_row is some(note) { ui.label("  {note}", style: Style { bold: true }) }
    app.line_row = ui.list("lines", found.hits.size, app.line_row, row => {
      line(app, found, found.hits[row], columns >= min_columns_for_speakers)
    })

    if ui.is_pressed(:enter, help: "scene") { app.open_line() }

    // Whoever has narrowed the lines has found the lists, and Esc needs the room.
    if ui.is_pressed(:tab, help: help_if(not found.query.is_narrowed(), "lists")) {
      ui.focus("neighbors")
    }
  })
}

fn line(app: App, found: Results, hit: Hit, shows_speaker: Bool) {
  play = app.play.value
  speech = play.words[hit.start].speech
  scene = play.scene_of(speech)
  ui.row(gap: 1, () => {
    ui.label(
      if app.is_marked(play.sentence_of(hit.start)) { mark_sign } else { " " },
      style: mark_style,
    )
    ui.label(scene.place.short_title(), style: muted, width: :fixed(5))
    if shows_speaker {
      ui.label(play.speeches[speech].name, style: Style { color: :cyan }, width: :fixed(12))
    }

    ui.canvas(height: :fixed(1), (edit frame) => {
      excerpts.draw_centered(
        edit frame,
        play,
        hit.span(play),
        scene.span(),
        highlights(play, found, hit),
      )
    })
  })
}

fn highlights(play: Play, found: Results, hit: Hit) -> List<StyledRange> {
  found.neighbor_spans(play, hit)
      .map(neighbor => excerpts.styled(neighbor, excerpts.neighbor_style))
    + [excerpts.styled(hit.span(play), excerpts.hit_style)]
}

// The selected line's citation, and the sentence that a bookmark would quote.
fn sentence_panel(play: Play, found: Results, hit: Hit) {
  sentence = play.sentences[play.sentence_of(hit.start)]
  ui.panel(play.citation(sentence.speech), height: :fixed(5), padding: (1, 0), () => {
    ui.styled_text(
      excerpts.flattened(excerpts.runs(play, sentence.span, highlights(play, found, hit)))
    )
  })
}

fn choice(text: Str, is_chosen: Bool) {
  if is_chosen {
    ui.label("✓ {text}", style: Style { color: :green, bold: true })
  } else {
    ui.label(text)
  }
}

const neighbor_columns = [
  ui.TableColumn { title: "Word" },
  ui.TableColumn { title: "Lines", width: :fit, align: :right },
]

fn neighbors_panel(edit app: App, found: Results) {
  ui.panel("Neighbors, within {search.reach} words", () => {
    app.neighbor_row = ui.table_list(
      "neighbors",
      neighbor_columns,
      found.neighbors.size,
      app.neighbor_row,
      (row, column) => {
        neighbor = found.neighbors[row]
        match column {
          0 => choice(app.play.terms[neighbor.term].key, found.query.neighbors.has(neighbor.term))
          else => ui.label("{neighbor.hit_count}", align: :right)
        }
      },
    )
    if ui.is_pressed(:enter, help: "choose") { app.toggle_neighbor() }
    if ui.is_pressed(:char('l'), help: "little words") { app.toggle_little_words() }
    if ui.is_pressed(:tab, help: "next") { ui.focus("speakers") }
  })
}

const speaker_columns = [
  ui.TableColumn { title: "Name" },
  ui.TableColumn { title: "Rate", width: :fit, align: :right },
  ui.TableColumn { title: "Uses/words", width: :fit, align: :right },
]

fn speakers_panel(edit app: App, found: Results) {
  ui.panel("Speakers, per 1,000 words", () => {
    app.speaker_row = ui.table_list(
      "speakers",
      speaker_columns,
      found.speakers.size,
      app.speaker_row,
      (row, column) => {
        use = found.speakers[row]
        match column {
          0 => choice(app.play.speakers[use.speaker], found.query.speaker == use.speaker)
          1 => ui.label(rate(use.hit_count, use.word_count), align: :right)
          else => ui.label("{use.hit_count}/{use.word_count}", align: :right)
        }
      },
    )

    // This is what a speaker's rate is high or low against.
    (hit_count, word_count) = (found.speakers.sum(use => use.hit_count), app.play.words.size)
    ui.label("Whole play: {rate(hit_count, word_count)}, {hit_count}/{word_count}", style: muted)
    if ui.is_pressed(:enter, help: "choose") { app.toggle_speaker() }
    if ui.is_pressed(:tab, help: "next") { ui.focus("lines") }
  })
}

fn rate(hit_count: Int, word_count: Int) -> Text {
  (F64(hit_count) * 1000.0 / F64(word_count)).to_fixed(1)
}

const form_columns = [
  ui.TableColumn { title: "Form" },
  ui.TableColumn { title: "", width: :fixed(8) },
  ui.TableColumn { title: "Lines", width: :fit, align: :right },
]

fn forms_dialog(edit app: App, found: Results) {
  ui.dialog("forms", "Forms", width: :percent(70), height: :percent(60), () => {
    app.form_row = ui.table_list(
      "forms",
      form_columns,
      found.forms.size,
      app.form_row,
      (row, column) => {
        form = found.forms[row]
        is_left_out = found.query.left_out.has(form.terms)
        style = if is_left_out { muted } else { Style {} }
        match column {
          0 => ui.label(form.spelling(app.play.value), style: style)
          1 => ui.label(if is_left_out { "left out" } else { "" }, style: Style { color: :red })
          else => ui.label("{form.hit_count}", style: style, align: :right)
        }
      },
    )

    if ui.is_pressed(:enter, help: "leave out or put back") { app.toggle_form() }
    if ui.is_pressed(:escape, help: "back") { app.shows_forms = false }
    if ui.is_pressed(:char('q'), help: "quit") { ui.quit() }
  })
}

fn scene_screen(edit app: App, reader: Reader) {
  citation = app.play.citation(app.play.sentences[reader.sentence].speech)
  ui.panel(citation, () => ui.with_size((columns, rows) => {
    viewport = Viewport { columns: max(columns - margin_columns, 1), rows }
    ui.canvas((edit frame) => draw_scene(edit frame, app, reader, viewport))
    if edit app.reader is some(moved) { move_reader(edit moved, app.play.value, viewport) }
  }))

  if ui.is_pressed(:char('b'), help: "mark") { app.toggle_mark(reader.sentence) }
  if ui.is_pressed(:char('p'), help: "print") { app.request = :print }
  if ui.is_pressed(:escape, help: "back") { app.reader = none }
  if ui.is_pressed(:char('q'), help: "quit") { ui.quit() }
}

fn move_reader(edit reader: Reader, play: Play, viewport: Viewport) {
  if ui.is_pressed(:up, help: "previous") { reader.step(play, -1) }
  if ui.is_pressed(:down, help: "next sentence") { reader.step(play, 1) }
  if ui.is_pressed(:page_up) { reader.scroll(play, viewport, -1) }
  if ui.is_pressed(:page_down) { reader.scroll(play, viewport, 1) }
  ui.on_event(event => {
    match event {
      :mouse(tui.MouseEvent { act: :scroll_up, .. }) => reader.step(play, -1)
      :mouse(tui.MouseEvent { act: :scroll_down, .. }) => reader.step(play, 1)
      else => return false
    }

    true
  })
}

const margin_columns = 3

fn draw_scene(edit frame: Frame, app: App, reader: Reader, viewport: Viewport) {
  play = app.play.value
  selected = play.sentences[reader.sentence].span
  marked =
    app.marks.filter_map(mark => mark.sentence).map(sentence => play.sentences[sentence].span)
  for number, row in reader.visible_rows(play, viewport) {
    var styles: List<StyledRange> = [excerpts.styled(selected, Style { reverse: true })]
    if app.results is some(found) {
      for hit in found.spans_in(play, row) {
        styles.push(excerpts.styled(hit, Style {
          ..excerpts.hit_style,
          reverse: selected.contains(hit),
        }))
      }
    }

    if marked.any(sentence => not sentence.is_apart_from(row)) {
      frame.put(1, number, mark_sign, mark_style)
    }

    frame.put_row(margin_columns, number, excerpts.runs(play, row, styles))
  }
}

fn bookmarks_screen(edit app: App) {
  ui.panel(app.marks.size.with_noun("bookmark", "bookmarks"), padding: (1, 0), () => {
    if app.marks.is_empty() {
      ui.text("Press b on a line, or in a scene, to bookmark its sentence.")
    }

    app.mark_row =
      ui.list("marks", app.marks.size, app.mark_row, row => bookmark_item(app.marks[row]))
  })

  if ui.is_pressed(:enter, help: "scene") { app.open_selected_mark() }
  if ui.is_pressed(:char('d'), help: "delete") { app.remove_selected_mark() }
  if ui.is_pressed(:char('p'), help: "print") { app.request = :print }
  if ui.is_pressed(:escape, help: "back") { app.shows_marks = false }
  if ui.is_pressed(:char('q'), help: "quit") { ui.quit() }
}

fn bookmark_item(mark: Mark) {
  ui.label(mark.bookmark.citation, style: Style { color: :cyan })
  if mark.sentence is none {
    ui.label("The script no longer has this, so it won't be printed.", style: Style { color: :red })
  }

  ui.column(
    padding: (2, 0),
    () => ui.text(mark.bookmark.text.replace("\r\n", "\n").replace("\r", "\n")),
  )
}
