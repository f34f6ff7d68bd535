// Helpers that run the interface with no terminal, and read back what it shows.
import extra/term_ui as ui
import extra/tui { Frame }
import ./app { App }
import ./bookmarks { Bookmark }
import ./play { Play }
import ./samples
import ./view

pub const down = "\x1b[B"
pub const escape = "\x1b"

// The app, and the screen that it's shown on.
pub data Screen { app: App, session: ui.Session }

pub fn Screen.new(script: Str, saved: [Bookmark] = [], size: (Int, Int) = (80, 24)) -> Screen {
  var screen = Screen { app: App.new(Play.new(script), saved), session: ui.Session.new(size) }
  _ = screen.render()
  screen
}

pub fn Screen.render(edit self) -> Frame {
  @session.render((edit provider) => with ui.View = edit provider { view.show(edit @app) })
}

pub fn Screen.press(edit self, keys: Str) -> Frame {
  @session.send_keys(keys, uses_alt: false)
  @render()
}

pub fn frame_after(keys: Str, script: Str = samples.macbeth_script()) -> Frame {
  var screen = Screen.new(script)
  screen.press(keys)
}

pub fn screen_after(keys: Str, script: Str = samples.macbeth_script()) -> Text {
  frame_after(keys, script).text()
}

// What the app holds once the keys are typed.
pub fn app_after(keys: Str, script: Str = samples.macbeth_script()) -> App {
  var screen = Screen.new(script)
  _ = screen.press(keys)
  screen.app
}

// The screen's rows once a word is looked up, without their borders and padding.
pub fn rows_for(word: Str, script: Str) -> List<Text> {
  screen_after("{word}\r", script)
    .lines()
    .map(row => row.split_text("│").join(" ").words().list().join(" "))
}

// The list of a word's speakers, each with a rate and its raw counts.
pub fn speakers_of(word: Str, script: Str) -> List<Text> {
  rows_for(word, script).filter(row => {
    row.cut_last('/').1?.to_int() is not none and not row.starts_with("Whole play")
  })
}

pub fn finds_nothing(word: Str, script: Str) -> Bool {
  screen_after("{word}\r", script).contains("Nobody says \"{word}\"")
}
