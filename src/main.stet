// concordance [--print] SCRIPT
//
// Loads a play, and shows its concordance on the terminal until the student quits.
import cli
import io
import screen_io { ScreenIo }
import terminal
import extra/term_ui as ui
import ./app { App, Request }
import ./files { Files }
import ./play { Play }
import ./view

// Lines up every use of a word in a play. SCRIPT is the play, as plain text.
data Options {
  script_file: cli.File,
  print: Bool,  // write the bookmarked quotations to standard output, and exit
}

Options is cli.Cli { script_file as "SCRIPT" }

type Failure { message: LogLine }

// All that lasts from one key to the next.
type Window { app: App, files: Files }

// How long the program has to finish after a signal such as SIGTERM.
const time_to_stop = 5s

fn stale_warning(app: App) -> Text? {
  count = app.stale_mark_count()
  if count == 0 { return none }
  "Left out {count.with_noun("bookmark", "bookmarks")} that the script no longer has."
}

// What --print would load now. Another window may have changed the bookmarks since this one opened,
// or an editor the script.
fn reload(shown: App, files: Files) -> App {
  has_changed = files.has_script_changed(shown.play.value)
  current = if has_changed { load_play(files.script_path) } else { shown.play.value }
  App.new(current, files.load_bookmarks(current))
}

// Returns what to tell the student.
fn print_to_file(shown: App, edit files: Files) -> Text {
  // If that fails, so would --print, and this window has the only quotations to be had.
  app = reload(shown, files) catch _ { shown }
  text = app.quotation_sheet()
  if text.is_empty() {
    return "There's nothing to print. Press b to bookmark a line."
  }

  printed = files.save_sheet(app.play.value, text) catch e { return "Nothing was printed: {e}" }
  var message = "{if printed.is_update { "Updated" } else { "Printed to" }} {printed.sheet.name}."
  if stale_warning(app) is some(warning) { message.add(" {warning}") }
  files.save_history(app.play.value) catch e {
    message.add(" After you quit, this sheet may not be updated: {e}")
  }

  message
}

// Does what the student asked for, and returns what to tell them, if anything.
fn perform(request: Request, app: App, edit files: Files) -> Text {
  match request {
    :save(change) => {
      files.save_change(app.play.value, change) catch e { return "That change wasn't saved: {e}" }
      ""
    }
    :print => print_to_file(app, edit files)
  }
}

fn run_view(edit window: Window) -> ui.Ending {
  // No key uses Alt, so Esc and a quick second key are two keys. Leaving type-ahead also lets an
  // Enter that was typed while the script loaded count as one.
  options = ui.Options { uses_alt: false, leaves_type_ahead: true }
  ui.run(edit window, options, (edit draft, edit provider) => with ui.View = edit provider {
    view.show(edit draft.app)
    if draft.app.request.take() is some(request) {
      draft.app.notice = perform(request, draft.app, edit draft.files)
    }
  })
}

// Takes over the terminal, runs the view until it ends, and then puts the terminal back.
fn run_on_screen(edit window: Window) -> ui.Ending {
  (ending, received) = terminal.full_screen(time_to_stop, screen => with ScreenIo = screen.io() {
    run_view(edit window)
  }) catch e {
    fail Failure { message: "can't use the terminal: {e}" }
  }

  // If a signal stopped the program, it exits by that signal once main has returned.
  if received is some(signal) { Signals.exit_with_signal(signal) }
  ending
}

fn load_play(path: Path) -> Play {
  script = io.read_text(path) catch e { fail Failure { message: "can't read the script: {e}" } }

  // Quotations are printed unchanged, so an escape sequence in one would reach the terminal.
  if script.has('\x1b') or script.has('\0') {
    fail Failure { message: "the script isn't plain UTF-8 text" }
  }

  loaded = Play.new(script)
  if loaded.words.is_empty() {
    fail Failure { message: "found no speeches: each needs a label, such as HAMLET. or Nora:" }
  }

  loaded
}

fn print_quotations(app: App) {
  if stale_warning(app) is some(warning) { io.print_error("concordance: {warning}") }
  sheet = app.quotation_sheet()
  if sheet.is_empty() { fail Failure { message: "there are no bookmarks to print" } }
  io.write_stdout(sheet) catch e { fail Failure { message: "can't print: {e}" } }
}

fn run(options: Options) -> u8 {
  loaded = load_play(options.script_file.path())
  typed = options.script_file.text()
  files = Files.new(options.script_file.path(), typed.cut_last('/').1 else typed) catch e {
    fail Failure { message: "there's nowhere to keep bookmarks: {e}" }
  }

  saved = files.load_bookmarks(loaded) catch e {
    fail Failure { message: "can't read the bookmarks in {files.bookmarks_path().display()}: {e}" }
  }

  app = App.new(loaded, saved)
  if options.print {
    print_quotations(app)
    return 0
  }

  var window = Window { app, files }
  match run_on_screen(edit window) {
    :quit => 0
    :interrupted => 130  // as a shell reports Ctrl-C
  }
}

fn main() -> u8 {
  options = cli.read<Options>("concordance") catch e { return cli.report(e) }
  run(options) catch failure { io.report(1, "concordance: {failure.message}") }
}
