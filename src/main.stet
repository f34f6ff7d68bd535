// concordance SCRIPT
//
// Loads a play, and shows its concordance on the terminal until the student quits.
import cli
import io
import screen_io { ScreenIo }
import terminal
import extra/term_ui as ui
import ./app { App }
import ./play { Play }
import ./view

// Lines up every use of a word in a play. SCRIPT is the play, as plain text.
data Options { script: cli.File }

Options is cli.Cli { script as "SCRIPT" }

type Failure { message: LogLine }

// How long the program has to finish after a signal such as SIGTERM.
const time_to_stop = 5s

// Takes over the terminal, runs the view until it ends, and then puts the terminal back.
fn run_on_screen(edit app: App) -> ui.Ending {
  (ending, received) = terminal.full_screen(time_to_stop, screen => with ScreenIo = screen.io() {
    ui.run(
      edit app,
      ui.Options { uses_alt: false },
      (edit draft, edit provider) => with ui.View = edit provider { view.show(edit draft) },
    )
  }) catch e {
    fail Failure { message: "can't use the terminal: {e}" }
  }

  // If a signal stopped the program, it exits by that signal once main has returned.
  if received is some(signal) { Signals.exit_with_signal(signal) }
  ending
}

fn load_play(path: Path) -> Play {
  script = io.read_text(path) catch e { fail Failure { message: "can't read the script: {e}" } }
  loaded = Play.new(script)
  if loaded.words.is_empty() {
    fail Failure { message: "found no speeches: each needs a label, such as HAMLET. or Nora:" }
  }

  loaded
}

fn run(options: Options) -> u8 {
  var app = App.new(load_play(options.script.path()))
  match run_on_screen(edit app) {
    :quit => 0
    :interrupted => 130  // as a shell reports Ctrl-C
  }
}

fn main() -> u8 {
  options = cli.read<Options>("concordance") catch e { return cli.report(e) }
  run(options) catch failure { io.report(1, "concordance: {failure.message}") }
}
