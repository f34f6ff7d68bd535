// The state of the interface, and what a student can do to it. It knows nothing of keys or files.
import ./play { Play }

pub type App {
  pub readonly play: Frozen<Play>,
  pub typed: Text = "",
  // The terms that begin with what's typed.
  pub readonly suggestions: List<Size>,
  pub suggestion_row: Size = 0,
}

pub fn App.new(take play: Play) -> App {
  suggestions = play.terms_starting_with("")
  App { play: Frozen.of(play), suggestions }
}

pub fn App.suggest(edit self) {
  @suggestions = @play.terms_starting_with(@typed)
  @suggestion_row = 0
}
