// The files that go with a script.
import io
import settings
import ./bookmarks { Bookmark, Change }
import ./history { ScriptIdentity }
import ./play { Play }
import ./sheets { Printed, Sheet }

// Bookmarks aren't kept beside the script, since a class may share a read-only copy of it.
pub type Files {
  data_folder: Path,
  pub readonly script_path: Path,
  // The last part of that path, as it was typed.
  script_name: Text,
  // Changes that couldn't be saved last for this run.
  unsaved: Map<Bookmark, Change> = Map(),
  // The sheet that this run last printed, and whether the history has it.
  last_sheet: Sheet? = none,
  is_history_current: Bool = true,
}

pub fn Files.new(script_path: Path, script_name: Str) -> Files {
  data_folder = settings.path("XDG_DATA_HOME/concordance")
    else settings.path("HOME/.local/share/concordance")
    else fail settings.invalid("HOME", "it isn't set")
  Files { data_folder, script_path, script_name }
}

// A script that came from a pipe can't be read again, and nor can one that has been moved.
pub fn Files.has_script_changed(self, play: Play) -> Bool {
  io.stat(@script_path)?.kind == :file and io.read(@script_path) != play.script.bytes
}

pub fn Files.bookmarks_path(self) -> Path { "{@data_folder}/{@script_name}.json" }

pub fn Files.load_bookmarks(self, play: Play) -> List<Bookmark> {
  var loaded = bookmarks.load(@bookmarks_path(), @script_path, play)
  for _, change in @unsaved { bookmarks.apply(edit loaded, change) }
  loaded
}

pub fn Files.save_change(edit self, play: Play, change: Change) {
  bookmark = match change {
    :add(changed) | :remove(changed) => changed
  }

  @unsaved[bookmark] = change
  io.make_private_folders(@data_folder)
  bookmarks.save(@bookmarks_path(), @script_path, play, change)
  _ = @unsaved.swap_remove(bookmark)
}

// It has a folder of its own, where no script's bookmarks can take its name.
fn Files.history_path(self) -> Path { "{@data_folder}/sheets/history.json" }

fn Files.identify(self, play: Play) -> ScriptIdentity {
  path: Text? = io.real_path(@script_path) catch _ { none }
  ScriptIdentity { name: @script_name, path, fingerprint: sheets.fingerprint_of(play.script) }
}

// Another window may have printed since this one did. But printing mustn't depend on the history,
// since it's the only way to keep quotations where nothing else can be saved.
fn Files.sheet_to_update(self, play: Play) -> Sheet? {
  if not @is_history_current { return @last_sheet }
  history.load(@history_path(), @identify(play), @script_path) catch _ { @last_sheet }
}

// Writes the sheet to the working folder. It's known only to this run until `save_history`.
pub fn Files.save_sheet(edit self, play: Play, text: Str) -> Printed {
  printed = sheets.print(@script_name.cut_last('.').0, @sheet_to_update(play), text)
  (@last_sheet, @is_history_current) = (printed.sheet, false)
  printed
}

pub fn Files.save_history(edit self, play: Play) {
  sheet = @last_sheet else return
  io.make_private_folders("{@data_folder}/sheets")
  history.save(@history_path(), @identify(play), sheet)
  @is_history_current = true
}
