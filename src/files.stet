// The files that go with a script.
import io
import settings
import ./bookmarks { Bookmark, Change }
import ./play { Play }
import ./sheets { Printed, Sheet }

// Bookmarks aren't kept beside the script, since a class may share a read-only copy of it.
pub type Files { data_folder: Path, script: Path, script_name: Text, last_sheet: Sheet? = none }

pub fn Files.new(script: Path, script_path: Str) -> Files {
  data_folder = settings.path("XDG_DATA_HOME/concordance")
    else settings.path("HOME/.local/share/concordance")
    else fail settings.invalid("HOME", "it isn't set")
  Files { data_folder, script, script_name: script_path.cut_last('/').1 else script_path }
}

pub fn Files.bookmarks_path(self) -> Path { "{@data_folder}/{@script_name}.json" }

pub fn Files.load_bookmarks(self, play: Play) -> List<Bookmark> {
  bookmarks.load(@bookmarks_path(), @script, play)
}

pub fn Files.save_change(self, play: Play, change: Change) {
  io.make_private_folders(@data_folder)
  bookmarks.save(@bookmarks_path(), @script, play, change)
}

// Writes the sheet to the working folder.
pub fn Files.save_sheet(edit self, text: Str) -> Printed {
  printed = sheets.print(@script_name.cut_last('.').0, @last_sheet, text)
  @last_sheet = printed.sheet
  printed
}
