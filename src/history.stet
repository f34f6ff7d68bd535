// The file that says which script each sheet was printed for, so that a later run can update it.
import io
import json { Json }
import ./bookmarks
import ./sheets { Sheet }

// What tells one script from another, though it may be edited or moved. A pipe has no path, and nor
// has a script that was moved while it was open.
pub data ScriptIdentity { name: Text, path: Text?, fingerprint: Text }

// `folder` is the absolute path of the working folder.
data Entry { folder: Text, sheet: Sheet, printed_for: ScriptIdentity }

Entry is Json { printed_for as "script" }

// The oldest comes first.
data History { sheets: List<Entry> = [] }

History is Json { is_saved = true }

// A script that's edited keeps its path, and one that's moved keeps its text. So does a copy, but
// then the original is among `others`, the paths of the other scripts that are still there.
fn ScriptIdentity.is_same(self, earlier: ScriptIdentity, others: Set<Text>) -> Bool {
  is_in_place = @path is not none and @path == earlier.path
  is_copy = earlier.path is some(path) and others.has(path)
  @name == earlier.name and (is_in_place or (@fingerprint == earlier.fingerprint and not is_copy))
}

spec fn Entry.is_for(self, folder: Str, identity: ScriptIdentity, others: Set<Text>) -> Bool {
  @folder == folder and identity.is_same(@printed_for, others)
}

fn History.last_sheet(self, folder: Str, identity: ScriptIdentity, others: Set<Text>) -> Sheet? {
  // It's the latest that was printed in this folder for this script, and never another's.
  claim (result is none) == @sheets.all(entry => not entry.is_for(folder, identity, others))
  claim if result is some(sheet) {
    any at, entry in @sheets {
      entry.sheet == sheet
        and entry.is_for(folder, identity, others)
        and every later in at + 1..@sheets.size {
          not @sheets[later].is_for(folder, identity, others)
        }
    }
  }

  last = try @sheets.last_where(entry => {
    entry.folder == folder and identity.is_same(entry.printed_for, others)
  })

  last.sheet
}

// A name in a folder belongs to the last script that printed there.
fn History.add(edit self, added: Entry) {
  claim @sheets.last() == added

  // No other sheet is forgotten, and no other script keeps this one.
  claim every entry: Entry {
    is_same_file = entry.folder == added.folder and entry.sheet.name == added.sheet.name
    @sheets.has(entry) == (entry == added or ((old @sheets).has(entry) and not is_same_file))
  }

  @sheets.retain(entry => entry.folder != added.folder or entry.sheet.name != added.sheet.name)
  @sheets.push(added)
}

// A damaged history is begun again. It has none of a student's work, and without it they just get
// a new sheet.
fn decode(contents: [u8]) -> History {
  json.decode_saved<History>(contents) catch _ { History {} }
}

// The sheet that was last printed for a script in the working folder.
pub fn load(path: Path, identity: ScriptIdentity, script_path: Path) -> Sheet? {
  history = decode(io.read(path) catch io.Error { reason: :missing, .. } { return none })
  folder = io.real_path(".")
  here = history.sheets.filter(entry => entry.folder == folder)
  others =
    bookmarks.other_script_paths(here.filter_map(entry => entry.printed_for.path), script_path)
  history.last_sheet(folder, identity, others)
}

pub fn save(path: Path, identity: ScriptIdentity, sheet: Sheet) {
  added = Entry { folder: io.real_path("."), sheet, printed_for: identity }
  io.update(path, contents => {
    var history = if contents is some(text) { decode(text) } else { History {} }
    history.add(added)
    json.encode(history).into_bytes()
  })
}
