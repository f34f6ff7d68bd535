// The sheets of quotations in the working folder.
import codec
import file_changes { Snapshot }
import io
import sha256

// A sheet's file name, and the fingerprint of what was printed there.
pub data Sheet { name: Text, fingerprint: Text }

pub fn fingerprint_of(contents: [u8]) -> Text { codec.hex(sha256.sha256(contents)) }

pub fn Sheet.new(name: Str, text: Str) -> Sheet {
  Sheet { name, fingerprint: fingerprint_of(text) }
}

// Returns false if the sheet is gone, or isn't as it was printed. A student may have added notes to
// it, or put another file in its place.
fn Sheet.update(self, text: Str) -> Bool {
  path: Path = "./{@name}"
  if io.stat_no_follow(path)?.kind != :file { return false }
  found = file_changes.snapshot(path)
  if found.bytes.map(contents => fingerprint_of(contents)) != @fingerprint { return false }
  found.replace_if_unchanged(path, text) catch e {
    // The disk can fail once the new sheet is in place, or another window may have just printed it.
    if (io.read(path) == text.bytes) catch _ { false } { return true }
    if e.reason is :changed { return false }
    fail e
  }

  true
}

// Writes a sheet under the first name that's free, and returns that name.
fn create(stem: Str, text: Str) -> Text {
  claim never uses files except [io.save_new]
  claim before io.save_new(_, contents) { contents == text.bytes }

  var number = 0
  loop {
    number += 1
    name = if number == 1 { "{stem}-quotations.txt" } else { "{stem}-quotations-{number}.txt" }
    io.save_new("./{name}", text) catch io.Error { reason: :exists, .. } { continue }
    return name
  }
}

pub data Printed { sheet: Sheet, is_update: Bool }

// Updates the last sheet if that's still there, and otherwise writes a new one.
pub fn print(stem: Str, last: Sheet?, text: Str) -> Printed {
  claim never uses files except [files.read, create, Snapshot.replace_if_unchanged]

  // The only file that's replaced is one that was found to hold just what was last printed.
  claim before Snapshot.replace_if_unchanged(found, _, _, _) {
    last is some(sheet)
      and found.bytes is some(contents)
      and fingerprint_of(contents) == sheet.fingerprint
  }

  // Nothing is written but the text.
  claim before Snapshot.replace_if_unchanged(_, _, contents, _) { contents == text.bytes }
  claim before create(_, contents) { contents == text }

  // An update keeps its name, and makes no second sheet.
  claim if succeeds and result.is_update { last?.name == result.sheet.name and create never called }

  claim if succeeds { result.sheet.fingerprint == fingerprint_of(text) }

  if last is some(sheet) and sheet.update(text) {
    return Printed { sheet: Sheet.new(sheet.name, text), is_update: true }
  }

  Printed { sheet: Sheet.new(create(stem, text), text), is_update: false }
}
