import file_details
import sim
import system { FakeDisk }
import tasks

with Fs, Disk, FileInfo, FileControl = FakeDisk.new()

const plain = "play-quotations.txt"
const second = "play-quotations-2.txt"

fn print_first() -> Sheet { print("play", none, "Stay. Go.").sheet }

test "a later print replaces all of the sheet, even with the same text" {
  text = each("Go.", "Stay. Go.", "Come. Stay. Go.")
  expect print("play", print_first(), text)
    == Printed { sheet: Sheet.new(plain, text), is_update: true }
  expect io.list_names(".") == [plain] and io.read_text("./{plain}") == text
}

test "a sheet that the student has written in is left alone" {
  first = print_first()
  edited = each("Stay. Go. My notes.", "Stay! Go!", "Stay.", "")
  io.save("./{plain}", edited)
  expect print("play", first, "Go.")
    == Printed { sheet: Sheet.new(second, "Go."), is_update: false }
  expect io.read_text("./{plain}") == edited and io.read_text("./{second}") == "Go."
}

test "notes that are saved just after the sheet was read are left alone" {
  first = print_first()
  io.save("./{plain}", "My notes.")
  Fs.read.answer_next(:ok(copy "Stay. Go.".bytes))
  expect print("play", first, "Go.").sheet.name == second
  expect io.read_text("./{plain}") == "My notes."
}

test "a link or a folder in the sheet's place is left alone" {
  first = print_first()
  io.rename("./{plain}", "draft.txt")
  match each("link", "broken link", "folder") {
    "link" => file_details.make_symlink("draft.txt", "./{plain}")
    "broken link" => file_details.make_symlink("nowhere", "./{plain}")
    else => io.make_folders("./{plain}")
  }

  expect print("play", first, "Go.").sheet.name == second
  expect io.read_text("draft.txt") == "Stay. Go."
}

test "a sheet that can't be replaced fails the print, and stays whole" {
  first = print_first()
  if each(true, false) { Fs.free_bytes = 0 } else { file_details.chmod("./{plain}", 0o444) }
  expect print("play", first, "Go.") fails io.Error { .. }
  expect io.list_names(".") == [plain] and io.read_text("./{plain}") == "Stay. Go."
}

fn try_to_print(last: Sheet, text: Str) -> Printed? {
  print("play", last, text) catch _ { none }
}

// The first sheet is still there. But if a save fails and so does reading it back, there's no
// telling whether it took effect, so one of the new texts may be there instead.
fn expect_whole(texts: [Text]) {
  could_read = Fs.read.calls.all(call => call.result is some(:ok(_)))
  found = io.read_text("./{plain}")
  expect found == "Stay. Go." or (not could_read and texts.has(found))
}

test "whatever the disk does, a print leaves the new sheet, or fails and leaves the old" {
  set_time_limit(120s)
  first = print_first()
  printed = simulate(() => try_to_print(first, "Go."))
  expect printed is none or printed?.sheet.name == plain
  if printed is none { expect_whole(["Go."]) } else { expect io.read_text("./{plain}") == "Go." }
}

test "a power cut during an update leaves one sheet or the other, whole" {
  first = print_first()
  Disk.power_loss_after = each(0..12)
  _ = try_to_print(first, "Go.")
  Disk.restart(each(0..10))
  expect io.read_text("./{plain}") is "Stay. Go." | "Go."
}

test "windows that print at once each get a sheet with just their own text" {
  set_time_limit(120s)
  first = print_first()
  texts: List<Text> = ["Go.", "Stay.", "Come."]
  outcomes = simulate(() => tasks.map(texts, text => try_to_print(first, text)))
  for at, outcome in outcomes {
    if outcome is some(printed) { expect io.read_text("./{printed.sheet.name}") == texts[at] }
  }

  if outcomes.all(outcome => outcome is none) { expect_whole(texts) }
}
