import file_details
import system { FakeDisk }

with Fs, Disk, FileInfo, FileControl = FakeDisk.new()

const plain = "play-quotations.txt"
const second = "play-quotations-2.txt"

fn print_first() -> Sheet { print("play", none, "Stay. Go.").sheet }

test "a later print replaces all of the sheet, even with the same text" {
  text = each("Go.", "Stay. Go.", "Come. Stay. Go.")
  expect print("play", print_first(), text)
    == Printed { sheet: Sheet.new(plain, text), is_update: true }
  expect io.list_names(".") == [plain] and io.read_text("./{plain}") == text
}

test "a sheet that the student has written in is left alone" {
  first = print_first()
  edited = each("Stay. Go. My notes.", "Stay! Go!", "Stay.", "")
  io.save("./{plain}", edited)
  expect print("play", first, "Go.")
    == Printed { sheet: Sheet.new(second, "Go."), is_update: false }
  expect io.read_text("./{plain}") == edited and io.read_text("./{second}") == "Go."
}

test "a link or a folder in the sheet's place is left alone" {
  first = print_first()
  io.rename("./{plain}", "draft.txt")
  match each("link", "broken link", "folder") {
    "link" => file_details.make_symlink("draft.txt", "./{plain}")
    "broken link" => file_details.make_symlink("nowhere", "./{plain}")
    else => io.make_folders("./{plain}")
  }

  expect print("play", first, "Go.").sheet.name == second
  expect io.read_text("draft.txt") == "Stay. Go."
}

test "a sheet that can't be replaced fails the print, and stays whole" {
  first = print_first()
  if each(true, false) { Fs.free_bytes = 0 } else { file_details.chmod("./{plain}", 0o444) }
  expect print("play", first, "Go.") fails io.Error { .. }
  expect io.list_names(".") == [plain] and io.read_text("./{plain}") == "Stay. Go."
}
