import file_details
import system { FakeDisk }
import tasks

with Fs, Disk, FileInfo, FileControl = FakeDisk.new()

const script = "ACT 1\nANN: Go. Stay. Go.\nBOB: Go."

fn bookmark(sentence: Size) -> Bookmark { Bookmark.new(Play.new(script), sentence) }

test "a bookmark finds its own sentence, even one that's repeated" {
  sentence = Size(each(0..4))
  expect bookmark(sentence).sentence_in(Play.new(script)) == sentence
}

test "a bookmark follows its sentence when the script is edited" {
  expect bookmark(1).sentence_in(Play.new(script.replace("ANN:", "ANN: Hello."))) == 2
}

test "a bookmark doesn't move to other words, another speaker or another act" {
  edited =
    each(script.replace("Stay", "Stop"), script.replace("ANN", "EVE"), script.replace("1", "2"))
  expect bookmark(1).sentence_in(Play.new(edited)) is none
}

fn loaded() -> List<Bookmark> { load("marks.json", "play.txt", Play.new(script)) }

fn save_change(change: Change) { save("marks.json", "play.txt", Play.new(script), change) }

test "changes are saved" {
  expect loaded().is_empty()
  for sentence in [0, 1, 1] { save_change(:add(bookmark(sentence))) }
  save_change(:remove(bookmark(0)))
  expect loaded() == [bookmark(1)]
}

test "a damaged file is left alone" {
  io.save("marks.json", "my essay")
  expect save_change(:add(bookmark(0))) fails json.Error { .. }
  expect io.read_text("marks.json") == "my essay"
}

fn try_to_add(sentence: Size) -> Bool {
  save_change(:add(bookmark(sentence))) catch _ { return false }
  true
}

test "windows that save at once lose no bookmark, even if the disk fails" {
  set_time_limit(120s)
  save_change(:add(bookmark(3)))
  sentences: List<Size> = [0, 1, 2]
  were_saved = simulate(() => tasks.map(sentences, try_to_add))
  kept = loaded()
  expect kept.has(bookmark(3))
  for sentence in sentences {
    expect kept.has(bookmark(sentence)) or not were_saved[sentence]
  }
}

const other_script = "ACT 1\nEVE: Come."

// Bookmarks "Stay." in a/play.txt, whose sentences b/play.txt doesn't have.
fn mark_first_of_two() {
  Fs.files["a/play.txt"] = copy script.bytes
  Fs.files["b/play.txt"] = copy other_script.bytes
  save("marks.json", "a/play.txt", Play.new(script), :add(bookmark(1)))
}

fn shown_without_sentence(path: Path) -> List<Bookmark> {
  load("marks.json", path, Play.new(other_script))
}

test "a script flags its own bookmark, by whatever path it's reached" {
  mark_first_of_two()
  file_details.make_symlink("a", "link")
  io.make_folders("hard")
  file_details.make_hard_link("a/play.txt", "hard/play.txt")
  path: Path = each("/here/a/play.txt", "b/../a/play.txt", "link/play.txt", "hard/play.txt")
  expect shown_without_sentence(path) == [bookmark(1)]
  expect shown_without_sentence("b/play.txt").is_empty()
}

test "a script that can't be looked at keeps its bookmarks" {
  mark_first_of_two()
  file_details.chmod("a", 0)
  expect io.stat("a/play.txt") fails io.Error { reason: :denied, .. }
  expect shown_without_sentence("b/play.txt").is_empty()
}

test "a bookmark from before paths were saved opens, or else is flagged, and can be deleted" {
  io.save("marks.json", `{"bookmarks":[{"citation":"Act 1, ANN","text":"Stay.","repeat":0}]}`)
  mark_first_of_two()
  expect loaded() == [bookmark(1)]
  expect shown_without_sentence("b/play.txt") == [bookmark(1)]

  // That leaves the one that has since been made on a/play.txt.
  save("marks.json", "b/play.txt", Play.new(other_script), :remove(bookmark(1)))
  expect shown_without_sentence("b/play.txt").is_empty() and loaded() == [bookmark(1)]
}

test "a script that deletes a bookmark as another adds it doesn't lose the other's" {
  set_time_limit(120s)
  mark_first_of_two()
  jobs: List<(Path, Text, Change)> = [
    ("b/play.txt", other_script, :remove(bookmark(0))),
    ("a/play.txt", script, :add(bookmark(0))),
    ("b/play.txt", other_script, :remove(bookmark(1))),
  ]
  were_saved = simulate(() => tasks.map(jobs, ((path, text, change)) => {
    save("marks.json", path, Play.new(text), change) catch _ { return false }
    true
  }))

  expect loaded().has(bookmark(1)) and (loaded().has(bookmark(0)) or not were_saved[1])
}

test "a bookmark of what's now half a sentence is kept and flagged" {
  play = Play.new("ACT 1\nANN: I did not\n[She kneels.]\nkill the king.")
  half = Bookmark { citation: "Act 1, ANN", text: "kill the king.", repeat: 0 }
  save("marks.json", "play.txt", play, :add(half))
  expect load("marks.json", "play.txt", play) == [half] and half.sentence_in(play) is none
}
