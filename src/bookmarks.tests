import system { FakeDisk }
import tasks

with Fs, Disk, FileInfo, FileControl = FakeDisk.new()

const script = "ACT 1\nANN: Go. Stay. Go.\nBOB: Go."

fn bookmark(sentence: Size) -> Bookmark { Bookmark.new(Play.new(script), sentence) }

test "a bookmark finds its own sentence, even one that's repeated" {
  sentence = Size(each(0..4))
  expect bookmark(sentence).sentence_in(Play.new(script)) == sentence
}

test "a bookmark follows its sentence when the script is edited" {
  expect bookmark(1).sentence_in(Play.new(script.replace("ANN:", "ANN: Hello."))) == 2
}

test "a bookmark doesn't move to other words, another speaker or another act" {
  edited =
    each(script.replace("Stay", "Stop"), script.replace("ANN", "EVE"), script.replace("1", "2"))
  expect bookmark(1).sentence_in(Play.new(edited)) is none
}

test "changes are saved" {
  expect load("marks.json").is_empty()
  for sentence in [0, 1, 1] { save("marks.json", :add(bookmark(sentence))) }
  save("marks.json", :remove(bookmark(0)))
  expect load("marks.json") == [bookmark(1)]
}

test "a damaged file is left alone" {
  io.save("marks.json", "my essay")
  expect save("marks.json", :add(bookmark(0))) fails json.Error { .. }
  expect io.read_text("marks.json") == "my essay"
}

fn try_to_add(sentence: Size) -> Bool {
  save("marks.json", :add(bookmark(sentence))) catch _ { return false }
  true
}

test "windows that save at once lose no bookmark, even if the disk fails" {
  save("marks.json", :add(bookmark(3)))
  sentences: List<Size> = [0, 1, 2]
  were_saved = simulate(() => tasks.map(sentences, try_to_add))
  kept = load("marks.json")
  expect kept.has(bookmark(3))
  for sentence in sentences {
    expect kept.has(bookmark(sentence)) or not were_saved[sentence]
  }
}
