// Reading a scene, with one of its sentences selected.
import extra/tui { Run }
import ./outline { Scene }
import ./play { Play }
import ./span { Span }

pub type Reader {
  pub readonly sentence: Size,
  // The offset in the script that's kept in the middle. Unlike a row's number, it survives a
  // resize.
  anchor: Size,
}

pub data Viewport { columns: Size, rows: Size }

pub fn Reader.at_word(play: Play, word: Size) -> Reader {
  claim play.sentences[result.sentence].holds(play.words[word])

  Reader { sentence: play.sentence_of(word), anchor: play.words[word].span.start }
}

pub fn Reader.at_sentence(play: Play, sentence: Size) -> Reader {
  Reader { sentence, anchor: play.sentences[sentence].span.start }
}

fn Reader.scene(self, play: Play) -> read Scene { play.scene_of(play.sentences[@sentence].speech) }

fn Reader.has_sentence(self, play: Play, sentence: Int) -> Bool {
  play.sentences.get(sentence) is some(found) and @scene(play).span().contains(found.span)
}

// Moves by a number of sentences, unless that would leave the scene.
pub fn Reader.step(edit self, play: Play, sentences: Int) {
  next = @sentence + sentences
  if @has_sentence(play, next) { self = Reader.at_sentence(play, next) }
}

// Scrolls by half screens, and selects the sentence that comes to the middle.
pub fn Reader.scroll(edit self, play: Play, viewport: Viewport, half_screens: Int) {
  (rows, middle) = @rows_around(play, viewport)
  @anchor = rows[(middle + half_screens * viewport.rows.ceil_div(2)).clamp(0, rows.size - 1)].start
  next = play.sentences.partition_point(sentence => sentence.span.end <= @anchor)
  @sentence = if @has_sentence(play, next) { next } else { next - 1 }
}

// The rows that fill the screen.
pub fn Reader.visible_rows(self, play: Play, viewport: Viewport) -> List<Span> {
  (rows, middle) = @rows_around(play, viewport)
  top = max(min(middle - viewport.rows / 2, rows.size - viewport.rows), 0)
  copy rows[top..].first_items(viewport.rows)
}

// Wraps a screenful of lines on each side of the anchor, and says which row has it.
fn Reader.rows_around(self, play: Play, viewport: Viewport) -> (List<Span>, Size) {
  lines = @scene(play).lines
  line = lines.partition_point(each => each.start <= @anchor) - 1
  nearby = lines[max(line - viewport.rows, 0)..min(line + viewport.rows + 1, lines.size)]
  rows = nearby.flat_map(each => wrap(play.script, each, viewport.columns))
  (rows, rows.partition_point(row => row.start <= @anchor) - 1)
}

fn wrap(script: Str, line: Span, columns: Size) -> List<Span> {
  if line.start == line.end { return [line] }
  var rows = List<Span>(), start = line.start
  for runs in tui.wrap([Run { text: line.text_in(script) }], columns) {
    end = start + runs.sum(run => run.text.size)
    rows.push(Span { start, end })
    start = end
  }

  rows
}
