// Helpers that say how a script was read.
import ./outline
import ./play { Play }
import ./quotations
import ./words

// A line for each speech, with its place, its speaker and its spoken words.
pub fn summary(script: Str) -> List<Text> {
  parsed = outline.parse(script)
  parsed.speeches.map(speech => {
    spoken = speech.spoken.flat_map(part => words.keys(part.text_in(script)))
    "{parsed.scenes[speech.scene].place.short_title()} {speech.name}: {spoken.join(" ")}"
  })
}

// In `script`, " // " stands for a blank line, and " / " for a line break.
pub fn play_of(script: Str) -> Play {
  Play.new(script.replace(" // ", "\n\n").replace(" / ", "\n"))
}

// What each use of a word prints as, on one line.
pub fn quoted(play: Play, word: Str) -> List<Text> {
  uses = List.filled_by(play.words.size, at => Size(at)).filter(at => play.key_of(at) == word)
  uses.map(at => {
    text = quotations.sheet(play, quotations.passages(play, Set.of([play.sentence_of(at)])))
    text.trim_end().replace("\n    -- ", " -- ").replace("\n", " / ")
  })
}
