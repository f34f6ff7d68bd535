// A script, with an index of every word that's spoken in it.
import ./outline { Scene, Speech }
import ./sentences
import ./span { Span }
import ./words

// One use of a word. The numbers are positions in the play's lists.
pub data Word { span: Span, term: Size, speaker: Size, speech: Size }

pub data Sentence { span: Span, speech: Size }

// A distinct word, and how often it's spoken.
pub data Term { key: Text, count: Size }

pub type Play {
  pub readonly script: Text,
  pub readonly scenes: List<Scene>,
  pub readonly speeches: List<Speech>,
  pub readonly sentences: List<Sentence> = [],
  pub readonly words: List<Word> = [],
  pub readonly terms: List<Term> = [],
  // Each name as the script first spells it.
  pub readonly speakers: List<Text> = [],
  term_by_key: Map<Text, Size> = Map(),
  speaker_by_key: Map<Text, Size> = Map(),
}
  // Stage directions and speaker labels never count as spoken words.
  claim every word in @words {
    word.speech < @speeches.size
      and outline.is_clear_of(
        word.span,
        @speeches[word.speech].label,
        @speeches[word.speech].directions,
      )
  }

pub fn Play.new(script: Str) -> Play {
  parsed = outline.parse(script)
  var play = Play { script, scenes: parsed.scenes, speeches: parsed.speeches }
  for speech in 0..play.speeches.size { play.index_speech(speech) }
  play
}

fn Play.index_speech(edit self, speech: Size) {
  spoken = words.locate(@script, @speeches[speech].spoken)
  speaker = @speaker_number(@speeches[speech].name)
  for found in spoken {
    term = @count_use(words.key(found.word.text_in(@script)))
    @words.push(Word { span: found.word, term, speaker, speech })
  }

  @sentences += sentences.split(@script, spoken).map(found => Sentence { span: found, speech })
}

fn Play.speaker_number(edit self, name: Str) -> Size {
  speaker = @speaker_by_key.get_or_insert(words.key(name), @speakers.size)
  if speaker == @speakers.size { @speakers.push(name) }
  speaker
}

fn Play.count_use(edit self, key: Str) -> Size {
  term = @term_by_key.get_or_insert(key, @terms.size)
  if term == @terms.size { @terms.push(Term { key, count: 0 }) }
  @terms[term].count += 1
  term
}

pub fn Play.find_term(self, word: Str) -> Size? { @term_by_key.get(words.key(word)) }

// The terms that begin with what was typed. An exact match is first, and then the commonest.
pub fn Play.terms_starting_with(self, typed: Str) -> List<Size> {
  prefix = words.keys(typed).join(" ")
  var found = List<Size>()
  for number, term in @terms {
    if term.key.starts_with(prefix) { found.push(number) }
  }

  found.sorted_by(number => (@terms[number].key != prefix, -@terms[number].count))
}

pub fn Play.sentence_of(self, word: Size) -> Size {
  @sentences.partition_point(sentence => sentence.span.end <= @words[word].span.start)
}

pub fn Play.scene_of(self, speech: Size) -> read Scene { @scenes[@speeches[speech].scene] }

// As in "Act 1, Scene 5, LADY MACBETH".
pub fn Play.citation(self, speech: Size) -> Text {
  "{@scene_of(speech).place.title()}, {@speeches[speech].name}"
}
