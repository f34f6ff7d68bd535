// A script, with an index of every word that's spoken in it.
import ./outline { Outline, Scene, Speech }
import ./sentences
import ./span { Span }
import ./words { Located }

// One use of a word. The numbers are positions in the play's lists.
pub data Word { span: Span, term: Size, speaker: Size, speech: Size }

pub data Sentence { span: Span, speech: Size }

// A distinct word, and how often it's spoken.
pub data Term { key: Text, count: Size }

pub type Play {
  pub readonly script: Text,
  pub readonly scenes: List<Scene>,
  pub readonly speeches: List<Speech> = [],
  pub readonly sentences: List<Sentence> = [],
  pub readonly words: List<Word> = [],
  pub readonly terms: List<Term> = [],
  // Each name as the script first spells it.
  pub readonly speakers: List<Text> = [],
  term_by_key: Map<Text, Size> = Map(),
  speaker_by_key: Map<Text, Size> = Map(),
}
  // Stage directions and speaker labels never count as spoken words.
  claim every word in @words {
    word.speech < @speeches.size
      and outline.is_clear_of(
        word.span,
        @speeches[word.speech].label,
        @speeches[word.speech].directions,
      )
  }
  // The index has every spoken word, once and in order, and nothing else.
  claim every number, speech in @speeches {
    every found: Span {
      if is_spoken(@script, speech, found) {
        @words.any(word => word.span == found and word.speech == number)
      }
    }
  }
  claim every word in @words {
    @speeches.get(word.speech) is some(speech) and is_spoken(@script, speech, word.span)
  }
  claim every at, word in @words {
    word.span.start < word.span.end
      and every earlier in 0..at { @words[earlier].span.end <= word.span.start }
  }
  // Each has the term for its own letters, and the speaker that its speech names.
  claim every word in @words {
    has_number(@term_by_key, word.span.text_in(@script), word.term)
  }
  claim every word in @words {
    @speeches.get(word.speech) is some(speech)
      and has_number(@speaker_by_key, speech.name, word.speaker)
  }
  claim numbers_terms(@term_by_key, @terms) and numbers_speakers(@speaker_by_key, @speakers)
  claim every number, term in @terms { term.count == @words.count(word => word.term == number) }
  // Each word is whole in just one sentence, which is of the word's own speech.
  claim every word in @words { @sentences.any(sentence => sentence.holds(word)) }
  claim every at, sentence in @sentences {
    every earlier in 0..at { @sentences[earlier].span.end <= sentence.span.start }
  }
  claim every sentence in @sentences {
    @speeches.get(sentence.speech) is some(speech) and outline.is_quoted_from(sentence.span, speech)
  }

pub spec fn Sentence.holds(self, word: Word) -> Bool {
  @span.contains(word.span) and @speech == word.speech
}

spec fn is_spoken(script: Str, speech: Speech, word: Span) -> Bool {
  any part in speech.spoken { words.is_word(script, part, word) }
}

spec fn has_number(numbers: Map<Text, Size>, spelling: Str, number: Int) -> Bool {
  numbers.get(words.key(spelling)) == number
}

// Whether the map leads to each term by its key, and nowhere else. So no term is listed twice.
spec fn numbers_terms(numbers: Map<Text, Size>, terms: [Term]) -> Bool {
  every number, term in terms { numbers.get(term.key) == number }
    and every key, number in numbers { number < terms.size and terms[number].key == key }
}

spec fn numbers_speakers(numbers: Map<Text, Size>, names: [Text]) -> Bool {
  every number, name in names { has_number(numbers, name, number) }
    and every key, number in numbers { number < names.size and words.key(names[number]) == key }
}

pub fn Play.new(script: Str) -> Play {
  claim result.script == script
  claim result.speeches == outline.parse(script).speeches
  claim result.scenes == outline.parse(script).scenes

  Outline { scenes, speeches } = outline.parse(script)
  var play = Play { script, scenes }
  spec parsed = speeches
  for done, speech in take speeches {
    invariant play.speeches == parsed[..done]

    play.add_speech(speech)
  }

  play
}

fn Play.add_speech(edit self, take added: Speech) {
  proved require every earlier in @speeches { earlier.body.end <= added.label.start }
  claim @speeches == old @speeches + [added] and @script == old @script and @scenes == old @scenes

  speech = @speeches.size
  speaker = speaker_number(edit @speaker_by_key, edit @speakers, added.name)
  spoken = words.locate(@script, added.spoken)
  spec before = @words
  prove every word in before { word.span.end <= added.label.start }
  for done, found in spoken {
    invariant @words.size == before.size + done and @words[..before.size] == before
    invariant every at in before.size..@words.size {
      @words[at].span == spoken[at - before.size].word
        and @words[at].speaker == speaker
        and @words[at].speech == speech
    }

    invariant numbers_terms(@term_by_key, @terms)
    invariant every word in @words {
      has_number(@term_by_key, word.span.text_in(@script), word.term)
    }

    invariant every number: Size {
      (@terms.get(number)?.count else 0) == @words.count(word => word.term == number)
    }

    term = count_use(edit @term_by_key, edit @terms, words.key(found.word.text_in(@script)))
    @words.push(Word { span: found.word, term, speaker, speech })
  }

  prove every at, found in spoken { @words[before.size + at].span == found.word }
  spec earlier = @sentences
  prove every sentence in earlier { sentence.span.end <= added.label.start }
  spans = sentences.split(@script, spoken)
  prove every found in spans {
    outline.is_quoted_from(found, added) and found.start >= added.label.start
  }

  @sentences += spans.map(found => Sentence { span: found, speech })
  prove every at, found in spans {
    @sentences[earlier.size + at] == Sentence { span: found, speech }
  }

  prove every word in before { @sentences.any(sentence => sentence.holds(word)) }
  prove every at in before.size..@words.size {
    @sentences.any(sentence => sentence.holds(@words[at]))
  } by {
    if spans.find_where(found => found.contains(spoken[at - before.size].word)) is some(own) {
      prove @sentences[earlier.size + own].holds(@words[at])
    }
  }

  @speeches.push(added)
}

fn speaker_number(edit numbers: Map<Text, Size>, edit names: List<Text>, name: Str) -> Size {
  proved require numbers_speakers(numbers, names)
  claim numbers_speakers(numbers, names) and has_number(numbers, name, result)
  claim every key, number in old numbers { numbers.get(key) == number }

  speaker = numbers.get_or_insert(words.key(name), names.size)
  if speaker == names.size { names.push(name) }
  speaker
}

fn count_use(edit numbers: Map<Text, Size>, edit terms: List<Term>, key: Str) -> Size {
  proved require numbers_terms(numbers, terms)
  claim numbers_terms(numbers, terms) and numbers.get(key) == result
  claim every other, number in old numbers { numbers.get(other) == number }
  claim every number: Size {
    (terms.get(number)?.count else 0)
      == ((old terms).get(number)?.count else 0) + Int(number == result)
  }

  term = numbers.get_or_insert(key, terms.size)
  if term == terms.size { terms.push(Term { key, count: 0 }) }
  terms[term].count += 1
  term
}

pub fn Play.key_of(self, word: Size) -> Str {
  require word < @words.size

  // Two words have the same key just if they're spelled the same way in the script.
  claim result == words.key(@words[word].span.text_in(@script))

  @terms[@words[word].term].key
}

// The terms that begin with what was typed. An exact match is first, and then the commonest.
pub fn Play.terms_starting_with(self, typed: Str) -> List<Size> {
  prefix = words.keys(typed).join(" ")
  var found = List<Size>()
  for number, term in @terms {
    if term.key.starts_with(prefix) { found.push(number) }
  }

  found.sorted_by(number => (@terms[number].key != prefix, -@terms[number].count))
}

pub fn Play.sentence_of(self, word: Size) -> Size {
  require word < @words.size
  claim result < @sentences.size and @sentences[result].holds(@words[word])

  @sentences.partition_point(sentence => sentence.span.end <= @words[word].span.start)
}

pub fn Play.scene_of(self, speech: Size) -> read Scene { @scenes[@speeches[speech].scene] }

// As in "Act 1, Scene 5, LADY MACBETH".
pub fn Play.citation(self, speech: Size) -> Text {
  claim result.bytes
    == @scenes[@speeches[speech].scene].place.title().bytes
      + ", ".bytes
      + @speeches[speech].name.bytes

  "{@scene_of(speech).place.title()}, {@speeches[speech].name}"
}
