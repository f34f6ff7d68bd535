// What a whole script shows, going by the candidates that its lines have so far.
import ./apparatus
import ./habits { Habits }
import ./layout { Line }
import ./manners
import ./sightings
import ./span { Span }

// How the script writes its labels, and how many lines its table of contents takes.
pub data Survey { habits: Habits, contents_size: Size }

// It's none if no line has a candidate.
pub fn Survey.of(script: Str, lines: [Line], enclosed: [Span]) -> Survey? {
  // Labels with a manner may be all that shows that a script's labels end in a colon.
  var trial: List<Line> = copy lines
  manners.mark(script, edit trial, enclosed, Habits.with_colons())

  // A doubtful name with a manner may be "ANN. BOB, hear this:", which is ANN's.
  found = sightings.all(script, trial, enclosed)
  doubtful = found.filter(seen => seen.candidate.trust.is_doubtful())
  evidence = sightings.corroborated(found, doubtful, candidate => {
    candidate.trust.is_doubtful() and candidate.has_manner
  })

  habits = match Habits.of_play(evidence, lines) {
    some(tried) if tried.has_colons() => tried
    else => try Habits.of_play(sightings.all(script, lines, enclosed), lines)
  }

  labeled = if habits.has_colons() { trial[..] } else { lines }
  Survey { habits, contents_size: apparatus.contents_size(labeled, habits) }
}
