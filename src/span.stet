// A stretch of the script, in bytes. The program keeps spans and not copies, so whatever it shows
// or quotes is cut from the script itself.
pub data Span { start: Size, end: Size } where start <= end

pub fn Span.text_in(self, script: Str) -> Str { script[@start..@end] }

pub fn Span.contains(self, inner: Span) -> Bool { @start <= inner.start and inner.end <= @end }

// Sorts the spans, and joins those that overlap.
pub fn merged(spans: [Span]) -> List<Span> {
  var joined = List<Span>()
  for next in spans.sorted_by(part => part.start) {
    if joined.last() is some(last) and next.start < last.end {
      joined[joined.size - 1] = Span { start: last.start, end: max(last.end, next.end) }
    } else {
      joined.push(next)
    }
  }

  joined
}

// Whether an offset is in one of these spans, which are in order and don't overlap.
pub fn covers(spans: [Span], offset: Size) -> Bool {
  spans.get(spans.partition_point(part => part.end <= offset)) is some(next)
    and next.start <= offset
}
