// A stretch of the script, in bytes. The program keeps spans and not copies, so whatever it shows
// or quotes is cut from the script itself.
pub data Span { start: Size, end: Size } where start <= end

pub fn Span.of(text: Str) -> Span { Span { start: 0, end: text.size } }

pub fn Span.text_in(self, script: Str) -> Str { script[@start..@end] }

pub fn Span.contains(self, inner: Span) -> Bool { @start <= inner.start and inner.end <= @end }

pub fn Span.has(self, offset: Int) -> Bool { @start <= offset < @end }

pub fn Span.is_apart_from(self, other: Span) -> Bool { @end <= other.start or other.end <= @start }

// Whether each span ends before the later ones start.
pub spec fn are_in_order(spans: [Span]) -> Bool {
  every later in 0..spans.size {
    every earlier in 0..later { spans[earlier].end <= spans[later].start }
  }
}

// Adds a span to the list, or to its last span if that ends just there.
pub fn add_joined(edit spans: List<Span>, next: Span) {
  if spans.last()?.end == next.start {
    spans[spans.size - 1].end = next.end
  } else {
    spans.push(next)
  }
}

// Sorts the spans, and joins those that overlap.
pub fn merged(spans: [Span]) -> List<Span> {
  var joined = List<Span>()
  for next in spans.sorted_by(part => part.start) {
    if joined.last() is some(last) and next.start < last.end {
      joined[joined.size - 1] = Span { start: last.start, end: max(last.end, next.end) }
    } else {
      joined.push(next)
    }
  }

  joined
}

// The one of these spans that has an offset. They're in order, and don't overlap.
pub fn covering(spans: [Span], offset: Size) -> Span? {
  next = try spans.get(spans.partition_point(part => part.end <= offset))
  if next.has(offset) { next } else { none }
}

pub fn covers(spans: [Span], offset: Size) -> Bool { covering(spans, offset) is not none }

// The spans that have some of `whole`.
pub fn overlapping(spans: [Span], whole: Span) -> List<Span> {
  proved require are_in_order(spans)
  claim every part in spans { result.has(part) or part.is_apart_from(whole) }

  later = spans[spans.partition_point(part => part.end <= whole.start)..]
  copy later[..later.partition_point(part => part.start < whole.end)]
}

// What's left of `whole` when the cuts are taken out. They may overlap, and be in any order.
pub fn without(whole: Span, cuts: [Span]) -> List<Span> {
  claim every part in result {
    whole.contains(part) and every cut in cuts { part.is_apart_from(cut) }
  }

  claim are_in_order(result)

  // Nothing else is taken out.
  claim every offset in whole.start..whole.end {
    result.any(part => part.has(offset)) or cuts.any(cut => cut.has(offset))
  }

  var parts = List<Span>(), start = whole.start
  ordered = cuts.sorted_by(cut => cut.start)
  for done, cut in ordered {
    invariant whole.start <= start and every earlier in ordered[..done] { earlier.end <= start }

    invariant are_in_order(parts) and every part in parts { part.end <= start }

    // A part starts after the earlier cuts, and ends before the later ones since they're sorted.
    invariant every part in parts {
      whole.contains(part) and every other in ordered { part.is_apart_from(other) }
    }

    invariant every offset in whole.start..min(start, whole.end) {
      parts.any(part => part.has(offset)) or ordered.any(other => other.has(offset))
    }

    end = min(cut.start, whole.end)
    if start < end { parts.push(Span { start, end }) }
    start = max(start, cut.end)
  }

  if start < whole.end { parts.push(Span { start, end: whole.end }) }
  parts
}

test "cuts may overlap, be out of order and reach outside" {
  cuts = [Span { start: 8, end: 20 }, Span { start: 3, end: 5 }, Span { start: 4, end: 6 }]
  expect without(Span { start: 1, end: 10 }, cuts)
    == [Span { start: 1, end: 3 }, Span { start: 6, end: 8 }]
}
