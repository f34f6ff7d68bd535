// A stretch of the script, in bytes. The program keeps spans and not copies, so whatever it shows
// or quotes is cut from the script itself.
pub data Span { start: Size, end: Size } where start <= end

pub fn Span.text_in(self, script: Str) -> Str { script[@start..@end] }

pub fn Span.contains(self, inner: Span) -> Bool { @start <= inner.start and inner.end <= @end }
