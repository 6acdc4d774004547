// The words of one text from `start` up to, but not including, `end`. Positions count from 0.
pub data Span { start: Size, end: Size } where start <= end

pub fn Span.length(self) -> Size { @end - @start }

// For each word of a text, whether it's in any of the spans.
pub fn coverage(word_count: Size, spans: [Span]) -> List<Bool> {
  claim result.size == word_count
  claim every at in 0..word_count {
    result[at] == any span in spans { span.start <= at < span.end }
  }

  var marks = List.filled(word_count, false)
  for span in spans {
    for at in span.start..span.end { marks[at] = true }
  }

  marks
}

// The shortest span that covers both.
pub fn Span.joined(self, other: Span) -> Span {
  Span { start: min(@start, other.start), end: max(@end, other.end) }
}

// The number of words between two spans, which is 0 or less if they touch or overlap.
pub fn Span.distance(self, other: Span) -> Int { max(@start, other.start) - min(@end, other.end) }

// The words between two spans that don't overlap.
pub fn Span.between(self, other: Span) -> Span {
  Span { start: min(@end, other.end), end: max(@start, other.start) }
}
