// The differences that are worth a scholar's attention.
import ./runs { Side }
import ./span { Span }

pub type Kind =
  | omission    // The other text lacks these words.
  | move        // It has them somewhere else.
  | repeat      // It has them too, but this text has them once more.
  | divergence  // It has different words in their place.
  | unreadable  // It's illegible at their place, so nobody can say whether it had them.

// Words that the other text lacks. Those of a line that has moved there aren't counted.
pub data Stretch { span: Span, word_count: Int }

// Whether it has all of the part, and other words too.
pub fn Stretch.is_more_than(self, part: Span) -> Bool {
  @span.start <= part.start and part.end <= @span.end and @word_count > part.length()
}

// `pieces` are words of the text `side`, in order, and `opposite` is their place in the other text.
// A repeat may be part of a longer `stretch`, whose other words are in no finding.
pub data Finding {
  kind: Kind,
  side: Side,
  pieces: List<Span>,
  opposite: Span,
  stretch: Stretch? = none,
} where pieces.size > 0

pub fn Finding.word_count(self) -> Int { @pieces.sum(piece => piece.length()) }

// Where the finding lies in either text.
pub fn Finding.span(self, side: Side) -> Span {
  if side == @side { @pieces[0].joined(@pieces[@pieces.size - 1]) } else { @opposite }
}

// The order in which findings are numbered. Those of one size stay in the order that they're given.
pub fn largest_first(take findings: List<Finding>) -> List<Finding> {
  findings.sort_by(finding => -finding.word_count())
  findings
}

// Sorts findings by where each begins in its own text.
pub fn by_start(findings: [Finding]) -> List<Finding> {
  findings.sorted_by(finding => finding.pieces[0].start)
}
