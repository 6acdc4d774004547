// Says what a short omission is, in terms of the strokes alone. Only claims use this.
import ./findings { Finding }
import ./runs { Run, Side }
import ./strokes { Stroke }

spec fn start_in(run: Run, side: Side) -> Int {
  if side is :a { run.a } else { run.b }
}

// The finding's place is the other text's skip between two pieces, which has at most two words. Its
// own words are in its own text's skip, and are at least `short` more.
pub spec fn is_between(finding: Finding, last: Run, next: Run, short: Int) -> Bool {
  (ours, theirs) = if finding.side is :a { (Side.a, Side.b) } else { (Side.b, Side.a) }
  (start, end) = (start_in(last, theirs) + last.length, start_in(next, theirs))
  finding.opposite.start == start
    and finding.opposite.end == end
    and end - start <= 2
    and finding.pieces.sum(piece => piece.end - piece.start) >= end - start + short
    and every piece in finding.pieces {
      start_in(last, ours) + last.length <= piece.start and piece.end <= start_in(next, ours)
    }
}

pub spec fn is_in_a_skip(finding: Finding, strokes: [Stroke], short: Int) -> Bool {
  any stroke in strokes {
    pieces = stroke.passage.runs
    (stroke.role == :in_order or stroke.role == :moved)
      and any at in 1..pieces.size { is_between(finding, pieces[at - 1], pieces[at], short) }
  }
}

// No stroke of any role matches the word.
pub spec fn is_unmatched(strokes: [Stroke], side: Side, at: Int) -> Bool {
  every stroke in strokes {
    every run in stroke.passage.runs {
      at < start_in(run, side) or start_in(run, side) + run.length <= at
    }
  }
}

pub spec fn is_short_omission(finding: Finding, strokes: [Stroke], short: Int) -> Bool {
  finding.kind == :omission
    and is_in_a_skip(finding, strokes, short)
    and every piece in finding.pieces {
      every at in piece.start..piece.end { is_unmatched(strokes, finding.side, at) }
    }
}
