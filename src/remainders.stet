// Takes out of each hole the words that need no other explanation.
import ./evidence { Evidence }
import ./holes { Hole, Holes, are_true_holes, is_sound }
import ./repeats { Repeat }
import ./runs { Side, Texts }
import ./span { Span, coverage }
import ./spellings { illegible, is_legible }

// What's left of a hole to explain.
pub data Remainder {
  hole: Hole,
  pieces: List<Span>,    // Its legible words, apart from repeats and moved lines.
  longest_stretch: Int,  // The most of those that have neither between them.
}

pub fn Remainder.word_count(self) -> Int { @pieces.sum(piece => piece.length()) }

pub fn Remainder.wording(self, words: [Int]) -> List<Int> {
  @pieces.flat_map(piece => copy words[piece.start..piece.end])
}

// The pieces are legible, and begin in a hole that overlooks no damage.
pub spec fn are_remainders(
  left: [Remainder],
  texts: Texts,
  evidence: Evidence,
  side: Side,
) -> Bool {
  every each in left {
    is_sound(each.hole, texts, evidence, side) and every piece in each.pieces {
      is_legible(texts.words(side), piece.start, piece.end)
        and each.hole.span.start <= piece.start < each.hole.span.end
    }
  }
}

// Returns what's left of each hole of the text `side`, once these repeats are taken out.
pub fn find_remainders(
  texts: Texts,
  evidence: Evidence,
  holes: Holes,
  side: Side,
  repeats: [Repeat],
) -> List<Remainder> {
  proved require are_true_holes(holes, texts, evidence)
  claim are_remainders(result, texts, evidence, side)

  words = texts.words(side)
  lines = evidence.moved_lines.map(line => line.span(side))
  is_elsewhere = coverage(words.size, repeats.map(repeat => repeat.span) + lines)
  holes.on(side).map(hole => Remainder {
    hole,
    pieces: unmatched_pieces(words, hole.span, is_elsewhere),
    longest_stretch: longest_stretch(words, hole.span, is_elsewhere),
  })
}

pub fn unmatched_pieces(words: [Int], span: Span, is_elsewhere: [Bool]) -> List<Span> {
  claim every piece in result { is_legible(words, piece.start, piece.end) }
  claim every piece in result {
    span.start <= piece.start < span.end and piece.end <= span.end
  }

  var pieces = List<Span>(), start = span.start
  for at in span.start..span.end {
    if words[at] == illegible or is_elsewhere[at] {
      if start < at { pieces.push(Span { start, end: at }) }
      start = at + 1
    }
  }

  if start < span.end { pieces.push(Span { start, end: span.end }) }
  pieces
}

// A few slips on each side of a repeat mustn't add up to a finding.
fn longest_stretch(words: [Int], span: Span, is_elsewhere: [Bool]) -> Int {
  var longest = 0, current = 0
  for at in span.start..span.end {
    if is_elsewhere[at] { current = 0 } else if words[at] != illegible { current += 1 }
    longest = max(longest, current)
  }

  longest
}
