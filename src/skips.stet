// Finds the omissions that are short enough for a stroke to skip.
import ./anchors
import ./collation { Collation }
import ./damage_rule { faces_no_damage, is_omitted_in_block, is_safe }
import ./evidence { Evidence }
import ./findings { Finding, by_start }
import ./holes { Holes, are_true_holes, facing_damage }
import ./passages { longest_slip }
import ./remainders { unmatched_pieces }
import ./repeats { copied_phrase }
import ./runs { Run, Side, Texts, is_chain }
import ./settings { Short }
import ./skip_rule { is_short_omission, is_unmatched }
import ./span { Span, coverage }
import ./spellings { has_illegible }
import ./strokes { Stroke }

// What lies between two successive pieces of a stroke.
data Skip { last: Run, next: Run }

fn Skip.span(self, side: Side) -> Span { @last.span(side).between(@next.span(side)) }

// Whether one text is illegible in or near the skip. If a piece could have gone on into it, the cut
// could have been made anywhere along that wording.
fn Skip.is_damaged(self, texts: Texts, side: Side, gap: Int) -> Bool {
  start = min(@span(side).start, texts.lengthened(@next, :backward).span(side).start)
  end = max(@span(side).end, texts.lengthened(@last, :forward).span(side).end)
  has_illegible(texts.words(side), start - gap, end + gap)
}

// The skips in which the other text has no more than a slip, and the text `side` has `short` more.
fn uneven_skips(strokes: [Stroke], side: Side, short: Short) -> List<Skip> {
  claim every skip in result {
    skip.span(side.other()).length() <= 2 and any stroke in strokes {
      pieces = stroke.passage.runs
      (stroke.role == :in_order or stroke.role == :moved)
        and any at in 1..pieces.size { pieces[at - 1] == skip.last and pieces[at] == skip.next }
    }
  }

  var found = List<Skip>()
  for stroke in strokes {
    if stroke.role is not :in_order | :moved { continue }
    pieces = stroke.passage.runs
    for at in 1..pieces.size {
      skip = Skip { last: pieces[at - 1], next: pieces[at] }
      (ours, theirs) = (skip.span(side).length(), skip.span(side.other()).length())
      if theirs <= longest_slip and ours - theirs >= short { found.push(skip) }
    }
  }

  found
}

// For each word of the text `side`, whether a stroke matches it or a finding other than a move has
// it.
fn explained_words(collation: Collation, texts: Texts, side: Side) -> List<Bool> {
  claim every at, is_explained in result {
    is_explained or is_unmatched(collation.strokes, side, at)
  }

  var spans = collation.strokes.flat_map(stroke => stroke.passage.runs.map(run => run.span(side)))
  for finding in collation.findings {
    if finding.kind is :move { continue }
    if finding.side == side {
      spans.extend(finding.pieces)
    } else if finding.kind is :divergence {
      spans.push(finding.opposite)
    }
  }

  coverage(texts.words(side).size, spans)
}

fn repeats_neighbors(words: [Int], span: Span) -> Bool {
  copied_phrase(words[..span.start], words[span.start..span.end], words[span.end..]) is not none
}

// Returns, in order, the short stretches of the text `side` that the other text omits.
pub fn find(
  collation: Collation,
  texts: Texts,
  evidence: Evidence,
  holes: Holes,
  side: Side,
  short: Short,
) -> List<Finding> {
  proved require are_true_holes(holes, texts, evidence)
  proved require every stroke in collation.strokes {
    is_chain(stroke.passage.runs, :forward, evidence.settings.gap)
  }

  claim every finding in result { is_short_omission(finding, collation.strokes, short) }
  claim every finding in result { is_safe(finding, texts, evidence.settings.gap) }
  claim every finding in result {
    faces_no_damage(finding, texts, evidence) or is_omitted_in_block(finding, evidence)
  }

  (words, gap) = (texts.words(side), evidence.settings.gap)
  faces_damage = facing_damage(texts, evidence, holes, side)
  distances = anchors.distances_to_damage(texts, evidence, side.other())

  var found = List<Finding>(), is_explained = explained_words(collation, texts, side)
  for skip in uneven_skips(collation.strokes, side, short) {
    (span, opposite) = (skip.span(side), skip.span(side.other()))
    if is_explained[span.start..span.end].has(true) or repeats_neighbors(words, span) { continue }

    // Illegible words are never omitted, so the legible ones have to be enough.
    pieces = unmatched_pieces(words, span, is_explained)
    if pieces.sum(piece => piece.length()) - opposite.length() < short { continue }

    // Damage is judged as for a longer omission. A part of the stroke that's in no block doesn't
    // fix the place, so there the blocks' verdict counts too.
    if skip.is_damaged(texts, side.other(), gap) or faces_damage[pieces[0].start] { continue }
    reach = if skip.is_damaged(texts, side, gap) { Int.max_value() } else { span.length() + gap }
    if anchors.is_within_reach(distances, opposite, reach) { continue }

    // Another stroke may skip the same words.
    for at in span.start..span.end { is_explained[at] = true }
    found.push(Finding { kind: :omission, side, pieces, opposite })
  }

  by_start(found)
}
