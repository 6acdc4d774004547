// Finds text that both copies have, but in different places.
import ./evidence { Evidence }
import ./findings { Finding }
import ./phrases { Stock }
import ./runs { Both, Side, Texts, on_each_side }
import ./span { Span }
import ./stock_rule { is_stock_word }

// Returns a move for each group of blocks that has more than a gap of words.
pub fn find_moves(evidence: Evidence) -> List<Finding> {
  claim every finding in result { finding.kind == :move }

  overlapped = on_each_side(side => overlapped_starts(evidence, side))
  joined_moves(evidence)
    .filter(move => move.word_count() > evidence.settings.gap)
    .map(move => as_listed(move, overlapped))
}

// Moved blocks that are neighbors in both texts moved together, as a quire with a flaw in it does.
fn joined_moves(evidence: Evidence) -> List<Finding> {
  claim every finding in result { finding.kind == :move }

  ranks = evidence.ranks(:b)
  var moves = List<(List<Span>, Span)>()
  for index, block in evidence.blocks {
    if not block.is_moved { continue }
    (in_a, in_b) = (block.part.span(:a), block.part.span(:b))
    if index > 0 and evidence.blocks[index - 1].is_moved and ranks[index - 1] + 1 == ranks[index] {
      edit last = moves[moves.size - 1]
      add_piece(edit last.0, in_a, evidence.settings.gap)
      last.1 = last.1.joined(in_b)
    } else {
      moves.push(([in_a], in_b))
    }
  }

  moves.map(((pieces, opposite)) => Finding { kind: :move, side: :a, pieces, opposite })
}

// A flaw of more than `gap` words is a finding of its own, and so is no part of the move.
fn add_piece(edit pieces: List<Span>, next: Span, gap: Int) {
  if edit pieces.last() is some(last) and last.distance(next) <= gap {
    last = last.joined(next)
  } else {
    pieces.push(next)
  }
}

// Chooses the text in which a move is listed first, which changes neither its count nor its places.
// That's text a, unless the stroke after the move overlaps it in text b alone. Then b shows where
// the cut was made.
fn as_listed(take move: Finding, overlapped: Both<Set<Size>>) -> Finding {
  (in_a, in_b) = (move.span(:a), move.span(:b))
  is_b_first = overlapped.b.has(in_b.end)
    and not overlapped.a.has(in_a.end)
    and move.word_count() == in_b.length()
  if is_b_first {
    Finding { kind: :move, side: :b, pieces: [in_b], opposite: in_a }
  } else {
    move
  }
}

// The starts of the blocks in order whose first run reaches further back, in one text.
fn overlapped_starts(evidence: Evidence, side: Side) -> Set<Size> {
  Set.of(evidence.blocks.filter_map(block => {
    start = block.part.span(side).start
    runs = evidence.passages[block.source].runs
    run = runs[runs.partition_point(each => each.span(side).end <= start)]
    if not block.is_moved and run.span(side).start < start { start } else { none }
  }))
}

// Sorted, since a cut that can slide along a formula begins at any of its words.
fn sorted_words(finding: Finding, texts: Texts) -> List<Int> {
  words = texts.words(finding.side)
  finding.pieces.flat_map(piece => copy words[piece.start..piece.end]).sorted()
}

fn has_own_word(finding: Finding, stock: Stock) -> Bool {
  is_stock = stock.is_stock.on(finding.side)
  finding.pieces.any(piece => is_stock[piece.start..piece.end].has(false))
}

spec fn is_more_than_stock(finding: Finding, texts: Texts, limit: Int) -> Bool {
  words = if finding.side is :a { texts.a } else { texts.b }
  any piece in finding.pieces {
    any at in piece.start..piece.end { not is_stock_word(words, at, texts, limit) }
  }
}

// The move is at the places of an omission by each copy, and neither is only stock wording.
spec fn joins_omissions(move: Finding, findings: [Finding], texts: Texts, limit: Int) -> Bool {
  (any one in findings {
    one.kind == :omission
      and one.side == :a
      and one.pieces == move.pieces
      and is_more_than_stock(one, texts, limit)
  })
    and any other in findings {
      other.kind == :omission
        and other.side == :b
        and other.span(:b) == move.opposite
        and is_more_than_stock(other, texts, limit)
    }
}

// An entry with too few words of its own to be a passage leaves an omission in each copy when it
// moves. Returns a move for each such pair, and then the findings that are left.
pub fn pair_omissions(
  findings: [Finding],
  texts: Texts,
  evidence: Evidence,
) -> (List<Finding>, List<Finding>) {
  proved require evidence.has_true_marks(texts)
  claim every finding in result.0 { finding.kind == :move }
  claim every move in result.0 {
    joins_omissions(move, findings, texts, evidence.settings.stock_limit)
  }

  claim every finding in result.1 { findings.has(finding) }

  var by_words = Map<List<Int>, List<Finding>>()
  for finding in findings {
    invariant every _, group in by_words {
      every each in group { each.kind == :omission and findings.has(each) }
    }

    if finding.kind is :omission {
      by_words.get_or_insert(sorted_words(finding, texts), []).push(finding)
    }
  }

  var moves = List<Finding>(), paired = Set<Finding>()
  for _, group in by_words {
    invariant every move in moves {
      joins_omissions(move, findings, texts, evidence.settings.stock_limit)
    }

    [one, other] = group else continue
    if one.side == other.side { continue }

    // Each scribe may have dropped a formula, so stock wording alone doesn't show a move.
    (in_a, in_b) = if one.side is :a { (one, other) } else { (other, one) }
    if not has_own_word(in_a, evidence.stock) or not has_own_word(in_b, evidence.stock) { continue }

    // The marks say just what the texts do, in both copies.
    prove is_more_than_stock(in_a, texts, evidence.settings.stock_limit)
    prove is_more_than_stock(in_b, texts, evidence.settings.stock_limit)
    moves.push(Finding { kind: :move, side: :a, pieces: in_a.pieces, opposite: in_b.span(:b) })
    paired.extend(group)
  }

  (moves, findings.filter(finding => not paired.has(finding)))
}
