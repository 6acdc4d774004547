// Draws two copies of a book, each of which loses, moves, doubles and blots leaves. The changes may
// touch each other. No word comes in two leaves, so it's plain what each copy has.
import random
import ./collation { Collation, collate }
import ./runs { Side, Texts }
import ./samples { blot, collated, gap, joined, stock_opening, words }
import ./span { coverage }
import ./spellings { illegible }

fn rebound(edit rng: random.Rng, leaves: [List<Int>]) -> List<Int> {
  var kept = copy leaves
  for _ in 0..rng.below(6) {
    (at, to) = (rng.below(kept.size), rng.below(kept.size))
    match rng.below(6) {
      0 | 1 => kept[at].clear()
      2 | 3 => kept.insert(to, kept.remove(at))
      4 => kept.insert(to, kept[at])
      else => kept[at] = blot(1)
    }
  }

  joined(kept)
}

// Each seed makes many pairs, since few of them have changes that touch.
fn for_each_pair(seed: u32, check: fn(Texts, Collation)) {
  var rng = random.new(seed)
  for _ in 0..100 {
    leaves = List.filled_by(8, leaf => words(leaf * 100, leaf * 100 + rng.between(8, 40)))
    (a, b) = (rebound(edit rng, leaves), rebound(edit rng, leaves))
    check(Texts { a, b }, collated(a, b))
  }
}

test "every long stretch that no stroke has is in a finding" (seed: u32) {
  for_each_pair(seed, (texts, collation) => {
    if collation.strokes.is_empty() { return }
    for side in Side.all {
      text = texts.words(side)
      spans = collation.strokes.map(stroke => stroke.passage.span(side))
        + collation.findings.map(finding => finding.span(side))
      var untold = 0
      for at, is_told in coverage(text.size, spans) {
        untold = if is_told or text[at] == illegible { 0 } else { untold + 1 }
        expect untold <= gap
      }
    }
  })
}

fn uses(text: [Int], word: Int) -> Int { text.count(each => each == word) }

// Whether each word that's called omitted, or differing, is one that the other copy is short of.
fn are_losses_real(texts: Texts, collation: Collation) -> Bool {
  collation.findings.filter(finding => finding.kind is :omission | :divergence).all(finding => {
    (ours, theirs) = (texts.words(finding.side), texts.words(finding.side.other()))
    finding.pieces.all(piece => {
      ours[piece.start..piece.end].all(word => uses(theirs, word) < uses(ours, word))
    })
  })
}

test "lines that are only out of order are never omitted, and never differ" (seed: u32) {
  var rng = random.new(seed)
  var lines = List.filled_by(rng.between(2, 12), at => words(at * 20, at * 20 + rng.between(8, 15)))
  (opening, closing) = (words(1000, rng.between(1000, 1100)), words(2000, rng.between(2000, 2100)))
  a = opening + joined(lines) + closing
  rng.shuffle(edit lines)
  b = opening + joined(lines) + closing
  expect collated(a, b).findings.all(finding => finding.kind is :move)
}

test "a copy that's said to lack words is short of them" (seed: u32) {
  for_each_pair(seed, (texts, collation) => { expect are_losses_real(texts, collation) })
}

test "what's said to have moved is at its other place, but for short skips" (seed: u32) {
  for_each_pair(seed, (texts, collation) => {
    for finding in collation.findings.filter(finding => finding.kind is :move) {
      there = texts.words(finding.side.other())[finding.opposite.start..finding.opposite.end]
      for piece in finding.pieces {
        var missing = 0
        for word in texts.words(finding.side)[piece.start..piece.end] {
          missing = if there.has(word) { 0 } else { missing + 1 }
          expect missing <= gap
        }
      }
    }
  })
}

test "stock wording is never said to differ from the same words" (seed: u32) {
  var rng = random.new(seed)
  formula = words(900, 900 + rng.between(13, 40))
  for _ in 0..100 {
    var leaves = List.filled_by(8, leaf => words(leaf * 100, leaf * 100 + rng.between(8, 40)))
    for _ in 0..6 { leaves.insert(rng.below(leaves.size + 1), formula) }
    texts = Texts { a: rebound(edit rng, leaves), b: rebound(edit rng, leaves) }
    for finding in collated(texts.a, texts.b).findings {
      (in_a, in_b) = (finding.span(:a), finding.span(:b))
      if finding.kind is :divergence {
        expect texts.a[in_a.start..in_a.end] != texts.b[in_b.start..in_b.end]
      }
    }
  }
}

test "a stock formula by itself is never a move" (seed: u32) {
  var rng = random.new(seed)
  formula = words(900, 900 + rng.between(13, 40))
  opening = stock_opening(formula, words(1000, 1100))
  for _ in 0..100 {
    var leaves = List.filled_by(8, leaf => words(leaf * 100, leaf * 100 + rng.between(8, 40)))
    for _ in 0..3 { leaves.insert(rng.below(leaves.size + 1), formula) }
    (a, b) = (opening + rebound(edit rng, leaves), opening + rebound(edit rng, leaves))
    for finding in collated(a, b).findings.filter(finding => finding.kind is :move) {
      (in_a, in_b) = (finding.span(:a), finding.span(:b))
      expect a[in_a.start..in_a.end].any(word => not formula.has(word))
      expect b[in_b.start..in_b.end].any(word => not formula.has(word))
    }
  }
}
