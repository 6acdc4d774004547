// Draws copies with short cuts in them, and checks what `--short` adds to their collation.
import random
import ./collation { Collation, collate }
import ./findings { Finding }
import ./runs { Side, Texts }
import ./samples { blot, collated, joined, miscopied, outline, prose, words }
import ./settings { Settings }
import ./span { Span }
import ./spellings { illegible }

// A careless copy that drops, moves, doubles and perhaps blots stretches, most of them short.
fn recopied(edit rng: random.Rng, text: [Int], may_blot: Bool) -> List<Int> {
  var kept = copy text
  for _ in 0..rng.below(12) {
    length = rng.between(3, if rng.chance(0.7) { 12 } else { 50 })
    start = rng.below(kept.size - length)
    (before, stretch, after) = (kept[..start], kept[start..start + length], kept[start + length..])
    (rest, to) = (before + after, rng.below(kept.size - length))
    kept = match rng.below(if may_blot { 6 } else { 5 }) {
      0 | 1 => rest
      2 => rest[..to] + stretch + rest[to..]
      3 => kept[..to] + stretch + kept[to..]
      4 => before + stretch + stretch + after
      else => before + blot(rng.between(1, length)) + after
    }
  }

  miscopied(edit rng, kept)
}

fn for_each_pair(seed: u32, may_blot: Bool, check: fn(Texts, Settings, Int)) {
  var rng = random.new(seed)
  for _ in 0..10 {
    text = prose(edit rng, 700)
    (a, b) = (recopied(edit rng, text, may_blot), recopied(edit rng, text, may_blot))

    // Ties are broken in the order that `collate` takes the texts, so they're given in that order.
    texts = if a < b { Texts { a, b } } else { Texts { a: b, b: a } }
    check(texts, Settings { gap: [6, 12, 12, 30][rng.below(4)] }, rng.between(3, 6))
  }
}

fn has(span: Span, at: Int) -> Bool { span.start <= at < span.end }

fn is_accounted_for(collation: Collation, side: Side, at: Int) -> Bool {
  collation.strokes.any(stroke => stroke.passage.runs.any(run => has(run.span(side), at)))
    or collation.findings.any(finding => {
      if finding.side == side {
        finding.kind != :move and finding.pieces.any(piece => has(piece, at))
      } else {
        finding.kind == :divergence and has(finding.opposite, at)
      }
    })
}

// Whether the span lies in a longer stretch that says one phrase over and over, once more than it.
fn is_written_again(text: [Int], span: Span) -> Bool {
  for period in 1..=span.length() {
    for start in max(span.start - period, 0)..=span.start {
      end = start + span.length() + period
      if span.length() % period == 0
          and end <= text.size
          and text[start..end - period] == text[start + period..end] {
        return true
      }
    }
  }

  false
}

// A slow model of README.md's "Short omissions", for texts that are wholly legible.
fn modeled_omissions(plain: Collation, texts: Texts, short: Int) -> List<Finding> {
  var known = plain
  for stroke in plain.strokes.filter(stroke => stroke.role is :in_order | :moved) {
    for at in 1..stroke.passage.runs.size {
      (last, next) = (stroke.passage.runs[at - 1], stroke.passage.runs[at])
      in_a = Span { start: last.a + last.length, end: next.a }
      in_b = Span { start: last.b + last.length, end: next.b }
      for (side, lost, opposite) in [(Side.a, in_a, in_b), (Side.b, in_b, in_a)] {
        if opposite.length() <= 2
            and lost.length() >= opposite.length() + short
            and not words(lost.start, lost.end).any(word => is_accounted_for(known, side, word))
            and not is_written_again(texts.words(side), lost) {
          known.findings.push(Finding { kind: :omission, side, pieces: [lost], opposite })
        }
      }
    }
  }

  copy known.findings[plain.findings.size..]
}

fn wording(texts: Texts, side: Side, span: Span) -> List<Int> {
  texts.words(side)[span.start..span.end].sorted()
}

test "each short omission is reported, by itself or as one end of a move" (seed: u32) {
  for_each_pair(seed, false, (texts, settings, short) => {
    plain = collate(texts.a, texts.b, settings)
    var left = modeled_omissions(plain, texts, short)
    added = collate(texts.a, texts.b, settings, short).findings
      .filter(finding => not plain.findings.has(finding))
    for move in added.filter(finding => finding.kind is :move) {
      expect wording(texts, :a, move.span(:a)) == wording(texts, :b, move.span(:b))
      for side in Side.all {
        end = left.find_where(each => each.side == side and each.pieces == [move.span(side)])
        _ = left.remove(end else panic("no omission at this end of the move"))
      }
    }

    expect outline(added.filter(finding => finding.kind != :move)) == outline(
      left.sorted_by(each => (-each.word_count(), each.side != :a, each.pieces[0].start))
    )
  })
}

test "findings are only added, never near damage, and the same from either side" (seed: u32) {
  for_each_pair(seed, true, (texts, settings, short) => {
    (plain, full) =
      (collate(texts.a, texts.b, settings), collate(texts.a, texts.b, settings, short))
    expect full.strokes == plain.strokes
    expect full.findings.filter(finding => plain.findings.has(finding)) == plain.findings
    expect full.findings.map(finding => -finding.word_count()).is_sorted()
    expect collate(texts.b, texts.a, settings, short) == full.mirrored()
    for finding in full.findings.filter(finding => finding.kind is :omission) {
      (ours, theirs) = (texts.words(finding.side), texts.words(finding.side.other()))
      expect finding.pieces.all(piece => not ours[piece.start..piece.end].has(illegible))
      around = theirs[..finding.opposite.start].last_items(settings.gap)
        + theirs[finding.opposite.start..].first_items(finding.opposite.length() + settings.gap)
      expect not around.has(illegible)
    }
  })
}

test "two copies that are only damaged omit nothing, whatever lengths their marks give" (
  seed: u32,
) {
  var rng = random.new(seed)
  text = prose(edit rng, 1500)
  copies = List.filled_by(2, _ => {
    joined(text.chunks(10).map(line => {
      if rng.chance(0.9) { return copy line }
      start = rng.below(10)
      line[..start] + blot(rng.between(1, 12)) + line[rng.between(start + 1, 10)..]
    }))
  })

  found = collated(copies[0], copies[1], short: 3).findings
  expect outline(found.filter(finding => finding.kind is :omission)) == ""
}

test "forty short cuts are all found among slips in every tenth word, and no slip is" (seed: u32) {
  var rng = random.new(seed)
  var other = List<Int>(), cuts = List<Span>()
  for start in 0..4000 by 100 {
    at = start + rng.between(30, 60)
    cuts.push(Span { start: at, end: at + rng.between(5, 12) })
    other += words(start, at) + words(cuts[cuts.size - 1].end, start + 100)
  }

  for at in 0..other.size by 10 { other[at] = 10_000 + at }
  found =
    collated(words(0, 4000), other, short: 4).findings.sorted_by(finding => finding.span(:a).start)
  expect found.size == cuts.size
  for at, finding in found {
    // A slip beside a cut, and a lone word between them, are skipped with it.
    expect finding.kind == :omission and finding.span(:a).joined(cuts[at]) == finding.span(:a)
    expect finding.word_count() == cuts[at].length() + finding.opposite.length()
  }
}
