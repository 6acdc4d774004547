// Explains the words that have no counterpart in the other text.
part stretches

import ./damage_rule { faces_no_damage }
import ./evidence { Evidence }
import ./findings { Finding, Kind, Repeat, Stretch, certain }
import ./holes { Hole, Holes, are_true_holes, is_sound }
import ./moves { is_judged }
import ./runs { Side, Texts }
import ./span { Span, coverage }
import ./spellings { has_illegible, illegible, is_legible }

// What's left of a hole to explain.
data Remainder {
  hole: Hole,
  pieces: List<Span>,    // Its legible words, apart from repeats and moved lines.
  longest_stretch: Int,  // The most of those that have neither between them.
}

fn Remainder.word_count(self) -> Int { @pieces.sum(piece => piece.length()) }

fn Remainder.wording(self, words: [Int]) -> List<Int> {
  @pieces.flat_map(piece => copy words[piece.start..piece.end])
}

pub fn unmatched_pieces(words: [Int], span: Span, is_elsewhere: [Bool]) -> List<Span> {
  claim every piece in result { is_legible(words, piece.start, piece.end) }
  claim every piece in result {
    span.start <= piece.start < span.end and piece.end <= span.end
  }

  var pieces = List<Span>(), start = span.start
  for at in span.start..span.end {
    if words[at] == illegible or is_elsewhere[at] {
      if start < at { pieces.push(Span { start, end: at }) }
      start = at + 1
    }
  }

  if start < span.end { pieces.push(Span { start, end: span.end }) }
  pieces
}

// A few slips on each side of a repeat mustn't add up to a finding.
fn longest_stretch(words: [Int], span: Span, is_elsewhere: [Bool]) -> Int {
  var longest = 0, current = 0
  for at in span.start..span.end {
    if is_elsewhere[at] { current = 0 } else if words[at] != illegible { current += 1 }
    longest = max(longest, current)
  }

  longest
}

// The pieces are legible, and begin in a hole that overlooks no damage.
spec fn are_remainders(left: [Remainder], texts: Texts, evidence: Evidence, side: Side) -> Bool {
  every each in left {
    is_sound(each.hole, texts, evidence, side) and every piece in each.pieces {
      is_legible(texts.words(side), piece.start, piece.end)
        and each.hole.span.start <= piece.start < each.hole.span.end
    }
  }
}

// Returns what's left of each hole of the text `side`, once these repeats are taken out.
fn remainders(
  texts: Texts,
  evidence: Evidence,
  holes: Holes,
  side: Side,
  repeats: [Repeat],
) -> List<Remainder> {
  proved require are_true_holes(holes, texts, evidence)
  claim are_remainders(result, texts, evidence, side)

  words = texts.words(side)
  lines = evidence.moved_lines.map(line => line.span(side))
  is_elsewhere = coverage(words.size, certain(repeats).map(repeat => repeat.span) + lines)
  holes.on(side).map(hole => Remainder {
    hole,
    pieces: unmatched_pieces(words, hole.span, is_elsewhere),
    longest_stretch: longest_stretch(words, hole.span, is_elsewhere),
  })
}

// For each word of the text `side`, whether it's within a passage. A repeat may begin or end with a
// formula that slips have cut off from its passage, and that counts too.
fn shared_words(texts: Texts, evidence: Evidence, side: Side, repeats: [Repeat]) -> List<Bool> {
  var spans = evidence.passages.map(passage => passage.span(side))
  for source in certain(repeats).flat_map(repeat => repeat.sources) {
    spans.push(
      evidence.passages[source].loose_span(side, texts, evidence.stock, evidence.settings.gap)
    )
  }

  coverage(texts.words(side).size, spans)
}

// Says why a hole's words are unmatched. A divergence has a hole in each text, and this returns
// none for the smaller of them.
fn explain(left: Remainder, side: Side, facing: Remainder) -> Kind? {
  claim result is not some(:repeat)
  claim if facing.hole.is_damaged { result is some(:unreadable) }

  (ours, theirs) = (left.word_count(), facing.word_count())
  if facing.hole.is_damaged { return :unreadable }

  // Slips beside an omission leave a few unmatched words in the other text too.
  if theirs <= ours / 10 + 2 { return :omission }
  if ours > theirs or (ours == theirs and side == :a) { :divergence } else { none }
}

// Of a hole's two places, prefers the one that's damaged, then the fuller one, and then the one
// that hasn't moved.
fn is_before_likelier(after: Remainder, before: Remainder, follows_move: Bool) -> Bool {
  (before.hole.is_damaged, before.word_count(), follows_move)
    > (after.hole.is_damaged, after.word_count(), not follows_move)
}

// An omission has no illegible word, and the other text has none within a gap of its place. Nor has
// a stretch that's said to be lacking around a repeat.
pub spec fn is_safe(finding: Finding, texts: Texts, gap: Int) -> Bool {
  ours = if finding.side == :a { texts.a } else { texts.b }
  theirs = if finding.side == :a { texts.b } else { texts.a }
  if finding.kind == :repeat and finding.stretch is some(stretch) {
    return is_legible(ours, stretch.span.start, stretch.span.end)
      and every piece in finding.pieces {
        stretch.span.start <= piece.start and piece.end <= stretch.span.end
      }
  }

  finding.kind != :omission
    or ((every piece in finding.pieces { is_legible(ours, piece.start, piece.end) })
      and is_legible(theirs, finding.opposite.start - gap, finding.opposite.end + gap))
}

// What a hole would be reported as. One that's outweighed is faced by more words than it has.
data Reading { finding: Finding, hole: Span, is_outweighed: Bool }

// Returns a finding for each long stretch that's neither matched nor repeated.
pub fn find(
  texts: Texts,
  evidence: Evidence,
  holes: Holes,
  repeats_in_a: [Repeat],
  repeats_in_b: [Repeat],
) -> List<Finding> {
  proved require are_true_holes(holes, texts, evidence)
  claim every finding in result { is_safe(finding, texts, evidence.settings.gap) }
  claim every finding in result { faces_no_damage(finding, texts, evidence) }

  // Texts that share nothing can't be said to omit anything.
  if evidence.blocks.is_empty() { return [] }

  in_a = remainders(texts, evidence, holes, :a, repeats_in_a)
  in_b = remainders(texts, evidence, holes, :b, repeats_in_b)
  readings = read_holes(texts, evidence, :a, repeats_in_a, in_a, in_b)
    + read_holes(texts, evidence, :b, repeats_in_b, in_b, in_a)

  // A divergence is reported once, by its larger hole. But beside a move that hole may face
  // another, so an outweighed one is left out only if a finding really does face it.
  var found = List<Finding>(), faced = Set<(Side, Span)>()
  for reading in readings.sorted_by(each => (each.is_outweighed, -each.finding.word_count())) {
    Reading { finding, hole, is_outweighed } = reading
    if is_outweighed and faced.has((finding.side, hole)) { continue }
    faced.add((finding.side.other(), finding.opposite))
    found.push(finding)
  }

  found
}

fn read_holes(
  texts: Texts,
  evidence: Evidence,
  side: Side,
  our_repeats: [Repeat],
  ours: [Remainder],
  theirs: [Remainder],
) -> List<Reading> {
  proved require are_remainders(ours, texts, evidence, side)
  proved require are_remainders(theirs, texts, evidence, side.other())
  claim every reading in result { is_safe(reading.finding, texts, evidence.settings.gap) }
  claim every reading in result { faces_no_damage(reading.finding, texts, evidence) }

  is_shared = shared_words(texts, evidence, side, our_repeats)
  uncertain = our_repeats.filter(repeat => repeat.faces_damage).map(repeat => repeat.span)
  is_uncertain = coverage(texts.words(side).size, uncertain)

  var found = List<Reading>()
  for left in ours {
    hole = left.hole
    if hole.span.length() <= evidence.settings.gap or left.pieces.is_empty() { continue }

    // Words that would be a repeat but for damage are a finding, and never just slips or a formula.
    has_uncertain = is_uncertain[hole.span.start..hole.span.end].has(true)
    if not has_uncertain and left.longest_stretch <= evidence.settings.gap { continue }

    (after, before) = (theirs[hole.after], theirs[hole.before])

    // Stock words make no passage, so they can be unmatched though both texts have them here. But
    // the same words in a hidden passage are another use.
    wording = left.wording(texts.words(side))
    is_same = after.wording(texts.words(side.other())) == wording
      or before.wording(texts.words(side.other())) == wording
    if not has_uncertain and not hole.has_hidden_words and is_same { continue }

    // Three passages can claim a formula at the seam of a move or a repeat, and the blocks may
    // leave one use of it over. That isn't missing from the other text.
    is_simple = after.hole.span == before.hole.span and left.pieces == [hole.span]
    unshared = left.pieces.sum(piece => is_shared[piece.start..piece.end].count(mark => not mark))
    if not has_uncertain and not is_simple and unshared <= evidence.settings.gap { continue }

    (facing, other) = if is_before_likelier(after, before, hole.follows_move) {
      (before, after)
    } else {
      (after, before)
    }

    (kind, opposite, is_outweighed) = if not facing.hole.is_damaged
        and hole.faced_damage is some(place) {
      (Kind.unreadable, place, false)
    } else if explain(left, side, facing) is some(reason) {
      (reason, facing.hole.span, false)
    } else {
      (explain(left, side, other) else :divergence, other.hole.span, true)
    }

    finding = Finding { kind, side, pieces: left.pieces, opposite }
    found.push(Reading { finding, hole: hole.span, is_outweighed })
  }

  found
}
