// Explains the words that have no counterpart in the other text.
part hole_proofs, stretches

import ./alignment { Block }
import ./anchors
import ./damage_rule {
  end_of, faces_no_damage, is_clear_after, is_clear_before, is_first_after, is_in_no_block,
  is_last_before, is_order, is_place_clear, start_of,
}
import ./evidence { Evidence }
import ./findings { Finding, Kind, Repeat, Stretch, certain }
import ./moves { is_judged }
import ./runs { Side, Texts }
import ./span { Span, coverage }
import ./spellings { has_illegible, illegible, is_legible }

// What lies between two blocks of one text, or between a block and an end of the text.
data Hole {
  span: Span,
  unmatched: List<Span>,  // Its legible words, apart from repeats and moved lines.
  longest_stretch: Int,   // The most of those that have neither between them.
  is_damaged: Bool,       // Whether anything in or near it is illegible.
}

fn Hole.word_count(self) -> Int { @unmatched.sum(piece => piece.length()) }

fn Hole.wording(self, words: [Int]) -> List<Int> {
  @unmatched.flat_map(piece => copy words[piece.start..piece.end])
}

pub fn unmatched_pieces(words: [Int], span: Span, is_elsewhere: [Bool]) -> List<Span> {
  claim every piece in result { is_legible(words, piece.start, piece.end) }
  claim every piece in result {
    span.start <= piece.start < span.end and piece.end <= span.end
  }

  var pieces = List<Span>(), start = span.start
  for at in span.start..span.end {
    if words[at] == illegible or is_elsewhere[at] {
      if start < at { pieces.push(Span { start, end: at }) }
      start = at + 1
    }
  }

  if start < span.end { pieces.push(Span { start, end: span.end }) }
  pieces
}

// A few slips on each side of a repeat mustn't add up to a finding.
fn longest_stretch(words: [Int], span: Span, is_elsewhere: [Bool]) -> Int {
  var longest = 0, current = 0
  for at in span.start..span.end {
    if is_elsewhere[at] { current = 0 } else if words[at] != illegible { current += 1 }
    longest = max(longest, current)
  }

  longest
}

// `reach` is how far the place of an omission could really lie from the hole.
fn Hole.new(words: [Int], span: Span, reach: Span, gap: Int, is_elsewhere: [Bool]) -> Hole {
  claim is_sound(result, words, gap) and result.span == span

  // A passage may have run past an illegible mark on a chance match, so look a gap further.
  around = span.joined(reach)
  Hole {
    span,
    unmatched: unmatched_pieces(words, span, is_elsewhere),
    longest_stretch: longest_stretch(words, span, is_elsewhere),
    is_damaged: has_illegible(words, around.start - gap, around.end + gap),
  }
}

spec fn is_sound(hole: Hole, words: [Int], gap: Int) -> Bool {
  (every piece in hole.unmatched { is_legible(words, piece.start, piece.end) })
    and (every piece in hole.unmatched { hole.span.start <= piece.start < hole.span.end })
    and (hole.is_damaged or is_legible(words, hole.span.start - gap, hole.span.end + gap))
}

// A passage that opens both texts may have made no block, because the same wording comes again and
// the blocks took that. Returns where such passages end, and where those that close both begin.
fn unused_end_passages(texts: Texts, evidence: Evidence, side: Side) -> (Size, Size) {
  gap = evidence.settings.gap
  sources = Set.of(evidence.blocks.map(block => block.source))
  var opening_end: Size = 0, closing_start: Size = texts.words(side).size
  for index, passage in evidence.passages {
    if sources.has(index) { continue }
    (in_a, in_b) = (passage.span(:a), passage.span(:b))
    if in_a.start <= gap and in_b.start <= gap {
      opening_end = max(opening_end, passage.span(side).end)
    }

    if texts.a.size - in_a.end <= gap and texts.b.size - in_b.end <= gap {
      closing_start = min(closing_start, passage.span(side).start)
    }
  }

  (opening_end, closing_start)
}

// Returns the hole before each block of a text, and then the one after the last.
fn holes(texts: Texts, evidence: Evidence, side: Side, repeats: [Repeat]) -> List<Hole> {
  claim are_holes(result, texts, evidence, side)

  words = texts.words(side)
  lines = evidence.moved_lines.map(line => line.span(side))
  is_elsewhere = coverage(words.size, certain(repeats).map(repeat => repeat.span) + lines)

  // Each block, with the whole passage that it was cut from. Where the passages on either side of a
  // hole overlap, the cut could have been made anywhere in the overlap.
  var edges = evidence.order(side).map(index => {
    block = evidence.blocks[index]
    (block.part.span(side), evidence.passages[block.source].span(side))
  })

  // The first and last holes have a passage on one side only. An unused one stands in for the
  // other.
  (opening_end, closing_start) = unused_end_passages(texts, evidence, side)
  end_of_text = Span { start: words.size, end: words.size }
  edges.push((end_of_text, Span { ..end_of_text, start: closing_start }))

  var found = List<Hole>(), block_end: Size = 0, passage_end = opening_end
  for at, (block, passage) in edges {
    invariant found.size == at and block_end == if at == 0 { 0 } else { edges[at - 1].0.end }
    invariant every done, hole in found {
      hole.span.end == edges[done].0.start
        and hole.span.start == if done == 0 { 0 } else { edges[done - 1].0.end }
    }

    span = Span { start: block_end, end: block.start }
    reach = Span { start: min(span.start, passage.start), end: max(span.end, passage_end) }
    found.push(Hole(words, span, reach, evidence.settings.gap, is_elsewhere))
    block_end = block.end
    passage_end = passage.end
  }

  found
}

// A hole's words belong after the block before them, or before the block after them. Those are the
// same place unless something has moved. For each hole of the text `side`, this returns the indexes
// of those two holes of the other text.
fn places(evidence: Evidence, side: Side) -> List<(Int, Int)> {
  claim result.size == evidence.blocks.size + 1
  claim every index, (after, before) in result {
    are_places(after, before, index, evidence.order(side), evidence.order(side.other()))
  }

  order = evidence.order(side)
  their_ranks = evidence.ranks(side.other())
  List.filled_by(order.size + 1, index => {
    after = if index == 0 { 0 } else { their_ranks[order[index - 1]] + 1 }
    before = if index == order.size { index } else { their_ranks[order[index]] }
    (after, before)
  })
}

// A move may be two uses of one wording, of which damage hides one in each copy. So for each hole,
// this returns the places that it would have if only the blocks that are in order counted.
fn unmoved_places(evidence: Evidence, side: Side) -> List<(Int, Int)> {
  is_moved = evidence.order(side).map(index => evidence.blocks[index].is_moved)
  var found = places(evidence, side)
  for at in 0..is_moved.size {
    if is_moved[at] { found[at + 1].0 = found[at].0 }
  }

  for at in reverse 0..is_moved.size {
    if is_moved[at] { found[at].1 = found[at + 1].1 }
  }

  found
}

// For each hole of the text `side` that has words of a hidden passage, the damage that hides them.
fn hiding_places(evidence: Evidence, side: Side, ours: [Hole]) -> List<Span?> {
  var found = List.filled<Span?>(ours.size, none)
  for each in evidence.hidden {
    Span { start, end } = each.passage.span(side)
    for index in ours.partition_point(hole => hole.span.end <= start)..ours.size {
      if ours[index].span.start >= end { break }
      found[index] = each.damage.on(side.other())
    }
  }

  found
}

// For each hole of the text `side`, a place in the other text whose damage could hide its words.
fn damaged_places(
  texts: Texts,
  evidence: Evidence,
  side: Side,
  ours: [Hole],
  theirs: [Hole],
) -> List<Span?> {
  proved require are_holes(ours, texts, evidence, side)
  proved require are_holes(theirs, texts, evidence, side.other())
  claim result.size == ours.size
  claim every index, place in result {
    place is not none or is_clear(ours[index], texts, evidence, side)
  }

  distances = anchors.distances_to_damage(texts, evidence, side.other())
  unmoved = unmoved_places(evidence, side)
  hiding = hiding_places(evidence, side, ours)
  var found = List<Span?>()
  for index, (after, before) in places(evidence, side) {
    invariant found.size == index

    // Each hole so far has a damaged place, or is clear.
    invariant every done, place in found {
      place is not none or is_clear(ours[done], texts, evidence, side)
    }

    proof clear_unless_damaged(texts, evidence, side, ours, theirs, index, after, before)

    // Blocks that are neighbors in both texts fix the place between them.
    (early, late) = if after == before { (after, before) } else { unmoved[index] }

    // A loss can't slide further than it's long, counting the holes that a refrain may have split
    // from it. A mark of its own leaves that length unknown.
    length = ours[max(index - 1, 0)..min(index + 2, ours.size)].sum(hole => hole.span.length())
    reach = if ours[index].is_damaged { Int.max_value() } else { length + evidence.settings.gap }
    damaged = [after, before, early, late].first_where(at => {
      theirs[at].is_damaged or anchors.is_within_reach(distances, theirs[at].span, reach)
    })

    found.push(damaged.map(at => theirs[at].span) else hiding[index])
  }

  found
}

// For each word of the text `side`, whether it's in a hole at whose place the other is damaged.
pub fn facing_damage(texts: Texts, evidence: Evidence, side: Side) -> List<Bool> {
  claim every at, faces in result {
    faces
      or not is_in_no_block(evidence.blocks, side, at)
      or is_place_clear(texts, evidence.blocks, side, at, evidence.settings.gap)
  }

  ours = holes(texts, evidence, side, [])
  theirs = holes(texts, evidence, side.other(), [])
  damaged = damaged_places(texts, evidence, side, ours, theirs)
  var spans = List<Span>()
  for index, place in damaged {
    invariant every done in 0..index { damaged[done] is none or spans.has(ours[done].span) }

    if place is not none { spans.push(ours[index].span) }
  }

  prove every at in 0..texts.words(side).size {
    if is_in_no_block(evidence.blocks, side, at) {
      any hole in ours { hole.span.start <= at < hole.span.end }
    }
  } by {
    is_in_a_hole(ours, evidence.blocks, evidence.order(side), side, texts.words(side).size, at)
  }

  coverage(texts.words(side).size, spans)
}

// For each word of the text `side`, whether it's within a passage. A repeat may begin or end with a
// formula that slips have cut off from its passage, and that counts too.
fn shared_words(texts: Texts, evidence: Evidence, side: Side, repeats: [Repeat]) -> List<Bool> {
  var spans = evidence.passages.map(passage => passage.span(side))
  for source in certain(repeats).flat_map(repeat => repeat.sources) {
    spans.push(
      evidence.passages[source].loose_span(side, texts, evidence.stock, evidence.settings.gap)
    )
  }

  coverage(texts.words(side).size, spans)
}

// Says why a hole's words are unmatched. A divergence has a hole in each text, and this returns
// none for the smaller of them.
fn explain(hole: Hole, side: Side, facing: Hole) -> Kind? {
  claim result is not some(:repeat)
  claim if facing.is_damaged { result is some(:unreadable) }

  (ours, theirs) = (hole.word_count(), facing.word_count())
  if facing.is_damaged { return :unreadable }

  // Slips beside an omission leave a few unmatched words in the other text too.
  if theirs <= ours / 10 + 2 { return :omission }
  if ours > theirs or (ours == theirs and side == :a) { :divergence } else { none }
}

// Of a hole's two places, prefers the one that's damaged, then the fuller one, and then the one
// that hasn't moved.
fn is_before_likelier(after: Hole, before: Hole, follows_move: Bool) -> Bool {
  (before.is_damaged, before.word_count(), follows_move)
    > (after.is_damaged, after.word_count(), not follows_move)
}

// An omission has no illegible word, and the other text has none within a gap of its place. Nor has
// a stretch that's said to be lacking around a repeat.
pub spec fn is_safe(finding: Finding, texts: Texts, gap: Int) -> Bool {
  ours = if finding.side == :a { texts.a } else { texts.b }
  theirs = if finding.side == :a { texts.b } else { texts.a }
  if finding.kind == :repeat and finding.stretch is some(stretch) {
    return is_legible(ours, stretch.span.start, stretch.span.end)
      and every piece in finding.pieces {
        stretch.span.start <= piece.start and piece.end <= stretch.span.end
      }
  }

  finding.kind != :omission
    or ((every piece in finding.pieces { is_legible(ours, piece.start, piece.end) })
      and is_legible(theirs, finding.opposite.start - gap, finding.opposite.end + gap))
}

// What a hole would be reported as. One that's outweighed is faced by more words than it has.
data Reading { finding: Finding, hole: Span, is_outweighed: Bool }

// Returns a finding for each long stretch that's neither matched nor repeated.
pub fn find(
  texts: Texts,
  evidence: Evidence,
  repeats_in_a: [Repeat],
  repeats_in_b: [Repeat],
) -> List<Finding> {
  claim every finding in result { is_safe(finding, texts, evidence.settings.gap) }
  claim every finding in result { faces_no_damage(finding, texts, evidence) }

  // Texts that share nothing can't be said to omit anything.
  if evidence.blocks.is_empty() { return [] }

  readings = read_holes(texts, evidence, :a, repeats_in_a, repeats_in_b)
    + read_holes(texts, evidence, :b, repeats_in_b, repeats_in_a)

  // A divergence is reported once, by its larger hole. But beside a move that hole may face
  // another, so an outweighed one is left out only if a finding really does face it.
  var found = List<Finding>(), faced = Set<(Side, Span)>()
  for reading in readings.sorted_by(each => (each.is_outweighed, -each.finding.word_count())) {
    Reading { finding, hole, is_outweighed } = reading
    if is_outweighed and faced.has((finding.side, hole)) { continue }
    faced.add((finding.side.other(), finding.opposite))
    found.push(finding)
  }

  found
}

fn read_holes(
  texts: Texts,
  evidence: Evidence,
  side: Side,
  our_repeats: [Repeat],
  their_repeats: [Repeat],
) -> List<Reading> {
  claim every reading in result { is_safe(reading.finding, texts, evidence.settings.gap) }
  claim every reading in result { faces_no_damage(reading.finding, texts, evidence) }

  ours = holes(texts, evidence, side, our_repeats)
  theirs = holes(texts, evidence, side.other(), their_repeats)
  order = evidence.order(side)
  their_places = places(evidence, side)
  damaged = damaged_places(texts, evidence, side, ours, theirs)
  is_shared = shared_words(texts, evidence, side, our_repeats)
  uncertain = our_repeats.filter(repeat => repeat.faces_damage).map(repeat => repeat.span)
  is_uncertain = coverage(texts.words(side).size, uncertain)
  hiding = hiding_places(evidence, side, ours)

  var found = List<Reading>()
  for index, hole in ours {
    if hole.span.length() <= evidence.settings.gap or hole.unmatched.is_empty() { continue }

    // Words that would be a repeat but for damage are a finding, and never just slips or a formula.
    has_uncertain = is_uncertain[hole.span.start..hole.span.end].has(true)
    if not has_uncertain and hole.longest_stretch <= evidence.settings.gap { continue }

    (after, before) = (theirs[their_places[index].0], theirs[their_places[index].1])

    // Stock words make no passage, so they can be unmatched though both texts have them here. But
    // the same words in a hidden passage are another use.
    wording = hole.wording(texts.words(side))
    is_same = after.wording(texts.words(side.other())) == wording
      or before.wording(texts.words(side.other())) == wording
    if not has_uncertain and hiding[index] is none and is_same { continue }

    // Three passages can claim a formula at the seam of a move or a repeat, and the blocks may
    // leave one use of it over. That isn't missing from the other text.
    is_simple = after.span == before.span and hole.unmatched == [hole.span]
    unshared =
      hole.unmatched.sum(piece => is_shared[piece.start..piece.end].count(mark => not mark))
    if not has_uncertain and not is_simple and unshared <= evidence.settings.gap { continue }

    follows_move = index > 0 and evidence.blocks[order[index - 1]].is_moved
    (facing, other) = if is_before_likelier(after, before, follows_move) {
      (before, after)
    } else {
      (after, before)
    }

    (kind, opposite, is_outweighed) = if not facing.is_damaged and damaged[index] is some(place) {
      (Kind.unreadable, place, false)
    } else if explain(hole, side, facing) is some(reason) {
      (reason, facing.span, false)
    } else {
      (explain(hole, side, other) else :divergence, other.span, true)
    }

    finding = Finding { kind, side, pieces: hole.unmatched, opposite }
    found.push(Reading { finding, hole: hole.span, is_outweighed })
  }

  found
}
