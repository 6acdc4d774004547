// Finds the holes, which are what the blocks leave of each text, and where each would belong in the
// other text. omissions.stet says what they're reported as.
part hole_proofs

import ./alignment { Block }
import ./anchors
import ./damage_rule {
  end_of, is_clear_after, is_clear_before, is_first_after, is_in_no_block, is_last_before, is_order,
  is_place_clear, start_of,
}
import ./evidence { Evidence }
import ./runs { Both, Side, Texts, on_each_side }
import ./span { Span, coverage }
import ./spellings { has_illegible, is_legible }

// What lies between two blocks of one text, or between a block and an end of the text. It may be
// empty. Its words belong after the block before them, or before the block after them, and those
// are the same place in the other text unless something has moved.
pub data Hole {
  span: Span,
  is_damaged: Bool,  // Whether anything in or near it is illegible.
  after: Int,        // The index of the other text's hole that follows the same block.
  before: Int,       // The index of the one that leads to the same block.
  follows_move: Bool,
  has_hidden_words: Bool,  // Whether it has words of a passage that both copies hide.
  faced_damage: Span?,     // A place in the other text whose damage could hide its words.
}

// Each text's holes, in order.
pub type Holes = Both<List<Hole>>

pub fn find_holes(texts: Texts, evidence: Evidence) -> Holes {
  claim are_true_holes(result, texts, evidence)

  bare = on_each_side(side => extents(texts, evidence, side))
  on_each_side(side => placed(texts, evidence, side, bare.on(side), bare.on(side.other())))
}

// For each word of the text `side`, whether it's in a hole at whose place the other is damaged.
pub fn facing_damage(texts: Texts, evidence: Evidence, holes: Holes, side: Side) -> List<Bool> {
  proved require are_true_holes(holes, texts, evidence)
  claim every at, faces in result {
    faces
      or not is_in_no_block(evidence.blocks, side, at)
      or is_place_clear(texts, evidence.blocks, side, at, evidence.settings.gap)
  }

  facing = holes.on(side).filter(hole => hole.faced_damage is not none)
  coverage(texts.words(side).size, facing.map(hole => hole.span))
}

// As much of a hole as its own text shows.
data Extent { span: Span, is_damaged: Bool }

// `reach` is how far the place of an omission could really lie from the hole.
fn Extent.new(words: [Int], span: Span, reach: Span, gap: Int) -> Extent {
  claim result.span == span and (result.is_damaged or is_undamaged(span, words, gap))

  // A passage may have run past an illegible mark on a chance match, so look a gap further.
  around = span.joined(reach)
  Extent { span, is_damaged: has_illegible(words, around.start - gap, around.end + gap) }
}

// A passage that opens both texts may have made no block, because the same wording comes again and
// the blocks took that. Returns where such passages end, and where those that close both begin.
fn unused_end_passages(texts: Texts, evidence: Evidence, side: Side) -> (Size, Size) {
  gap = evidence.settings.gap
  sources = Set.of(evidence.blocks.map(block => block.source))
  var opening_end: Size = 0, closing_start: Size = texts.words(side).size
  for index, passage in evidence.passages {
    if sources.has(index) { continue }
    (in_a, in_b) = (passage.span(:a), passage.span(:b))
    if in_a.start <= gap and in_b.start <= gap {
      opening_end = max(opening_end, passage.span(side).end)
    }

    if texts.a.size - in_a.end <= gap and texts.b.size - in_b.end <= gap {
      closing_start = min(closing_start, passage.span(side).start)
    }
  }

  (opening_end, closing_start)
}

// Returns the hole before each block of a text, and then the one after the last.
fn extents(texts: Texts, evidence: Evidence, side: Side) -> List<Extent> {
  claim are_extents(result, texts, evidence, side)

  words = texts.words(side)

  // Each block, with the whole passage that it was cut from. Where the passages on either side of a
  // hole overlap, the cut could have been made anywhere in the overlap.
  var edges = evidence.order(side).map(index => {
    block = evidence.blocks[index]
    (block.part.span(side), evidence.passages[block.source].span(side))
  })

  // The first and last holes have a passage on one side only. An unused one stands in for the
  // other.
  (opening_end, closing_start) = unused_end_passages(texts, evidence, side)
  end_of_text = Span { start: words.size, end: words.size }
  edges.push((end_of_text, Span { ..end_of_text, start: closing_start }))

  var found = List<Extent>(), block_end: Size = 0, passage_end = opening_end
  for at, (block, passage) in edges {
    invariant found.size == at and block_end == if at == 0 { 0 } else { edges[at - 1].0.end }
    invariant every done, hole in found {
      hole.span.end == edges[done].0.start
        and hole.span.start == if done == 0 { 0 } else { edges[done - 1].0.end }
    }

    span = Span { start: block_end, end: block.start }
    reach = Span { start: min(span.start, passage.start), end: max(span.end, passage_end) }
    found.push(Extent(words, span, reach, evidence.settings.gap))
    block_end = block.end
    passage_end = passage.end
  }

  found
}

// For each hole of the text `side`, its `after` and its `before`.
fn places(evidence: Evidence, side: Side) -> List<(Int, Int)> {
  claim result.size == evidence.blocks.size + 1
  claim every index, (after, before) in result {
    are_places(after, before, index, evidence.order(side), evidence.order(side.other()))
  }

  order = evidence.order(side)
  their_ranks = evidence.ranks(side.other())
  List.filled_by(order.size + 1, index => {
    after = if index == 0 { 0 } else { their_ranks[order[index - 1]] + 1 }
    before = if index == order.size { index } else { their_ranks[order[index]] }
    (after, before)
  })
}

// A move may be two uses of one wording, of which damage hides one in each copy. So this returns
// the places that the holes would have if only the blocks that are in order counted.
fn unmoved_places(real_places: [(Int, Int)], is_moved: [Bool]) -> List<(Int, Int)> {
  var found = copy real_places
  for at in 0..is_moved.size {
    if is_moved[at] { found[at + 1].0 = found[at].0 }
  }

  for at in reverse 0..is_moved.size {
    if is_moved[at] { found[at].1 = found[at + 1].1 }
  }

  found
}

// For each hole of the text `side` that has words of a hidden passage, the damage that hides them.
fn hiding_places(evidence: Evidence, side: Side, ours: [Extent]) -> List<Span?> {
  var found = List.filled<Span?>(ours.size, none)
  for each in evidence.hidden {
    Span { start, end } = each.passage.span(side)
    for index in ours.partition_point(hole => hole.span.end <= start)..ours.size {
      if ours[index].span.start >= end { break }
      found[index] = each.damage.on(side.other())
    }
  }

  found
}

// How far from its place a loss could really lie. It can't slide further than it's long, counting
// the holes that a refrain may have split from it. A mark of its own leaves that length unknown.
fn longest_slide(ours: [Extent], index: Int, gap: Int) -> Int {
  if ours[index].is_damaged { return Int.max_value() }
  ours[max(index - 1, 0)..min(index + 2, ours.size)].sum(hole => hole.span.length()) + gap
}

// Gives each hole of the text `side` its places, and looks for damage there.
fn placed(
  texts: Texts,
  evidence: Evidence,
  side: Side,
  ours: [Extent],
  theirs: [Extent],
) -> List<Hole> {
  proved require are_extents(ours, texts, evidence, side)
  proved require are_extents(theirs, texts, evidence, side.other())
  claim are_holes_of(result, texts, evidence, side)

  is_moved = evidence.order(side).map(index => evidence.blocks[index].is_moved)
  real_places = places(evidence, side)
  unmoved = unmoved_places(real_places, is_moved)
  hiding = hiding_places(evidence, side, ours)
  distances = anchors.distances_to_damage(texts, evidence, side.other())

  var found = List<Hole>()
  for index, (after, before) in real_places {
    invariant found.size == index and every done, hole in found { hole.span == ours[done].span }
    invariant every hole in found { is_sound(hole, texts, evidence, side) }

    proof clear_unless_damaged(texts, evidence, side, ours, theirs, index, after, before)

    // Blocks that are neighbors in both texts fix the place between them.
    (early, late) = if after == before { (after, before) } else { unmoved[index] }
    reach = longest_slide(ours, index, evidence.settings.gap)
    damaged = [after, before, early, late].first_where(at => {
      theirs[at].is_damaged or anchors.is_within_reach(distances, theirs[at].span, reach)
    })

    found.push(Hole {
      span: ours[index].span,
      is_damaged: ours[index].is_damaged,
      after,
      before,
      follows_move: index > 0 and is_moved[index - 1],
      has_hidden_words: hiding[index] is not none,
      faced_damage: damaged.map(at => theirs[at].span) else hiding[index],
    })
  }

  prove every at in 0..texts.words(side).size {
    if is_in_no_block(evidence.blocks, side, at) {
      any hole in ours { hole.span.start <= at < hole.span.end }
    }
  } by {
    is_in_a_hole(ours, evidence.blocks, evidence.order(side), side, texts.words(side).size, at)
  }

  found
}
