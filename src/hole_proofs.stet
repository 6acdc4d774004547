// Proves that a hole whose two places are undamaged is clear, in the words of damage_rule.stet.
part of holes

// All that the findings rely on, of both texts' holes.
pub spec fn are_true_holes(holes: Holes, texts: Texts, evidence: Evidence) -> Bool {
  are_holes_of(holes.a, texts, evidence, :a) and are_holes_of(holes.b, texts, evidence, :b)
}

// Each hole is sound, and each word that's in no block is in one.
spec fn are_holes_of(holes: [Hole], texts: Texts, evidence: Evidence, side: Side) -> Bool {
  (every hole in holes { is_sound(hole, texts, evidence, side) })
    and every at in 0..texts.words(side).size {
      if is_in_no_block(evidence.blocks, side, at) {
        any hole in holes { hole.span.start <= at < hole.span.end }
      }
    }
}

// The hole doesn't overlook any damage, of its own or at its places.
pub spec fn is_sound(hole: Hole, texts: Texts, evidence: Evidence, side: Side) -> Bool {
  (hole.is_damaged or is_undamaged(hole.span, texts.words(side), evidence.settings.gap))
    and (hole.faced_damage is not none or is_clear(hole.span, texts, evidence, side))
}

spec fn is_undamaged(span: Span, words: [Int], gap: Int) -> Bool {
  is_legible(words, span.start - gap, span.end + gap)
}

// Each hole is just what lies between two blocks that are neighbors in `order`.
spec fn lie_between(
  holes: [Extent],
  blocks: [Block],
  order: [Size],
  side: Side,
  size: Int,
) -> Bool {
  holes.size == order.size + 1
    and holes[0].span.start == 0
    and holes[order.size].span.end == size
    and every at, index in order {
      index < blocks.size
        and holes[at].span.end == start_of(blocks[index], side)
        and holes[at + 1].span.start == end_of(blocks[index], side)
        and start_of(blocks[index], side) <= end_of(blocks[index], side)
    }
}

spec fn are_extents(holes: [Extent], texts: Texts, evidence: Evidence, side: Side) -> Bool {
  lie_between(holes, evidence.blocks, evidence.order(side), side, texts.words(side).size)
    and every hole in holes {
      hole.is_damaged or is_undamaged(hole.span, texts.words(side), evidence.settings.gap)
    }
}

// None of these words faces damage.
spec fn is_clear(span: Span, texts: Texts, evidence: Evidence, side: Side) -> Bool {
  every at in span.start..span.end {
    is_in_no_block(evidence.blocks, side, at)
      and is_place_clear(texts, evidence.blocks, side, at, evidence.settings.gap)
  }
}

// The other text's hole `after` follows the same block as our hole `index`, and its hole `before`
// leads to the same block.
spec fn are_places(
  after: Int,
  before: Int,
  index: Int,
  order: [Size],
  their_order: [Size],
) -> Bool {
  0 <= after <= their_order.size
    and 0 <= before <= their_order.size
    and 0 <= index <= order.size
    and (if index == 0 {
      after == 0
    } else {
      after > 0 and their_order[after - 1] == order[index - 1]
    })
    and if index == order.size {
      before == their_order.size
    } else {
      before < their_order.size and their_order[before] == order[index]
    }
}

// The blocks on either side of a hole are the nearest ones to each of its words.
proof fn neighbors_are_nearest(
  holes: [Extent],
  blocks: [Block],
  order: [Size],
  side: Side,
  size: Int,
  index: Int,
  at: Int,
) {
  require is_order(order, blocks, side), lie_between(holes, blocks, order, side, size)
  require 0 <= index < holes.size, holes[index].span.start <= at < holes[index].span.end

  claim is_in_no_block(blocks, side, at)
  claim every other in 0..blocks.size {
    if is_last_before(blocks, other, side, at) { index > 0 and order[index - 1] == other }
  }

  claim every other in 0..blocks.size {
    if is_first_after(blocks, other, side, at) { index < order.size and order[index] == other }
  }

  claim index == 0 or blocks.any(block => start_of(block, side) <= at)
  claim index == order.size or blocks.any(block => at < end_of(block, side))

  prove every rank in 0..index { end_of(blocks[order[rank]], side) <= at }
  prove every rank in index..order.size { at < start_of(blocks[order[rank]], side) }
}

proof fn undamaged_is_clear(
  holes: [Extent],
  blocks: [Block],
  order: [Size],
  side: Side,
  words: [Int],
  gap: Int,
  index: Int,
) {
  require lie_between(holes, blocks, order, side, words.size), gap >= 0
  require 0 <= index < holes.size, is_undamaged(holes[index].span, words, gap)

  claim is_clear_after(words, blocks, side, holes[index].span.start, gap)
  claim is_clear_before(words, blocks, side, holes[index].span.end, gap)
}

proof fn clear_unless_damaged(
  texts: Texts,
  evidence: Evidence,
  side: Side,
  ours: [Extent],
  theirs: [Extent],
  index: Int,
  after: Int,
  before: Int,
) {
  require are_extents(ours, texts, evidence, side),
    are_extents(theirs, texts, evidence, side.other())
  require are_places(after, before, index, evidence.order(side), evidence.order(side.other()))

  claim theirs[after].is_damaged
    or theirs[before].is_damaged
    or is_clear(ours[index].span, texts, evidence, side)

  (blocks, gap, other) = (evidence.blocks, evidence.settings.gap, side.other())
  if not theirs[after].is_damaged and not theirs[before].is_damaged {
    // The same reason serves for both places.
    undamaged_is_clear(theirs, blocks, evidence.order(other), other, texts.words(other), gap, after)
    undamaged_is_clear(
      theirs,
      blocks,
      evidence.order(other),
      other,
      texts.words(other),
      gap,
      before,
    )
    (order, size) = (evidence.order(side), texts.words(side).size)
    prove every at in ours[index].span.start..ours[index].span.end {
      is_in_no_block(blocks, side, at) and is_place_clear(texts, blocks, side, at, gap)
    } by {
      neighbors_are_nearest(ours, blocks, order, side, size, index, at)
    }
  }
}

// A word that's in no block is in a hole.
proof fn is_in_a_hole(
  holes: [Extent],
  blocks: [Block],
  order: [Size],
  side: Side,
  size: Int,
  at: Int,
) {
  require lie_between(holes, blocks, order, side, size),
    is_in_no_block(blocks, side, at),
    0 <= at < size

  claim any hole in holes { hole.span.start <= at < hole.span.end }

  if holes.find_where(hole => at < hole.span.end) is some(index) and index > 0 {
    prove start_of(blocks[order[index - 1]], side) <= at
    prove holes[index].span.start <= at
  }
}
