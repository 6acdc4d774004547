// Says when a word or a finding is clear of damage, in terms of the texts and their blocks. Only
// claims use this.
import ./alignment { Block }
import ./evidence { Evidence }
import ./findings { Finding }
import ./runs { Side, Texts }
import ./spellings { illegible, is_legible }

pub spec fn start_of(block: Block, side: Side) -> Int {
  first = block.part.runs[0]
  if side is :a { first.a } else { first.b }
}

pub spec fn end_of(block: Block, side: Side) -> Int {
  last = block.part.runs[block.part.runs.size - 1]
  last.length + if side is :a { last.a } else { last.b }
}

// Each block's index comes once, in the order of one text.
pub spec fn is_order(order: [Size], blocks: [Block], side: Side) -> Bool {
  order.size == blocks.size
    and (every index in order { index < blocks.size })
    and (every index in 0..blocks.size {
      any each in order { each == index }
    })
    and every later in 0..order.size {
      every earlier in 0..later {
        order[earlier] != order[later]
          and start_of(blocks[order[earlier]], side) <= start_of(blocks[order[later]], side)
      }
    }
}

pub spec fn is_in_no_block(blocks: [Block], side: Side, at: Int) -> Bool {
  every block in blocks { at < start_of(block, side) or end_of(block, side) <= at }
}

// Whether block `index` is the nearest one before a word.
pub spec fn is_last_before(blocks: [Block], index: Int, side: Side, at: Int) -> Bool {
  0 <= index < blocks.size and end_of(blocks[index], side) <= at and every other, block in blocks {
    other == index
      or start_of(block, side) < start_of(blocks[index], side)
      or at < start_of(block, side)
  }
}

pub spec fn is_first_after(blocks: [Block], index: Int, side: Side, at: Int) -> Bool {
  0 <= index < blocks.size and at < start_of(blocks[index], side) and every other, block in blocks {
    other == index
      or start_of(blocks[index], side) < start_of(block, side)
      or end_of(block, side) <= at
  }
}

// Nothing is illegible between `edge` and the next block, or within a gap of that stretch.
pub spec fn is_clear_after(words: [Int], blocks: [Block], side: Side, edge: Int, gap: Int) -> Bool {
  every at, word in words {
    if word == illegible and edge - gap <= at {
      any block in blocks {
        edge <= start_of(block, side) and start_of(block, side) + gap <= at
      }
    }
  }
}

pub spec fn is_clear_before(
  words: [Int],
  blocks: [Block],
  side: Side,
  edge: Int,
  gap: Int,
) -> Bool {
  every at, word in words {
    if word == illegible and at < edge + gap {
      any block in blocks {
        end_of(block, side) <= edge and at < end_of(block, side) - gap
      }
    }
  }
}

// The other text is clear where a word of the text `side` would belong. That's after the block
// before it, and before the block after it. An end of the text stands in for a missing block.
pub spec fn is_place_clear(texts: Texts, blocks: [Block], side: Side, at: Int, gap: Int) -> Bool {
  (theirs, other) = if side is :a { (texts.b, Side.b) } else { (texts.a, Side.a) }
  (every index, block in blocks {
    if is_last_before(blocks, index, side, at) {
      is_clear_after(theirs, blocks, other, end_of(block, other), gap)
    }
  })
    and (every index, block in blocks {
      if is_first_after(blocks, index, side, at) {
        is_clear_before(theirs, blocks, other, start_of(block, other), gap)
      }
    })
    and (blocks.any(block => start_of(block, side) <= at)
      or is_clear_after(theirs, blocks, other, 0, gap))
    and (blocks.any(block => at < end_of(block, side))
      or is_clear_before(theirs, blocks, other, theirs.size, gap))
}

// An omission or a repeat begins between blocks, and the other text is clear at that place.
pub spec fn faces_no_damage(finding: Finding, texts: Texts, evidence: Evidence) -> Bool {
  at = finding.pieces[0].start
  finding.kind is not :omission | :repeat
    or (is_in_no_block(evidence.blocks, finding.side, at)
      and is_place_clear(texts, evidence.blocks, finding.side, at, evidence.settings.gap))
}

// A short omission may begin inside a block. Then the skip is its place, and `is_safe` covers that.
pub spec fn is_omitted_in_block(finding: Finding, evidence: Evidence) -> Bool {
  finding.kind == :omission
    and not is_in_no_block(evidence.blocks, finding.side, finding.pieces[0].start)
}

// An omission has no illegible word, and the other text has none within a gap of its place. Nor has
// a stretch that's said to be lacking around a repeat.
pub spec fn is_safe(finding: Finding, texts: Texts, gap: Int) -> Bool {
  ours = if finding.side == :a { texts.a } else { texts.b }
  theirs = if finding.side == :a { texts.b } else { texts.a }
  if finding.kind == :repeat and finding.stretch is some(stretch) {
    return is_legible(ours, stretch.span.start, stretch.span.end)
      and every piece in finding.pieces {
        stretch.span.start <= piece.start and piece.end <= stretch.span.end
      }
  }

  finding.kind != :omission
    or ((every piece in finding.pieces { is_legible(ours, piece.start, piece.end) })
      and is_legible(theirs, finding.opposite.start - gap, finding.opposite.end + gap))
}
