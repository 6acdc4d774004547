// Chooses the place of a cut that can slide, so that the passage which has moved from there is
// whole.
//
// If a moved line ends like the words before it, the text that follows can be matched from either
// use of them. Only one leaves the line its last words.
import ./alignment { Block }
import ./holders { Holders }
import ./passages { Passage }
import ./runs { Both, Pair, Run, Side, add_pair }

// The words that a block has, but that one of the passages `sources` could match with a free word.
// A smaller move's words count as free, since it may be only the echo at the seam.
fn wanted_words(passages: [Passage], sources: [Size], holders: Holders) -> Set<(Side, Size)> {
  matched = passages.map(passage => passage.matched_words())
  var wanted = Set<(Side, Size)>()
  for source in sources {
    for pair in passages[source].pairs() {
      held = [(Side.a, pair.a), (Side.b, pair.b)].filter(((side, at)) => {
        holders.rival(source, side, at) is some(holder)
          and (not holder.is_moved or matched[holder.source] >= matched[source])
      })

      if held is [(side, at)] { wanted.add((side, at)) }
    }
  }

  wanted
}

// A block should give up a pair at its edge if a moved passage could then match one of the words,
// and another passage the other. If there are such pairs, returns the passages without them.
pub fn without_spare_pairs(
  passages: [Passage],
  blocks: [Block],
  sizes: Both<Size>,
) -> List<Passage>? {
  holders = Holders(blocks, sizes)
  for_moves = wanted_words(passages, holders.possible_moves(passages), holders)
  if for_moves.is_empty() { return none }

  sources = Set.of(blocks.map(block => block.source)).keys()
  for_blocks = wanted_words(passages, sources, holders)
  var spare = Set<Pair>()
  for block in blocks {
    pairs = block.part.pairs()
    for inward in [pairs, pairs.reversed()] {
      for pair in inward {
        words = [(Side.a, pair.a), (Side.b, pair.b)]
        if not words.any(word => for_moves.has(word)) { break }
        if not words.all(word => for_moves.has(word) or for_blocks.has(word)) { break }
        spare.add(pair)
      }
    }
  }

  if spare.is_empty() { return none }
  passages.map(passage => {
    var runs = List<Run>()
    for pair in passage.pairs() {
      if not spare.has(pair) { add_pair(edit runs, pair) }
    }

    if runs.is_empty() { passage } else { Passage { runs } }
  })
}
