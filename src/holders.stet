// Tells which block matches each word.
import ./alignment { Block }
import ./passages { Passage }
import ./runs { Both, Pair, Run, Side, on_each_side }

// A run of a block, whose passage has the index `source`.
pub data Holder { run: Run, source: Size, is_moved: Bool }

// For each word that a block matches, `indexes` has the index of its holder in `all`.
pub type Holders { all: List<Holder>, indexes: Both<List<Size?>> }

pub fn Holders.new(blocks: [Block], sizes: Both<Size>) -> Holders {
  all = blocks.flat_map(block => block.part.runs.map(run => Holder {
    run,
    source: block.source,
    is_moved: block.is_moved,
  }))

  var indexes = on_each_side(side => List.filled<Size?>(sizes.on(side), none))
  for index, holder in all {
    for offset in 0..holder.run.length {
      indexes.a[holder.run.a + offset] = index
      indexes.b[holder.run.b + offset] = index
    }
  }

  Holders { all, indexes }
}

// The run that has a word, unless that's of the passage `source` itself.
pub fn Holders.rival(self, source: Size, side: Side, at: Size) -> Holder? {
  holder = @all[try @indexes.on(side)[at]]
  if holder.source == source { none } else { holder }
}

// Whether neither word of the pair is in another passage's block.
pub fn Holders.is_unrivaled(self, source: Size, pair: Pair) -> Bool {
  Side.all.all(side => @rival(source, side, pair.on(side)) is none)
}

// The indexes of the passages that have no block in order, but have such a pair.
pub fn Holders.possible_moves(self, passages: [Passage]) -> List<Size> {
  in_order = Set.of(@all.filter(holder => not holder.is_moved).map(holder => holder.source))
  List.filled_by(passages.size, at => Size(at)).filter(source => {
    not in_order.has(source) and passages[source].pairs().any(pair => @is_unrivaled(source, pair))
  })
}
