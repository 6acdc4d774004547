// Tells which block matches each word.
import ./alignment { Block }
import ./passages { Passage }
import ./runs { Run, Side }

// A run of a block, whose passage has the index `source`.
pub data Holder { run: Run, source: Size, is_moved: Bool }

pub type Holders { all: List<Holder>, in_a: List<Size?>, in_b: List<Size?> }

pub fn Holders.new(blocks: [Block], size_of_a: Size, size_of_b: Size) -> Holders {
  all = blocks.flat_map(block => block.part.runs.map(run => Holder {
    run,
    source: block.source,
    is_moved: block.is_moved,
  }))

  var in_a = List.filled<Size?>(size_of_a, none), in_b = List.filled<Size?>(size_of_b, none)
  for index, holder in all {
    for offset in 0..holder.run.length {
      in_a[holder.run.a + offset] = index
      in_b[holder.run.b + offset] = index
    }
  }

  Holders { all, in_a, in_b }
}

// The run that has a word, unless that's of the passage `source` itself.
pub fn Holders.rival(self, source: Size, side: Side, at: Size) -> Holder? {
  holder = @all[try if side is :a { @in_a[at] } else { @in_b[at] }]
  if holder.source == source { none } else { holder }
}

// Whether the run has a pair of words of which neither is in another passage's block.
pub fn Holders.has_unrivaled(self, source: Size, run: Run) -> Bool {
  for offset in 0..run.length {
    if Side.all.all(side => @rival(source, side, run.span(side).start + offset) is none) {
      return true
    }
  }

  false
}

// The indexes of the passages that have no block in order, but have such a pair.
pub fn Holders.possible_moves(self, passages: [Passage]) -> List<Size> {
  in_order = Set.of(@all.filter(holder => not holder.is_moved).map(holder => holder.source))
  List.filled_by(passages.size, at => Size(at)).filter(source => {
    not in_order.has(source) and passages[source].runs.any(run => @has_unrivaled(source, run))
  })
}
