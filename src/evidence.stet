// What the search has learned about two texts. All the findings are worked out from this.
import ./alignment { Block }
import ./damage_rule { is_order }
import ./hidden { Hidden }
import ./passages { Passage }
import ./phrases { Stock, are_stock_marks }
import ./runs { Run, Side, Texts }
import ./settings { Settings }

pub data Evidence {
  settings: Settings,
  stock: Stock,
  seeds: List<Run>,  // Every run that has a phrase which isn't stock.
  passages: List<Passage>,
  hidden: List<Hidden>,        // These aren't among the passages, so that they can place nothing.
  blocks: List<Block>,         // Parts of the passages that share no word, in the order of text a.
  moved_lines: List<Passage>,  // Lines that moved without breaking a block.
}

pub spec fn Evidence.has_true_marks(self, texts: Texts) -> Bool {
  are_stock_marks(@stock.is_stock.a, texts.a, texts, @settings.stock_limit)
    and are_stock_marks(@stock.is_stock.b, texts.b, texts, @settings.stock_limit)
}

// The indexes of the blocks, in the order of one text.
pub fn Evidence.order(self, side: Side) -> List<Size> {
  claim is_order(result, @blocks, side)

  List
    .filled_by(@blocks.size, index => Size(index))
    .sorted_by(index => @blocks[index].part.span(side).start)
}

// For each block, its place in that order.
pub fn Evidence.ranks(self, side: Side) -> List<Size> {
  claim result.size == @blocks.size
  claim every index, rank in result { rank < @blocks.size and @order(side)[rank] == index }

  var ranks = List.filled(@blocks.size, Size(0))
  for rank, index in @order(side) { ranks[index] = rank }
  ranks
}
