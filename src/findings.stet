// The differences that are worth a scholar's attention, and what they're worked out from.
import ./alignment { Block }
import ./cuts
import ./damage_rule { is_order }
import ./detours
import ./hidden { Hidden, Sifted, sift }
import ./intrusions
import ./passages { Passage }
import ./phrases { Index, Stock, are_stock_marks }
import ./runs { Run, Side, Texts }
import ./settings { Settings }
import ./span { Span }

pub type Kind =
  | omission    // The other text lacks these words.
  | move        // It has them somewhere else.
  | repeat      // It has them too, but this text has them once more.
  | divergence  // It has different words in their place.
  | unreadable  // It's illegible at their place, so nobody can say whether it had them.

// Words that the other text lacks. Those of a line that has moved there aren't counted.
pub data Stretch { span: Span, word_count: Int }

// Whether it has all of the part, and other words too.
pub fn Stretch.is_more_than(self, part: Span) -> Bool {
  @span.start <= part.start and part.end <= @span.end and @word_count > part.length()
}

// `pieces` are words of the text `side`, in order, and `opposite` is their place in the other text.
// A repeat may be part of a longer `stretch`, whose other words are in no finding.
pub data Finding {
  kind: Kind,
  side: Side,
  pieces: List<Span>,
  opposite: Span,
  stretch: Stretch? = none,
} where pieces.size > 0

pub fn Finding.word_count(self) -> Int { @pieces.sum(piece => piece.length()) }

// Where the finding lies in either text.
pub fn Finding.span(self, side: Side) -> Span {
  if side == @side { @pieces[0].joined(@pieces[@pieces.size - 1]) } else { @opposite }
}

// Words that are in no block, but that the passages `sources` match with the other text's. If they
// face damage, the other text may have had them here too, so they're uncertain and not a repeat.
// Words that only copy those beside them need no sources, and no distinctive words.
pub data Repeat {
  span: Span,
  opposite: Span,
  distinctive_words: Int,
  sources: List<Size>,
  faces_damage: Bool,
}

pub fn Repeat.adjoins(self, next: Repeat, gap: Int) -> Bool {
  @faces_damage == next.faces_damage
    and @span.distance(next.span) <= gap
    and @opposite.distance(next.opposite) <= gap
}

pub fn Repeat.joined(take self, take next: Repeat) -> Repeat {
  Repeat {
    span: @span.joined(next.span),
    opposite: @opposite.joined(next.opposite),
    distinctive_words: @distinctive_words + next.distinctive_words,
    sources: @sources + next.sources,
    faces_damage: @faces_damage,
  }
}

pub fn Repeat.finding(self, side: Side) -> Finding {
  Finding { kind: :repeat, side, pieces: [@span], opposite: @opposite }
}

pub fn certain(repeats: [Repeat]) -> List<Repeat> {
  repeats.filter(repeat => not repeat.faces_damage)
}

pub data Evidence {
  settings: Settings,
  stock: Stock,
  seeds: List<Run>,
  passages: List<Passage>,
  hidden: List<Hidden>,  // These aren't among the passages, so that they can place nothing.
  blocks: List<Block>,
  moved_lines: List<Passage>,
}

pub spec fn Evidence.has_true_marks(self, texts: Texts) -> Bool {
  are_stock_marks(@stock.in_a, texts.a, texts, @settings.stock_limit)
    and are_stock_marks(@stock.in_b, texts.b, texts, @settings.stock_limit)
}

// Intruders only show once the texts are aligned, so if there are any, that's done again.
fn sift_without_intruders(
  texts: Texts,
  passages: [Passage],
  stock: Stock,
  settings: Settings,
) -> Sifted {
  proved require every passage in passages { passage.is_fit(texts, stock, settings) }
  claim every passage in result.passages { passage.is_fit(texts, stock, settings) }
  claim every each in result.hidden { each.passage.is_fit(texts, stock, settings) }

  first = sift(texts, passages, stock, settings)
  (kept, inside) =
    intrusions.remove(texts, first.passages, first.blocks, stock, settings) else return first

  // What's inside a move is added afterward, so that it can't be taken to be in order.
  second = sift(texts, kept + first.hidden.map(each => each.passage), stock, settings)
  Sifted { ..second, passages: second.passages + inside }
}

pub fn Evidence.new(texts: Texts, settings: Settings) -> Evidence {
  claim result.settings == settings
  claim are_stock_marks(result.stock.in_a, texts.a, texts, settings.stock_limit)
  claim are_stock_marks(result.stock.in_b, texts.b, texts, settings.stock_limit)
  claim every passage in result.passages { passage.is_sound(texts, settings) }
  claim every each in result.hidden { each.passage.is_sound(texts, settings) }

  index = Index(texts, settings.stock_limit)
  stock = index.stock(texts)
  seeds = index.seeds(texts)
  chained = passages.find(texts, seeds, stock, settings)
  settled = cuts.settle(texts, chained, stock, settings)
  straight = detours.straighten(texts, settled, stock, settings)
  Sifted { passages: found, blocks, hidden } =
    sift_without_intruders(texts, straight, stock, settings)
  moved_lines = alignment.moved_lines(found, blocks, stock, settings)
  Evidence { settings, stock, seeds, passages: found, hidden, blocks, moved_lines }
}

// The indexes of the blocks, in the order of one text.
pub fn Evidence.order(self, side: Side) -> List<Size> {
  claim is_order(result, @blocks, side)

  List
    .filled_by(@blocks.size, index => Size(index))
    .sorted_by(index => @blocks[index].part.span(side).start)
}

// For each block, its place in that order.
pub fn Evidence.ranks(self, side: Side) -> List<Size> {
  claim result.size == @blocks.size
  claim every index, rank in result { rank < @blocks.size and @order(side)[rank] == index }

  var ranks = List.filled(@blocks.size, Size(0))
  for rank, index in @order(side) { ranks[index] = rank }
  ranks
}
