// Decides which words of one text stand for which words of the other.
//
// Passages may overlap: a text can repeat itself, and an omission often begins and ends with the
// same words. So they're cut into blocks, which share no word of either text.
import ./damage_rule { end_of, start_of }
import ./passages { Passage }
import ./phrases { Stock }
import ./runs { Both, Pair, Run, Side, add_pair }
import ./seams
import ./settings { Settings }

// A part of the passage whose index is `source`.
pub data Block { part: Passage, source: Size, is_moved: Bool }

// A pair of the passage whose index is `source`.
data SourcedPair { pair: Pair, source: Size }

// The score of a series of pairs, and the index of its last pair.
data Series { score: Int = 0, last: Size? = none }

spec fn Series.ends_before(self, index: Int) -> Bool {
  @last is none or (@last is some(last) and last < index)
}

// A Fenwick tree of the best series that ends at each position of text b.
type BestSeries { tree: List<Series> }

fn BestSeries.before(self, position: Size) -> Series {
  claim result.last is none or @tree.has(result)

  var best = Series {}, node: Int = position
  while node > 0 {
    decreases node

    if @tree[node - 1].score > best.score { best = @tree[node - 1] }
    node &= node - 1
  }

  best
}

fn BestSeries.offer(edit self, position: Size, series: Series) {
  claim every each in @tree { each == series or (old @tree).has(each) }

  var node: Int = position
  while node < @tree.size {
    if series.score > @tree[node].score { @tree[node] = series }
    node |= node + 1
  }
}

// Returns the best series of pairs that's in order in both texts. Each pair scores one. Entering a
// passage has a cost, or the series would hop to a parallel passage to gain a word or two.
fn best_series(
  passages: [Passage],
  sources: [Size],
  size_of_b: Size,
  entry_cost: Int,
) -> List<SourcedPair> {
  var pairs = List<SourcedPair>()
  for source in sources {
    for pair in passages[source].pairs() { pairs.push(SourcedPair { pair, source }) }
  }

  // With b falling, no pair can follow another that has the same word of text a.
  pairs.sort_by(each => (each.pair.a, -each.pair.b))

  var best = BestSeries { tree: List.filled(size_of_b, Series {}) }
  var latest = List.filled<Series?>(passages.size, none), previous = List<Size?>()
  for index, SourcedPair { pair, source } in pairs {
    invariant every series in best.tree { series.ends_before(index) }
    invariant every slot in latest {
      if slot is some(series) { series.ends_before(index) }
    }

    invariant previous.size == index and every at, link in previous {
      if link is some(earlier) { earlier < at }
    }

    earlier = best.before(pair.b)
    entering = Series { ..earlier, score: earlier.score - entry_cost }
    series = match latest[source] {
      some(staying) if staying.score >= entering.score => staying
      else => entering
    }

    previous.push(series.last)
    longer = Series { score: series.score + 1, last: index }
    latest[source] = longer
    best.offer(pair.b, longer)
  }

  var chosen = List<SourcedPair>(), cursor = best.before(size_of_b).last
  while cursor is some(index) {
    decreases cursor.map(at => at + 1) else 0

    chosen.push(pairs[index])
    cursor = previous[index]
  }

  chosen.reversed()
}

// The cost of entry favors an echo that's a passage of its own, which would split one cut in two.
// So the passages that open and close both texts are preferred, if they alone match as many words.
fn in_order_pairs(passages: [Passage], sizes: Both<Size>, entry_cost: Int) -> List<SourcedPair> {
  sources = List.filled_by(passages.size, index => Size(index))
  series = best_series(passages, sources, sizes.b, entry_cost)
  outer = sources.filter(source => passages[source].is_outermost(sizes))
  if series.all(each => outer.has(each.source))
      or outer.sum(source => passages[source].matched_words()) < series.size {
    return series
  }

  one_cut = best_series(passages, outer, sizes.b, entry_cost: 0)
  if one_cut.size >= series.size { one_cut } else { series }
}

// The words of one text that are already accounted for.
pub type Taken { pub readonly side: Side, marks: List<Bool> }

// A position outside the text isn't free either.
pub spec fn Taken.has(self, at: Int) -> Bool { @marks.get(at) != false }

pub spec fn Taken.covers(self, blocks: [Block]) -> Bool {
  every block in blocks {
    every at in start_of(block, @side)..end_of(block, @side) { @has(at) }
  }
}

pub fn Taken.new(side: Side, size: Size, blocks: [Block]) -> Taken {
  claim result.side == side and result.covers(blocks)

  var taken = Taken { side, marks: List.filled(size, false) }
  for block in blocks { taken.add(block.part) }
  taken
}

pub fn Taken.add(edit self, part: Passage) {
  claim @side == old @side and @marks.size == old @marks.size
  claim every at in 0..@marks.size {
    @has(at) == ((old self).has(at) or part.span(@side).start <= at < part.span(@side).end)
  }

  span = part.span(@side)
  for at in span.start..span.end { @marks[at] = true }
}

fn Taken.has_word_of(self, pair: Pair) -> Bool { @marks[pair.on(@side)] }

// Whether it has a word of the next pair, or one on the way there from the run.
fn Taken.interrupts(self, last: Run, next: Pair) -> Bool {
  @marks[last.span(@side).end..next.on(@side) + 1].has(true)
}

spec fn begins_free(runs: [Run], taken: [Taken]) -> Bool {
  runs.size == 0 or every words in taken {
    not words.has(if words.side is :a { runs[0].a } else { runs[0].b })
  }
}

// Returns the longest parts of a passage that neither match nor skip a word that's taken.
pub fn free_parts(passage: Passage, taken: [Taken]) -> List<Passage> {
  claim every part in result { begins_free(part.runs, taken) }

  var parts = List<Passage>(), current = List<Run>()
  for pair in passage.pairs() {
    if current.last() is some(last) and taken.any(words => words.interrupts(last, pair)) {
      parts.push(Passage { runs: replace(edit current, []) })
    }

    if not taken.any(words => words.has_word_of(pair)) { add_pair(edit current, pair) }
  }

  if not current.is_empty() { parts.push(Passage { runs: current }) }
  parts
}

pub fn indexes_from_largest(passages: [Passage]) -> List<Size> {
  sizes = passages.map(passage => passage.matched_words())
  List.filled_by(passages.size, index => Size(index)).sorted_by(index => -sizes[index])
}

// Takes each free part that could be a passage by itself, and returns it with its passage's index.
fn take_free_parts(
  passages: [Passage],
  edit taken: [Taken],
  stock: Stock,
  settings: Settings,
) -> List<(Size, Passage)> {
  var parts = List<(Size, Passage)>()
  for source in indexes_from_largest(passages) {
    for part in free_parts(passages[source], taken) {
      if not part.is_established(stock, settings) { continue }
      for edit words in taken { words.add(part) }
      parts.push((source, part))
    }
  }

  parts
}

// Keeps as much in order as it can. What's left and still free in both texts has moved.
fn arrange(passages: [Passage], stock: Stock, settings: Settings) -> List<Block> {
  var blocks = List<Block>()
  in_order = in_order_pairs(passages, stock.sizes(), entry_cost: settings.min_words - 1)
  for pairs in in_order.chunks_by(each => each.source) {
    var runs = List<Run>()
    for each in pairs { add_pair(edit runs, each.pair) }
    blocks.push(Block { part: Passage { runs }, source: pairs[0].source, is_moved: false })
  }

  var taken = Side.all.map(side => Taken(side, stock.sizes().on(side), blocks))
  for (source, part) in take_free_parts(passages, edit taken, stock, settings) {
    blocks.push(Block { part, source, is_moved: true })
  }

  blocks.sort_by_int(block => block.part.span(:a).start)
  blocks
}

// Returns the blocks in the order of text a. Cuts slide if that keeps a move whole.
pub fn align(passages: [Passage], stock: Stock, settings: Settings) -> List<Block> {
  blocks = arrange(passages, stock, settings)
  trimmed = seams.without_spare_pairs(passages, blocks, stock.sizes()) else return blocks
  slid = arrange(trimmed, stock, settings)
  if merit(slid) > merit(blocks) { slid } else { blocks }
}

// More words are better, and then fewer blocks.
fn merit(blocks: [Block]) -> (Int, Int) {
  (blocks.sum(block => block.part.matched_words()), -blocks.size)
}

// A line can move without breaking the block that it left, which just skips its place. Returns such
// lines: what's left of the passages once the words that blocks match are taken, but not those that
// they skip.
pub fn moved_lines(
  passages: [Passage],
  blocks: [Block],
  stock: Stock,
  settings: Settings,
) -> List<Passage> {
  var taken = Side.all.map(side => Taken(side, stock.sizes().on(side), []))
  for run in blocks.flat_map(block => block.part.runs) {
    for edit words in taken { words.add(Passage { runs: [run] }) }
  }

  take_free_parts(passages, edit taken, stock, settings).map(((_, part)) => part)
}
