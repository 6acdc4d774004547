// Gives a moved passage back the phrases inside it, which the text that took its place has too.
//
// Such a phrase looks as if it had stayed where it was. So it's taken to be in order, or it carries
// a stroke into the move, or right across it. That run is an intruder, and leaves its passage.
import ./alignment { Block }
import ./holders { Holder, Holders }
import ./passages { Passage, all_fit, all_valid, longest_slip }
import ./phrases { Stock }
import ./runs { Both, Pair, Run, Side, Texts, on_each_side }
import ./settings { Settings }
import ./span { Span, coverage }
import ./spellings { has_illegible }

// Another passage's run that has some of this passage's words in the text `side`.
data Rival { side: Side, holder: Holder }

fn Rival.span(self) -> Span { @holder.run.span(@side) }

fn Rival.opposite(self) -> Span { @holder.run.span(@side.other()) }

// A rival stays if it comes in from outside the passage, or if the passage skips most of it.
fn Rival.is_firm(self, passage: Passage, skipped: Int) -> Bool {
  passage.span(@side).joined(@span()) != passage.span(@side)
    or (skipped > longest_slip and 2 * skipped > @span().length())
}

// The passages, and the blocks' runs that they compete with for words.
type Contest { texts: Texts, passages: [Passage], holders: Holders, gap: Int }

fn Contest.rivals_at(self, source: Size, pair: Pair) -> List<Rival> {
  Side.all.filter_map(side => {
    @holders.rival(source, side, pair.on(side)).map(holder => Rival { side, holder })
  })
}

// Returns the rivals in the passage's span, in order, with how many words of each it skips.
fn Contest.rivals(self, source: Size) -> Map<Rival, Int> {
  passage = @passages[source]
  var skipped = Map<Rival, Int>()
  for side in Side.all {
    var start = passage.span(side).start
    for span in passage.runs.map(run => run.span(side)) {
      for at in start..span.end {
        holder = @holders.rival(source, side, at) else continue
        edit count = skipped.get_or_insert(Rival { side, holder }, 0)
        if at < span.start { count += 1 }
      }

      start = span.end
    }
  }

  skipped
}

// Counts the pairs that have no rival, and whose words a rival wouldn't match by going straight on.
// Between two slips, it may have passed over a lone word.
fn Contest.own_words(self, source: Size, pairs: [Pair], rivals: [Rival]) -> Int {
  lines = Set.of(rivals.map(rival => (rival.side, rival.holder.run.diagonal())))
  pairs.count(pair => {
    @holders.is_unrivaled(source, pair)
      and not lines.any(((side, line)) => @texts.agree_along(line, side, pair.on(side)))
  })
}

// Returns the passage's pairs of words, in the groups that lie between the firm rivals.
fn split_at_rivals(passage: Passage, firm: [Rival]) -> List<List<Pair>> {
  spans = on_each_side(side => firm.filter(rival => rival.side == side).map(rival => rival.span()))
  var found = Map<Int, List<Pair>>()
  for pair in passage.pairs() {
    var begun = 0, ended = 0
    for side in Side.all {
      begun += spans.on(side).partition_point(span => span.start <= pair.on(side))
      ended += spans.on(side).partition_point(span => span.end <= pair.on(side))
    }

    if begun == ended { found.get_or_insert(ended, []).push(pair) }
  }

  found.values()
}

// Trims a group to the pairs that have no rival. Words that lead up to a firm one stay where they
// are, but a phrase at an end of the whole passage is part of the move.
fn Contest.moved_part(self, source: Size, pairs: [Pair]) -> List<Pair>? {
  var first = try pairs.find_where(pair => @holders.is_unrivaled(source, pair))
  var last = try pairs.find_last_where(pair => @holders.is_unrivaled(source, pair))
  whole = @passages[source].span(:a)
  if pairs[0].a == whole.start { first = 0 }
  if pairs[pairs.size - 1].a + 1 == whole.end { last = pairs.size - 1 }
  copy pairs[first..last + 1]
}

// A part of the passage `source` that seems to have moved, with a rival for each word that another
// block has. `doubt` is how many of its own words could be due to slips or damage.
data Move { source: Size, spans: Both<Span>, rivals: List<Rival>, own_words: Int, doubt: Int }

// Slips give a mere parallel some words of its own, but then it skips as many of its rivals'. And a
// mark beside a rival may hide the words that seem to have gone.
fn Contest.doubt(self, rival: Rival, skipped: Int) -> Int {
  Span { start, end } = rival.opposite()
  is_damaged = has_illegible(@texts.words(rival.side.other()), start - @gap, end + @gap)
  skipped + if is_damaged { @gap } else { 0 }
}

fn Contest.moves(self, source: Size) -> List<Move> {
  var firm = List<Rival>(), doubt = 0
  for rival, skipped in @rivals(source) {
    is_firm = rival.is_firm(@passages[source], skipped)
    if is_firm { firm.push(rival) }
    doubt += if is_firm { min(skipped, 1) } else { @doubt(rival, skipped) }
  }

  var found = List<Move>()
  for pairs in split_at_rivals(@passages[source], firm) {
    part = @moved_part(source, pairs) else continue
    rivals = part.flat_map(pair => @rivals_at(source, pair))
    own_words = @own_words(source, part, rivals)
    (first, last) = (part[0], part[part.size - 1])
    spans = on_each_side(side => Span { start: first.on(side), end: last.on(side) + 1 })
    is_long = Side.all.all(side => spans.on(side).length() > @gap)
    is_more_than_a_slip = own_words - doubt > longest_slip
    if is_long and not rivals.is_empty() and is_more_than_a_slip {
      found.push(Move { source, spans, rivals, own_words, doubt })
    }
  }

  found
}

// Whether the passage's own words show that it has moved, and doesn't merely recur.
fn Move.is_sure(self, is_moved: Both<List<Bool>>, min_words: Int) -> Bool {
  // The move would take its rivals' words, and strand their partners in the other text. In a clean
  // exchange none is stranded, since the other move takes them all.
  stranded = @rivals.count(rival => not is_moved.on(rival.side.other())[rival.opposite().start])
  if stranded == 0 and @doubt == 0 { return true }

  // Otherwise this may be only a repeat whose first use has slips. So some of its own words are set
  // aside: those that are in doubt, and a slip's worth for each run that's a rival.
  beyond_slips = @own_words - @doubt - longest_slip * Set.of(@rivals).size

  // The rest have to be over a third of themselves and the stranded words together.
  @own_words >= min_words and 3 * beyond_slips > beyond_slips + stranded
}

// For each text, which of its words the moves have.
fn moved_words(texts: Texts, moves: [Move]) -> Both<List<Bool>> {
  on_each_side(side => coverage(texts.words(side).size, moves.map(move => move.spans.on(side))))
}

// Returns the moves whose words other blocks have.
fn Contest.intruded_moves(self, min_words: Int) -> List<Move> {
  moves = @holders.possible_moves(@passages).flat_map(source => @moves(source))

  is_moved = moved_words(@texts, moves)
  moves.filter(move => move.is_sure(is_moved, min_words))
}

// Whether other passages have all of a run's words in both texts, and some of them have moved.
fn Contest.echoes_a_move(self, source: Size, run: Run, is_moved: Both<List<Bool>>) -> Bool {
  var is_in_move = false
  for side in Side.all {
    for at in run.span(side).start..run.span(side).end {
      holder = @holders.rival(source, side, at)
      if is_moved.on(side)[at] or holder?.is_moved == true {
        is_in_move = true
      } else if holder is none {
        return false
      }
    }
  }

  is_in_move
}

// For each run of each passage, whether it intrudes. A passage with no block can't, and the
// moves' own runs are no echoes.
fn Contest.intruders(
  self,
  blocks: [Block],
  moves: [Move],
  is_moved: Both<List<Bool>>,
) -> List<List<Bool>> {
  sources =
    Set.of(blocks.map(block => block.source)).difference(Set.of(moves.map(move => move.source)))
  var marks = List.filled_by(@passages.size, source => {
    @passages[source].runs.map(run => sources.has(source) and @echoes_a_move(source, run, is_moved))
  })

  for holder in moves.flat_map(move => move.rivals.map(rival => rival.holder)) {
    runs = @passages[holder.source].runs
    marks[holder.source][runs.partition_point(run => run.span(:a).end <= holder.run.a)] = true
  }

  marks
}

// If any run intrudes on a move, returns the passages without those runs, and then the passages
// that lie inside such a move, which can only be parallels.
pub fn remove(
  texts: Texts,
  passages: [Passage],
  blocks: [Block],
  stock: Stock,
  settings: Settings,
) -> (List<Passage>, List<Passage>)? {
  proved require all_valid(passages, texts, settings.gap)
  claim if result is some((kept, inside)) {
    all_fit(kept, texts, stock, settings) and all_fit(inside, texts, stock, settings)
  }

  holders = Holders(blocks, texts.sizes())
  contest = Contest { texts, passages, holders, gap: settings.gap }
  moves = contest.intruded_moves(settings.min_words)
  is_moved = moved_words(texts, moves)
  intruders = contest.intruders(blocks, moves, is_moved)
  if not intruders.any(marks => marks.has(true)) { return none }

  movers = Set.of(moves.map(move => move.source))
  var kept = List<Passage>(), inside = List<Passage>()
  for source, passage in passages {
    for (part, is_intruder) in passage.split(texts, intruders[source]) {
      if not part.is_established(stock, settings) { continue }
      is_inside = not movers.has(source) and Side.all.any(side => {
        not is_moved.on(side)[part.span(side).start..part.span(side).end].has(false)
      })

      if is_intruder or is_inside { inside.push(part) } else { kept.push(part) }
    }
  }

  (kept, inside)
}
