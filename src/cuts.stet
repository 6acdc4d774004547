// Settles the places where one passage ends and the next begins, on the two sides of a cut.
//
// A passage can't see past a long cut, so it may run on into an echo. Where the passage on the far
// side matches those words as well or better, the echo is taken away.
import ./passages { Passage, all_fit, all_valid, longest_slip }
import ./phrases { Stock }
import ./runs { Direction, Run, Side, Texts, are_exact, begin_alike, is_chain, word_count }
import ./settings { Gap, Settings }
import ./span { Span }
import ./spellings { has_illegible }

// Returns the indexes of the spans that meet or overlap, with the earlier one first.
fn meetings(spans: [Span]) -> List<(Size, Size)> {
  order = List
    .filled_by(spans.size, index => Size(index))
    .sorted_by(index => (spans[index].start, spans[index].end))

  var pairs = List<(Size, Size)>(), open = List<Size>()
  for index in order {
    open.retain(other => spans[other].end >= spans[index].start)
    for other in open { pairs.push((other, index)) }
    open.push(index)
  }

  pairs
}

// For each span, whether it's inside a longer one, or inside two that meet.
fn enclosed(spans: [Span], pairs: [(Size, Size)]) -> List<Bool> {
  var from_left = List.filled(spans.size, -1), from_right = List.filled(spans.size, Int.max_value())
  for (first, second) in pairs {
    if spans[first] == spans[second] { continue }
    for (index, other) in [(first, spans[second]), (second, spans[first])] {
      if other.start <= spans[index].start { from_left[index] = max(from_left[index], other.end) }
      if other.end >= spans[index].end { from_right[index] = min(from_right[index], other.start) }
    }
  }

  List.filled_by(spans.size, index => from_right[index] <= from_left[index])
}

// Returns the pairs of passages that a cut could lie between, in order. A passage that others
// enclose in either text is only a parallel and is left out, unless it opens or closes both.
fn neighbors(texts: Texts, passages: [Passage]) -> List<(Size, Size)> {
  in_a = passages.map(passage => passage.span(:a))
  in_b = passages.map(passage => passage.span(:b))
  (pairs_in_a, pairs_in_b) = (meetings(in_a), meetings(in_b))
  (enclosed_in_a, enclosed_in_b) = (enclosed(in_a, pairs_in_a), enclosed(in_b, pairs_in_b))
  is_parallel = List.filled_by(passages.size, at => {
    (enclosed_in_a[at] or enclosed_in_b[at]) and not passages[at].is_outermost(texts.sizes())
  })

  var pairs = List<(Size, Size)>()
  for (one, other) in pairs_in_a + pairs_in_b {
    if is_parallel[one] or is_parallel[other] { continue }
    is_ordered = precedes(passages[one].runs, passages[other].runs)
    pairs.push(if is_ordered { (one, other) } else { (other, one) })
  }

  pairs.sorted_by(((_, second)) => in_a[second].start)
}

// Whether the left runs neither begin nor end later than the right ones, in either text.
fn precedes(left: [Run], right: [Run]) -> Bool {
  Side.all.all(side => {
    left[0].span(side).start <= right[0].span(side).start
      and left[left.size - 1].span(side).end <= right[right.size - 1].span(side).end
  })
}

// More words are better, and then less straying from one diagonal to another.
data Merit { words: Int, straightness: Int }

Merit is Ordered

// The merit of the first run alone, of the first two, and so on.
fn merits(runs: [Run]) -> List<Merit> {
  var totals = List<Merit>(), total = Merit { words: 0, straightness: 0 }
  for index, run in runs {
    total.words += run.length
    if index > 0 { total.straightness -= run.drift(runs[index - 1]) }
    totals.push(total)
  }

  totals
}

// A cut from run `left` of one passage to run `right` of the next.
data Cut { left: Size, right: Size }

// Returns the best places for one cut, in order, or none if either passage alone is as good.
fn best_cuts(texts: Texts, left: [Run], right: [Run]) -> List<Cut> {
  if not precedes(left, right) { return [] }

  // Only the runs that overlap the other passage matter, and the two nearest that don't, of which
  // one may be an echo that has trimmed the other.
  from = max(left.partition_point(run => run.overlap(right[0], :forward) == 0) - 2, 0)
  to = right.partition_point(run => left[left.size - 1].overlap(run, :forward) > 0) + 2
  (tail, head) = (left[from..], right.first_items(to))
  (up_to, on_from) = (merits(tail), merits(head.reversed()).reversed())

  var cuts = List<Cut>(), best = max(up_to[tail.size - 1], on_from[0])
  for i in 0..tail.size {
    before = texts.lengthened(tail[i], :forward)

    // For the same reason, the first run that reaches its end isn't the only one to try.
    first = head.partition_point(run => before.overlap(run, :forward) > run.length)
    for j in first..min(first + 3, head.size) {
      after = texts.lengthened(head[j], :backward)
      overlap = before.overlap(after, :forward)
      if overlap > min(before.length, after.length) { continue }

      regained = before.length - tail[i].length + after.length - head[j].length
      merit = Merit {
        words: up_to[i].words + on_from[j].words + regained - overlap,
        straightness: up_to[i].straightness + on_from[j].straightness,
      }

      if merit > best { cuts.clear() }
      if merit >= best {
        cuts.push(Cut { left: from + i, right: j })
        best = merit
      }
    }
  }

  cuts
}

// One side of a cut. Its runs lead in `direction` up to run `edge`, and any others go on past it.
data Bank { runs: [Run], edge: Size, direction: Direction }

// Returns the passage as far as run `last`, and then the rest, if there's any.
fn Bank.split_after(self, texts: Texts, last: Size) -> (Passage, Passage?) {
  proved require are_exact(@runs, texts)
  claim are_exact(result.0.runs, texts)
  claim if result.1 is some(rest) { are_exact(rest.runs, texts) }
  claim every gap: Gap {
    if is_chain(@runs, @direction, gap) {
      is_chain(result.0.runs, :forward, gap)
        and if result.1 is some(rest) { is_chain(rest.runs, :forward, gap) }
    }
  }

  var kept = copy @runs[..last + 1], rest = copy @runs[last + 1..]
  kept[last] = texts.lengthened(kept[last], @direction)
  if edit rest.first() is some(run) { run = texts.lengthened(run, @direction.opposite()) }
  if @direction is :backward {
    kept.reverse()
    rest.reverse()
  }

  (Passage { runs: kept }, if rest.is_empty() { none } else { Passage { runs: rest } })
}

// A cut that's too long to skip, in which the text `lacking` has fewer words than the other.
data LongCut {
  texts: Texts,
  stock: read Stock,
  settings: Settings,
  lacking: Side,
  left: Bank,
  right: Bank,
}

// Takes positions that rise in `direction`.
fn LongCut.is_damaged(self, side: Side, direction: Direction, from: Int, to: Int) -> Bool {
  (start, end) = if direction is :forward { (from, to) } else { (-to, -from) }
  has_illegible(@texts.words(side), start, end)
}

// Whether only slips or damage lie between two runs.
fn LongCut.is_flaw(self, last: Run, next: Run, direction: Direction) -> Bool {
  last.drift(next) <= longest_slip or Side.all.any(side => {
    @is_damaged(side, direction, last.exit(side, direction), next.entry(side, direction))
  })
}

// The index of the last run that begins before the far side of the cut. Runs after that are echoes,
// unless they're long, as they are when a refrain comes several times in a row.
fn LongCut.last_inside(self, bank: Bank, across: Bank) -> Size {
  (fuller, direction) = (@lacking.other(), bank.direction)
  far_side = across.runs[across.edge].entry(fuller, direction)
  outside = bank.runs[bank.edge + 1..].filter(run => run.entry(fuller, direction) >= far_side)
  bank.runs.size - 1 - if word_count(outside) < @settings.min_words { outside.size } else { 0 }
}

// The index of the last run that may belong to a second use of the wording. Only flaws lead to it,
// and they never make the cut short enough to skip.
fn LongCut.end_of_wording(self, bank: Bank, across: Bank) -> Size {
  // If the next run has trimmed the edge, they can't both stay.
  edge = bank.runs[bank.edge]
  if @texts.lengthened(edge, bank.direction) != edge { return bank.edge }

  inside = @last_inside(bank, across)
  for at in bank.edge..inside {
    (last, next) = (bank.runs[at], bank.runs[at + 1])
    if not @is_flaw(last, next, bank.direction)
        or next.drift(across.runs[across.edge]) <= @settings.gap {
      return at
    }
  }

  inside
}

// A second use of some wording matches two words in three, and scattered echoes don't.
fn is_most_of(matched: Int, words: Int) -> Bool { 3 * matched >= 2 * words }

// Whether the two sides match enough of the same words to be two uses of one wording.
fn LongCut.is_repeat(self) -> Bool {
  left = @left.runs[..@end_of_wording(@left, @right) + 1]
  right = @right.runs[..@end_of_wording(@right, @left) + 1]
  (start, end) =
    (right[right.size - 1].span(@lacking).start, left[left.size - 1].span(@lacking).end)
  if end - start <= @settings.gap { return false }

  var is_in_right = List.filled(end - start, false)
  for run in right {
    span = run.span(@lacking)
    for at in span.start..min(span.end, end) { is_in_right[at - start] = true }
  }

  var shared = 0, distinctive = 0
  for run in left {
    span = run.span(@lacking)
    for at in max(span.start, start)..span.end {
      if not is_in_right[at - start] { continue }
      shared += 1
      if @stock.is_distinctive(run, at - span.start) { distinctive += 1 }
    }
  }

  distinctive >= @settings.min_words and is_most_of(shared, end - start)
}

// The index of the last run that a bank keeps. Past its edge, that's only wording which one text
// has twice, as when a line is doubled with a slip in it.
fn LongCut.last_kept(self, bank: Bank, across: Bank, is_repeat: Bool) -> Size {
  (edge, direction) = (bank.runs[bank.edge], bank.direction)

  // Wording that brings damage within reach always stays, since the mark could hide its other use.
  inside = @last_inside(bank, across)
  is_wording = is_most_of(word_count(bank.runs[bank.edge + 1..inside + 1]), @settings.gap)
  leads_to_damage = Side.all.any(side => {
    (from, to) = (edge.exit(side, direction), bank.runs[inside].exit(side, direction))
    @is_damaged(side, direction, from + @settings.gap, to + @settings.gap)
  })

  if is_wording and leads_to_damage { return inside }
  if is_repeat { @end_of_wording(bank, across) } else { bank.edge }
}

// Returns the two passages without their echoes, and then the echoes.
fn trim(
  texts: Texts,
  left: [Run],
  right: [Run],
  stock: Stock,
  settings: Settings,
) -> (Passage, Passage, List<Passage>)? {
  require not left.is_empty() and not right.is_empty()
  proved require are_exact(left, texts) and are_exact(right, texts)
  proved require is_chain(left, :forward, settings.gap) and is_chain(right, :forward, settings.gap)
  claim if result is some((before, after, echoes)) {
    all_valid([before, after], texts, settings.gap) and all_valid(echoes, texts, settings.gap)
  }

  // Where the cut could slide, each side keeps all that it would have at any of its places.
  cuts = best_cuts(texts, left, right)
  (earliest, latest) = (try cuts.first(), try cuts.last())
  reversed = right.reversed()
  is_a_longer = right[latest.right].diagonal() > left[latest.left].diagonal()
  cut = LongCut {
    texts,
    stock,
    settings,
    lacking: if is_a_longer { :b } else { :a },
    left: Bank { runs: left, edge: latest.left, direction: :forward },
    right: Bank { runs: reversed, edge: reversed.size - 1 - earliest.right, direction: :backward },
  }

  is_repeat = cut.is_repeat()
  (before, tail) = cut.left.split_after(texts, cut.last_kept(cut.left, cut.right, is_repeat))
  (after, head) = cut.right.split_after(texts, cut.last_kept(cut.right, cut.left, is_repeat))

  // A cut has a passage on each side.
  if not before.is_established(stock, settings) or not after.is_established(stock, settings) {
    return none
  }

  (before, after, [tail, head].filter_map(echo => echo))
}

// If the best cut is short enough to skip, returns how many of the left runs stay as they are, and
// the runs that follow them.
fn crossing(texts: Texts, left: [Run], right: [Run], gap: Gap) -> (Size, List<Run>)? {
  require not left.is_empty() and not right.is_empty()
  proved require are_exact(left, texts) and are_exact(right, texts)
  proved require is_chain(left, :forward, gap) and is_chain(right, :forward, gap)
  claim if result is some((_, rest)) { are_exact(rest, texts) }
  claim if result is some((kept, rest)) {
    kept < left.size
      and rest.size > 0
      and begin_alike(rest[0], left[kept], :forward)
      and is_chain(rest, :forward, gap)
  }

  cut = try best_cuts(texts, left, right).last()
  before = texts.lengthened(left[cut.left], :forward)
  whole = texts.lengthened(right[cut.right], :backward)
  after = try whole.beyond(before, :forward)
  if before.beyond(whole, :backward) is none or before.longer_skip_to(after, :forward) > gap {
    return none
  }

  (cut.left, [before, after] + right[cut.right + 1..])
}

// An echo can lead a passage away from the far side of a cut that it could have skipped.
fn join_short_cuts(texts: Texts, passages: [Passage], gap: Gap) -> List<Passage> {
  proved require all_valid(passages, texts, gap)
  claim all_valid(result, texts, gap)

  var chains = passages.map(passage => passage.runs)
  for (first, second) in neighbors(texts, passages) {
    if chains[first].is_empty() or chains[second].is_empty() { continue }
    (kept, rest) = crossing(texts, chains[first], chains[second], gap) else continue
    var runs = replace(edit chains[first], [])
    runs.truncate(kept)
    runs.append(rest)
    chains[second] = runs
  }

  chains.filter(runs => not runs.is_empty()).map(runs => Passage { runs })
}

// Returns the passages in the order of text a. An echo is one too, if it has enough words.
pub fn settle(
  texts: Texts,
  passages: [Passage],
  stock: Stock,
  settings: Settings,
) -> List<Passage> {
  proved require all_valid(passages, texts, settings.gap)
  claim all_fit(result, texts, stock, settings)

  var settled = join_short_cuts(texts, passages, settings.gap)
  for (first, second) in neighbors(texts, settled) {
    (left, right, echoes) =
      trim(texts, settled[first].runs, settled[second].runs, stock, settings) else continue
    settled[first] = left
    settled[second] = right
    settled.append(echoes)
  }

  settled.retain(passage => passage.is_established(stock, settings))
  settled.sort_by(passage => (passage.runs[0].a, passage.runs[0].b))
  settled
}
