// Chains nearby runs into passages.
//
// A passage grows outward from a seed, which is a run with a rare phrase. On its way it picks up
// any run at all, so that it carries on through formulas, but only distinctive words decide whether
// it's kept.
import ./phrases { Stock }
import ./progress {
  all_unused, all_whole, is_unused, runs_are_few, unused_if_missing, unused_like_part,
}
import ./runs {
  Both, Direction, Pair, Run, Side, Texts, are_exact, begin_alike, end_alike, is_chain, is_exact,
  is_whole, leads_to, stops_short, word_count,
}
import ./settings { Gap, Settings }
import ./span { Span }
import ./stock_rule { words_outside_stock }

// The runs are in order in both texts, and don't overlap.
pub data Passage { runs: List<Run> } where runs.size > 0

pub fn Passage.span(self, side: Side) -> Span {
  Span { start: @runs[0].span(side).start, end: @runs[@runs.size - 1].span(side).end }
}

pub fn Passage.matched_words(self) -> Int { word_count(@runs) }

// Each pair of words that it matches, in order.
pub fn Passage.pairs(self) -> List<Pair> {
  var pairs = List<Pair>()
  pairs.reserve(@matched_words())
  for run in @runs {
    for offset in 0..run.length { pairs.push(run.pair(offset)) }
  }

  pairs
}

// Whether it opens both texts, or closes both.
pub fn Passage.is_outermost(self, sizes: Both<Size>) -> Bool {
  (in_a, in_b) = (@span(:a), @span(:b))
  (in_a.start == 0 and in_b.start == 0) or (in_a.end == sizes.a and in_b.end == sizes.b)
}

pub fn Passage.mirrored(self) -> Passage {
  claim every gap: Gap {
    if is_chain(@runs, :forward, gap) { is_chain(result.runs, :forward, gap) }
  }

  Passage { runs: @runs.map(run => run.mirrored()) }
}

pub spec fn Passage.has_enough_words(self, stock: Stock, settings: Settings) -> Bool {
  @runs.sum(run => stock.unmarked_words(run)) >= settings.min_words
}

pub fn Passage.is_established(self, stock: Stock, settings: Settings) -> Bool {
  claim result == @has_enough_words(stock, settings)

  @runs.sum(run => stock.distinctive_words(run)) >= settings.min_words
}

// Its runs pair the same legible words, and each follows the one before within the gap.
pub spec fn Passage.is_valid(self, texts: Texts, gap: Int) -> Bool {
  are_exact(@runs, texts) and is_chain(@runs, :forward, gap)
}

pub spec fn all_valid(passages: [Passage], texts: Texts, gap: Int) -> Bool {
  every passage in passages { passage.is_valid(texts, gap) }
}

// What each step of the search keeps true of a passage.
pub spec fn Passage.is_fit(self, texts: Texts, stock: Stock, settings: Settings) -> Bool {
  @is_valid(texts, settings.gap) and @has_enough_words(stock, settings)
}

pub spec fn all_fit(passages: [Passage], texts: Texts, stock: Stock, settings: Settings) -> Bool {
  every passage in passages { passage.is_fit(texts, stock, settings) }
}

// All that's claimed of a passage that's drawn. Unlike `is_fit`, it doesn't rely on the stock
// marks.
pub spec fn Passage.is_sound(self, texts: Texts, settings: Settings) -> Bool {
  @is_valid(texts, settings.gap)
    and words_outside_stock(@runs, texts, settings.stock_limit) >= settings.min_words
}

pub proof fn mirror_is_sound(passage: Passage, texts: Texts, settings: Settings) {
  require passage.is_sound(texts, settings)

  claim passage.mirrored().is_sound(Texts { a: texts.b, b: texts.a }, settings)
}

// Splits a passage wherever the marks of two runs differ, and returns each part with its mark. A
// run at a split gets back any words that were trimmed from it.
pub fn Passage.split(self, texts: Texts, marks: [Bool]) -> List<(Passage, Bool)> {
  require marks.size == @runs.size
  proved require are_exact(@runs, texts)
  claim every (part, _) in result { are_exact(part.runs, texts) }
  claim every gap: Gap {
    if is_chain(@runs, :forward, gap) {
      every (part, _) in result { is_chain(part.runs, :forward, gap) }
    }
  }

  var parts = List<(Passage, Bool)>(), start = 0
  for last in 0..@runs.size {
    if marks.get(last + 1) == marks[last] { continue }
    var runs = copy @runs[start..last + 1]
    if start > 0 { runs[0] = texts.lengthened(runs[0], :backward) }
    if last + 1 < @runs.size {
      runs[last - start] = texts.lengthened(runs[last - start], :forward)
    }

    parts.push((Passage { runs }, marks[last]))
    start = last + 1
  }

  parts
}

// Slips of the pen put a run at most this many words out of line with the one before.
pub const longest_slip = 2

// A run that could continue a passage, and the words that each text skips to reach it.
data Link { run: Run, skipped_a: Int, skipped_b: Int }

// Stock words score little, since there's often a formula a few words past the end of a passage.
// A changed word costs less than an added one, since a chance match is seldom on the same diagonal.
fn Link.score(self, stock: Stock) -> Int {
  cost = 2 * max(@skipped_a, @skipped_b) + (@skipped_a - @skipped_b).abs()
  @run.length + 5 * stock.distinctive_words(@run) - cost
}

// The long runs that are used, by their diagonals. Many seeds may lie beside one, and it would be
// slow for each of them to find its ends again.
type LongRuns { by_diagonal: Map<Int, List<Span>> = Map() }

const long_run = 1000

fn LongRuns.add(edit self, run: Run) {
  if run.length >= long_run {
    @by_diagonal.get_or_insert(run.diagonal(), []).push(run.span(:a))
  }
}

fn LongRuns.has_pair(self, a: Int, b: Int) -> Bool {
  spans = @by_diagonal.get(a - b) else return false
  spans.any(span => span.start <= a < span.end)
}

// Finds the nearest run of two or more words, or the nearest that's in line, unless that's one of
// `closed`. If it overlaps `last`, only the rest of it is taken.
fn nearest_link(
  texts: Texts,
  last: Run,
  direction: Direction,
  gap: Gap,
  closed: LongRuns = LongRuns {},
  is_in_line: Bool = false,
) -> Link? {
  claim if result is some(link) { is_exact(link.run, texts.a, texts.b) }
  claim if result is some(link) {
    link.run.length >= 2 and leads_to(last, link.run, direction, gap)
  }

  step = direction.step
  offset = if direction is :forward { last.length } else { -1 }
  for distance in 1..=2 * gap {
    for skipped_a in max(distance - gap, 0)..=min(distance, gap) {
      skipped_b = distance - skipped_a
      if is_in_line and skipped_a != skipped_b { continue }
      a = last.a + offset + step * skipped_a
      b = last.b + offset + step * skipped_b
      if not texts.agree(a, b) or not texts.agree(a + step, b + step) { continue }
      if closed.has_pair(a, b) { return none }

      whole = texts.run_through(a, b)
      run = match direction {
        :forward => Run { a, b, length: whole.a + whole.length - a }
        :backward => Run { ..whole, length: a + 1 - whole.a }
      }

      return Link { run, skipped_a, skipped_b }
    }
  }

  none
}

// After slips in a formula, its next use may be nearer than the rest of this one. So stock words
// don't draw a passage out of line if it can go straight on.
fn next_link(
  texts: Texts,
  stock: Stock,
  last: Run,
  direction: Direction,
  gap: Gap,
  closed: LongRuns,
) -> Link? {
  claim if result is some(link) { is_exact(link.run, texts.a, texts.b) }
  claim if result is some(link) {
    link.run.length >= 2 and leads_to(last, link.run, direction, gap)
  }

  link = try nearest_link(texts, last, direction, gap, closed)
  if link.run.drift(last) <= longest_slip or stock.distinctive_words(link.run) > 0 { return link }
  nearest_link(texts, last, direction, gap, closed, is_in_line: true) else link
}

// The passage's span, out to any stock words that it could have gone on to at either end.
pub fn Passage.loose_span(self, side: Side, texts: Texts, stock: Stock, gap: Gap) -> Span {
  var span = @span(side)
  for (edge, direction) in [
    (@runs[0], Direction.backward),
    (@runs[@runs.size - 1], Direction.forward),
  ] {
    link = nearest_link(texts, edge, direction, gap) else continue
    if stock.distinctive_words(link.run) < link.run.length {
      span = span.joined(link.run.span(side))
    }
  }

  span
}

// The words of text a from where a reader enters the run to where the text ends.
spec fn words_ahead(run: Run, direction: Direction, texts: Texts) -> Int {
  if direction is :forward { texts.a.size - run.a } else { run.a + run.length }
}

// Returns `run` and those that follow it, as far as they stop short of `across`. They may not go
// through `echo`.
fn approach(
  texts: Texts,
  run: Run,
  across: Run,
  echo: Run,
  direction: Direction,
  gap: Gap,
  used: Set<Run>,
) -> List<Run> {
  proved require is_exact(run, texts.a, texts.b)
  proved require run.length > 0 and all_whole(used, texts) and is_unused(run, used)
  claim are_exact(result, texts)
  claim all_unused(result, used)
  claim terminates
  claim is_chain(result, direction, gap)
  claim if result.first() is some(first) { begin_alike(first, run, direction) }
  claim if result.last() is some(last) { stops_short(last, across, direction) }

  var runs = List<Run>(), next = texts.lengthened(run, direction)
  while next.beyond(across, direction.opposite()) is some(part) {
    decreases words_ahead(next, direction, texts)
    invariant all_unused(runs, used) and is_unused(next, used)
    invariant begin_alike(runs.first() else next, run, direction)
    invariant if runs.last() is some(last) {
      leads_to(last, next, direction, gap) and stops_short(last, across, direction)
    }

    runs.push(part)
    link = nearest_link(texts, part, direction, gap) else break
    if link.run.diagonal() == echo.diagonal() { break }

    // Reaching the echo's words by another skip would only trade one echo for another.
    overlaps_echo = Side.all.any(side => link.run.span(side).distance(echo.span(side)) < 0)
    if overlaps_echo and link.run.drift(part) > longest_slip { break }

    // A run that would have to be trimmed may be a side of the cut itself.
    if link.run != texts.run_through(link.run.a, link.run.b) or used.has(link.run) { break }
    next = link.run
  }

  runs
}

// Adds a run to a chain. The last few runs may now prove to be echoes: words inside a cut that
// happen to match those beside it. They're dropped if its two sides match as many words without
// them.
//
// Returns false, with the chain ending at the cut, if that's too long to skip.
fn add_run(
  texts: Texts,
  edit chain: List<Run>,
  run: Run,
  direction: Direction,
  gap: Gap,
  used: Set<Run>,
) -> Bool {
  proved require are_exact(chain, texts) and is_exact(run, texts.a, texts.b)
  proved require is_chain(chain, direction, gap) and run.length >= 2
  proved require chain.last() is some(last) and leads_to(last, run, direction, gap)
  proved require all_whole(used, texts) and all_unused(chain, used) and is_unused(run, used)
  claim are_exact(chain, texts)
  claim all_unused(chain, used)
  claim is_chain(chain, direction, gap) and chain.size > 0
  claim if result { end_alike(chain[chain.size - 1], run, direction) }

  var ahead: List<Run> = [run], far: List<Run> = [run], far_gain = 0
  for at in reverse 1..chain.size {
    invariant are_exact(chain, texts) and are_exact(far, texts) and are_exact(ahead, texts)
    invariant all_unused(chain, used) and all_unused(far, used) and all_unused(ahead, used)
    invariant at <= chain.size and chain.size > 0 and ahead.size > 0 and far.size > 0
    invariant is_chain(chain, direction, gap)
      and is_chain(ahead, direction, gap)
      and is_chain(far, direction, gap)
    invariant leads_to(chain[chain.size - 1], ahead[0], direction, gap)
    invariant end_alike(ahead[ahead.size - 1], run, direction)
      and end_alike(far[far.size - 1], run, direction)

    (previous, echo, next) = (chain[at - 1], chain[at], far[0])
    if next.diagonal() == echo.diagonal() { break }

    before = texts.lengthened(previous, direction)
    proof unused_like_part(before, previous, used, texts)
    retraced = approach(texts, next, before, echo, direction.opposite(), gap, used)
    far_edge = retraced.last() else break
    far = retraced.reversed() + far[1..]
    near = approach(texts, before, far_edge, echo, direction, gap, used)
    edge = near.last() else break

    // The far side may fall behind at a slip, and make up for it at an earlier echo.
    far_gain += word_count(retraced) - next.length - echo.length
    gain = far_gain + word_count(near) - previous.length
    if gain < -longest_slip { break }

    // On a tie, a run that's in line with the one before stays, since the cut would only slide.
    if gain < 0 or (gain == 0 and edge.diagonal() == echo.diagonal()) { continue }
    chain.truncate(at - 1)
    chain.extend(near)
    if edge.longer_skip_to(far[0], direction) > gap { return false }
    ahead = far
    far_gain = 0
    if near.size > 1 { break }
  }

  chain.extend(ahead)
  true
}

// Entries that share only a formula match nearly as well as true copies do, but their free words
// differ. This counts those since a chain was last sure, less any that did match.
type Disagreement { words: Int = 0, last_sure: Run }

// Takes a step along a chain. Returns false if the count has passed the gap.
fn Disagreement.step(edit self, last: Run, next: Run, stock: Stock, gap: Gap) -> Bool {
  // A slip in a formula leaves a free word in only one text, so it doesn't count.
  skipped_a = stock.free_words(:a, last.span(:a).between(next.span(:a)))
  skipped_b = stock.free_words(:b, last.span(:b).between(next.span(:b)))
  @words += min(skipped_a, skipped_b)
  if @words > gap { return false }

  // One distinctive word may be a name that two entries share by chance.
  @words -= stock.free_words(:a, next.span(:a))
  if @words <= 0 or stock.distinctive_words(next) >= 2 { self = Disagreement { last_sure: next } }
  true
}

// How many of a chain's runs to keep, if it's given up. It always keeps its first.
fn Disagreement.sure_runs(self, chain: [Run], direction: Direction) -> Size {
  claim result >= 1

  end = @last_sure.exit(:a, direction)
  max(chain.partition_point(run => run.entry(:a, direction) < end), 1)
}

// Continues a chain of runs in one direction. It ends where its score was highest, so a chance
// match doesn't draw it on into text that isn't shared. If a formula does, it's cut back to where
// it was last sure.
fn follow(
  texts: Texts,
  stock: Stock,
  edit chain: List<Run>,
  direction: Direction,
  gap: Gap,
  used: Set<Run>,
  long_runs: LongRuns,
) {
  proved require are_exact(chain, texts) and is_chain(chain, direction, gap)
  proved require all_whole(used, texts) and all_unused(chain, used)
  claim are_exact(chain, texts)
  claim is_chain(chain, direction, gap)
  claim all_unused(chain, used) and chain.size > 0
  claim terminates

  max_shortfall = 6 * gap  // The cost of two of the longest skips.
  var pending = List<Run>(), last = chain[chain.size - 1], below_best = 0
  var disagreement = Disagreement { last_sure: last }
  while below_best <= max_shortfall
      and next_link(texts, stock, last, direction, gap, long_runs) is some(link) {
    decreases words_ahead(last, direction, texts)
    invariant are_exact(chain, texts) and are_exact(pending, texts)
    invariant all_unused(chain, used) and all_unused(pending, used)
    invariant chain.size > 0
      and is_chain(chain, direction, gap)
      and is_chain(pending, direction, gap)
    invariant if pending.size > 0 { leads_to(chain[chain.size - 1], pending[0], direction, gap) }
    invariant end_alike(pending.last() else chain[chain.size - 1], last, direction)

    whole = texts.run_through(link.run.a, link.run.b)
    if used.has(whole) { break }
    if not disagreement.step(last, link.run, stock, gap) {
      chain.truncate(disagreement.sure_runs(chain, direction))
      return
    }

    proof unused_if_missing(whole, used, texts)
    proof unused_like_part(link.run, whole, used, texts)
    pending.push(link.run)
    last = link.run
    below_best -= link.score(stock)
    if below_best < 0 {
      below_best = 0
      for at, run in pending {
        invariant chain.size > 0 and is_chain(chain, direction, gap)
        invariant if at < pending.size {
          leads_to(chain[chain.size - 1], pending[at], direction, gap)
        }

        invariant if at > 0 { end_alike(chain[chain.size - 1], pending[at - 1], direction) }

        if not add_run(texts, edit chain, run, direction, gap, used) { return }
      }

      pending.clear()
    }
  }
}

// Returns the passages in the order of text a.
pub fn find(texts: Texts, seeds: [Run], stock: Stock, settings: Settings) -> List<Passage> {
  proved require every run in seeds { is_whole(run, texts) and run.length >= 2 }
  claim terminates
  claim all_fit(result, texts, stock, settings)

  // The best seeds go first, so that a chance match can't take a run from a real passage.
  var ranked = seeds.map(seed => (stock.distinctive_words(seed), seed))
  ranked.sort_by_int(((distinctive, _)) => -distinctive)

  var passages = List<Passage>(), used = Set<Run>(), long_runs = LongRuns {}
  for (distinctive, seed) in ranked {
    // A seed that turns out to be an echo is tried again, since it may be a passage of its own.
    while distinctive > 0 and not used.has(seed) {
      decreases texts.a.size * texts.b.size - used.size

      // The seed is unused, so each try uses up at least one run.
      proof unused_if_missing(seed, used, texts)
      spec used_before = used
      var runs: List<Run> = [seed]
      follow(texts, stock, edit runs, :backward, settings.gap, used, long_runs)
      runs.reverse()
      follow(texts, stock, edit runs, :forward, settings.gap, used, long_runs)
      for at, run in runs {
        invariant if at == 0 { identical(used, used_before) } else { used.size > used_before.size }

        whole = texts.run_through(run.a, run.b)
        used.add(whole)
        long_runs.add(whole)
      }

      proof runs_are_few(used, texts)
      passage = Passage { runs }
      if passage.is_established(stock, settings) { passages.push(passage) }
    }
  }

  passages.sort_by(passage => (passage.runs[0].a, passage.runs[0].b))
  passages
}
