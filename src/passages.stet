// Chains nearby runs into passages.
//
// A passage grows outward from a seed, which is a run with a rare phrase. On its way it picks up
// any run at all, so that it carries on through formulas, but only distinctive words decide whether
// it's kept.
import ./phrases { Stock }
import ./runs { Run, Side, Texts, is_exact }
import ./settings { Gap, Settings }
import ./span { Span }

// The runs are in order in both texts, and don't overlap.
pub data Passage { runs: List<Run> } where runs.size > 0

pub fn Passage.span(self, side: Side) -> Span {
  Span { start: @runs[0].span(side).start, end: @runs[@runs.size - 1].span(side).end }
}

pub fn Passage.matched_words(self) -> Int { @runs.sum(run => run.length) }

pub fn Passage.mirrored(self) -> Passage { Passage { runs: @runs.map(run => run.mirrored()) } }

pub fn Passage.is_established(self, stock: Stock, settings: Settings) -> Bool {
  @runs.sum(run => stock.distinctive_words(run)) >= settings.min_words
}

table Direction | step: Int {
  forward       | 1
  backward      | -1
}

// A run that could continue a passage, and the words that each text skips to reach it.
data Link { run: Run, skipped_a: Int, skipped_b: Int }

// Stock words score little, since there's often a formula a few words past the end of a passage.
// A changed word costs less than an added one, since a chance match is seldom on the same diagonal.
fn Link.score(self, stock: Stock) -> Int {
  cost = 2 * max(@skipped_a, @skipped_b) + (@skipped_a - @skipped_b).abs()
  @run.length + 5 * stock.distinctive_words(@run) - cost
}

// Finds the nearest run of two or more words. If it overlaps `last`, only the rest of it is taken.
fn nearest_link(texts: Texts, last: Run, direction: Direction, gap: Gap) -> Link? {
  claim if result is some(link) { is_exact(link.run, texts.a, texts.b) }

  step = direction.step
  offset = if direction is :forward { last.length } else { -1 }
  for distance in 1..=2 * gap {
    for skipped_a in max(distance - gap, 0)..=min(distance, gap) {
      skipped_b = distance - skipped_a
      a = last.a + offset + step * skipped_a
      b = last.b + offset + step * skipped_b
      if not texts.agree(a, b) or not texts.agree(a + step, b + step) { continue }

      whole = texts.run_through(a, b)
      run = match direction {
        :forward => Run { a, b, length: whole.a + whole.length - a }
        :backward => Run { ..whole, length: a + 1 - whole.a }
      }

      return Link { run, skipped_a, skipped_b }
    }
  }

  none
}

// Returns the runs that continue a seed in one direction, nearest first. The chain ends where its
// score was highest, so a chance match doesn't draw it on into text that isn't shared.
fn follow(
  texts: Texts,
  stock: Stock,
  seed: Run,
  direction: Direction,
  gap: Gap,
  used: Set<Run>,
) -> List<Run> {
  claim every run in result { is_exact(run, texts.a, texts.b) }

  max_shortfall = 6 * gap  // The cost of two of the longest skips.
  var chain = List<Run>(), last = seed, below_best = 0, best_size = 0
  while below_best <= max_shortfall and nearest_link(texts, last, direction, gap) is some(link) {
    if used.has(texts.run_through(link.run.a, link.run.b)) { break }
    chain.push(link.run)
    last = link.run
    below_best -= link.score(stock)
    if below_best < 0 {
      below_best = 0
      best_size = chain.size
    }
  }

  chain.truncate(best_size)
  chain
}

// Returns the passages in the order of text a.
pub fn find(texts: Texts, seeds: [Run], stock: Stock, settings: Settings) -> List<Passage> {
  proved require every run in seeds { is_exact(run, texts.a, texts.b) }
  claim every passage in result {
    every run in passage.runs { is_exact(run, texts.a, texts.b) }
  }

  claim every passage in result { passage.is_established(stock, settings) }

  // The best seeds go first, so that a chance match can't take a run from a real passage.
  var ranked = seeds.map(seed => (stock.distinctive_words(seed), seed))
  ranked.sort_by_int(((distinctive, _)) => -distinctive)

  var passages = List<Passage>(), used = Set<Run>()
  for (distinctive, seed) in ranked {
    if distinctive == 0 or used.has(seed) { continue }
    before = follow(texts, stock, seed, :backward, settings.gap, used)
    after = follow(texts, stock, seed, :forward, settings.gap, used)
    passage = Passage { runs: before.reversed() + [seed] + after }
    for run in passage.runs { used.add(texts.run_through(run.a, run.b)) }
    if passage.is_established(stock, settings) { passages.push(passage) }
  }

  passages.sort_by(passage => (passage.runs[0].a, passage.runs[0].b))
  passages
}
