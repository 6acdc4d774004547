// Keeps a passage on its diagonal, unless leaving it and coming back matches more words.
//
// A passage goes on to the nearest run. After a slip in a formula, that may be the formula's next
// use, and the step there and back would look like an omission by each copy.
import ./alignment { indexes_from_largest }
import ./passages { Passage, all_fit, all_valid }
import ./phrases { Stock }
import ./runs { Run, Texts, are_exact, begin_alike, end_alike, is_chain, is_exact }
import ./settings { Gap, Settings }

// Returns the runs that lead from `first` to `last` along their diagonal, with both of those. It's
// none if they skip more than a gap at once, or more than `spare` words in all.
fn straight_on(texts: Texts, first: Run, last: Run, gap: Gap, spare: Int) -> List<Run>? {
  require first.diagonal() == last.diagonal() and first.a + first.length <= last.a
  proved require is_exact(first, texts.a, texts.b) and is_exact(last, texts.a, texts.b)
  proved require first.length >= 2 and last.length >= 2
  claim if result is some(runs) {
    are_exact(runs, texts)
      and is_chain(runs, :forward, gap)
      and runs.size > 0
      and begin_alike(runs[0], first, :forward)
      and end_alike(runs[runs.size - 1], last, :forward)
  }

  line = first.diagonal()
  var runs = List<Run>(), start: Int = first.a, end: Int = first.a, skipped = 0
  for a in first.span(:a).end..last.a {
    invariant first.a <= end <= start <= a and start - end <= gap
    invariant are_exact(runs, texts) and is_chain(runs, :forward, gap)
    invariant if runs.last() is some(run) {
      run.a + run.length == end and run.a - run.b == line and begin_alike(runs[0], first, :forward)
    } else {
      start == first.a
    }

    if texts.agree(a, a - line) { continue }
    if a - start >= 2 {
      runs.push(Run { a: start, b: start - line, length: a - start })
      end = a
    }

    skipped += a + 1 - max(start, end)
    start = a + 1
    if start - end > gap or skipped > spare { return none }
  }

  runs.push(Run { a: start, b: start - line, length: last.span(:a).end - start })
  runs
}

// A chain that's being built. For each run, `totals` has the words that are matched up to its end.
// For each diagonal, `visits` has the indexes of its runs.
type Trail { totals: List<Int> = [], visits: Map<Int, List<Size>> = Map() }

fn Trail.add(edit self, run: Run) {
  @visits.get_or_insert(run.diagonal(), []).push(@totals.size)
  @totals.push((@totals.last() else 0) + run.length)
}

fn Trail.take_back(edit self, run: Run) {
  _ = @visits[run.diagonal()].pop()
  _ = @totals.pop()
}

fn straightened(texts: Texts, passage: Passage, gap: Gap) -> Passage {
  proved require passage.is_valid(texts, gap)
  claim result.is_valid(texts, gap)

  var chain = List<Run>(), trail = Trail {}
  for run in passage.runs {
    var ahead: List<Run> = [run]
    if trail.visits.get(run.diagonal())?.last() is some(left) {
      matched = trail.totals[chain.size - 1] - trail.totals[left]
      spare = chain[left].skip_to(run, :a, :forward) - matched
      if straight_on(texts, chain[left], run, gap, spare) is some(straight) {
        for dropped in chain[left..] { trail.take_back(dropped) }
        chain.truncate(left)
        ahead = straight
      }
    }

    for each in ahead { trail.add(each) }
    chain.extend(ahead)
  }

  Passage { runs: chain }
}

// Returns the passages in the order of text a. If two then have the same run, the larger keeps it.
pub fn straighten(
  texts: Texts,
  passages: [Passage],
  stock: Stock,
  settings: Settings,
) -> List<Passage> {
  proved require all_valid(passages, texts, settings.gap)
  claim all_fit(result, texts, stock, settings)

  var found = List<Passage>(), used = Set<Run>()
  for source in indexes_from_largest(passages) {
    passage = straightened(texts, passages[source], settings.gap)
    wholes = passage.runs.map(run => texts.run_through(run.a, run.b))
    for (part, is_used) in passage.split(texts, wholes.map(whole => used.has(whole))) {
      if not is_used and part.is_established(stock, settings) { found.push(part) }
    }

    used.extend(wholes)
  }

  found.sorted_by(passage => (passage.runs[0].a, passage.runs[0].b))
}
