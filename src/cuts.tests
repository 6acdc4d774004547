// Draws pairs of copies that differ by one cut.
import random
import ./collation { Collation, collate }
import ./phrases { Index }
import ./runs { Run, Texts }
import ./samples { blot, collated, joined, miscopied, outline, words }
import ./settings { Settings }
import ./spellings { illegible }

// Words of their own, with a few phrases of `nearby` inside. Those are too few to make a passage.
fn echoing(edit rng: random.Rng, length: Int, nearby: [Int]) -> List<Int> {
  own = if rng.chance(0.5) { 5000 } else { -5000 }  // This decides which text is searched as `a`.
  var line = words(own, own + length), spare = min(length - 2, 7)
  while spare >= 2 {
    count = rng.between(2, min(spare, 4))
    (from, to) = (rng.below(nearby.size - count + 1), rng.between(1, length - count - 1))
    for at in 0..count { line[to + at] = nearby[from + at] }
    spare -= count
  }

  line
}

// Tries each seed's case with cuts of every length up to four gaps.
fn for_each_length(seed: u32, check: fn(edit random.Rng, Int, Settings)) {
  var rng = random.new(seed)
  gap = [3, 12, 12, 30][rng.below(4)]
  for length in 1..=4 * gap { check(edit rng, length, Settings { gap }) }
}

fn runs_of(collation: Collation) -> List<List<Run>> {
  collation.strokes.map(stroke => stroke.passage.runs)
}

test "a cut is matched right up to each side, and is a finding if it's long" (seed: u32) {
  for_each_length(seed, (edit rng, length, settings) => {
    (at, rest) = (rng.between(8, 40), rng.between(8, 40))
    short = words(0, at + rest)
    line = echoing(edit rng, length, short[max(at - 14, 0)..].first_items(28))
    collation = collate(short[..at] + line + short[at..], short, settings)

    (before, after) = (Run { a: 0, b: 0, length: at }, Run { a: at + length, b: at, length: rest })
    if length > settings.gap {
      expect outline(collation.findings) == "omission a {at}..{at + length} at {at}..{at}"
      expect runs_of(collation) == [[before], [after]]
    } else {
      expect collation.findings.is_empty() and runs_of(collation) == [[before, after]]
    }
  })
}

test "a cut's echoes change nothing, in a copy with slips or damage too" (seed: u32) {
  for_each_length(seed, (edit rng, length, settings) => {
    // With so small a gap, slips can leave the cut with no passage at its side.
    if settings.gap == 3 { return }
    (before, after) = (words(0, 100), words(100, 200))

    // Three words on each side are sound. A flaw any nearer can leave a lone word, which an echo
    // may rightly match.
    var far = [miscopied(edit rng, before[..97]).reversed(), miscopied(edit rng, after[3..])]
    if rng.chance(0.3) { far[rng.below(2)][rng.below(30)] = illegible }
    short = joined([far[0].reversed(), words(97, 103), far[1]])
    line = echoing(edit rng, length, words(86, 114))

    // An echo of all three, a slip away from the other side, gives the cut two equal places.
    if line.last_items(5).has(97) and line.last_items(3).has(99) { return }
    if line.first_items(3).has(100) and line.first_items(5).has(102) { return }
    expect collate(joined([before, line, after]), short, settings)
      == collate(joined([before, words(line[0], line[0] + length), after]), short, settings)
  })
}

test "a doubled line is one repeat, whatever it echoes" (seed: u32) {
  for_each_length(seed, (edit rng, length, settings) => {
    line = echoing(edit rng, length, words(26, 54))
    once = joined([words(0, 40), line, words(40, 80)])
    collation = collate(joined([words(0, 40), line, line, words(40, 80)]), once, settings)
    expect collation.findings.map(finding => finding.word_count())
      == if length > settings.gap { [length] } else { List<Int>() }
    if length >= 20 {
      expect collation.findings.all(finding => finding.kind is :repeat)
    }
  })
}

// The harm to rule out: a long cut goes unreported. These texts have so few different words that
// they're full of echoes, stock phrases and places to which the cut could slide.
test "a long cut with a passage on each side is always reported" (seed: u32) {
  for_each_length(seed, (edit rng, length, settings) => {
    vocabulary = rng.between(4, 20)
    short = List.filled_by(rng.between(16, 80), _ => rng.below(vocabulary))
    at = rng.between(8, short.size - 8)
    var line = List<Int>()
    while line.size < length {
      line.push(rng.below(vocabulary))
      line.extend(short[rng.below(short.size)..].first_items(rng.below(16)))
    }

    long = short[..at] + line[..length] + short[at..]
    texts = Texts { a: long, b: short }
    stock = Index(texts, settings.stock_limit).stock(texts)
    sides = [Run { a: 0, b: 0, length: at }, Run { a: at + length, b: at, length: short.size - at }]
    if length > settings.gap
        and sides.all(run => stock.distinctive_words(run) >= settings.min_words) {
      expect not collate(long, short, settings).findings.is_empty()
    }
  })
}

test "a long cut has its whole count, though one side runs on into an echo" {
  long = joined([words(0, 30), words(100, 138), words(26, 30), words(142, 150), words(30, 60)])
  expect outline(collated(long, words(0, 60)).findings) == "omission a 30..80 at 30..30"
}

test "an echo that's long enough is a stroke of its own" {
  long = joined([words(0, 30), words(100, 120), words(15, 30), words(120, 125), words(30, 60)])
  collation = collated(long, words(0, 60))
  expect collation.strokes.map(stroke => stroke.role) == [:in_order, :repeated, :in_order]
  expect outline(collation.findings)
    == "omission a 30..50,65..70 at 30..30 | repeat a 50..65 at 15..30"
}

test "a cut isn't split by an echo of all that follows it" {
  long = joined([words(0, 30), words(100, 105), words(30, 40), words(105, 110), words(30, 40)])
  expect outline(collated(long, words(0, 40)).findings) == "omission a 30..50 at 30..30"
}

test "a cut isn't split by an echo of nearly the whole text" {
  long = joined([words(0, 9), [100], words(1, 17), [101], words(9, 18)])
  expect outline(collated(long, words(0, 18)).findings) == "repeat a 10..26 at 1..17"
}

test "skips stay skips at a long cut too, if they match more words" {
  long = joined([words(0, 30), words(100, 103), words(200, 204), words(103, 130), words(30, 60)])
  short = joined([words(0, 30), words(200, 204), words(30, 60)])
  expect outline(collated(long, short).findings) == "omission a 37..64 at 34..34"
}

test "a side keeps its words after a slip, though the cut has them too" {
  long =
    joined([words(0, 25), [999], words(25, 30), words(100, 130), words(20, 30), words(130, 160)])
  expect runs_of(collated(long + words(30, 60), words(0, 60)))[0]
    == [Run { a: 0, b: 0, length: 25 }, Run { a: 26, b: 25, length: 5 }]
}

test "a doubled line with a slip in either use is still a repeat" {
  var twice = words(0, 60) + words(40, 100)
  twice[each(43..57) + each(0, 20)] = 999
  collation = collated(twice, words(0, 100))
  expect collation.findings.map(finding => finding.kind) == [:repeat]
  expect collation.findings[0].word_count() >= 19 and collation.strokes.size == 2
}

test "a doubled stretch is uncertain wherever the other copy's one use is damaged" {
  var twice = words(0, 100) + words(40, 140)
  if each(none, 41, 44, 97, 104, 157) is some(slip) { twice[slip] = 999 }
  start = each(40..100)
  once = words(0, start) + blot(1) + words(min(start + each(1, 5), 100), 140)

  // With a limit of 1, every phrase of the stretch is stock.
  collation = collate(twice, once, Settings { stock_limit: each(1, 4) })
  expect collation.findings.map(finding => finding.kind) == [:unreadable]
}

test "settled runs are still in order and near each other, and no pair of words is in two" (
  seed: u32,
) {
  var rng = random.new(seed)
  settings = Settings { gap: rng.between(1, 15), min_words: rng.between(1, 8) }
  source = List.filled_by(100, _ => rng.below(12))
  texts = List.filled_by(2, _ => {
    miscopied(edit rng, joined(List.filled_by(6, _ => copy source[rng.below(80)..][..20])))
  })

  var pairs = Set<(Int, Int)>()
  for runs in runs_of(collate(texts[0], texts[1], settings)) {
    for index, run in runs {
      for offset in 0..run.length { expect pairs.add((run.a + offset, run.b + offset)) }
      next = runs.get(index + 1) else continue
      expect run.overlap(next, :forward) == 0 and run.longer_skip_to(next, :forward) <= settings.gap
    }
  }
}
