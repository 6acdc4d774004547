// Draws pairs of copies that differ by one cut.
import random
import ./collation { Collation, collate }
import ./phrases { Index }
import ./runs { Run, Texts }
import ./samples { joined, miscopied, outline, words }
import ./settings { Settings }
import ./spellings { illegible }

// Words of their own, with a few phrases of `nearby` inside. Those are too few to make a passage.
fn echoing(edit rng: random.Rng, length: Int, nearby: [Int]) -> List<Int> {
  own = if rng.chance(0.5) { 5000 } else { -5000 }  // This decides which text is searched as `a`.
  var line = words(own, own + length), spare = min(length - 2, 7)
  while spare >= 2 {
    count = rng.between(2, min(spare, 4))
    (from, to) = (rng.below(nearby.size - count + 1), rng.between(1, length - count - 1))
    for at in 0..count { line[to + at] = nearby[from + at] }
    spare -= count
  }

  line
}

// Tries each seed's case with cuts of every length up to four gaps.
fn for_each_length(seed: u32, check: fn(edit random.Rng, Int, Settings)) {
  var rng = random.new(seed)
  gap = [3, 12, 12, 30][rng.below(4)]
  for length in 1..=4 * gap { check(edit rng, length, Settings { gap }) }
}

fn runs_of(collation: Collation) -> List<List<Run>> {
  collation.strokes.map(stroke => stroke.passage.runs)
}

test "a cut is matched right up to each side, and is a finding if it's long" (seed: u32) {
  for_each_length(seed, (edit rng, length, settings) => {
    (at, rest) = (rng.between(8, 40), rng.between(8, 40))
    short = words(0, at + rest)
    line = echoing(edit rng, length, short[max(at - 14, 0)..].first_items(28))
    collation = collate(short[..at] + line + short[at..], short, settings)

    (before, after) = (Run { a: 0, b: 0, length: at }, Run { a: at + length, b: at, length: rest })
    if length > settings.gap {
      expect outline(collation.findings) == "omission a {at}..{at + length} at {at}..{at}"
      expect runs_of(collation) == [[before], [after]]
    } else {
      expect collation.findings.is_empty() and runs_of(collation) == [[before, after]]
    }
  })
}

test "a cut's echoes change nothing, in a copy with slips or damage too" (seed: u32) {
  for_each_length(seed, (edit rng, length, settings) => {
    (before, after) = (words(0, 100), words(100, 200))
    var short = miscopied(edit rng, before[..97]) + words(97, 103) + miscopied(edit rng, after[3..])
    if rng.chance(0.3) { short[rng.between(70, 130)] = illegible }
    line = echoing(edit rng, length, words(86, 114))
    expect collate(joined([before, line, after]), short, settings)
      == collate(joined([before, words(line[0], line[0] + length), after]), short, settings)
  })
}

test "a doubled line is one repeat, whatever it echoes" (seed: u32) {
  for_each_length(seed, (edit rng, length, settings) => {
    line = echoing(edit rng, length, words(26, 54))
    once = joined([words(0, 40), line, words(40, 80)])
    collation = collate(joined([words(0, 40), line, line, words(40, 80)]), once, settings)
    expect collation.findings.map(finding => finding.word_count())
      == if length > settings.gap { [length] } else { List<Int>() }
    if length >= 20 {
      expect collation.findings.all(finding => finding.kind is :repeat)
    }
  })
}

// The harm to rule out: a long cut goes unreported. These texts have so few different words that
// they're full of echoes, stock phrases and places to which the cut could slide.
test "a long cut with a passage on each side is always reported" (seed: u32) {
  for_each_length(seed, (edit rng, length, settings) => {
    vocabulary = rng.between(4, 20)
    short = List.filled_by(rng.between(16, 80), _ => rng.below(vocabulary))
    at = rng.between(8, short.size - 8)
    var line = List<Int>()
    while line.size < length {
      line.push(rng.below(vocabulary))
      line.extend(short[rng.below(short.size)..].first_items(rng.below(16)))
    }

    long = short[..at] + line[..length] + short[at..]
    texts = Texts { a: long, b: short }
    stock = Index(texts, settings.stock_limit).stock(texts)
    sides = [Run { a: 0, b: 0, length: at }, Run { a: at + length, b: at, length: short.size - at }]
    if length > settings.gap
        and sides.all(run => stock.distinctive_words(run) >= settings.min_words) {
      expect not collate(long, short, settings).findings.is_empty()
    }
  })
}
