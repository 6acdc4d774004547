// Draws careless copies of texts in which a formula offers a stroke other diagonals.
import random
import ./collation { collate }
import ./runs { Pair, Run, Texts }
import ./samples { collated, joined, misspelled, outline, words }
import ./settings { Settings }

// A litany, a roll or a genealogy: a few short phrases, each followed by the entry's own name.
fn formulaic(edit rng: random.Rng) -> List<Int> {
  form = List.filled_by(rng.between(1, 4), _ => words(rng.below(3), rng.between(4, 7)))
  entries = List.filled_by(40, entry => form.flat_map(phrase => phrase + [1000 + entry]))
  joined([words(100, 130), joined(entries), words(130, 160)])
}

// One word in ten is misspelled, and now and then a few are dropped.
fn careless(edit rng: random.Rng, text: [Int]) -> List<Int> {
  var kept = misspelled(edit rng, text)
  for _ in 0..rng.below(3) {
    start = rng.below(kept.size - 12)
    kept.remove_range(start, start + rng.between(1, 12))
  }

  kept
}

// A slow model of staying on a diagonal, from the start of one run to the end of another. Returns
// the words that would be matched, unless more than a gap would be skipped.
fn words_in_line(texts: Texts, first: Run, last: Run, gap: Int) -> Int? {
  agrees = words(first.a, last.a + last.length).map(a => texts.agree(a, a - first.diagonal()))
  matched = words(0, agrees.size)
    .filter(at => agrees[at] and (agrees.get(at - 1) == true or agrees.get(at + 1) == true))
  if words(1, matched.size).any(at => matched[at] - matched[at - 1] - 1 > gap) {
    none
  } else {
    matched.size
  }
}

test "a stroke leaves its diagonal and comes back only if that matches more words" (seed: u32) {
  check_detours(seed)
}

test "words that a stroke passed over in line count toward staying on its diagonal" {
  check_detours(655294564)
}

fn check_detours(seed: u32) {
  var rng = random.new(seed)
  for _ in 0..5 {
    (text, gap) = (formulaic(edit rng), [6, 12, 12, 30][rng.below(4)])
    (a, b) =
      (if rng.chance(0.5) { careless(edit rng, text) } else { text }, careless(edit rng, text))
    var pairs = Set<Pair>()
    for stroke in collate(a, b, Settings { gap }).strokes {
      for pair in stroke.passage.pairs() { expect pairs.add(pair) }
      runs = stroke.passage.runs
      for first in 0..runs.size {
        for last in first + 2..runs.size {
          line = runs[first].diagonal()
          if runs[last].diagonal() != line or runs[first..last].all(run => run.diagonal() == line) {
            continue
          }

          staying = words_in_line(Texts { a, b }, runs[first], runs[last], gap) else continue
          expect runs[first..last + 1].sum(run => run.length) > staying
        }
      }
    }
  }
}

fn litany(petitions: Int) -> List<Int> {
  middle = words(0, petitions).flat_map(name => [0, 1000 + name, 1, 2, 3])
  joined([words(100, 130), middle, words(130, 160)])
}

test "slips don't send a stroke off along the formula, to end there" {
  var other = litany(80)
  for at in [353, 355, 381, 383] { other[at] += 10_000 }
  collation = collated(litany(80), other, short: 4)
  expect outline(collation.findings) == "" and collation.strokes.size == 1
}

test "a litany with a slip in one word in ten omits, moves and repeats nothing" (seed: u32) {
  var rng = random.new(seed)
  for _ in 0..30 {
    text = litany(rng.between(20, 100))
    other = misspelled(edit rng, text)
    findings = collated(text, other, short: 4).findings
    expect outline(findings.filter(finding => finding.kind != :divergence)) == ""
  }
}
