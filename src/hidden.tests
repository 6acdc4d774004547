// Draws two copies that are both damaged, so that each may have lost a different use of a wording.
import random
import ./collation { collate }
import ./findings { Evidence }
import ./passages { Passage }
import ./runs { Side, Texts }
import ./samples { blot, joined, miscopied, words }
import ./settings { Settings }
import ./span { Span }
import ./spellings { illegible }

// A page with these wordings, in any order, and at least as many words of its own around them.
fn page_with(edit rng: random.Rng, wordings: [List<Int>], first_word: Int) -> List<Int> {
  var parts = copy wordings
  rng.shuffle(edit parts)
  var own = words(first_word, first_word + joined(parts).size + rng.below(40))
  for part in copy parts {
    parts.insert(rng.below(parts.size + 1), own.split_off(rng.below(own.size + 1)))
  }

  joined(parts) + own
}

test "whatever wording two lost pages share, each is just uncertain" (seed: u32) {
  var rng = random.new(seed)
  wordings = List.filled_by(rng.between(1, 3), at => words(at * 50, at * 50 + rng.between(8, 30)))
  (first, second) = (page_with(edit rng, wordings, 1000), page_with(edit rng, wordings, 2000))
  (opening, closing) = (words(3000, 3100), words(4000, 4100))
  between = words(5000, 5000 + [0, rng.between(8, 120)][rng.below(2)])
  a = joined([opening, first, between, blot(second.size), closing])
  b = joined([opening, blot(first.size), between, second, closing])
  collation = collate(a, b, Settings {})

  later = opening.size + first.size + between.size
  expect collation.findings.sorted_by(each => each.side.name).map(each => (each.kind, each.pieces))
    == [
      (:unreadable, [Span { start: opening.size, end: opening.size + first.size }]),
      (:unreadable, [Span { start: later, end: later + second.size }]),
    ]
  for stroke in collation.strokes {
    is_shared_wording = a[stroke.passage.span(:a).start] < 1000
    expect stroke.role == if is_shared_wording { :parallel } else { :in_order }
  }
}

// The length of the illegible stretch that has this position, or 0.
fn stretch_at(text: [Int], at: Int) -> Int {
  if text.get(at) != illegible { return 0 }
  var start = at, end = at
  while text.get(start - 1) == illegible { start -= 1 }
  while text.get(end) == illegible { end += 1 }
  end - start
}

// A slow model of the rule in README.md, which goes word by word.
fn is_hidden_by_model(passage: Passage, side: Side, texts: Texts, evidence: Evidence) -> Bool {
  size = passage.matched_words()
  var pairs = List<(Int, Int)>()
  for block in evidence.blocks {
    if block.is_moved or evidence.passages[block.source].matched_words() <= size { continue }
    for run in block.part.runs {
      (ours, theirs) = (run.span(side).start, run.span(side.other()).start)
      pairs += List.filled_by(run.length, at => (ours + at, theirs + at))
    }
  }

  own = passage.runs.flat_map(run => words(run.span(side).start, run.span(side).end))
  before = pairs.filter(pair => pair.0 <= own[0]).max()
  after = pairs.filter(pair => pair.0 >= own[size - 1]).min()
  [before, after].filter_map(pair => pair).any(((ours, theirs)) => {
    2 * own.count(at => stretch_at(texts.words(side.other()), at - ours + theirs) >= 2 * size)
      > size
  })
}

// A copy that blots some pages, with marks of about their length, and loses or moves a few.
fn worn(edit rng: random.Rng, pages: [List<Int>]) -> List<Int> {
  var kept = pages.map(page => {
    if rng.chance(0.25) { blot(page.size + rng.between(-8, 8)) } else { miscopied(edit rng, page) }
  })

  for _ in 0..rng.below(3) {
    page = kept.remove(rng.below(kept.size))
    if rng.chance(0.5) { kept.insert(rng.below(kept.size), page) }
  }

  joined(kept)
}

// Each of a few refrains is on two or three pages.
fn worn_pair(edit rng: random.Rng) -> List<List<Int>> {
  var wordings = List.filled(10, List<List<Int>>())
  for refrain in 0..6 {
    wording = words(refrain * 50, refrain * 50 + rng.between(8, 30))
    for _ in 0..rng.between(2, 3) { wordings[rng.below(10)].push(wording) }
  }

  pages = List.filled_by(
    10,
    at => page_with(edit rng, wordings[at], 1000 * (at + 1)) + words(500 + at * 10, 510 + at * 10),
  )
  [worn(edit rng, pages), worn(edit rng, pages)].sorted()
}

fn overlap(one: Passage, other: Passage) -> Bool {
  Side.all.any(side => one.span(side).distance(other.span(side)) < 0)
}

test "a passage that both copies hide is only a parallel, and no other is set aside" (seed: u32) {
  var rng = random.new(seed)
  for _ in 0..10 {
    pair = worn_pair(edit rng)
    texts = Texts { a: pair[0], b: pair[1] }
    (collation, evidence) = (collate(texts.a, texts.b, Settings {}), Evidence(texts, Settings {}))
    for stroke in collation.strokes {
      passage = stroke.passage
      if Side.all.all(side => is_hidden_by_model(passage, side, texts, evidence)) {
        expect stroke.role == :parallel
        expect not evidence.blocks.any(block => evidence.passages[block.source] == passage)
        for finding in collation.findings.filter(finding => finding.kind is :omission | :repeat) {
          expect finding.pieces.all(piece => piece.distance(passage.span(finding.side)) >= 0)
        }
      } else if collation.strokes.count(other => overlap(other.passage, passage)) == 1 {
        expect stroke.role is :in_order | :moved
      }
    }
  }
}
