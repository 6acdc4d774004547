// Draws two copies that are both damaged, so that each may have lost a different use of a wording.
import random
import ./evidence { Evidence }
import ./passages { Passage }
import ./runs { Side, Texts }
import ./samples { blot, collated, joined, miscopied, outline, words }
import ./search { gather_evidence }
import ./settings { Settings }
import ./span { Span }
import ./spellings { illegible }
import ./strokes { Role }

// A page with these wordings, in any order, and at least as many words of its own around them.
fn page_with(edit rng: random.Rng, wordings: [List<Int>], first_word: Int) -> List<Int> {
  var parts = copy wordings
  rng.shuffle(edit parts)
  var own = words(first_word, first_word + joined(parts).size + rng.below(40))
  for part in copy parts {
    parts.insert(rng.below(parts.size + 1), own.split_off(rng.below(own.size + 1)))
  }

  joined(parts) + own
}

test "whatever wording two lost pages share, each is just uncertain" (seed: u32) {
  var rng = random.new(seed)
  wordings = List.filled_by(rng.between(1, 3), at => words(at * 50, at * 50 + rng.between(8, 30)))
  (first, second) = (page_with(edit rng, wordings, 1000), page_with(edit rng, wordings, 2000))
  (opening, closing) = (words(3000, 3100), words(4000, 4100))
  between = words(5000, 5000 + [0, rng.between(8, 120)][rng.below(2)])
  a = joined([opening, first, between, blot(second.size), closing])
  b = joined([opening, blot(first.size), between, second, closing])
  collation = collated(a, b)

  later = opening.size + first.size + between.size
  expect collation.findings.sorted_by(each => each.side.name).map(each => (each.kind, each.pieces))
    == [
      (:unreadable, [Span { start: opening.size, end: opening.size + first.size }]),
      (:unreadable, [Span { start: later, end: later + second.size }]),
    ]
  for stroke in collation.strokes {
    is_shared_wording = a[stroke.passage.span(:a).start] < 1000
    expect stroke.role == if is_shared_wording { :parallel } else { :in_order }
  }
}

// The length of the illegible stretch that has this position, or 0.
fn stretch_at(text: [Int], at: Int) -> Int {
  if text.get(at) != illegible { return 0 }
  var start = at, end = at
  while text.get(start - 1) == illegible { start -= 1 }
  while text.get(end) == illegible { end += 1 }
  end - start
}

fn positions(passage: Passage, side: Side) -> List<Int> {
  passage.runs.flat_map(run => words(run.span(side).start, run.span(side).end))
}

// Pairs each of a passage's positions in the text `side` with the other text's.
fn pairs_of(passage: Passage, side: Side) -> List<(Int, Int)> {
  (ours, theirs) = (positions(passage, side), positions(passage, side.other()))
  List.filled_by(ours.size, at => (ours[at], theirs[at]))
}

// Whether counting from a pair of words puts most of the passage on long illegible stretches.
fn falls_on_damage(passage: Passage, side: Side, texts: Texts, from: (Int, Int)) -> Bool {
  (own, theirs) = (positions(passage, side), texts.words(side.other()))
  2 * own.count(at => stretch_at(theirs, at - from.0 + from.1) >= 2 * own.size) > own.size
}

// A slow model of the rule in README.md, which goes word by word.
fn is_hidden_by_model(passage: Passage, texts: Texts, evidence: Evidence) -> Bool {
  longer = evidence.blocks.filter(block => {
    not block.is_moved and evidence.passages[block.source].matched_words() > passage.matched_words()
  })

  Side.all.all(side => {
    (pairs, span) = (longer.flat_map(block => pairs_of(block.part, side)), passage.span(side))
    before = pairs.filter(pair => pair.0 <= span.start).max()
    after = pairs.filter(pair => pair.0 >= span.end - 1).min()
    [before, after]
      .filter_map(pair => pair)
      .any(from => falls_on_damage(passage, side, texts, from))
  })
}

// A copy that blots some pages, with marks of about their length, and loses or moves a few.
fn worn(edit rng: random.Rng, pages: [List<Int>]) -> List<Int> {
  var kept = pages.map(page => {
    if rng.chance(0.25) { blot(page.size + rng.between(-8, 8)) } else { miscopied(edit rng, page) }
  })

  for _ in 0..rng.below(3) {
    page = kept.remove(rng.below(kept.size))
    if rng.chance(0.5) { kept.insert(rng.below(kept.size), page) }
  }

  joined(kept)
}

// Each of a few refrains is on two or three pages.
fn worn_pair(edit rng: random.Rng) -> List<List<Int>> {
  var wordings = List.filled(10, List<List<Int>>())
  for refrain in 0..6 {
    wording = words(refrain * 50, refrain * 50 + rng.between(8, 30))
    for _ in 0..rng.between(2, 3) { wordings[rng.below(10)].push(wording) }
  }

  pages = List.filled_by(
    10,
    at => page_with(edit rng, wordings[at], 1000 * (at + 1)) + words(500 + at * 10, 510 + at * 10),
  )
  [worn(edit rng, pages), worn(edit rng, pages)].sorted()
}

fn overlap(one: Passage, other: Passage) -> Bool {
  Side.all.any(side => one.span(side).distance(other.span(side)) < 0)
}

// Checks each stroke of a drawn pair. Returns how many were set aside though the order that was
// chosen doesn't hide them.
fn check_worn_pair(edit rng: random.Rng) -> Int {
  pair = worn_pair(edit rng)
  texts = Texts { a: pair[0], b: pair[1] }
  (collation, evidence) = (collated(texts.a, texts.b), gather_evidence(texts, Settings {}))
  passages = collation.strokes.map(stroke => stroke.passage)
  var unsettled = 0
  for stroke in collation.strokes {
    passage = stroke.passage
    if is_hidden_by_model(passage, texts, evidence) {
      expect stroke.role == :parallel
      expect not evidence.blocks.any(block => evidence.passages[block.source] == passage)
      for finding in collation.findings.filter(finding => finding.kind is :omission | :repeat) {
        expect finding.pieces.all(piece => piece.distance(passage.span(finding.side)) >= 0)
      }
    } else if stroke.role is :parallel and passages.count(other => overlap(other, passage)) == 1 {
      unsettled += 1
      longer = passages.filter(other => other.matched_words() > passage.matched_words())
      for side in Side.all {
        expect longer
          .flat_map(other => pairs_of(other, side))
          .any(from => falls_on_damage(passage, side, texts, from))
      }
    }
  }

  unsettled
}

test "a passage that both copies hide is only a parallel" (seed: u32) {
  var rng = random.new(seed)
  for _ in 0..10 { _ = check_worn_pair(edit rng) }
}

// In these pairs a short passage tips a longer one into order, and the count from that one hides
// it. Once it's set aside, the order tips back. NOTES.md says that it stays a parallel.
test "no other passage is set aside, unless its verdict never settles" {
  unsettled = words(0, 1200).filter(seed => {
    var rng = random.new(seed)
    check_worn_pair(edit rng) > 0
  })

  expect unsettled == [430, 565]
}

fn wording() -> List<Int> { words(0, 20) }

fn role_of_wording(a: [Int], b: [Int]) -> Role {
  stroke = collated(a, b).strokes.first_where(each => a[each.passage.runs[0].a] == 0)
  stroke?.role else panic("the wording has no stroke")
}

// Pages of 80 words. One has the wording in its middle, and the other is illegible in part.
fn page(first_word: Int) -> List<Int> {
  joined([words(first_word, first_word + 30), wording(), words(first_word + 30, first_word + 60)])
}

fn blotted(first_word: Int, start: Int, end: Int) -> List<Int> {
  words(first_word, first_word + start)
    + blot(end - start)
    + words(first_word + end, first_word + 80)
}

fn book(second: [Int], fourth: [Int]) -> List<Int> {
  joined([words(1000, 1100), second, words(2000, 2100), fourth, words(3000, 3100)])
}

test "most of the words have to fall on stretches of twice their number, in both copies" {
  (start, end, role) = each(
    (20, 60, Role.parallel),
    (20, 59, Role.moved),
    (39, 80, Role.parallel),
    (40, 80, Role.moved),
    (0, 41, Role.parallel),
    (0, 40, Role.moved),
  )
  expect role_of_wording(book(page(100), blot(80)), book(blotted(200, start, end), page(300)))
    == role
  expect role_of_wording(book(page(100), blotted(200, start, end)), book(blot(80), page(300)))
    == role
}

test "the words may fall on two stretches" {
  split = blot(40) + [999] + blot(40)
  expect role_of_wording(book(page(100), split), book(split, page(300))) == :parallel
}

test "either count will do, so a cut on one side doesn't matter" {
  cut = words(4000, 4200)
  second = each(cut + page(100), page(100) + cut)
  expect role_of_wording(book(second, blot(80)), book(blot(80), page(300))) == :parallel
}

test "only a longer passage is counted from" {
  (length, role) = each((20, Role.in_order), (21, Role.parallel))
  opening = words(1000, 1000 + length)
  expect role_of_wording(opening + page(100) + blot(80), opening + blot(80) + page(300)) == role
}

test "a passage that has moved isn't counted from" {
  (leaf, closing) = (words(4000, 4040), words(5000, 5100))
  a = joined([words(1000, 1100), leaf, page(100), blot(80), words(6000, 6300), closing])
  b = joined([words(1000, 1100), words(7000, 7040), blot(80), page(300), closing, leaf])
  expect role_of_wording(a, b) == :parallel
}

test "a passage is judged again from one that a hidden passage had kept out of order" {
  (opening, middle, closing) = (words(1000, 1100), words(2000, 2030), words(3000, 3100))
  (refrain, cut) = (words(500, 540), words(4000, 4060))
  a = joined([opening, cut, refrain, words(100, 150), middle, blot(90), wording(), words(300, 390)])
  b = joined([opening, blot(90), middle, refrain, words(200, 250), wording(), blot(90)])
  expect role_of_wording(a + closing, b + closing) == :in_order
}

test "hidden words are uncertain, though the same ones lie beside the other copy's mark" {
  a = joined([words(1000, 1100), wording(), blot(40), words(3000, 3100)])
  b = joined([words(1000, 1100), blot(40), wording(), words(3000, 3100)])
  expect outline(collated(a, b).findings)
    == "unreadable b 140..160 at 100..160 | unreadable a 100..120 at 100..160"
}

test "hidden words are uncertain, though a short passage keeps them from the mark" {
  (first, second) = (words(500, 515), words(600, 615))
  a = book(joined([words(100, 130), wording(), first]), second + blot(50))
  b = book(first + blot(50), joined([words(300, 330), wording(), second]))
  expect outline(collated(a, b).findings)
    == "unreadable a 100..150 at 115..165 | unreadable b 265..315 at 280..330"
}
