import random
import ./findings { Kind }
import ./runs { Side }
import ./samples { blot, collated, joined, miscopied, outline, prose, stock_opening, words }
import ./span { Span }
import ./spellings { illegible }

test "each stroke has its role, and the largest finding comes first" {
  twice = words(500, 520)
  a = joined([words(0, 100), twice, words(100, 300), twice])
  b = joined([words(30, 100), twice, words(100, 150), words(200, 300), twice, words(0, 30)])
  collation = collated(a, b + words(240, 260))
  expect outline(collation.findings)
    == "omission a 170..220 at 140..140 | move a 0..30 at 260..290 | repeat b 290..310 at 260..280"
  expect collation.strokes.map(stroke => stroke.role)
    == [:moved, :in_order, :parallel, :in_order, :repeated, :parallel]
}

// Texts that are put together from a few pieces have many ties, repeats and stock phrases.
type Piece = leaf(Leaf) | half_leaf(Leaf) | word(Leaf) | damage(Leaf)
type Leaf = Int where 0 <= it <= 3

fn assembled(pieces: [Piece]) -> List<Int> {
  pieces.flat_map(piece => {
    match piece {
      :leaf(n) => words(n * 16, n * 16 + 16)
      :half_leaf(n) => words(n * 16, n * 16 + 8)
      :word(n) => [n]
      :damage(n) => blot(1 + n * 7)
    }
  })
}

test "swapping the texts mirrors the collation" (first: List<Piece>, second: List<Piece>) {
  (a, b) = (assembled(first), assembled(second))
  if a != b { expect collated(b, a) == collated(a, b).mirrored() }
  itself = collated(a, a)
  expect itself.findings.is_empty()
  expect itself.mirrored().strokes.all(stroke => itself.strokes.has(stroke))
}

test "swapping two leaves of equal length is reported in the same way from either side" {
  (a, b) = (words(0, 40), words(20, 40) + words(0, 20))
  expect outline(collated(a, b).findings) == "move a 20..40 at 0..20"
  expect outline(collated(b, a).findings) == "move b 20..40 at 0..20"
}

test "formulas alone make no stroke, even when both texts have them in the same order" (seed: u32) {
  var rng = random.new(seed)
  var formulas = List.filled_by(20, at => words(at % 4 * 100, at % 4 * 100 + 3 + at % 4 * 9))
  rng.shuffle(edit formulas)
  a = joined(formulas)
  formulas.swap(0, rng.below(20))
  expect collated(a, joined(formulas)) == Collation { strokes: [], findings: [] }
}

// The tests below do one thing to a careless copy of some prose, and expect just that to be found.
const size = 1500

fn stretch(edit rng: random.Rng) -> Span {
  start = 100 + rng.below(500)
  Span { start, end: start + 100 + rng.below(200) }
}

// Slips and formulas at a seam, or at an end of the text, blur it by a few words, which may rightly
// be said to differ. That's rare, so it may happen once. findings.tests keeps the seams clean, and
// allows no blur.
//
// About one seed in 100,000 fails under `--for`, with a small extra finding at a formula. README.md
// gives that limit.
fn expect_only(collation: Collation, kind: Kind, in_a: Span) {
  [planted, ..] = collation.findings else panic("nothing was found")
  found = planted.span(:a)
  expect planted.kind == kind
  expect (found.start - in_a.start).abs() <= 20 and (found.end - in_a.end).abs() <= 20
  expect collation.findings.size <= 2
  for blur in collation.findings[1..] {
    expect blur.kind == :divergence and blur.word_count() <= 20
    is_at_end = blur.span(:a).start == 0 or blur.span(:a).end == size
    expect is_at_end or Side.all.any(side => blur.span(side).distance(planted.span(side)) <= 0)
  }
}

test "slips alone aren't findings" (seed: u32) {
  var rng = random.new(seed)
  text = prose(edit rng, size)
  expect outline(collated(text, miscopied(edit rng, text)).findings) == ""
}

test "an omission is found" (seed: u32) {
  var rng = random.new(seed)
  (text, lost) = (prose(edit rng, size), stretch(edit rng))
  other = miscopied(edit rng, text[..lost.start] + text[lost.end..])
  expect_only(collated(text, other), :omission, lost)
}

test "a move is found" (seed: u32) { _ = check_move(seed) }

test "a formula near the seam of a move makes no other finding" {
  expect check_move(each(163146599, 52, 251, 346, 647, 843)).findings.size == 1
}

test "a seam that cuts a formula and is thick with slips differs, and isn't an omission" {
  expect check_move(3934184959).findings.map(finding => finding.kind) == [:move, :divergence]
}

test "a formula that slips cut off from the start of the text differs" {
  expect outline(check_move(928058986).findings[1..]) == "divergence a 0..13 at 0..13"
}

fn check_move(seed: u32) -> Collation {
  var rng = random.new(seed)
  (text, leaf) = (prose(edit rng, size), stretch(edit rng))
  rebound = text[..leaf.start] + text[leaf.end..1400] + text[leaf.start..leaf.end] + text[1400..]
  collation = collated(text, miscopied(edit rng, rebound))
  expect_only(collation, :move, leaf)
  collation
}

test "a repeat is found" (seed: u32, is_adjacent: Bool) { _ = check_repeat(seed, is_adjacent) }

test "a formula near the seam of a repeat makes no other finding" {
  expect check_repeat(each(4294967295, 1641369082, 2738676907), false).findings.size == 1
}

test "a formula that slips cut off from a repeat isn't an omission" {
  expect check_repeat(each(2039392955, 21340, 78576, 97713, 109840), false).findings.size == 1
}

test "a doubled stretch that's left over in three parts is one repeat" {
  expect check_repeat(each(1919, 5357, 14792, 15485), true).findings.size == 1
}

fn check_repeat(seed: u32, is_adjacent: Bool) -> Collation {
  var rng = random.new(seed)
  (text, again) = (prose(edit rng, size), stretch(edit rng))
  at = if is_adjacent { again.end } else { 1200 }
  other = miscopied(edit rng, text[..at] + text[again.start..again.end] + text[at..])
  collation = collated(text, other)
  expect_only(collation, :repeat, again)
  collation
}

// Makes some stretches illegible. A mark may or may not give the true length.
fn damaged(edit rng: random.Rng, text: [Int]) -> List<Int> {
  var remains = copy text
  for _ in 0..=rng.below(12) {
    start = rng.below(remains.size)
    end = min(start + 1 + rng.below(80), remains.size)
    marked = if rng.chance(0.5) { end - start } else { 1 }
    remains = remains[..start] + blot(marked) + remains[end..]
  }

  remains
}

test "however a copy is damaged, it omits nothing" (seed: u32) {
  var rng = random.new(seed)
  text = prose(edit rng, size)
  other = miscopied(edit rng, text)
  expect not outline(collated(text, damaged(edit rng, other)).findings).contains("omission")
}

fn losses(collation: Collation) -> Text {
  outline(collation.findings.filter(finding => finding.kind is :omission | :repeat))
}

test "however both copies are damaged, neither omits or repeats anything" (seed: u32) {
  var rng = random.new(seed)
  text = prose(edit rng, size)
  expect losses(both_damaged(edit rng, text)) == ""
}

fn both_damaged(edit rng: random.Rng, text: [Int]) -> Collation {
  other = damaged(edit rng, text)
  collated(damaged(edit rng, text), other)
}

test "a formula between a mark and a loss makes no omission when both copies are damaged" {
  var rng = random.new(each(2360, 21112, 37862, 41318, 46872, 57383))
  text = prose(edit rng, size)
  expect losses(both_damaged(edit rng, text)) == ""
}

// Prose with a few refrains, each of which comes two to four times, and maybe twice in a row.
fn with_refrains(edit rng: random.Rng) -> List<Int> {
  var parts = List.filled_by(15, _ => prose(edit rng, 5 + rng.below(120)))
  for _ in 0..4 {
    refrain = prose(edit rng, 13 + rng.below(60))
    for _ in 0..2 + rng.below(3) { parts.push(refrain) }
  }

  rng.shuffle(edit parts)
  joined(parts)
}

test "however a copy is damaged, the other repeats nothing" (seed: u32) { _ = check_damage(seed) }

test "a refrain at the start or the end, beside damage, is neither repeated nor omitted" {
  collation = check_damage(each(3398545121, 1465, 2175, 2558, 5303))
  expect collation.findings.all(finding => finding.kind is :unreadable)
}

test "a passage that runs more than a gap past a mark on a refrain doesn't hide it" {
  collation = check_damage(each(859, 29420, 60163, 62514, 66883, 88247, 91911, 96853, 116051))
  expect collation.findings.all(finding => finding.kind is :unreadable)
}

test "a loss that a refrain splits in two reaches as far as both its parts" {
  collation = check_damage(each(223845, 461580, 887369))
  expect collation.findings.all(finding => finding.kind is :unreadable)
}

test "scraps between marks aren't a repeat of their wording's other use" {
  collation = check_damage(each(51730, 52727, 277172))
  expect collation.findings.all(finding => finding.kind is :unreadable)
}

// A parallel that ran past a slip more smoothly took the words that led a passage up to the mark.
test "a refrain with slips, beside damage, is neither repeated nor omitted" {
  var rng = random.new(each(1020, 5421, 10906, 17677, 18529, 22657, 26638, 58315, 67765, 115890))
  text = with_refrains(edit rng)
  other = miscopied(edit rng, text)
  expect collated(text, damaged(edit rng, other)).findings
    .all(finding => finding.kind is :unreadable)
}

fn check_damage(seed: u32) -> Collation {
  var rng = random.new(seed)
  text = with_refrains(edit rng)
  collation = collated(text, damaged(edit rng, text))
  expect outline(collation.findings.filter(finding => finding.kind is :repeat)) == ""
  expect collation.strokes.all(stroke => stroke.role != :repeated)
  collation
}

// If each copy has lost a different use of a refrain, the uses that are left look like one, and the
// words beside them like a real loss. README.md gives that limit. This keeps it from growing.
test "when both copies of a text with refrains are damaged, a loss is seldom reported" {
  misread = List.filled_by(300, seed => seed).filter(seed => {
    var rng = random.new(seed)
    text = with_refrains(edit rng)
    losses(both_damaged(edit rng, text)) != ""
  })

  expect misread.size <= 2
}

test "an illegible page is one uncertain finding, whatever it said" (seed: u32) {
  var rng = random.new(seed)
  (before, after) = (words(30_000, 30_300), words(40_000, 40_300))
  var page = List<Int>()
  for _ in 0..=rng.below(5) {
    source = [before, after, words(50_000, 50_300)][rng.below(3)]
    page.extend(source[20 + rng.below(200)..].first_items(13 + rng.below(50)))
  }

  marked = if rng.chance(0.5) { page.size } else { 1 }
  collation = collated(before + page + after, before + blot(marked) + after)
  expect outline(collation.findings) == "unreadable a 300..{300 + page.size} at 300..{300 + marked}"
  expect collation.strokes.all(stroke => stroke.role is :in_order | :parallel)
}

test "words that face damage are uncertain beside a move too, at either place" {
  text = joined([words(0, 60), words(120, 140), words(60, 200)])
  (opening, rest, leaf) = (words(0, 30), words(60, 200), words(30, 60))
  expect outline(collated(text, joined([opening, blot(1), rest, leaf])).findings)
    == "move b 171..201 at 30..60 | unreadable a 60..80 at 30..31"
  expect outline(collated(text, joined([opening, rest, leaf, blot(1)])).findings)
    == "move a 30..60 at 170..200 | unreadable a 60..80 at 200..201"
}

// The book has each of two formulas twice. Either copy has lost one use of each, so they seem
// moved.
test "words between two seeming moves are uncertain, if they face damage where they stand" {
  (first, second, between) =
    (words(500, 520), words(600, 620), each(words(700, 730), words(10, 40)))
  text = joined([words(0, 100), first, between, second, words(100, 200), blot(1), words(200, 300)])
  other = joined([words(0, 100), blot(1), words(100, 200), second, words(200, 300), first])
  findings = collated(text + blot(1), other).findings
  expect findings.map(finding => finding.kind) == [:unreadable, :move, :move]
  expect findings[0].span(:a) == Span { start: 120, end: 150 }
  expect findings[0].span(:b) == Span { start: 100, end: 101 }
}

test "an omission inside a moved leaf stays one, though the leaf's old place is damaged" {
  other = joined([words(0, 100), blot(1), words(200, 400), words(100, 130), words(160, 200)])
  expect outline(collated(words(0, 400), other).findings)
    == "move b 301..371 at 100..200 | omission a 130..160 at 331..331"
}

test "a copy's own damage doesn't excuse its repeat, and isn't counted as uncertain" {
  text = joined([words(0, 100), words(20, 26), blot(2), words(28, 34), words(100, 160)])
  expect outline(collated(text, words(0, 160)).findings) == "repeat a 100..114 at 20..34"
  expect outline(collated(text, joined([words(0, 100), blot(14), words(100, 160)])).findings)
    == "unreadable a 100..106,108..114 at 100..114"
}

test "a stroke is still a repeat's if only a part of it faces damage" {
  text = joined([words(0, 100), words(20, 70), words(100, 160)])
  other = joined([words(0, 100), words(40, 50), words(100, 105), blot(1), words(106, 160)])
  collation = collated(text, other)
  expect outline(collation.findings)
    == "repeat a 100..120 at 20..40 | unreadable a 130..150 at 110..110"
  expect collation.strokes.count(stroke => stroke.role == :repeated) == 1
}

test "a passage that runs past an illegible mark doesn't make a repeat of what it hides" {
  text = words(0, 100) + words(60, 160)
  other = joined([words(0, 60), words(60, 100)[..each(0, 20, 40)], blot(1), words(60, 160)])
  expect collated(text, other).findings.all(finding => finding.kind is :unreadable)
}

test "what faces uncertain words is judged as if their wording were nowhere else" {
  other = joined([words(0, 100), blot(5), words(500, 530), words(100, 160)])
  text = joined([words(0, 100), each(words(20, 40), words(600, 620)), words(100, 160)])
  expect outline(collated(text, other).findings)
    == "divergence b 105..135 at 100..120 | unreadable a 100..120 at 100..135"
}

test "words are a repeat unless there's damage within a gap of their place" {
  (gap, flaw) = (each(3, 12, 25), each(0..160))
  var other = words(0, 160)
  other[flaw] = illegible
  text = joined([words(0, 100), words(20, 50), words(100, 160)])
  collation = collate(text, other, Settings { gap })
  is_near = 100 - gap <= flaw < 100 + gap
  expect collation.findings.map(finding => finding.kind)
    == [if is_near { Kind.unreadable } else { Kind.repeat }]
  expect collation.strokes.count(stroke => stroke.role == :repeated) == if is_near { 0 } else { 1 }
}

test "wherever damage falls among the refrains that open or close a text, it's only uncertain" {
  refrain = words(500, 530)
  text = joined([refrain, words(600, each(600, 605, 620)), refrain, words(0, 100)])
  start = each(0..8) * 10
  end = start + each(1..9) * 10
  other = text[..start] + blot(each(1, end - start)) + text[end..]
  collation = if each(false, true) {
    collated(text.reversed(), other.reversed())
  } else {
    collated(text, other)
  }

  expect outline(collation.findings.filter(finding => finding.kind is :omission | :repeat)) == ""
}

test "words beside a move are reported, though what faces them is another finding's" {
  a = joined([
    words(0, 200),
    words(5000, 5040),
    words(200, 250),
    words(6000, 6200),
    words(250, 600),
  ])
  b = joined([words(0, 200), words(7000, 7100), words(250, 600), words(200, 250)])
  expect outline(collated(a, b).findings)
    == "divergence a 290..490 at 200..300 | move a 240..290 at 650..700 | omission a 200..240 at 650..650"
}

test "two lines that a copy has gathered from elsewhere aren't an omission" {
  (first, second) = (words(100, 110), words(200, 210))
  gathered =
    joined([words(0, 100), words(110, 200), words(210, 400), first, second, words(400, 600)])
  expect outline(collated(words(0, 600), gathered).findings) == ""
}

test "a stock formula that both copies have in the same place doesn't differ" {
  formula = words(900, 930)
  opening = stock_opening(formula, words(0, 200))
  (first, second) = (words(400, 500), words(500, 540))
  collation =
    collated(joined([opening, first, second, formula]), joined([opening, second, first, formula]))
  expect outline(collation.findings) == "move a 450..490 at 350..390"
}
