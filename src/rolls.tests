// Rent rolls, in which every entry has the same formula, and only the names and sums differ.
import random
import ./findings { Kind }
import ./samples { blot, collated, joined, miscopied, outline, words }
import ./span { Span }

// Entries of ten words each, of which the first and the sixth are the entry's own.
fn entries(start: Int, end: Int) -> List<Int> {
  words(start, end).flat_map(entry => [1000 + entry, 0, 1, 2, 3, 2000 + entry, 4, 5, 6, 7])
}

// The last four words of a leaf are the formula's, and so match where they stand.
test "two leaves of a roll that have changed places are two moves" {
  rebound =
    joined([entries(0, 20), entries(70, 90), entries(40, 70), entries(20, 40), entries(90, 120)])
  expect outline(collated(entries(0, 120), rebound).findings)
    == "move a 200..396 at 700..896 | move a 700..896 at 200..396"
}

test "a leaf of other entries differs, though their formula is the same" {
  other = joined([entries(0, 20), entries(500, 520), entries(40, 60)])
  expect outline(collated(entries(0, 60), other).findings) == "divergence a 200..396 at 200..396"
}

// The form of an entry: a few phrases, each of which is followed by a name.
fn drawn_form(edit rng: random.Rng) -> List<List<Int>> {
  List.filled_by(rng.between(2, 4), at => words(at * 10, at * 10 + rng.between(3, 8)))
}

// Some names are common enough to be stock, and many come only once.
fn drawn_name(edit rng: random.Rng) -> Int {
  100 + F64(10_000).pow(rng.float()).to_int_clamped(0, 10_000)
}

fn drawn_leaf(edit rng: random.Rng, form: [List<Int>]) -> List<Int> {
  joined(List.filled_by(25, _ => form.flat_map(phrase => phrase + [drawn_name(edit rng)])))
}

type Fate = kept | swapped | moved | rewritten | lost | doubled | blotted

table findings_for(fate: Fate) -> List<Kind> {
  :kept      => []
  :swapped   => [:move, :move]
  :moved     => [:move]
  :rewritten => [:divergence]
  :lost      => [:omission]
  :doubled   => [:repeat]
  :blotted   => [:unreadable]
}

// A seam may blur by a few entries, and make a small finding of its own, which is left out. Very
// rarely, a knot of slips near a seam cuts off enough entries to make an omission differ. README.md
// gives that limit.
fn large_findings(seed: u32, fate: Fate) -> List<Kind> {
  var rng = random.new(seed)
  form = drawn_form(edit rng)
  leaves = List.filled_by(8, _ => drawn_leaf(edit rng, form))
  var rebound = leaves.map(leaf => miscopied(edit rng, leaf))
  match fate {
    :kept => {}
    :swapped => rebound.swap(1, 5)
    :moved => rebound.insert(5, rebound.remove(1))
    :rewritten => rebound[1] = drawn_leaf(edit rng, form)
    :lost => _ = rebound.remove(1)
    :doubled => rebound.insert(5, leaves[1])
    :blotted => rebound[1] = blot(1)
  }

  collated(joined(leaves), joined(rebound)).findings
    .filter(finding => finding.word_count() > leaves[1].size / 2)
    .map(finding => finding.kind)
}

test "whatever happens to a leaf of a roll is reported, and no other leaf is" (seed: u32) {
  for fate in Fate.all { expect large_findings(seed, fate) == findings_for(fate) }
}

test "rolls that share only their formula are hardly matched" (seed: u32) {
  var rng = random.new(seed)
  form = drawn_form(edit rng)
  rolls = List.filled_by(2, _ => joined(List.filled_by(16, _ => drawn_leaf(edit rng, form))))
  matched = collated(rolls[0], rolls[1]).strokes.sum(stroke => stroke.passage.matched_words())
  expect matched <= rolls[0].size / 20
}

// Each entry is longer than the gap, and has too few names of its own to be a passage.
fn drawn_entries(edit rng: random.Rng, count: Int) -> List<List<Int>> {
  form = List.filled_by(rng.between(3, 5), at => words(at * 10, at * 10 + rng.between(4, 8)))
  List.filled_by(count, entry => form.flat_map(phrase => phrase + [1000 + 100 * entry + phrase[0]]))
}

fn sorted_words(text: [Int], span: Span) -> List<Int> { text[span.start..span.end].sorted() }

test "a single entry that has moved is one move, at its words in both copies" (seed: u32) {
  var rng = random.new(seed)
  roll = drawn_entries(edit rng, 30)
  (from, to) = (rng.between(4, 12), rng.between(18, 25))
  var rebound = copy roll
  rebound.insert(to, rebound.remove(from))
  (a, b) = (joined(roll), joined(rebound))
  collation = collated(a, b)
  expect collation.findings.map(finding => finding.kind) == [:move]
  expect sorted_words(a, collation.findings[0].span(:a)) == roll[from].sorted()
  expect sorted_words(b, collation.findings[0].span(:b)) == roll[from].sorted()
  expect collation.strokes.all(stroke => stroke.role == :in_order)
}

test "however entries are lost and moved, no two omissions are of one entry" (seed: u32) {
  var rng = random.new(seed)
  roll = drawn_entries(edit rng, 60)
  copies = List.filled_by(2, _ => {
    var kept = copy roll
    for _ in 0..rng.below(4) {
      entry = kept.remove(rng.below(kept.size))
      if rng.chance(0.7) { kept.insert(rng.below(kept.size), entry) }
    }

    joined(kept)
  })

  findings = collated(copies[0], copies[1]).findings
  lost = findings.filter(finding => finding.kind is :omission).map(finding => {
    sorted_words(copies[if finding.side is :a { 0 } else { 1 }], finding.span(finding.side))
  })

  expect Set.of(lost).size == lost.size
}
