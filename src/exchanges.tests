// Draws copies in which passages that share phrases have changed places, and copies in which
// wording only recurs.
import random
import ./collation { Collation, collate }
import ./samples { blot, collated, gap, joined, misspelled, outline, words }

// A passage of more than a gap, with the phrases inside it, in any order.
fn passage_with(edit rng: random.Rng, phrases: [List<Int>], first: Int, own: Int) -> List<Int> {
  count =
    max(own, gap + 1 - joined(phrases).size) + [0, rng.below(10), rng.below(100)][rng.below(3)]
  var parts = words(first, first + count).map(word => List.filled(1, word))
  for phrase in phrases { parts.insert(rng.between(1, parts.size - 1), phrase) }
  joined(parts)
}

fn drawn_phrases(edit rng: random.Rng, count: Int, longest: Int) -> List<List<Int>> {
  List.filled_by(count, at => words(at * 30, at * 30 + rng.between(2, longest)))
}

// The same passage with other words for the phrases.
fn reworded(passage: [Int]) -> List<Int> {
  passage.map(word => if word < 100 { word + 100 } else { word })
}

fn without_parallels(collation: Collation) -> Collation {
  Collation { ..collation, strokes: collation.strokes.filter(stroke => stroke.role != :parallel) }
}

test "exchanged passages are reported and drawn as if they shared nothing" (seed: u32) {
  var rng = random.new(seed)
  for _ in 0..20 {
    count = rng.between(1, 3)
    phrases = drawn_phrases(edit rng, count, [3, 10, 30][rng.below(3)])
    first = passage_with(edit rng, phrases, 1000, 3)
    second = passage_with(edit rng, phrases, 2000, 3)
    between = words(4000, 4000 + [0, rng.between(8, 40), 300][rng.below(3)])

    // The whole exchange may be on a leaf that has moved too.
    (opening, closing) = (words(3000, 3100), words(5000, 5100))
    rest = words(6000, 6000 + [0, 1000][rng.below(2)])
    collations = [second, reworded(second)].map(other => {
      a = joined([opening, first, between, other, closing, rest])
      b = joined([rest, opening, other, between, first, closing])
      without_parallels(collated(a, b))
    })

    expect outline(collations[0].findings) == outline(collations[1].findings)
    expect collations[0] == collations[1]
  }
}

test "a stroke doesn't keep an echo inside a move, though no block has those words at first" {
  phrases = [words(30, 35), words(60, 65), words(0, 5)]
  first = [1000, 1001] + joined(phrases) + [1002]
  second = joined([
    words(2000, 2019),
    phrases[0],
    words(2019, 2027),
    phrases[2],
    words(2027, 2054),
    phrases[1],
    words(2054, 2060),
  ])
  (opening, between, closing) = (words(3000, 3100), words(4000, 4300), words(5000, 5100))
  a = joined([opening, first, between, second, closing])
  collation = collated(a, joined([opening, second, between, first, closing]))
  expect without_parallels(collation).strokes.all(stroke => stroke.passage.runs.size == 1)
}

test "a passage has moved whole, though the new one in its place shares a phrase" (seed: u32) {
  var rng = random.new(seed)
  for _ in 0..20 {
    phrases = drawn_phrases(edit rng, 1, gap)
    (moved, new) =
      (passage_with(edit rng, phrases, 1000, 9), passage_with(edit rng, phrases, 2000, 9))
    (opening, between, closing) = (words(3000, 3100), words(4000, 4300), words(5000, 5100))
    a = joined([opening, moved, between, closing])
    findings = collated(a, joined([opening, new, between, moved, closing])).findings
    place = 400 + new.size
    expect outline(findings.filter(finding => finding.kind is :move))
      == "move a 100..{100 + moved.size} at {place}..{place + moved.size}"
  }
}

// The cut that such a passage leaves could be made at several places, and only one leaves it whole.
test "a moved passage is whole, though it begins or ends like the words beside its place" (
  seed: u32,
) {
  var rng = random.new(seed)
  for _ in 0..20 {
    (before, after) =
      (words(1000, 1000 + rng.between(60, 200)), words(2000, 2000 + rng.between(60, 200)))
    echo = [1, rng.between(1, gap), rng.between(1, 20)][rng.below(3)]
    own = words(0, max(gap + 1 - echo, 1) + [0, rng.below(20)][rng.below(2)])
    moved = if rng.chance(0.5) { own + before.last_items(echo) } else { after[..echo] + own }

    // The words on either side may have moved too, on one leaf.
    (rest, closing) = (words(3000, 4000), words(4000, 4100))
    a = joined([before, moved, after, rest, closing])
    b = if rng.chance(0.5) {
      joined([before, after, rest, moved, closing])
    } else {
      joined([rest[..500], before, after, rest[500..], moved, closing])
    }

    findings = if rng.chance(0.5) {
      collated(a, b).findings
    } else {
      collated(a.reversed(), b.reversed()).findings
    }

    expect findings.all(finding => finding.kind is :move)
    expect findings.any(finding => finding.word_count() == moved.size)
  }
}

// The harm to rule out on the other side. By chance, a use of a refrain may be spelled more like
// the other copy's next use than like its own. In about one pair in 5,000 that's enough for a move.
// README.md gives that limit, and this keeps it from growing.
test "a refrain hardly ever moves, however its uses are spelled, and if one is a repeat" {
  misread = words(0, 2000).filter(seed => {
    var rng = random.new(seed)
    refrain = words(0, rng.between(20, 80))
    var pages =
      List.filled_by(rng.between(2, 4), at => words(at * 100 + 100, at * 100 + 180) + refrain)
    pages.push(words(1000, 1100))
    a = misspelled(edit rng, joined(pages))
    if rng.chance(0.5) { pages[0].truncate(80) }
    findings = collated(a, misspelled(edit rng, joined(pages))).findings
    findings.any(finding => finding.kind is :move)
  })

  expect misread == [1118]
}

test "a repeat isn't a move, though its first use has small marks that the second fills in" {
  (refrain, length) = (words(0, 30), each(1..=7))
  marked =
    refrain[..2] + blot(length) + refrain[2 + length..28 - length] + blot(length) + refrain[28..]
  a = joined([words(100, 200), refrain, words(200, 400)])
  b = joined([words(100, 200), marked, words(200, 300), refrain, words(300, 400)])
  expect outline(collated(a, b).findings) == "repeat b 230..260 at 100..130"
}
