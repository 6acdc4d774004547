// Draws copies in which a stretch is written again, right after itself.
import random
import ./comparison { headline }
import ./samples { blot, collated, gap, joined, outline, stock_opening, words }
import ./spellings { illegible }

// Entries of more than a gap, each with a formula and at least one word of its own.
fn drawn_entries(edit rng: random.Rng) -> List<List<Int>> {
  form = List.filled_by(rng.between(2, 4), at => words(at * 30, at * 30 + rng.between(6, 20)))
  own = [1, 1, 20][rng.below(3)]
  List.filled_by(30, entry => {
    form.flat_map(phrase => phrase + words(0, own).map(at => 1000 * (entry + 1) + phrase[0] + at))
  })
}

test "whatever is copied again in a row is one repeat, of the words that the other copy has there" (
  seed: u32,
) {
  var rng = random.new(seed)
  for _ in 0..10 {
    text = joined([words(200, 220), joined(drawn_entries(edit rng)), words(300, 320)])
    (length, extra) = (rng.between(3, 60), [1, 1, 2, 4, 6][rng.below(5)])

    // A few words between the copies and an end of the text are no passage, and count with them.
    last = text.size - length
    start = if rng.chance(0.7) { rng.between(10, last - 10) } else { [0, last][rng.below(2)] }
    again = joined(List.filled(extra, copy text[start..start + length]))
    if again.size <= gap { continue }

    other = text[..start] + again + text[start..]
    findings = collated(text, other).findings
    expect findings.map(finding => (finding.kind, finding.side, finding.word_count()))
      == [(:repeat, :b, again.size)]
    (ours, theirs) = (findings[0].span(:b), findings[0].span(:a))
    expect other[..ours.start] + other[ours.end..] == text
    expect Set.of(text[theirs.start..theirs.end]).has_all(Set.of(other[ours.start..ours.end]))
    expect theirs.length() <= length + gap
  }
}

// The harm on the other side: an entry is like its neighbors, but for its names.
test "a lost entry is never a repeat" (seed: u32) {
  var rng = random.new(seed)
  var entries = drawn_entries(edit rng)
  text = joined(entries)
  _ = entries.remove(rng.below(entries.size))
  expect collated(text, joined(entries)).findings.all(finding => finding.kind is :omission)
}

fn formula() -> List<Int> { words(900, 920) }

// The formula is stock, and `place` begins at word 300.
fn book(place: [List<Int>]) -> List<Int> {
  joined([stock_opening(formula(), words(0, 200)), joined(place), words(200, 300)])
}

fn found(a: [List<Int>], b: [List<Int>]) -> Text { outline(collated(book(a), book(b)).findings) }

test "a doubled formula that the other copy lacks altogether is omitted" {
  expect found([], [formula(), formula()]) == "omission b 300..340 at 300..300"
}

test "a doubled formula is uncertain if the other copy is damaged at its place" {
  var once = formula()
  once[each(0..20)] = illegible
  findings = collated(book([once]), book([formula(), formula()])).findings
  expect findings.map(finding => finding.kind) == [:unreadable]
}

test "a copy's own small mark doesn't excuse its doubled formula" {
  var marked = formula()
  marked[8] = illegible
  expect found([formula()], [formula(), marked, formula(), formula()])
    == "repeat b 300..360 at 300..320"
}

test "a long mark is never counted as a copy" {
  expect found([formula()], [formula(), formula(), blot(20), formula(), formula()])
    == "omission b 300..340,360..380 at 300..300"
}

test "a formula that's doubled at the end of a moved leaf is a repeat of its use there" {
  (leaf, rest) = (words(400, 440), words(500, 600))
  expect found([leaf, formula(), rest], [rest, leaf, formula(), formula()])
    == "move a 300..360 at 400..460 | repeat b 460..480 at 340..360"
}

test "a doubled formula beside another repeat gives their stretch's total" {
  findings = collated(book([formula()]), book([words(5, 25), formula(), formula()])).findings
  expect findings.map(finding => headline(finding, "b", "a"))
    == List.filled<Text>(2, "b repeats 20 words, of 40 that a lacks")
}
