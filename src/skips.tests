import ./collation { collate }
import ./findings { Kind }
import ./holes { find_holes }
import ./samples { Book, blot, collated, joined, outline, stock_opening, words }
import ./search { gather_evidence }
import ./settings { Settings }
import ./spellings { illegible }

fn findings_of(a: [Int], b: [Int], short: Short = 4) -> Text {
  outline(collated(a, b, short).findings)
}

// The words 0 to 100, with others put in after the first 50.
fn with_inside(extra: [Int]) -> List<Int> { words(0, 50) + extra + words(50, 100) }

test "a skip is an omission if it faces at most two words, and is enough longer" {
  (ours, theirs, short) = (each(0..=12), each(0..=4), each(3, 4, 10, 12, 13))
  if ours < theirs { return }
  (a, b) = (with_inside(words(500, 500 + ours)), with_inside(words(600, 600 + theirs)))
  places = "50..{50 + ours} at 50..{50 + theirs}"
  is_omission = theirs <= 2 and ours >= theirs + short
  expect findings_of(a, b, short) == if is_omission { "omission a {places}" } else { "" }
  expect findings_of(b, a, short) == if is_omission { "omission b {places}" } else { "" }
  expect collated(a, b).findings.is_empty()
}

test "a move keeps its count and its places, with a short omission by either copy inside it" {
  leaf = joined([words(0, 20), words(25, 40), words(500, 504), words(40, 60)])
  expect findings_of(words(0, 200), words(60, 200) + leaf)
    == "move a 0..60 at 140..199 | omission a 20..25 at 160..160 | omission b 175..179 at 40..40"
}

test "a skip in a repeat is no omission" {
  again = joined([words(20, 35), words(500, 505), words(35, 50)])
  expect findings_of(words(0, 150), joined([words(0, 100), again, words(100, 150)]))
    == "repeat b 100..135 at 20..50"
}

test "words that another stroke matches aren't omitted" {
  lacking = words(0, 35) + words(40, 100)
  expect findings_of(words(0, 150), joined([lacking, words(20, 55), words(100, 150)]))
    == "repeat b 95..130 at 20..55"
}

test "words that both uses of a repeat lack are omitted where they're in order" {
  lacking = joined([words(0, 70), words(75, 150), words(40, 70), words(75, 100), words(150, 200)])
  expect findings_of(words(0, 200), lacking)
    == "repeat b 145..200 at 40..100 | omission a 70..75 at 70..70"
}

// Text a has five words more than text b. The collation is changed before they're looked for.
fn found_after(change: fn(edit Collation)) -> Text {
  (a, b) = (with_inside(words(500, 505)), words(0, 100))
  var collation = collated(a, b)
  change(edit collation)
  texts = Texts { a, b }
  evidence = gather_evidence(texts, Settings {})
  outline(find(collation, texts, evidence, find_holes(texts, evidence), :a, 4))
}

test "words that two strokes skip are omitted once" {
  expect found_after((edit collation) => collation.strokes.push(collation.strokes[0]))
    == "omission a 50..55 at 50..50"
}

test "one word that's in a finding leaves the skip out, unless that's a move" {
  (kind, side, at) = (each(Kind.all), each(Side.all), each(49, 50, 54, 55))
  word = Span { start: at, end: at + 1 }
  finding = Finding { kind, side, pieces: [word], opposite: word }
  is_in_finding = 50 <= at < 55 and kind != :move and (side == :a or kind == :divergence)
  expect found_after((edit collation) => collation.findings.push(finding)).is_empty()
    == is_in_finding
}

test "a copy omits nothing within a gap of its damage" {
  flaw = each(0..100)
  var other = words(0, 100)
  other[flaw] = illegible
  expect findings_of(with_inside(words(500, 505)), other)
    == if 38 <= flaw < 62 { "" } else { "omission a 50..55 at 50..50" }
}

test "words that face a mark aren't omitted" {
  expect findings_of(with_inside(words(500, 508)), with_inside(blot(each(1, 2)))) == ""
}

test "illegible words aren't omitted, and don't make a skip long enough" {
  other = words(0, 100)
  expect findings_of(with_inside(blot(6)), other) == ""
  expect findings_of(with_inside(words(500, 503) + blot(6)), other) == ""
  expect findings_of(with_inside(joined([words(500, 503), blot(2), [503]])), other)
    == "omission a 50..53,55..56 at 50..50"
}

test "damage counts from anywhere that the cut could have been made" {
  flaw = each(0..100)
  var other = words(0, 100)
  other[flaw] = illegible

  // The eye skipped from one use of the words 47 to 50 to the next.
  found = collated(with_inside(words(500, 504) + words(47, 50)), other, short: 4).findings
  expect found.size == if 35 <= flaw < 62 { 0 } else { 1 }
}

test "damage beyond a formula counts as far off as the skip is long, plus a gap" {
  (length, is_marked) = (each(16, 17), each(false, true))
  formula = words(900, 900 + length)
  opening = stock_opening(formula, words(1000, 1100))
  lost = words(500, 505) + blot(if is_marked { 1 } else { 0 })
  found = findings_of(
    opening + with_inside(lost + formula + [700]),
    opening + with_inside(formula + blot(1)),
  )

  // A mark of its own leaves the skip's length unknown.
  expect found == if length < 17 or is_marked { "" } else { "omission a 235..240 at 235..235" }
}

test "words that are written again, once or more, aren't omitted" {
  (length, copies) = (each(1..=12), each(1..=4))
  if length * copies > 12 { return }
  again = joined(List.filled(copies, words(50 - length, 50)))
  (a, b) = (with_inside(again), words(0, 100))
  expect findings_of(a, b, 3) == "" and findings_of(a.reversed(), b.reversed(), 3) == ""
}

test "nor are they if the other copy has a slip there, or they have a mark among them" {
  again = each(words(44, 50), words(50, 56))
  expect findings_of(with_inside(again), with_inside([700])) == ""
  expect findings_of(with_inside(again[..2] + blot(1) + again[3..]), words(0, 100)) == ""
}

test "a doubled phrase isn't omitted when the stroke cuts it in the middle" {
  other = words(0, 47) + [700] + words(47, 100)
  collation = collated(with_inside(words(44, 50)), other, short: 4)
  expect collation.strokes[0].passage.runs[0].length == 47 and collation.findings.is_empty()
}

test "a doubled phrase is omitted if the skip has any other word too" {
  other = words(0, 43) + [700] + words(43, 100)
  expect findings_of(with_inside(words(44, 50)), other) == "omission a 43..50 at 43..45"
}

test "words that differ from their neighbors by one, or repeat others further off, are omitted" {
  extra = each([45, 46, 700, 48, 49], [50, 51, 700, 53, 54], words(44, 49), words(51, 56))
  found = collated(with_inside(extra), words(0, 100), short: 4).findings
  expect found.map(finding => (finding.kind, finding.word_count())) == [(Kind.omission, 5)]
}

test "a skip may be longer than all the text before it or after it" {
  (a, b) = (words(0, 5) + words(500, 506) + words(5, 10), words(0, 10))
  expect findings_of(a, b) == "omission a 5..11 at 5..5"
}

// Five leaves that each open with the same formula, and take extra words in their middles.
const book = Book {
  leaves: List.filled_by(5, at => words(900, 905) + words(at * 60, at * 60 + 60)),
  place: 35,
}

test "two short omissions make a move when longer ones would" {
  (line, formula) = (words(500, 505), words(900, 905))
  expect findings_of(book.text([line]), book.text([[], line])) == "move b 100..105 at 35..40"
  expect book.kinds([line], [[], line.reversed()], short: 4) == "move"
  expect book.kinds([line], [[], words(501, 506)], short: 4) == "omission omission"
  expect book.kinds([line, line], [], short: 4) == "omission omission"
  expect book.kinds([line, [], line], [[], line], short: 4) == "omission omission omission"
  expect book.kinds([formula], [[], formula], short: 4) == "omission omission"
  expect book.kinds([line], [blot(1), line], short: 4) == "omission"
}

test "short findings are numbered by size, after the longer ones" {
  (line, lost) = (words(500, 505), words(600, 620))
  a = book.text([words(700, 705), line, [], words(710, 717)])
  b = book.text([[], [], line, [], lost])
  found = collated(a, b, short: 4).findings
  expect found.map(finding => "{finding.kind.name} {finding.word_count()}").join(", ")
    == "omission 20, omission 7, move 5, omission 5"
}
