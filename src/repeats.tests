// doublings.tests and totals.tests try the rest of this module, through whole collations.
import ./holes { find_holes }
import ./samples { joined, outline, words }
import ./search { gather_evidence }

fn repeats_in(a: [Int], b: [Int], side: Side) -> List<Repeat> {
  texts = Texts { a, b }
  evidence = gather_evidence(texts, Settings {})
  repeats = find_repeats(texts, evidence, find_holes(texts, evidence))
  expect repeats.on(side).uncertain.is_empty()
  repeats.on(side).certain
}

fn repeats_of(a: [Int], b: [Int], side: Side) -> Text {
  outline(repeats_in(a, b, side).map(repeat => {
    Finding { kind: :repeat, side, pieces: [repeat.span], opposite: repeat.opposite }
  }))
}

test "a repeat is found in the text that has it twice" {
  twice = joined([words(0, 100), words(20, 50), words(100, 150)])
  expect repeats_of(words(0, 150), twice, :b) == "repeat b 100..130 at 20..50"
  expect repeats_of(twice, words(0, 150), :a) == "repeat a 100..130 at 20..50"
  expect repeats_of(words(0, 150), twice, :a) == ""
  expect repeats_of(twice, twice, each(Side.all)) == ""
}

test "lines that are copied twice in a row are one repeat, wherever the copies have slips" {
  var twice = words(0, 70) + words(30, 100)
  twice[each(60, 67)] = 998
  twice[each(73, 80)] = 999
  [repeat] = repeats_in(words(0, 100), twice, :b) else panic("not one repeat")
  expect 39 <= repeat.span.length() <= 40 and repeat.opposite == Span { start: 30, end: 70 }
}
