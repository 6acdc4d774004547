import ./samples { Book, blot, collated, joined, outline, words }
import ./search { gather_evidence }
import ./settings { Settings }

fn moves_of(a: [Int], b: [Int]) -> Text {
  outline(find_moves(gather_evidence(Texts { a, b }, Settings {})))
}

test "a moved stretch is one move, even with a flaw in it" {
  expect moves_of(words(0, 200), words(70, 200) + words(0, 70)) == "move a 0..70 at 130..200"
  expect moves_of(words(0, 200), joined([words(70, 200), words(0, 20), words(40, 70)]))
    == "move a 0..20,40..70 at 130..180"
}

test "a move is a finding only if it's longer than the gap" {
  expect moves_of(words(0, 100), words(12, 100) + words(0, 12)) == ""
  expect moves_of(words(0, 100), words(13, 100) + words(0, 13)) == "move a 0..13 at 87..100"
}

test "stretches that also changed their own order are separate moves" {
  expect moves_of(words(0, 200), joined([words(70, 200), words(30, 70), words(0, 30)]))
    == "move a 0..30 at 170..200 | move a 30..70 at 130..170"
}

test "a repeat isn't a move" {
  expect moves_of(words(0, 150), joined([words(0, 100), words(20, 50), words(100, 150)])) == ""
}

test "a move's count leaves out what's omitted inside it, whichever text has that" {
  short = joined([words(0, 100), words(1120, 4000), words(100, 110), words(1110, 1120)])
  expect moves_of(words(0, 4000), short) == "move a 100..110,1110..1120 at 2980..3000"
  expect moves_of(short, words(0, 4000)) == "move a 2980..3000 at 100..1120"
}

// Five leaves that each open with the same formula, and take extra words at their ends.
const book = Book {
  leaves: List.filled_by(5, at => [900 + at] + words(500, 514) + words(at * 40, at * 40 + 40)),
  place: 55,
}

fn entry() -> List<Int> { [700] + words(500, 514) }

test "two omissions are a move if they have the same words, in any order" {
  expect book.kinds([entry()], [[], entry()]) == "move"
  expect book.kinds([entry()], [[], entry().reversed()]) == "move"
  expect book.kinds([entry()], [[], [701] + words(500, 514)]) == "omission omission"
  expect book.kinds([entry() + [700]], [[], entry() + [500]]) == "omission omission"
}

test "omissions stay if they're by one copy, or a third has their words" {
  expect book.kinds([entry(), entry()], []) == "omission omission"
  expect book.kinds([entry(), [], entry()], [[], entry()]) == "omission omission omission"
}

test "each of the two needs a word that's in no stock phrase" {
  formula = words(500, 514)
  expect book.kinds([formula], [[], each(formula, formula.reversed())]) == "omission omission"
  expect book.kinds([formula.reversed()], [[], formula]) == "omission omission"
}

test "words that face damage are no part of a move" {
  expect book.kinds([entry()], [blot(1), entry()]) == "omission unreadable"
}

test "an entry has moved, though one copy has a mark inside it" {
  marked = joined([words(500, 507), blot(2), words(507, 514), [700]])
  expect outline(collated(book.text([marked]), book.text([[], entry()])).findings)
    == "move a 55..62,64..72 at 110..125"
}
