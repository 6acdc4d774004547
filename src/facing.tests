import ./passages { Passage }
import ./strokes { Role }

// A stroke whose pieces have two words each, and start at these positions.
fn stroke_through(starts: [(Size, Size)], role: Role = :in_order) -> Stroke {
  Stroke { passage: Passage { runs: starts.map(((a, b)) => Run { a, b, length: 2 }) }, role }
}

fn legible() -> List<Text?> { List.filled(20, "word") }

fn outline(strokes: [Stroke], a: [Text?] = legible(), b: [Text?] = legible()) -> Text {
  places(strokes, a, b).map(place => "{place.a}:{place.b}").join(" ")
}

test "words face each other, in order, where both copies skip equally many" {
  expect outline([stroke_through([(0, 1), (4, 5), (7, 9), (10, 12)])]) == "2:3 3:4 9:11"
  expect outline([stroke_through([(0, 0), (2, 3)])]) == ""
}

test "the words between two strokes don't face each other" {
  expect outline([stroke_through([(0, 0)]), stroke_through([(3, 3)])]) == ""
}

test "one illegible word rules out its whole skip" {
  strokes = [stroke_through([(0, 0), (4, 4), (7, 7)])]
  var damaged = legible()
  damaged[each(2, 3)] = none
  expect outline(strokes, a: damaged) == "6:6" and outline(strokes, b: damaged) == "6:6"
}

test "every stroke counts but a parallel" {
  expect outline([stroke_through([(0, 9), (3, 12)], each(:in_order, :moved, :repeated))]) == "2:11"
  expect outline([stroke_through([(0, 9), (3, 12)], :parallel)]) == ""
}

test "a place counts once, but a word may be in two places" {
  (first, second) = (stroke_through([(0, 0), (3, 3)]), stroke_through([(0, 9), (3, 12)], :repeated))
  expect outline([first, second, first]) == "2:2 2:11"
}
