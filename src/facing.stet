// Finds the words that face each other inside a passage, one in each copy.
import ./collation { Stroke }
import ./runs { Run }

// A position in each text.
pub data Place { a: Int, b: Int }

fn are_legible(words: [Text?]) -> Bool { words.all(word => word is not none) }

// The words between two pieces face each other if both copies skip equally many, none illegible.
fn places_between(last: Run, next: Run, a: [Text?], b: [Text?]) -> List<Place> {
  (start_a, start_b) = (last.span(:a).end, last.span(:b).end)
  (skipped_a, skipped_b) = (a[start_a..next.a], b[start_b..next.b])
  if skipped_a.size != skipped_b.size { return [] }
  if not (are_legible(skipped_a) and are_legible(skipped_b)) { return [] }
  List.filled_by(skipped_a.size, step => Place { a: start_a + step, b: start_b + step })
}

// A place counts once, even if two strokes skip it.
pub fn places(strokes: [Stroke], a: [Text?], b: [Text?]) -> Set<Place> {
  var found = Set<Place>()
  for stroke in strokes {
    if stroke.role is :parallel { continue }
    pieces = stroke.passage.runs
    for at in 1..pieces.size {
      found.extend(places_between(pieces[at - 1], pieces[at], a, b))
    }
  }

  found
}
