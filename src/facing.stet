// Finds the words that face each other inside a passage, one in each copy.
import ./runs { Run }
import ./strokes { Stroke }

// A position in each text.
pub data Place { a: Int, b: Int }

// The place is in the skip between two pieces, which is as long in both texts and wholly legible.
spec fn is_skipped(place: Place, last: Run, next: Run, a: [Text?], b: [Text?]) -> Bool {
  last.a + last.length <= place.a < next.a
    and place.a - place.b == last.a - last.b
    and next.a - next.b == last.a - last.b
    and (every at in last.a + last.length..next.a { a.get(at) is some(some(_)) })
    and (every at in last.b + last.length..next.b { b.get(at) is some(some(_)) })
}

pub spec fn is_facing(place: Place, strokes: [Stroke], a: [Text?], b: [Text?]) -> Bool {
  any stroke in strokes {
    pieces = stroke.passage.runs
    stroke.role != :parallel
      and any at in 1..pieces.size { is_skipped(place, pieces[at - 1], pieces[at], a, b) }
  }
}

fn are_legible(words: [Text?]) -> Bool { words.all(word => word is not none) }

// The words between two pieces face each other if both copies skip equally many, none illegible.
fn places_between(last: Run, next: Run, a: [Text?], b: [Text?]) -> List<Place> {
  claim every place: Place { result.has(place) == is_skipped(place, last, next, a, b) }

  (start_a, start_b) = (last.span(:a).end, last.span(:b).end)
  (skipped_a, skipped_b) = (a[start_a..next.a], b[start_b..next.b])
  if skipped_a.size != skipped_b.size { return [] }
  if not (are_legible(skipped_a) and are_legible(skipped_b)) { return [] }
  List.filled_by(skipped_a.size, step => Place { a: start_a + step, b: start_b + step })
}

// A place counts once, even if two strokes skip it.
pub fn places(strokes: [Stroke], a: [Text?], b: [Text?]) -> Set<Place> {
  claim every place: Place { result.has(place) == is_facing(place, strokes, a, b) }

  var found = Set<Place>()
  for stroke in strokes {
    if stroke.role is :parallel { continue }
    pieces = stroke.passage.runs
    for at in 1..pieces.size {
      found.extend(places_between(pieces[at - 1], pieces[at], a, b))
    }
  }

  found
}
