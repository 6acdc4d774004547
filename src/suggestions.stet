// Drafts further lines for the list of spellings, from the words that face each other.
import ./comparison { Comparison }
import ./facing { Place }
import ./letters { are_alike }
import ./spellings { Spellings, as_entry }

// Two spellings, in order of code points.
type Pair = (Text, Text)

// `count` is the number of places where they face each other, whichever copy has which.
data Suggestion { pair: Pair, count: Int }

fn pair_at(place: Place, a: [Text?], b: [Text?]) -> Pair {
  one = as_entry(a[place.a] else panic("facing words are legible"))
  other = as_entry(b[place.b] else panic("facing words are legible"))
  if one < other { (one, other) } else { (other, one) }
}

fn find(comparison: Comparison, spellings: Spellings) -> List<Suggestion> {
  (a, b) = (comparison.a.text.words[..], comparison.b.text.words[..])
  var counts = Map<Pair, Int>()
  for place in facing.places(comparison.collation.strokes, a, b) {
    counts.increment(pair_at(place, a, b))
  }

  var found = List<Suggestion>()
  for pair, count in counts {
    if spellings.representative(pair.0) != spellings.representative(pair.1) {
      found.push(Suggestion { pair, count })
    }
  }

  found.sort_by(each => (-each.count, each.pair.0[..], each.pair.1[..]))
  found
}

// Real variants, such as in and on, face each other too.
fn Suggestion.is_likely(self, spellings: Spellings) -> Bool {
  @count >= 2 and are_alike(spellings.respelled(@pair.0), spellings.respelled(@pair.1))
}

// A line is commented out unless it's likely. `spellings` is the list that the comparison used.
pub fn write(comparison: Comparison, spellings: Spellings) -> Text {
  var text = ""
  for suggestion in find(comparison, spellings) {
    if not suggestion.is_likely(spellings) { text.add("# ") }
    text.add("{suggestion.pair.0}, {suggestion.pair.1}  # {suggestion.count}\n")
  }

  text
}
