// Drafts further lines for the list of spellings, from the words that face each other.
import ./comparison { Comparison }
import ./facing { Place }
import ./letters { are_alike }
import ./spellings { Spellings, as_entry }

// Two spellings, in order of code points.
type Pair = (Text, Text)

// `count` is the number of places where they face each other, whichever copy has which.
data Suggestion { pair: Pair, count: Int }

fn pair_at(place: Place, a: [Text?], b: [Text?]) -> Pair {
  claim a.get(place.a) is some(some(one))
    and b.get(place.b) is some(some(other))
    and (result == (as_entry(one), as_entry(other)) or result == (as_entry(other), as_entry(one)))
  claim result.0 <= result.1

  first = as_entry(a[place.a] else panic("facing words are legible"))
  second = as_entry(b[place.b] else panic("facing words are legible"))
  if first < second { (first, second) } else { (second, first) }
}

fn count_pairs(pairs: [Pair]) -> Map<Pair, Int> {
  claim every pair: Pair { result.has(pair) == pairs.has(pair) }
  claim every pair, count in result { count == pairs.count(each => each == pair) }

  var counts = Map<Pair, Int>()
  for pair in pairs { counts.increment(pair) }
  counts
}

// The spellings at each place where two words face each other.
fn facing_pairs(comparison: Comparison) -> List<Pair> {
  (a, b) = (comparison.a.text.words[..], comparison.b.text.words[..])
  facing.places(comparison.collation.strokes, a, b).keys().map(place => pair_at(place, a, b))
}

fn find(pairs: [Pair], spellings: Spellings) -> List<Suggestion> {
  claim every each in result {
    each.count == pairs.count(pair => pair == each.pair) and each.count >= 1
  }

  // A pair is suggested just if its spellings don't count as the same yet.
  claim every each in result {
    spellings.representative(each.pair.0) != spellings.representative(each.pair.1)
  }

  claim every pair in pairs {
    spellings.representative(pair.0) == spellings.representative(pair.1)
      or any each in result { each.pair == pair }
  }

  var found = count_pairs(pairs).map((pair, count) => Suggestion { pair, count })
  prove every pair in pairs {
    any each in found { each.pair == pair }
  }

  found.retain(
    each => spellings.representative(each.pair.0) != spellings.representative(each.pair.1)
  )
  found.sort_by(each => (-each.count, each.pair.0[..], each.pair.1[..]))
  found
}

// Real variants, such as in and on, face each other too.
fn Suggestion.is_likely(self, spellings: Spellings) -> Bool {
  @count >= 2 and are_alike(spellings.respelled(@pair.0), spellings.respelled(@pair.1))
}

// A line is commented out unless it's likely. `spellings` is the list that the comparison used.
pub fn write(comparison: Comparison, spellings: Spellings) -> Text {
  var text = ""
  for suggestion in find(facing_pairs(comparison), spellings) {
    if not suggestion.is_likely(spellings) { text.add("# ") }
    text.add("{suggestion.pair.0}, {suggestion.pair.1}  # {suggestion.count}\n")
  }

  text
}
