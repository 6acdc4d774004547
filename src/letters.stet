// The letters of a word. A letter with its accents is one letter, however it's encoded.
import unicode
import ./transcription { is_accent }

// Folds the case, and composes the accents that can be composed.
pub fn fold(word: Str) -> Text { unicode.nfc(unicode.fold_full(unicode.nfd(word))) }

// Whether the byte `at` is where a letter begins or the word ends. An accent that opens a word has
// no letter to belong to, so it counts as one.
pub fn is_boundary(word: Str, at: Int) -> Bool {
  at == 0 or at == word.size or (word.bytes.decode_char(at) is some((c, _)) and not is_accent(c))
}

pub fn count(word: Str) -> Int {
  var total = 0
  for at in 0..word.size {
    if is_boundary(word, at) { total += 1 }
  }

  total
}

fn split(word: Str) -> List<Str> {
  var found = List<Str>(), start = 0
  for end in 1..=word.size {
    if is_boundary(word, end) {
      found.push(word[start..end])
      start = end
    }
  }

  found
}

// Whether at most `limit` letters have to be changed, added or removed. This is Ukkonen's method,
// which is quick for long words that differ little.
fn are_within(one: [Str], other: [Str], limit: Int) -> Bool {
  // For each shift, the most letters of `one` that the edits so far can turn into that many of
  // `other`, plus the shift.
  middle = limit + 1
  var reach = List.filled(2 * middle + 1, -1)
  for edits in 0..=limit {
    var further = List.filled(reach.size, -1)
    for shift in -min(edits, one.size)..=min(edits, other.size) {
      slot = middle + shift
      (added, changed, removed) = (reach[slot - 1], reach[slot] + 1, reach[slot + 1] + 1)
      end = min(one.size, other.size - shift)
      var at = min(max(added, max(changed, removed)), end)
      while at < end and one[at] == other[at + shift] { at += 1 }
      if at == one.size and at + shift == other.size { return true }
      further[slot] = at
    }

    reach = further
  }

  false
}

// One word becomes the other by changing, adding or removing at most half as many letters as the
// longer has.
pub fn are_alike(one: Str, other: Str) -> Bool {
  (first, second) = (split(one), split(other))
  are_within(first, second, max(first.size, second.size) / 2)
}
