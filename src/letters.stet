// The letters of a word. A letter with its accents is one letter, however it's encoded.
import unicode
import ./transcription { is_accent }

// Folds the case, and composes the accents that can be composed.
pub fn fold(word: Str) -> Text { unicode.nfc(unicode.fold_full(unicode.nfd(word))) }

// Whether the byte `at` is where a letter begins or the word ends. An accent that opens a word has
// no letter to belong to, so it counts as one.
pub fn is_boundary(word: Str, at: Int) -> Bool {
  at == 0 or at == word.size or (word.bytes.decode_char(at) is some((c, _)) and not is_accent(c))
}

pub fn count(word: Str) -> Int {
  var total = 0
  for at in 0..word.size {
    if is_boundary(word, at) { total += 1 }
  }

  total
}

expect count("þe") == 2 and count("q\u{304}\u{323}e\u{301}") == 2 and count("\u{304}a") == 2
