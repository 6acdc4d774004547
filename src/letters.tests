test "a letter with its accents is one letter" {
  expect count("þe") == 2 and count("q\u{304}\u{323}e\u{301}") == 2 and count("\u{304}a") == 2
  expect split("\u{304}þq\u{304}\u{323}é") == ["\u{304}", "þ", "q\u{304}\u{323}", "é"]
}

test "words are alike if at most half of the longer one's letters differ" {
  expect are_alike("in", "on") and are_alike("that", "thet") and are_alike("a", "an")
  expect are_alike("kirk", "kyrke") and not are_alike("kirk", "cyrke")
  expect not are_alike("&", "and") and not are_alike("a", "o") and not are_alike("on", "no")
  expect are_alike("þe", "ðe") and not are_alike("q\u{304}\u{323}", "q\u{304}")
}

test "very long words are compared to the letter" {
  stem = "ab".repeat(500)
  expect are_alike(stem, stem + "c".repeat(1000)) and not are_alike(stem, stem + "c".repeat(1001))
  expect are_alike("x{stem.repeat(100)}", "{stem.repeat(100)}y")
}

// A slow model, which tries every edit.
fn distance(one: [Str], other: [Str]) -> Int {
  if one.is_empty() or other.is_empty() { return one.size + other.size }
  changed = distance(one[1..], other[1..]) + if one[0] == other[0] { 0 } else { 1 }
  min(changed, 1 + min(distance(one[1..], other), distance(one, other[1..])))
}

type Letter = Int where 0 <= it < 3
type Word = List<Letter> where it.size <= 7

test "words are alike just when a slow model says so" (one: Word, other: Word) {
  alphabet: [Str] = ["q", "q\u{304}", "þ"]
  (first, second) = (one.map(at => alphabet[at]), other.map(at => alphabet[at]))
  edits = distance(first, second)
  for limit in 0..=7 { expect are_within(first, second, limit) == (edits <= limit) }
  expect are_alike(first.join(""), second.join("")) == (2 * edits <= max(one.size, other.size))
}
