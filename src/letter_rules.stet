// Rules that respell a word by its letters, as in `þ > th`, `ff- > f-` and `-ys > -es`.
import unicode
import ./letters
import ./transcription { is_accent, is_letter }

// Without a limit, a few rules like `a > aa` would make a word of any length.
const max_letters = 100

type Place = anywhere | start | end

// Both sides are folded. If `to` is empty, the letters are dropped.
pub type Rule { place: Place, from: Text, to: Text } where not from.is_empty()

// A line without its comment is meant as a rule if it has a `>` that closes no `<`.
pub fn is_rule(line: Str) -> Bool {
  var open = 0
  for c in line.chars {
    if c == '<' { open += 1 }
    if c == '>' { open -= 1 }
    if open < 0 { return true }
  }

  false
}

fn are_letters(text: Str) -> Bool {
  for (at, c) in unicode.char_indices(text) {
    if not (is_letter(c) or (at > 0 and is_accent(c))) { return false }
  }

  true
}

// Returns where a side applies, and its folded letters, of which there may be none.
fn parse_side(side: Str) -> (Place, Text)? {
  trimmed = unicode.trim(side)
  (place, written) = if trimmed.strip_prefix("-") is some(ending) {
    (Place.end, ending)
  } else if trimmed.strip_suffix("-") is some(beginning) {
    (Place.start, beginning)
  } else {
    (Place.anywhere, trimmed)
  }

  if are_letters(written) { (place, letters.fold(written)) } else { none }
}

// Returns none if the rule is malformed.
pub fn parse(line: Str) -> Rule? {
  (left, some(right)) = line.cut('>') else return none
  (place, from) = try parse_side(left)
  (place_of_right, to) = try parse_side(right)
  if from.is_empty() or (place_of_right != place and not to.is_empty()) { return none }
  Rule { place, from, to }
}

// Where the left side begins in a word, as byte offsets. Its uses are taken from the left, so that
// they don't overlap, and a letter that has further accents isn't one.
fn Rule.uses(self, word: Str) -> List<Int> {
  match @place {
    :start => if word.starts_with(@from) and letters.is_boundary(word, @from.size) {
      [0]
    } else {
      []
    }
    :end => if word.ends_with(@from) { [word.size - @from.size] } else { [] }
    :anywhere => {
      var starts = List<Int>(), at = 0
      while word.bytes[at..].find_bytes(@from) is some(offset) {
        start = at + offset
        is_whole = letters.is_boundary(word, start + @from.size)
        if is_whole { starts.push(start) }
        at = start + if is_whole { @from.size } else { 1 }
      }

      starts
    }
  }
}

// Returns none if the rule doesn't apply to this word, or is skipped for it.
fn Rule.apply(self, word: Str) -> Text? {
  starts = @uses(word)
  if starts.is_empty() { return none }

  growth = starts.size * (letters.count(@to) - letters.count(@from))
  if growth > 0 and letters.count(word) + growth > max_letters { return none }

  var respelled = "", at = 0
  for start in starts {
    respelled.add(word[at..start])
    respelled.add(@to)
    at = start + @from.size
  }

  respelled.add(word[at..])
  if respelled.is_empty() { none } else { respelled }
}

// Applies each rule to the result of the one before. The word has to be folded already.
pub fn respell(rules: [Rule], take word: Text) -> Text {
  claim terminates
  claim result.is_empty() == (old word).is_empty()

  var current = word
  for rule in rules {
    if rule.apply(current) is some(respelled) { current = respelled }
  }

  current
}
