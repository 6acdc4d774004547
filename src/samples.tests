// Texts for tests, as word numbers.
import random
import ./findings { Finding }
import ./spellings { illegible }

// The words from `start` up to `end`, which are all different.
pub fn words(start: Int, end: Int) -> List<Int> { List.filled_by(end - start, at => start + at) }

pub fn blot(length: Int) -> List<Int> { List.filled(length, illegible) }

pub fn joined(parts: [List<Int>]) -> List<Int> { parts.flat_map(part => part) }

// Words that are as uneven as those of real prose, with a long formula now and then.
pub fn prose(edit rng: random.Rng, length: Int) -> List<Int> {
  var text = List<Int>()
  while text.size < length {
    if rng.chance(0.01) { text.append(words(10_000, 10_010)) }
    text.push(F64(5000).pow(rng.float()).to_int_clamped(0, 5000))
  }

  text.truncate(length)
  text
}

// A scribe's copy, in which about one word in thirty is changed, dropped or added.
pub fn miscopied(edit rng: random.Rng, text: [Int]) -> List<Int> {
  text.flat_map(word => {
    match rng.below(90) {
      0 => List<Int>()
      1 => [20_000 + rng.below(1000)]
      2 => [word, 20_000 + rng.below(1000)]
      else => [word]
    }
  })
}

// Writes each finding as its kind, its side, its pieces and then its place in the other text.
pub fn outline(findings: [Finding]) -> Text {
  findings
    .map(finding => {
      pieces = finding.pieces.map(piece => "{piece.start}..{piece.end}").join(",")
      opposite = "{finding.opposite.start}..{finding.opposite.end}"
      "{finding.kind.name} {finding.side.name} {pieces} at {opposite}"
    })
    .join(" | ")
}
