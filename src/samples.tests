// Texts for tests, as word numbers, and ways to compare them.
import random
import ./collation { Collation, collate }
import ./findings { Finding }
import ./settings { Settings, Short }
import ./spellings { illegible }

pub const gap = Settings {}.gap

// The words from `start` up to `end`, which are all different.
pub fn words(start: Int, end: Int) -> List<Int> { List.filled_by(end - start, at => start + at) }

pub fn blot(length: Int) -> List<Int> { List.filled(length, illegible) }

pub fn joined(parts: [List<Int>]) -> List<Int> { parts.flat_map(part => part) }

// Words that are as uneven as those of real prose, with a long formula now and then.
pub fn prose(edit rng: random.Rng, length: Int) -> List<Int> {
  var text = List<Int>()
  while text.size < length {
    if rng.chance(0.01) { text.append(words(10_000, 10_010)) }
    text.push(F64(5000).pow(rng.float()).to_int_clamped(0, 5000))
  }

  text.truncate(length)
  text
}

// A scribe's copy, in which about one word in thirty is changed, dropped or added.
pub fn miscopied(edit rng: random.Rng, text: [Int]) -> List<Int> {
  text.flat_map(word => {
    match rng.below(90) {
      0 => List<Int>()
      1 => [20_000 + rng.below(1000)]
      2 => [word, 20_000 + rng.below(1000)]
      else => [word]
    }
  })
}

// One word in ten gets its other spelling, which is the same in every copy.
pub fn misspelled(edit rng: random.Rng, text: [Int]) -> List<Int> {
  text.map(word => if rng.chance(0.1) { word + 10_000 } else { word })
}

// An opening that makes a formula stock, by using it before each equal share of its `own` words.
pub fn stock_opening(formula: [Int], own: [Int], uses: Int = 5) -> List<Int> {
  joined(own.chunks(own.size / uses).map(share => formula + share))
}

// Compares two texts with the default settings.
pub fn collated(a: [Int], b: [Int], short: Short? = none) -> Collation {
  collate(a, b, Settings {}, short)
}

// Leaves that can each take some extra words, after their first `place` words.
pub data Book { leaves: List<List<Int>>, place: Size }

// The extras go in the first few leaves.
pub fn Book.text(self, extras: [List<Int>]) -> List<Int> {
  joined(List.filled_by(@leaves.size, at => {
    @leaves[at][..@place] + (extras.get(at) else []) + @leaves[at][@place..]
  }))
}

// Names the kind of each finding between two copies that have these extras.
pub fn Book.kinds(self, a: [List<Int>], b: [List<Int>], short: Short? = none) -> Text {
  collated(@text(a), @text(b), short).findings.map(finding => finding.kind.name).join(" ")
}

// Writes each finding as its kind, its side, its pieces and then its place in the other text.
pub fn outline(findings: [Finding]) -> Text {
  findings
    .map(finding => {
      pieces = finding.pieces.map(piece => "{piece.start}..{piece.end}").join(",")
      opposite = "{finding.opposite.start}..{finding.opposite.end}"
      "{finding.kind.name} {finding.side.name} {pieces} at {opposite}"
    })
    .join(" | ")
}
