// Draws two copies of a book, each of which loses, moves, doubles and blots leaves. The changes may
// touch each other. No word comes in two leaves, so it's plain what each copy has.
import random
import ./collation { Collation, collate }
import ./runs { Side, Texts }
import ./samples { blot, joined, words }
import ./settings { Settings }
import ./span { coverage }
import ./spellings { illegible }

const gap = Settings {}.gap

fn rebound(edit rng: random.Rng, leaves: [List<Int>]) -> List<Int> {
  var kept = copy leaves
  for _ in 0..rng.below(6) {
    (at, to) = (rng.below(kept.size), rng.below(kept.size))
    match rng.below(6) {
      0 | 1 => kept[at].clear()
      2 | 3 => kept.insert(to, kept.remove(at))
      4 => kept.insert(to, kept[at])
      else => kept[at] = blot(1)
    }
  }

  joined(kept)
}

// Each seed makes many pairs, since few of them have changes that touch.
fn for_each_pair(seed: u32, check: fn(Texts, Collation)) {
  var rng = random.new(seed)
  for _ in 0..100 {
    leaves = List.filled_by(8, leaf => words(leaf * 100, leaf * 100 + rng.between(8, 40)))
    (a, b) = (rebound(edit rng, leaves), rebound(edit rng, leaves))
    check(Texts { a, b }, collate(a, b, Settings {}))
  }
}

test "every long stretch that no stroke has is in a finding" (seed: u32) {
  for_each_pair(seed, (texts, collation) => {
    if collation.strokes.is_empty() { return }
    for side in Side.all {
      text = texts.words(side)
      spans = collation.strokes.map(stroke => stroke.passage.span(side))
        + collation.findings.map(finding => finding.span(side))
      var untold = 0
      for at, is_told in coverage(text.size, spans) {
        untold = if is_told or text[at] == illegible { 0 } else { untold + 1 }
        expect untold <= gap
      }
    }
  })
}
