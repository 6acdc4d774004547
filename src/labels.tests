import random
import ./samples { collated, joined, words }

// Thirty leaves of different lengths, of which a copy loses some and moves others.
fn shuffled_pair(seed: Int) -> (List<Int>, List<Int>) {
  var rng = random.new(seed)
  var leaves = List.filled_by(30, leaf => words(leaf * 100, leaf * 100 + 15 + rng.below(20)))
  original = joined(leaves)
  for _ in 0..4 {
    _ = leaves.remove(rng.below(leaves.size))
    leaves.swap(rng.below(leaves.size), rng.below(leaves.size))
  }

  (original, joined(leaves))
}

fn labels_of(a: [Int], b: [Int], allowance: Int) -> List<Label> {
  place(collated(a, b), Frame(a.size, b.size), allowance)
}

test "the largest of each group are labeled" {
  (a, b) = shuffled_pair(each(0..5))
  kind = each(Kind.omission, Kind.move)
  sizes = collated(a, b).findings
    .filter(finding => finding.kind == kind)
    .map(finding => finding.word_count())
  labeled = labels_of(a, b, 2).filter(label => label.finding.kind == kind)
  expect labeled.map(label => label.finding.word_count()) == sizes.sorted().reversed()[..2]
}

test "labels hide no label or anchor, and swapping the texts mirrors them" {
  (a, b) = shuffled_pair(each(0..8))
  centers = labels_of(a, b, 4).map(label => label.center else panic("there's room"))
  expect labels_of(b, a, 4).map(label => label.center.map(((x, y)) => (y, x)) else (0, 0))
    == centers
  anchors = labels_of(a, b, 4).map(label => label.anchor)
  for index, (x, y) in centers {
    for (left, top) in anchors {
      expect (x - left).abs() > label_width / 2 or (y - top).abs() > label_height / 2
    }

    for other in centers[..index] {
      expect (x - other.0).abs() >= label_width or (y - other.1).abs() >= label_height
    }
  }
}
