// The total that a repeat gives, in cuts that are made of repeats with other words around them.
import random
import ./comparison { headline }
import ./samples { blot, collated, gap, joined, words }

// The repeats' headlines, from the largest.
fn repeats_told(long: [Int], short: [Int]) -> List<Text> {
  collated(long, short).findings
    .filter(finding => finding.kind is :repeat)
    .map(finding => headline(finding, "long", "short"))
}

test "a repeat gives its cut's total just if that's lacking, and in no other finding" (seed: u32) {
  var rng = random.new(seed)
  for _ in 0..20 {
    (opening, closing) = (words(1000, 1400), words(2000, 2100))
    lengths = List.filled_by(rng.between(1, 3), _ => rng.between(gap + 1, 40))
    scraps =
      List.filled_by(lengths.size + 1, _ => [0, rng.below(4), rng.below(gap + 3)][rng.below(3)])
    var cut = words(0, scraps[0])
    for at, length in lengths {
      cut += opening[100 * at..].first_items(length)
      cut += words(3000 + 100 * at, 3000 + 100 * at + scraps[at + 1])
    }

    is_blotted = rng.chance(0.2)
    in_its_place = words(4000, 4000 + rng.below(gap + 1))
    long = joined([opening, cut, blot(if is_blotted { 2 } else { 0 }), closing])
    has_total = not is_blotted
      and in_its_place.size <= cut.size / 10 + 2
      and scraps.all(length => length <= gap)
    expect repeats_told(long, opening + in_its_place + closing)
      == lengths.sorted().reversed().map(length => {
        total = if has_total and cut.size > length {
          ", of {cut.size} that short lacks"
        } else {
          ""
        }

        "long repeats {length} words{total}"
      })
  }
}

fn repeat() -> List<Int> { words(20, 40) }

// The long text has `cut` after its first 100 words, and the short one has `place`.
fn told_of(cut: [Int], place: [Int]) -> List<Text> {
  repeats_told(words(0, 100) + cut + words(100, 200), words(0, 100) + place + words(100, 200))
}

test "a stretch with a mark in it, or one that faces damage, has no total" {
  cut = joined([words(500, 503), repeat(), words(510, 513)])
  expect told_of(cut, []) == ["long repeats 20 words, of 26 that short lacks"]
  expect told_of(blot(1) + cut, []) == ["long repeats 20 words"]
  expect told_of(cut[..10] + blot(1) + cut[11..], []) == ["long repeats 20 words"]
  expect told_of(cut, blot(1)) == []
}

test "a line that has moved there isn't lacking" {
  line = words(150, 160)
  long = joined([words(0, 100), repeat(), [500], line, words(100, 150), words(160, 200)])
  expect repeats_told(long, words(0, 200)) == ["long repeats 20 words, of 21 that short lacks"]
}

test "there's no total if the rest is said to differ" {
  (opening, closing) = (words(0, 400), words(400, 500))
  long = joined([opening, words(20, 220), words(600, 606), closing])
  expect repeats_told(long, joined([opening, words(700, 712), closing]))
    == ["long repeats 200 words, of 206 that short lacks"]
  expect repeats_told(long, joined([opening, words(700, 713), closing]))
    == ["long repeats 200 words"]
}

test "beside a move, a stretch whose likelier place is another finding's is judged at its other" {
  (leaf, rest) = (words(200, 250), words(250, 600))
  long = joined([words(0, 200), repeat(), [500_000], leaf, words(6000, 6200), rest])
  short = joined([words(0, 200), words(7000, 7100), rest, leaf])
  expect repeats_told(long, short) == ["long repeats 20 words, of 21 that short lacks"]
}
