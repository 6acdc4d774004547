// Cuts that are made of repeats, with other words around them.
import random
import ./collation { collate }
import ./comparison { headline }
import ./samples { blot, joined, words }
import ./settings { Settings }

const gap = Settings {}.gap

// The repeats' headlines, from the largest.
fn repeats_told(long: [Int], short: [Int]) -> List<Text> {
  collate(long, short, Settings {}).findings
    .filter(finding => finding.kind is :repeat)
    .map(finding => headline(finding, "long", "short"))
}

test "a repeat gives its cut's total just if that's lacking, and in no other finding" (seed: u32) {
  var rng = random.new(seed)
  for _ in 0..20 {
    (opening, closing) = (words(1000, 1400), words(2000, 2100))
    lengths = List.filled_by(rng.between(1, 3), _ => rng.between(gap + 1, 40))
    scraps =
      List.filled_by(lengths.size + 1, _ => [0, rng.below(4), rng.below(gap + 3)][rng.below(3)])
    var cut = words(0, scraps[0])
    for at, length in lengths {
      cut += opening[100 * at..].first_items(length)
      cut += words(3000 + 100 * at, 3000 + 100 * at + scraps[at + 1])
    }

    is_blotted = rng.chance(0.2)
    in_its_place = words(4000, 4000 + rng.below(gap + 1))
    long = joined([opening, cut, blot(if is_blotted { 2 } else { 0 }), closing])
    has_total = not is_blotted
      and in_its_place.size <= cut.size / 10 + 2
      and scraps.all(length => length <= gap)
    expect repeats_told(long, opening + in_its_place + closing)
      == lengths.sorted().reversed().map(length => {
        total = if has_total and cut.size > length {
          ", of {cut.size} that short lacks"
        } else {
          ""
        }

        "long repeats {length} words{total}"
      })
  }
}
