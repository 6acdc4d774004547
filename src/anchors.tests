import random
import ./findings { Kind }
import ./samples { blot, collated, joined, outline, stock_opening, words }

// A test that calls this is run twice, with the texts as they are and then backward.
fn kinds_either_way(a: [Int], b: [Int]) -> List<Kind> {
  findings = if each(false, true) {
    collated(a.reversed(), b.reversed()).findings
  } else {
    collated(a, b).findings
  }

  findings.map(finding => finding.kind)
}

test "a loss may lie at a mark, if only a formula is between them" {
  formula = words(500, 520)
  opening = stock_opening(formula, words(0, 80), uses: 4)
  text = joined([opening, [900], formula, words(600, 640), formula])
  expect kinds_either_way(text, joined([opening, blot(1), formula])) == [:unreadable]

  // Two words that the text has nowhere else tie the formula to its first use, but one doesn't.
  expect kinds_either_way(text, joined([opening, blot(1), formula, words(600, 601)]))
    == [:unreadable]
  expect kinds_either_way(text, joined([opening, blot(1), formula, words(600, 602)])) == [:omission]
}

// Both copies have the same 200 words twice. One lacks 20 of them, and is damaged further on.
fn doublet_damaged_at(flaw: Int) -> List<Int> {
  var once = words(100, 300)
  once[flaw] = illegible
  joined([words(0, 100), once[..50], once[70..], words(300, 400), words(100, 300)])
}

test "in wording that recurs, damage counts only as far off as the loss is long, and a gap" {
  text = words(0, 400) + words(100, 300)
  expect kinds_either_way(text, doublet_damaged_at(70 + 31)) == [:unreadable]
  expect kinds_either_way(text, doublet_damaged_at(70 + 32)) == [:repeat]
}

test "a loss with a mark of its own could be of any length" {
  text = joined([words(0, 160), blot(1), words(161, 400), words(100, 300)])
  expect outline(collated(text, doublet_damaged_at(180)).findings)
    == "unreadable a 150..160,161..170 at 150..150"
}

test "wording beside a mark doesn't fix the place, though its true use has slips" {
  wording = words(900, 914)
  var careless = copy wording
  for at in [1, 3, 11] { careless[at] += 1000 }
  a = joined([words(0, 100), blot(100), wording, words(200, 400)])
  b = joined([words(0, 160), wording, words(174, 200), careless, words(200, 400)])
  expect Set.of(kinds_either_way(a, b)) == Set.of([Kind.unreadable])
}

// Up to one word of every `spacing` is changed or dropped, or has another after it.
fn with_slips(edit rng: random.Rng, wording: [Int], spacing: Int) -> List<Int> {
  var careless = wording.map(word => List.filled(1, word))
  groups = wording.size / spacing
  for group in rng.sample(words(0, groups), rng.below(groups + 1)) {
    at = spacing * group + rng.below(spacing)
    match rng.below(8) {
      0 => careless[at].clear()
      1 => careless[at].push(20_000 + at)
      else => careless[at] = [20_000 + at]
    }
  }

  joined(careless)
}

test "a hidden page is only uncertain, however the wording that it shares is miscopied" (
  seed: u32,
) {
  var rng = random.new(seed)
  for _ in 0..20 {
    wordings = List.filled_by(rng.between(1, 2), at => words(at * 50, at * 50 + rng.between(8, 30)))
    var page = words(1000, 1000 + rng.below(40))
    for at, wording in wordings {
      page += wording + words(at * 50 + 500, at * 50 + 505 + rng.below(40))
    }

    (opening, closing) = (words(2000, 2100), words(3000, 3000 + [0, 100, 100][rng.below(3)]))

    // Without the mark's length to go by, a short wording with more slips is only an echo.
    (mark, spacing) = if rng.chance(0.5) { (blot(page.size), 2) } else { (blot(1), 4) }
    damaged = joined([opening, mark, joined(wordings), closing])
    whole = joined([
      opening,
      page,
      wordings.flat_map(each => with_slips(edit rng, each, spacing)),
      closing,
    ])
    for (a, b) in [(damaged, whole), (damaged.reversed(), whole.reversed())] {
      findings = collated(a, b).findings
      expect outline(findings.filter(finding => finding.kind != :unreadable)) == ""
    }
  }
}

test "wording beside a mark fixes the place of a loss, if it doesn't fit on the other side" (
  seed: u32,
) {
  var rng = random.new(seed)
  (wording, lost) = (words(0, rng.between(13, 40)), rng.between(50, 90))
  cut = words(1000, 1000 + lost) + wording.last_items(rng.below(3))
  damaged = joined([words(2000, 2100), blot(60), wording, words(3000, 3100)])
  whole = joined([words(2000, 2160), wording, cut, [999], words(3000, 3100)])
  expect kinds_either_way(damaged, whole).count(kind => kind is :omission) == 1
}
