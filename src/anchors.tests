import ./collation { collate }
import ./findings { Kind }
import ./samples { blot, joined, outline, words }
import ./settings { Settings }

fn kinds(a: [Int], b: [Int]) -> List<Kind> {
  findings = if each(false, true) {
    collate(a.reversed(), b.reversed(), Settings {}).findings
  } else {
    collate(a, b, Settings {}).findings
  }

  findings.map(finding => finding.kind)
}

test "a loss may lie at a mark, if only a formula is between them" {
  formula = words(500, 520)
  opening = joined(List.filled_by(4, at => formula + words(at * 20, at * 20 + 20)))
  text = joined([opening, [900], formula, words(600, 640), formula])
  expect kinds(text, joined([opening, blot(1), formula])) == [:unreadable]

  // Two words that the text has nowhere else tie the formula to its first use, but one doesn't.
  expect kinds(text, joined([opening, blot(1), formula, words(600, 601)])) == [:unreadable]
  expect kinds(text, joined([opening, blot(1), formula, words(600, 602)])) == [:omission]
}

// Both copies have the same 200 words twice. One lacks 20 of them, and is damaged further on.
fn doublet_damaged_at(flaw: Int) -> List<Int> {
  var once = words(100, 300)
  once[flaw] = illegible
  joined([words(0, 100), once[..50], once[70..], words(300, 400), words(100, 300)])
}

test "in wording that recurs, damage counts only as far off as the loss is long, and a gap" {
  text = words(0, 400) + words(100, 300)
  expect kinds(text, doublet_damaged_at(70 + 31)) == [:unreadable]
  expect kinds(text, doublet_damaged_at(70 + 32)) == [:repeat]
}

test "a loss with a mark of its own could be of any length" {
  text = joined([words(0, 160), blot(1), words(161, 400), words(100, 300)])
  expect outline(collate(text, doublet_damaged_at(180), Settings {}).findings)
    == "unreadable a 150..160,161..170 at 150..150"
}

test "wording beside a mark doesn't fix the place, though its true use has slips" {
  wording = words(900, 914)
  var careless = copy wording
  for at in [1, 3, 11] { careless[at] += 1000 }
  a = joined([words(0, 100), blot(100), wording, words(200, 400)])
  b = joined([words(0, 160), wording, words(174, 200), careless, words(200, 400)])
  expect Set.of(kinds(a, b)) == Set.of([Kind.unreadable])
}
