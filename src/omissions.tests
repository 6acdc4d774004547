import ./holes { find_holes }
import ./samples { blot, joined, outline, words }
import ./search { gather_evidence }
import ./settings { Settings }

fn explained(a: [Int], b: [Int]) -> Text {
  texts = Texts { a, b }
  evidence = gather_evidence(texts, Settings {})
  outline(find(texts, evidence, find_holes(texts, evidence), Both { a: Repeats {}, b: Repeats {} }))
}

test "an omission may be at the start, in the middle or at the end" {
  expect explained(words(0, 100), words(30, 100)) == "omission a 0..30 at 0..0"
  expect explained(words(0, 30) + words(70, 100), words(0, 100)) == "omission b 30..70 at 30..30"
  expect explained(words(0, 100), words(0, 87)) == "omission a 87..100 at 87..87"
  expect explained(words(0, 100), words(0, 88)) == ""
}

test "other words in the same place are one divergence" {
  expect explained(words(0, 100), joined([words(0, 30), words(200, 220), words(70, 100)]))
    == "divergence a 30..70 at 30..50"
  expect explained(words(0, 100), joined([words(0, 30), words(200, 240), words(70, 100)]))
    == "divergence a 30..70 at 30..70"
  expect explained(words(0, 100), words(200, 220)) == ""
}

test "text that faces an illegible mark isn't an omission, whatever length the mark gives" {
  length = each(1, 40, 90)
  expect explained(words(0, 100), joined([words(0, 30), blot(length), words(70, 100)]))
    == "unreadable a 30..70 at 30..{30 + length}"
}

test "illegible words are no part of an omission" {
  short = words(0, 30) + words(70, 100)
  expect explained(joined([words(0, 30), blot(40), words(70, 100)]), short) == ""
  expect explained(joined([words(0, 40), blot(5), words(45, 100)]), short)
    == "omission a 30..40,45..70 at 30..30"
}

test "a passage that runs past an illegible mark doesn't hide it" {
  same = words(500, each(503, 530))
  a = joined([words(0, 30), same, words(30, 70), same, words(70, 100)])
  b = joined([words(0, 30), blot(1), same, words(70, 100)])
  expect explained(a, b).starts_with("unreadable a") and not explained(a, b).contains("omission")
}

test "beside a moved block, the damage may be at either place" {
  a = words(0, 200)
  expect explained(a, joined([words(0, 30), words(80, 200), words(30, 60)]))
    == "omission a 60..80 at 30..30"
  expect explained(a, joined([words(0, 30), words(80, 200), words(30, 60), blot(1)]))
    == "unreadable a 60..80 at 180..181"
  expect explained(a, joined([words(0, 30), blot(1), words(80, 200), words(30, 60)]))
    == "unreadable a 60..80 at 30..31"
}
