import random
import ./phrases { Index }
import ./samples { blot, joined, miscopied, prose, words }

fn passages_of(a: [Int], b: [Int], settings: Settings = Settings {}) -> List<Passage> {
  texts = Texts { a, b }
  index = Index(texts, settings.stock_limit)
  find(texts, index.seeds(texts), index.stock(texts), settings)
}

fn runs_of(a: [Int], b: [Int]) -> Text {
  passages_of(a, b)
    .map(passage => passage.runs.map(run => "{run.a},{run.b}+{run.length}").join(" "))
    .join(" | ")
}

test "a passage skips twelve words, but not thirteen" {
  expect runs_of(words(0, 60), words(0, 20) + words(32, 60)) == "0,0+20 32,20+28"
  expect runs_of(words(0, 60), words(0, 20) + words(33, 60)) == "0,0+20 | 33,20+27"
}

test "a passage needs eight distinctive words, which may be in several runs" {
  expect runs_of(words(0, 7), words(0, 7)) == ""
  expect runs_of(words(0, 8), words(0, 8)) == "0,0+8"
  expect runs_of(words(0, 10), [0, 1, 99, 3, 4, 5, 98, 7, 8, 9]) == "0,0+2 3,3+3 7,7+3"
}

test "illegible words are skipped, and never matched" {
  text = joined([words(0, 10), blot(3), words(10, 20)])
  expect runs_of(text, text) == "0,0+10 13,13+10"
}

test "a distant pair of words doesn't lengthen a passage" {
  expect runs_of(words(0, 40), joined([words(0, 20), words(100, 108), [28, 29]])) == "0,0+20"
}

test "a passage doesn't cross a cut by way of an echo" {
  expect runs_of(joined([words(0, 28), [41, 42], words(30, 60)]), words(0, 20) + words(40, 60))
    == "0,0+20 | 40,20+20"
  expect runs_of(joined([words(0, 24), [31, 32], words(26, 50)]), words(0, 20) + words(30, 50))
    == "0,0+20 30,20+20"
}

test "an echo is dropped though it has all the words between the cut and a slip" {
  short = joined([words(0, 20), [40, 41, 99], words(43, 60)])
  expect runs_of(joined([words(0, 28), [40, 41], words(30, 60)]), short)
    == "0,0+20 | 40,20+2 43,23+17"

  // This echo straddles the cut, so it seems to do better until the far side is reached.
  long = joined([words(0, 33), words(100, 106), words(30, 35), words(106, 110), words(33, 50)])
  expect runs_of(long, joined([words(0, 30), [99], words(30, 50)])) == "0,0+30 30,31+3 | 48,34+17"
}

test "a run that an echo led a passage past is matched, though a skip follows it" {
  long = joined([words(0, 20), words(100, 102), [27, 28], words(104, 108), words(20, 50)])
  expect runs_of(long, words(0, 24) + words(27, 50)) == "0,0+20 28,20+4 35,24+23"
}

// Five uses of a thirty-word formula, each after a word of the text's own.
fn formulas(own: Int) -> List<Int> {
  joined(List.filled_by(5, at => [own + at] + words(500, 530)))
}

test "stock phrases make no passage, even beside a shared word" {
  expect runs_of(formulas(100), formulas(200)) == ""
  expect runs_of(formulas(100), formulas(104)) == ""
  expect passages_of(formulas(100), formulas(200), Settings { stock_limit: 5 }).size > 0
}

test "a real passage carries on through stock phrases" {
  expect runs_of(words(0, 10) + formulas(100), words(0, 10) + formulas(200))
    == "0,0+10 11,11+30 42,42+30 73,73+30 104,104+30 135,135+30"
}

test "unrelated texts share no passage, and a copy is nearly all matched" (seed: u32) {
  var rng = random.new(seed)
  text = prose(edit rng, 1500)
  expect passages_of(text, prose(edit rng, 1500)).is_empty()
  expect passages_of(text, miscopied(edit rng, text)).sum(found => found.matched_words()) > 1400
}

type Word = Int where -1 <= it <= 3

test "runs are in order and near each other, and no pair of words is in two" (
  a: List<Word>,
  b: List<Word>,
  gap: Gap,
) {
  settings = Settings { gap, min_words: 1 }
  var pairs = Set<(Int, Int)>()
  for passage in passages_of(a.map(word => Int(word)), b.map(word => Int(word)), settings) {
    for index, run in passage.runs {
      for offset in 0..run.length { expect pairs.add((run.a + offset, run.b + offset)) }
      next = passage.runs.get(index + 1) else continue
      expect 0 <= next.a - run.span(:a).end <= gap and 0 <= next.b - run.span(:b).end <= gap
    }
  }
}
