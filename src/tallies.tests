import ./passages { Passage }
import ./runs { Run }

const sample = "[page 1] a b c d [page 2] [page 3] e [illegible 2] f g h"

fn stroke(run: Run) -> Stroke { Stroke { passage: Passage { runs: [run] }, role: :in_order } }

test "a run counts toward each page that it's on, and a word counts once" {
  strokes = [stroke(Run { a: 2, b: 7, length: 3 }), stroke(Run { a: 1, b: 0, length: 2 })]
  text = transcription.parse(sample)
  expect count(text, strokes, :a).map(tally => (tally.matched, tally.illegible))
    == [(3, 0), (0, 0), (1, 2)]
  expect count(text, strokes, :b).map(tally => tally.matched) == [2, 0, 3]
}

test "only a page that's all matched is 100%, and a blank one has no share" {
  expect percent(999, 1000) == 99 and percent(7, 7) == 100 and percent(0, 0) is none
}
