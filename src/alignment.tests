import ./passages
import ./phrases { Index }
import ./runs { Texts }
import ./samples { joined, words }

fn blocks_of(a: [Int], b: [Int]) -> List<Block> {
  texts = Texts { a, b }
  index = Index(texts, 4)
  stock = index.stock(texts)
  align(passages.find(texts, index.seeds(texts), stock, Settings {}), stock, Settings {})
}

fn outline(a: [Int], b: [Int]) -> Text {
  blocks_of(a, b)
    .map(block => {
      (in_a, in_b) = (block.part.span(:a), block.part.span(:b))
      "{in_a.start},{in_b.start}+{in_a.length()}{if block.is_moved { " moved" } else { "" }}"
    })
    .join(" | ")
}

test "of two swapped stretches, the shorter one has moved" {
  expect outline(words(0, 90), joined([words(0, 20), words(40, 70), words(20, 40), words(70, 90)]))
    == "0,0+20 | 20,50+20 moved | 40,20+30 | 70,70+20"
}

test "words that two passages share go to just one block" {
  same = words(100, 105)
  a = joined([words(0, 20), same, words(20, 40), same, words(40, 60)])
  expect outline(a, joined([words(0, 20), same, words(40, 60)])) == "0,0+20 | 45,20+25"
}

test "a parallel that both texts have hasn't moved" {
  text = joined([words(0, 30), words(100, 130), words(0, 30)])
  expect outline(text, text) == "0,0+90"
}

test "a passage isn't left for a parallel that's one word better" {
  a = joined([words(0, 40), [999], words(41, 60), words(100, 120), words(30, 60)])
  expect outline(a, words(0, 60)) == "0,0+60"
}

type Leaf = Int where 0 <= it <= 5

fn bound(leaves: [Leaf]) -> List<Int> {
  joined(leaves.map(leaf => words(leaf * 15, leaf * 15 + 15)))
}

test "blocks never overlap, and a block has moved just if it's out of order" (
  a: List<Leaf>,
  b: List<Leaf>,
) {
  blocks = blocks_of(bound(a), bound(b))
  for index, first in blocks {
    for second in blocks[index + 1..] {
      expect first.part.span(:a).end <= second.part.span(:a).start
      is_before = first.part.span(:b).end <= second.part.span(:b).start
      is_after = second.part.span(:b).end <= first.part.span(:b).start
      expect is_before or (is_after and (first.is_moved or second.is_moved))
    }

    expect first.is_moved == blocks.any(other => {
      (in_a, in_b) = (other.part.span(:a), other.part.span(:b))
      not other.is_moved
        and (in_a.start < first.part.span(:a).start) != (in_b.start < first.part.span(:b).start)
    })
  }
}
