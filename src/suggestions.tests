import ./comparison { Manuscript, compare }
import ./drawings { drawn_pair }
import ./settings { Settings }
import ./transcription

fn compared(one: Str, other: Str, list: Str) -> Comparison {
  a = Manuscript { name: "a", text: transcription.parse(one) }
  b = Manuscript { name: "b", text: transcription.parse(other) }
  compare(a, b, spellings.parse(list), Settings {})
}

fn suggested(one: Str, other: Str, list: Str = "") -> Text {
  write(compared(one, other, list), spellings.parse(list))
}

// A text that has each of these words between two stretches that any other such text shares.
fn text_with(words: Str) -> Text {
  var text = "s1 s2 s3 s4 s5 s6 s7 s8"
  for at, word in words.words().list() { text.add(" {word} a{at} b{at} c{at} d{at} e{at}") }
  text
}

fn suggested_for(one: Str, other: Str, list: Str = "") -> Text {
  suggested(text_with(one), text_with(other), list)
}

test "a pair is spelled as the scribes do, but folded and composed" {
  expect suggested_for("CAFE\u{301} ca-fé c(a)f’é", "Caffe c<af>fe caffe") == "caffe, café  # 3\n"
  expect suggested_for("kyng kyng", "cyng cyng", "y > i") == "cyng, kyng  # 2\n"
}

test "lines are sorted by count, and then by code points" {
  expect suggested_for("z é \u{10428} z ａ z z", "y z z 9 z x y")
    == "# y, z  # 2\n# 9, z  # 1\n# x, z  # 1\n# z, é  # 1\n# z, ａ  # 1\n# z, \u{10428}  # 1\n"
}

test "spellings are judged alike after the rules, but not by their groups" {
  expect suggested_for("þe þe", "tho tho") == "# tho, þe  # 2\n"
  expect suggested_for("þe þe", "tho tho", "þ > th") == "tho, þe  # 2\n"
  expect suggested_for("þe þe", "tho tho", "þe, the") == "# tho, þe  # 2\n"
}

test "a word that doesn't survive folding is suggested in a form that the list can read" {
  word = each("ŉ", "&\u{345}")
  line = suggested_for(word, "z").trim_prefix("# ")
  expect line.contains(word) and suggested_for(word, "z", line) == ""
}

test "a word of any character can be listed" {
  for code in 0..0x2_0000 {
    c = Char.of(u32(code)) else continue
    if not (transcription.is_letter(c) or transcription.is_accent(c)) { continue }
    [some(word)] = transcription.parse("{c}").words else panic("a letter is a word")
    listed = spellings.parse("{as_entry(word)}, z")
    expect listed.representative(word) == listed.representative("z")
  }
}

// The drawn texts write word 1 as w1, W1 or v1.
const lists: List<Text> = ["", "v > w", "w1, v2\n-3 > -2\nv- > w-"]

test "a suggestion counts the places where its spellings face each other" (seed: u32) {
  (one, other) = drawn_pair(seed)
  list = lists[seed % 3]
  (comparison, listed) = (compared(one.source, other.source, list), spellings.parse(list))
  (a, b) = (comparison.a.text.words, comparison.b.text.words)

  var faced = Map<(Int, Int), Text>()
  for stroke in comparison.collation.strokes.filter(stroke => stroke.role != :parallel) {
    for at, next in stroke.passage.runs[1..] {
      last = stroke.passage.runs[at]
      skipped = (last.a + last.length, last.b + last.length)
      if next.a - skipped.0 != next.b - skipped.1 { continue }
      if (a[skipped.0..next.a] + b[skipped.1..next.b]).has(none) { continue }
      for step in 0..next.a - skipped.0 {
        (x, y) = (skipped.0 + step, skipped.1 + step)
        words = [a[x], b[y]].map(word => (word else "").lower_ascii()).sorted()
        if listed.representative(words[0]) != listed.representative(words[1]) {
          faced[(x, y)] = words.join(", ")
        }
      }
    }
  }

  pairs = faced.values()
  expected = Set.of(pairs).map(pair => "{pair}  # {pairs.count(each => each == pair)}")
  lines = write(comparison, listed).lines().map(line => Text(line.trim_prefix("# ")))
  expect lines.sorted() == expected.sorted()
}

test "once its line is listed, a pair is the same and isn't suggested again" (seed: u32) {
  (one, other) = drawn_pair(seed)
  list = lists[seed % 3]
  accepted =
    suggested(one.source, other.source, list).lines().map(line => { Text(line.trim_prefix("# ")) })

  longer = "{list}\n{accepted.join("\n")}"
  (listed, again) = (spellings.parse(longer), suggested(one.source, other.source, longer))
  for line in accepted {
    pair = line.cut_text("  #").0
    (first, some(second)) = pair.cut_text(", ") else panic("no pair")
    expect listed.representative(first) == listed.representative(second)
    expect not again.contains("{pair}  #")
  }
}

test "swapping the texts leaves the suggestions as they are" (seed: u32) {
  (one, other) = drawn_pair(seed)
  list = lists[seed % 3]
  expect suggested(one.source, other.source, list) == suggested(other.source, one.source, list)
}
