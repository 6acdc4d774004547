fn are_same(list: Str, one: Str, other: Str) -> Bool {
  (a, b) = parse(list).number_words([Text(one)], [Text(other)])
  a == b
}

test "case and the encoding of accents are ignored, but accents aren't" {
  expect are_same("", "King", "kING")
    and are_same("", "ſo", "so")
    and are_same("", "Λόγος", "λόγοσ")
  expect are_same("", "é", "e\u{301}")
  expect not are_same("", "é", "e")
}

test "listed spellings are the same word" {
  list = "\u{feff}# Middle English\nking, Kyng = cyning,\n\nand = & # and not et\nover, o'er"
  expect are_same(list, "KYNG", "cyning")
  expect are_same(list, "&", "and") and are_same(list, "oer", "over")
  expect not are_same(list, "king", "and") and not are_same(list, "et", "and")
}

test "an entry has to be one word" {
  expect parse("a, b\ntoday, to day") fails NotOneWord { line: 2, entry: "to day" }
  expect parse(each("a, !", "a, [illegible]", "a, [b")) fails NotOneWord { line: 1, .. }
}

test "an illegible word has no word's number" {
  expect Spellings.new().number_words(["b", none], ["a"]) == ([1, illegible], [0])
}

type Letter = p | q | r | s | t

test "two words are the same just when a chain of lines links them" (
  lines: List<(Letter, Letter)>,
) {
  var linked = Set.of([Letter.p])
  for _ in Letter.all {
    for (one, other) in lines {
      if linked.has(one) or linked.has(other) { linked.extend([one, other]) }
    }
  }

  list = lines.map(((one, other)) => "{one.name}, {other.name}").join("\n")
  for letter in Letter.all {
    expect are_same(list, "p", letter.name) == linked.has(letter)
  }
}

test "swapping the texts changes no number" (a: List<Text?>, b: List<Text?>) {
  (first, second) = Spellings.new().number_words(a, b)
  expect Spellings.new().number_words(b, a) == (second, first)
}
