fn are_same(list: Str, one: Str, other: Str) -> Bool {
  (a, b) = parse(list).number_words([Text(one)], [Text(other)])
  a == b
}

test "case and the encoding of accents are ignored, but accents aren't" {
  expect are_same("", "King", "kING")
    and are_same("", "ſo", "so")
    and are_same("", "Λόγος", "λόγοσ")
  expect are_same("", "é", "e\u{301}")
  expect not are_same("", "é", "e")
}

test "listed spellings are the same word" {
  list = "\u{feff}# Middle English\nking, Kyng = cyning,\n\nand = & # and not et\nover, o'er"
  expect are_same(list, "KYNG", "cyning")
  expect are_same(list, "&", "and") and are_same(list, "oer", "over")
  expect not are_same(list, "king", "and") and not are_same(list, "et", "and")
}

test "an entry has to be one word" {
  expect parse("a, b\ntoday, to day") fails NotOneWord { line: 2, entry: "to day" }
  expect parse(each("a, !", "a, [illegible]", "a, [b")) fails NotOneWord { line: 1, .. }
}

test "a malformed rule is refused, but a > in a comment or after a < is no rule" {
  expect parse("a, b\r\n -ys > es # plurals") fails BadRule { line: 2, rule: "-ys > es" }
  expect are_same("k<ing>, kyng  # i > y", "king", "kyng")
  expect not are_same("# i > y", "king", "kyng")
}

test "the rules apply to every group, and groups that then share a spelling make one" {
  (rule, groups) = ("y > i\n", "church, kyrk\nkirk, chirche\n")
  expect are_same(each(rule + groups, groups + rule), "chyrche", "church")
  expect not are_same(groups, "chirche", "church")
}

test "the rules apply just once to a group's entries" {
  expect are_same("ll > l\nhalll, sale", "halll", "sale")
  expect not are_same("ll > l\nhalll, sale", "hall", "sale")
}

test "an illegible word has no word's number" {
  expect Spellings.new().number_words(["b", none], ["a"]) == ([1, illegible], [0])
}

type Letter = p | q | r | s | t

test "two words are the same just when a chain of lines links them" (
  lines: List<(Letter, Letter)>,
) {
  var linked = Set.of([Letter.p])
  for _ in Letter.all {
    for (one, other) in lines {
      if linked.has(one) or linked.has(other) { linked.extend([one, other]) }
    }
  }

  list = lines.map(((one, other)) => "{one.name}, {other.name}").join("\n")
  for letter in Letter.all {
    expect are_same(list, "p", letter.name) == linked.has(letter)
  }
}

const few_words: List<Text> = ["a", "b", "aa", "ab", "ba", "bb", "Á", "aab"]

type Pick = Int where 0 <= it < 8
type Line = group(Pick, Pick) | rule(Pick, Pick) | drop_ending(Pick)

fn list_of(lines: [Line]) -> Text {
  lines
    .map(line => match line {
      :group(one, other) => "{few_words[one]}, {few_words[other]}"
      :rule(from, to) => "{few_words[from]} > {few_words[to]}"
      :drop_ending(ending) => "-{few_words[ending]} > -"
    })
    .join("\n")
}

test "words that are the same without the rules still are with them" (lines: List<Line>) {
  (plain, ruled) =
    (parse(list_of(lines.filter(line => line is :group(_, _)))), parse(list_of(lines)))
  for one in few_words {
    for other in few_words {
      if plain.representative(one) == plain.representative(other) {
        expect ruled.representative(one) == ruled.representative(other)
      }
    }
  }
}

test "two words are the same just when the rules and a chain of lines link them" (
  lines: List<Line>,
  first: Pick,
) {
  rules = parse(list_of(lines.filter(line => line is not :group(_, _))))
  respelled = few_words.map(word => rules.respelled(word))
  var linked = Set.of([respelled[first]])
  for _ in few_words {
    for line in lines {
      :group(one, other) = line else continue
      pair = [respelled[one], respelled[other]]
      if pair.any(word => linked.has(word)) { linked.extend(pair) }
    }
  }

  for at, word in few_words {
    expect are_same(list_of(lines), few_words[first], word) == linked.has(respelled[at])
  }
}

test "swapping the texts changes no number" (a: List<Text?>, b: List<Text?>) {
  (first, second) = Spellings.new().number_words(a, b)
  expect Spellings.new().number_words(b, a) == (second, first)
}
