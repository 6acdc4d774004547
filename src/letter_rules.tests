// The rules are separated by semicolons.
fn respelled(rules: Str, word: Str) -> Text {
  respell(rules.split(';').map(rule => parse(rule) else panic("malformed")), letters.fold(word))
}

test "a line is a rule if it has a > that closes no <" {
  expect is_rule(each("þ > th", ">", "k<ing> > king", "a> <b", "<<a>>>"))
  expect not is_rule(each("", "king, kyng", "k<ing>, kyng", "<<a>b>", "<a><b>", "a <b"))
}

test "a rule applies anywhere, at the start or at the end" {
  expect respelled("þ > th", "þeþer") == "thether"
  expect respelled("ff- > f-", "ffeoff") == "feoff" and respelled("ff- > f-", "offer") == "offer"
  expect respelled("-ys > -es", "wysys") == "wyses" and respelled("-ys > -es", "wyse") == "wyse"
  expect respelled(each("2>ii", "\t2\u{a0}>  ii "), "b2") == "bii"
  expect respelled("國 > 国", "國") == "国" and respelled("\u{f1a6} > us", "b\u{f1a6}") == "bus"
}

test "a right side that's empty, or just the hyphen, drops the letters" {
  expect respelled(each("-e > -", "-e >"), "eke") == "ek"
  expect respelled(each("h- > -", "h->"), "hath") == "ath"
  expect respelled(each("h >", "h > -"), "hath") == "at"
}

test "a side is letters or digits, with the same one hyphen as the other" {
  expect parse(each(">", "> a", "- > -", "- > a", "-ys > es", "ys > -es", "-e > e-", "a->b"))
    is none
  expect parse(each("-e- > -i-", "-e- >", "--e > --i", "-e > --", "a-b > c", "- e > - i")) is none
  expect parse(each("a b > c", "a > b > c", "a > b, c", "k<ing> > king", "a > (b)", "a' >")) is none
  expect parse(each("& > and", "et > ⁊", "\u{304} > n", "a > \u{304}", "a\u{2bc} > a")) is none
}

test "rules apply in order, and none rereads what it wrote" {
  expect respelled("y > i; -is > -es", "kyngys") == "kinges"
  expect respelled("-is > -es; y > i", "kyngys") == "kingis"
  expect respelled("ll > l", "halll") == "hall" and respelled("ab >", "aabb") == "ab"
  expect respelled("a > aa", "aba") == "aabaa" and respelled("-e > -", "see") == "se"
}

test "case is ignored, and a letter with its accents is one letter" {
  expect respelled("Þ > TH", "þE") == "the" and respelled("ß > s", "Masse") == "mase"
  expect respelled("e > i", each("née", "ne\u{301}e")) == "néi"
  expect respelled(each("é > e", "E\u{301} > e"), each("né", "ne\u{301}")) == "ne"

  // Unicode has no single character for q with a macron.
  expect respelled(each("q > k", "q- > k-", "-q > -k"), "q\u{304}") == "q\u{304}"
  expect respelled("qq > k", "qqq\u{304}qq") == "kq\u{304}k"
  expect respelled("q\u{304} > que", "atq\u{304}") == "atque"
}

test "a rule is skipped for a word that it would leave empty" {
  expect respelled(each("h >", "hh- >", "-hh >"), "hh") == "hh"
  expect respelled("-e > -; e > a", "e") == "a"
}

test "a rule is skipped for a word that it would lengthen past 100 letters" {
  stem = each("o", "ø", "q\u{304}").repeat(96)
  expect respelled("þ > th", "þ{stem}þ") == "th{stem}th"
  expect respelled("þ > th; y > i", "þy{stem}þ") == "þi{stem}þ"
  expect respelled("þ > th; y > i; nn > n", "þynn{stem}{stem}") == "þin{stem}{stem}"
  expect respelled(List.filled(50, Text("a > aa")).join(";"), "a") == "a".repeat(64)
}

table Letter   | written: Str | folded: Str {
  e            | "e"          | "e"
  capital_e    | "E"          | "e"
  composed     | "é"          | "é"
  decomposed   | "E\u{301}"   | "é"
  q            | "q"          | "q"
  uncomposable | "q\u{304}"   | "q\u{304}"
}

type Few = List<Letter> where 1 <= it.size <= 2
data DrawnRule { place: Place, from: Few, to: Few? }

fn written(word: [Letter]) -> Text { word.map(letter => letter.written).join("") }
fn folded(word: [Letter]) -> Text { word.map(letter => letter.folded).join("") }

fn DrawnRule.line(self) -> Text {
  (from, to) = (written(@from), @to.map(to => written(to)) else "")
  match @place {
    :anywhere => "{from} > {to}"
    :start => "{from}- > {to}-"
    :end => "-{from} > -{to}"
  }
}

// A slow model, which goes through a list of letters.
fn DrawnRule.applied(self, word: [Letter]) -> List<Letter> {
  var made = List<Letter>(), at = 0
  while at < word.size {
    is_placed = match @place {
      :anywhere => true
      :start => at == 0
      :end => at + @from.size == word.size
    }

    if is_placed and folded(word[at..].first_items(@from.size)) == folded(@from) {
      if @to is some(to) { made.extend(to) }
      at += @from.size
    } else {
      made.push(word[at])
      at += 1
    }
  }

  if made.is_empty() or made.size > max(word.size, 100) { copy word } else { made }
}

test "rules respell a word as a slow model does" (rules: List<DrawnRule>, stem: List<Letter>) {
  parsed = rules.map(rule => parse(rule.line()) else panic("malformed"))
  for copies in [1, 100 / max(stem.size, 1)] {
    word = List.filled(copies, stem).flat_map(part => part)
    var expected = copy word
    for rule in rules { expected = rule.applied(expected) }
    expect respell(parsed, letters.fold(written(word))) == folded(expected)
  }
}
