fn words_of(text: Str) -> Text { parse(text).words.map(word => word else "?").join(" ") }

fn pages_of(text: Str) -> Text {
  parse(text).pages.map(page => "{page.name}:{page.span.length()}").join(" ")
}

test "punctuation separates words, and editors' signs inside a word don't" {
  expect words_of("\u{feff}In the beginning, was:the\u{a0}Word.") == "In the beginning was the Word"
  expect words_of("d(omi)n(u)s o’er to-day so--then") == "dominus oer today so then"
  expect words_of("he&she ⁊ þē λόγος 天地") == "he & she ⁊ þē λόγος 天 地"
}

test "a hyphen joins a word across a line or a page, but not across a space" {
  expect words_of("king- \r\n  dom sea- and land - war") == "kingdom sea and land war"
  expect words_of("[page 1] the king-\n[page 2]\ndom fell") == "the kingdom fell"
  expect pages_of("[page 1] the king-\n[page 2]\ndom fell") == "1:2 2:1"
}

test "pages may be blank, and words before the first marker get a page" {
  expect pages_of("a b [page 1r] c [PAGE 1v][page flyleaf  ii] d")
    == "unnumbered:2 1r:1 1v:0 flyleaf ii:1"
  expect pages_of("a b") == "unnumbered:2"
  expect pages_of("") == ""
  expect parse("[page 1] a [page 2] [page 3] b").page_at(1).name == "3"
}

test "illegible words take up positions, and notes don't" {
  expect words_of("a [illegible] b [illegible 2] c[illegible 1 word][...]") == "a ? b ? ? c ? ?"
  expect words_of("a [note in a later\nhand] b") == "a b"
}

test "a marker that isn't understood is refused, with its line" {
  expect parse("a\n[note\n]\n[ilegible]") fails BadMarker { line: 4, problem: :unknown_marker }
  expect parse("[]") fails BadMarker { problem: :unknown_marker, .. }
  expect parse("[page 1\n[page 2]") fails BadMarker { line: 1, problem: :unclosed_marker }
  expect parse("a [page") fails BadMarker { problem: :unclosed_marker, .. }
  expect parse("illegible]") fails BadMarker { problem: :stray_bracket, .. }
  expect parse(each("[page]", "[page \u{1b}]")) fails BadMarker { problem: :bad_page_name, .. }
  expect parse(each("[illegible 0]", "[illegible 3 lines]", "[illegible x]")) fails BadMarker {
    problem: :bad_count,
    ..,
  }

  expect parse("[illegible 2][illegible 999999]") fails BadMarker { problem: :too_illegible, .. }
}

table Piece | text: Str {
  word      | "wé"
  space     | " "
  hyphen    | "-"
  newline   | "\n"
  page      | "[page p]"
  illegible | "[illegible 2]"
  sign      | "&"
}

test "every word is on exactly one page" (pieces: List<Piece>) {
  parsed = parse(pieces.map(piece => piece.text).join(""))
  var next = 0
  for page in parsed.pages {
    expect page.span.start == next
    next = page.span.end
  }

  expect next == parsed.words.size
}

test "any text is read or refused" (text: Text) {
  _ = parse(text) catch _ { return }
}

test "a hyphen joins a word over a page marker in the middle of a line" {
  expect words_of("the king- [page 2] dom fell") == "the kingdom fell"
}

test "other forms of the hyphen, the line end and the apostrophe count as those" {
  expect words_of("to\u{2011}day king-\rdom ἀλλ\u{2bc} ἐγώ") == "today kingdom ἀλλ ἐγώ"
}

test "a character that's a word by itself keeps its accent" {
  expect words_of("⁊\u{304} か\u{3099}き x") == "⁊\u{304} か\u{3099} き x"
}

table Filler | text: Str     | is_break: Bool {
  space      | " "           | false
  tab        | "\t"          | false
  note       | "[note torn]" | false
  line_feed  | "\n"          | true
  cr         | "\r"          | true
  form_feed  | "\u{c}"       | true
  next_line  | "\u{85}"      | true
  separator  | "\u{2028}"    | true
  page       | "[page 2]"    | true
}

test "any hyphen joins a word over any break, however that's laid out" (fillers: List<Filler>) {
  between = fillers.map(filler => filler.text).join("")
  is_joined = fillers.any(filler => filler.is_break) or fillers.all(filler => filler is :note)
  for hyphen in ["-", "\u{2010}", "\u{2011}", "\u{ad}", "⸗", "¬"] {
    expect words_of("king{hyphen}{between}dom") == if is_joined { "kingdom" } else { "king dom" }
  }
}

test "every letter makes the same words, whether or not its accents are separate" {
  for code in 0xc0..0x10000 {
    letter = Char.of(u32(code)) else continue
    text = "a{letter}{letter}b"
    if unicode.category(letter).label[0] == 'L' and unicode.nfd(text) != text {
      expect words_of(unicode.nfd(text)) == unicode.nfd(words_of(text))
    }
  }
}
