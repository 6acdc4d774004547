// Reads a transcription: running text, with markers in square brackets.
import unicode
import ./span { Span }

// A few bytes of marker can ask for any number of words, and each of them takes memory.
const max_illegible_words = 1_000_000

pub data Page { name: Text, span: Span }

pub type Transcription {
  pub readonly words: List<Text?>,  // An illegible word is none.
  pub readonly pages: List<Page>,
}
  // The pages are in order, and each word is on exactly one.
  claim (@pages.first()?.span.start else 0) == 0 and (@pages.last()?.span.end else 0) == @words.size
  claim every at in 1..@pages.size { @pages[at - 1].span.end == @pages[at].span.start }

pub table Problem | message: Str {
  unclosed_marker | "this [ is never closed"
  stray_bracket   | "this ] closes no marker"
  unknown_marker  | "expected [page NAME], [illegible], [illegible COUNT] or [note TEXT]"
  bad_page_name   | "a page needs a printable name, as in [page 12r]"
  bad_count       | "expected a number of words from 1 up, as in [illegible 40]"
  too_illegible   | "more than 1,000,000 words are marked illegible"
}

pub data BadMarker { line: Int, problem: Problem }

type Marker = page(Text) | illegible(Int) | note

fn parse_marker(inside: Str) -> Marker {
  parts = unicode.words(inside)
  keyword = parts.first() else fail Problem.unknown_marker
  match keyword.lower_ascii()[..] {
    "page" => {
      name = parts[1..].join(" ")
      if name.is_empty() or name.chars.any(c => c.is_unsafe_to_print()) {
        fail Problem.bad_page_name
      }

      :page(name)
    }
    "illegible" => :illegible(parse_count(parts[1..]))
    "..." | "…" if parts.size == 1 => :illegible(1)
    "note" | "note:" => :note
    else => fail Problem.unknown_marker
  }
}

// A stretch of unknown length takes up one position.
fn parse_count(parts: [Str]) -> Int {
  match parts {
    [] => 1
    [digits] | [digits, "word" | "words"] => {
      count = digits.to_int() else fail Problem.bad_count
      if count < 1 { fail Problem.bad_count }
      count
    }
    else => fail Problem.bad_count
  }
}

// What a character does to the word around it.
type Effect = letter | accent | whole_word | hyphen | silent | space | line_end | separator

fn effect_of(c: Char) -> Effect {
  match c {
    'a'..='z' | 'A'..='Z' => return :letter
    '&' | '⁊' => return :whole_word
    '-' | '\u{2010}' | '\u{2011}' | '\u{ad}' | '⸗' | '¬' => return :hyphen
    '\'' | '’' | '\u{2bc}' | '(' | ')' | '<' | '>' | '⟨' | '⟩' => return :silent
    '\n'..='\r' | '\u{85}' | '\u{2028}' | '\u{2029}' => return :line_end
    else => if c.is_space() { return :space }
  }

  // Chinese and Japanese have no spaces, so they're compared a character at a time.
  if unicode.script(c) is :han | :hiragana | :katakana { return :whole_word }

  // Medievalists' fonts keep their abbreviations in the private use area.
  category = unicode.category(c)
  if category is :private_use or category.label[0] is 'L' | 'N' { return :letter }
  if category.label[0] == 'M' { return :accent }
  if category is :format and c != '\u{200b}' { :silent } else { :separator }
}

// Digits count as letters. A sign for "and" is a word, but has no letters.
pub fn is_letter(c: Char) -> Bool { effect_of(c) is :letter | :whole_word and c is not '&' | '⁊' }

pub fn is_accent(c: Char) -> Bool { effect_of(c) is :accent }

type Reader {
  words: List<Text?> = [],
  page_starts: List<(Text, Size)> = [],
  illegible_count: Int = 0,
  word: Text = "",  // The word that's being read.
  held: Held = :nothing,
}

// What came last in the word that's being read. A hyphen holds it open over the end of a line or a
// page, and a character that's a word by itself may still get an accent.
type Held = nothing | hyphen | hyphen_and_space | hyphen_and_break | whole_word

fn Reader.end_word(edit self) {
  if not @word.is_empty() { @words.push(replace(edit @word, "")) }
  @held = :nothing
}

fn Reader.is_hyphenated(self) -> Bool { @held is :hyphen | :hyphen_and_space | :hyphen_and_break }

fn Reader.read_char(edit self, c: Char) {
  match effect_of(c) {
    :accent if @held is :whole_word => @word.push_char(c)
    :letter | :accent => {
      if @held is :hyphen_and_space | :whole_word { @end_word() }
      @word.push_char(c)
      @held = :nothing
    }
    :whole_word => {
      @end_word()
      @word.push_char(c)
      @held = :whole_word
    }
    :hyphen => if @held is :nothing { @held = :hyphen } else { @end_word() }
    :space => match @held {
      :nothing | :whole_word => @end_word()
      :hyphen => @held = :hyphen_and_space
      :hyphen_and_space | :hyphen_and_break => {}
    }
    :line_end => if @is_hyphenated() { @held = :hyphen_and_break } else { @end_word() }
    :separator => @end_word()
    :silent => {}
  }
}

fn Reader.read_marker(edit self, marker: Marker) {
  match marker {
    // A word that runs over the page belongs to the page that it starts on.
    :page(name) => {
      @page_starts.push((name, @words.size + if @word.is_empty() { 0 } else { 1 }))
      if @is_hyphenated() { @held = :hyphen_and_break }
    }
    :illegible(count) => {
      if count > max_illegible_words - @illegible_count { fail Problem.too_illegible }
      @illegible_count += count
      @end_word()
      @words.grow_by(count, none)
    }
    :note => {}
  }
}

fn Reader.finish(take self) -> Transcription {
  @end_word()
  first_marked = @page_starts.first()?.1 else @words.size
  if first_marked > 0 { @page_starts.insert(0, ("unnumbered", 0)) }

  var pages = List<Page>()
  for index, (name, start) in @page_starts {
    end = @page_starts.get(index + 1)?.1 else @words.size
    pages.push(Page { name, span: Span { start, end } })
  }

  Transcription { words: @words, pages }
}

pub fn parse(text: Str) -> Transcription {
  var reader = Reader {}, line = 1, marker_end = 0
  for (at, c) in unicode.char_indices(text) {
    if at >= marker_end {
      match c {
        '[' => {
          (inside, some(_)) = text[at + 1..].cut(']')
            else fail BadMarker { line, problem: :unclosed_marker }
          if inside.has('[') { fail BadMarker { line, problem: :unclosed_marker } }
          reader.read_marker(parse_marker(inside)) catch problem {
            fail BadMarker { line, problem }
          }

          marker_end = at + inside.size + 2
        }
        ']' => fail BadMarker { line, problem: :stray_bracket }
        else => reader.read_char(c)
      }
    }

    if c == '\n' { line += 1 }
  }

  reader.finish()
}

// Returns the page that a word is on.
pub fn Transcription.page_at(self, position: Size) -> read Page {
  require position < @words.size
  claim result.span.start <= position < result.span.end

  @pages[@pages.partition_point(page => page.span.end <= position)]
}
