// Two named transcriptions with their collation, and the wording that describes it to a reader.
import ./collation { Collation, collate }
import ./findings { Finding }
import ./names
import ./runs { Side }
import ./settings { Settings, Short }
import ./span { Span }
import ./spellings { Spellings, swapping_keeps_numbers }
import ./tallies { Tally, are_true, percent }
import ./transcription { Transcription }

pub data Manuscript { name: Text, text: Transcription }
pub data Comparison { a: Manuscript, b: Manuscript, collation: Collation }

pub fn compare(
  take a: Manuscript,
  take b: Manuscript,
  spellings: Spellings,
  settings: Settings,
  short: Short? = none,
) -> Comparison {
  claim terminates
  claim result.a == old a and result.b == old b

  // A stroke joins legible words that are spellings of one word, at just the places that it gives.
  claim every stroke in result.collation.strokes {
    every run in stroke.passage.runs {
      every at in run.a..run.a + run.length {
        result.a.text.words.get(at) is some(some(one))
          and result.b.text.words.get(at - run.a + run.b) is some(some(other))
          and spellings.representative(one) == spellings.representative(other)
      }
    }
  }

  (words_of_a, words_of_b) = spellings.number_words(a.text.words, b.text.words)
  Comparison { collation: collate(words_of_a, words_of_b, settings, short), a, b }
}

// Swapping the manuscripts mirrors the collation. If they have the same words, it doesn't change,
// and is its own mirror image.
pub proof fn swapping_mirrors(
  a: Manuscript,
  b: Manuscript,
  spellings: Spellings,
  settings: Settings,
  short: Short?,
) {
  claim if compare(a, b, spellings, settings, short) returns one
      and compare(b, a, spellings, settings, short) returns other {
    other.collation == one.collation.mirrored()
      or (other.collation == one.collation and one.collation.is_symmetric())
  }

  swapping_keeps_numbers(spellings, a.text.words, b.text.words)
  if spellings.number_words(a.text.words, b.text.words) returns (first, second)
      and first != second {
    collation.swapping_mirrors(first, second, settings, short)
  }
}

pub fn Comparison.manuscript(self, side: Side) -> read Manuscript {
  match side {
    :a => @a
    :b => @b
  }
}

// A manuscript's name may be a path, so its end usually matters most.
pub fn Comparison.short_name(self, side: Side, width: Int) -> Text {
  names.shortened([@manuscript(side).name, @manuscript(side.other()).name], width, :end)[0]
}

pub fn Comparison.tallies(self, side: Side) -> List<Tally> {
  claim are_true(result, if side is :a { @a.text } else { @b.text }, @collation.strokes, side)

  tallies.count(@manuscript(side).text, @collation.strokes, side)
}

pub fn words_text(count: Int) -> Text {
  "{count.with_commas()} {if count == 1 { "word" } else { "words" }}"
}

pub fn Manuscript.summary(self, tallies: [Tally]) -> Text {
  size = @text.words.size
  share = percent(tallies.sum(tally => tally.matched), size) else return "no words"
  "{words_text(size)} on {@text.pages.size.with_noun("page", "pages")}, {share}% matched"
}

// Readers count words from 1, and a range includes its last word.
pub fn Manuscript.location(self, span: Span) -> Text {
  if span.end == 0 { return "at the start" }

  last_page = @text.page_at(span.end - 1).name
  if span.length() == 0 { return "{last_page}, after word {span.end}" }
  if span.length() == 1 { return "{last_page}, word {span.end}" }

  first_page = @text.page_at(span.start).name
  pages = if first_page == last_page { first_page } else { "{first_page}–{last_page}" }
  "{pages}, words {span.start + 1}–{span.end}"
}

// The first few words, by which a scholar would know the stretch.
pub fn Manuscript.incipit(self, span: Span) -> Text {
  @text.words[span.start..span.end].first_items(6).map(word => word else "[…]").join(" ") + " …"
}

// Says what a finding is, given the names of its own text and of the other.
pub fn headline(finding: Finding, ours: Str, theirs: Str) -> Text {
  words = words_text(finding.word_count())
  match finding.kind {
    :omission => "{theirs} omits {words}"
    :move => "{words} moved"
    :repeat => match finding.stretch {
      some(stretch) =>
        "{ours} repeats {words}, of {stretch.word_count.with_commas()} that {theirs} lacks"
      none => "{ours} repeats {words}"
    }
    :divergence => "{words} differ"
    :unreadable => "{words} unmatched: {theirs} is illegible"
  }
}
