// Counts how much of each page is matched.
import ./runs { Side }
import ./span { Span, coverage }
import ./strokes { Stroke }
import ./transcription { Page, Transcription }

pub data Tally { page: Page, matched: Int, illegible: Int }

// The share of the words that are matched. It's rounded down, so that 100 means every word.
pub fn percent(matched: Int, words: Int) -> Int? {
  claim (result is none) == (words <= 0)
  claim if result is some(share) and matched >= 0 {
    share * words <= matched * 100 < (share + 1) * words
  }

  if words > 0 { matched * 100 / words } else { none }
}

// A word is matched if a run of any stroke has it. It counts once, however many do.
spec fn is_in_stroke(at: Int, strokes: [Stroke], side: Side) -> Bool {
  any stroke in strokes {
    any run in stroke.passage.runs {
      start = if side is :a { run.a } else { run.b }
      start <= at < start + run.length
    }
  }
}

// There's a tally for each page, which counts just that page's matched and illegible words.
pub spec fn are_true(tallies: [Tally], text: Transcription, strokes: [Stroke], side: Side) -> Bool {
  tallies.size == text.pages.size and every index, tally in tallies {
    positions = range_list(tally.page.span.start, tally.page.span.end)
    tally.page == text.pages[index]
      and tally.matched == positions.count(at => is_in_stroke(at, strokes, side))
      and tally.illegible == positions.count(at => text.words.get(at) is some(none))
  }
}

pub fn count(text: Transcription, strokes: [Stroke], side: Side) -> List<Tally> {
  claim are_true(result, text, strokes, side)

  spans = strokes.flat_map(stroke => stroke.passage.runs.map(run => run.span(side)))
  is_matched = coverage(text.words.size, spans)
  prove every at in 0..text.words.size { is_matched[at] == is_in_stroke(at, strokes, side) }
  text.pages.map(page => tally_of(page, text.words, is_matched))
}

fn tally_of(page: Page, words: [Text?], is_matched: [Bool]) -> Tally {
  claim result.page == page and page.span.end <= is_matched.size
  claim result.matched
    == range_list(page.span.start, page.span.end).count(at => is_matched.get(at) == true)
  claim result.illegible
    == range_list(page.span.start, page.span.end).count(at => words.get(at) is some(none))

  Span { start, end } = page.span
  Tally {
    page,
    matched: is_matched[start..end].count(mark => mark),
    illegible: words[start..end].count(word => word is none),
  }
}
