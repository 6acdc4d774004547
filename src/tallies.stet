// Counts how much of each page is matched.
import ./collation { Stroke }
import ./runs { Side }
import ./span { Span, coverage }
import ./transcription { Page, Transcription }

pub data Tally { page: Page, matched: Int, illegible: Int }

// The share of the words that are matched. It's rounded down, so that 100 means every word.
pub fn percent(matched: Int, words: Int) -> Int? {
  if words > 0 { matched * 100 / words } else { none }
}

// A word is matched if a run of any stroke has it. It counts once, however many do.
pub fn count(text: Transcription, strokes: [Stroke], side: Side) -> List<Tally> {
  spans = strokes.flat_map(stroke => stroke.passage.runs.map(run => run.span(side)))
  is_matched = coverage(text.words.size, spans)
  text.pages.map(page => {
    Span { start, end } = page.span
    Tally {
      page,
      matched: is_matched[start..end].count(mark => mark),
      illegible: text.words[start..end].count(word => word is none),
    }
  })
}
