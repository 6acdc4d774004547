// Draws one text's axis: its pages, a bar for how much of each is matched, and its illegible words.
import markup
import unicode
import ./comparison { Comparison }
import ./frame { Frame, axis_text, rectangle }
import ./runs { Side }
import ./tallies { Tally, percent }

// Bars grow outward from just beside the plot.
const bar_base = -6.0
const bar_height = 40.0
const bar_top = bar_base - bar_height

fn bar(frame: Frame, side: Side, tally: Tally) -> Html {
  words = tally.page.span.length()
  share = percent(tally.matched, words) else return ""

  axis = frame.axis(side)
  (start, end) = axis.extent(tally.page.span)
  inset = if end - start >= 5.0 { 0.75 } else { 0.0 }
  along = (start + inset, end - inset)
  matched = bar_base - bar_height * F64(tally.matched) / F64(words)
  illegible = matched - bar_height * F64(tally.illegible) / F64(words)

  var parts: List<Html> = [rectangle(side, along, (bar_base, bar_top), "unmatched")]
  parts.push(rectangle(side, along, (bar_base, matched), "matched"))
  if tally.illegible > 0 {
    parts.push(rectangle(side, along, (matched, illegible), "illegible"))
  }

  title = "{tally.page.name}: {tally.matched} of {words} words matched ({share}%)"
  "<g><title>{title}</title>{parts}</g>\n"
}

// Names as many pages as there's room for, and rules off as many as can be told apart.
fn page_marks(frame: Frame, side: Side, tallies: [Tally]) -> List<Html> {
  axis = frame.axis(side)
  depth = F64(frame.axis(side.other()).pixels)
  var marks = List<Html>(), named_up_to = -F64.infinity(), ruled_up_to = 0.0
  for tally in tallies {
    if tally.page.span.length() == 0 { continue }
    (start, end) = axis.extent(tally.page.span)
    if start - ruled_up_to >= 12.0 {
      marks.push(rectangle(side, (start, start), (0.0, depth), "rule"))
      ruled_up_to = start
    }

    name = unicode.truncate(tally.page.name, 14)
    middle = (start + end) / 2.0
    half_width = 3.5 * F64(unicode.display_width(name)) + 5.0
    if middle - half_width >= named_up_to {
      marks.push(rectangle(side, (middle, middle), (bar_top, bar_top - 4.0), "tick"))
      marks.push(axis_text(side, middle, bar_top - 13.0, "page", name))
      named_up_to = middle + half_width
    }
  }

  marks
}

fn illegible_bands(frame: Frame, side: Side, words: [Text?]) -> List<Html> {
  axis = frame.axis(side)
  across = (0.0, F64(frame.axis(side.other()).pixels))
  var bands = List<Html>(), start = 0
  for stretch in words.chunks_by(word => word is none) {
    end = start + stretch.size
    if stretch[0] is none {
      bands.push(rectangle(side, (axis.at(start), axis.at(end)), across, "illegible band"))
    }

    start = end
  }

  bands
}

pub fn draw(comparison: Comparison, frame: Frame, side: Side) -> Html {
  manuscript = comparison.manuscript(side)
  tallies = comparison.tallies(side)
  middle = F64(frame.axis(side).pixels) / 2.0
  var parts = illegible_bands(frame, side, manuscript.text.words)
  parts += tallies.map(tally => bar(frame, side, tally))
  parts += page_marks(frame, side, tallies)
  parts.push(
    axis_text(side, middle, bar_top - 54.0, "name", unicode.truncate_start(manuscript.name, 32))
  )
  parts.push(axis_text(side, middle, bar_top - 35.0, "note", manuscript.summary(tallies)))
  "<g>{parts}</g>\n"
}
