// Draws one text's axis: its pages, a bar for how much of each is matched, and its illegible words.
import markup
import unicode
import ./comparison { Comparison }
import ./frame { Frame, axis_text, outline, rectangle }
import ./names
import ./runs { Side }
import ./tallies { Tally, percent }

// Bars grow outward from just beside the plot.
const bar_base = -6.0
const bar_height = 40.0
const bar_top = bar_base - bar_height

// Each color is one path for all pages, or bars that are thinner than a pixel would look pale.
fn bars(frame: Frame, side: Side, tallies: [Tally]) -> Html {
  var pages = List<Html>(), matched = "", illegible = ""
  for tally in tallies {
    words = tally.page.span.length()
    share = percent(tally.matched, words) else continue
    (start, end) = frame.axis(side).extent(tally.page.span)
    inset = if end - start >= 5.0 { 0.75 } else { 0.0 }
    along = (start + inset, end - inset)

    title = "{tally.page.name}: {tally.matched} of {words} words matched ({share}%)"
    pages.push(
      "<g><title>{title}</title>{rectangle(side, along, (bar_base, bar_top), "unmatched")}</g>\n"
    )

    matched_top = bar_base - bar_height * F64(tally.matched) / F64(words)
    illegible_top = matched_top - bar_height * F64(tally.illegible) / F64(words)
    matched.add(outline(side, along, (bar_base, matched_top)))
    if tally.illegible > 0 {
      illegible.add(outline(side, along, (matched_top, illegible_top)))
    }
  }

  "{pages}<path class='matched bar' d='{matched}'/><path class='illegible bar' d='{illegible}'/>\n"
}

// Names as many pages as there's room for, and rules a line where each of those begins.
fn page_marks(frame: Frame, side: Side, tallies: [Tally]) -> List<Html> {
  axis = frame.axis(side)
  depth = F64(frame.axis(side.other()).pixels)
  var marks = List<Html>(), named_up_to = -F64.infinity()
  page_names = names.shortened(tallies.map(tally => tally.page.name), 14, :start)
  for index, tally in tallies {
    if tally.page.span.length() == 0 { continue }
    (start, end) = axis.extent(tally.page.span)
    name = page_names[index]
    middle = (start + end) / 2.0
    half_width = 3.5 * F64(unicode.display_width(name)) + 7.0
    if middle - half_width >= named_up_to {
      marks.push(rectangle(side, (start, start), (0.0, depth), "rule"))
      marks.push(rectangle(side, (middle, middle), (bar_top, bar_top - 4.0), "tick"))
      marks.push(axis_text(side, middle, bar_top - 13.0, "page", name))
      named_up_to = middle + half_width
    }
  }

  marks
}

fn illegible_bands(frame: Frame, side: Side, words: [Text?]) -> List<Html> {
  axis = frame.axis(side)
  across = (0.0, F64(frame.axis(side.other()).pixels))
  var bands = List<Html>(), start = 0
  for stretch in words.chunks_by(word => word is none) {
    end = start + stretch.size
    if stretch[0] is none {
      bands.push(rectangle(side, (axis.at(start), axis.at(end)), across, "illegible band"))
    }

    start = end
  }

  bands
}

pub fn draw(comparison: Comparison, frame: Frame, side: Side) -> Html {
  manuscript = comparison.manuscript(side)
  tallies = comparison.tallies(side)
  middle = F64(frame.axis(side).pixels) / 2.0
  var parts = illegible_bands(frame, side, manuscript.text.words)
  parts.push(bars(frame, side, tallies))
  parts += page_marks(frame, side, tallies)
  parts.push(axis_text(side, middle, bar_top - 54.0, "name", comparison.short_name(side, 32)))
  parts.push(axis_text(side, middle, bar_top - 35.0, "note", manuscript.summary(tallies)))
  "<g>{parts}</g>\n"
}
