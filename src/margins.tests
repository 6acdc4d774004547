import ./drawings { Shape, drawn_pair, joined_words, shapes, svg_of }
import ./frame { oriented }
import ./spellings { illegible }

// A rectangle's ends along one text's axis, and its distances from the plot.
data Bar { start: F64, end: F64, near: F64, far: F64 }

// A text's bars are above the plot or to its left, so just theirs lie wholly on that side.
fn bars_of(drawn: [Shape], class: Str, side: Side) -> List<Bar> {
  corners = drawn.filter(shape => shape.class == class).flat_map(shape => shape.points)
  corners.chunks(2).filter_map(pair => {
    (start, near) = oriented(side, pair[0].0, pair[0].1)
    (end, far) = oriented(side, pair[1].0, pair[1].1)
    if near < 0.0 { Bar { start, end, near: -near, far: -far } } else { none }
  })
}

// The SVG has two decimal places.
fn is_near(drawn: F64, exact: F64) -> Bool { (drawn - exact).abs() <= 0.0051 }

test "each page's bar shows the share of its words that the strokes cover" (seed: u32) {
  (a, b) = drawn_pair(seed)
  drawn = shapes(svg_of(a, b))
  var titles = List<Text>()
  for side in Side.all {
    text = if side == :a { a } else { b }
    covered = Set.of(joined_words(drawn).map(((x, y)) => oriented(side, x, y).0))
    corner = drawn[0].points[1]
    scale = oriented(side, corner.0, corner.1).0 / F64(text.words.size)
    (pages, matched) = (bars_of(drawn, "unmatched", side), bars_of(drawn, "matched bar", side))
    var blots = bars_of(drawn, "illegible bar", side).reversed(), at = 0
    for number, span in text.pages {
      size = span.length()
      if size == 0 { continue }
      count = covered.count(word => span.start <= word < span.end)
      titles.push("p{number}: {count} of {size} words matched ({count * 100 / size}%)")

      // A bar is centered on its page, and leaves at most a pixel free at either end.
      page = pages[at]
      expect is_near((page.start + page.end) / 2.0, F64(span.start + span.end) / 2.0 * scale)
      expect -0.011 <= F64(size) * scale - (page.end - page.start) <= 2.0 and page.start < page.end

      height = page.far - page.near
      expect height == 40.0 and matched[at] == Bar { ..page, far: matched[at].far }
      expect is_near(matched[at].far, page.near + height * F64(count) / F64(size))
      lost = text.words[span.start..span.end].count(word => word == illegible)
      if lost > 0 {
        blot = blots.pop() else panic("no bar for the illegible words")
        expect blot == Bar { ..page, near: matched[at].far, far: blot.far } and blot.far <= page.far
        expect is_near(blot.far, page.near + height * F64(count + lost) / F64(size))
      }

      at += 1
    }

    expect pages.size == at and matched.size == at and blots.is_empty()
  }

  expect drawn.map(shape => shape.text).filter(text => text.ends_with("%)")) == titles
}
