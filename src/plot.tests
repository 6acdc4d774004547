import random
import ./comparison { Manuscript, compare }
import ./drawings { Shape, Written, comparison_of, drawn_pair, joined_words, shapes, svg_of }
import ./findings { Kind }
import ./samples { words }
import ./settings { Settings }
import ./spellings { Spellings, illegible }
import ./transcription

// The words from `start` up to `end`, which are all different.
fn text(start: Int, end: Int) -> Text { words(start, end).map(word => " w{word} ").join("") }

fn manuscript(name: Str, source: Str) -> Manuscript {
  Manuscript { name, text: transcription.parse(source) }
}

fn plotted(a: Manuscript, b: Manuscript) -> Text {
  draw(compare(a, b, Spellings.new(), Settings {}), 2)
}

fn plot_of(a: Str, b: Str) -> Text { plotted(manuscript("one", a), manuscript("two", b)) }

test "a stroke is drawn from the positions of its runs" {
  svg = plot_of(text(0, 76), text(20, 30) + text(33, 76))
  expect svg.contains("transform='scale(10 10)'")
  expect svg.contains(
    "d='M20 0l10 10M33 10l43 43'><title>53 words matched\none: unnumbered, words 21–76"
  )
}

test "a page's bar shows its matched and illegible shares" {
  svg = plot_of("[page 1r]{text(0, 36)}[page 1v]{text(36, 66)}[illegible 10]", text(0, 56))
  expect svg.contains("<title>1v: 20 of 40 words matched (50%)</title>")
  expect svg.contains("'matched bar' d='M0.75 -6H359.25V-46H0.75ZM360.75 -6H759.25V-26H360.75Z'")
  expect svg.contains("'illegible bar' d='M360.75 -26H759.25V-36H360.75Z'")
  expect svg.contains("class='illegible band' d='M660 0H760V560H660Z'")
}

test "pages are named where there's room" {
  expect plot_of("[page 1r] a [page 1v] b", "c").count("class='page'") == 3
  crowded = words(100, 600).map(page => "[page {page}] word").join(" ")
  expect 20 <= plot_of(crowded, "c").count("class='page'") <= 26
}

test "names can't add markup" {
  svg = plotted(manuscript("<b>&", "[page <i>]{text(0, 40)}"), manuscript("two", text(0, 20)))
  expect not svg.contains("<b>") and not svg.contains("<i>") and svg.contains("&lt;b&gt;&amp;")
}

test "omissions and moves are labeled, and the rest are counted" {
  short = text(20, 100) + text(140, 200) + text(230, 300) + text(0, 20) + text(315, 380)
  svg = plot_of(text(0, 380), short)
  expect svg.count(">omitted</text>") == 2 and svg.count(">moved</text>") == 1
  expect svg.contains(">two omits 40 words</text>") and svg.contains(">two omits 30 words</text>")
  expect svg.contains(">one: unnumbered, words 101–140</text>")
  expect svg.contains(">two: unnumbered, after word 80</text>")
  expect svg.contains("<title>two omits 15 words</title><path class='mark' d='M600 ")
  expect svg.contains("Marked but not labeled: 1 more.")
}

test "the key says when there's nothing to list" {
  expect plot_of(text(0, 40), text(0, 40)).contains("No omissions, moves or repeats were found.")
  expect plot_of(text(0, 40), text(50, 90)).contains("The texts share no passage.")
}

test "the strokes in the SVG join the same words, at the scale of the axes" (seed: u32) {
  (a, b) = drawn_pair(seed)
  svg = svg_of(a, b)
  drawn = shapes(svg)
  for (x, y) in joined_words(drawn) { expect a.words[x] == b.words[y] and a.words[x] != illegible }

  // No run is left out of the drawing, or drawn twice.
  var pairs = List<(Int, Int)>()
  for stroke in comparison_of(a, b).collation.strokes {
    for run in stroke.passage.runs {
      pairs += List.filled_by(run.length, at => (run.a + at, run.b + at))
    }
  }

  expect joined_words(drawn).sorted() == pairs.sorted()
  (width, height) = drawn[0].points[1]
  expect svg.contains("'scale({width / F64(a.words.size)} {height / F64(b.words.size)})'>\n")
}

// A stroke's title has a line for each text, in the order that they were named.
fn described(shape: Shape, is_swapped: Bool) -> Text {
  points = shape.points.map(((x, y)) => if is_swapped { (y, x) } else { (x, y) })
  "{shape.class} {points} {shape.text.lines().sorted()}"
}

fn key_of(svg: Str) -> Text { svg.cut_text("Largest differences").1 else panic("no key") }

test "swapping the texts mirrors every shape and label, and leaves the key alone" (seed: u32) {
  (a, b) = drawn_pair(seed)
  allowance = [1, 4, 50][seed % 3]
  (svg, swapped) = (svg_of(a, b, allowance), svg_of(b, a, allowance))
  expect shapes(swapped).map(shape => described(shape, true)).sorted()
    == shapes(svg).map(shape => described(shape, false)).sorted()
  expect key_of(swapped) == key_of(svg)
}

test "each finding is marked at its own words, and no omission's mark covers damage" (seed: u32) {
  (a, b) = drawn_pair(seed)
  drawn = shapes(svg_of(a, b))
  (width, height) = drawn[0].points[1]
  var expected = List<(Text, Int, Int, Int, Int)>()
  for finding in comparison_of(a, b).collation.findings {
    for piece in finding.pieces {
      (x, y) = if finding.side == :a {
        (piece, finding.opposite)
      } else {
        (finding.opposite, piece)
      }

      expected.push((finding.kind.name, x.start, y.start, x.end, y.end))
    }
  }

  var marks = List<(Text, Int, Int, Int, Int)>(), kind = ""
  for shape in drawn {
    if Kind.from_name(shape.class) is not none { kind = shape.class }
    if shape.class != "mark" { continue }
    xs = shape.points.map(point => word_at(point.0 / width, a))
    ys = shape.points.map(point => word_at(point.1 / height, b))
    marks.push((kind, xs[0], ys[0], xs[1], ys[1]))
    if kind == "omission" {
      expect not a.words[xs[0]..xs[1]].has(illegible) and not b.words[ys[0]..ys[1]].has(illegible)
    }
  }

  expect marks == expected
}

// The position that lies this far along a text's axis, where 1 is its end.
fn word_at(share: F64, source: Written) -> Int {
  (share * F64(source.words.size)).round().to_int() else panic("not a position")
}

// The texts of the plot's elements of one class.
fn texts_of(svg: Str, class: Str) -> List<Text> {
  shapes(svg).filter(shape => shape.class == class).map(shape => shape.text)
}

test "the key tells apart long names that end alike" {
  svg = plotted(
    manuscript("london-transcription", text(0, 200)),
    manuscript("oxford-transcription", text(0, 60) + text(100, 200)),
  )
  expect svg.contains(">oxford-transc… omits 40 words<")
  expect svg.contains(">london-transc…: unnumbered, words 61–100<")
}

test "an axis tells apart long page names that begin alike" {
  svg = plot_of("[page Add MS 37049 f. 12r] a [page Add MS 37049 f. 12v] b", "[page 1] c")
  expect texts_of(svg, "page") == ["… 37049 f. 12r", "… 37049 f. 12v", "1"]
}

// Two names that differ in one place, which may be far from either end.
fn similar_names(edit rng: random.Rng) -> List<Text> {
  letter = ["x", "é", "写"][rng.below(3)]
  (start, end) = ("m" + letter.repeat(rng.below(40)), letter.repeat(rng.below(40)))
  ["{start}a{end}", "{start}{["b", "", "aa"][rng.below(3)]}{end}"]
}

test "different names never look the same, on an axis or in the key" (seed: u32) {
  var rng = random.new(seed)
  (names, pages) = (similar_names(edit rng), similar_names(edit rng))
  svg = plotted(
    manuscript(names[0], "[page {pages[0]}]{text(0, 40)}[page {pages[1]}]{text(40, 80)}"),
    manuscript(names[1], text(0, 40)),
  )
  for class in ["name", "page"] { expect texts_of(svg, class)[0] != texts_of(svg, class)[1] }
  in_key = key_of(svg).split('>').filter_map(part => {
    (name, some(_)) = part.cut(':') else return none
    Text(name)
  })

  expect in_key.size == 2 and in_key[0] != in_key[1]
}

test "the key is widened for a headline with two counts" {
  short = manuscript("oxford-transcription", text(0, 3000))
  (opening, closing) = (text(0, 2000) + text(100, 1300), text(2000, 3000))
  plain = plotted(manuscript("london-transcription", opening + closing), short)
  expect plain.contains("width='1260'") and plain.contains(">london-transc… repeats 1,200 words<")

  svg = plotted(manuscript("london-transcription", opening + "one two" + closing), short)
  expect svg.contains(">london-transc… repeats 1,200 words, of 1,202 that oxford-transc… lacks<")
  expect svg.contains("width='1436'")
}

test "a short omission has the same mark, and shares the omissions' labels" {
  lacking = text(0, 100) + text(140, 200) + text(205, 300) + text(308, 380)
  (one, two) = (manuscript("one", text(0, 380)), manuscript("two", lacking))
  svg = draw(compare(one, two, Spellings.new(), Settings {}, 4), 2)
  expect svg.count(">omitted</text>") == 2 and svg.contains("Marked but not labeled: 1 more.")
  expect svg.contains(">two omits 40 words</text>") and svg.contains(">two omits 8 words</text>")
  expect svg.contains(
    "<g class='omission'><title>two omits 5 words</title><path class='mark' d='M400 320H410V320H400Z'/>"
  )
}
