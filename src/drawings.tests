// Draws pairs of transcriptions, plots them, and reads the shapes back out of the SVG.
import random
import ./comparison { Comparison, Manuscript, compare }
import ./plot
import ./samples { blot, joined, miscopied, prose }
import ./settings { Settings }
import ./span { Span }
import ./spellings { illegible }
import ./transcription

// A transcription, with the words and pages that it was written from.
pub data Written { name: Text, source: Text, words: List<Int>, pages: List<Span> }

// Word 1 is written as w1, W1 or v1.
const spelling_list = "w1, v1\nv2, w2\nw3, v3"

fn spelled(edit rng: random.Rng, word: Int) -> Text {
  if word == illegible { return "[illegible]" }
  "{["w", "W", "v"][rng.below(if word <= 3 { 3 } else { 2 })]}{word}"
}

// Some pages are blank, and some are thinner than a pixel.
fn written(edit rng: random.Rng, name: Str, words: [Int]) -> Written {
  var source = "", pages = List<Span>(), start = 0
  longest = [3, 40, 400][rng.below(3)]
  while start < words.size {
    end = min(start + rng.below(longest), words.size)
    source.add("[page p{pages.size}]")
    for word in words[start..end] { source.add(" {spelled(edit rng, word)}") }
    pages.push(Span { start, end })
    start = end
  }

  Written { name, source, words, pages }
}

// A copy that loses, moves, repeats, rewrites and blots some leaves.
fn recopied(edit rng: random.Rng, leaves: [List<Int>]) -> List<Int> {
  var kept = copy leaves
  for _ in 0..rng.below(4) {
    (at, to) = (rng.below(kept.size), rng.below(kept.size))
    match rng.below(5) {
      0 => kept[at].truncate(1)
      1 => kept.swap(at, to)
      2 => kept.insert(to, kept[at])
      3 => kept[at] = prose(edit rng, kept[at].size)
      else => kept[at] = blot(rng.between(1, 40))
    }
  }

  joined(kept)
}

// One text may be far shorter than the other, or have just the same words.
pub fn drawn_pair(seed: u32) -> (Written, Written) {
  var rng = random.new(seed)
  leaves = List.filled_by(rng.between(1, 12), _ => prose(edit rng, rng.between(1, 80)))
  (a, b) = (recopied(edit rng, leaves), recopied(edit rng, leaves))
  other = match rng.below(8) {
    0 => copy a
    1 => copy b[..b.size / 4 + 1]
    else => miscopied(edit rng, b) + [9999]
  }

  (written(edit rng, "one", a), written(edit rng, "two", other))
}

pub fn comparison_of(a: Written, b: Written) -> Comparison {
  first = Manuscript { name: a.name, text: transcription.parse(a.source) }
  second = Manuscript { name: b.name, text: transcription.parse(b.source) }
  compare(first, second, spellings.parse(spelling_list), Settings {})
}

pub fn svg_of(a: Written, b: Written, labels: Int = 4) -> Text {
  plot.draw(comparison_of(a, b), labels)
}

// A path's numbers are in pairs. Other elements have one pair, which is their place or their scale.
pub data Shape { class: Text, points: List<(F64, F64)>, text: Text }

fn attribute(tag: Str, name: Str) -> Text {
  (_, some(rest)) = tag.cut_text(" {name}='") else return ""
  rest.cut('\'').0
}

fn numbers(text: Str) -> List<F64> {
  separators = ascii_set_where(c => not c.is_digit() and c != '.' and c != '-')
  text.split_in(separators).filter_map(part => part.to_float())
}

fn points(tag: Str) -> List<(F64, F64)> {
  path = attribute(tag, "d")
  values = if path.has('H') {
    path.split('Z').list().flat_map(box => copy numbers(box).first_items(4))
  } else if path.is_empty() {
    copy numbers(attribute(tag, "transform")).first_items(2)
  } else {
    numbers(path)
  }

  List.filled_by(values.size / 2, at => (values[2 * at], values[2 * at + 1]))
}

// The elements of the plot and its margins, without the key. A rectangle is given by two corners.
pub fn shapes(svg: Str) -> List<Shape> {
  (_, some(rest)) = svg.cut_text("<g transform='translate(130 130)'>") else panic("no plot")
  rest.cut_text("<g transform='translate(").0.split('<').filter_map(element => {
    (tag, some(text)) = element.cut('>') else return none
    if tag.starts_with("/") { return none }
    Shape { class: attribute(tag, "class"), points: points(tag), text }
  })
}

// The pairs of positions that the strokes join.
pub fn joined_words(drawn: [Shape]) -> List<(Int, Int)> {
  var pairs = List<(Int, Int)>()
  for stroke in drawn.filter(shape => shape.class.starts_with("stroke")) {
    for at in 0..stroke.points.size by 2 {
      ((x, y), (across, down)) = (stroke.points[at], stroke.points[at + 1])
      expect across == down and x == x.floor() and y == y.floor()
      for step in 0..whole(across) { pairs.push((whole(x) + step, whole(y) + step)) }
    }
  }

  pairs
}

fn whole(number: F64) -> Int { number.to_int() else panic("not a position") }
