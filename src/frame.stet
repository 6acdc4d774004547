// Where words lie on the plot, in pixels from its top left corner. Text a runs across, and text b
// runs down. Shapes are given along one text and across it, so the same code draws for both.
import markup
import ./runs { Side }
import ./span { Span }

const longest_axis = 760

// Both axes have the same scale, unless that would leave one of them shorter than this.
const shortest_axis = 300

pub data Axis { words: Size, pixels: Int } where words > 0

pub fn Axis.scale(self) -> F64 { F64(@pixels) / F64(@words) }

// Where the word at this position begins.
pub fn Axis.at(self, position: Int) -> F64 { F64(position) * @scale() }

pub fn Axis.extent(self, span: Span) -> (F64, F64) { (@at(span.start), @at(span.end)) }

pub data Frame { a: Axis, b: Axis }

pub fn Frame.new(words_in_a: Size, words_in_b: Size) -> Frame {
  require words_in_a > 0 and words_in_b > 0

  most = max(words_in_a, words_in_b)
  Frame { a: fitted_axis(words_in_a, most), b: fitted_axis(words_in_b, most) }
}

fn fitted_axis(words: Size, most: Size) -> Axis {
  Axis { words, pixels: max(longest_axis * words / most, shortest_axis) }
}

pub fn Frame.axis(self, side: Side) -> Axis {
  match side {
    :a => @a
    :b => @b
  }
}

// Turns a place along the text `side` and across it into x and y, or back again.
pub fn oriented<T: Copy>(side: Side, take along: T, take across: T) -> (T, T) {
  match side {
    :a => (along, across)
    :b => (across, along)
  }
}

fn number(pixels: F64) -> Text { pixels.to_fixed(2).trim_suffix(".00") }

// The path around a rectangle.
pub fn outline(side: Side, along: (F64, F64), across: (F64, F64)) -> Text {
  (x, y) = oriented(side, along, across)
  "M{number(x.0)} {number(y.0)}H{number(x.1)}V{number(y.1)}H{number(x.0)}Z"
}

// A line is a rectangle with no width.
pub fn rectangle(side: Side, along: (F64, F64), across: (F64, F64), class: Str) -> Html {
  "<path class='{class}' d='{outline(side, along, across)}'/>"
}

// Text that's centered on a point, and reads along the axis.
pub fn axis_text(side: Side, along: F64, across: F64, class: Str, text: Str) -> Html {
  (x, y) = oriented(side, along, across)
  turn = match side {
    :a => ""
    :b => " rotate(-90)"
  }

  transform = "translate({number(x)} {number(y)}){turn}"
  "<text class='{class}' transform='{transform}' dy='.35em' text-anchor='middle'>{text}</text>"
}

test "the axes share a scale, unless one text is very short" {
  expect Frame(1000, 500)
    == Frame { a: Axis { words: 1000, pixels: 760 }, b: Axis { words: 500, pixels: 380 } }
  expect Frame(1, 1000).a.pixels == 300
}
