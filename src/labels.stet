// Chooses which findings to label, and finds room for their labels.
//
// A label is placed along its finding's own text and across it, and keeps clear whichever way round
// the plot is drawn. So swapping the texts mirrors the labels too.
import ./collation { Collation }
import ./findings { Finding, Kind }
import ./frame { Frame, oriented }
import ./span { Span }

pub const label_width = 104
pub const label_height = 34

// In whole pixels, as x and y.
pub type Point = (Int, Int)

// `number` is the finding's place among all of them, as in the report. If the plot is full, a
// label has no center, and just its number is drawn, at the anchor.
pub data Label { number: Int, finding: Finding, anchor: Point, center: Point? }

// Each group has its own allowance, so that other findings can't crowd out omissions or moves.
type Group = omissions | moves | others

table group_of(kind: Kind) -> Group {
  :omission                             => :omissions
  :move                                 => :moves
  :repeat or :divergence or :unreadable => :others
}

const cell_size = 8
const clearance = label_width / 2 + 4

fn cell_of(point: Point) -> Point { (point.0 / cell_size, point.1 / cell_size) }

// What's already on the plot.
type Canvas {
  frame: Frame,
  inked_cells: Set<Point> = Set(),
  anchors: List<Point> = [],
  centers: List<Point> = [],
}

fn Canvas.ink_line(edit self, from: Point, to: Point) {
  for point in points_along(from, to) { @inked_cells.add(cell_of(point)) }
}

fn Canvas.ink_diagonal(edit self, in_a: Span, in_b: Span) {
  @ink_line(point_at(@frame, in_a.start, in_b.start), point_at(@frame, in_a.end, in_b.end))
}

fn points_along(from: Point, to: Point) -> List<Point> {
  (dx, dy) = (to.0 - from.0, to.1 - from.1)
  steps = max(dx.abs(), dy.abs()) / 4 + 1
  List.filled_by(steps + 1, step => (from.0 + dx * step / steps, from.1 + dy * step / steps))
}

// Whether two points are less than a box apart, with the box lying either way.
fn is_within(one: Point, other: Point, width: Int, height: Int) -> Bool {
  (dx, dy) = ((one.0 - other.0).abs(), (one.1 - other.1).abs())
  max(dx, dy) < width and min(dx, dy) < height
}

fn Canvas.has_room(self, center: Point) -> Bool {
  clearance <= center.0 <= @frame.a.pixels - clearance
    and clearance <= center.1 <= @frame.b.pixels - clearance
    and not @anchors.any(anchor => is_within(center, anchor, clearance + 16, label_height))
    and not @centers.any(other => is_within(center, other, label_width + 6, label_height + 6))
}

// Roughly how much a label would hide, or its leader line cross.
fn Canvas.clutter(self, anchor: Point, center: Point) -> Int {
  var count = points_along(anchor, center).count(point => {
    @inked_cells.has(cell_of(point))
      or @centers.any(other => is_within(point, other, label_width / 2, label_height / 2))
  })

  for x in (center.0 - clearance) / cell_size..=(center.0 + clearance) / cell_size {
    for y in (center.1 - clearance) / cell_size..=(center.1 + clearance) / cell_size {
      middle = (x * cell_size + cell_size / 2, y * cell_size + cell_size / 2)
      is_covered = is_within(middle, center, clearance + cell_size, label_height / 2 + cell_size)
      if is_covered and @inked_cells.has((x, y)) { count += 1 }
    }
  }

  count
}

// Tries a grid of places, for the best balance of nearness and clutter. A full plot has none.
fn Canvas.best_center(self, finding: Finding, anchor: Point) -> Point? {
  var best: (Int, Point)? = none
  for across in 0..@frame.axis(finding.side.other()).pixels by 10 {
    for along in 0..@frame.axis(finding.side).pixels by 10 {
      center = oriented(finding.side, along, across)
      if not @has_room(center) { continue }
      distance = ((center.0 - anchor.0).pow(2) + (center.1 - anchor.1).pow(2)).isqrt()
      if best is some((least, _)) and distance >= least { continue }
      cost = distance + 25 * @clutter(anchor, center)
      if best is none or best is some((least, _)) and cost < least { best = (cost, center) }
    }
  }

  best?.1
}

fn point_at(frame: Frame, a: Int, b: Int) -> Point {
  (a * frame.a.pixels / frame.a.words, b * frame.b.pixels / frame.b.words)
}

fn middle(span: Span) -> Int { (span.start + span.end) / 2 }

fn choose(collation: Collation, frame: Frame, allowance: Int) -> List<Label> {
  var labels = List<Label>(), counts = Map<Group, Int>()
  for index, finding in collation.findings {
    edit count = counts.get_or_insert(group_of(finding.kind), 0)
    if count >= allowance { continue }
    count += 1
    anchor = point_at(frame, middle(finding.span(:a)), middle(finding.span(:b)))
    labels.push(Label { number: index + 1, finding, anchor, center: none })
  }

  labels
}

// Labels the largest `allowance` findings of each group, largest first.
pub fn place(collation: Collation, frame: Frame, allowance: Int) -> List<Label> {
  var canvas = Canvas { frame }
  for stroke in collation.strokes {
    canvas.ink_diagonal(stroke.passage.span(:a), stroke.passage.span(:b))
  }

  for finding in collation.findings { canvas.ink_diagonal(finding.span(:a), finding.span(:b)) }

  var labels = choose(collation, frame, allowance)
  canvas.anchors = labels.map(label => label.anchor)
  for edit label in labels {
    label.center = canvas.best_center(label.finding, label.anchor)
    if label.center is some(center) {
      canvas.centers.push(center)
      canvas.ink_line(label.anchor, center)
    }
  }

  labels
}
