// Draws a comparison as SVG.
import markup
import ./callouts
import ./comparison { Comparison }
import ./frame { Frame, rectangle }
import ./labels
import ./margins
import ./strokes { Role, Stroke }

const style: Html = embed "style.html"

const margin = 130  // Above the plot and to its left.

// The path is in words and not in pixels, so each piece of it is exactly one run.
fn draw_stroke(comparison: Comparison, stroke: Stroke) -> Html {
  path = stroke.passage.runs.map(run => "M{run.a} {run.b}l{run.length} {run.length}").join("")
  title = """
    {stroke.passage.matched_words()} words matched
    {comparison.a.name}: {comparison.a.location(stroke.passage.span(:a))}
    {comparison.b.name}: {comparison.b.location(stroke.passage.span(:b))}
    """
  "<path class='stroke {stroke.role.name}' d='{path}'><title>{title}</title></path>\n"
}

// The roles that matter most are drawn last, on top.
fn draw_strokes(comparison: Comparison, frame: Frame) -> Html {
  paths = comparison.collation.strokes
    .sorted_by(stroke => stroke.role != :parallel)
    .map(stroke => draw_stroke(comparison, stroke))
  scale = "scale({frame.a.scale()} {frame.b.scale()})"
  "<g transform='{scale}'>\n{paths}</g>\n"
}

table meaning(role: Role) -> Str {
  :in_order => "shared, in order"
  :moved    => "shared, but moved"
  :repeated => "repeated in one text"
  :parallel => "another parallel"
}

fn legend() -> List<Html> {
  var parts = List<Html>()
  for row, role in Role.all {
    y = row * 20
    path = "M2 {y}l11 11"
    parts.push(
      "<path class='stroke {role.name}' d='{path}'/><text x='22' y='{y + 10}'>{meaning(role)}</text>\n"
    )
  }

  swatches = [
    ("matched", "matched part of a page"),
    ("unmatched", "unmatched"),
    ("illegible", "illegible"),
  ]
  for row, (class, text) in swatches {
    y = row * 20
    parts.push(
      "<rect class='{class}' x='160' y='{y}' width='12' height='12'/><text x='180' y='{y + 10}'>{text}</text>\n"
    )
  }

  parts
}

pub fn draw(comparison: Comparison, labels_per_group: Int) -> Text {
  frame = Frame(comparison.a.text.words.size, comparison.b.text.words.size)
  across = (0.0, F64(frame.a.pixels))
  down = (0.0, F64(frame.b.pixels))
  placed = labels.place(comparison.collation, frame, labels_per_group)
  key_position = "translate({margin + frame.a.pixels + 30} 30)"
  plot_position = "translate({margin} {margin})"
  width = margin + frame.a.pixels + 30 + callouts.key_width(comparison, placed)
  height = max(margin + frame.b.pixels, 30 + callouts.key_bottom(placed)) + 30
  view = "0 0 {width} {height}"

  svg: Html = """
    <svg xmlns='http://www.w3.org/2000/svg' width='{width}' height='{height}' viewBox='{view}'>
    <title>Shared passages of {comparison.a.name} and {comparison.b.name}</title>
    {style}<rect class='paper' width='{width}' height='{height}'/>
    <g transform='{plot_position}'>
    {rectangle(:a, across, down, "field")}
    {margins.draw(comparison, frame, :a)}{margins.draw(comparison, frame, :b)}
    {rectangle(:a, across, down, "border")}
    {callouts.marks(comparison, frame, placed)}{draw_strokes(comparison, frame)}{callouts.draw(placed)}</g>
    <g transform='{key_position}'>
    {legend()}{callouts.key(comparison, placed)}</g>
    </svg>

    """
  svg.xml()
}
