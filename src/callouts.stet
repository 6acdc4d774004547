// Draws the findings: a mark for each, and for the largest a label and an entry in the key.
import markup
import unicode
import ./comparison { Comparison, headline, words_text }
import ./findings { Finding, Kind }
import ./frame { Frame, rectangle }
import ./labels { Label, Point, label_height, label_width }
import ./runs { Side }

table caption(kind: Kind) -> Str {
  :omission   => "omitted"
  :move       => "moved"
  :repeat     => "repeated"
  :divergence => "differing"
  :unreadable => "uncertain"
}

// A band from each axis leads the eye to the pages. Illegible words between pieces are left out.
fn guides(finding: Finding, frame: Frame) -> List<Html> {
  // A gray band would make the legible text look illegible too.
  if finding.kind is :unreadable { return [] }

  (side, other) = (finding.side, finding.side.other())
  opposite = frame.axis(other).extent(finding.opposite)
  var bands = finding.pieces.map(
    piece => rectangle(side, frame.axis(side).extent(piece), (0.0, opposite.0), "guide")
  )
  if finding.kind is :move | :divergence {
    start = frame.axis(side).at(finding.pieces[0].start)
    bands.push(rectangle(other, opposite, (0.0, start), "guide"))
  }

  bands
}

pub fn marks(comparison: Comparison, frame: Frame, labeled: [Label]) -> List<Html> {
  var parts = List<Html>()
  for label in labeled {
    parts.push("<g class='{label.finding.kind.name}'>{guides(label.finding, frame)}</g>\n")
  }

  for finding in comparison.collation.findings {
    side = finding.side
    across = frame.axis(side.other()).extent(finding.opposite)
    boxes =
      finding.pieces.map(piece => rectangle(side, frame.axis(side).extent(piece), across, "mark"))
    title =
      headline(finding, comparison.manuscript(side).name, comparison.manuscript(side.other()).name)
    parts.push("<g class='{finding.kind.name}'><title>{title}</title>{boxes}</g>\n")
  }

  parts
}

fn badge(label: Label, x: Int, y: Int) -> Html {
  """
    <circle class='badge' cx='{x}' cy='{y}' r='9'/>
    <text class='number' x='{x}' y='{y}' dy='.35em' text-anchor='middle'>{label.number}</text>
    """
}

fn tag(label: Label) -> Html {
  (left, top) = (-label_width / 2, -label_height / 2)
  """
    <rect class='tag' x='{left}' y='{top}' width='{label_width}' height='{label_height}' rx='5'/>
    {badge(label, left + 14, 0)}
    <text class='kind' x='{left + 27}' y='-3'>{caption(label.finding.kind)}</text>
    <text class='small' x='{left + 27}' y='11'>{words_text(label.finding.word_count())}</text>
    """
}

fn placed_at(point: Point, label: Label, content: Html) -> Html {
  position = "translate({point.0} {point.1})"
  "<g class='{label.finding.kind.name}' transform='{position}'>{content}</g>\n"
}

// Leader lines go under all the labels.
pub fn draw(labeled: [Label]) -> Html {
  var leaders = List<Html>(), tags = List<Html>()
  for label in labeled {
    if label.center is some(center) {
      path = "M{label.anchor.0} {label.anchor.1}L{center.0} {center.1}"
      leaders.push("<path class='leader {label.finding.kind.name}' d='{path}'/>\n")
      tags.push(placed_at(center, label, tag(label)))
    } else {
      tags.push(placed_at(label.anchor, label, badge(label, 0, 0)))
    }
  }

  "{leaders}{tags}"
}

const key_top = 134
const entry_height = 70
const usual_key_width = 340
const bold_column_width = 7  // A little more than the average letter's.

// Where the key ends, with a line left for its footnote.
pub fn key_bottom(labeled: [Label]) -> Int { key_top + labeled.size * entry_height }

fn name_in_key(comparison: Comparison, side: Side) -> Text { comparison.short_name(side, 14) }

fn place_in_key(comparison: Comparison, finding: Finding, side: Side) -> Text {
  place = comparison.manuscript(side).location(finding.span(side))
  unicode.truncate("{name_in_key(comparison, side)}: {place}", 54)
}

fn title_in_key(comparison: Comparison, finding: Finding) -> Text {
  (ours, theirs) = (finding.side, finding.side.other())
  headline(finding, name_in_key(comparison, ours), name_in_key(comparison, theirs))
}

// A headline with two counts names both texts, and may need more room than any other line does.
pub fn key_width(comparison: Comparison, labeled: [Label]) -> Int {
  var width = usual_key_width
  for label in labeled {
    if label.finding.stretch is none { continue }
    columns = unicode.display_width(title_in_key(comparison, label.finding))
    width = max(width, 26 + columns * bold_column_width)
  }

  width
}

fn entry(comparison: Comparison, label: Label) -> Html {
  finding = label.finding
  (ours, theirs) = (finding.side, finding.side.other())
  title = title_in_key(comparison, finding)
  incipit = unicode.truncate(comparison.manuscript(ours).incipit(finding.span(ours)), 48)
  """
    {badge(label, 9, -4)}
    <text class='kind' x='26'>{title}</text>
    <text x='26' y='15'>{place_in_key(comparison, finding, ours)}</text>
    <text x='26' y='30'>{place_in_key(comparison, finding, theirs)}</text>
    <text class='incipit' x='26' y='45'>“{incipit}”</text>
    """
}

fn footnote(comparison: Comparison, labeled: [Label]) -> Text {
  unlabeled = comparison.collation.findings.size - labeled.size
  if comparison.collation.strokes.is_empty() { return "The texts share no passage." }
  if labeled.is_empty() { return "No omissions, moves or repeats were found." }
  if unlabeled > 0 { "Marked but not labeled: {unlabeled.with_commas()} more." } else { "" }
}

pub fn key(comparison: Comparison, labeled: [Label]) -> List<Html> {
  var parts: List<Html> = ["<text class='heading' y='{key_top - 26}'>Largest differences</text>\n"]
  for row, label in labeled {
    parts.push(placed_at((0, key_top + row * entry_height), label, entry(comparison, label)))
  }

  parts.push(
    "<text class='note' y='{key_bottom(labeled)}'>{footnote(comparison, labeled)}</text>\n"
  )
  parts
}
