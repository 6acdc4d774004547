// Writes a comparison as plain text, with the exact positions behind the plot.
import unicode
import ./comparison { Comparison, headline }
import ./runs { Side }
import ./tallies { percent }

fn list_findings(comparison: Comparison) -> Text {
  var text = ""
  for index, finding in comparison.collation.findings {
    ours = comparison.manuscript(finding.side)
    theirs = comparison.manuscript(finding.side.other())
    places = finding.pieces.map(piece => ours.location(piece)).join("; ")
    text.add("{index + 1}. {headline(finding, ours.name, theirs.name)}\n")
    text.add("   {ours.name}: {places}\n")
    text.add("   {theirs.name}: {theirs.location(finding.opposite)}\n")
    text.add("   “{ours.incipit(finding.span(finding.side))}”\n")
  }

  text
}

fn list_passages(comparison: Comparison) -> Text {
  var rows: List<List<Text>> = [[comparison.a.name, comparison.b.name, "matched", "role"]]
  for stroke in comparison.collation.strokes {
    rows.push([
      comparison.a.location(stroke.passage.span(:a)),
      comparison.b.location(stroke.passage.span(:b)),
      "{stroke.passage.matched_words()}",
      stroke.role.name.replace("_", " "),
    ])
  }

  if rows.size == 1 { "" } else { unicode.format_table(rows, [:left, :left, :right, :left]) }
}

fn list_pages(comparison: Comparison, side: Side) -> Text {
  var rows: List<List<Text>> = [["page", "words", "illegible", "matched", "share"]]
  for tally in comparison.tallies(side) {
    size = tally.page.span.length()
    share = percent(tally.matched, size).map(share => "{share}%") else "-"
    rows.push([tally.page.name, "{size}", "{tally.illegible}", "{tally.matched}", share])
  }

  unicode.format_table(rows, [:left, :right, :right, :right, :right])
}

fn section(title: Str, body: Str) -> Text {
  "\n{title}\n{if body.is_empty() { "none\n" } else { body }}"
}

pub fn write(comparison: Comparison) -> Text {
  var text = ""
  for side in Side.all {
    manuscript = comparison.manuscript(side)
    text.add("{manuscript.name}: {manuscript.summary(comparison.tallies(side))}\n")
  }

  text.add(section("Findings", list_findings(comparison)))
  text.add(section("Passages", list_passages(comparison)))
  for side in Side.all {
    text.add(section("Pages of {comparison.manuscript(side).name}", list_pages(comparison, side)))
  }

  text
}
