// Sentences and helpers from which the tests in this folder write their two copies.
import server/scenarios { write_file }

pub const opening = """
  Here begins the book of our house in the marsh, which brother Aldous gathered from old charters
  after the great flood.
  """

pub const voyage = """
  Seven monks went down river with two psalters, but the great storm took their bell and all of
  their barley.
  """

pub const feast = """
  At the feast king Edgar gave them fisheries, salt pans and as much shore as any man could wade
  before noon on one summer day.
  """

pub const curse =
  "Whoever takes this land from us let him answer for it before God on judgement day."

pub const mill = "Lady Godgifu left her mill by Stow bridge to feed twelve paupers every Lent."

pub const sale =
  "Earl Morcar sold nine hides near Ely, keeping only his hawks, woods and eel traps."

// Writes a transcription whose pages are numbered from 1.
pub fn write_pages(name: Str, pages: [Str]) {
  var text = ""
  for index, page in pages { text.add("[page {index + 1}] {page}\n") }
  write_file(name, text)
}

// The words w0, w1 and so on, from `start` up to `end`.
pub fn numbered(start: Int, end: Int) -> Text {
  List.filled_by(end - start, at => "w{start + at}").join(" ")
}

// Writes A.txt and B.txt, with one page each.
pub fn write_copies(a: [Text], b: [Text]) {
  write_file("A.txt", "[page 1]\n" + a.join(" "))
  write_file("B.txt", "[page 1]\n" + b.join(" "))
}
