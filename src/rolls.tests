// Rent rolls, in which every entry has the same formula, and only the names and sums differ.
import ./collation { Collation, collate }
import ./samples { joined, outline, words }
import ./settings { Settings }

fn collated(a: [Int], b: [Int]) -> Collation { collate(a, b, Settings {}) }

// Entries of ten words each, of which the first and the sixth are the entry's own.
fn entries(start: Int, end: Int) -> List<Int> {
  words(start, end).flat_map(entry => [1000 + entry, 0, 1, 2, 3, 2000 + entry, 4, 5, 6, 7])
}

// The last four words of a leaf are the formula's, and so match where they stand.
test "two leaves of a roll that have changed places are two moves" {
  rebound =
    joined([entries(0, 20), entries(70, 90), entries(40, 70), entries(20, 40), entries(90, 120)])
  expect outline(collated(entries(0, 120), rebound).findings)
    == "move a 200..396 at 700..896 | move a 700..896 at 200..396"
}

test "a leaf of other entries differs, though their formula is the same" {
  other = joined([entries(0, 20), entries(500, 520), entries(40, 60)])
  expect outline(collated(entries(0, 60), other).findings) == "divergence a 200..396 at 200..396"
}
