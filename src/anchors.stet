// Tells how surely the matched words beside a loss fix its place.
//
// A formula or a refrain may have been matched with the wrong one of its uses, and then the loss
// really lies on its far side. Only a word that can be matched in one way anchors the texts.
import ./findings { Evidence }
import ./runs { Run, Side, Texts }
import ./span { Span }
import ./spellings { illegible }

// For each word of one text, the diagonal of the block that has it.
fn diagonals(texts: Texts, evidence: Evidence, side: Side) -> List<Int?> {
  var found = List.filled<Int?>(texts.words(side).size, none)
  for block in evidence.blocks {
    for run in block.part.runs {
      for at in run.span(side).start..run.span(side).end { found[at] = run.diagonal() }
    }
  }

  found
}

// For each word of one text, whether a passage or a long run matches it otherwise than its block.
fn contested(texts: Texts, evidence: Evidence, side: Side) -> List<Bool> {
  chosen = diagonals(texts, evidence, side)
  long_runs = evidence.seeds.filter(run => run.length >= evidence.settings.min_words)
  var marks = List.filled(chosen.size, false)
  for run in evidence.passages.flat_map(passage => passage.runs) + long_runs {
    for at in run.span(side).start..run.span(side).end {
      if chosen[at] != run.diagonal() { marks[at] = true }
    }
  }

  marks
}

// For each word of one text, whether a block has it, and it's neither stock nor contested. A lone
// word doesn't count, since the one beside a formula often matches by chance.
fn anchors(texts: Texts, evidence: Evidence, side: Side) -> List<Bool> {
  (in_a, in_b) = (contested(texts, evidence, :a), contested(texts, evidence, :b))
  var marks = List.filled(texts.words(side).size, false)
  for run in evidence.blocks.flat_map(block => block.part.runs) {
    for offset in 1..run.length {
      is_sure = [offset - 1, offset].all(at => {
        evidence.stock.is_distinctive(run, at) and not in_a[run.a + at] and not in_b[run.b + at]
      })

      if not is_sure { continue }
      marks[run.span(side).start + offset - 1] = true
      marks[run.span(side).start + offset] = true
    }
  }

  marks
}

// For each position of one text, up to its end, the number of words from there to the nearest
// illegible one. It's none if there's an anchor in the way on both sides.
pub fn distances_to_damage(texts: Texts, evidence: Evidence, side: Side) -> List<Int?> {
  words = texts.words(side)
  var distances = List.filled<Int?>(words.size + 1, none)
  if not words.has(illegible) { return distances }

  is_anchor = anchors(texts, evidence, side)
  for at, word in words {
    if is_anchor[at] { continue }
    distances[at + 1] = if word == illegible { 0 } else { distances[at].map(count => count + 1) }
  }

  for at, word in reverse words {
    if word == illegible {
      distances[at] = 0
    } else if not is_anchor[at] and distances[at + 1] is some(count) {
      distances[at] = min(distances[at] else count + 1, count + 1)
    }
  }

  distances
}

// Whether those distances put damage fewer than `reach` words from either end of a place.
pub fn is_within_reach(distances: [Int?], place: Span, reach: Int) -> Bool {
  [place.start, place.end].any(edge => distances[edge] is some(count) and count < reach)
}
