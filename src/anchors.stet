// Tells how surely the matched words beside a loss fix its place.
//
// A formula or a refrain may have been matched with the wrong one of its uses, and then the loss
// really lies on its far side. Only a word that can be matched in one way anchors the texts.
import ./evidence { Evidence }
import ./likeness { Likeness }
import ./passages { longest_slip }
import ./runs { Direction, Run, Side, Texts, on_each_side }
import ./span { Span, coverage }
import ./spellings { illegible }

// For each word of one text, the diagonal of the block that has it.
fn diagonals(texts: Texts, evidence: Evidence, side: Side) -> List<Int?> {
  var found = List.filled<Int?>(texts.words(side).size, none)
  for block in evidence.blocks {
    for run in block.part.runs {
      for at in run.span(side).start..run.span(side).end { found[at] = run.diagonal() }
    }
  }

  found
}

// For each word of one text, whether a passage or a long run matches it otherwise than its block.
fn contested(texts: Texts, evidence: Evidence, side: Side) -> List<Bool> {
  chosen = diagonals(texts, evidence, side)
  long_runs = evidence.seeds.filter(run => run.length >= evidence.settings.min_words)
  var marks = List.filled(chosen.size, false)
  for run in evidence.passages.flat_map(passage => passage.runs) + long_runs {
    for at in run.span(side).start..run.span(side).end {
      if chosen[at] != run.diagonal() { marks[at] = true }
    }
  }

  marks
}

// Reads on from the end of a run to the next illegible word of the text `side`, and scores how well
// the words on the way match otherwise than on the diagonals that are `chosen`. Returns the mark's
// position with that likeness, unless it becomes hopeless first.
//
// Only the positions in `telling` count, but even a lone one does, as slips may have left no run.
fn read_to_mark(
  texts: Texts,
  side: Side,
  chosen: [Int?],
  telling: [Size],
  run: Run,
  direction: Direction,
) -> (Size, Likeness)? {
  first = match direction {
    :forward => telling.partition_point(at => at < run.span(side).end)
    :backward => telling.partition_point(at => at < run.span(side).start) - 1
  }

  var likeness = Likeness(run.diagonal())
  for count in 0..telling.size {
    at = try telling.get(first + direction.step * count)
    if texts.words(side)[at] == illegible { return (at, likeness) }
    likeness.add_word(diagonal => texts.agree_along(diagonal, side, at) and chosen[at] != diagonal)
    if likeness.is_hopeless() { return none }
  }

  none
}

// The diagonal of the first matched word beyond a mark.
fn diagonal_beyond(chosen: [Int?], mark: Size, direction: Direction) -> Int? {
  try match direction {
    :forward => chosen[mark..].first_where(each => each is not none)
    :backward => chosen[..mark].last_where(each => each is not none)
  }
}

// For each word of one text, whether it's beside a mark, in wording that would fit on the far
// side of a cut, or at an end of the texts.
fn fitting_words(texts: Texts, evidence: Evidence, side: Side) -> List<Bool> {
  var edges: List<(Run, Direction)> = [
    (Run { a: 0, b: 0, length: 0 }, Direction.forward),
    (Run { a: texts.a.size, b: texts.b.size, length: 0 }, Direction.backward),
  ]
  for block in evidence.blocks {
    runs = block.part.runs
    for at, run in runs {
      for direction in Direction.all {
        next = runs.get(at + direction.step)
        if next is some(other) and run.drift(other) <= longest_slip { continue }
        edges.push((run, direction))
      }
    }
  }

  chosen = diagonals(texts, evidence, side)
  is_stock = evidence.stock.is_stock.on(side)
  telling = List.filled_by(is_stock.size, at => Size(at)).filter(at => not is_stock[at])
  spans = edges.filter_map(((run, direction)) => {
    (mark, likeness) = try read_to_mark(texts, side, chosen, telling, run, direction)

    // A weaker likeness will do, if the mark's length puts the text beyond it on the same diagonal.
    is_in_line =
      diagonal_beyond(chosen, mark, direction) is some(line) and likeness.holds_along(line)
    if not is_in_line and not likeness.is_more_than_an_echo() { return none }
    run.span(side).between(Span { start: mark, end: mark + 1 })
  })

  coverage(texts.words(side).size, spans)
}

// For each word of one text, whether a block has it, and it isn't stock, contested or a fit
// elsewhere. A lone word doesn't count, since the one beside a formula often matches by chance.
fn anchors(texts: Texts, evidence: Evidence, side: Side) -> List<Bool> {
  is_contested = on_each_side(each => contested(texts, evidence, each))
  fits_elsewhere = fitting_words(texts, evidence, side)
  var marks = List.filled(texts.words(side).size, false)
  for run in evidence.blocks.flat_map(block => block.part.runs) {
    for offset in 1..run.length {
      is_sure = [offset - 1, offset].all(at => {
        evidence.stock.is_distinctive(run, at)
          and not (is_contested.a[run.a + at]
            or is_contested.b[run.b + at]
            or fits_elsewhere[run.span(side).start + at])
      })

      if not is_sure { continue }
      marks[run.span(side).start + offset - 1] = true
      marks[run.span(side).start + offset] = true
    }
  }

  marks
}

// For each position of one text, up to its end, the number of words from there to the nearest
// illegible one. It's none if there's an anchor in the way on both sides.
pub fn distances_to_damage(texts: Texts, evidence: Evidence, side: Side) -> List<Int?> {
  words = texts.words(side)
  var distances = List.filled<Int?>(words.size + 1, none)
  if not words.has(illegible) { return distances }

  is_anchor = anchors(texts, evidence, side)
  for at, word in words {
    if is_anchor[at] { continue }
    distances[at + 1] = if word == illegible { 0 } else { distances[at].map(count => count + 1) }
  }

  for at, word in reverse words {
    if word == illegible {
      distances[at] = 0
    } else if not is_anchor[at] and distances[at + 1] is some(count) {
      distances[at] = min(distances[at] else count + 1, count + 1)
    }
  }

  distances
}

// Whether those distances put damage fewer than `reach` words from either end of a place.
pub fn is_within_reach(distances: [Int?], place: Span, reach: Int) -> Bool {
  [place.start, place.end].any(edge => distances[edge] is some(count) and count < reach)
}
