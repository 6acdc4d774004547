// Tells how surely the matched words beside a loss fix its place.
//
// A formula or a refrain may have been matched with the wrong one of its uses, and then the loss
// really lies on its far side. Only a word that can be matched in one way anchors the texts.
import ./evidence { Evidence }
import ./passages { longest_slip }
import ./runs { Direction, Run, Side, Texts, on_each_side }
import ./span { Span, coverage }
import ./spellings { illegible }

// For each word of one text, the diagonal of the block that has it.
fn diagonals(texts: Texts, evidence: Evidence, side: Side) -> List<Int?> {
  var found = List.filled<Int?>(texts.words(side).size, none)
  for block in evidence.blocks {
    for run in block.part.runs {
      for at in run.span(side).start..run.span(side).end { found[at] = run.diagonal() }
    }
  }

  found
}

// For each word of one text, whether a passage or a long run matches it otherwise than its block.
fn contested(texts: Texts, evidence: Evidence, side: Side) -> List<Bool> {
  chosen = diagonals(texts, evidence, side)
  long_runs = evidence.seeds.filter(run => run.length >= evidence.settings.min_words)
  var marks = List.filled(chosen.size, false)
  for run in evidence.passages.flat_map(passage => passage.runs) + long_runs {
    for at in run.span(side).start..run.span(side).end {
      if chosen[at] != run.diagonal() { marks[at] = true }
    }
  }

  marks
}

// How far slips may put a use of some wording out of line, or its score behind.
const leeway = 12

// The most that a mere echo can score. That's seven words among the twelve that lead to a mark.
const echo_score = 9

// Reads on from the end of a run to the next illegible word of the text `side`. Returns the words
// between, if enough of them match there, otherwise than on the diagonals that are `chosen`.
// Only the positions in `telling` count, but even a lone one does, as slips may have left no run.
fn fitting_up_to_mark(
  texts: Texts,
  side: Side,
  chosen: [Int?],
  telling: [Size],
  run: Run,
  direction: Direction,
) -> Span? {
  span = run.span(side)
  first = match direction {
    :forward => telling.partition_point(at => at < span.end)
    :backward => telling.partition_point(at => at < span.start) - 1
  }

  // The best score so far on each diagonal near the run's. Going to the next one costs a point.
  var scores = List.filled_by(2 * leeway + 1, index => -(index - leeway).abs())
  for count in 0..telling.size {
    at = try telling.get(first + direction.step * count)
    if texts.words(side)[at] == illegible {
      // An echo's score will do, if the mark's length puts the text beyond it in line too.
      beyond = match direction {
        :forward => chosen[at..].first_where(each => each is not none)
        :backward => chosen[..at].last_where(each => each is not none)
      }

      is_in_line = beyond is some(some(line))
        and (scores.get(line - run.diagonal() + leeway) is some(score) and score >= 0)
      fits = is_in_line or scores.any(score => score > echo_score)
      return if fits { span.between(Span { start: at, end: at + 1 }) } else { none }
    }

    for index, edit score in scores {
      diagonal = run.diagonal() + index - leeway
      score += if texts.agree_along(diagonal, side, at) and chosen[at] != diagonal { 2 } else { -1 }
    }

    for index in 1..scores.size { scores[index] = max(scores[index], scores[index - 1] - 1) }
    for index in reverse 1..scores.size {
      scores[index - 1] = max(scores[index - 1], scores[index] - 1)
    }

    if scores.all(score => score < -leeway) { return none }
  }

  none
}

// For each word of one text, whether it's beside a mark, in wording that would fit on the far
// side of a cut, or at an end of the texts.
fn fitting_words(texts: Texts, evidence: Evidence, side: Side) -> List<Bool> {
  var edges: List<(Run, Direction)> = [
    (Run { a: 0, b: 0, length: 0 }, Direction.forward),
    (Run { a: texts.a.size, b: texts.b.size, length: 0 }, Direction.backward),
  ]
  for block in evidence.blocks {
    runs = block.part.runs
    for at, run in runs {
      for direction in Direction.all {
        next = runs.get(at + direction.step)
        if next is some(other) and run.drift(other) <= longest_slip { continue }
        edges.push((run, direction))
      }
    }
  }

  chosen = diagonals(texts, evidence, side)
  is_stock = evidence.stock.is_stock.on(side)
  telling = List.filled_by(is_stock.size, at => Size(at)).filter(at => not is_stock[at])
  spans = edges.filter_map(((run, direction)) => {
    fitting_up_to_mark(texts, side, chosen, telling, run, direction)
  })

  coverage(texts.words(side).size, spans)
}

// For each word of one text, whether a block has it, and it isn't stock, contested or a fit
// elsewhere. A lone word doesn't count, since the one beside a formula often matches by chance.
fn anchors(texts: Texts, evidence: Evidence, side: Side) -> List<Bool> {
  is_contested = on_each_side(each => contested(texts, evidence, each))
  fits_elsewhere = fitting_words(texts, evidence, side)
  var marks = List.filled(texts.words(side).size, false)
  for run in evidence.blocks.flat_map(block => block.part.runs) {
    for offset in 1..run.length {
      is_sure = [offset - 1, offset].all(at => {
        evidence.stock.is_distinctive(run, at)
          and not (is_contested.a[run.a + at]
            or is_contested.b[run.b + at]
            or fits_elsewhere[run.span(side).start + at])
      })

      if not is_sure { continue }
      marks[run.span(side).start + offset - 1] = true
      marks[run.span(side).start + offset] = true
    }
  }

  marks
}

// For each position of one text, up to its end, the number of words from there to the nearest
// illegible one. It's none if there's an anchor in the way on both sides.
pub fn distances_to_damage(texts: Texts, evidence: Evidence, side: Side) -> List<Int?> {
  words = texts.words(side)
  var distances = List.filled<Int?>(words.size + 1, none)
  if not words.has(illegible) { return distances }

  is_anchor = anchors(texts, evidence, side)
  for at, word in words {
    if is_anchor[at] { continue }
    distances[at + 1] = if word == illegible { 0 } else { distances[at].map(count => count + 1) }
  }

  for at, word in reverse words {
    if word == illegible {
      distances[at] = 0
    } else if not is_anchor[at] and distances[at + 1] is some(count) {
      distances[at] = min(distances[at] else count + 1, count + 1)
    }
  }

  distances
}

// Whether those distances put damage fewer than `reach` words from either end of a place.
pub fn is_within_reach(distances: [Int?], place: Span, reach: Int) -> Bool {
  [place.start, place.end].any(edge => distances[edge] is some(count) and count < reach)
}
