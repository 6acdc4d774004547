// Sets aside the passages that join two uses of one wording, of which each copy has lost the other.
//
// Such a passage looks just like a move, or like text that's in order. What gives it away is that
// counting words from a longer passage puts it on illegible text, whichever copy one starts from.
import sorted { SortedMap }
import ./alignment { Block, align, indexes_from_largest }
import ./passages { Passage }
import ./phrases { Stock }
import ./runs { Both, Run, Side, Texts, on_each_side }
import ./settings { Settings }
import ./span { Span }
import ./spellings { illegible }

// A passage, and in each text an illegible stretch that may hide the use which the other one has.
pub data Hidden { passage: Passage, damage: Both<Span> }

// Marks that touch make one stretch, even over a page.
fn illegible_stretches(words: [Int]) -> List<Span> {
  var stretches = List<Span>()
  for at, word in words {
    if word != illegible { continue }
    if edit stretches.last() is some(last) and last.end == at {
      last.end += 1
    } else {
      stretches.push(Span { start: at, end: at + 1 })
    }
  }

  stretches
}

// Places the words of the text `side` in the other text, by counting.
type Ruler {
  side: Side,
  their_damage: List<Span>,
  // For both ends of each run that may be counted from, how much later the other text has it.
  shifts: SortedMap<Int, Int>,
}

fn Ruler.new(texts: Texts, side: Side) -> Ruler {
  their_damage = illegible_stretches(texts.words(side.other()))
  Ruler { side, their_damage, shifts: SortedMap.new() }
}

fn Ruler.count_from(edit self, run: Run) {
  (ours, theirs) = (run.span(@side), run.span(@side.other()))
  for at in [ours.start, ours.end - 1] { _ = @shifts.put(at, theirs.start - ours.start) }
}

fn Ruler.damage_at(self, at: Int) -> Span? {
  stretch = try @their_damage.get(@their_damage.partition_point(each => each.end <= at))
  if stretch.start <= at { stretch } else { none }
}

// If the passage's words in this text are hidden, returns a stretch that hides them.
fn Ruler.cover(self, passage: Passage) -> Span? {
  (span, size) = (passage.span(@side), passage.matched_words())
  before = @shifts.iter().at_most(span.start).descending().first()?.value
  after = @shifts.iter().at_least(span.end - 1).first()?.value
  for shift in [before, after].filter_map(each => each) {
    var covers = List<Span>()
    for run in passage.runs {
      for at in run.span(@side).start..run.span(@side).end {
        if @damage_at(at + shift) is some(stretch) and stretch.length() >= 2 * size {
          covers.push(stretch)
        }
      }
    }

    if 2 * covers.size > size { return covers[0] }
  }

  none
}

// Says which of the passages are hidden in both copies, given each one's runs that are in order.
fn judge(texts: Texts, passages: [Passage], in_order: [List<Run>]) -> List<Hidden?> {
  claim result.size == passages.size
  claim every verdict in result {
    if verdict is some(each) { passages.has(each.passage) }
  }

  var verdicts = List.filled<Hidden?>(passages.size, none)
  var rulers = on_each_side(side => Ruler(texts, side))
  if Side.all.any(side => rulers.on(side).their_damage.is_empty()) { return verdicts }

  // Only a longer passage is counted from, so those of one length are all judged first.
  for equals in indexes_from_largest(passages).chunks_by(at => passages[at].matched_words()) {
    for at in equals {
      damage_in_b = rulers.a.cover(passages[at]) else continue
      damage_in_a = rulers.b.cover(passages[at]) else continue
      verdicts[at] = Hidden {
        passage: passages[at],
        damage: Both { a: damage_in_a, b: damage_in_b },
      }
    }

    for run in equals.filter(at => verdicts[at] is none).flat_map(at => in_order[at]) {
      for side in Side.all { rulers.on(side).count_from(run) }
    }
  }

  verdicts
}

// The blocks are cut from `passages`, which leaves out the hidden ones.
pub data Sifted { passages: List<Passage>, blocks: List<Block>, hidden: List<Hidden> }

// Setting passages aside can change which others are in order, and so what's counted from. So the
// texts are aligned again until every verdict stands. A passage whose verdict keeps changing is
// cleared only once, and then stays hidden.
pub fn sift(texts: Texts, passages: [Passage], stock: Stock, settings: Settings) -> Sifted {
  claim every passage in result.passages { passages.has(passage) }
  claim every each in result.hidden { passages.has(each.passage) }
  claim terminates

  var verdicts = List.filled<Hidden?>(passages.size, none)
  var changes_left = List.filled<Size>(passages.size, 3)
  loop {
    decreases changes_left.sum()

    sources = List.filled_by(passages.size, at => Size(at)).filter(at => verdicts[at] is none)
    shown = sources.map(at => passages[at])
    blocks = align(shown, stock, settings)
    var in_order = List.filled(passages.size, List<Run>())
    for block in blocks {
      if not block.is_moved { in_order[sources[block.source]].extend(block.part.runs) }
    }

    var is_settled = true
    spec allowance = changes_left.sum()
    for at, verdict in judge(texts, passages, in_order) {
      invariant changes_left.sum() <= allowance - if is_settled { 0 } else { 1 }

      if (verdict is none) != (verdicts[at] is none) {
        if changes_left[at] == 0 { continue }
        changes_left[at] -= 1
        is_settled = false
      }

      verdicts[at] = verdict
    }

    if is_settled {
      return Sifted { passages: shown, blocks, hidden: verdicts.filter_map(each => each) }
    }
  }
}
