// Finds the words that one text has once more than the other.
//
// Most are shown by a passage, which matches them with words that a block already has. But stock
// wording makes no passage, so a doubling of it is told by its copying the words beside it.
import ./alignment { Taken, free_parts, indexes_from_largest }
import ./damage_rule { faces_no_damage, is_in_no_block, is_place_clear, is_safe }
import ./evidence { Evidence }
import ./findings { Finding }
import ./holes { Holes, are_true_holes, facing_damage }
import ./moves
import ./omissions
import ./passages { longest_slip }
import ./phrases { Stock }
import ./runs { Both, Run, Side, Texts, on_each_side }
import ./settings { Settings }
import ./span { Span, coverage }
import ./spellings { has_illegible, illegible }

// Words that are in no block, and the other text's words that they repeat.
pub data Repeat { span: Span, opposite: Span }

// What one text repeats, in order.
pub data Repeats {
  certain: List<Repeat> = [],
  uncertain: List<Span> = [],  // These face damage, so the other text may have had them here too.
  sources: List<Size> = [],    // The indexes of the passages that show the certain ones.
}

// It begins between blocks, and the other text is clear there.
spec fn is_certain(span: Span, texts: Texts, evidence: Evidence, side: Side) -> Bool {
  is_in_no_block(evidence.blocks, side, span.start)
    and is_place_clear(texts, evidence.blocks, side, span.start, evidence.settings.gap)
}

pub spec fn are_judged(repeats: Repeats, texts: Texts, evidence: Evidence, side: Side) -> Bool {
  (every repeat in repeats.certain { is_certain(repeat.span, texts, evidence, side) })
    and every span in repeats.uncertain { is_in_no_block(evidence.blocks, side, span.start) }
}

pub fn find_repeats(texts: Texts, evidence: Evidence, holes: Holes) -> Both<Repeats> {
  proved require evidence.has_true_marks(texts) and are_true_holes(holes, texts, evidence)
  claim are_judged(result.a, texts, evidence, :a) and are_judged(result.b, texts, evidence, :b)

  shown = on_each_side(side => shown_by_passages(texts, evidence, holes, side))

  // A doubling is what would otherwise be an omission, and not one end of a move.
  (_, losses) = moves.pair_omissions(omissions.find(texts, evidence, holes, shown), texts, evidence)
  on_each_side(side => {
    certain = shown.on(side).certain + doublings(texts, evidence, side, losses)
    Repeats { ..shown.on(side), certain: certain.sorted_by(repeat => repeat.span.start) }
  })
}

// Returns a finding for each certain repeat of the text `side`. `unmatched` are the findings of
// `omissions.find`. A repeat also gives the total of a longer stretch that the other text lacks,
// since the rest of that may be too short to be a finding.
pub fn repeat_findings(
  texts: Texts,
  evidence: Evidence,
  holes: Holes,
  side: Side,
  repeats: Both<Repeats>,
  unmatched: [Finding],
) -> List<Finding> {
  proved require are_true_holes(holes, texts, evidence)
  proved require are_judged(repeats.on(side), texts, evidence, side)
  claim every finding in result { finding.kind == :repeat }
  claim every finding in result { is_safe(finding, texts, evidence.settings.gap) }
  claim every finding in result { faces_no_damage(finding, texts, evidence) }

  if repeats.on(side).certain.is_empty() { return [] }

  their_repeats = repeats.on(side.other())
  stretches = omissions.lacked_stretches(texts, evidence, holes, side, their_repeats, unmatched)
  repeats.on(side).certain.map(repeat => {
    var finding = Finding { kind: :repeat, side, pieces: [repeat.span], opposite: repeat.opposite }
    at = stretches.partition_point(each => each.span.end <= repeat.span.start)
    if stretches.get(at) is some(stretch) and stretch.is_more_than(repeat.span) {
      finding.stretch = stretch
    }

    finding
  })
}

// Words that are in no block, but that the passages `sources` match with the other text's.
data Candidate {
  span: Span,
  opposite: Span,
  distinctive_words: Int,
  sources: List<Size>,
  faces_damage: Bool,
}

spec fn is_judged(each: Candidate, texts: Texts, evidence: Evidence, side: Side) -> Bool {
  is_in_no_block(evidence.blocks, side, each.span.start)
    and (each.faces_damage or is_certain(each.span, texts, evidence, side))
}

fn Candidate.adjoins(self, next: Candidate, gap: Int) -> Bool {
  @faces_damage == next.faces_damage
    and @span.distance(next.span) <= gap
    and @opposite.distance(next.opposite) <= gap
}

fn Candidate.joined(take self, take next: Candidate) -> Candidate {
  Candidate {
    span: @span.joined(next.span),
    opposite: @opposite.joined(next.opposite),
    distinctive_words: @distinctive_words + next.distinctive_words,
    sources: @sources + next.sources,
    faces_damage: @faces_damage,
  }
}

fn shown_by_passages(texts: Texts, evidence: Evidence, holes: Holes, side: Side) -> Repeats {
  proved require are_true_holes(holes, texts, evidence)
  claim are_judged(result, texts, evidence, side)

  // When lines are copied twice in a row, the blocks may take some from each copy. What's left is
  // then in several parts, and a later one may be what links two earlier ones.
  Settings { gap, min_words, .. } = evidence.settings
  var wholes = List<Candidate>()
  for part in candidates(texts, evidence, holes, side).sorted_by(part => part.span.start) {
    invariant every each in wholes { is_judged(each, texts, evidence, side) }

    var whole = part
    while wholes.last() is some(last) and last.adjoins(whole, gap) {
      whole = wholes.remove(wholes.size - 1).joined(whole)
    }

    wholes.push(whole)
  }

  wholes.retain(each => each.span.length() > gap and each.distinctive_words >= min_words)
  certain = wholes.filter(each => not each.faces_damage)
  Repeats {
    certain: certain.map(each => Repeat { span: each.span, opposite: each.opposite }),
    uncertain: wholes.filter(each => each.faces_damage).map(each => each.span),
    sources: certain.flat_map(each => each.sources),
  }
}

// Returns the parts of the passages whose words in the text `side` no block or larger passage has.
fn candidates(texts: Texts, evidence: Evidence, holes: Holes, side: Side) -> List<Candidate> {
  proved require are_true_holes(holes, texts, evidence)
  claim every each in result { is_judged(each, texts, evidence, side) }

  other = side.other()
  block_runs = evidence.blocks.flat_map(block => block.part.runs.map(run => run.span(other)))
  is_paired = coverage(texts.words(other).size, block_runs)
  has_spare = spare_uses(texts, evidence, side, is_paired)
  faces_damage = facing_damage(texts, evidence, holes, side)

  var taken = [Taken(side, texts.words(side).size, evidence.blocks)], parts = List<Candidate>()
  for source in indexes_from_largest(evidence.passages) {
    invariant taken[0].side == side and taken[0].covers(evidence.blocks)
    invariant every each in parts { is_judged(each, texts, evidence, side) }

    for part in free_parts(evidence.passages[source], taken) {
      taken[0].add(part)

      // Marks can break a wording into scraps that are too short to be matched where they belong.
      span = part.span(side)
      is_broken = has_illegible(texts.words(side), span.start, span.end)
      spare_words = has_spare[span.start..span.end].count(mark => mark)
      if is_broken and 2 * spare_words > part.matched_words() { continue }

      parts.push(Candidate {
        span,
        opposite: part.span(other),
        distinctive_words: part.runs.sum(
          run => words_met_twice(run, other, is_paired, evidence.stock)
        ),
        sources: [source],
        faces_damage: faces_damage[span.start],
      })
    }
  }

  parts
}

// Counts the distinctive words of a run that the text `side` has already paired with others. It
// isn't enough that a block skips them, as one does if it runs past its seam to a formula.
fn words_met_twice(run: Run, side: Side, is_paired: [Bool], stock: Stock) -> Int {
  var count = 0
  for offset in 0..run.length {
    if is_paired[run.span(side).start + offset] and stock.is_distinctive(run, offset) { count += 1 }
  }

  count
}

// For each word of the text `side`, whether a seed matches it with one that no block has.
fn spare_uses(texts: Texts, evidence: Evidence, side: Side, is_paired: [Bool]) -> List<Bool> {
  spare = evidence.seeds.filter(seed => {
    Span { start, end } = seed.span(side.other())
    not is_paired[start..end].has(true)
  })

  coverage(texts.words(side).size, spare.map(seed => seed.span(side)))
}

// Returns a repeat for each omission of words of the text `side` that only copy those beside them.
fn doublings(texts: Texts, evidence: Evidence, side: Side, losses: [Finding]) -> List<Repeat> {
  proved require every loss in losses { faces_no_damage(loss, texts, evidence) }
  claim every repeat in result { is_certain(repeat.span, texts, evidence, side) }

  (ours, theirs, nothing) =
    (texts.words(side), texts.words(side.other()), Span { start: 0, end: 0 })
  parts = evidence.blocks.map(block => block.part)
  ending_at = Map.of(parts, part => (part.span(side).end, part.runs[part.runs.size - 1]))
  starting_at = Map.of(parts, part => (part.span(side).start, part.runs[0]))

  var found = List<Repeat>()
  for loss in losses {
    if loss.kind != :omission or loss.side != side { continue }
    stretch = whole_stretch(loss, ours, evidence.settings.gap) else continue
    before = ending_at.get(stretch.start)
        .map(run => texts.lengthened(run, :backward).span(side.other()))
      else nothing
    after = starting_at.get(stretch.end)
        .map(run => texts.lengthened(run, :forward).span(side.other()))
      else nothing
    words = ours[stretch.start..stretch.end]
    opposite = copied_place(theirs, before, words, after)
      else copied_place(theirs, before, words, nothing)
      else continue
    span = Span { start: loss.pieces[0].start, end: loss.span(side).end }
    found.push(Repeat { span, opposite })
  }

  found
}

// Whether a word comes at one place of every copy. An illegible word in a copy may be any word.
fn is_in_every_copy(stretch: [Int], length: Int, place: Int, word: Int) -> Bool {
  for at in place..stretch.size by length {
    if stretch[at] != illegible and stretch[at] != word { return false }
  }

  true
}

// If the stretch is just whole copies of a phrase beside it, returns how many of the phrase's words
// are before it, and how many after. A stroke may cut a doubled phrase in the middle, so that the
// stretch begins like what follows, and ends like what's before.
pub fn copied_phrase(before: [Int], stretch: [Int], after: [Int]) -> (Size, Size)? {
  for length in 1..=stretch.size {
    if stretch.size % length != 0 { continue }
    var opening = 0
    for at, word in after.first_items(length) {
      if not is_in_every_copy(stretch, length, at, word) { break }
      opening = at + 1
    }

    rest = length - opening
    if rest > before.size { continue }
    var is_copied = true
    for at, word in before.last_items(rest) {
      is_copied = is_in_every_copy(stretch, length, opening + at, word)
      if not is_copied { break }
    }

    if is_copied { return (rest, opening) }
  }

  none
}

// `before` and `after` are the other text's words that match those on either side of the stretch.
// Returns the ones that it copies.
fn copied_place(theirs: [Int], before: Span, stretch: [Int], after: Span) -> Span? {
  (ending, opening) =
    try copied_phrase(theirs[before.start..before.end], stretch, theirs[after.start..after.end])
  first = Span { ..before, start: before.end - ending }
  second = Span { ..after, end: after.start + opening }
  if ending == 0 { return second }
  if opening == 0 { return first }

  // Beside a move, the two sides lie at different places.
  if 0 <= second.start - first.end <= longest_slip { first.joined(second) } else { none }
}

// An omission's words, with any illegible ones that touch them. It's none if other words or a long
// mark interrupt it.
fn whole_stretch(omission: Finding, words: [Int], gap: Int) -> Span? {
  for at in 1..omission.pieces.size {
    Span { start, end } = omission.pieces[at - 1].between(omission.pieces[at])
    if end - start > gap or words[start..end].any(word => word != illegible) { return none }
  }

  Span { start, end } = omission.span(omission.side)
  Span {
    start: words[..start].find_last_where(word => word != illegible).map(at => at + 1) else 0,
    end: words[end..].find_where(word => word != illegible).map(at => end + at) else words.size,
  }
}
