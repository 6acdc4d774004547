// Finds words that only copy those beside them, as when a scribe writes a formula twice.
//
// Stock wording makes no passage of its own, so it wouldn't otherwise be seen to be a repeat.
import ./damage_rule { faces_no_damage }
import ./evidence { Evidence }
import ./findings { Finding, Repeat }
import ./moves { is_judged }
import ./passages { longest_slip }
import ./runs { Side, Texts }
import ./span { Span }
import ./spellings { illegible }

// Whether a word comes at one place of every copy. An illegible word in a copy may be any word.
fn is_in_every_copy(stretch: [Int], length: Int, place: Int, word: Int) -> Bool {
  for at in place..stretch.size by length {
    if stretch[at] != illegible and stretch[at] != word { return false }
  }

  true
}

// If the stretch is just whole copies of a phrase beside it, returns how many of the phrase's words
// are before it, and how many after. A stroke may cut a doubled phrase in the middle, so that the
// stretch begins like what follows, and ends like what's before.
pub fn copied_phrase(before: [Int], stretch: [Int], after: [Int]) -> (Size, Size)? {
  for length in 1..=stretch.size {
    if stretch.size % length != 0 { continue }
    var opening = 0
    for at, word in after.first_items(length) {
      if not is_in_every_copy(stretch, length, at, word) { break }
      opening = at + 1
    }

    rest = length - opening
    if rest > before.size { continue }
    var is_copied = true
    for at, word in before.last_items(rest) {
      is_copied = is_in_every_copy(stretch, length, opening + at, word)
      if not is_copied { break }
    }

    if is_copied { return (rest, opening) }
  }

  none
}

// `before` and `after` are the other text's words that match those on either side of the stretch.
// Returns the ones that it copies.
fn copied_place(theirs: [Int], before: Span, stretch: [Int], after: Span) -> Span? {
  (ending, opening) =
    try copied_phrase(theirs[before.start..before.end], stretch, theirs[after.start..after.end])
  first = Span { ..before, start: before.end - ending }
  second = Span { ..after, end: after.start + opening }
  if ending == 0 { return second }
  if opening == 0 { return first }

  // Beside a move, the two sides lie at different places.
  if 0 <= second.start - first.end <= longest_slip { first.joined(second) } else { none }
}

// An omission's words, with any illegible ones that touch them. It's none if other words or a long
// mark interrupt it.
fn whole_stretch(omission: Finding, words: [Int], gap: Int) -> Span? {
  for at in 1..omission.pieces.size {
    Span { start, end } = omission.pieces[at - 1].between(omission.pieces[at])
    if end - start > gap or words[start..end].any(word => word != illegible) { return none }
  }

  Span { start, end } = omission.span(omission.side)
  Span {
    start: words[..start].find_last_where(word => word != illegible).map(at => at + 1) else 0,
    end: words[end..].find_where(word => word != illegible).map(at => end + at) else words.size,
  }
}

// Returns a repeat for each omission of words of the text `side` that only copy those beside them.
pub fn find(texts: Texts, evidence: Evidence, side: Side, losses: [Finding]) -> List<Repeat> {
  proved require every loss in losses { faces_no_damage(loss, texts, evidence) }
  claim every repeat in result { is_judged(repeat, texts, evidence, side) }

  (ours, theirs, nothing) =
    (texts.words(side), texts.words(side.other()), Span { start: 0, end: 0 })
  parts = evidence.blocks.map(block => block.part)
  ending_at = Map.of(parts, part => (part.span(side).end, part.runs[part.runs.size - 1]))
  starting_at = Map.of(parts, part => (part.span(side).start, part.runs[0]))

  var found = List<Repeat>()
  for loss in losses {
    if loss.kind != :omission or loss.side != side { continue }
    stretch = whole_stretch(loss, ours, evidence.settings.gap) else continue
    before = ending_at.get(stretch.start)
        .map(run => texts.lengthened(run, :backward).span(side.other()))
      else nothing
    after = starting_at.get(stretch.end)
        .map(run => texts.lengthened(run, :forward).span(side.other()))
      else nothing
    words = ours[stretch.start..stretch.end]
    opposite = copied_place(theirs, before, words, after)
      else copied_place(theirs, before, words, nothing)
      else continue
    found.push(Repeat {
      span: Span { start: loss.pieces[0].start, end: loss.span(side).end },
      opposite,
      distinctive_words: 0,
      sources: [],
      faces_damage: false,
    })
  }

  found
}
