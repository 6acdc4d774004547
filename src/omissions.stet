// Says what each hole is reported as. One that's long enough and has no excuse gets a finding, and
// `verdict` says of what kind.
import ./damage_rule { faces_no_damage, is_safe }
import ./evidence { Evidence }
import ./findings { Finding, Kind, Stretch }
import ./holes { Hole, Holes, are_true_holes }
import ./remainders { Remainder, are_remainders, find_remainders }
import ./repeats { Repeats }
import ./runs { Both, Side, Texts }
import ./span { Span, coverage }
import ./spellings { has_illegible, is_legible }

// Why a hole's words are unmatched, and their place in the other text. A hole is outweighed if its
// likelier place has more words. Then it's left out if a finding faces it, since a divergence is
// reported only once.
data Verdict { kind: Kind, opposite: Span, is_outweighed: Bool = false }

// `theirs` has what's left of each hole of the other text.
fn verdict(ours: Remainder, side: Side, theirs: [Remainder]) -> Verdict {
  claim result.kind is :omission | :divergence | :unreadable
  claim if theirs[ours.hole.after].hole.is_damaged
      or theirs[ours.hole.before].hole.is_damaged
      or ours.hole.faced_damage is not none {
    result.kind == :unreadable
  }

  (first, second) = places_by_likelihood(ours.hole, theirs)
  (likelier, other) = (theirs[first], theirs[second])
  damage = if likelier.hole.is_damaged { some(likelier.hole.span) } else { ours.hole.faced_damage }
  if damage is some(place) { return Verdict { kind: :unreadable, opposite: place } }
  if is_lacking(ours, likelier) {
    return Verdict { kind: :omission, opposite: likelier.hole.span }
  }

  // Of two holes with equally many words, text a's is the one that's reported.
  if (ours.word_count(), side is :a) > (likelier.word_count(), side is :b) {
    return Verdict { kind: :divergence, opposite: likelier.hole.span }
  }

  // Beside a move, the likelier place may face some other hole. Then this one's is its other place.
  kind: Kind = if is_lacking(ours, other) { :omission } else { :divergence }
  Verdict { kind, opposite: other.hole.span, is_outweighed: true }
}

// Of a hole's two places, prefers the one that's damaged, then the fuller one, and then the one
// that hasn't moved.
fn places_by_likelihood(hole: Hole, theirs: [Remainder]) -> (Int, Int) {
  (after, before) = (theirs[hole.after], theirs[hole.before])
  is_before_likelier = (before.hole.is_damaged, before.word_count(), hole.follows_move)
    > (after.hole.is_damaged, after.word_count(), not hole.follows_move)
  if is_before_likelier { (hole.before, hole.after) } else { (hole.after, hole.before) }
}

// Slips beside an omission leave a few unmatched words in the other text too.
fn is_lacking(ours: Remainder, place: Remainder) -> Bool {
  place.word_count() <= ours.word_count() / 10 + 2
}

// What's needed to tell whether a long hole of the text `side` can go unreported.
type Excuses {
  texts: Texts,
  side: Side,
  gap: Int,
  theirs: [Remainder],
  is_shared: List<Bool>,     // For each word, whether it's within a passage.
  is_uncertain: List<Bool>,  // For each word, whether it would be a repeat but for damage.
}

fn Excuses.cover(self, ours: Remainder) -> Bool {
  // Words that would be a repeat but for damage are a finding, and never just slips or a formula.
  if @is_uncertain[ours.hole.span.start..ours.hole.span.end].has(true) { return false }
  @is_only_slips(ours) or @is_in_both_texts(ours) or @is_spare_formula(ours)
}

fn Excuses.is_only_slips(self, ours: Remainder) -> Bool { ours.longest_stretch <= @gap }

// Stock words make no passage, so they can be unmatched though both texts have them here. But the
// same words in a hidden passage are another use.
fn Excuses.is_in_both_texts(self, ours: Remainder) -> Bool {
  if ours.hole.has_hidden_words { return false }
  wording = ours.wording(@texts.words(@side))
  [ours.hole.after, ours.hole.before].any(place => {
    @theirs[place].wording(@texts.words(@side.other())) == wording
  })
}

// Three passages can claim a formula at the seam of a move or a repeat, and the blocks may leave
// one use of it over. That isn't missing from the other text.
fn Excuses.is_spare_formula(self, ours: Remainder) -> Bool {
  has_one_place = @theirs[ours.hole.after].hole.span == @theirs[ours.hole.before].hole.span
  if has_one_place and ours.pieces == [ours.hole.span] { return false }
  ours.pieces.sum(piece => @is_shared[piece.start..piece.end].count(mark => not mark)) <= @gap
}

// For each word of the text `side`, whether it's within a passage. A repeat may begin or end with a
// formula that slips have cut off from its passage, and that counts too.
fn shared_words(texts: Texts, evidence: Evidence, side: Side, repeats: Repeats) -> List<Bool> {
  var spans = evidence.passages.map(passage => passage.span(side))
  for source in repeats.sources {
    spans.push(
      evidence.passages[source].loose_span(side, texts, evidence.stock, evidence.settings.gap)
    )
  }

  coverage(texts.words(side).size, spans)
}

// The finding that a hole would make.
data Reading { finding: Finding, hole: Span, is_outweighed: Bool }

fn read_holes(
  texts: Texts,
  evidence: Evidence,
  side: Side,
  our_repeats: Repeats,
  ours: [Remainder],
  theirs: [Remainder],
) -> List<Reading> {
  proved require are_remainders(ours, texts, evidence, side)
  proved require are_remainders(theirs, texts, evidence, side.other())
  claim every reading in result { is_safe(reading.finding, texts, evidence.settings.gap) }
  claim every reading in result { faces_no_damage(reading.finding, texts, evidence) }

  gap = evidence.settings.gap
  is_shared = shared_words(texts, evidence, side, our_repeats)
  is_uncertain = coverage(texts.words(side).size, our_repeats.uncertain)
  excuses = Excuses { texts, side, gap, theirs, is_shared, is_uncertain }

  var found = List<Reading>()
  for each in ours {
    if each.hole.span.length() <= gap or each.pieces.is_empty() or excuses.cover(each) { continue }
    Verdict { kind, opposite, is_outweighed } = verdict(each, side, theirs)
    finding = Finding { kind, side, pieces: each.pieces, opposite }
    found.push(Reading { finding, hole: each.hole.span, is_outweighed })
  }

  found
}

// Returns a finding for each long stretch that's neither matched nor repeated.
pub fn find(
  texts: Texts,
  evidence: Evidence,
  holes: Holes,
  repeats: Both<Repeats>,
) -> List<Finding> {
  proved require are_true_holes(holes, texts, evidence)
  claim every finding in result { is_safe(finding, texts, evidence.settings.gap) }
  claim every finding in result { faces_no_damage(finding, texts, evidence) }

  // Texts that share nothing can't be said to omit anything.
  if evidence.blocks.is_empty() { return [] }

  in_a = find_remainders(texts, evidence, holes, :a, repeats.a.certain)
  in_b = find_remainders(texts, evidence, holes, :b, repeats.b.certain)
  readings = read_holes(texts, evidence, :a, repeats.a, in_a, in_b)
    + read_holes(texts, evidence, :b, repeats.b, in_b, in_a)

  // The outweighed holes go last, when it's known which of them a finding faces.
  var found = List<Finding>(), faced = Set<(Side, Span)>()
  for reading in readings.sorted_by(each => (each.is_outweighed, -each.finding.word_count())) {
    Reading { finding, hole, is_outweighed } = reading
    if is_outweighed and faced.has((finding.side, hole)) { continue }
    faced.add((finding.side.other(), finding.opposite))
    found.push(finding)
  }

  found
}

// Returns, in order, the holes that would be omissions if their repeats counted, and whose words
// are in none of `losses`.
pub fn lacked_stretches(
  texts: Texts,
  evidence: Evidence,
  holes: Holes,
  side: Side,
  their_repeats: Repeats,
  losses: [Finding],
) -> List<Stretch> {
  proved require are_true_holes(holes, texts, evidence)
  claim every each in result {
    is_legible(texts.words(side), each.span.start, each.span.end)
  }

  words = texts.words(side)
  theirs = find_remainders(texts, evidence, holes, side.other(), their_repeats.certain)
  faced = Set.of(losses.filter(loss => loss.side != side).map(loss => loss.opposite))
  told = losses.filter(loss => loss.side == side or loss.kind is :divergence)
  is_told = coverage(words.size, told.map(loss => loss.span(side)))

  var found = List<Stretch>()
  for ours in find_remainders(texts, evidence, holes, side, []) {
    Span { start, end } = ours.hole.span
    if is_told[start..end].has(true) or has_illegible(words, start, end) { continue }

    Verdict { kind, is_outweighed, .. } = verdict(ours, side, theirs)
    if kind is :omission and not (is_outweighed and faced.has(ours.hole.span)) {
      found.push(Stretch { span: ours.hole.span, word_count: ours.word_count() })
    }
  }

  found
}
