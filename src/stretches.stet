// Finds the whole stretch that the other text lacks around a repeat, since the rest of it may be
// too short to be a finding.
part of omissions

// Returns, in order, the holes that would be omissions if their repeats counted, and whose words
// are in none of `losses`.
fn lacked_stretches(
  texts: Texts,
  evidence: Evidence,
  holes: Holes,
  side: Side,
  their_repeats: [Repeat],
  losses: [Finding],
) -> List<Stretch> {
  proved require are_true_holes(holes, texts, evidence)
  claim every each in result {
    is_legible(texts.words(side), each.span.start, each.span.end)
  }

  words = texts.words(side)
  theirs = find_remainders(texts, evidence, holes, side.other(), their_repeats)
  faced = Set.of(losses.filter(loss => loss.side != side).map(loss => loss.opposite))
  told = losses.filter(loss => loss.side == side or loss.kind is :divergence)
  is_told = coverage(words.size, told.map(loss => loss.span(side)))

  var found = List<Stretch>()
  for ours in find_remainders(texts, evidence, holes, side, []) {
    Span { start, end } = ours.hole.span
    if is_told[start..end].has(true) or has_illegible(words, start, end) { continue }

    Verdict { kind, is_outweighed, .. } = verdict(ours, side, theirs)
    if kind is :omission and not (is_outweighed and faced.has(ours.hole.span)) {
      found.push(Stretch { span: ours.hole.span, word_count: ours.word_count() })
    }
  }

  found
}

// Returns a finding for each repeat that faces no damage. `losses` are the findings of `find`.
pub fn repeat_findings(
  texts: Texts,
  evidence: Evidence,
  holes: Holes,
  side: Side,
  our_repeats: [Repeat],
  their_repeats: [Repeat],
  losses: [Finding],
) -> List<Finding> {
  proved require are_true_holes(holes, texts, evidence)
  proved require every repeat in our_repeats { is_judged(repeat, texts, evidence, side) }
  claim every finding in result { finding.kind == :repeat }
  claim every finding in result { is_safe(finding, texts, evidence.settings.gap) }
  claim every finding in result { faces_no_damage(finding, texts, evidence) }

  repeats = certain(our_repeats)
  if repeats.is_empty() { return [] }

  stretches = lacked_stretches(texts, evidence, holes, side, their_repeats, losses)
  repeats.map(repeat => {
    var finding = repeat.finding(side)
    at = stretches.partition_point(each => each.span.end <= repeat.span.start)
    if stretches.get(at) is some(stretch) and stretch.is_more_than(repeat.span) {
      finding.stretch = stretch
    }

    finding
  })
}
