// Compares two texts, in a way that doesn't depend on which of them is named first.
import ./damage_rule { faces_no_damage, is_omitted_in_block, is_safe }
import ./evidence { Evidence }
import ./findings { Finding, by_start, largest_first }
import ./holes { Holes, are_true_holes, find_holes }
import ./moves
import ./omissions
import ./passages { mirror_is_sound }
import ./repeats { find_repeats, repeat_findings }
import ./runs { Texts, is_chain, is_exact }
import ./search { gather_evidence }
import ./settings { Settings, Short }
import ./skip_rule { is_short_omission }
import ./skips
import ./stock_rule { words_outside_stock }
import ./strokes { Role, Stroke, assign_roles }

// The largest findings come first.
pub data Collation { strokes: List<Stroke>, findings: List<Finding> }

pub fn Collation.mirrored(self) -> Collation {
  Collation {
    strokes: @strokes.map(stroke => stroke.mirrored()),
    findings: @findings.map(finding => Finding { ..finding, side: finding.side.other() }),
  }
}

pub spec fn Collation.is_symmetric(self) -> Bool {
  @findings.is_empty() and every stroke in @strokes {
    any other in @strokes {
      other.role == stroke.role
        and other.passage.runs == stroke.passage.runs.map(run => run.mirrored())
    }
  }
}

// `full` has the same strokes and all the findings. Each of its others is a short omission or a
// move.
pub spec fn only_adds(plain: Collation, full: Collation, short: Int) -> Bool {
  full.strokes == plain.strokes
    and (every finding in plain.findings { full.findings.has(finding) })
    and every finding in full.findings {
      plain.findings.has(finding)
        or finding.kind == :move
        or is_short_omission(finding, full.strokes, short)
    }
}

fn collate_different(texts: Texts, settings: Settings, short: Short?) -> Collation {
  claim every stroke in result.strokes { stroke.passage.is_sound(texts, settings) }
  claim every finding in result.findings { is_safe(finding, texts, settings.gap) }
  claim every finding in result.findings {
    faces_no_damage(finding, texts, gather_evidence(texts, settings))
      or (short is not none and is_omitted_in_block(finding, gather_evidence(texts, settings)))
  }

  claim if gather_evidence(texts, settings) returns evidence
      and interpret(texts, evidence, find_holes(texts, evidence)) returns plain {
    if short is some(least) { only_adds(plain, result, least) } else { result == plain }
  }

  evidence = gather_evidence(texts, settings)
  holes = find_holes(texts, evidence)
  plain = interpret(texts, evidence, holes)
  if short is some(least) {
    with_short_omissions(plain, texts, evidence, holes, least)
  } else {
    plain
  }
}

// Works out the strokes, and the differences that no stroke skips.
fn interpret(texts: Texts, evidence: Evidence, holes: Holes) -> Collation {
  proved require evidence.has_true_marks(texts) and are_true_holes(holes, texts, evidence)
  claim every stroke in result.strokes {
    evidence.passages.has(stroke.passage)
      or any each in evidence.hidden { each.passage == stroke.passage }
  }

  claim every finding in result.findings { is_safe(finding, texts, evidence.settings.gap) }
  claim every finding in result.findings { faces_no_damage(finding, texts, evidence) }

  repeats = find_repeats(texts, evidence, holes)
  unmatched = omissions.find(texts, evidence, holes, repeats)
  (moved_entries, losses) = moves.pair_omissions(unmatched, texts, evidence)

  found = by_start(moves.find_moves(evidence) + moved_entries)
    + repeat_findings(texts, evidence, holes, :a, repeats, unmatched)
    + repeat_findings(texts, evidence, holes, :b, repeats, unmatched)
    + losses
  Collation { strokes: assign_roles(evidence, repeats), findings: largest_first(found) }
}

fn with_short_omissions(
  collation: Collation,
  texts: Texts,
  evidence: Evidence,
  holes: Holes,
  short: Short,
) -> Collation {
  proved require evidence.has_true_marks(texts) and are_true_holes(holes, texts, evidence)
  proved require every stroke in collation.strokes {
    is_chain(stroke.passage.runs, :forward, evidence.settings.gap)
  }

  claim only_adds(collation, result, short)
  claim every finding in result.findings {
    collation.findings.has(finding)
      or (is_safe(finding, texts, evidence.settings.gap)
        and (faces_no_damage(finding, texts, evidence) or is_omitted_in_block(finding, evidence)))
  }

  skipped = skips.find(collation, texts, evidence, holes, :a, short)
    + skips.find(collation, texts, evidence, holes, :b, short)

  // A short omission has at most a gap's words, and any other has more. So they never make a pair.
  (moved, losses) = moves.pair_omissions(skipped, texts, evidence)
  Collation { ..collation, findings: largest_first(collation.findings + by_start(moved) + losses) }
}

// A text doesn't differ from itself, and its plot has to be its own mirror image. So one half is
// kept, and reflected.
fn collate_same(words: [Int], settings: Settings) -> Collation {
  claim every stroke in result.strokes { result.strokes.has(stroke.mirrored()) }
  claim every stroke in result.strokes {
    stroke.passage.is_sound(Texts { a: words, b: words }, settings)
  }

  claim result.findings.is_empty()

  evidence = gather_evidence(Texts { a: words, b: words }, settings)
  var strokes = List<Stroke>()
  for passage in evidence.passages + evidence.hidden.map(each => each.passage) {
    if passage.runs.all(run => run.a > run.b) { continue }
    role: Role = if passage.runs.any(run => run.a == run.b) { :in_order } else { :parallel }
    stroke = Stroke { passage, role }
    strokes.push(stroke)
    proof mirror_is_sound(passage, Texts { a: words, b: words }, settings)
    if stroke.mirrored() != stroke { strokes.push(stroke.mirrored()) }
  }

  Collation { strokes, findings: [] }
}

// The search has ties to break, such as which of two equal leaves has moved. So it always takes the
// texts in the same order, whichever way round they were given.
pub fn collate(a: [Int], b: [Int], settings: Settings, short: Short? = none) -> Collation {
  claim every stroke in result.strokes {
    every run in stroke.passage.runs { is_exact(run, a, b) }
  }

  claim every stroke in result.strokes {
    words_outside_stock(stroke.passage.runs, Texts { a, b }, settings.stock_limit)
      >= settings.min_words
  }

  claim every stroke in result.strokes { is_chain(stroke.passage.runs, :forward, settings.gap) }
  claim every finding in result.findings { is_safe(finding, Texts { a, b }, settings.gap) }
  claim every finding in result.findings {
    (texts, side) = if a < b {
      (Texts { a, b }, finding.side)
    } else {
      (Texts { a: b, b: a }, finding.side.other())
    }

    (judged, evidence) = (Finding { ..finding, side }, gather_evidence(texts, settings))
    faces_no_damage(judged, texts, evidence)
      or (short is not none and is_omitted_in_block(judged, evidence))
  }

  claim if a == b { result.is_symmetric() }
  claim terminates

  if a == b {
    collate_same(a, settings)
  } else if a < b {
    collate_different(Texts { a, b }, settings, short)
  } else {
    swapped = collate_different(Texts { a: b, b: a }, settings, short)
    prove every stroke in swapped.strokes {
      stroke.passage.mirrored().is_sound(Texts { a, b }, settings)
    } by {
      mirror_is_sound(stroke.passage, Texts { a: b, b: a }, settings)
    }

    swapped.mirrored()
  }
}

// Texts with the same words are covered by a claim on `collate`.
pub proof fn swapping_mirrors(a: [Int], b: [Int], settings: Settings, short: Short?) {
  require a != b

  claim if collate(a, b, settings, short) returns one
      and collate(b, a, settings, short) returns other {
    other == one.mirrored()
  }

  if b < a and collate_different(Texts { a: b, b: a }, settings, short) returns swapped {
    mirror_undoes_itself(swapped)
  }
}

proof fn mirror_undoes_itself(collation: Collation) {
  claim collation.mirrored().mirrored() == collation
}

pub proof fn short_only_adds(a: [Int], b: [Int], settings: Settings, short: Short) {
  claim if collate(a, b, settings, none) returns plain
      and collate(a, b, settings, short) returns full {
    only_adds(plain, full, short)
  }

  if b < a
      and collate_different(Texts { a: b, b: a }, settings, none) returns plain
      and collate_different(Texts { a: b, b: a }, settings, short) returns full {
    mirror_only_adds(plain, full, short)
  }
}

proof fn mirror_only_adds(plain: Collation, full: Collation, short: Int) {
  require only_adds(plain, full, short)

  claim only_adds(plain.mirrored(), full.mirrored(), short)
}
