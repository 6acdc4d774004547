// Says why the search for passages ends. Only claims and proofs use this.
//
// Each try of a seed makes a chain of runs that no earlier try has used, and then uses them up. Two
// texts have only so many runs.
import ./runs { Run, Texts, is_exact, is_whole }

pub spec fn all_whole(used: Set<Run>, texts: Texts) -> Bool {
  every run in used { is_whole(run, texts) }
}

// Whether two runs have a pair of words in common.
pub spec fn share_pair(one: Run, other: Run) -> Bool {
  one.a - one.b == other.a - other.b
    and max(one.a, other.a) < min(one.a + one.length, other.a + other.length)
}

pub spec fn is_unused(run: Run, used: Set<Run>) -> Bool {
  every other in used { not share_pair(run, other) }
}

pub spec fn all_unused(runs: [Run], used: Set<Run>) -> Bool {
  every run in runs { is_unused(run, used) }
}

// Used runs are whole, so a run is unused if any part of it is.
pub proof fn unused_like_part(run: Run, part: Run, used: Set<Run>, texts: Texts) {
  require all_whole(used, texts), is_exact(run, texts.a, texts.b)
  require share_pair(run, part), is_unused(part, used)

  claim is_unused(run, used)
}

pub proof fn unused_if_missing(whole: Run, used: Set<Run>, texts: Texts) {
  require all_whole(used, texts), is_whole(whole, texts), not used.has(whole)

  claim is_unused(whole, used)
}

// No two whole runs begin at the same pair of words.
pub proof fn runs_are_few(used: Set<Run>, texts: Texts) {
  require all_whole(used, texts)

  claim used.size <= texts.a.size * texts.b.size

  pigeonhole_in_range(
    used.keys(),
    run => run.a * texts.b.size + run.b,
    0,
    texts.a.size * texts.b.size,
  )
}
