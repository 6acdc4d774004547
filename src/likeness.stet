// Scores how well some wording, read a word at a time, matches the other text despite slips.

// With these, a score stays at 0 or more if a third of the words match.
const match_gain = 2
const miss_cost = 1

// A dropped or added word shifts the rest to the next diagonal, which costs as much as a miss.
const shift_cost = miss_cost

// Slips may shift the wording by as many words as the default gap, or put its score that many
// misses behind.
const leeway = 12

// Words inside a cut may echo those beside it by chance. With the default settings, that's at most
// seven of the twelve words in a gap, since eight would make a passage.
const echo_matches = 7
const echo_misses = 5
const echo_score = echo_matches * match_gain - echo_misses * miss_cost

// The best score so far on each diagonal within the leeway of the first.
pub type Likeness { lowest_diagonal: Int, scores: List<Int> }

pub fn Likeness.new(diagonal: Int) -> Likeness {
  scores = List.filled_by(2 * leeway + 1, index => -(index - leeway).abs() * shift_cost)
  Likeness { lowest_diagonal: diagonal - leeway, scores }
}

// Scores the next word, given whether it matches along each diagonal.
pub fn Likeness.add_word(edit self, matches_along: fn(Int) -> Bool) {
  for index, edit score in @scores {
    score += if matches_along(@lowest_diagonal + index) { match_gain } else { -miss_cost }
  }

  // A diagonal may do better by shifting from either of its neighbors.
  for index in 1..@scores.size {
    @scores[index] = max(@scores[index], @scores[index - 1] - shift_cost)
  }

  for index in reverse 1..@scores.size {
    @scores[index - 1] = max(@scores[index - 1], @scores[index] - shift_cost)
  }
}

pub fn Likeness.is_hopeless(self) -> Bool { @scores.all(score => score < -leeway * miss_cost) }

// Whether about a third of the words have matched, on a way that ends on this diagonal.
pub fn Likeness.holds_along(self, diagonal: Int) -> Bool {
  @scores.get(diagonal - @lowest_diagonal) is some(score) and score >= 0
}

pub fn Likeness.is_more_than_an_echo(self) -> Bool { @scores.any(score => score > echo_score) }
