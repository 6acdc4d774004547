// The search for a run's neighbor grows with the square of the gap.
pub type Gap = Int where 1 <= it <= 100
pub type Positive = Int where it >= 1

// How many more words one copy has to skip than the other, for that to be a short omission. It
// isn't among the settings, since it has no say in what's matched.
pub type Short = Int where it >= 3

pub data Settings {
  gap: Gap = 12,              // A passage may skip this many words. Anything longer is a finding.
  min_words: Positive = 8,    // A passage needs this many matched words outside stock phrases.
  stock_limit: Positive = 4,  // A phrase is stock if a text has it more often than this.
}
