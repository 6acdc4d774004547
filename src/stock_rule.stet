// Says what a stock phrase is, in terms of the two texts alone. Only claims use this.
import ./runs { Run, Texts }
import ./spellings { illegible }

// Whether these three legible words begin at a position.
pub spec fn is_phrase_at(words: [Int], at: Int, phrase: (Int, Int, Int)) -> Bool {
  0 <= at
    and at + 3 <= words.size
    and (words[at], words[at + 1], words[at + 2]) == phrase
    and phrase.0 != illegible
    and phrase.1 != illegible
    and phrase.2 != illegible
}

pub spec fn use_count(words: [Int], phrase: (Int, Int, Int)) -> Int {
  range_list(0, words.size).count(at => is_phrase_at(words, at, phrase))
}

pub spec fn is_stock_phrase(phrase: (Int, Int, Int), texts: Texts, limit: Int) -> Bool {
  use_count(texts.a, phrase) > limit or use_count(texts.b, phrase) > limit
}

pub spec fn begins_stock_phrase(words: [Int], at: Int, texts: Texts, limit: Int) -> Bool {
  if at < 0 or at + 3 > words.size { return false }
  phrase = (words[at], words[at + 1], words[at + 2])
  is_phrase_at(words, at, phrase) and is_stock_phrase(phrase, texts, limit)
}

pub spec fn is_stock_word(words: [Int], at: Int, texts: Texts, limit: Int) -> Bool {
  begins_stock_phrase(words, at - 2, texts, limit)
    or begins_stock_phrase(words, at - 1, texts, limit)
    or begins_stock_phrase(words, at, texts, limit)
}

// How many words of the runs are in no stock phrase in either text.
pub spec fn words_outside_stock(runs: [Run], texts: Texts, limit: Int) -> Int {
  runs.sum(run => {
    range_list(0, run.length).count(at => {
      not is_stock_word(texts.a, run.a + at, texts, limit)
        and not is_stock_word(texts.b, run.b + at, texts, limit)
    })
  })
}
