// Indexes every three-word phrase, to tell stock phrases from the rare ones that show where the
// texts share wording.
import ./runs { Both, Run, Side, Texts, is_whole, on_each_side }
import ./span { Span }
import ./spellings { illegible }
import ./stock_rule { is_phrase_at, is_stock_word }

const phrase_length = 3

type Phrase = (Int, Int, Int)
type Places = Map<Phrase, List<Size>>

fn phrase_at(words: [Int], at: Size) -> Phrase? {
  [first, second, third, ..] = words[at..] else return none
  if illegible == first or illegible == second or illegible == third { return none }
  (first, second, third)
}

// Each phrase has all its places before `end`, and no others.
spec fn lists_phrases(places: Places, words: [Int], end: Int) -> Bool {
  (every phrase: Phrase {
    (places.get(phrase)?.size else 0)
      == range_list(0, end).count(at => is_phrase_at(words, at, phrase))
  })
    and (every phrase, starts in places {
      every at in starts { is_phrase_at(words, at, phrase) }
    })
    and (every at in 0..min(end, words.size - 2) {
      phrase = (words[at], words[at + 1], words[at + 2])
      if is_phrase_at(words, at, phrase) {
        places.get(phrase) is some(starts) and starts.has(Size(at))
      }
    })
}

fn places_of_phrases(words: [Int]) -> Places {
  claim lists_phrases(result, words, words.size)

  var places = Places()
  for at in 0..words.size {
    invariant lists_phrases(places, words, at)

    if phrase_at(words, at) is some(phrase) { places.get_or_insert(phrase, []).push(at) }
  }

  places
}

pub data Stock {
  is_stock: Both<List<Bool>>,  // For each word, whether it's part of a stock phrase there.
  is_free: Both<List<Bool>>,   // For each word, whether the scribe chose it, and not a formula.
}

// The number of words in each text.
pub fn Stock.sizes(self) -> Both<Size> { Both { a: @is_stock.a.size, b: @is_stock.b.size } }

pub fn Stock.free_words(self, side: Side, span: Span) -> Int {
  @is_free.on(side)[span.start..span.end].count(mark => mark)
}

// A word of a run is distinctive if it's in no stock phrase in either text. Evidence is counted in
// such words, and not in rare phrases, since any word beside a stock phrase makes a rare one.
pub fn Stock.is_distinctive(self, run: Run, offset: Size) -> Bool {
  not @is_stock.a[run.a + offset] and not @is_stock.b[run.b + offset]
}

pub spec fn Stock.unmarked_words(self, run: Run) -> Int {
  range_list(0, run.length)
    .count(at => @is_stock.a.get(run.a + at) == false and @is_stock.b.get(run.b + at) == false)
}

pub fn Stock.distinctive_words(self, run: Run) -> Size {
  claim result == @unmarked_words(run)

  var count: Size = 0
  for offset in 0..run.length {
    if @is_distinctive(run, offset) { count += 1 }
  }

  count
}

pub type Index { places: Both<Places>, stock_limit: Int }

// A phrase is stock if either text has it more than `stock_limit` times.
pub fn Index.new(texts: Texts, stock_limit: Int) -> Index {
  Index { places: on_each_side(side => places_of_phrases(texts.words(side))), stock_limit }
}

spec fn Index.is_of(self, texts: Texts) -> Bool {
  lists_phrases(@places.a, texts.a, texts.a.size)
    and lists_phrases(@places.b, texts.b, texts.b.size)
}

fn Index.is_stock(self, phrase: Phrase) -> Bool {
  max(@places.a.get(phrase)?.size else 0, @places.b.get(phrase)?.size else 0) > @stock_limit
}

fn Index.mark_stock(self, places: Places, word_count: Size) -> List<Bool> {
  claim result.size == word_count
  claim every at in 0..word_count {
    result[at] == any phrase, starts in places {
      @is_stock(phrase) and any start in starts { start <= at < start + 3 }
    }
  }

  var marks = List.filled(word_count, false)
  for phrase, starts in places {
    if not @is_stock(phrase) { continue }
    for start in starts {
      for at in start..start + phrase_length { marks[at] = true }
    }
  }

  marks
}

// A legible word is free unless it's stock, and is what usually follows the two words before it. So
// a name in a formula is free, even if it's common enough to make a stock phrase.
fn mark_free(words: [Int], places: Places, is_stock: [Bool]) -> List<Bool> {
  var openings = Map<(Int, Int), Int>()
  for (first, second, _), starts in places {
    openings.get_or_insert((first, second), 0) += starts.size
  }

  var marks = List.filled_by(words.size, at => words[at] != illegible and not is_stock[at])
  for (first, second, _), starts in places {
    if 2 * starts.size > openings[(first, second)] { continue }
    for start in starts { marks[start + 2] = true }
  }

  marks
}

pub spec fn are_stock_marks(marks: [Bool], words: [Int], texts: Texts, limit: Int) -> Bool {
  marks.size == words.size
    and every at in 0..words.size { marks[at] == is_stock_word(words, at, texts, limit) }
}

pub fn Index.stock(self, texts: Texts) -> Stock {
  proved require @is_of(texts)
  claim are_stock_marks(result.is_stock.a, texts.a, texts, @stock_limit)
  claim are_stock_marks(result.is_stock.b, texts.b, texts, @stock_limit)

  is_stock = on_each_side(side => @mark_stock(@places.on(side), texts.words(side).size))
  is_free = on_each_side(side => mark_free(texts.words(side), @places.on(side), is_stock.on(side)))
  Stock { is_stock, is_free }
}

// Returns, once each and at full length, the runs that have a phrase that isn't stock.
pub fn Index.seeds(self, texts: Texts) -> List<Run> {
  proved require @is_of(texts)
  claim every run in result { run.length >= phrase_length and is_whole(run, texts) }

  var seeds = List<Run>()

  // For each diagonal, where its latest run ended in text a.
  var reached = List.filled(texts.a.size + texts.b.size, 0)
  for a in 0..texts.a.size {
    phrase = phrase_at(texts.a, a) else continue
    starts = @places.b.get(phrase) else continue
    if @is_stock(phrase) { continue }
    for b in starts {
      diagonal = texts.a.size - a + b
      if a < reached[diagonal] { continue }
      run = texts.run_through(a, b)
      reached[diagonal] = run.span(:a).end
      seeds.push(run)
    }
  }

  seeds
}
