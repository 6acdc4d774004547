// With so few words, phrases often recur.
type Word = Int where -1 <= it <= 1
type Limit = Int where 1 <= it <= 3

fn occurrences(phrase: [Int], words: [Int]) -> Int {
  var count = 0
  for at in 0..words.size - 2 {
    if words[at..at + 3] == phrase { count += 1 }
  }

  count
}

fn model_is_stock(phrase: [Int], texts: Texts, limit: Int) -> Bool {
  not phrase.has(illegible)
    and (occurrences(phrase, texts.a) > limit or occurrences(phrase, texts.b) > limit)
}

fn model_marks(words: [Int], texts: Texts, limit: Int) -> List<Bool> {
  List.filled_by(words.size, at => {
    [at - 2, at - 1, at].any(start => {
      0 <= start <= words.size - 3 and model_is_stock(words[start..start + 3], texts, limit)
    })
  })
}

test "the stock words are those of a slow model" (a: List<Word>, b: List<Word>, limit: Limit) {
  first = a.map(word => Int(word))
  second = b.map(word => Int(word))
  texts = Texts { a: first, b: second }
  stock = Index(texts, limit).stock(texts)
  expect stock.is_stock.a == model_marks(first, texts, limit)
  expect stock.is_stock.b == model_marks(second, texts, limit)
}

test "the seeds are those of a slow model" (a: List<Word>, b: List<Word>, limit: Limit) {
  first = a.map(word => Int(word))
  second = b.map(word => Int(word))
  texts = Texts { a: first, b: second }

  var expected = List<Run>()
  for i in 0..a.size - 2 {
    for j in 0..b.size - 2 {
      phrase = first[i..i + 3]
      if phrase != second[j..j + 3] or phrase.has(illegible) { continue }
      if not model_is_stock(phrase, texts, limit) { expected.push_unique(texts.run_through(i, j)) }
    }
  }

  expect Index(texts, limit).seeds(texts) == expected
}

test "a phrase that's stock in one text is stock in both" {
  texts = Texts { a: [1, 2, 3, 7, 1, 2, 3, 8, 1, 2, 3], b: [7, 1, 2, 3, 8] }
  index = Index(texts, 2)
  expect index.seeds(texts) == [Run { a: 3, b: 0, length: 5 }]
  expect index.stock(texts).distinctive_words(Run { a: 3, b: 0, length: 5 }) == 2
  expect Index(texts, 3).seeds(texts).size == 3
}
