// Runs: stretches where the two texts agree word for word.
import ./span { Span }
import ./spellings { illegible }

// One of the two texts.
pub type Side = a | b

pub table Side.other(self) -> Side {
  :a => :b
  :b => :a
}

// The words of both texts, as numbers.
pub data Texts { a: [Int], b: [Int] }

pub fn Texts.words(self, side: Side) -> [Int] {
  match side {
    :a => @a
    :b => @b
  }
}

// `length` words that start at position `a` of one text and position `b` of the other.
pub data Run { a: Size, b: Size, length: Size }

pub fn Run.span(self, side: Side) -> Span {
  start = match side {
    :a => @a
    :b => @b
  }

  Span { start, end: start + @length }
}

pub fn Run.mirrored(self) -> Run { Run { a: @b, b: @a, length: @length } }

// The run lies inside both texts, and pairs each of its words with the same, legible word.
pub spec fn is_exact(run: Run, a: [Int], b: [Int]) -> Bool {
  run.a + run.length <= a.size
    and run.b + run.length <= b.size
    and every i in run.a..run.a + run.length { a[i] == b[i - run.a + run.b] and a[i] != illegible }
}

// Positions outside the texts agree with nothing.
pub fn Texts.agree(self, a: Int, b: Int) -> Bool {
  0 <= a < @a.size and 0 <= b < @b.size and @a[a] == @b[b] and @a[a] != illegible
}

// Returns the longest run that pairs these two positions, which have to agree.
pub fn Texts.run_through(self, a: Size, b: Size) -> Run {
  require @agree(a, b)
  claim is_exact(result, @a, @b)
  claim result.a <= a < result.a + result.length and result.a - result.b == a - b
  claim not @agree(result.a - 1, result.b - 1)
  claim not @agree(result.a + result.length, result.b + result.length)

  var start: Int = a, end: Int = a + 1
  while @agree(start - 1, start - 1 - a + b) { start -= 1 }
  while @agree(end, end - a + b) { end += 1 }
  Run { a: start, b: start - a + b, length: end - start }
}

test "a run stops at a different word, an illegible one or the end of a text" {
  texts = Texts { a: [1, 2, 3, illegible, 5, 6], b: [9, 9, 2, 3, illegible, 5] }
  expect texts.run_through(1, 2) == Run { a: 1, b: 2, length: 2 }
  expect texts.run_through(2, 3) == Run { a: 1, b: 2, length: 2 }
  expect texts.run_through(4, 5) == Run { a: 4, b: 5, length: 1 }
}
