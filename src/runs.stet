// Runs: stretches where the two texts agree word for word.
import ./span { Span }
import ./spellings { illegible }

// One of the two texts.
pub type Side = a | b

pub table Side.other(self) -> Side {
  :a => :b
  :b => :a
}

// A value for each of the two texts.
pub data Both<T> { a: T, b: T }

pub fn Both.on(self, side: Side) -> edit T {
  if side is :a { @a } else { @b }
}

pub fn on_each_side<T>(value: fn(Side) -> T) -> Both<T> { Both { a: value(:a), b: value(:b) } }

// The words of both texts, as numbers.
pub data Texts { a: [Int], b: [Int] }

pub fn Texts.words(self, side: Side) -> [Int] {
  match side {
    :a => @a
    :b => @b
  }
}

pub fn Texts.sizes(self) -> Both<Size> { Both { a: @a.size, b: @b.size } }

// Two words that are matched, by their positions.
pub type Pair = Both<Size>

// `length` words that start at position `a` of one text and position `b` of the other.
pub data Run { a: Size, b: Size, length: Size }

pub fn Run.span(self, side: Side) -> Span {
  start = match side {
    :a => @a
    :b => @b
  }

  Span { start, end: start + @length }
}

pub fn Run.mirrored(self) -> Run { Run { a: @b, b: @a, length: @length } }

pub fn Run.pair(self, offset: Size) -> Pair { Pair { a: @a + offset, b: @b + offset } }

// Lengthens the last run if the pair comes right after it, and otherwise starts another.
pub fn add_pair(edit runs: List<Run>, pair: Pair) {
  if runs.last() is some(last) and last.span(:a).end == pair.a and last.span(:b).end == pair.b {
    runs[runs.size - 1].length += 1
  } else {
    runs.push(Run { a: pair.a, b: pair.b, length: 1 })
  }
}

pub fn word_count(runs: [Run]) -> Int { runs.sum(run => run.length) }

// Runs with the same diagonal are in line with each other.
pub fn Run.diagonal(self) -> Int { @a - @b }

// How far out of line another run is.
pub fn Run.drift(self, other: Run) -> Int { (other.diagonal() - @diagonal()).abs() }

pub table Direction | step: Int {
  forward           | 1
  backward          | -1
}

pub table Direction.opposite(self) -> Direction {
  :forward  => :backward
  :backward => :forward
}

// Where a reader who goes in this direction enters the run. Going backward, positions are negated,
// so that they always rise.
pub fn Run.entry(self, side: Side, direction: Direction) -> Int {
  if direction is :forward { @span(side).start } else { -@span(side).end }
}

pub fn Run.exit(self, side: Side, direction: Direction) -> Int { @entry(side, direction) + @length }

// The words of one text between this run and the next. It's negative if they overlap there.
pub fn Run.skip_to(self, next: Run, side: Side, direction: Direction) -> Int {
  next.entry(side, direction) - @exit(side, direction)
}

pub fn Run.longer_skip_to(self, next: Run, direction: Direction) -> Int {
  max(@skip_to(next, :a, direction), @skip_to(next, :b, direction))
}

// The words at the start of the next run that aren't past this one in both texts.
pub fn Run.overlap(self, next: Run, direction: Direction) -> Int {
  max(0, -min(@skip_to(next, :a, direction), @skip_to(next, :b, direction)))
}

// The part of the run that's past `last` in both texts, if that's two words or more.
pub fn Run.beyond(self, last: Run, direction: Direction) -> Run? {
  overlap = last.overlap(self, direction)
  length = @length - overlap
  if length < 2 { return none }
  match direction {
    :forward => Run { a: @a + overlap, b: @b + overlap, length }
    :backward => Run { ..self, length }
  }
}

// The run lies inside both texts, and pairs each of its words with the same, legible word.
pub spec fn is_exact(run: Run, a: [Int], b: [Int]) -> Bool {
  run.a + run.length <= a.size
    and run.b + run.length <= b.size
    and every i in run.a..run.a + run.length { a[i] == b[i - run.a + run.b] and a[i] != illegible }
}

pub spec fn are_exact(runs: [Run], texts: Texts) -> Bool {
  every run in runs { is_exact(run, texts.a, texts.b) }
}

// In both texts, `next` begins at or after the end of `last`, and at most `gap` words after it.
pub spec fn follows(last: Run, next: Run, gap: Int) -> Bool {
  0 <= next.a - (last.a + last.length) <= gap and 0 <= next.b - (last.b + last.length) <= gap
}

pub spec fn leads_to(last: Run, next: Run, direction: Direction, gap: Int) -> Bool {
  if direction is :forward { follows(last, next, gap) } else { follows(next, last, gap) }
}

// `last` ends before `next` begins, in both texts.
pub spec fn stops_short(last: Run, next: Run, direction: Direction) -> Bool {
  (first, second) = if direction is :forward { (last, next) } else { (next, last) }
  first.a + first.length <= second.a and first.b + first.length <= second.b
}

// Each run has at least two words, and leads to the next.
pub spec fn is_chain(runs: [Run], direction: Direction, gap: Int) -> Bool {
  (every run in runs { run.length >= 2 })
    and every i in 1..runs.size { leads_to(runs[i - 1], runs[i], direction, gap) }
}

// A reader who goes in this direction enters both runs at the same pair of words.
pub spec fn begin_alike(one: Run, other: Run, direction: Direction) -> Bool {
  shift = if direction is :forward { 0 } else { other.length - one.length }
  one.a == other.a + shift and one.b == other.b + shift
}

pub spec fn end_alike(one: Run, other: Run, direction: Direction) -> Bool {
  begin_alike(one, other, direction.opposite())
}

// Positions outside the texts agree with nothing.
pub fn Texts.agree(self, a: Int, b: Int) -> Bool {
  0 <= a < @a.size and 0 <= b < @b.size and @a[a] == @b[b] and @a[a] != illegible
}

// Whether a word of the text `side` agrees with the one that a diagonal pairs it with.
pub fn Texts.agree_along(self, diagonal: Int, side: Side, at: Int) -> Bool {
  if side is :a { @agree(at, at - diagonal) } else { @agree(at + diagonal, at) }
}

// The run can't be lengthened at either end.
pub spec fn is_whole(run: Run, texts: Texts) -> Bool {
  run.length > 0
    and is_exact(run, texts.a, texts.b)
    and not are_same(texts, run.a - 1, run.b - 1)
    and not are_same(texts, run.a + run.length, run.b + run.length)
}

spec fn are_same(texts: Texts, a: Int, b: Int) -> Bool {
  0 <= a < texts.a.size
    and 0 <= b < texts.b.size
    and texts.a[a] == texts.b[b]
    and texts.a[a] != illegible
}

// Returns the longest run that pairs these two positions, which have to agree.
pub fn Texts.run_through(self, a: Size, b: Size) -> Run {
  require @agree(a, b)
  claim is_exact(result, @a, @b)
  claim result.a <= a < result.a + result.length and result.a - result.b == a - b
  claim not @agree(result.a - 1, result.b - 1)
  claim not @agree(result.a + result.length, result.b + result.length)
  claim is_whole(result, self)

  var start: Int = a, end: Int = a + 1
  while @agree(start - 1, start - 1 - a + b) { start -= 1 }
  while @agree(end, end - a + b) { end += 1 }
  Run { a: start, b: start - a + b, length: end - start }
}

// Gives a run back any words that were trimmed from one end of it.
pub fn Texts.lengthened(self, run: Run, direction: Direction) -> Run {
  claim if is_exact(run, @a, @b) { is_exact(result, @a, @b) }
  claim begin_alike(result, run, direction) and result.length >= run.length

  var start: Int = run.a, end: Int = run.a + run.length
  match direction {
    :forward => while @agree(end, end - run.diagonal()) { end += 1 }
    :backward => while @agree(start - 1, start - 1 - run.diagonal()) { start -= 1 }
  }

  Run { a: start, b: start - run.diagonal(), length: end - start }
}

test "a run stops at a different word, an illegible one or the end of a text" {
  texts = Texts { a: [1, 2, 3, illegible, 5, 6], b: [9, 9, 2, 3, illegible, 5] }
  expect texts.run_through(1, 2) == Run { a: 1, b: 2, length: 2 }
  expect texts.run_through(2, 3) == Run { a: 1, b: 2, length: 2 }
  expect texts.run_through(4, 5) == Run { a: 4, b: 5, length: 1 }
}
