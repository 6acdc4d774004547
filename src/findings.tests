// Plants several changes at once, down to a single word, and expects exactly those to be found.
import random
import ./collation { collate }
import ./samples { blot, miscopied, words }
import ./settings { Settings }

// What a reader is told. A move or a divergence is the same finding from either side.
data Told { kind: Kind, side: Side?, words: Int, in_a: Span, in_b: Span }

fn told(kind: Kind, side: Side, ours: Span, theirs: Span) -> Told {
  (in_a, in_b) = if side == :a { (ours, theirs) } else { (theirs, ours) }
  named = if kind is :move | :divergence { none } else { some(side) }
  Told { kind, side: named, words: ours.length(), in_a, in_b }
}

// The copy `side` has `length` words that the other lacks, has elsewhere, and so on.
data Change { kind: Kind, side: Side, length: Int }

// Two copies as they're written, and the number of the next word that neither has yet.
type Copies { a: List<Int> = [], b: List<Int> = [], next: Int }

fn Copies.fresh(edit self, length: Int) -> List<Int> {
  @next += length
  words(@next - length, @next)
}

fn Copies.write(edit self, side: Side, text: [Int]) -> Span {
  edit written = if side == :a { @a } else { @b }
  written.extend(text)
  Span { start: written.size - text.size, end: written.size }
}

// Writes text that both copies have. One of them has slips, but not in the ten words at either end.
fn Copies.share(edit self, edit rng: random.Rng, length: Int) {
  (opening, middle, closing) = (@fresh(10), @fresh(length), @fresh(10))
  careless = Side.all[rng.below(2)]
  _ = @write(careless, opening + miscopied(edit rng, middle) + closing)
  _ = @write(careless.other(), opening + middle + closing)
}

// What the other copy has in the place of a change's words.
fn Copies.stand_in(edit self, edit rng: random.Rng, change: Change) -> List<Int> {
  length = change.length
  match change.kind {
    :omission => @fresh(rng.below(min(length / 10 + 2, length) + 1))
    :divergence => @fresh(rng.between(min(length / 10 + 3, length), length))
    :unreadable => blot(rng.between(1, 2 * length))
    :move | :repeat => []
  }
}

// Returns the copies, and what should be found in them.
fn plant(edit rng: random.Rng, changes: [Change], gap: Int) -> (Copies, List<Told>) {
  var copies = Copies { next: 30_000 }
  texts = changes.map(change => copies.fresh(change.length))

  // Each change has a place. A move or a repeat has a second, where the other copy has its words.
  var places = List<(Int, Bool)>()
  for index, change in changes {
    places.push((index, false))
    if change.kind is :move | :repeat { places.push((index, true)) }
  }

  rng.shuffle(edit places)

  // Shared text outweighs all that could be taken for moved, so it's plain which words did move.
  between =
    gap + changes.sum(change => if change.kind is :move | :repeat { change.length } else { 0 })
  var ours = Map<Int, Span>(), theirs = Map<Int, Span>()
  for at, (index, is_second) in places {
    if at > 0 or rng.chance(0.7) { copies.share(edit rng, between + rng.below(30)) }
    Change { kind, side, .. } = changes[index]
    if is_second {
      if kind is :repeat { _ = copies.write(side, texts[index]) }
      theirs[index] = copies.write(side.other(), texts[index])
    } else {
      ours[index] = copies.write(side, texts[index])
      place = copies.write(side.other(), copies.stand_in(edit rng, changes[index]))
      if kind is not :move | :repeat { theirs[index] = place }
    }
  }

  if places.size < 2 or rng.chance(0.7) { copies.share(edit rng, between) }

  var expected = List<Told>()
  for index, change in changes {
    if change.length > gap {
      expected.push(told(change.kind, change.side, ours[index], theirs[index]))
    }
  }

  (copies, expected)
}

fn in_order(take list: List<Told>) -> List<Told> {
  list.sorted_by(each => (each.in_a.start, each.in_b.start))
}

test "several changes are each found to the word, if they're longer than the gap" (seed: u32) {
  var rng = random.new(seed)
  gap = [8, 12, 12, 30][rng.below(4)]
  changes = List.filled_by(rng.between(1, 7), _ => {
    length = [gap, gap + 1, rng.between(1, 3 * gap), rng.between(gap, 3 * gap)][rng.below(4)]
    Change { kind: Kind.all[rng.below(5)], side: Side.all[rng.below(2)], length }
  })

  (copies, expected) = plant(edit rng, changes, gap)
  found = collate(copies.a, copies.b, Settings { gap }).findings
  expect found.all(finding => finding.pieces.size == 1)
  expect in_order(found.map(each => told(each.kind, each.side, each.pieces[0], each.opposite)))
    == in_order(expected)
}
