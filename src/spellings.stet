// Decides which written words count as the same word, and gives each such word a number.
import unicode
import ./transcription

// The number of an illegible word. It matches nothing, not even another illegible word.
pub const illegible = -1

// Each listed spelling leads, perhaps through others, to the one that stands for its group.
pub type Spellings { leads_to: Map<Text, Text> }

pub data NotOneWord { line: Int, entry: Text }

// With no list, only case and Unicode's alternative encodings of a letter are ignored.
pub fn Spellings.new() -> Spellings { Spellings { leads_to: Map() } }

fn fold(word: Str) -> Text { unicode.nfc(unicode.fold_full(unicode.nfd(word))) }

fn Spellings.representative(self, word: Str) -> Text {
  var current = fold(word)
  while @leads_to.get(current) is some(next) { current = next }
  current
}

// The lesser representative always wins, so there can be no cycle.
fn Spellings.equate(edit self, one: Str, other: Str) {
  first = @representative(one)
  second = @representative(other)
  if first < second { @leads_to[second] = first }
  if second < first { @leads_to[first] = second }
}

// Reads an entry just as a transcription would be read, so that "o'er" finds "o'er".
fn single_word(entry: Str) -> Text? {
  parsed = transcription.parse(entry) catch _ { return none }
  [word] = parsed.words else return none
  word
}

// Each line lists equivalent spellings, separated by commas or equals signs. Lines that share a
// spelling make one group.
pub fn parse(text: Str) -> Spellings {
  var spellings = Spellings.new()
  for index, line in text.trim_prefix("\u{feff}").lines() {
    (listed, _) = line.cut('#')
    var words = List<Text>()
    for entry in unicode.split_where(listed, c => c is ',' | '=') {
      if entry.is_blank() { continue }
      words.push(single_word(entry) else fail NotOneWord { line: index + 1, entry: entry.trim() })
    }

    for word in words { spellings.equate(words[0], word) }
  }

  spellings
}

// Equivalent words get the same number. The numbers follow the alphabet, and not the order in which
// words are met, so they stay the same when the texts are swapped.
pub fn Spellings.number_words(self, a: [Text?], b: [Text?]) -> (List<Int>, List<Int>) {
  var representatives = Map<Text, Text>()
  for word in a { @look_up(word, edit representatives) }
  for word in b { @look_up(word, edit representatives) }

  alphabetical = representatives.values().sorted()
  var numbers = Map<Text, Int>()
  for written, representative in representatives {
    numbers[written] = alphabetical.partition_point(other => other < representative)
  }

  (numbered(a, numbers), numbered(b, numbers))
}

fn Spellings.look_up(self, word: Text?, edit representatives: Map<Text, Text>) {
  if word is some(written) and not representatives.has(written) {
    representatives[written] = @representative(written)
  }
}

fn numbered(words: [Text?], numbers: Map<Text, Int>) -> List<Int> {
  words.map(word => {
    written = word else return illegible
    numbers.get(written) else panic("every legible word was given a number")
  })
}

pub spec fn is_legible(words: [Int], start: Int, end: Int) -> Bool {
  every at in 0..words.size {
    if start <= at < end { words[at] != illegible }
  }
}

pub fn has_illegible(words: [Int], start: Int, end: Int) -> Bool {
  claim result == not is_legible(words, start, end)

  for at in max(start, 0)..min(end, words.size) {
    if words[at] == illegible { return true }
  }

  false
}
