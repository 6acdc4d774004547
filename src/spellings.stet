// Decides which written words count as the same word, and gives each such word a number.
import unicode
import ./groups { Groups }
import ./letter_rules { Rule, is_rule, respell }
import ./letters { fold }
import ./transcription

// The number of an illegible word. It matches nothing, not even another illegible word.
pub const illegible = -1

// The groups hold their entries as the rules respell them.
pub type Spellings { rules: List<Rule>, groups: Groups }

pub data NotOneWord { line: Int, entry: Text }
pub data BadRule { line: Int, rule: Text }

// With no list, only case and Unicode's alternative encodings of a letter are ignored.
pub fn Spellings.new() -> Spellings { Spellings { rules: [], groups: Groups.new() } }

// A word as the letter rules leave it.
pub fn Spellings.respelled(self, word: Str) -> Text { respell(@rules, fold(word)) }

// The one spelling that stands for all the words that count as the same as this one.
pub fn Spellings.representative(self, word: Str) -> Text {
  claim terminates

  @groups.leader(@respelled(word))
}

// `plain` has the groups as the list gives them.
fn with_rules(plain: Groups, take rules: List<Rule>) -> Spellings {
  // Words that count as the same without the letter rules still do with them.
  claim every one: Text {
    every other: Text {
      if result.representative(one) returns first
          and result.representative(other) returns second
          and plain.root(fold(one)) == plain.root(fold(other)) {
        first == second
      }
    }
  }

  Spellings { groups: plain.respelled(rules), rules }
}

// Reads an entry just as a transcription would be read, so that "o'er" finds "o'er".
fn single_word(entry: Str) -> Text? {
  parsed = transcription.parse(entry) catch _ { return none }
  [word] = parsed.words else return none
  word
}

// How to write a word of a transcription in the list. That's its folded form, unless the list would
// read that as something else: ŉ, for one, folds to an apostrophe and n.
pub fn as_entry(word: Str) -> Text {
  folded = fold(word)
  if single_word(folded) is some(found) and fold(found) == folded { folded } else { word }
}

// Each line is a letter rule, or lists equivalent spellings, separated by commas or equals signs.
// The rules apply to every group, and lines that then share a spelling make one.
pub fn parse(text: Str) -> Spellings {
  var rules = List<Rule>(), groups = Groups.new()
  for index, line in text.trim_prefix("\u{feff}").lines() {
    (listed, _) = line.cut('#')
    if is_rule(listed) {
      rule = letter_rules.parse(listed) else fail BadRule { line: index + 1, rule: listed.trim() }
      rules.push(rule)
      continue
    }

    var words = List<Text>()
    for entry in unicode.split_where(listed, c => c is ',' | '=') {
      if entry.is_blank() { continue }
      word = single_word(entry) else fail NotOneWord { line: index + 1, entry: entry.trim() }
      words.push(fold(word))
    }

    for word in words { groups.equate(words[0], word) }
  }

  with_rules(groups, rules)
}

// The representative of each word that's written in either text.
fn Spellings.representatives(self, a: [Text?], b: [Text?]) -> Map<Text, Text> {
  claim every written: Text { result.has(written) == (a.has(written) or b.has(written)) }
  claim every written, representative in result { representative == @representative(written) }

  var representatives = Map<Text, Text>()
  for word in a { @look_up(word, edit representatives) }
  for word in b { @look_up(word, edit representatives) }
  representatives
}

fn Spellings.look_up(self, word: Text?, edit representatives: Map<Text, Text>) {
  if word is some(written) and not representatives.has(written) {
    representatives[written] = @representative(written)
  }
}

// A word's number is how many written words have a representative that comes before its own.
spec fn number_of(word: Text?, representatives: Map<Text, Text>) -> Int {
  written = word else return illegible
  own = representatives.get(written) else return illegible
  representatives.entry_list().count(entry => entry.value < own)
}

// Equivalent words get the same number. The numbers follow the alphabet, and not the order in which
// words are met, so they stay the same when the texts are swapped.
pub fn Spellings.number_words(self, a: [Text?], b: [Text?]) -> (List<Int>, List<Int>) {
  claim result.0 == a.map(word => number_of(word, @representatives(a, b)))
  claim result.1 == b.map(word => number_of(word, @representatives(a, b)))

  // Just the illegible words have no number, and just the equivalent ones have the same number.
  claim result.0.size == a.size
    and every at, word in a { (result.0[at] == illegible) == (word is none) }
  claim result.1.size == b.size
    and every at, word in b { (result.1[at] == illegible) == (word is none) }
  claim every i, first in a {
    every j, second in b {
      if first is some(one) and second is some(other) {
        (result.0[i] == result.1[j]) == (@representative(one) == @representative(other))
      }
    }
  }

  representatives = @representatives(a, b)
  numbers = numbers_of(representatives)
  (numbered(a, numbers), numbered(b, numbers))
}

fn numbers_of(representatives: Map<Text, Text>) -> Map<Text, Int> {
  claim every written, number in result {
    representatives.has(written) and number == number_of(written, representatives)
  }

  alphabetical = representatives.values().sorted()
  var numbers = Map<Text, Int>()
  for written, representative in representatives {
    number = alphabetical.partition_point(other => other < representative)
    prove alphabetical[..number].count(other => other < representative) == number
    prove alphabetical.count(other => other < representative) == number
    numbers[written] = number
  }

  numbers
}

fn numbered(words: [Text?], numbers: Map<Text, Int>) -> List<Int> {
  words.map(word => {
    written = word else return illegible
    numbers.get(written) else panic("every legible word was given a number")
  })
}

pub proof fn swapping_keeps_numbers(spellings: Spellings, a: [Text?], b: [Text?]) {
  claim if spellings.number_words(a, b) returns one and spellings.number_words(b, a) returns other {
    other.0 == one.1 and other.1 == one.0
  }

  if spellings.representatives(a, b) returns one and spellings.representatives(b, a) returns other {
    permutation_of_equal_maps(one, other)
    prove every word: Text? { number_of(word, one) == number_of(word, other) }
  }
}

pub spec fn is_legible(words: [Int], start: Int, end: Int) -> Bool {
  every at in 0..words.size {
    if start <= at < end { words[at] != illegible }
  }
}

pub fn has_illegible(words: [Int], start: Int, end: Int) -> Bool {
  claim result == not is_legible(words, start, end)

  for at in max(start, 0)..min(end, words.size) {
    if words[at] == illegible { return true }
  }

  false
}
