// Shortens names to a width, so that a reader can still tell them apart.
import unicode

// The part of a long name that's shown.
pub type Part = start | end | last_difference

// So much of an ending that all the names share is shown, to say what the difference is part of.
const context = 4

// Every name shows the same part: the `usual` one, unless another tells more of them apart.
pub fn shortened(names: [Text], width: Int, usual: Part) -> List<Text> {
  var best = parts_of(names, width, usual)
  for kept in Part.all {
    shown = parts_of(names, width, kept)
    if Set.of(shown).size > Set.of(best).size { best = shown }
  }

  best
}

fn parts_of(names: [Text], width: Int, kept: Part) -> List<Text> {
  match kept {
    :start => names.map(name => unicode.truncate(name, width))
    :end => names.map(name => unicode.truncate_start(name, width))
    :last_difference => {
      dropped = max(shared_ending(names) - context, 0)
      names.map(name => unicode.truncate_start(without_last(name, dropped), width))
    }
  }
}

// The number of characters that all the names end with.
fn shared_ending(names: [Text]) -> Int {
  reversed = names.map(name => name.char_list().reversed())
  first = reversed.first() else return 0
  var count = 0
  while count < first.size and reversed.all(name => name.get(count) == first[count]) { count += 1 }
  count
}

fn without_last(name: Str, count: Int) -> Text {
  if count == 0 { return name }
  chars = name.char_list()
  chars[..chars.size - count].map(c => "{c}").join("") + "…"
}
