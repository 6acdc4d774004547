// Groups of spellings that count as one word.
import ./letter_rules { Rule, respell }

// Each listed spelling leads, perhaps through others, to the one that stands for its group.
pub type Groups { leads_to: Map<Text, Text> }
  claim every spelling, next in @leads_to { next < spelling }

pub fn Groups.new() -> Groups { Groups { leads_to: Map() } }

// Where the links from a spelling end.
pub spec fn Groups.root(self, spelling: Text) -> Text {
  decreases @leads_to.entry_list().count(entry => entry.key <= spelling)
  claim not @leads_to.has(result)
  claim result == spelling or result.size <= Size.max_items()

  next = @leads_to.get(spelling) else return spelling
  @root(next)
}

// The one spelling that stands for this one's group.
pub fn Groups.leader(self, take spelling: Text) -> Text {
  claim result == @root(old spelling)
  claim terminates

  var current = spelling
  while @leads_to.get(current) is some(next) {
    decreases @leads_to.entry_list().count(entry => entry.key <= current)

    current = next
  }

  current
}

// The lesser leader always wins, so there can be no cycle.
pub fn Groups.equate(edit self, one: Str, other: Str) {
  claim @root(one) == @root(other)

  // No group is split, and no third one is joined to them.
  claim every spelling: Text {
    before = (old self).root(spelling)
    is_joined = before == (old self).root(one) or before == (old self).root(other)
    @root(spelling) == if is_joined { @root(one) } else { before }
  }

  (first, second) = (@leader(one), @leader(other))
  if first == second { return }
  (lesser, greater) = if first < second { (first, second) } else { (second, first) }
  spec before = self
  spec kept = lesser
  @leads_to[greater] = lesser
  prove every spelling: Text {
    @root(spelling) == if before.root(spelling) == greater { kept } else { before.root(spelling) }
  } by {
    link_moves_one_group(before, self, greater, kept, spelling)
  }
}

proof fn link_moves_one_group(before: Groups, after: Groups, from: Text, to: Text, spelling: Text) {
  require not before.leads_to.has(from) and not before.leads_to.has(to) and from != to
  require every key: Text {
    after.leads_to.get(key) == if key == from { some(to) } else { before.leads_to.get(key) }
  }

  decreases before.leads_to.entry_list().count(entry => entry.key <= spelling)
  claim after.root(spelling)
    == if before.root(spelling) == from { to } else { before.root(spelling) }

  if before.leads_to.get(spelling) is some(next) {
    link_moves_one_group(before, after, from, to, next)
  }
}

// Applies the rules to every entry. Groups that then share a spelling make one.
pub fn Groups.respelled(self, rules: [Rule]) -> Groups {
  claim every spelling: Text {
    result.root(respell(rules, spelling)) == result.root(respell(rules, @root(spelling)))
  } by {
    links_keep_group(self, rules, result, spelling)
  }

  var groups = Groups.new()
  for spelling, next in @leads_to {
    groups.equate(respell(rules, spelling), respell(rules, next))
  }

  groups
}

proof fn links_keep_group(plain: Groups, rules: [Rule], ruled: Groups, spelling: Text) {
  require every from, to in plain.leads_to {
    respell(rules, from) returns _
      and respell(rules, to) returns _
      and ruled.root(respell(rules, from)) == ruled.root(respell(rules, to))
  }

  decreases plain.leads_to.entry_list().count(entry => entry.key <= spelling)
  claim ruled.root(respell(rules, spelling)) == ruled.root(respell(rules, plain.root(spelling)))

  if plain.leads_to.get(spelling) is some(next) { links_keep_group(plain, rules, ruled, next) }
}
