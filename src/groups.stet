// Groups of spellings that count as one word.
import ./letter_rules { Rule, respell }

// Each listed spelling leads, perhaps through others, to the one that stands for its group.
pub type Groups { leads_to: Map<Text, Text> }
  claim every spelling, next in @leads_to { next < spelling }

pub fn Groups.new() -> Groups { Groups { leads_to: Map() } }

// The one spelling that stands for this one's group.
pub fn Groups.leader(self, take spelling: Text) -> Text {
  claim terminates

  var current = spelling
  while @leads_to.get(current) is some(next) {
    decreases @leads_to.entry_list().count(entry => entry.key <= current)

    current = next
  }

  current
}

// The lesser leader always wins, so there can be no cycle.
pub fn Groups.equate(edit self, one: Str, other: Str) {
  first = @leader(one)
  second = @leader(other)
  if first < second { @leads_to[second] = first }
  if second < first { @leads_to[first] = second }
}

// Applies the rules to every entry. Groups that then share a spelling make one.
pub fn Groups.respelled(self, rules: [Rule]) -> Groups {
  var groups = Groups.new()
  for spelling, next in @leads_to {
    groups.equate(respell(rules, spelling), respell(rules, next))
  }

  groups
}
