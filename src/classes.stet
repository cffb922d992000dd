// Sorts the cards into their weight classes.
import ./names
import ./sheet { Outcome, Sheet }

// The cards are in file order. The name is empty if they came before the first heading.
pub data Class { name: Text, cards: List<Outcome> }

// Headings are compared as athletes' names are.
spec fn is_same_class(name: Str, other: Str) -> Bool { names.key(name) == names.key(other) }

// Whether `first` is the first group with the same name as `group`.
spec fn is_first_of(group_names: [Text], first: Int, group: Int) -> Bool {
  0 <= first <= group < group_names.size
    and is_same_class(group_names[first], group_names[group])
    and every earlier in 0..first { not is_same_class(group_names[earlier], group_names[group]) }
}

// For each group, the first group of its class.
fn first_groups(group_names: [Text]) -> List<Int> {
  claim result.size == group_names.size
  claim every group, first in result { is_first_of(group_names, first, group) }

  var by_key = Map<Text?, Int>(), firsts = List<Int>()
  for group, name in group_names {
    // The map has the first group of each class so far.
    invariant every done in 0..group { by_key.has(names.key(group_names[done])) }
    invariant every key, first in by_key {
      0 <= first < group
        and names.key(group_names[first]) == key
        and every earlier in 0..first { names.key(group_names[earlier]) != key }
    }

    invariant firsts.size == group

    firsts.push(by_key.get_or_insert(names.key(name), group))
  }

  firsts
}

// Returns a Class for each group. The first group of a class gets all of its cards, so the later
// ones are left empty.
pub fn split(checked: Sheet) -> List<Class> {
  claim result.map(class => class.name) == checked.group_names

  // A class has its own cards, once each, and nobody else's.
  claim if first_groups(checked.group_names) returns firsts {
    every at, class in result {
      class.cards == checked.outcomes.filter(outcome => firsts.get(outcome.group) == at)
    }
  }

  // No card is left out.
  claim result.sum(class => class.cards.size) == checked.outcomes.size

  class_of = first_groups(checked.group_names)
  var classes = checked.group_names.map(name => Class { name, cards: [] })
  for outcome in checked.outcomes { classes[class_of[outcome.group]].cards.push(outcome) }
  classes
}
