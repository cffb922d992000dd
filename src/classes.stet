// Sorts the cards into their weight classes.
import ./names
import ./sheet { Outcome, Sheet }

// The cards are in file order. The name is empty if they came before the first heading.
pub data Class { name: Text, cards: List<Outcome> }

// Headings are compared as athletes' names are.
spec fn is_same_class(name: Str, other: Str) -> Bool { names.key(name) == names.key(other) }

// The first group of the class with this name, or -1 if it has none.
spec fn first_group(group_names: [Text], name: Str) -> Int {
  group_names.find_where(other => is_same_class(other, name)) else -1
}

// Whether each class has the name of its first group, and they're in the order of those groups. So
// none is there twice.
spec fn is_in_order(class_names: [Text], group_names: [Text]) -> Bool {
  (every name in class_names { group_names.get(first_group(group_names, name)) == name })
    and every later in 0..class_names.size {
      every earlier in 0..later {
        first_group(group_names, class_names[earlier])
          < first_group(group_names, class_names[later])
      }
    }
}

spec fn cards_of(checked: Sheet, class_name: Str) -> List<Outcome> {
  checked.outcomes.filter(outcome => is_same_class(checked.group_names[outcome.group], class_name))
}

// The name of each class, and for each group the index of its class among those.
fn find_classes(group_names: [Text]) -> (List<Text>, List<Int>) {
  claim is_in_order(result.0, group_names)
  claim result.1.size == group_names.size
  claim every group, class in result.1 {
    0 <= class < result.0.size and is_same_class(group_names[group], result.0[class])
  }

  var class_names = List<Text>(), class_of = List<Int>(), by_key = Map<Text?, Int>()
  for group, name in group_names {
    // The map has the index of each class so far.
    invariant every key, class in by_key {
      0 <= class < class_names.size and names.key(class_names[class]) == key
    }

    invariant every done in 0..group { by_key.has(names.key(group_names[done])) }
    invariant every known in class_names { first_group(group_names, known) < group }
    invariant class_of.size == group

    class = by_key.get_or_insert(names.key(name), class_names.size)
    if class == class_names.size { class_names.push(name) }
    class_of.push(class)
  }

  (class_names, class_of)
}

// The classes that have cards.
pub fn split(checked: Sheet) -> List<Class> {
  claim is_in_order(result.map(class => class.name), checked.group_names)

  // A class has its own cards, once each, and nobody else's.
  claim every class in result {
    not class.cards.is_empty() and class.cards == cards_of(checked, class.name)
  }

  // No card is left out.
  claim result.sum(class => class.cards.size) == checked.outcomes.size

  (class_names, class_of) = find_classes(checked.group_names)
  var classes = class_names.map(name => Class { name, cards: [] })
  for outcome in checked.outcomes { classes[class_of[outcome.group]].cards.push(outcome) }

  // A group has a class's name just if it has that class's index.
  prove every at, class in classes {
    class.cards == checked.outcomes.filter(outcome => class_of[outcome.group] == at)
  }

  prove every at, name in class_names {
    every group, class in class_of {
      (class == at) == is_same_class(checked.group_names[group], name)
    }
  }

  prove every class in classes { class.cards == cards_of(checked, class.name) }

  classes.retain(class => not class.cards.is_empty())
  classes
}
