// The columns at which a line's typing mistakes have to be reported. Like the grammar, this is only
// for claims. Those here check it against the grammar: there's a mistake just where a piece of the
// line isn't in the notation.
import unicode
import ./grammar { Piece }
import ./weight { grams }

// Where each weight that can't be read starts.
pub spec fn in_calls(calls: [Piece]) -> List<Int> {
  calls.filter(call => grams(call.text) is none).map(call => call.column)
}

// A missing mark is reported where it should have been.
pub spec fn in_attempt(word: Piece) -> List<Int> {
  claim (result.size == 0) == grammar.is_attempt(word)

  in_calls(word.calls()) + if word.mark() is none { [word.end()] } else { [] }
}

pub spec fn in_words(words: [Piece]) -> List<Int> {
  claim (result.size == 0) == every word in words { word.text == ['.'] or grammar.is_attempt(word) }

  words.flat_map(word => if word.text == ['.'] { [] } else { in_attempt(word) })
}

// Too many attempts are reported at the fourth, and too few where the event ends.
pub spec fn in_event(event: Piece) -> List<Int> {
  claim (result.size == 0) == grammar.is_event(event)

  words = event.words()
  if words.size == 3 { return in_words(words) }
  [if words.size > 3 { words[3].column } else { event.end() }] + in_words(words)
}

// A missing | is reported where the line ends, and a second one where it stands.
pub spec fn in_card(events: Piece) -> List<Int> {
  claim (result.size == 0) == grammar.is_card(events)

  (snatch, some(rest)) = events.cut('|') else return [events.end()]
  (clean_and_jerk, extra) = rest.cut('|')
  in_events = in_event(snatch) + in_event(clean_and_jerk)
  if extra is none { in_events } else { [clean_and_jerk.end()] + in_events }
}

// A name has to be UTF-8, and needs a character that can be seen.
pub spec fn in_name(typed: [u8]) -> List<Int> {
  if typed.find_invalid_utf8() is some(at) { return [1 + typed[..at].char_count()] }
  is_missing = every char in typed.utf8_lossy().chars {
    grammar.is_empty_space(char) or unicode.category(char) == :control
  }

  if is_missing { [1] } else { [] }
}

pub spec fn in_line(line: [u8]) -> List<Int> {
  events = grammar.events_of(line) else return [1]
  in_name(line.cut(':').0) + in_card(events)
}
