// The notation of README.md, as a specification. Only claims use this, and it calls none of the
// code that reads a card.
import unicode
import ./card { Attempt, Call, Card, Mark }
import ./weight { grams }

// Some bytes of a line, and the column of the first.
pub spec data Piece { text: List<u8>, column: Int }

pub spec fn Piece.end(self) -> Int { @column + @text.char_count() }

// What's before the first separator, and what's after it if there is one.
pub spec fn Piece.cut(self, separator: u8) -> (Piece, Piece?) {
  (text, rest) = @text.cut(separator)
  before = Piece { text, column: @column }
  after = rest else return (before, none)
  (before, Piece { text: after, column: before.end() + 1 })
}

// What's between the separators. Each starts after all the earlier ones, and their separators.
pub spec fn Piece.split(self, separators: AsciiSet) -> List<Piece> {
  parts = parts_between(@text, separators)
  range_list(0, parts.size).map(at => Piece {
    text: parts.get(at) else [],
    column: @column + width(parts.first_items(max(at, 0))),
  })
}

pub spec fn parts_between(text: [u8], separators: AsciiSet) -> List<List<u8>> {
  decreases text.size

  end = text.find_in_or_end(separators)
  [text[..end]] + if end < text.size { parts_between(text[end + 1..], separators) } else { [] }
}

// The columns that the parts take, with a separator after each.
pub spec fn width(parts: [List<u8>]) -> Int { parts.sum(part => part.char_count() + 1) }

const blanks = ascii_set(" \t")

pub spec fn Piece.words(self) -> List<Piece> { @split(blanks).filter(piece => piece.text.size > 0) }

pub spec fn Piece.mark(self) -> Mark? {
  if @text.last() == '+' { :good } else if @text.last() == '-' { :missed } else { none }
}

pub spec fn Piece.unmarked(self) -> Piece {
  if @mark() is none { self } else { Piece { text: @text[..@text.size - 1], column: @column } }
}

// Where an attempt's declaration and changes are typed.
pub spec fn Piece.calls(self) -> List<Piece> { @unmarked().split(">") }

// An attempt is weights with a > between them, and then a mark.
pub spec fn is_attempt(word: Piece) -> Bool {
  word.mark() is not none and every call in word.calls() { grams(call.text) is not none }
}

// An event is exactly three words, each an attempt or a dot.
pub spec fn is_event(event: Piece) -> Bool {
  event.words().size == 3 and every word in event.words() { word.text == ['.'] or is_attempt(word) }
}

// What follows the colon is exactly two events, with a | between them.
pub spec fn is_card(events: Piece) -> Bool {
  (snatch, some(rest)) = events.cut('|') else return false
  not rest.text.has('|') and is_event(snatch) and is_event(rest)
}

pub spec fn spells_call(typed: Piece, call: Call) -> Bool {
  grams(typed.text) == call.weight.units and typed.column == call.column
}

// The attempt has the word's mark and all of its weights, in order.
pub spec fn spells_attempt(word: Piece, attempt: Attempt) -> Bool {
  word.mark() == attempt.mark
    and word.calls().size == attempt.calls.size
    and every at, call in attempt.calls { spells_call(word.calls()[at], call) }
}

// There's one attempt for each word that is one, in order, and numbered by that word's place.
pub spec fn spells_event(words: [Piece], attempts: [Attempt]) -> Bool {
  (every attempt in attempts {
    words.get(attempt.number - 1) is some(word) and spells_attempt(word, attempt)
  })
    and (every at in 1..attempts.size { attempts[at - 1].number < attempts[at].number })
    and every at, word in words {
      if is_attempt(word) {
        any attempt in attempts { attempt.number == at + 1 }
      }
    }
}

// The snatch is before the first |, and the clean and jerk after it. With no |, nothing is read.
pub spec fn spells_card(events: Piece, card: Card) -> Bool {
  (snatch, some(rest)) = events.cut('|') else return has_no_attempts(card)
  spells_event(snatch.words(), card.snatch)
    and spells_event(rest.cut('|').0.words(), card.clean_and_jerk)
}

pub spec fn is_empty_space(char: Char) -> Bool {
  char.is_space() or unicode.is_default_ignorable(char)
}

// A blank line isn't a card.
pub spec fn is_blank_line(line: [u8]) -> Bool {
  text = line.utf8() else return false
  every char in text.chars { is_empty_space(char) }
}

// Whether the bytes are UTF-8, and have nothing that can be seen.
pub spec fn shows_nothing(typed: [u8]) -> Bool {
  text = typed.utf8() else return false
  every char in text.chars { is_empty_space(char) or unicode.category(char) == :control }
}

// The name between a heading's brackets, or none if the line isn't a heading. A | can be seen, so
// to have none in the name is to have none on the line.
pub spec fn heading_of(line: [u8]) -> List<u8>? {
  (before, some(rest)) = line.cut('[') else return none
  (name, some(after)) = rest.cut_last(']') else return none
  is_name = name.utf8() is not none and not shows_nothing(name) and not line.has('|')
  if shows_nothing(before) and is_name and shows_nothing(after) { name } else { none }
}

pub spec fn is_heading(line: [u8]) -> Bool { heading_of(line) is not none }

const line_ends = ascii_set("\r\n")

// A line ends with LF, CR LF or CR, and the last needs no ending.
pub spec fn lines_in(text: [u8]) -> List<List<u8>> {
  decreases text.size

  if text.size == 0 { return [] }
  end = text.find_in_or_end(line_ends)
  if end == text.size { return [text] }
  is_cr_lf = text[end] == '\r' and text.get(end + 1) == '\n'
  [text[..end]] + lines_in(text[end + if is_cr_lf { 2 } else { 1 }..])
}

// A # starts a note, unless it has a digit straight after it and no | anywhere before it.
pub spec fn can_start_note(line: [u8], at: Int) -> Bool {
  has_digit = line.get(at + 1) is some(next) and '0' <= next <= '9'
  line.get(at) == '#' and not (has_digit and not line[..at].has('|'))
}

// What's read of a line. Its note runs from the first # that starts one.
pub spec fn without_note(line: [u8]) -> List<u8> {
  // These follow from the body, and are here to check it and to help the proofs that use it.
  claim result.size <= line.size and result == line[..result.size]
  claim every at in 0..result.size { not can_start_note(line, at) }
  claim result.size == line.size or can_start_note(line, result.size)

  line[..range_list(0, line.size).find_where(at => can_start_note(line, at)) else line.size]
}

// What follows the line's first colon.
pub spec fn events_of(line: [u8]) -> Piece? {
  Piece { text: line.utf8_lossy().bytes, column: 1 }.cut(':').1
}

// With no colon, nothing is read.
pub spec fn spells_line(line: [u8], card: Card) -> Bool {
  events = events_of(line) else return has_no_attempts(card)
  spells_card(events, card)
}

spec fn has_no_attempts(card: Card) -> Bool { card.snatch.size + card.clean_and_jerk.size == 0 }
