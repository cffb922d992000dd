// Finds where a line's note starts. That never depends on what the rest of the line looks like,
// since it may be mistyped.
import ./grammar

// What's before the note, or the whole line if it has none.
pub fn strip(line: [u8]) -> [u8] {
  claim result == grammar.without_note(line)

  // Most lines have no #, and this search is much quicker than the loop.
  if not line.has('#') { return line }

  bar = line.find_or_end('|')
  for at, byte in line {
    if byte != '#' { continue }
    is_number = line.get(at + 1) is some(next) and next.is_digit()
    if not is_number or at > bar { return line[..at] }
  }

  line
}

// Nothing in a note is read, and nothing before it is lost, however the line is mistyped. Only
// after a | may it start with a digit, so # and a space start one on any line.
pub proof fn note_changes_nothing(line: [u8], note: [u8]) {
  require line.has('|') or note.size == 0 or not ('0' <= note[0] <= '9')

  claim grammar.without_note(line + ['#'] + note) == grammar.without_note(line)
}

// A line with only a note is read as a blank one.
pub proof fn note_alone_is_blank(indent: [u8], note: [u8]) {
  require indent.size <= Size.max_items()
  require grammar.is_blank_line(indent), note.size == 0 or not ('0' <= note[0] <= '9')

  claim grammar.without_note(indent + ['#'] + note) == indent

  // A # can be seen, so the indent has none.
  if indent.find('#') is some(at) {
    utf8_chars_cut(indent, at)
    prove utf8_chars(indent[at..])[0] == '#'
    prove if indent.utf8() is some(text) { text.char_list()[utf8_chars(indent[..at]).size] == '#' }
    prove not grammar.is_empty_space('#')
  }
}

// A number such as #12 before the | costs a line nothing, whatever slips it has: just as much is
// read as with a letter in place of the #.
pub proof fn number_loses_nothing(before: [u8], after: [u8]) {
  require not before.has('|'), after.size > 0 and '0' <= after[0] <= '9'

  claim grammar.without_note(before + ['#'] + after).size
    == grammar.without_note(before + ['N'] + after).size
}
