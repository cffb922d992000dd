// Finds where a line's note starts. That's at its first #, apart from any that's in a name, as in
// "Ann Lee #12".
import ./grammar
import ./notation

// What's before the note, or the whole line if it has none.
pub fn strip(line: [u8]) -> [u8] {
  claim result == grammar.without_note(line)

  (before, some(after)) = line.cut('#') else return line
  is_number = after.first() is some(byte) and byte.is_digit()

  // A class's name may have a number, as in [Session #2].
  if is_number and not before.has(']') {
    heading = up_to_hash_after(line, ']')
    if notation.read_heading(heading) is not none { return heading }
  }

  if before.has(':') or notation.read_heading(before) is not none { return before }

  // A lot number may start an athlete's name. Any other # at the start strikes the line out.
  if not is_number and before.utf8() is some(text) and notation.is_unseen(text) { return before }

  card = up_to_hash_after(line, ':')
  (name, some(events)) = card.cut(':') else return before
  if notation.has_attempts(events) and not notation.has_attempts(name) { card } else { before }
}

// The line as far as the first # that's after the first `name_end`.
fn up_to_hash_after(line: [u8], name_end: u8) -> [u8] {
  claim if name_end != '#' { result == grammar.with_whole_name(line, name_end) }

  end = line.find_or_end(name_end)
  line[..end + line[end..].find_or_end('#')]
}

// Nothing in a note after a card or a heading is read, and nothing before the note is lost.
pub proof fn note_changes_nothing(line: [u8], note: [u8]) {
  require line.size + note.size < Size.max_items()
  require grammar.without_note(line) == line
  require grammar.is_heading(line) or (line.has(':') and line.has('|'))

  claim grammar.without_note(line + ['#'] + note) == line
}

// A line with only a note is read as a blank one.
pub proof fn note_alone_is_blank(indent: [u8], note: [u8]) {
  require indent.size + note.size < Size.max_items()
  require grammar.is_blank(indent), note.size == 0 or not ('0' <= note[0] <= '9')

  claim grammar.without_note(indent + ['#'] + note) == indent

  // A # can be seen, so the indent has none.
  if indent.find('#') is some(at) {
    utf8_chars_cut(indent, at)
    prove utf8_chars(indent[at..])[0] == '#'
    prove if indent.utf8() is some(text) { text.char_list()[utf8_chars(indent[..at]).size] == '#' }
    prove not grammar.is_empty_space('#')
  }
}

// A number such as #12 before the | costs a line nothing, whatever slips it has: just as much is
// read as with a letter in place of the #.
pub proof fn number_loses_nothing(before: [u8], after: [u8]) {
  require not before.has('|'), after.size > 0 and '0' <= after[0] <= '9'

  claim grammar.without_note(before + ['#'] + after).size
    == grammar.without_note(before + ['N'] + after).size
}

// A # and a space, and then anything, change nothing that's read of a line, however it's mistyped.
pub proof fn spaced_note_changes_nothing(line: [u8], words: [u8]) {
  require line.size + words.size + 1 < Size.max_items()

  claim grammar.without_note(line + ['#', ' '] + words) == grammar.without_note(line)
}
