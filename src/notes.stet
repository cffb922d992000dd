// Finds where a line's note starts. That's at its first #, apart from any that's in a name, as in
// "Ann Lee #12".
import ./notation

// What's before the note, or the whole line if it has none.
pub fn strip(line: [u8]) -> [u8] {
  (before, some(after)) = line.cut('#') else return line
  is_number = after.first() is some(byte) and byte.is_digit()

  // A class's name may have a number, as in [Session #2].
  if is_number and not before.has(']') {
    heading = up_to_hash_after(line, ']')
    if notation.read_heading(heading) is not none { return heading }
  }

  if before.has(':') or notation.read_heading(before) is not none { return before }

  // A lot number may start an athlete's name. Any other # at the start strikes the line out.
  if not is_number and before.utf8() is some(text) and notation.is_unseen(text) { return before }

  card = up_to_hash_after(line, ':')
  (name, some(events)) = card.cut(':') else return before
  if notation.has_attempts(events) and not notation.has_attempts(name) { card } else { before }
}

// The line as far as the first # that's after the first `name_end`.
fn up_to_hash_after(line: [u8], name_end: u8) -> [u8] {
  end = line.find_or_end(name_end)
  line[..end + line[end..].find_or_end('#')]
}
