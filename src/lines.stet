// Splits a file into lines, whichever way they end, and cuts off their notes.
import ./grammar
import ./notes

const byte_order_mark = "\u{feff}"
const line_ends = ascii_set("\r\n")

// All that the claims about a sheet know of a file is its lines without their notes.
pub spec fn lines_of(input: [u8]) -> List<List<u8>> {
  text = if input.starts_with([0xef, 0xbb, 0xbf]) { input[3..] } else { input }

  // Taking each as a part of its line shows the prover that it's no longer than code allows.
  grammar.lines_in(text).map(line => line.first_items(grammar.without_note(line).size))
}

// The file's lines, each without its note.
pub fn read_lines(input: [u8]) -> List<[u8]> {
  claim result == lines_of(input)

  var lines = split_lines(input.strip_prefix(byte_order_mark) else input)
  for edit line in lines { line = notes.strip(line) }
  lines
}

// The library's `lines` won't do, since it doesn't end a line at a CR alone.
fn split_lines(text: [u8]) -> List<[u8]> {
  claim result == grammar.lines_in(text)

  var lines = List<[u8]>(), rest = text
  while not rest.is_empty() {
    invariant lines + grammar.lines_in(rest) == grammar.lines_in(text)

    end = rest.find_in_or_end(line_ends)
    lines.push(rest[..end])
    if end == rest.size { break }
    rest = rest[end..].strip_prefix("\r\n") else rest[end + 1..]
  }

  lines
}

// The file that has these lines, each with this ending.
spec fn file_of(lines: [List<u8>], ending: [u8]) -> List<u8> {
  decreases lines.size

  first = lines.first() else return []
  first + ending + file_of(lines[1..], ending)
}

// Every line that was typed is read, under its own number, whichever ending the lines have.
pub proof fn endings_change_nothing(lines: [List<u8>], ending: [u8]) {
  require ending == ['\n'] or ending == ['\r', '\n'] or ending == ['\r']
  require every line in lines { not line.has('\n') and not line.has('\r') }

  claim lines_of([0xef, 0xbb, 0xbf] + file_of(lines, ending))
    == lines.map(line => grammar.without_note(line))
  claim if not file_of(lines, ending).starts_with([0xef, 0xbb, 0xbf]) {
    lines_of(file_of(lines, ending)) == lines.map(line => grammar.without_note(line))
  }

  file_splits_into_its_lines(lines, ending)
}

proof fn file_splits_into_its_lines(lines: [List<u8>], ending: [u8]) {
  require ending == ['\n'] or ending == ['\r', '\n'] or ending == ['\r']
  require every line in lines { not line.has('\n') and not line.has('\r') }
  decreases lines.size

  claim grammar.lines_in(file_of(lines, ending)) == lines

  if lines.first() is some(first) {
    file_splits_into_its_lines(lines[1..], ending)
    rest = file_of(lines[1..], ending)
    text = first + ending + rest
    prove text.find_in_or_end(line_ends) == first.size
  }
}
