// Judges a whole file of cards.
import ./card { Card }
import ./grammar
import ./lines { lines_of, read_lines }
import ./mistakes
import ./names
import ./notation { Entry, Problem }
import ./verdict { Verdict }
import ./weight { Weight }

// What became of the card on one line. Lines count from 1, and `group` is the number of headings
// above the card.
pub data Outcome { line: Int, group: Int, name: Text, verdict: Verdict }

type Row { line: Int, group: Int, entry: Entry }

// The numbers of the lines that aren't blank or headings.
spec fn card_lines(lines: [List<u8>]) -> List<Int> {
  last = lines.last() else return []
  is_card = not grammar.is_blank_line(last) and not grammar.is_heading(last)
  card_lines(lines[..lines.size - 1]) + if is_card { [lines.size] } else { [] }
}

// The number of headings on the first `count` lines.
spec fn headings_in(lines: [List<u8>], count: Int) -> Int {
  lines.first_items(max(count, 0)).count(line => grammar.is_heading(line))
}

// A card with no readable name is nobody's.
spec fn is_same_athlete(name: Str, other: Str) -> Bool {
  names.key(name) is some(key) and names.key(other) == key
}

spec fn is_repeated(athletes: [Text], at: Int) -> Bool {
  name = athletes.get(at) else return false
  any other_at, other in athletes { other_at != at and is_same_athlete(name, other) }
}

// Whether the verdict is right for what was typed. A repeated name is a mistake at column 1.
spec fn is_right(given: Verdict, line: [u8], has_namesake: Bool, step: Weight) -> Bool {
  columns = mistakes.in_line(line) + if has_namesake { [1] } else { [] }
  any card: Card {
    grammar.spells_line(line, card) and verdict.is_fair(given, card, columns, step)
  }
}

// Judges the cards in the order of their lines.
pub fn check(input: [u8], step: Weight) -> List<Outcome> {
  // Each line that isn't blank or a heading gets one result, in order.
  claim result.map(outcome => outcome.line) == card_lines(lines_of(input))

  // Each is in the group of the last heading above it.
  claim every outcome in result {
    outcome.group == headings_in(lines_of(input), outcome.line - 1)
  }

  // Each result follows the rules, for the text of its line.
  claim every at, outcome in result {
    lines_of(input).get(outcome.line - 1) is some(line)
      and is_right(outcome.verdict, line, is_repeated(result.map(each => each.name), at), step)
  }

  // My result is that of my line alone, whatever is on the others, unless one has my name.
  claim every at, outcome in result {
    lines_of(input).get(outcome.line - 1) is some(line)
      and if notation.read_entry(line) returns entry {
        outcome.name == entry.name
          and if is_repeated(result.map(each => each.name), at) {
            outcome.verdict is :rejected(_)
          } else {
            if verdict.judge(entry, step) returns alone { outcome.verdict == alone }
          }
      }
  }

  var rows = read_rows(input)
  flag_repeated_names(edit rows)
  rows.map(row => Outcome {
    line: row.line,
    group: row.group,
    name: row.entry.name,
    verdict: verdict.judge(row.entry, step),
  })
}

// The name in each group's heading. Group 0 is before the first heading, and its name is empty.
pub fn group_names(input: [u8]) -> List<Text> {
  claim result.size == 1 + headings_in(lines_of(input), lines_of(input).size) and result[0] == ""
  claim every at, line in lines_of(input) {
    if grammar.heading_of(line) is some(typed) {
      result.get(headings_in(lines_of(input), at + 1)) == notation.name_of(typed)
    }
  }

  var names: List<Text> = [""]
  spec lines = lines_of(input)
  for index, line in read_lines(input) {
    invariant names.size == 1 + headings_in(lines, index) and names[0] == ""
    invariant every at in 0..index {
      if grammar.heading_of(lines[at]) is some(typed) {
        names.get(headings_in(lines, at + 1)) == notation.name_of(typed)
      }
    }

    prove line == lines[index]
    prove headings_in(lines, index + 1) == headings_in(lines, index) + Int(grammar.is_heading(line))
    if notation.read_heading(line) is some(name) { names.push(name) }
  }

  names
}

spec fn is_read_from(lines: [List<u8>], row: Row) -> Bool {
  line = lines.get(row.line - 1) else return false
  line.size <= Size.max_items()
    and row.group == headings_in(lines, row.line - 1)
    and notation.read_entry(line) returns _
    and notation.read_entry(line) == row.entry
}

// Every line that isn't blank or a heading is a card.
fn read_rows(input: [u8]) -> List<Row> {
  claim result.map(row => row.line) == card_lines(lines_of(input))
  claim every row in result { is_read_from(lines_of(input), row) }

  var rows = List<Row>(), group = 0
  for index, line in read_lines(input) {
    invariant group == headings_in(lines_of(input), index)
    invariant rows.map(row => row.line) == card_lines(lines_of(input)[..index])
    invariant every row in rows { is_read_from(lines_of(input), row) }

    if notation.read_heading(line) is not none {
      group += 1
    } else if not notation.is_blank_line(line) {
      rows.push(Row { line: index + 1, group, entry: notation.read_entry(line) })
    }
  }

  rows
}

// Whether `now` is `was`, with one more problem at the name if it has a namesake.
spec fn is_flagged_if(was: Row, now: Row, has_namesake: Bool) -> Bool {
  now.line == was.line
    and now.group == was.group
    and now.entry.name == was.entry.name
    and now.entry.card == was.entry.card
    and if has_namesake {
      now.entry.problems.last() is some(flag)
        and flag.column == 1
        and now.entry.problems == was.entry.problems + [flag]
    } else {
      now.entry.problems == was.entry.problems
    }
}

// A second card would be three more attempts. Nothing says which card is right, so each is flagged.
fn flag_repeated_names(edit rows: [Row]) {
  claim every at, row in rows {
    is_flagged_if((old rows)[at], row, is_repeated((old rows).map(each => each.entry.name), at))
  }

  spec athletes = rows.map(row => row.entry.name)
  var first_rows = Map<Text, Int>(), repeated = Set<Int>()
  for at in 0..rows.size {
    // Of the rows so far, the map has each athlete's first, and the set has it if another followed.
    invariant every key, row in first_rows { 0 <= row < at and names.key(athletes[row]) == key }
    invariant every row in 0..at {
      if names.key(athletes[row]) is some(key) { first_rows.has(key) }
    }

    invariant every row: Int {
      if repeated.has(row) { 0 <= row < at and is_repeated(athletes, row) }
    }

    invariant every row in 0..at {
      if names.key(athletes[row]) is some(key) and first_rows.get(key) is some(first) {
        first == row or repeated.has(first)
      }
    }

    invariant every row in 0..rows.size {
      is_flagged_if(
        (old rows)[row],
        rows[row],
        row < at
          and names.key(athletes[row]) is some(key)
          and (first_rows.get(key) != row or repeated.has(row)),
      )
    }

    key = names.key(rows[at].entry.name) else continue
    first = first_rows.get_or_insert(key, at)
    if first == at { continue }
    rows[at].entry.problems.push(other_card(rows[first].line))
    if repeated.add(first) { rows[first].entry.problems.push(other_card(rows[at].line)) }
  }
}

fn other_card(line: Int) -> Problem {
  Problem { column: 1, reason: "this athlete has another card, on line {line}" }
}
