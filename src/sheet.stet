// Judges a whole file of cards.
import ./card { Card }
import ./grammar
import ./lines { lines_of, read_lines }
import ./mistakes
import ./names
import ./notation { Entry, Problem }
import ./verdict { Verdict }
import ./weight { Weight }

// What became of the card on one line. Lines count from 1, and `group` indexes the sheet's groups.
pub data Outcome { line: Int, group: Int, name: Text, verdict: Verdict }

// A file that has been checked. Each heading starts a group, and gives it its name. Group 0 is
// before the first heading, and its name is empty. Both lists are in file order.
pub type Sheet { pub readonly group_names: List<Text>, pub readonly outcomes: List<Outcome> }
  claim every outcome in @outcomes { 0 <= outcome.group < @group_names.size }

// A card that has been read, and is still to be judged.
type Row { line: Int, group: Int, entry: Entry }

// The numbers of the lines that aren't blank or headings.
spec fn card_lines(lines: [List<u8>]) -> List<Int> {
  last = lines.last() else return []
  is_card = not grammar.is_blank_line(last) and not grammar.is_heading(last)
  card_lines(lines[..lines.size - 1]) + if is_card { [lines.size] } else { [] }
}

// The number of headings on the first `count` lines.
spec fn headings_in(lines: [List<u8>], count: Int) -> Int {
  lines.first_items(max(count, 0)).count(line => grammar.is_heading(line))
}

// Whether these are the names of group 0, and of the headings on the first `count` lines.
spec fn are_groups_in(group_names: [Text], lines: [List<u8>], count: Int) -> Bool {
  group_names.size == 1 + headings_in(lines, count)
    and group_names[0] == ""
    and every at in 0..min(count, lines.size) {
      if grammar.heading_of(lines[at]) is some(typed) {
        group_names.get(headings_in(lines, at + 1)) == notation.name_of(typed)
      }
    }
}

// A card with no readable name is nobody's.
spec fn is_same_athlete(name: Str, other: Str) -> Bool {
  names.key(name) is some(key) and names.key(other) == key
}

spec fn is_repeated(athletes: [Text], at: Int) -> Bool {
  name = athletes.get(at) else return false
  any other_at, other in athletes { other_at != at and is_same_athlete(name, other) }
}

// Whether the verdict is right for what was typed. A repeated name is a mistake at column 1.
spec fn is_right(given: Verdict, line: [u8], has_namesake: Bool, step: Weight) -> Bool {
  columns = mistakes.in_line(line) + if has_namesake { [1] } else { [] }
  any card: Card {
    grammar.spells_line(line, card) and verdict.is_fair(given, card, columns, step)
  }
}

// Judges the cards in the order of their lines.
pub fn check(input: [u8], step: Weight) -> Sheet {
  // Each line that isn't blank or a heading gets one result, in order.
  claim result.outcomes.map(outcome => outcome.line) == card_lines(lines_of(input))

  // Each heading starts a group, and each card is in that of the last heading above it.
  claim are_groups_in(result.group_names, lines_of(input), lines_of(input).size)
  claim every outcome in result.outcomes {
    outcome.group == headings_in(lines_of(input), outcome.line - 1)
  }

  // Each result follows the rules, for the text of its line.
  claim every at, outcome in result.outcomes {
    lines_of(input).get(outcome.line - 1) is some(line)
      and is_right(
        outcome.verdict,
        line,
        is_repeated(result.outcomes.map(each => each.name), at),
        step,
      )
  }

  // My result is that of my line alone, whatever is on the others, unless one has my name.
  claim every at, outcome in result.outcomes {
    lines_of(input).get(outcome.line - 1) is some(line)
      and if notation.read_entry(line) returns entry {
        outcome.name == entry.name
          and if is_repeated(result.outcomes.map(each => each.name), at) {
            outcome.verdict is :rejected(_)
          } else {
            if verdict.judge(entry, step) returns alone { outcome.verdict == alone }
          }
      }
  }

  var (group_names, rows) = read_sheet(input)
  flag_repeated_names(edit rows)
  outcomes = rows.map(row => Outcome {
    line: row.line,
    group: row.group,
    name: row.entry.name,
    verdict: verdict.judge(row.entry, step),
  })

  Sheet { group_names, outcomes }
}

spec fn is_read_from(lines: [List<u8>], row: Row) -> Bool {
  line = lines.get(row.line - 1) else return false
  line.size <= Size.max_items()
    and row.group == headings_in(lines, row.line - 1)
    and notation.read_entry(line) returns _
    and notation.read_entry(line) == row.entry
}

// The groups' names, and the cards. Every line that isn't blank or a heading is a card.
fn read_sheet(input: [u8]) -> (List<Text>, List<Row>) {
  claim are_groups_in(result.0, lines_of(input), lines_of(input).size)
  claim result.1.map(row => row.line) == card_lines(lines_of(input))
  claim every row in result.1 {
    is_read_from(lines_of(input), row) and row.group < result.0.size
  }

  var group_names: List<Text> = [""], rows = List<Row>()
  spec typed = lines_of(input)
  for index, line in read_lines(input) {
    invariant are_groups_in(group_names, typed, index)
    invariant rows.map(row => row.line) == card_lines(typed[..index])
    invariant every row in rows { is_read_from(typed, row) and row.group < group_names.size }

    if notation.read_heading(line) is some(name) {
      group_names.push(name)
    } else if not notation.is_blank_line(line) {
      group = group_names.size - 1
      rows.push(Row { line: index + 1, group, entry: notation.read_entry(line) })
    }
  }

  (group_names, rows)
}

// Whether `now` is `was`, with one more problem at the name if it has a namesake.
spec fn is_flagged_if(was: Row, now: Row, has_namesake: Bool) -> Bool {
  now.line == was.line
    and now.group == was.group
    and now.entry.name == was.entry.name
    and now.entry.card == was.entry.card
    and if has_namesake {
      now.entry.problems.last() is some(flag)
        and flag.column == 1
        and now.entry.problems == was.entry.problems + [flag]
    } else {
      now.entry.problems == was.entry.problems
    }
}

// A second card would be three more attempts. Nothing says which card is right, so each is flagged.
fn flag_repeated_names(edit rows: [Row]) {
  claim every at, row in rows {
    is_flagged_if((old rows)[at], row, is_repeated((old rows).map(each => each.entry.name), at))
  }

  spec athletes = rows.map(row => row.entry.name)
  var first_rows = Map<Text, Int>(), repeated = Set<Int>()
  for at in 0..rows.size {
    // Of the rows so far, the map has each athlete's first, and the set has it if another followed.
    invariant every key, row in first_rows { 0 <= row < at and names.key(athletes[row]) == key }
    invariant every row in 0..at {
      if names.key(athletes[row]) is some(key) { first_rows.has(key) }
    }

    invariant every row: Int {
      if repeated.has(row) { 0 <= row < at and is_repeated(athletes, row) }
    }

    invariant every row in 0..at {
      if names.key(athletes[row]) is some(key) and first_rows.get(key) is some(first) {
        first == row or repeated.has(first)
      }
    }

    invariant every row in 0..rows.size {
      is_flagged_if(
        (old rows)[row],
        rows[row],
        row < at
          and names.key(athletes[row]) is some(key)
          and (first_rows.get(key) != row or repeated.has(row)),
      )
    }

    key = names.key(rows[at].entry.name) else continue
    first = first_rows.get_or_insert(key, at)
    if first == at { continue }
    rows[at].entry.problems.push(other_card(rows[first].line))
    if repeated.add(first) { rows[first].entry.problems.push(other_card(rows[at].line)) }
  }
}

fn other_card(line: Int) -> Problem {
  Problem { column: 1, reason: "this athlete has another card, on line {line}" }
}
