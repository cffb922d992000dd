// A whole file of cards, and the result that's printed for each.
import printf
import unicode
import ./card { Event, Score }
import ./notation { Entry, Problem }
import ./verdict { Verdict }
import ./weight { Weight }

// What became of the card on one line. Lines count from 1.
pub data Outcome { line: Int, name: Text, verdict: Verdict }

type Row { line: Int, entry: Entry }

const byte_order_mark = "\u{feff}"

// Judges the cards in the order of their lines.
pub fn check(input: [u8], step: Weight) -> List<Outcome> {
  var rows = read_rows(input)
  flag_repeated_names(edit rows)
  rows.map(row => Outcome {
    line: row.line,
    name: row.entry.name,
    verdict: verdict.judge(row.entry, step),
  })
}

// Every line that isn't blank is a card.
fn read_rows(input: [u8]) -> List<Row> {
  var rows = List<Row>()
  for index, line in (input.strip_prefix(byte_order_mark) else input).lines() {
    if line.trim().is_empty() { continue }
    rows.push(Row { line: index + 1, entry: notation.read_entry(line) })
  }

  rows
}

// A second card would be three more attempts. Nothing says which card is right, so each is flagged.
fn flag_repeated_names(edit rows: [Row]) {
  var first_rows = Map<Text, Int>(), repeated = Set<Int>()
  for at in 0..rows.size {
    if rows[at].entry.name.is_empty() { continue }
    first = first_rows.get_or_insert(athlete_key(rows[at].entry.name), at)
    if first == at { continue }
    rows[at].entry.problems.push(other_card(rows[first].line))
    if repeated.add(first) { rows[first].entry.problems.push(other_card(rows[at].line)) }
  }
}

// Ignores case and invisible characters, such as the byte-order mark where two files were joined.
fn athlete_key(name: Str) -> Text {
  visible = unicode.split_where(name, char => unicode.is_default_ignorable(char))
  if visible.size == 1 { return unicode.name_key(name) }

  // Taking a character out can bring two spaces together.
  unicode.name_key(unicode.words(visible.join("")).join(" "))
}

fn other_card(line: Int) -> Problem {
  Problem { column: 1, reason: "this athlete has another card, on line {line}" }
}

// The card's line in the results.
pub fn Outcome.summary(self) -> Text {
  who = if @name.is_empty() { "(line {@line})" } else { printf.replace_control_chars(@name) }
  match @verdict {
    :scored(score) => "{who}: {describe_total(score)} ({describe_lifts(score)})"
    :rejected(_) => "{who}: rejected"
  }
}

// A line for each of the card's problems, in the form that editors can jump to.
pub fn Outcome.errors(self, file_name: Str) -> List<Text> {
  :rejected(problems) = @verdict else return []
  problems.map(problem => {
    printf.replace_control_chars("{file_name}:{@line}:{problem.column}: {problem.reason}")
  })
}

fn describe_total(score: Score) -> Text {
  if score.total() is some(total) { weight.show(total) } else { "no total" }
}

fn describe_lifts(score: Score) -> Text {
  "{describe_lift(:snatch, score.snatch)}, {describe_lift(:clean_and_jerk, score.clean_and_jerk)}"
}

fn describe_lift(event: Event, best: Weight?) -> Text {
  if best is some(lift) { "{event.title} {weight.show(lift)}" } else { "no good {event.title}" }
}
