import ./card { Attempt, Call, Mark }
import ./sheet
import ./standings
import ./weight { Weight }
import ./wording

pub fn good(weights: [Weight]) -> Attempt { attempt(weights, :good) }

pub fn missed(weights: [Weight]) -> Attempt { attempt(weights, :missed) }

fn attempt(weights: [Weight], mark: Mark) -> Attempt {
  Attempt { number: 1, calls: weights.map(weight => Call { weight, column: 1 }), mark }
}

// The keys that mean something on a sheet.
pub table Key | text: Str {
  colon       | ":"
  bar         | "|"
  plus        | "+"
  dot         | "."
  space       | " "
  digit       | "2"
  hash        | "#"
  open        | "["
  close       | "]"
}

// A position wraps around at the end of the line.
pub type Slip = miss(position: u8) | miss_every(Key) | add(position: u8, Key) | stop(position: u8)

// An ASCII line, with these slips made in turn.
pub fn mistyped(line: Str, slips: [Slip]) -> Text {
  var typed = Text(line)
  for slip in slips {
    places = typed.size + 1
    match slip {
      :miss(position) => {
        at = Int(position) % places
        if at < typed.size { typed = typed[..at] + typed[at + 1..] }
      }
      :miss_every(key) => typed = typed.replace(key.text, "")
      :add(position, key) => typed.insert(Int(position) % places, key.text)
      :stop(position) => typed.truncate(Int(position) % places)
    }
  }

  typed
}

// A sheet with these lines. One that has a [ is a heading, and `to_card` makes a card of any other.
pub fn sheet_of(lines: [Str], to_card: fn(Int, Str) -> Text) -> Text {
  var input = ""
  for at, line in lines {
    input += if line.has('[') { "{line}\n" } else { "{to_card(at, line)}\n" }
  }

  input
}

// The lines of standard output, without --places.
pub fn results_in(input: [u8], step: Weight = 1) -> List<Text> {
  sheet.check(input, step).outcomes.map(outcome => wording.summary(outcome))
}

// The lines of standard error, for a file named meet.
pub fn errors_in(input: [u8], step: Weight = 1) -> List<Text> {
  sheet.check(input, step).outcomes.flat_map(outcome => wording.errors(outcome, "meet"))
}

// What --places prints.
pub fn standings_in(input: [u8]) -> Text { standings.report(sheet.check(input, 1)) }

pub fn results_and_errors(input: [u8]) -> List<Text> { results_in(input) + errors_in(input) }

pub fn standings_and_errors(input: [u8]) -> List<Text> { [standings_in(input)] + errors_in(input) }
