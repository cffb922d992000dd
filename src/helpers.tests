import ./card { Attempt, Call, Mark }
import ./sheet
import ./standings
import ./weight { Weight }

pub fn good(weights: [Weight]) -> Attempt { attempt(weights, :good) }

pub fn missed(weights: [Weight]) -> Attempt { attempt(weights, :missed) }

fn attempt(weights: [Weight], mark: Mark) -> Attempt {
  Attempt { number: 1, calls: weights.map(weight => Call { weight, column: 1 }), mark }
}

// The keys that mean something on a sheet.
pub table Key | text: Str {
  colon       | ":"
  bar         | "|"
  plus        | "+"
  dot         | "."
  space       | " "
  digit       | "2"
  hash        | "#"
  open        | "["
  close       | "]"
}

// A position wraps around at the end of the line.
pub type Slip = miss(position: u8) | miss_every(Key) | add(position: u8, Key) | stop(position: u8)

// An ASCII line, with these slips made in turn.
pub fn mistyped(line: Str, slips: [Slip]) -> Text {
  var typed = Text(line)
  for slip in slips {
    places = typed.size + 1
    match slip {
      :miss(position) => {
        at = Int(position) % places
        if at < typed.size { typed = typed[..at] + typed[at + 1..] }
      }
      :miss_every(key) => typed = typed.replace(key.text, "")
      :add(position, key) => typed.insert(Int(position) % places, key.text)
      :stop(position) => typed.truncate(Int(position) % places)
    }
  }

  typed
}

// The errors, and then what --places prints.
pub fn placed(input: [u8]) -> List<Text> {
  outcomes = sheet.check(input, 1)
  outcomes.flat_map(outcome => outcome.errors("meet"))
    + [standings.report(outcomes, sheet.group_names(input))]
}
