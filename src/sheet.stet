// A whole file of cards, and the result that's printed for each.
import printf
import ./card { Event, Score }
import ./notation
import ./verdict { Verdict }
import ./weight { Weight }

// What became of the card on one line. Lines count from 1.
pub data Outcome { line: Int, name: Text, verdict: Verdict }

const byte_order_mark = "\u{feff}"

// Judges the cards in the order of their lines. Every line that isn't blank is a card.
pub fn check(input: [u8], step: Weight) -> List<Outcome> {
  var outcomes = List<Outcome>()
  for index, line in (input.strip_prefix(byte_order_mark) else input).lines() {
    if line.trim().is_empty() { continue }
    entry = notation.read_entry(line)
    outcomes.push(Outcome {
      line: index + 1,
      name: entry.name,
      verdict: verdict.judge(entry, step),
    })
  }

  outcomes
}

// The card's line in the results.
pub fn Outcome.summary(self) -> Text {
  who = if @name.is_empty() { "(line {@line})" } else { printf.replace_control_chars(@name) }
  match @verdict {
    :scored(score) => "{who}: {describe_total(score)} ({describe_lifts(score)})"
    :rejected(_) => "{who}: rejected"
  }
}

// A line for each of the card's problems, in the form that editors can jump to.
pub fn Outcome.errors(self, file_name: Str) -> List<Text> {
  :rejected(problems) = @verdict else return []
  problems.map(problem => {
    printf.replace_control_chars("{file_name}:{@line}:{problem.column}: {problem.reason}")
  })
}

fn describe_total(score: Score) -> Text {
  if score.total() is some(total) { weight.show(total) } else { "no total" }
}

fn describe_lifts(score: Score) -> Text {
  "{describe_lift(:snatch, score.snatch)}, {describe_lift(:clean_and_jerk, score.clean_and_jerk)}"
}

fn describe_lift(event: Event, best: Weight?) -> Text {
  if best is some(lift) { "{event.title} {weight.show(lift)}" } else { "no good {event.title}" }
}
