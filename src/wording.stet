// The lines that are printed for a card.
import printf
import ./card { Event, Lift, Score }
import ./sheet { Outcome }
import ./weight

// The card's line in the results, with its place in each event if one is given.
pub fn summary(
  outcome: Outcome,
  snatch_place: Int? = none,
  clean_and_jerk_place: Int? = none,
) -> Text {
  who = if outcome.name.is_empty() {
    "(line {outcome.line})"
  } else {
    printf.replace_control_chars(outcome.name)
  }

  match outcome.verdict {
    :scored(score) => {
      snatch = describe_lift(:snatch, score.snatch, snatch_place)
      clean_and_jerk = describe_lift(:clean_and_jerk, score.clean_and_jerk, clean_and_jerk_place)
      "{who}: {describe_total(score)} ({snatch}, {clean_and_jerk})"
    }
    :rejected(_) => "{who}: rejected"
  }
}

// A line for each of the card's problems, in the form that editors can jump to.
pub fn errors(outcome: Outcome, file_name: Str) -> List<Text> {
  :rejected(problems) = outcome.verdict else return []
  problems.map(problem => {
    printf.replace_control_chars("{file_name}:{outcome.line}:{problem.column}: {problem.reason}")
  })
}

fn describe_total(score: Score) -> Text {
  if score.total() is some(total) { weight.show(total) } else { "no total" }
}

fn describe_lift(event: Event, best: Lift?, place: Int?) -> Text {
  lift = best else return "no good {event.title}"
  text = "{event.title} {weight.show(lift.weight)}"
  if place is some(number) { "{text} place {number}" } else { text }
}
