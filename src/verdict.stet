// Decides whether a card is scored or rejected, and words the reasons.
import ./card { Attempt, Card, Event, Score, is_best }
import ./notation { Entry, Problem }
import ./rules { Violation }
import ./weight { Weight }

// The problems are in the order of their columns.
pub type Verdict = scored(Score) | rejected(List<Problem>)

spec fn is_legal(attempts: [Attempt], step: Weight) -> Bool {
  every violation: Violation { not rules.is_violation(attempts, step, violation) }
}

// Whether the problem is at the very weight that breaks the rule, and says which rule it is.
spec fn reports(problem: Problem, violation: Violation, attempts: [Attempt]) -> Bool {
  attempt = attempts.get(violation.attempt) else return false
  call = attempt.calls.get(violation.call) else return false
  problem.column == call.column and match violation.rule {
    :change_limit => problem.reason.ends_with("is over the limit of 2 changes")
    :minimum_weight => problem.reason.contains("is below the minimum of ")
  }
}

spec fn reports_all(problems: [Problem], attempts: [Attempt], step: Weight) -> Bool {
  every violation: Violation {
    if rules.is_violation(attempts, step, violation) {
      any problem in problems { reports(problem, violation, attempts) }
    }
  }
}

// Whether the verdict is right for a card that has typing mistakes at these columns. A card with no
// mistake and no broken rule is scored by its best good lifts. Any other is rejected, with each of
// them reported.
pub spec fn is_fair(verdict: Verdict, card: Card, mistakes: [Int], step: Weight) -> Bool {
  is_clean =
    mistakes.size == 0 and is_legal(card.snatch, step) and is_legal(card.clean_and_jerk, step)
  match verdict {
    :scored(score) => is_clean
      and is_best(score.snatch, card.snatch)
      and is_best(score.clean_and_jerk, card.clean_and_jerk)
    :rejected(listed) => not is_clean
      and reports_all(listed, card.snatch, step)
      and reports_all(listed, card.clean_and_jerk, step)
      and every column in mistakes {
        any problem in listed { problem.column == column }
      }
  }
}

// An attempt that couldn't be read isn't on the card, so the next is compared with the one before.
// That can't raise a false alarm, since on a legal card the minimum never falls.
pub fn judge(entry: Entry, step: Weight) -> Verdict {
  claim is_fair(result, entry.card, notation.columns(entry.problems), step)

  // Each mistake and each broken rule is listed once, from left to right, and nothing else is.
  claim if result is :rejected(listed) {
    is_permutation(
      listed,
      entry.problems
        + rule_problems(:snatch, entry.card.snatch, step)
        + rule_problems(:clean_and_jerk, entry.card.clean_and_jerk, step),
    ) and every at in 1..listed.size { listed[at - 1].column <= listed[at].column }
  }

  problems = entry.problems
    + rule_problems(:snatch, entry.card.snatch, step)
    + rule_problems(:clean_and_jerk, entry.card.clean_and_jerk, step)
  if problems.is_empty() { return :scored(entry.card.score()) }
  :rejected(problems.sorted_by(problem => problem.column))
}

fn rule_problems(event: Event, attempts: [Attempt], step: Weight) -> List<Problem> {
  // There's one problem for each violation.
  claim result.size == rules.violations(attempts, step).size
  claim every at, violation in rules.violations(attempts, step) {
    reports(result[at], violation, attempts)
  }

  rules.violations(attempts, step).map(violation => explain(violation, event, attempts, step))
}

fn explain(violation: Violation, event: Event, attempts: [Attempt], step: Weight) -> Problem {
  claim reports(result, violation, attempts)

  attempt = attempts[violation.attempt]
  call = attempt.calls[violation.call]
  reason = match violation.rule {
    :change_limit => "is over the limit of {rules.max_changes} changes"
    :minimum_weight => explain_minimum(attempts[violation.attempt - 1], step)
  }

  title = notation.attempt_title(event, attempt.number)
  action = if violation.call == 0 { "declaration of" } else { "change to" }
  Problem {
    column: call.column,
    reason: "{title}: the {action} {weight.show(call.weight)} {reason}",
  }
}

fn explain_minimum(previous: Attempt, step: Weight) -> Text {
  minimum = weight.show(rules.minimum_after(previous, step))
  basis = match previous.mark {
    :good => "was good at {weight.show(previous.weight())}, and the step is {weight.show(step)}"
    :missed => "was missed at {minimum}"
  }

  "is below the minimum of {minimum} (attempt {previous.number} {basis})"
}
