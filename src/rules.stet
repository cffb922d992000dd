// Which declarations and changes are illegal.
import ./card { Attempt }
import ./weight { Kilograms, Weight }

pub const max_changes = 2

pub type Rule = change_limit | minimum_weight

// A call that breaks a rule. It's `attempts[attempt].calls[call]`, in the event that was checked.
pub data Violation { attempt: Int, call: Int, rule: Rule }

// The least that may be asked for in the attempt that follows `previous`.
pub fn minimum_after(previous: Attempt, step: Weight) -> Kilograms {
  match previous.mark {
    :good => previous.weight() + step
    :missed => previous.weight()
  }
}

// The rules in the words of SPEC.md. This shares neither the limit nor the minimum with the code.
pub spec fn is_violation(attempts: [Attempt], step: Weight, violation: Violation) -> Bool {
  attempt = attempts.get(violation.attempt) else return false
  call = attempt.calls.get(violation.call) else return false
  match violation.rule {
    :change_limit => violation.call >= 3
    :minimum_weight => {
      previous = attempts.get(violation.attempt - 1) else return false
      rise = call.weight.units - previous.weight().units
      rise < 0 or (previous.mark == :good and rise < step.units)
    }
  }
}

// Finds every violation in one event.
pub fn violations(attempts: [Attempt], step: Weight) -> List<Violation> {
  claim never panics
  claim every violation: Violation {
    result.has(violation) == is_violation(attempts, step, violation)
  }

  // None is found twice.
  claim every later in 0..result.size {
    every earlier in 0..later { result[earlier] != result[later] }
  }

  var found = List<Violation>()
  for at, attempt in attempts {
    // They're found in order, so the next one is always new.
    invariant every seen in found { seen.attempt < at }

    for index, call in attempt.calls {
      invariant every seen in found {
        seen.attempt < at or (seen.attempt == at and seen.call < index)
      }

      if index > max_changes {
        found.push(Violation { attempt: at, call: index, rule: :change_limit })
      }

      if at > 0 and call.weight < minimum_after(attempts[at - 1], step) {
        found.push(Violation { attempt: at, call: index, rule: :minimum_weight })
      }
    }
  }

  found
}

// What an athlete's rivals rely on: in an event that passes, the bar never comes back down, however
// many attempts lie between, and nobody asks again for a weight that they've already lifted.
pub proof fn bar_never_comes_down(attempts: [Attempt], step: Weight, earlier: Int, later: Int) {
  require violations(attempts, step).is_empty(), 0 <= earlier < later < attempts.size
  claim every call in attempts[later].calls {
    call.weight >= attempts[earlier].weight()
      and (attempts[earlier].mark == :missed or call.weight > attempts[earlier].weight())
  }

  prove every call in 0..attempts[later].calls.size {
    not is_violation(attempts, step, Violation { attempt: later, call, rule: :minimum_weight })
  }

  if earlier < later - 1 { bar_never_comes_down(attempts, step, earlier, later - 1) }
}
