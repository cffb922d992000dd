// Compares whole sheets with a model that's written from SPEC.md, README.md and NOTES.md. It counts
// in half kilograms, types the cards itself, and calls none of the program's code.
import ./helpers { errors_in, results_in }
import ./weight { Kilograms, Weight }

// Each call is drawn as a rise over the previous attempt, so that it's often near the minimum.
type Rise = Int where -1 <= it <= 5
type Rises = List<Rise> where 1 <= it.size <= 5
type Step = Int where 1 <= it <= 3
type Slot = good(Rises) | missed(Rises) | not_taken
type Athlete = ann | bo | cy | di | ed
data Plan { athlete: Athlete, snatch: [Slot; 3], clean_and_jerk: [Slot; 3] }

// A card as it's being typed, and the column of each error so far.
type Typed { line: Text, error_columns: List<Int> = [] }

fn kilograms(halves: Int) -> Text { "{halves / 2}{if halves % 2 == 1 { ".5" } else { "" }}" }

// Types one event, and returns its best good lift.
fn Typed.add_event(edit self, slots: [Slot], step: Step) -> Int? {
  var previous: (Int, Bool)? = none, good_lifts = List<Int>()
  for slot in slots {
    @line += " "
    (:good(rises) | :missed(rises)) = slot else {
      @line += "."
      continue
    }

    base = previous.map(((lifted, _)) => lifted) else 160
    for changes, rise in rises {
      if changes > 0 { @line += ">" }
      if changes >= 3 { @error_columns.push(@line.size + 1) }
      if previous is some((_, was_good)) and (rise < 0 or (was_good and rise < step)) {
        @error_columns.push(@line.size + 1)
      }

      @line += kilograms(base + rise)
    }

    lifted = base + rises[rises.size - 1]
    is_good = slot is :good(_)
    @line += if is_good { "+" } else { "-" }
    if is_good { good_lifts.push(lifted) }
    previous = (lifted, is_good)
  }

  good_lifts.max()
}

fn expected_result(snatch: Int?, jerk: Int?) -> Text {
  match (snatch, jerk) {
    (some(a), some(b)) =>
      "{kilograms(a + b)} (snatch {kilograms(a)}, clean and jerk {kilograms(b)})"
    (some(a), none) => "no total (snatch {kilograms(a)}, no good clean and jerk)"
    (none, some(b)) => "no total (no good snatch, clean and jerk {kilograms(b)})"
    (none, none) => "no total (no good snatch, no good clean and jerk)"
  }
}

fn expect_model(plans: [Plan], step: Step) {
  var input = "", results = List<Text>(), positions = List<Text>()
  for index, plan in plans {
    var typed = Typed { line: "{plan.athlete.name}:" }
    if plans.count(other => other.athlete == plan.athlete) > 1 { typed.error_columns.push(1) }
    snatch = typed.add_event(plan.snatch, step)
    typed.line += " |"
    jerk = typed.add_event(plan.clean_and_jerk, step)

    input += "{typed.line}\n"
    result = if typed.error_columns.is_empty() { expected_result(snatch, jerk) } else { "rejected" }
    results.push("{plan.athlete.name}: {result}")
    for column in typed.error_columns { positions.push("meet:{index + 1}:{column}:") }
  }

  rise = Weight.of(Kilograms.units(step * 500)) else panic("it's above 0")
  expect results_in(input, rise) == results
  expect errors_in(input, rise).map(error => Text(error.cut(' ').0)) == positions
}

test "a sheet's results and error positions match the model" (plans: List<Plan>, step: Step) {
  expect_model(plans, step)
}

// Most generated cards are rejected, so this also tries every combination of a few attempts.
test "every small event matches the model" {
  var slots: List<Slot> = [:not_taken]
  histories: List<Rises> = [[-1], [0], [1], [2], [1, 3], [4, 3, 2], [2, 2, 2, 2]]
  for rises in histories { slots.append([:good(rises), :missed(rises)]) }

  plain: [Slot; 3] = [:good([5]), :missed([2]), :not_taken]
  for first in slots {
    for second in slots {
      for third in slots {
        event = [first, second, third]
        expect_model(
          [
            Plan { athlete: :ann, snatch: event, clean_and_jerk: plain },
            Plan { athlete: :bo, snatch: plain, clean_and_jerk: event },
          ],
          2,
        )
      }
    }
  }
}
