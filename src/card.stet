// What an athlete's card says, and what it adds up to.
import ./weight { Kilograms, Weight }

pub const attempts_per_event = 3

pub table Event  | title: Str {
  snatch         | "snatch"
  clean_and_jerk | "clean and jerk"
}

pub type Mark = good | missed

// A weight that the athlete asked for, and the column where it was typed.
pub data Call { weight: Weight, column: Int }

// The declaration, and then each change. So change n is at index n.
pub type Calls = List<Call> where it.size > 0

// `number` counts from 1 within the event.
pub data Attempt { number: Int, calls: Calls, mark: Mark }

// Each list has the attempts that were taken, in order. They may still break the rules.
pub data Card { snatch: List<Attempt>, clean_and_jerk: List<Attempt> }

// The best good lift in each event, if there was one.
pub data Score { snatch: Weight?, clean_and_jerk: Weight? }

// The weight that was on the bar.
pub fn Attempt.weight(self) -> Weight {
  claim @calls.last() is some(last) and result == last.weight

  @calls[@calls.size - 1].weight
}

// Whether `best` is the heaviest good lift among the attempts, or is none because there's none.
pub spec fn is_best(best: Weight?, attempts: [Attempt]) -> Bool {
  heaviest = best else return every attempt in attempts { attempt.mark == :missed }
  (any attempt in attempts { attempt.mark == :good and attempt.weight() == heaviest })
    and every attempt in attempts { attempt.mark == :missed or attempt.weight() <= heaviest }
}

fn best_lift(attempts: [Attempt]) -> Weight? {
  claim is_best(result, attempts)

  attempts.filter(attempt => attempt.mark == :good).map(attempt => attempt.weight()).max()
}

pub fn Card.score(self) -> Score {
  claim is_best(result.snatch, @snatch)
  claim is_best(result.clean_and_jerk, @clean_and_jerk)

  Score { snatch: best_lift(@snatch), clean_and_jerk: best_lift(@clean_and_jerk) }
}

pub fn Score.total(self) -> Kilograms? {
  claim never panics
  claim if @snatch is some(first) and @clean_and_jerk is some(second) {
    result is some(total) and total.units == first.units + second.units
  } else {
    result is none
  }

  (try @snatch) + (try @clean_and_jerk)
}
