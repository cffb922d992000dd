// What an athlete's card says, and what it adds up to.
import ./weight { Kilograms, Weight }

pub const attempts_per_event = 3

pub table Event  | title: Str {
  snatch         | "snatch"
  clean_and_jerk | "clean and jerk"
}

pub type Mark = good | missed

// A weight that the athlete asked for, and the column where it was typed.
pub data Call { weight: Weight, column: Int }

// The declaration, and then each change. So change n is at index n.
pub type Calls = List<Call> where it.size > 0

// `number` counts from 1 within the event.
pub data Attempt { number: Int, calls: Calls, mark: Mark }

// Each list has the attempts that were taken, in order. They may still break the rules.
pub data Card { snatch: List<Attempt>, clean_and_jerk: List<Attempt> }

// A good lift, with what settles a tie: its attempt's number, and the weights of the two attempts
// before it. Each of those is none if there was no such attempt, or it wasn't taken.
pub data Lift { weight: Weight, number: Int, previous: Weight?, before_previous: Weight? }

// The best good lift in each event, if there was one.
pub data Score { snatch: Lift?, clean_and_jerk: Lift? }

// The weight that was on the bar.
pub fn Attempt.weight(self) -> Weight {
  claim @calls.last() is some(last) and result == last.weight

  @calls[@calls.size - 1].weight
}

// Whether `given` is the weight of the attempt with this number, or is none because there's none.
spec fn is_weight_of(given: Weight?, attempts: [Attempt], number: Int) -> Bool {
  on_bar = given else return every attempt in attempts { attempt.number != number }
  any attempt in attempts { attempt.number == number and attempt.weight() == on_bar }
}

// Whether `best` is the heaviest good lift among the attempts, or is none because there's none.
pub spec fn is_best(best: Lift?, attempts: [Attempt]) -> Bool {
  lift = best else return every attempt in attempts { attempt.mark == :missed }
  (any attempt in attempts {
    attempt.mark == :good and attempt.weight() == lift.weight and attempt.number == lift.number
  })
    and (every attempt in attempts { attempt.mark == :missed or attempt.weight() <= lift.weight })
    and is_weight_of(lift.previous, attempts, lift.number - 1)
    and is_weight_of(lift.before_previous, attempts, lift.number - 2)
}

fn best_lift(attempts: [Attempt]) -> Lift? {
  claim is_best(result, attempts)

  good_lifts = attempts.filter(attempt => attempt.mark == :good)
  best = try good_lifts.max_by(attempt => attempt.weight())
  Lift {
    weight: best.weight(),
    number: best.number,
    previous: weight_of(attempts, best.number - 1),
    before_previous: weight_of(attempts, best.number - 2),
  }
}

fn weight_of(attempts: [Attempt], number: Int) -> Weight? {
  claim is_weight_of(result, attempts, number)

  attempts.first_where(attempt => attempt.number == number)?.weight()
}

pub fn Card.score(self) -> Score {
  claim is_best(result.snatch, @snatch)
  claim is_best(result.clean_and_jerk, @clean_and_jerk)

  Score { snatch: best_lift(@snatch), clean_and_jerk: best_lift(@clean_and_jerk) }
}

pub fn Score.total(self) -> Kilograms? {
  claim never panics
  claim if @snatch is some(first) and @clean_and_jerk is some(second) {
    result is some(total) and total.units == first.weight.units + second.weight.units
  } else {
    result is none
  }

  (try @snatch).weight + (try @clean_and_jerk).weight
}
