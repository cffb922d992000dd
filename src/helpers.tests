import ./card { Attempt, Call, Mark }
import ./weight { Weight }

pub fn good(weights: [Weight]) -> Attempt { attempt(weights, :good) }

pub fn missed(weights: [Weight]) -> Attempt { attempt(weights, :missed) }

fn attempt(weights: [Weight], mark: Mark) -> Attempt {
  Attempt { number: 1, calls: weights.map(weight => Call { weight, column: 1 }), mark }
}
