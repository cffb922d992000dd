import ./helpers { good, missed }
import ./notation

test "the total is the best good lift of each event, and a heavier miss doesn't count" {
  card = Card {
    snatch: [good([80]), good([82.5]), missed([85])],
    clean_and_jerk: [missed([100]), good([100]), missed([110])],
  }

  expect card.score().snatch?.weight == 82.5 and card.score().clean_and_jerk?.weight == 100
  expect card.score().total() == 182.5
}

test "the last change is the weight that's lifted, even if it went down" {
  expect best_lift([good([80, 90, 85])])?.weight == 85
}

test "there's no total without a good lift in each event" {
  expect Card { snatch: [missed([80])], clean_and_jerk: [good([100])] }.score().total() is none
  expect Card { snatch: [good([80])], clean_and_jerk: [] }.score().total() is none
}

fn best_snatch(typed: Str) -> Lift? {
  notation.read_entry("A: {typed} | . . .").card.score().snatch
}

test "a best lift keeps the weights that led up to it, after any changes and whether good or not" {
  expect best_snatch("78>80+ 84>83- 85+")
    == Lift { weight: 85, number: 3, previous: 83, before_previous: 80 }
  expect best_snatch("80- 80+ 85-")
    == Lift { weight: 80, number: 2, previous: 80, before_previous: none }
}

test "an attempt that wasn't taken uses up its number" {
  expect best_snatch("80+ . 85+")
    == Lift { weight: 85, number: 3, previous: none, before_previous: 80 }
}
