import ./helpers { good, missed }

test "the total is the best good lift of each event, and a heavier miss doesn't count" {
  card = Card {
    snatch: [good([80]), good([82.5]), missed([85])],
    clean_and_jerk: [missed([100]), good([100]), missed([110])],
  }

  expect card.score() == Score { snatch: 82.5, clean_and_jerk: 100 }
  expect card.score().total() == 182.5
}

test "the last change is the weight that's lifted, even if it went down" {
  expect best_lift([good([80, 90, 85])]) == 85
}

test "there's no total without a good lift in each event" {
  expect Card { snatch: [missed([80])], clean_and_jerk: [good([100])] }.score().total() is none
  expect Card { snatch: [good([80])], clean_and_jerk: [] }.score().total() is none
}
