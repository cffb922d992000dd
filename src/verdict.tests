import ./card { Lift }

fn problems_in(line: Str) -> List<Text> {
  :rejected(problems) = judge(notation.read_entry(line), 2.5) else return []
  problems.map(problem => "{problem.column}: {problem.reason}")
}

test "a legal card is scored, and the clean and jerk may open below the snatch" {
  expect judge(notation.read_entry("A: 80+ 82.5>85>83- 83+ | 70+ . 90-"), 2.5) == :scored(Score {
    snatch: Lift { weight: 83, number: 3, previous: 83, before_previous: 80 },
    clean_and_jerk: Lift { weight: 70, number: 1, previous: none, before_previous: none },
  })
}

test "each broken rule is explained at the weight that breaks it" {
  expect problems_in("A: 80+ 82- 83>81+ | 90>91>92>93+ . .") == [
    "8: snatch 2: the declaration of 82 is below the minimum of 82.5 (attempt 1 was good at 80, and the step is 2.5)",
    "15: snatch 3: the change to 81 is below the minimum of 82 (attempt 2 was missed at 82)",
    "30: clean and jerk 1: the change to 93 is over the limit of 2 changes",
  ]
}

test "skipping an attempt doesn't remove the minimum" {
  expect problems_in("A: 80- . 79+ | . . .") == [
    "10: snatch 3: the declaration of 79 is below the minimum of 80 (attempt 1 was missed at 80)",
  ]
}

test "typing mistakes and broken rules are reported together, from left to right" {
  expect problems_in("A: 80- 81 79+ | 90 . .") == [
    "10: snatch 2: expected + for a good lift or - for a miss",
    "11: snatch 3: the declaration of 79 is below the minimum of 80 (attempt 1 was missed at 80)",
    "19: clean and jerk 1: expected + for a good lift or - for a miss",
  ]
}
