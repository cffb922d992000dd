// What the command prints for each card without --places.
import server/scenarios { CommandResult, run_command }
import ./run { expect_results, run_on, with_cards }

test "totals are printed in the order of the cards, and having no total isn't an error"
    with scenarios {
  cards = """
    Bo: 90- 90- 90- | 120+ . .
    Ann Lee: 80+ 83>84- 84.5+ | 100+ 105>106>107+ 110-
    Cy: . . . | . . .
    """
  results = """
    Bo: no total (no good snatch, clean and jerk 120)
    Ann Lee: 191.5 (snatch 84.5, clean and jerk 107)
    Cy: no total (no good snatch, no good clean and jerk)

    """
  expect_results(cards, results)
  with_cards("", () => {
    expect run_command("-s 1 -", input: cards) == CommandResult { stdout: results }
  })
}

test "a rejected card has no total, and the others keep theirs" with scenarios {
  cards = """
    Ann: 80>81>82>83+ . . | 100+ . .

    Bo: 90+ . . | 120+ . .
    Cy 70+ . . | 90+ . .
    """
  expect run_on(cards) == CommandResult {
    exit_code: 1,
    stdout: "Ann: rejected\nBo: 210 (snatch 90, clean and jerk 120)\n(line 4): rejected\n",
    stderr: "cards:1:15: snatch 1: the change to 83 is over the limit of 2 changes\n"
      + "cards:4:1: a card starts with the athlete's name and a colon\n",
  }
}

test "a change may go down, but every change counts and is bound by the step" with scenarios {
  cards = """
    Ann: 90>85>80+ 84>81+ . | 100- 105>100+ .
    Bo: 80>80>80>80+ . . | 100+ . .
    Cy: 80+ 80>82+ . | 100+ . .

    """
  results = "Ann: 181 (snatch 81, clean and jerk 100)\nBo: rejected\nCy: rejected\n"
  errors = [
    "cards:2:14: snatch 1: the change to 80 is over the limit of 2 changes",
    "cards:3:9: snatch 2: the declaration of 80 is below the minimum of 81",
  ]
  expect_results(cards, results, errors)
}

test "a card has a name and two events of three attempts, of which any may be skipped"
    with scenarios {
  cards = """
    Ann: 80- . 79+ | 100+ . .
    Bo: 80+ 81+ 82+ 83+ | 100+ . .
    Cy: 80+ . . | 100+ . . | 120+ . .
    : 80+ . . | 100+ . .
    Di:80+\t.  .|. . 70+

    """
  results = """
    Ann: rejected
    Bo: rejected
    Cy: rejected
    (line 4): rejected
    Di: 150 (snatch 80, clean and jerk 70)

    """
  errors = [
    "cards:1:12: snatch 3: the declaration of 79 is below the minimum of 80 (attempt 1 was missed at 80)",
    "cards:2:17: snatch: expected 3 attempts, but found 4",
    "cards:3:24: a card has only two events",
    "cards:4:1: the athlete's name is missing",
  ]
  expect_results(cards, results, errors)
}

test "a weight is exact to the gram, and is refused if it would have to be rounded" with scenarios {
  top = "999999999999999.999"
  cards = """
    Ann: 080.5000+ 80.501+ . | 100.25+ . .
    Bo: {top}+ . . | {top}+ . .
    Cy: 80.0001+ . . | 100+ . .
    Di: 82,5+ . . | 0+ . .

    """
  results = """
    Ann: 180.751 (snatch 80.501, clean and jerk 100.25)
    Bo: 1999999999999999.998 (snatch {top}, clean and jerk {top})
    Cy: rejected
    Di: rejected

    """
  expect_results(cards, results, errors: ["cards:3:5:", "cards:4:5:", "cards:4:17:"], step: "0.001")
}

test "cards with the same name are all rejected, each under the name that was typed"
    with scenarios {
  cards = """
    Zoë  Lee: 80+ . . | 100+ . .
    ZOE\u{308} LEE: 81+ . . | 101+ . .
    Zoe   Lee: 82+ . . | 102+ . .
    Halil: 83+ . . | 103+ . .
    HALİL: 84+ . . | 104+ . .

    """
  results = """
    Zoë Lee: rejected
    ZOE\u{308} LEE: rejected
    Zoe Lee: 184 (snatch 82, clean and jerk 102)
    Halil: rejected
    HALİL: rejected

    """
  errors = [
    "cards:1:1: this athlete has another card, on line 2",
    "cards:2:1: this athlete has another card, on line 1",
    "cards:4:1: this athlete has another card, on line 5",
    "cards:5:1: this athlete has another card, on line 4",
  ]
  expect_results(cards, results, errors)
}

test "an empty sheet has no results" with scenarios { expect_results("", "") }

test "a card can't send control codes to the terminal" with scenarios {
  result = run_on("A\u{1b}[8m: \u{1b}[8m+ . . | . . .")
  expect result.stdout == "A\u{fffd}[8m: rejected\n"
  expect result.stderr.ends_with("but found \"\u{fffd}[8m\"\n")
}
