// What the command prints for each card without --places.
import server/scenarios { CommandResult, run_command }
import ./run { expect_results, run_on, with_cards }

test "totals are printed in the order of the cards, and having no total isn't an error"
    with scenarios {
  cards = """
    Bo: 90- 90- 90- | 120+ . .
    Ann Lee: 80+ 83>84- 84.5+ | 100+ 105>106>107+ 110-
    Cy: . . . | . . .
    """
  results = """
    Bo: no total (no good snatch, clean and jerk 120)
    Ann Lee: 191.5 (snatch 84.5, clean and jerk 107)
    Cy: no total (no good snatch, no good clean and jerk)

    """
  expect_results(cards, results)
  with_cards("", () => {
    expect run_command("-s 1 -", input: cards) == CommandResult { stdout: results }
  })
}

test "a rejected card has no total, and the others keep theirs" with scenarios {
  cards = """
    Ann: 80>81>82>83+ . . | 100+ . .

    Bo: 90+ . . | 120+ . .
    Cy 70+ . . | 90+ . .
    """
  expect run_on(cards) == CommandResult {
    exit_code: 1,
    stdout: "Ann: rejected\nBo: 210 (snatch 90, clean and jerk 120)\n(line 4): rejected\n",
    stderr: "cards:1:15: snatch 1: the change to 83 is over the limit of 2 changes\n"
      + "cards:4:1: a card starts with the athlete's name and a colon\n",
  }
}

test "an empty sheet has no results" with scenarios { expect_results("", "") }

test "a card can't send control codes to the terminal" with scenarios {
  result = run_on("A\u{1b}[8m: \u{1b}[8m+ . . | . . .")
  expect result.stdout == "A\u{fffd}[8m: rejected\n"
  expect result.stderr.ends_with("but found \"\u{fffd}[8m\"\n")
}
