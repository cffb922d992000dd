// These tests run the real main on a simulated machine.
import server/scenarios { CommandResult, run_command, start_command }

fn with_sheet(cards: Str, scene: fn()) {
  scenarios.run(main, autostart: false, files: [("meet", cards)], scene)
}

test "totals are printed in the order of the cards, and having no total isn't an error"
    with scenarios {
  cards = """
    Bo: 90- 90- 90- | 120+ . .
    Ann Lee: 80+ 83>84- 84.5+ | 100+ 105>106>107+ 110-
    Cy: . . . | . . .
    """
  results = """
    Bo: no total (no good snatch, clean and jerk 120)
    Ann Lee: 191.5 (snatch 84.5, clean and jerk 107)
    Cy: no total (no good snatch, no good clean and jerk)

    """
  with_sheet(cards, () => {
    expect run_command("--step 1 meet") == CommandResult { stdout: results }
    expect run_command("-s 1 -", input: cards) == CommandResult { stdout: results }
  })
}

test "a rejected card has no total, and the others keep theirs" with scenarios {
  cards = """
    Ann: 80>81>82>83+ . . | 100+ . .

    Bo: 90+ . . | 120+ . .
    Cy 70+ . . | 90+ . .
    """
  with_sheet(cards, () => {
    expect run_command("--step 1 meet") == CommandResult {
      exit_code: 1,
      stdout: "Ann: rejected\nBo: 210 (snatch 90, clean and jerk 120)\n(line 4): rejected\n",
      stderr: "meet:1:15: snatch 1: the change to 83 is over the limit of 2 changes\n"
        + "meet:4:1: a card starts with the athlete's name and a colon\n",
    }
  })
}

test "the step comes from the command line" with scenarios {
  with_sheet("Ann: 80+ 82+ . | 100+ . .", () => {
    expect run_command("--step 2 meet").exit_code == 0
    expect run_command("--step 2.5 meet").exit_code == 1
  })
}

test "a file from Windows is read like any other" with scenarios {
  with_sheet("\u{feff}Ann: 80+ . . | 100+ . .\r\n \r\n", () => {
    expect run_command("--step 1 meet")
      == CommandResult { stdout: "Ann: 180 (snatch 80, clean and jerk 100)\n" }
  })
}

test "two files from Windows can be joined, even if one starts with a blank line" with scenarios {
  with_sheet(
    "\u{feff}Ann: 80+ . . | 100+ . .\r\n" + "\u{feff}\r\nBo: 90+ . . | 120+ . .\r\n",
    () => {
      expect run_command("--step 1 meet") == CommandResult {
        stdout: "Ann: 180 (snatch 80, clean and jerk 100)\nBo: 210 (snatch 90, clean and jerk 120)\n",
      }
    },
  )
}

test "an empty sheet has no results" with scenarios {
  with_sheet("", () => { expect run_command("--step 1 meet") == CommandResult {} })
}

test "a card can't send control codes to the terminal" with scenarios {
  with_sheet("A\u{1b}[8m: \u{1b}[8m+ . . | . . .", () => {
    result = run_command("--step 1 meet")
    expect result.stdout == "A\u{fffd}[8m: rejected\n"
    expect result.stderr.ends_with("but found \"\u{fffd}[8m\"\n")
  })
}

test "a step that's missing, repeated or not a weight is refused" with scenarios {
  with_sheet("Ann: 80+ . . | 100+ . .", () => {
    for options in ["", "-s 1 -s 2", "-s 0", "-s -1", "-s 0.0001", "-s x"] {
      result = run_command("{options} meet")
      expect result.exit_code == 2 and result.stdout == "" and result.stderr.contains("--step")
    }
  })
}

test "a missing file is reported" with scenarios {
  with_sheet("", () => {
    expect run_command("--step 1 x")
      == CommandResult { exit_code: 2, stderr: "liftcheck: \"x\": no such file or folder\n" }
  })
}

test "a pipe that nobody reads ends the command quietly, and not as a success" with scenarios {
  with_sheet("", () => {
    command = start_command("--step 1 -")
    command.close_output()
    command.type_text("Ann: 80+ . . | 100+ . .")
    command.close_input()
    expect command.wait_for_exit(1s) == 141 and command.stderr() == ""
  })
}

test "headings print nothing, and a card's name may still have brackets" with scenarios {
  cards = """
    [Day 1: Women 59 kg]
    Di: 85+ . . | 105+ . .
    [A] Ann: 84+ . . | 107+ . .
    [Men 73 kg]
    Ed: 120- 120- 120- | 150+ . .

    """
  results = """
    Di: 190 (snatch 85, clean and jerk 105)
    [A] Ann: 191 (snatch 84, clean and jerk 107)
    Ed: no total (no good snatch, clean and jerk 150)

    """
  with_sheet(cards, () => {
    expect run_command("--step 1 meet") == CommandResult { stdout: results }
  })
}
