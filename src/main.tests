// The command line, the help and the streams. What the command prints for a sheet is tested in
// command/, which has a file for each subject.
import server/scenarios { CommandResult, run_command, start_command }
import ./command/run { run_on, with_cards }

test "the step comes from the command line" with scenarios {
  card = "Ann: 80+ 82+ . | 100+ . ."
  expect run_on(card, "--step 2 cards").exit_code == 0
  expect run_on(card, "--step 2.5 cards").exit_code == 1
}

test "cards from standard input have their errors under the name -" with scenarios {
  cards = "Ann: 80+ 82.5+ 85- | 100+ 102.5- 102.5+\nBo: 80+ 82+ . | 100+ . .\n"
  with_cards("", () => {
    expect run_command("-s 2.5 -", input: cards) == CommandResult {
      exit_code: 1,
      stdout: "Ann: 185 (snatch 82.5, clean and jerk 102.5)\nBo: rejected\n",
      stderr: "-:2:9: snatch 2: the declaration of 82 is below the minimum of 82.5"
        + " (attempt 1 was good at 80, and the step is 2.5)\n",
    }
  })
}

test "a step that's missing, repeated or not a weight is refused" with scenarios {
  for options in ["", "-s 1 -s 2", "-s 0", "--step 0", "-s -1", "-s 0.0001", "-s x"] {
    result = run_on("Ann: 80+ . . | 100+ . .", "{options} cards")
    expect result.exit_code == 2 and result.stdout == "" and result.stderr.contains("--step")
  }
}

test "a missing file is reported" with scenarios {
  expect run_on("", "--step 1 x")
    == CommandResult { exit_code: 2, stderr: "liftcheck: \"x\": no such file or folder\n" }
}

test "a pipe that nobody reads ends the command quietly, and not as a success" with scenarios {
  with_cards("", () => {
    command = start_command("--step 1 -")
    command.close_output()
    command.type_text("Ann: 80+ . . | 100+ . .")
    command.close_input()
    expect command.wait_for_exit(1s) == 141 and command.stderr() == ""
  })
}

test "the help shows headings and places" with scenarios {
  help = run_on("", "--help").stdout
  expect help.contains("[Women 59 kg]") and help.contains("--places")
}

test "the help shows notes, and where they start" with scenarios {
  help = run_on("", "--help").stdout
  expect help.contains(". . .  # withdrew")

  unwrapped = help.words().list().join(" ")
  expect unwrapped.contains(
    "A # starts a note, unless it has a digit (0 to 9) straight after it and no | anywhere before it"
  )
}
