import server/scenarios { CommandResult, run_command, start_command }
import ./command/run { expect_places, expect_results, run_on, with_cards }

test "totals are printed in the order of the cards, and having no total isn't an error"
    with scenarios {
  cards = """
    Bo: 90- 90- 90- | 120+ . .
    Ann Lee: 80+ 83>84- 84.5+ | 100+ 105>106>107+ 110-
    Cy: . . . | . . .
    """
  results = """
    Bo: no total (no good snatch, clean and jerk 120)
    Ann Lee: 191.5 (snatch 84.5, clean and jerk 107)
    Cy: no total (no good snatch, no good clean and jerk)

    """
  expect_results(cards, results)
  with_cards("", () => {
    expect run_command("-s 1 -", input: cards) == CommandResult { stdout: results }
  })
}

test "a rejected card has no total, and the others keep theirs" with scenarios {
  cards = """
    Ann: 80>81>82>83+ . . | 100+ . .

    Bo: 90+ . . | 120+ . .
    Cy 70+ . . | 90+ . .
    """
  expect run_on(cards) == CommandResult {
    exit_code: 1,
    stdout: "Ann: rejected\nBo: 210 (snatch 90, clean and jerk 120)\n(line 4): rejected\n",
    stderr: "cards:1:15: snatch 1: the change to 83 is over the limit of 2 changes\n"
      + "cards:4:1: a card starts with the athlete's name and a colon\n",
  }
}

test "the step comes from the command line" with scenarios {
  card = "Ann: 80+ 82+ . | 100+ . ."
  expect run_on(card, "--step 2 cards").exit_code == 0
  expect run_on(card, "--step 2.5 cards").exit_code == 1
}

test "a file from Windows is read like any other" with scenarios {
  cards = "\u{feff}Ann: 80+ . . | 100+ . .\r\n \r\n"
  expect_results(cards, "Ann: 180 (snatch 80, clean and jerk 100)\n")
}

test "two files from Windows can be joined, even if one starts with a blank line" with scenarios {
  expect_results(
    "\u{feff}Ann: 80+ . . | 100+ . .\r\n" + "\u{feff}\r\nBo: 90+ . . | 120+ . .\r\n",
    "Ann: 180 (snatch 80, clean and jerk 100)\nBo: 210 (snatch 90, clean and jerk 120)\n",
  )
}

test "an empty sheet has no results" with scenarios { expect_results("", "") }

test "a card can't send control codes to the terminal" with scenarios {
  result = run_on("A\u{1b}[8m: \u{1b}[8m+ . . | . . .")
  expect result.stdout == "A\u{fffd}[8m: rejected\n"
  expect result.stderr.ends_with("but found \"\u{fffd}[8m\"\n")
}

test "a step that's missing, repeated or not a weight is refused" with scenarios {
  for options in ["", "-s 1 -s 2", "-s 0", "-s -1", "-s 0.0001", "-s x"] {
    result = run_on("Ann: 80+ . . | 100+ . .", "{options} cards")
    expect result.exit_code == 2 and result.stdout == "" and result.stderr.contains("--step")
  }
}

test "a missing file is reported" with scenarios {
  expect run_on("", "--step 1 x")
    == CommandResult { exit_code: 2, stderr: "liftcheck: \"x\": no such file or folder\n" }
}

test "a pipe that nobody reads ends the command quietly, and not as a success" with scenarios {
  with_cards("", () => {
    command = start_command("--step 1 -")
    command.close_output()
    command.type_text("Ann: 80+ . . | 100+ . .")
    command.close_input()
    expect command.wait_for_exit(1s) == 141 and command.stderr() == ""
  })
}

test "headings print nothing, and a card's name may still have brackets" with scenarios {
  cards = """
    [Day 1: Women 59 kg]
    Di: 85+ . . | 105+ . .
    [A] Ann: 84+ . . | 107+ . .
    [Men 73 kg]
    Ed: 120- 120- 120- | 150+ . .

    """
  results = """
    Di: 190 (snatch 85, clean and jerk 105)
    [A] Ann: 191 (snatch 84, clean and jerk 107)
    Ed: no total (no good snatch, clean and jerk 150)

    """
  expect_results(cards, results)
}

test "each class is placed by total and in each event, and a rejected card makes it provisional"
    with scenarios {
  cards = """
    [Women 59 kg]
    Bo Kim: 90- 90- 90- | 120+ . .
    Di Ross: 80+ 85+ 87- | 100+ 105+ 108-
    Cy Diaz: 95+ 95+ . | 125+ . .
    Ann Lee: 80+ 83>84- 84+ | 100+ 105>106>107+ 110-

    [Men 73 kg]
    Ed Fox: 120+ 125- 125- | 150+ . .
    Gus Hale: 118+ 122+ . | 150- 150- 150-
    """
  places = """
    [Women 59 kg]
    1. Ann Lee: 191 (snatch 84 place 2, clean and jerk 107 place 2)
    2. Di Ross: 190 (snatch 85 place 1, clean and jerk 105 place 3)
    - Bo Kim: no total (no good snatch, clean and jerk 120 place 1)
    - Cy Diaz: rejected
    Places are provisional until the rejected cards are mended.

    [Men 73 kg]
    1. Ed Fox: 270 (snatch 120 place 2, clean and jerk 150 place 1)
    - Gus Hale: no total (snatch 122 place 1, no good clean and jerk)

    """
  expect_places(cards, places, errors: ["cards:4:14:"])
}

test "equal totals go to the lighter clean and jerk, and then the earlier attempt" with scenarios {
  cards = """
    Ann: 80+ . . | 102.5+ . .
    Bo: . . 82.5+ | 95+ 97.5+ 100+
    Cy: 80+ 82.5+ . | 97.5+ 100+ 105-
    """
  places = """
    1. Cy: 182.5 (snatch 82.5 place 1, clean and jerk 100 place 2)
    2. Bo: 182.5 (snatch 82.5 place 2, clean and jerk 100 place 3)
    3. Ann: 182.5 (snatch 80 place 3, clean and jerk 102.5 place 1)

    """
  expect_places(cards, places, step: "2.5")
}

test "equal lifts go to the lighter attempts before them" with scenarios {
  cards = """
    [Women 64 kg]
    Ann: 80+ 83+ 85+ | 100+ 101>104+ 106+
    Bo: 78+ 83- 85+ | 102+ 105>103- 106+
    Cy: 81+ 82+ 85+ | 99+ 104+ 106+
    Di: 84+ . 85+ | 100+ 104- 106+
    """
  places = """
    [Women 64 kg]
    1. Bo: 191 (snatch 85 place 3, clean and jerk 106 place 1)
    2. Cy: 191 (snatch 85 place 2, clean and jerk 106 place 2)
    3. Ann: 191 (snatch 85 place 4, clean and jerk 106 place 3)
    4. Di: 191 (snatch 85 place 1, clean and jerk 106 place 4)

    """
  expect_places(cards, places)
}

test "the groups of a class are placed together, and an empty class prints nothing" with scenarios {
  cards = """
    Guest: 60+ . . | 70+ . .
    [ Men  81 kg ]
    Al: 115+ 118+ 120+ | 145+ 150+ 152+
    [Men 89 kg]
    [Men 96 kg]
    Bob: 140+ . . | 170+ . .
    \u{feff}[MEN 81 KG]
    Cal: 122+ . . | 150+ . .
    Dan: 120+ . . | 153+ . .
    """
  places = """
    1. Guest: 130 (snatch 60 place 1, clean and jerk 70 place 1)

    [Men 81 kg]
    1. Dan: 273 (snatch 120 place 3, clean and jerk 153 place 1)
    2. Al: 272 (snatch 120 place 2, clean and jerk 152 place 2)
    3. Cal: 272 (snatch 122 place 1, clean and jerk 150 place 3)

    [Men 96 kg]
    1. Bob: 310 (snatch 140 place 1, clean and jerk 170 place 1)

    """
  expect_places(cards, places)
}

test "an athlete has one card in the whole file" with scenarios {
  cards = """
    [Women 59 kg]
    Ann: 90+ . . | 110+ . .
    Bo: 80+ . . | 100+ . .
    [Women 64 kg]
    ANN: 91+ . . | 111+ . .
    [Women 71 kg]
    Cy: 70- 70- 70- | . . .
    """
  places = """
    [Women 59 kg]
    1. Bo: 180 (snatch 80 place 1, clean and jerk 100 place 1)
    - Ann: rejected
    Places are provisional until the rejected cards are mended.

    [Women 64 kg]
    - ANN: rejected
    Places are provisional until the rejected cards are mended.

    [Women 71 kg]
    - Cy: no total (no good snatch, no good clean and jerk)

    """
  errors = [
    "cards:2:1: this athlete has another card, on line 5",
    "cards:5:1: this athlete has another card, on line 2",
  ]
  expect_places(cards, places, errors)
}

test "a mistyped heading is a rejected card, and starts no group" with scenarios {
  cards = """
    [Women 59 kg]
    Ann: 80+ . . | 100+ . .
    [Women 64 kg
    Bo: 85+ . . | 105+ . .
    []
    [Cy: 90+ . . | 110+ . .]
    """
  places = """
    [Women 59 kg]
    1. Bo: 190 (snatch 85 place 1, clean and jerk 105 place 1)
    2. Ann: 180 (snatch 80 place 2, clean and jerk 100 place 2)
    - (line 3): rejected
    - (line 5): rejected
    - [Cy: rejected
    Places are provisional until the rejected cards are mended.

    """
  expect_places(cards, places, errors: ["cards:3:1:", "cards:5:1:", "cards:6:23:", "cards:6:25:"])
}

test "with no cards there are no places" with scenarios {
  expect_places(each("", "[Women 59 kg]\n\n[Men 73 kg]\n"), "")
}

test "a heading can't send control codes to the terminal" with scenarios {
  expect_places(
    "\u{feff}[A\u{1b}[8m]\r\nBo: 1+ . . | . . .\r\n",
    "[A\u{fffd}[8m]\n- Bo: no total (snatch 1 place 1, no good clean and jerk)\n",
  )
}

test "the help shows headings and places" with scenarios {
  help = run_on("", "--help").stdout
  expect help.contains("[Women 59 kg]") and help.contains("--places")
}

test "a note follows a card or a heading, or has a line to itself" with scenarios {
  cards = """
    # Referees: Ng, Ruiz and Roy
    [Women 59 kg]  # group B
    Ann Lee: 80+ 83- 83+ | 100+ 105+ .  # the jury allowed the 105
    Bo Kim: 90- 90- 90- | . . .\t# withdrew, elbow

    """
  results = """
    Ann Lee: 188 (snatch 83, clean and jerk 105)
    Bo Kim: no total (no good snatch, no good clean and jerk)

    """
  expect_results(cards, results)
}

test "a note needs no space before it, and may be empty" with scenarios {
  cards = "Ann Lee: 80+ 83- 83+ | 100+ 105+ 107-# jury: 2|1 # see [form 4]\r\n"
    + "Di Ross: 80+ 85+ 87- | 100+ 105+ .#\r\n"
  results = """
    Ann Lee: 188 (snatch 83, clean and jerk 105)
    Di Ross: 190 (snatch 85, clean and jerk 105)

    """
  expect_results(cards, results)
}

test "a line with only a note counts in line numbers" with scenarios {
  cards = """
    # Day 1
    #
    Cy Diaz: 70+ 70+ 72- | 90+ 93+ 95- # checked by the marshal
    Di Ross: 80+ 85+ 87- | 100+ 105+ 108-

    """
  results = "Cy Diaz: rejected\nDi Ross: 190 (snatch 85, clean and jerk 105)\n"
  expect_results(cards, results, errors: ["cards:3:14:"])
}

test "an attempt in a note is missing from the card" with scenarios {
  card = "Bo Kim: 90+ 93- 93+ | 120+ 125- # 125+\n"
  expect_results(card, "Bo Kim: rejected\n", errors: ["cards:1:33:"])
}

test "a heading that's struck out starts no group" with scenarios {
  cards = """
    [Men 73 kg] # platform A | session 2
    Ed Fox: 120+ 125+ 128- | 150+ 155- 155+
      # [Men 81 kg]
    Al Roy: 120+ 125+ 128- | 150+ 155+ 158- # record attempt

    """
  places = """
    [Men 73 kg]
    1. Al Roy: 280 (snatch 125 place 2, clean and jerk 155 place 1)
    2. Ed Fox: 280 (snatch 125 place 1, clean and jerk 155 place 2)

    """
  expect_places(cards, places)
}

test "a note tells neither two athletes nor two classes apart" with scenarios {
  cards = """
    [Women 59 kg] # group B
    Ann Lee: 80+ . . | 100+ . . # first card
    Bo Kim: 70+ . . | 90+ . .
    [women 59 KG] # group A
    Ann Lee: 82+ . . | 102+ . . # second card
    Di Ross: 70+ . . | 90+ . .

    """
  places = """
    [Women 59 kg]
    1. Bo Kim: 160 (snatch 70 place 1, clean and jerk 90 place 1)
    2. Di Ross: 160 (snatch 70 place 2, clean and jerk 90 place 2)
    - Ann Lee: rejected
    - Ann Lee: rejected
    Places are provisional until the rejected cards are mended.

    """
  expect_places(cards, places, errors: ["cards:2:1:", "cards:5:1:"])
}

test "a file with only notes prints nothing" with scenarios {
  expect_places("# Club open\n\t# Weigh-in: 08:00\n#", "")
}

test "the help shows notes, and where they start" with scenarios {
  help = run_on("", "--help").stdout
  expect help.contains(". . .  # withdrew")

  unwrapped = help.words().list().join(" ")
  expect unwrapped.contains(
    "A # starts a note, unless it has a digit (0 to 9) straight after it and no | anywhere before it"
  )
}

test "a mistyped card that starts with a lot number is rejected, and doesn't vanish"
    with scenarios {
  cards = """
    #12 Ann Lee: 80+ 83+ 85+ 100+ 105+ 107+
    #13 Bo Kim: 70+ . . | 90+ . .
    #14 Cy Diaz 80+ 83+ 85+ | 100+ 105+ 107+
    #15 Di Ross: 80 83 85 | 100 105 107

    """
  places = """
    1. #13 Bo Kim: 160 (snatch 70 place 1, clean and jerk 90 place 1)
    - #12 Ann Lee: rejected
    - (line 3): rejected
    - #15 Di Ross: rejected
    Places are provisional until the rejected cards are mended.

    """
  errors = ["cards:1:40:", "cards:3:1:"] + [16, 19, 22, 28, 32, 36].map(at => "cards:4:{at}:")
  expect_places(cards, places, errors)
}

test "a mistyped card with a number after its name has that name, and its own error"
    with scenarios {
  cards = """
    Ann Lee #12: 80+ 83+ 85+ 100+ 105+ 107+
    Ann Lee #12: 80+ . . | 100+ . .
    Ann Lee #13: 70+ . . | 90+ . .

    """
  places = """
    1. Ann Lee #13: 160 (snatch 70 place 1, clean and jerk 90 place 1)
    - Ann Lee #12: rejected
    - Ann Lee #12: rejected
    Places are provisional until the rejected cards are mended.

    """
  expect_places(cards, places, errors: ["cards:1:1:", "cards:1:40: expected a |", "cards:2:1:"])
}

test "a note doesn't get a mistyped card accepted" with scenarios {
  cards = """
    Ann Lee 80+ 83+ 85+ 100+ 105+ 107+ # first entry: 80+ . . | 100+ . .
    Bo Kim: 70+ . . | 90+ . .
    Cy Diaz # withdrew, entry was: 80+ . . | 100+ . .

    """
  places = """
    1. Bo Kim: 160 (snatch 70 place 1, clean and jerk 90 place 1)
    - (line 1): rejected
    - (line 3): rejected
    Places are provisional until the rejected cards are mended.

    """
  expect_places(cards, places, errors: ["cards:1:1:", "cards:3:1:"])
}

test "a note doesn't get a mistyped heading accepted" with scenarios {
  cards = """
    [Session #2]
    Ann Lee: 80+ . . | 100+ . .
    [Session #2  # late start, see [form 4]
    Bo Kim: 70+ . . | 90+ . .

    """
  places = """
    [Session #2]
    1. Ann Lee: 180 (snatch 80 place 1, clean and jerk 100 place 1)
    2. Bo Kim: 160 (snatch 70 place 2, clean and jerk 90 place 2)
    - (line 3): rejected
    Places are provisional until the rejected cards are mended.

    """
  expect_places(cards, places, errors: ["cards:3:1:"])
}

test "a number may be anywhere in a name, and starts a note only after a |" with scenarios {
  cards = """
    [W [Youth] #1] # group B
    [USA] #12 Ann Lee: 80+ . . | 100+ . . #2 jury
    #A12 Di Ross: 90+ . . | 110+ . .
    Bo Kim: 70+ . . | 90+ . .
    [W [Youth] #2]
    #14 Cy Diaz | 87+: 85+ . . | 105+ . .

    """
  places = """
    [W [Youth] #1]
    1. [USA] #12 Ann Lee: 180 (snatch 80 place 1, clean and jerk 100 place 1)
    2. Bo Kim: 160 (snatch 70 place 2, clean and jerk 90 place 2)

    [W [Youth] #2]
    1. #14 Cy Diaz | 87+: 190 (snatch 85 place 1, clean and jerk 105 place 1)

    """
  expect_places(cards, places)
}

test "a number with no | before it is no note, and a letter after a # is one" with scenarios {
  cards = """
    #2 platform
    [Women 59 kg] #2 platform
    # 2 platform
    Ann Lee #B: 80+ . . | 100+ . .
    #1 Bo Kim: 70+ . . | 90+ . .

    """
  results = """
    (line 1): rejected
    (line 2): rejected
    (line 4): rejected
    #1 Bo Kim: 160 (snatch 70, clean and jerk 90)

    """
  expect_results(cards, results, errors: ["cards:1:1:", "cards:2:1:", "cards:4:1:"])
}

test "a note ends at a CR, and doesn't hide the rest of the file" with scenarios {
  cards = "# Club open\r[Women 59 kg]\rAnn: 80+ . . | 100+ . . # jury\rBo Kim: 70+ . . | 90+ . .\r"
  places = """
    [Women 59 kg]
    1. Ann: 180 (snatch 80 place 1, clean and jerk 100 place 1)
    2. Bo Kim: 160 (snatch 70 place 2, clean and jerk 90 place 2)

    """
  expect_places(cards, places)
}

test "a file may mix LF, CR LF and CR, and each counts as one line" with scenarios {
  cards = "# Day 1\r\nAnn: 80+ . . | 100+ . .\r\r\nBo Kim: 70+ . . | 90+ . .\n\r"
    + "Cy Diaz: 70+ 70+ 72- | 90+ 93+ 95-\r"
  results = """
    Ann: 180 (snatch 80, clean and jerk 100)
    Bo Kim: 160 (snatch 70, clean and jerk 90)
    Cy Diaz: rejected

    """
  expect_results(cards, results, errors: ["cards:6:14:"])
}
