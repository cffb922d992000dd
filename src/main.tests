// These tests run the real main on a simulated machine.
import server/scenarios { CommandResult, run_command, start_command }

fn with_sheet(cards: Str, scene: fn()) {
  scenarios.run(main, autostart: false, files: [("meet", cards)], scene)
}

test "totals are printed in the order of the cards, and having no total isn't an error"
    with scenarios {
  cards = """
    Bo: 90- 90- 90- | 120+ . .
    Ann Lee: 80+ 83>84- 84.5+ | 100+ 105>106>107+ 110-
    Cy: . . . | . . .
    """
  results = """
    Bo: no total (no good snatch, clean and jerk 120)
    Ann Lee: 191.5 (snatch 84.5, clean and jerk 107)
    Cy: no total (no good snatch, no good clean and jerk)

    """
  with_sheet(cards, () => {
    expect run_command("--step 1 meet") == CommandResult { stdout: results }
    expect run_command("-s 1 -", input: cards) == CommandResult { stdout: results }
  })
}

test "a rejected card has no total, and the others keep theirs" with scenarios {
  cards = """
    Ann: 80>81>82>83+ . . | 100+ . .

    Bo: 90+ . . | 120+ . .
    Cy 70+ . . | 90+ . .
    """
  with_sheet(cards, () => {
    expect run_command("--step 1 meet") == CommandResult {
      exit_code: 1,
      stdout: "Ann: rejected\nBo: 210 (snatch 90, clean and jerk 120)\n(line 4): rejected\n",
      stderr: "meet:1:15: snatch 1: the change to 83 is over the limit of 2 changes\n"
        + "meet:4:1: a card starts with the athlete's name and a colon\n",
    }
  })
}

test "the step comes from the command line" with scenarios {
  with_sheet("Ann: 80+ 82+ . | 100+ . .", () => {
    expect run_command("--step 2 meet").exit_code == 0
    expect run_command("--step 2.5 meet").exit_code == 1
  })
}

test "a file from Windows is read like any other" with scenarios {
  with_sheet("\u{feff}Ann: 80+ . . | 100+ . .\r\n \r\n", () => {
    expect run_command("--step 1 meet")
      == CommandResult { stdout: "Ann: 180 (snatch 80, clean and jerk 100)\n" }
  })
}

test "two files from Windows can be joined, even if one starts with a blank line" with scenarios {
  with_sheet(
    "\u{feff}Ann: 80+ . . | 100+ . .\r\n" + "\u{feff}\r\nBo: 90+ . . | 120+ . .\r\n",
    () => {
      expect run_command("--step 1 meet") == CommandResult {
        stdout: "Ann: 180 (snatch 80, clean and jerk 100)\nBo: 210 (snatch 90, clean and jerk 120)\n",
      }
    },
  )
}

test "an empty sheet has no results" with scenarios {
  with_sheet("", () => { expect run_command("--step 1 meet") == CommandResult {} })
}

test "a card can't send control codes to the terminal" with scenarios {
  with_sheet("A\u{1b}[8m: \u{1b}[8m+ . . | . . .", () => {
    result = run_command("--step 1 meet")
    expect result.stdout == "A\u{fffd}[8m: rejected\n"
    expect result.stderr.ends_with("but found \"\u{fffd}[8m\"\n")
  })
}

test "a step that's missing, repeated or not a weight is refused" with scenarios {
  with_sheet("Ann: 80+ . . | 100+ . .", () => {
    for options in ["", "-s 1 -s 2", "-s 0", "-s -1", "-s 0.0001", "-s x"] {
      result = run_command("{options} meet")
      expect result.exit_code == 2 and result.stdout == "" and result.stderr.contains("--step")
    }
  })
}

test "a missing file is reported" with scenarios {
  with_sheet("", () => {
    expect run_command("--step 1 x")
      == CommandResult { exit_code: 2, stderr: "liftcheck: \"x\": no such file or folder\n" }
  })
}

test "a pipe that nobody reads ends the command quietly, and not as a success" with scenarios {
  with_sheet("", () => {
    command = start_command("--step 1 -")
    command.close_output()
    command.type_text("Ann: 80+ . . | 100+ . .")
    command.close_input()
    expect command.wait_for_exit(1s) == 141 and command.stderr() == ""
  })
}

test "headings print nothing, and a card's name may still have brackets" with scenarios {
  cards = """
    [Day 1: Women 59 kg]
    Di: 85+ . . | 105+ . .
    [A] Ann: 84+ . . | 107+ . .
    [Men 73 kg]
    Ed: 120- 120- 120- | 150+ . .

    """
  results = """
    Di: 190 (snatch 85, clean and jerk 105)
    [A] Ann: 191 (snatch 84, clean and jerk 107)
    Ed: no total (no good snatch, clean and jerk 150)

    """
  with_sheet(cards, () => {
    expect run_command("--step 1 meet") == CommandResult { stdout: results }
  })
}

// Expects these lines from --places, and the same errors and exit code as without it.
fn expect_places(cards: Str, lines: Str, step: Str = "1", error: Str = "") {
  scenarios.run(main, autostart: false, files: [("cards", cards)], () => {
    plain = run_command("--step {step} cards")
    expect plain.exit_code == (if error == "" { 0 } else { 1 }) and plain.stderr.contains(error)
    expect run_command("--step {step} --places cards")
      == CommandResult { ..plain, stdout: if lines == "" { "" } else { "{lines}\n" } }
  })
}

test "each class is placed by total and in each event, and a rejected card makes it provisional"
    with scenarios {
  cards = """
    [Women 59 kg]
    Bo Kim: 90- 90- 90- | 120+ . .
    Di Ross: 80+ 85+ 87- | 100+ 105+ 108-
    Cy Diaz: 95+ 95+ . | 125+ . .
    Ann Lee: 80+ 83>84- 84+ | 100+ 105>106>107+ 110-

    [Men 73 kg]
    Ed Fox: 120+ 125- 125- | 150+ . .
    Gus Hale: 118+ 122+ . | 150- 150- 150-
    """
  lines = """
    [Women 59 kg]
    1. Ann Lee: 191 (snatch 84 place 2, clean and jerk 107 place 2)
    2. Di Ross: 190 (snatch 85 place 1, clean and jerk 105 place 3)
    - Bo Kim: no total (no good snatch, clean and jerk 120 place 1)
    - Cy Diaz: rejected
    Places are provisional until the rejected cards are mended.

    [Men 73 kg]
    1. Ed Fox: 270 (snatch 120 place 2, clean and jerk 150 place 1)
    - Gus Hale: no total (snatch 122 place 1, no good clean and jerk)
    """
  expect_places(cards, lines, error: "cards:4:14:")
}

test "equal totals go to the lighter clean and jerk, and then the earlier attempt" with scenarios {
  cards = """
    Ann: 80+ . . | 102.5+ . .
    Bo: . . 82.5+ | 95+ 97.5+ 100+
    Cy: 80+ 82.5+ . | 97.5+ 100+ 105-
    """
  lines = """
    1. Cy: 182.5 (snatch 82.5 place 1, clean and jerk 100 place 2)
    2. Bo: 182.5 (snatch 82.5 place 2, clean and jerk 100 place 3)
    3. Ann: 182.5 (snatch 80 place 3, clean and jerk 102.5 place 1)
    """
  expect_places(cards, lines, step: "2.5")
}

test "equal lifts go to the lighter attempts before them" with scenarios {
  cards = """
    [Women 64 kg]
    Ann: 80+ 83+ 85+ | 100+ 101>104+ 106+
    Bo: 78+ 83- 85+ | 102+ 105>103- 106+
    Cy: 81+ 82+ 85+ | 99+ 104+ 106+
    Di: 84+ . 85+ | 100+ 104- 106+
    """
  lines = """
    [Women 64 kg]
    1. Bo: 191 (snatch 85 place 3, clean and jerk 106 place 1)
    2. Cy: 191 (snatch 85 place 2, clean and jerk 106 place 2)
    3. Ann: 191 (snatch 85 place 4, clean and jerk 106 place 3)
    4. Di: 191 (snatch 85 place 1, clean and jerk 106 place 4)
    """
  expect_places(cards, lines)
}

test "the groups of a class are placed together, and an empty class prints nothing" with scenarios {
  cards = """
    Guest: 60+ . . | 70+ . .
    [ Men  81 kg ]
    Al: 115+ 118+ 120+ | 145+ 150+ 152+
    [Men 89 kg]
    [Men 96 kg]
    Bob: 140+ . . | 170+ . .
    \u{feff}[MEN 81 KG]
    Cal: 122+ . . | 150+ . .
    Dan: 120+ . . | 153+ . .
    """
  lines = """
    1. Guest: 130 (snatch 60 place 1, clean and jerk 70 place 1)

    [Men 81 kg]
    1. Dan: 273 (snatch 120 place 3, clean and jerk 153 place 1)
    2. Al: 272 (snatch 120 place 2, clean and jerk 152 place 2)
    3. Cal: 272 (snatch 122 place 1, clean and jerk 150 place 3)

    [Men 96 kg]
    1. Bob: 310 (snatch 140 place 1, clean and jerk 170 place 1)
    """
  expect_places(cards, lines)
}

test "an athlete has one card in the whole file" with scenarios {
  cards = """
    [Women 59 kg]
    Ann: 90+ . . | 110+ . .
    Bo: 80+ . . | 100+ . .
    [Women 64 kg]
    ANN: 91+ . . | 111+ . .
    [Women 71 kg]
    Cy: 70- 70- 70- | . . .
    """
  lines = """
    [Women 59 kg]
    1. Bo: 180 (snatch 80 place 1, clean and jerk 100 place 1)
    - Ann: rejected
    Places are provisional until the rejected cards are mended.

    [Women 64 kg]
    - ANN: rejected
    Places are provisional until the rejected cards are mended.

    [Women 71 kg]
    - Cy: no total (no good snatch, no good clean and jerk)
    """
  expect_places(cards, lines, error: "another card")
}

test "a mistyped heading is a rejected card, and starts no group" with scenarios {
  cards = """
    [Women 59 kg]
    Ann: 80+ . . | 100+ . .
    [Women 64 kg
    Bo: 85+ . . | 105+ . .
    []
    [Cy: 90+ . . | 110+ . .]
    """
  lines = """
    [Women 59 kg]
    1. Bo: 190 (snatch 85 place 1, clean and jerk 105 place 1)
    2. Ann: 180 (snatch 80 place 2, clean and jerk 100 place 2)
    - (line 3): rejected
    - (line 5): rejected
    - [Cy: rejected
    Places are provisional until the rejected cards are mended.
    """
  expect_places(cards, lines, error: "cards:3:1:")
}

test "with no cards there are no places" with scenarios {
  expect_places(each("", "[Women 59 kg]\n\n[Men 73 kg]\n"), "")
}

test "a heading can't send control codes to the terminal" with scenarios {
  expect_places(
    "\u{feff}[A\u{1b}[8m]\r\nBo: 1+ . . | . . .\r\n",
    "[A\u{fffd}[8m]\n- Bo: no total (snatch 1 place 1, no good clean and jerk)",
  )
}

test "the help shows headings and places" with scenarios {
  with_sheet("", () => {
    help = run_command("--help").stdout
    expect help.contains("[Women 59 kg]") and help.contains("--places")
  })
}

test "a note follows a card or a heading, or has a line to itself" with scenarios {
  cards = """
    # Referees: Ng, Ruiz and Roy
    [Women 59 kg]  # group B
    Ann Lee: 80+ 83- 83+ | 100+ 105+ .  # the jury allowed the 105
    Bo Kim: 90- 90- 90- | . . .\t# withdrew, elbow

    """
  results = """
    Ann Lee: 188 (snatch 83, clean and jerk 105)
    Bo Kim: no total (no good snatch, no good clean and jerk)

    """
  with_sheet(cards, () => {
    expect run_command("--step 1 meet") == CommandResult { stdout: results }
  })
}

test "a note needs no space before it, and may be empty" with scenarios {
  cards = "Ann Lee: 80+ 83- 83+ | 100+ 105+ 107-# jury: 2|1 # see [form 4]\r\n"
    + "Di Ross: 80+ 85+ 87- | 100+ 105+ .#\r\n"
  results = """
    Ann Lee: 188 (snatch 83, clean and jerk 105)
    Di Ross: 190 (snatch 85, clean and jerk 105)

    """
  with_sheet(cards, () => {
    expect run_command("--step 1 meet") == CommandResult { stdout: results }
  })
}

test "a line with only a note counts in line numbers" with scenarios {
  cards = """
    # Day 1
    #
    Cy Diaz: 70+ 70+ 72- | 90+ 93+ 95- # checked by the marshal
    Di Ross: 80+ 85+ 87- | 100+ 105+ 108-

    """
  with_sheet(cards, () => {
    result = run_command("--step 1 meet")
    expect result.stdout == "Cy Diaz: rejected\nDi Ross: 190 (snatch 85, clean and jerk 105)\n"
    expect result.exit_code == 1 and result.stderr.starts_with("meet:3:14:")
  })
}

test "an attempt in a note is missing from the card" with scenarios {
  with_sheet("Bo Kim: 90+ 93- 93+ | 120+ 125- # 125+\n", () => {
    result = run_command("--step 1 meet")
    expect result.stdout == "Bo Kim: rejected\n"
    expect result.exit_code == 1 and result.stderr.starts_with("meet:1:33:")
  })
}

test "a heading that's struck out starts no group" with scenarios {
  cards = """
    [Men 73 kg] # platform A | session 2
    Ed Fox: 120+ 125+ 128- | 150+ 155- 155+
      # [Men 81 kg]
    Al Roy: 120+ 125+ 128- | 150+ 155+ 158- # record attempt

    """
  lines = """
    [Men 73 kg]
    1. Al Roy: 280 (snatch 125 place 2, clean and jerk 155 place 1)
    2. Ed Fox: 280 (snatch 125 place 1, clean and jerk 155 place 2)
    """
  expect_places(cards, lines)
}

test "a note tells neither two athletes nor two classes apart" with scenarios {
  cards = """
    [Women 59 kg] # group B
    Ann Lee: 80+ . . | 100+ . . # first card
    Bo Kim: 70+ . . | 90+ . .
    [women 59 KG] # group A
    Ann Lee: 82+ . . | 102+ . . # second card
    Di Ross: 70+ . . | 90+ . .

    """
  lines = """
    [Women 59 kg]
    1. Bo Kim: 160 (snatch 70 place 1, clean and jerk 90 place 1)
    2. Di Ross: 160 (snatch 70 place 2, clean and jerk 90 place 2)
    - Ann Lee: rejected
    - Ann Lee: rejected
    Places are provisional until the rejected cards are mended.
    """
  expect_places(cards, lines, error: "cards:2:1:")
}

test "a file with only notes prints nothing" with scenarios {
  expect_places("# Club open\n\t# Weigh-in: 08:00\n#", "")
}

test "the help shows notes, and where they start" with scenarios {
  with_sheet("", () => {
    help = run_command("--help").stdout
    expect help.contains(". . .  # withdrew")
    expect help.words()
      .list()
      .join(" ")
      .contains(
        "A # starts a note, unless it has a digit (0 to 9) straight after it and no | anywhere before it"
      )
  })
}

test "a mistyped card that starts with a lot number is rejected, and doesn't vanish"
    with scenarios {
  cards = """
    #12 Ann Lee: 80+ 83+ 85+ 100+ 105+ 107+
    #13 Bo Kim: 70+ . . | 90+ . .
    #14 Cy Diaz 80+ 83+ 85+ | 100+ 105+ 107+
    #15 Di Ross: 80 83 85 | 100 105 107

    """
  lines = """
    1. #13 Bo Kim: 160 (snatch 70 place 1, clean and jerk 90 place 1)
    - #12 Ann Lee: rejected
    - (line 3): rejected
    - #15 Di Ross: rejected
    Places are provisional until the rejected cards are mended.
    """
  expect_places(cards, lines, error: "cards:1:40:")
}

test "a mistyped card with a number after its name has that name, and its own error"
    with scenarios {
  cards = """
    Ann Lee #12: 80+ 83+ 85+ 100+ 105+ 107+
    Ann Lee #12: 80+ . . | 100+ . .
    Ann Lee #13: 70+ . . | 90+ . .

    """
  lines = """
    1. Ann Lee #13: 160 (snatch 70 place 1, clean and jerk 90 place 1)
    - Ann Lee #12: rejected
    - Ann Lee #12: rejected
    Places are provisional until the rejected cards are mended.
    """
  expect_places(cards, lines, error: "cards:1:40: expected a |")
}

test "a note doesn't get a mistyped card accepted" with scenarios {
  cards = """
    Ann Lee 80+ 83+ 85+ 100+ 105+ 107+ # first entry: 80+ . . | 100+ . .
    Bo Kim: 70+ . . | 90+ . .
    Cy Diaz # withdrew, entry was: 80+ . . | 100+ . .

    """
  lines = """
    1. Bo Kim: 160 (snatch 70 place 1, clean and jerk 90 place 1)
    - (line 1): rejected
    - (line 3): rejected
    Places are provisional until the rejected cards are mended.
    """
  expect_places(cards, lines, error: "cards:3:1:")
}

test "a note doesn't get a mistyped heading accepted" with scenarios {
  cards = """
    [Session #2]
    Ann Lee: 80+ . . | 100+ . .
    [Session #2  # late start, see [form 4]
    Bo Kim: 70+ . . | 90+ . .

    """
  lines = """
    [Session #2]
    1. Ann Lee: 180 (snatch 80 place 1, clean and jerk 100 place 1)
    2. Bo Kim: 160 (snatch 70 place 2, clean and jerk 90 place 2)
    - (line 3): rejected
    Places are provisional until the rejected cards are mended.
    """
  expect_places(cards, lines, error: "cards:3:1:")
}

test "a number may be anywhere in a name, and starts a note only after a |" with scenarios {
  cards = """
    [W [Youth] #1] # group B
    [USA] #12 Ann Lee: 80+ . . | 100+ . . #2 jury
    #A12 Di Ross: 90+ . . | 110+ . .
    Bo Kim: 70+ . . | 90+ . .
    [W [Youth] #2]
    #14 Cy Diaz | 87+: 85+ . . | 105+ . .

    """
  lines = """
    [W [Youth] #1]
    1. [USA] #12 Ann Lee: 180 (snatch 80 place 1, clean and jerk 100 place 1)
    2. Bo Kim: 160 (snatch 70 place 2, clean and jerk 90 place 2)

    [W [Youth] #2]
    1. #14 Cy Diaz | 87+: 190 (snatch 85 place 1, clean and jerk 105 place 1)
    """
  expect_places(cards, lines)
}

test "a number with no | before it is no note, and a letter after a # is one" with scenarios {
  cards = """
    #2 platform
    [Women 59 kg] #2 platform
    # 2 platform
    Ann Lee #B: 80+ . . | 100+ . .
    #1 Bo Kim: 70+ . . | 90+ . .

    """
  results = """
    (line 1): rejected
    (line 2): rejected
    (line 4): rejected
    #1 Bo Kim: 160 (snatch 70, clean and jerk 90)

    """
  with_sheet(cards, () => {
    result = run_command("--step 1 meet")
    expect result.stdout == results
    expect result.exit_code == 1 and result.stderr.contains("meet:4:1:")
  })
}

test "a note ends at a CR, and doesn't hide the rest of the file" with scenarios {
  cards = "# Club open\r[Women 59 kg]\rAnn: 80+ . . | 100+ . . # jury\rBo Kim: 70+ . . | 90+ . .\r"
  lines = """
    [Women 59 kg]
    1. Ann: 180 (snatch 80 place 1, clean and jerk 100 place 1)
    2. Bo Kim: 160 (snatch 70 place 2, clean and jerk 90 place 2)
    """
  expect_places(cards, lines)
}

test "a file may mix LF, CR LF and CR, and each counts as one line" with scenarios {
  cards = "# Day 1\r\nAnn: 80+ . . | 100+ . .\r\r\nBo Kim: 70+ . . | 90+ . .\n\r"
    + "Cy Diaz: 70+ 70+ 72- | 90+ 93+ 95-\r"
  results = """
    Ann: 180 (snatch 80, clean and jerk 100)
    Bo Kim: 160 (snatch 70, clean and jerk 90)
    Cy Diaz: rejected

    """
  with_sheet(cards, () => {
    result = run_command("--step 1 meet")
    expect result.stdout == results
    expect result.exit_code == 1 and result.stderr.starts_with("meet:6:14:")
  })
}
