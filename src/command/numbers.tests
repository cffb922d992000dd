// Numbers such as #12, whose # starts no note.
import server/scenarios
import ./run { expect_places, expect_results }

test "a number may be anywhere in a name, and starts a note only after a |" with scenarios {
  cards = """
    [W [Youth] #1] # group B
    [USA] #12 Ann Lee: 80+ . . | 100+ . . #2 jury
    #A12 Di Ross: 90+ . . | 110+ . .
    Bo Kim: 70+ . . | 90+ . .
    [W [Youth] #2]
    #14 Cy Diaz | 87+: 85+ . . | 105+ . .

    """
  places = """
    [W [Youth] #1]
    1. [USA] #12 Ann Lee: 180 (snatch 80 place 1, clean and jerk 100 place 1)
    2. Bo Kim: 160 (snatch 70 place 2, clean and jerk 90 place 2)

    [W [Youth] #2]
    1. #14 Cy Diaz | 87+: 190 (snatch 85 place 1, clean and jerk 105 place 1)

    """
  expect_places(cards, places)
}

test "a number with no | before it is no note, and a letter after a # is one" with scenarios {
  cards = """
    #2 platform
    [Women 59 kg] #2 platform
    # 2 platform
    Ann Lee #B: 80+ . . | 100+ . .
    #1 Bo Kim: 70+ . . | 90+ . .

    """
  results = """
    (line 1): rejected
    (line 2): rejected
    (line 4): rejected
    #1 Bo Kim: 160 (snatch 70, clean and jerk 90)

    """
  expect_results(cards, results, errors: ["cards:1:1:", "cards:2:1:", "cards:4:1:"])
}

test "a mistyped card that starts with a number is rejected, and doesn't vanish" with scenarios {
  cards = """
    #12 Ann Lee: 80+ 83+ 85+ 100+ 105+ 107+
    #13 Bo Kim: 70+ . . | 90+ . .
    #14 Cy Diaz 80+ 83+ 85+ | 100+ 105+ 107+
    #15 Di Ross: 80 83 85 | 100 105 107

    """
  places = """
    1. #13 Bo Kim: 160 (snatch 70 place 1, clean and jerk 90 place 1)
    - #12 Ann Lee: rejected
    - (line 3): rejected
    - #15 Di Ross: rejected
    Places are provisional until the rejected cards are mended.

    """
  errors = ["cards:1:40:", "cards:3:1:"] + [16, 19, 22, 28, 32, 36].map(at => "cards:4:{at}:")
  expect_places(cards, places, errors)
}

test "a mistyped card with a number after its name has that name, and its own error"
    with scenarios {
  cards = """
    Ann Lee #12: 80+ 83+ 85+ 100+ 105+ 107+
    Ann Lee #12: 80+ . . | 100+ . .
    Ann Lee #13: 70+ . . | 90+ . .

    """
  places = """
    1. Ann Lee #13: 160 (snatch 70 place 1, clean and jerk 90 place 1)
    - Ann Lee #12: rejected
    - Ann Lee #12: rejected
    Places are provisional until the rejected cards are mended.

    """
  expect_places(cards, places, errors: ["cards:1:1:", "cards:1:40: expected a |", "cards:2:1:"])
}

test "the rule for # holds even where it cuts a name short or leaves a heading" with scenarios {
  cards = """
    [Women 59 kg]
    Bo Kim: 70+ . . | 90+ . .
    Cy Diaz | 87+ #14: 85+ . . | 105+ . .
    [USA] #A12 Ann Lee: 80+ . . | 100+ . .
    Di Ross: 75+ . . | 95+ . .
    [Women 59 kg] #2 see [form 4]
    Eve Fox: 60+ . . | 80+ . .

    """
  places = """
    [Women 59 kg]
    1. Bo Kim: 160 (snatch 70 place 1, clean and jerk 90 place 1)
    - (line 3): rejected
    Places are provisional until the rejected cards are mended.

    [USA]
    1. Di Ross: 170 (snatch 75 place 1, clean and jerk 95 place 1)

    [Women 59 kg] #2 see [form 4]
    1. Eve Fox: 140 (snatch 60 place 1, clean and jerk 80 place 1)

    """
  expect_places(cards, places, errors: ["cards:3:1:"])
}

test "a number in a name settles no tie" with scenarios {
  cards = """
    [men 73 KG]
    [Men 81 kg]
    #2 Al: 120+ . . | 150+ . .
    #1 Bob: 120+ . . | 150+ . .
    [Men 73 kg]
    Cal: 110+ . . | 140+ . .

    """
  places = """
    [men 73 KG]
    1. Cal: 250 (snatch 110 place 1, clean and jerk 140 place 1)

    [Men 81 kg]
    1. #2 Al: 270 (snatch 120 place 1, clean and jerk 150 place 1)
    2. #1 Bob: 270 (snatch 120 place 2, clean and jerk 150 place 2)

    """
  expect_places(cards, places)
}
