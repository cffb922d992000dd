// Headings, and the groups and classes that they make.
import server/scenarios
import ./run { expect_places, expect_results }

test "headings print nothing, and a card's name may still have brackets" with scenarios {
  cards = """
    [Day 1: Women 59 kg]
    Di: 85+ . . | 105+ . .
    [A] Ann: 84+ . . | 107+ . .
    [Men 73 kg]
    Ed: 120- 120- 120- | 150+ . .

    """
  results = """
    Di: 190 (snatch 85, clean and jerk 105)
    [A] Ann: 191 (snatch 84, clean and jerk 107)
    Ed: no total (no good snatch, clean and jerk 150)

    """
  expect_results(cards, results)
}

test "the groups of a class are placed together, and an empty class prints nothing" with scenarios {
  cards = """
    Guest: 60+ . . | 70+ . .
    [ Men  81 kg ]
    Al: 115+ 118+ 120+ | 145+ 150+ 152+
    [Men 89 kg]
    [Men 96 kg]
    Bob: 140+ . . | 170+ . .
    \u{feff}[MEN 81 KG]
    Cal: 122+ . . | 150+ . .
    Dan: 120+ . . | 153+ . .
    """
  places = """
    1. Guest: 130 (snatch 60 place 1, clean and jerk 70 place 1)

    [Men 81 kg]
    1. Dan: 273 (snatch 120 place 3, clean and jerk 153 place 1)
    2. Al: 272 (snatch 120 place 2, clean and jerk 152 place 2)
    3. Cal: 272 (snatch 122 place 1, clean and jerk 150 place 3)

    [Men 96 kg]
    1. Bob: 310 (snatch 140 place 1, clean and jerk 170 place 1)

    """
  expect_places(cards, places)
}

test "an athlete has one card in the whole file" with scenarios {
  cards = """
    [Women 59 kg]
    Ann: 90+ . . | 110+ . .
    Bo: 80+ . . | 100+ . .
    [Women 64 kg]
    ANN: 91+ . . | 111+ . .
    [Women 71 kg]
    Cy: 70- 70- 70- | . . .
    """
  places = """
    [Women 59 kg]
    1. Bo: 180 (snatch 80 place 1, clean and jerk 100 place 1)
    - Ann: rejected
    Places are provisional until the rejected cards are mended.

    [Women 64 kg]
    - ANN: rejected
    Places are provisional until the rejected cards are mended.

    [Women 71 kg]
    - Cy: no total (no good snatch, no good clean and jerk)

    """
  errors = [
    "cards:2:1: this athlete has another card, on line 5",
    "cards:5:1: this athlete has another card, on line 2",
  ]
  expect_places(cards, places, errors)
}

test "a mistyped heading is a rejected card, and starts no group" with scenarios {
  cards = """
    [Women 59 kg]
    Ann: 80+ . . | 100+ . .
    [Women 64 kg
    Bo: 85+ . . | 105+ . .
    []
    [Cy: 90+ . . | 110+ . .]
    """
  places = """
    [Women 59 kg]
    1. Bo: 190 (snatch 85 place 1, clean and jerk 105 place 1)
    2. Ann: 180 (snatch 80 place 2, clean and jerk 100 place 2)
    - (line 3): rejected
    - (line 5): rejected
    - [Cy: rejected
    Places are provisional until the rejected cards are mended.

    """
  expect_places(cards, places, errors: ["cards:3:1:", "cards:5:1:", "cards:6:23:", "cards:6:25:"])
}

test "a heading can't send control codes to the terminal" with scenarios {
  expect_places(
    "\u{feff}[A\u{1b}[8m]\r\nBo: 1+ . . | . . .\r\n",
    "[A\u{fffd}[8m]\n- Bo: no total (snatch 1 place 1, no good clean and jerk)\n",
  )
}
