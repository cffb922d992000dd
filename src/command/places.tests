// What --places prints for a class, and how it settles ties.
import server/scenarios
import ./run { expect_places }

test "each class is placed by total and in each event, and a rejected card makes it provisional"
    with scenarios {
  cards = """
    [Women 59 kg]
    Bo Kim: 90- 90- 90- | 120+ . .
    Di Ross: 80+ 85+ 87- | 100+ 105+ 108-
    Cy Diaz: 95+ 95+ . | 125+ . .
    Ann Lee: 80+ 83>84- 84+ | 100+ 105>106>107+ 110-

    [Men 73 kg]
    Ed Fox: 120+ 125- 125- | 150+ . .
    Gus Hale: 118+ 122+ . | 150- 150- 150-
    """
  places = """
    [Women 59 kg]
    1. Ann Lee: 191 (snatch 84 place 2, clean and jerk 107 place 2)
    2. Di Ross: 190 (snatch 85 place 1, clean and jerk 105 place 3)
    - Bo Kim: no total (no good snatch, clean and jerk 120 place 1)
    - Cy Diaz: rejected
    Places are provisional until the rejected cards are mended.

    [Men 73 kg]
    1. Ed Fox: 270 (snatch 120 place 2, clean and jerk 150 place 1)
    - Gus Hale: no total (snatch 122 place 1, no good clean and jerk)

    """
  expect_places(cards, places, errors: ["cards:4:14:"])
}

test "equal totals go to the lighter clean and jerk, and then the earlier attempt" with scenarios {
  cards = """
    Ann: 80+ . . | 102.5+ . .
    Bo: . . 82.5+ | 95+ 97.5+ 100+
    Cy: 80+ 82.5+ . | 97.5+ 100+ 105-
    """
  places = """
    1. Cy: 182.5 (snatch 82.5 place 1, clean and jerk 100 place 2)
    2. Bo: 182.5 (snatch 82.5 place 2, clean and jerk 100 place 3)
    3. Ann: 182.5 (snatch 80 place 3, clean and jerk 102.5 place 1)

    """
  expect_places(cards, places, step: "2.5")
}

test "equal lifts go to the lighter attempts before them" with scenarios {
  cards = """
    [Women 64 kg]
    Ann: 80+ 83+ 85+ | 100+ 101>104+ 106+
    Bo: 78+ 83- 85+ | 102+ 105>103- 106+
    Cy: 81+ 82+ 85+ | 99+ 104+ 106+
    Di: 84+ . 85+ | 100+ 104- 106+
    """
  places = """
    [Women 64 kg]
    1. Bo: 191 (snatch 85 place 3, clean and jerk 106 place 1)
    2. Cy: 191 (snatch 85 place 2, clean and jerk 106 place 2)
    3. Ann: 191 (snatch 85 place 4, clean and jerk 106 place 3)
    4. Di: 191 (snatch 85 place 1, clean and jerk 106 place 4)

    """
  expect_places(cards, places)
}

test "with no cards there are no places" with scenarios {
  expect_places(each("", "[Women 59 kg]\n\n[Men 73 kg]\n"), "")
}
