// Notes, which are never checked or printed.
import server/scenarios
import ./run { expect_places, expect_results }

test "a note follows a card or a heading, or has a line to itself" with scenarios {
  cards = """
    # Referees: Ng, Ruiz and Roy
    [Women 59 kg]  # group B
    Ann Lee: 80+ 83- 83+ | 100+ 105+ .  # the jury allowed the 105
    Bo Kim: 90- 90- 90- | . . .\t# withdrew, elbow

    """
  results = """
    Ann Lee: 188 (snatch 83, clean and jerk 105)
    Bo Kim: no total (no good snatch, no good clean and jerk)

    """
  expect_results(cards, results)
}

test "a note needs no space before it, and may be empty" with scenarios {
  cards = "Ann Lee: 80+ 83- 83+ | 100+ 105+ 107-# jury: 2|1 # see [form 4]\r\n"
    + "Di Ross: 80+ 85+ 87- | 100+ 105+ .#\r\n"
  results = """
    Ann Lee: 188 (snatch 83, clean and jerk 105)
    Di Ross: 190 (snatch 85, clean and jerk 105)

    """
  expect_results(cards, results)
}

test "a line with only a note counts in line numbers" with scenarios {
  cards = """
    # Day 1
    #
    Cy Diaz: 70+ 70+ 72- | 90+ 93+ 95- # checked by the marshal
    Di Ross: 80+ 85+ 87- | 100+ 105+ 108-

    """
  results = "Cy Diaz: rejected\nDi Ross: 190 (snatch 85, clean and jerk 105)\n"
  expect_results(cards, results, errors: ["cards:3:14:"])
}

test "a file with only notes prints nothing" with scenarios {
  expect_places("# Club open\n\t# Weigh-in: 08:00\n#", "")
}

test "an attempt in a note is missing from the card" with scenarios {
  card = "Bo Kim: 90+ 93- 93+ | 120+ 125- # 125+\n"
  expect_results(card, "Bo Kim: rejected\n", errors: ["cards:1:33:"])
}

test "a heading that's struck out starts no group" with scenarios {
  cards = """
    [Men 73 kg] # platform A | session 2
    Ed Fox: 120+ 125+ 128- | 150+ 155- 155+
      # [Men 81 kg]
    Al Roy: 120+ 125+ 128- | 150+ 155+ 158- # record attempt

    """
  places = """
    [Men 73 kg]
    1. Al Roy: 280 (snatch 125 place 2, clean and jerk 155 place 1)
    2. Ed Fox: 280 (snatch 125 place 1, clean and jerk 155 place 2)

    """
  expect_places(cards, places)
}

test "a note tells neither two athletes nor two classes apart" with scenarios {
  cards = """
    [Women 59 kg] # group B
    Ann Lee: 80+ . . | 100+ . . # first card
    Bo Kim: 70+ . . | 90+ . .
    [women 59 KG] # group A
    Ann Lee: 82+ . . | 102+ . . # second card
    Di Ross: 70+ . . | 90+ . .

    """
  places = """
    [Women 59 kg]
    1. Bo Kim: 160 (snatch 70 place 1, clean and jerk 90 place 1)
    2. Di Ross: 160 (snatch 70 place 2, clean and jerk 90 place 2)
    - Ann Lee: rejected
    - Ann Lee: rejected
    Places are provisional until the rejected cards are mended.

    """
  expect_places(cards, places, errors: ["cards:2:1:", "cards:5:1:"])
}

test "a note doesn't get a mistyped card accepted" with scenarios {
  cards = """
    Ann Lee 80+ 83+ 85+ 100+ 105+ 107+ # first entry: 80+ . . | 100+ . .
    Bo Kim: 70+ . . | 90+ . .
    Cy Diaz # withdrew, entry was: 80+ . . | 100+ . .

    """
  places = """
    1. Bo Kim: 160 (snatch 70 place 1, clean and jerk 90 place 1)
    - (line 1): rejected
    - (line 3): rejected
    Places are provisional until the rejected cards are mended.

    """
  expect_places(cards, places, errors: ["cards:1:1:", "cards:3:1:"])
}

test "a note doesn't get a mistyped heading accepted" with scenarios {
  cards = """
    [Session #2]
    Ann Lee: 80+ . . | 100+ . .
    [Session #2  # late start, see [form 4]
    Bo Kim: 70+ . . | 90+ . .

    """
  places = """
    [Session #2]
    1. Ann Lee: 180 (snatch 80 place 1, clean and jerk 100 place 1)
    2. Bo Kim: 160 (snatch 70 place 2, clean and jerk 90 place 2)
    - (line 3): rejected
    Places are provisional until the rejected cards are mended.

    """
  expect_places(cards, places, errors: ["cards:3:1:"])
}
