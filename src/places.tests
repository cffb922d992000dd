import ./helpers { sheet_of }

// The places of these cards, which are given names. A heading only starts a group.
fn places_of(lines: [Str], placing: Placing) -> List<Int?> {
  input = sheet_of(lines, (at, attempts) => "A{at}: {attempts}")
  place(sheet.check(input, 1).outcomes, placing)
}

test "the heaviest is first, and a card with no total is placed where it has a good lift" {
  cards = ["80+ 90- . | 105+ . .", "85+ . . | 130- . .", "82+ . . | 104+ . .", ". . . | 120+ . ."]
  expect places_of(cards, :total) == [2, none, 1, none]
  expect places_of(cards, :snatch) == [3, 1, 2, none]
  expect places_of(cards, :clean_and_jerk) == [2, none, 3, 1]
}

test "a rejected card has no place, and pushes nobody down" {
  expect places_of(["95+ 95+ . | 125+ . .", "80+ . . | 100+ . ."], each(Placing.all)) == [none, 1]
}

test "a gram is enough to win, even at the heaviest weights" {
  (less, top) = ("999999999999999.998", "999999999999999.999")
  cards = ["{less}+ . . | {less}+ . .", "[B]", "{top}+ . . | {top}+ . ."]
  expect places_of(cards, each(Placing.all)) == [2, 1]
}

test "a tie goes to the earlier group before anything else" {
  expect places_of(["1- 1- 80+ | 1- 1- 100+", "[B]", "80+ . . | 100+ . ."], each(Placing.all))
    == [1, 2]
  expect places_of(["80+ . . | 100+ . .", "[B]", "81+ . . | 99+ . ."], :total) == [1, 2]
}

test "a tie on the total goes to the lighter clean and jerk, whichever attempt that was" {
  expect places_of(["80+ . . | 100+ . .", "81+ . . | . . 99+"], :total) == [2, 1]
}

test "then a tie goes to the earlier attempt, and the lighter ones before it" {
  (winner, loser) = each(
    ("84+ 85+ 90-", ". . 85+"),            // A dot uses up its number.
    ("81+ 82+ 85+", "78+ 83- 85+"),        // The attempt just before comes first.
    ("80+ 84>82- 85+", "80+ 81>83+ 85+"),  // It's taken after its changes.
    ("84+ . 85+", "0.001- 0.001- 85+"),    // A dot is lighter than any weight.
    ("79- 82+ 85+", "80+ 82+ 85+"),
    (". 82+ 85+", "0.001+ 82+ 85+"),
  )

  // The other event favors the loser, and doesn't count.
  expect places_of(["{loser} | 9+ . .", "{winner} | . . 9+"], :snatch) == [2, 1]
  expect places_of(["9+ . . | {loser}", ". . 9+ | {winner}"], each(:total, :clean_and_jerk))
    == [2, 1]
}

test "last, a tie goes to the earlier card, whatever the marks or the later attempts" {
  cards = ["80- 85+ 99- | 80+ 85+ 99-", "80+ 85+ . | 80- 85+ .", "80- 85+ 86- | 80+ 85+ 86-"]
  expect places_of(cards, each(Placing.all)) == [1, 2, 3]
}
