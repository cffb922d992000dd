fn errors_in(cards: [Str]) -> List<Text> {
  check(cards.join("\n"), 1).flat_map(outcome => outcome.errors("meet"))
}

test "all of an athlete's cards are rejected if there's more than one" {
  ann = "Ann: 80+ . . | 100+ . ."
  expect errors_in([ann, "Bo: 80+ . . | 100+ . .", ann, ann]) == [
    "meet:1:1: this athlete has another card, on line 3",
    "meet:3:1: this athlete has another card, on line 1",
    "meet:4:1: this athlete has another card, on line 1",
  ]
}

test "a name is the same whatever its case, spacing, encoding or invisible characters" {
  other = each("ZOË LEE", " Zoë \t Lee ", "Zoe\u{308} Lee", "\u{feff}Zoë Lee")
  expect errors_in(["Zoë Lee: . . . | . . .", "{other}: . . . | . . ."]).size == 2
}

test "an accent or a lot number tells two athletes apart" {
  other = each("Zoe Lee", "Zoë Lee #12")
  expect errors_in(["Zoë Lee: . . . | . . .", "{other}: . . . | . . ."]).is_empty()
}

test "two cards with no name aren't taken for one athlete's" {
  expect errors_in([": . . . | . . .", ": . . . | . . ."])
    == ["meet:1:1: the athlete's name is missing", "meet:2:1: the athlete's name is missing"]
}
