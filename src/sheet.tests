import ./helpers { errors_in, results_in }
import ./referee

test "all of an athlete's cards are rejected if there's more than one" {
  ann = "Ann: 80+ . . | 100+ . ."
  expect errors_in("{ann}\nBo: 80+ . . | 100+ . .\n{ann}\n{ann}") == [
    "meet:1:1: this athlete has another card, on line 3",
    "meet:3:1: this athlete has another card, on line 1",
    "meet:4:1: this athlete has another card, on line 1",
  ]
}

test "the heaviest total is printed exactly" {
  top = "999999999999999.999"
  expect results_in("A: {top}+ . . | {top}+ . .")[0]
    == "A: 1999999999999999.998 (snatch {top}, clean and jerk {top})"
}

test "two cards with no name aren't taken for one athlete's" {
  expect errors_in(": . . . | . . .\n: . . . | . . .")
    == ["meet:1:1: the athlete's name is missing", "meet:2:1: the athlete's name is missing"]
}

test "two names in another encoding aren't taken for one athlete's" {
  // These are Иван and Петр in Windows-1251.
  card = ": 80+ . . | 100+ . .\n"
  input = concat([[0xc8, 0xe2, 0xe0, 0xed], card, [0xcf, 0xe5, 0xf2, 0xf0], card])
  expect errors_in(input)
    == ["meet:1:1: the name isn't valid UTF-8", "meet:2:1: the name isn't valid UTF-8"]
}

test "a line that looks empty is skipped, but one that was wiped out is rejected" {
  expect check(each("\u{a0}", " \u{3000}\t", "\u{feff}\u{200b}\r\n"), 1).outcomes.is_empty()
  expect errors_in("\u{0}\u{0}\u{0}")
    == ["meet:1:1: a card starts with the athlete's name and a colon"]
}

test "a damaged card is scored for what it says, or has errors in its line" (
  position: u8,
  byte: u8?,
) {
  var input = copy "Zoë: 80+ 82.5>84- . | 100+ 105>106>107+ 110-".bytes
  at = Int(position) % input.size
  if byte is some(damage) { input[at] = damage } else { input.truncate(at + 1) }

  outcomes = check(input, 1).outcomes
  expect outcomes.is_empty() == (input[0] == '#')
  for outcome in outcomes {
    line = input.split_in(ascii_set("\r\n"))[outcome.line - 1]
    referee.expect_agreement(line, outcome)

    :rejected(problems) = outcome.verdict else continue
    length = line.utf8_lossy().char_count()
    expect not problems.is_empty() and problems.all(problem => 1 <= problem.column <= length + 1)
  }
}

test "a card that's cut short never gets a total" {
  card = "Ann: 80+ 82.5>84- 84+ | 100+ 105>106>107+ 110.5+"
  expect check(card[..each(1..card.size)], 1).outcomes[0].verdict is :rejected(_)
}
