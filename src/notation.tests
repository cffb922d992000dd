fn problems_in(line: [u8]) -> List<Text> {
  read_entry(line).problems.map(problem => "{problem.column}: {problem.reason}")
}

test "a card is read with its changes, marks and columns" {
  entry = read_entry("Ann Lee: 80+ . 83>82.5- | . . 100+")
  changed = [Call { weight: 83, column: 16 }, Call { weight: 82.5, column: 19 }]
  expect entry.name == "Ann Lee"
  expect entry.problems.is_empty()
  expect entry.card.snatch == [
    Attempt { number: 1, calls: [Call { weight: 80, column: 10 }], mark: :good },
    Attempt { number: 3, calls: copy changed[..], mark: :missed },
  ]
  expect entry.card.clean_and_jerk
    == [Attempt { number: 3, calls: [Call { weight: 100, column: 31 }], mark: :good }]
}

test "spacing is free, apart from inside an attempt" {
  entry = read_entry("  Ann \t Lee :80+\t81+  82+|. . . ")
  expect entry.name == "Ann Lee"
  expect entry.problems.is_empty()
}

test "a card needs a readable name" {
  expect problems_in("80+ . . | . . .") == ["1: a card starts with the athlete's name and a colon"]
  expect problems_in(" : . . . | . . .") == ["1: the athlete's name is missing"]
  expect problems_in("\u{feff} \u{200b}: . . . | . . .") == ["1: the athlete's name is missing"]
  expect problems_in("\u{7f}: . . . | . . .") == ["1: the athlete's name is missing"]
  expect problems_in(concat(["Zo", [0xeb], ": . . . | . . ."])) == ["3: the name isn't valid UTF-8"]
}

test "a replacement character is valid UTF-8, like any other" {
  expect problems_in("Zo\u{fffd}: . . . | . . .").is_empty()
  expect problems_in(concat(["\u{fffd}o", [0xeb], ": . . . | . . ."]))
    == ["3: the name isn't valid UTF-8"]
}

test "a card has exactly two events" {
  expect problems_in("A: . . .") == ["9: expected a | between the snatch and the clean and jerk"]
  expect problems_in("A: . . . | . . . | . . .") == ["18: a card has only two events"]
}

test "an event has exactly three attempts" {
  expect problems_in("A: 80+ 81+ | 1+ 2+ 3+ 4+") == [
    "12: snatch: expected 3 attempts, but found 2 (type . for one that wasn't taken)",
    "23: clean and jerk: expected 3 attempts, but found 4",
  ]
}

test "every bad weight and missing mark is reported, and the other attempts are kept" {
  line = "Zoë: 8O>>82+ 83 84+ | . 0- ."
  expect problems_in(line) == [
    "6: snatch 1: expected {weight.description}, but found \"8O\"",
    "9: snatch 1: expected {weight.description}, but found nothing",
    "16: snatch 2: expected + for a good lift or - for a miss",
    "25: clean and jerk 2: expected {weight.description}, but found \"0\"",
  ]
  expect read_entry(line).card.snatch.map(attempt => attempt.number) == [3]
}

test "an attempt with two marks is refused" {
  expect problems_in("A: 80-+ . . | . . .")
    == ["4: snatch 1: expected {weight.description}, but found \"80-\""]
}

test "a heading is a name in brackets, whatever can't be seen around them" {
  unseen = each("", " \t", "\u{a0}", "\u{feff}", "\u{200b} \u{1a}")
  expect read_heading("{unseen}[ Women \t 59 kg ]{unseen}") == "Women 59 kg"
}

test "a heading's name may have a colon or more brackets" {
  name = each("Day 1: Women", "Men [B]", "A] [B", "]", "\u{fffd}")
  expect read_heading("[{name}]") == name
}

test "a heading needs both brackets at its ends, and a name that can be seen and has no |" {
  line = each("[A", "A]", "]A[", "[", "x[A]", "[A] x", "[]", "[ \u{200b}\u{7f}]", "[A|B]")
  expect read_heading(line) is none
}

test "a line that isn't UTF-8 is no heading" {
  (before, after) = each(("", "[A]"), ("[A", "]"), ("[A]", ""))
  expect read_heading(concat([before, [0xa0], after])) is none
}
