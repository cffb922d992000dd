import ./helpers { Slip, mistyped, results_and_errors, standings_and_errors }
import ./sheet

test "a note may hold anything, after a card, a heading or nothing" {
  line = each("", " \t", "\u{feff}", "[A]", "[Day 1: A] ", "Ann: 80+ . . | . . .", "Ann: 80+ ")
  note = each("", "#", "x", " a: b | [c]", "]", " Bo: 1+ . . | 1+ . .", "Bo: 1+ . . | 1+ . .")
  expect strip("{line}#{note}") == line.bytes
  expect strip(concat([line, "#", [0xff, 0], note])) == line.bytes
}

test "an error at the end of the line points at the #" {
  expect results_and_errors("Zoë: 80+ . . # | . . .")
    == ["Zoë: rejected", "meet:1:14: expected a | between the snatch and the clean and jerk"]
  expect results_and_errors("Zoë: . . . | . . 80#+")
    == ["Zoë: rejected", "meet:1:20: clean and jerk 3: expected + for a good lift or - for a miss"]
}

test "a number in a legal card's name starts no note" {
  name = each("Ann Lee #12", "Ann#12", "#12 Ann Lee", "Ann #0 #9", "#2 Ann | 87+", "[A] #1 Ann")
  note = each("", "#", " # Bo: 1+ . . | 1+ . .")
  expect results_and_errors("{name}: 80+ . . | 100+ . .{note}")
    == ["{name}: 180 (snatch 80, clean and jerk 100)"]
}

test "a card with a number has its own errors, and doesn't vanish" {
  name = each("Ann #12", "#12 Ann")
  expect results_and_errors("{name}: 80+ 83 . | . . .")
    == ["{name}: rejected", "meet:1:16: snatch 2: expected + for a good lift or - for a miss"]
}

test "# and a space strike out any line" {
  line = each("Ann: 80+ . . | . . .", "Ann #12: 80+ . . | . . .", "12 Ann: . . . | . . .", "[A]")
  expect strip("# {line}").is_empty()
}

test "any other # in a name starts a note" {
  name = each("Ann # B", "Ann #B", "Ann #/", "Ann #", "Ann ##2", "Ann #\u{662}", "Ann | 87+ #2")
  expect results_and_errors("{name}: 80+ . . | 100+ . .")
    == ["(line 1): rejected", "meet:1:1: a card starts with the athlete's name and a colon"]
}

test "a note may start with a number only after a |" {
  line = each("#1", "#1 platform: Ng | Ruiz", "#2 jury: 2|1", "#3 Ann: 105+ allowed", "[A] #1")
  expect strip(line) == line.bytes and sheet.check(line, 1).outcomes[0].verdict is :rejected(_)
  expect strip("{line}|#2 jury") == "{line}|".bytes
}

test "a note can't supply a missing colon, and isn't printed" {
  line = each(
    "Ann # withdrew: elbow",
    "Ann # jury: 2|1",
    "Ann 80+ . . | . . . # Bo: 1+ . . | . . .",
    "Ann #12 80+ . . | . . . # Bo: 1+ . . | . . .",
    "\u{0}\u{0}# Bo: 1+ . . | . . .",
  )

  expect results_and_errors(line)
    == ["(line 1): rejected", "meet:1:1: a card starts with the athlete's name and a colon"]
}

test "a number in a class's name starts no note" {
  name = each("Session #2", "#2", "Day 1: Session #2 #3", "W [Youth] #1")
  note = each("", "# [x]", " # 3]", " # Bo: 1+ . . | 1+ . .")
  expect sheet.check("[{name}]{note}", 1).group_names == ["", name]
}

test "a note can't supply a missing bracket" {
  expect strip(each("[A # group B]", "[A # see [form 4]")) == "[A ".bytes
  expect strip(each("[A #2 # group B]", "[A #2 #B]")) == "[A #2 ".bytes
  expect strip("[A] Ann: 80+ # 1 [x]") == "[A] Ann: 80+ ".bytes
  expect strip("[Ann: 80+ . . | . . . #1]") == "[Ann: 80+ . . | . . . ".bytes
}

test "a card with a number in its name fares as any other does, whatever slips it has" (
  slips: List<Slip>,
) {
  for (before, after) in [("", " Ann Lee"), ("Ann Lee ", ""), ("[USA] ", " Ann"), ("Ann #1", "")] {
    card = "{after}: 80+ 83>84- . | 100+ 105+ 107-"
    typed = "{before}Q12{mistyped(card, slips)}"
    lettered = "[A]\n{typed}\nBo: 70+ . . | 90+ . .\n{before}Q12{card}\n"
    expect standings_and_errors(lettered.replace("Q", "#"))
      == standings_and_errors(lettered).map(text => text.replace("Q", "#"))
  }
}

test "# and a space change no error or place, whatever slips the line has" (slips: List<Slip>) {
  for line in ["Ann: 80+ . . | 100+ . .", "#12 Ann: 80+ . . | 100+ . .", "[B]", "[B #2]", ""] {
    above = "[A]\nBo: 70+ . . | 90+ . .\n{mistyped(line, slips)}"
    below = "\nCy: 75+ . . | 95+ . .\n"

    // Between them, these have whatever the line may lack.
    for words in ["", "was: 80+ . . | 100+ . .", "| 100+ . .", "100+", "see [form 4]", "#2]"] {
      expect standings_and_errors("{above}# {words}{below}")
        == standings_and_errors("{above}{below}")
    }
  }
}
