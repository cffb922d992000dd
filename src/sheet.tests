import unicode
import ./helpers { errors_in, results_in }
import ./referee

test "all of an athlete's cards are rejected if there's more than one" {
  ann = "Ann: 80+ . . | 100+ . ."
  expect errors_in("{ann}\nBo: 80+ . . | 100+ . .\n{ann}\n{ann}") == [
    "meet:1:1: this athlete has another card, on line 3",
    "meet:3:1: this athlete has another card, on line 1",
    "meet:4:1: this athlete has another card, on line 1",
  ]
}

test "a name is the same whatever its case, spacing, encoding or invisible characters" {
  other = each("ZOË LEE", " Zoë \t Lee ", "Zoe\u{308} Lee", "\u{feff}Zoë Lee")
  expect errors_in("Zoë Lee: . . . | . . .\n{other}: . . . | . . .").size == 2
}

// The characters that Unicode has, and that pass the filter.
fn chars_where(is_wanted: fn(Char) -> Bool) -> List<Char> {
  var chars = List<Char>()
  for code in 0..=0x10ffff {
    if Char.of(u32(code)) is some(char) and is_wanted(char) { chars.push(char) }
  }

  chars
}

fn is_one_athlete(name: Str, other: Str) -> Bool {
  errors = errors_in("{name}: . . . | . . .\n{other}: . . . | . . .")
  errors.count(error => error.contains("has another card")) == 2
}

test "changing the case of any letter changes no name" {
  letters = chars_where(char => unicode.lower_char(char) != unicode.upper_char(char))
  expect letters.size > 2000

  exceptions = letters.filter(letter => {
    name = "A{letter}n"
    others = [unicode.lower(name), unicode.upper(name), "A{unicode.lower_char(letter)}n"]
    not others.all(other => is_one_athlete(name, other))
  })

  expect exceptions == []
}

test "a Turkish name is the same in capitals" {
  (name, capitals) = each(("Halil Mutlu", "HALİL MUTLU"), ("Işık", "IŞIK"))
  expect errors_in("{name}: 80+ . . | 100+ . .\n{capitals}: 90+ . . | 110+ . .").size == 2
}

test "an invisible character changes no name, wherever it's put" {
  name = " Zoe\u{308}  Lee ".char_list()
  at = each(0..=name.size)
  var other = ""
  for char in name[..at] + [each('\u{200b}', '\u{ad}', '\u{feff}')] + name[at..] {
    other.push_char(char)
  }

  expect errors_in("Zoë Lee: . . . | . . .\n{other}: . . . | . . .").size == 2
}

test "no character that can't be seen makes a name, or tells two apart" {
  unseen = chars_where(char => {
    char is not '\n' | '\r'
      and (char.is_space()
        or unicode.is_default_ignorable(char)
        or unicode.category(char) == :control)
  })

  expect unseen.size > 4000

  exceptions = unseen.filter(char => {
    not is_one_athlete("Ann Lee", "{char}Ann {char} Lee{char}")
      or is_one_athlete("AnnLee", "Ann{char}Lee") == char.is_space()
      or errors_in("{char}: . . . | . . .") != ["meet:1:1: the athlete's name is missing"]
  })

  expect exceptions.map(char => Int(char)) == []
}

test "a control character doesn't hide a second card" {
  expect is_one_athlete("Ann", each("\u{1a}Ann", "Ann\u{7f}"))
}

test "only an i loses its dot, and it keeps any other accent" {
  (name, other) = each(("Żak", "Zak"), ("Rėza", "Reza"), ("Ína", "Ina"), ("Işık", "Isik"))
  expect not is_one_athlete(name, other)
}

test "an accent or a lot number tells two athletes apart" {
  other = each("Zoe Lee", "Zoë Lee #12")
  expect errors_in("Zoë Lee: . . . | . . .\n{other}: . . . | . . .").is_empty()
}

test "somebody whose name is only like mine doesn't cost me my total" {
  other = each("AnnLee", "Ann\u{200b}Lee", "An nLee", "Lee Ann", "Ann", "Ann Le", "Ann-Lee", "")
  results = results_in("{other}: 80+ 79+ . | . . .\nAnn Lee: 80+ . . | 100+ . .")
  expect results[1] == "Ann Lee: 180 (snatch 80, clean and jerk 100)"
}

test "the heaviest total is printed exactly" {
  top = "999999999999999.999"
  expect results_in("A: {top}+ . . | {top}+ . .")[0]
    == "A: 1999999999999999.998 (snatch {top}, clean and jerk {top})"
}

test "two cards with no name aren't taken for one athlete's" {
  expect errors_in(": . . . | . . .\n: . . . | . . .")
    == ["meet:1:1: the athlete's name is missing", "meet:2:1: the athlete's name is missing"]
}

test "two names in another encoding aren't taken for one athlete's" {
  // These are Иван and Петр in Windows-1251.
  card = ": 80+ . . | 100+ . .\n"
  input = concat([[0xc8, 0xe2, 0xe0, 0xed], card, [0xcf, 0xe5, 0xf2, 0xf0], card])
  expect errors_in(input)
    == ["meet:1:1: the name isn't valid UTF-8", "meet:2:1: the name isn't valid UTF-8"]
}

test "a line that looks empty is skipped, but one that was wiped out is rejected" {
  expect check(each("\u{a0}", " \u{3000}\t", "\u{feff}\u{200b}\r\n"), 1).is_empty()
  expect errors_in("\u{0}\u{0}\u{0}")
    == ["meet:1:1: a card starts with the athlete's name and a colon"]
}

test "a damaged card is scored for what it says, or has errors in its line" (
  position: u8,
  byte: u8?,
) {
  var input = copy "Zoë: 80+ 82.5>84- . | 100+ 105>106>107+ 110-".bytes
  at = Int(position) % input.size
  if byte is some(damage) { input[at] = damage } else { input.truncate(at + 1) }

  outcomes = check(input, 1)
  expect outcomes.is_empty() == (input[0] == '#')
  for outcome in outcomes {
    line = input.split_in(ascii_set("\r\n"))[outcome.line - 1]
    referee.expect_agreement(line, outcome)

    :rejected(problems) = outcome.verdict else continue
    length = line.utf8_lossy().char_count()
    expect not problems.is_empty() and problems.all(problem => 1 <= problem.column <= length + 1)
  }
}

test "a card that's cut short never gets a total" {
  card = "Ann: 80+ 82.5>84- 84+ | 100+ 105>106>107+ 110.5+"
  expect check(card[..each(1..card.size)], 1)[0].verdict is :rejected(_)
}
