import ./helpers { errors_in, results_in }

test "a name is the same whatever its case, spacing, encoding or invisible characters" {
  other = each("ZOË LEE", " Zoë \t Lee ", "Zoe\u{308} Lee", "\u{feff}Zoë Lee")
  expect errors_in("Zoë Lee: . . . | . . .\n{other}: . . . | . . .").size == 2
}

// The characters that Unicode has, and that pass the filter.
fn chars_where(is_wanted: fn(Char) -> Bool) -> List<Char> {
  var chars = List<Char>()
  for code in 0..=0x10ffff {
    if Char.of(u32(code)) is some(char) and is_wanted(char) { chars.push(char) }
  }

  chars
}

fn is_one_athlete(name: Str, other: Str) -> Bool {
  errors = errors_in("{name}: . . . | . . .\n{other}: . . . | . . .")
  errors.count(error => error.contains("has another card")) == 2
}

test "changing the case of any letter changes no name" {
  letters = chars_where(char => unicode.lower_char(char) != unicode.upper_char(char))
  expect letters.size > 2000

  exceptions = letters.filter(letter => {
    name = "A{letter}n"
    others = [unicode.lower(name), unicode.upper(name), "A{unicode.lower_char(letter)}n"]
    not others.all(other => is_one_athlete(name, other))
  })

  expect exceptions == []
}

test "a Turkish name is the same in capitals" {
  (name, capitals) = each(("Halil Mutlu", "HALİL MUTLU"), ("Işık", "IŞIK"))
  expect errors_in("{name}: 80+ . . | 100+ . .\n{capitals}: 90+ . . | 110+ . .").size == 2
}

test "an invisible character changes no name, wherever it's put" {
  name = " Zoe\u{308}  Lee ".char_list()
  at = each(0..=name.size)
  var other = ""
  for char in name[..at] + [each('\u{200b}', '\u{ad}', '\u{feff}')] + name[at..] {
    other.push_char(char)
  }

  expect errors_in("Zoë Lee: . . . | . . .\n{other}: . . . | . . .").size == 2
}

test "no character that can't be seen makes a name, or tells two apart" {
  unseen = chars_where(char => {
    char is not '\n' | '\r'
      and (char.is_space()
        or unicode.is_default_ignorable(char)
        or unicode.category(char) == :control)
  })

  expect unseen.size > 4000

  exceptions = unseen.filter(char => {
    not is_one_athlete("Ann Lee", "{char}Ann {char} Lee{char}")
      or is_one_athlete("AnnLee", "Ann{char}Lee") == char.is_space()
      or errors_in("{char}: . . . | . . .") != ["meet:1:1: the athlete's name is missing"]
  })

  expect exceptions.map(char => Int(char)) == []
}

test "a control character doesn't hide a second card" {
  expect is_one_athlete("Ann", each("\u{1a}Ann", "Ann\u{7f}"))
}

test "only an i loses its dot, and it keeps any other accent" {
  (name, other) = each(("Żak", "Zak"), ("Rėza", "Reza"), ("Ína", "Ina"), ("Işık", "Isik"))
  expect not is_one_athlete(name, other)
}

test "an accent or a number tells two athletes apart" {
  other = each("Zoe Lee", "Zoë Lee #12")
  expect errors_in("Zoë Lee: . . . | . . .\n{other}: . . . | . . .").is_empty()
}

test "somebody whose name is only like mine doesn't cost me my total" {
  other = each("AnnLee", "Ann\u{200b}Lee", "An nLee", "Lee Ann", "Ann", "Ann Le", "Ann-Lee", "")
  results = results_in("{other}: 80+ 79+ . | . . .\nAnn Lee: 80+ . . | 100+ . .")
  expect results[1] == "Ann Lee: 180 (snatch 80, clean and jerk 100)"
}
