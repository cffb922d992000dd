import ./helpers { sheet_of }

// Each class, with the athletes in it. A line that's no heading is an athlete.
fn classes_in(lines: [Str]) -> List<Text> {
  input = sheet_of(lines, (_, name) => "{name}: . . . | . . .")
  split(sheet.check(input, 1))
    .map(class => "{class.name}: {class.cards.map(card => card.name).join(" ")}")
}

test "a heading's group runs to the next, and cards before the first are a class too" {
  expect classes_in(["Ann", "[A]", "Bo", "Cy", "[B]", "Di"]) == [": Ann", "A: Bo Cy", "B: Di"]
}

test "headings are compared as names are, and the first names the class" {
  other = each("[Élite 59]", "[ ÉLITE  59 ]", "[E\u{301}li\u{200b}te 59]", "\u{feff}[ÉLİTE 59]")
  expect classes_in(["[Élite 59]", "Ann", "[B]", "Bo", other, "Cy"])
    == ["Élite 59: Ann Cy", "B: Bo"]
}

test "a plus sign makes another class" {
  expect classes_in(["[109 kg]", "Al", "[+109 kg]", "Bo", "[109+ kg]", "Cy"])
    == ["109 kg: Al", "+109 kg: Bo", "109+ kg: Cy"]
}

test "a class appears at its first heading, even if that group is empty" {
  expect classes_in(["[a]", "[B]", "Bo", "[C]", "[A]", "Ann"]) == ["a: Ann", "B: Bo"]
}

test "a class may have an athlete's name" {
  expect classes_in(["[Ann]", "Ann"]) == ["Ann: Ann"]
  expect sheet.check("[Ann]\nAnn: . . . | . . .", 1).outcomes[0].verdict is :scored(_)
}
