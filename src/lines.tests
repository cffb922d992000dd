import ./helpers { Slip, mistyped, standings_and_errors }

table Ending | text: Str {
  lf         | "\n"
  cr_lf      | "\r\n"
  cr         | "\r"
}

table Sample | text: Str {
  blank      | ""
  note       | "# Club open"
  heading    | "[A] # group B"
  card       | "Ann: 80+ . . | 100+ . ."
  noted_card | "#12 Bo: 70+ . . | 90+ . . # jury"
}

data TypedLine { sample: Sample, slip: Slip?, ending: Ending }

test "the errors and places are the same whichever way each line ends" (lines: List<TypedLine>) {
  var plain = "", mixed = ""
  for line in lines {
    text = mistyped(line.sample.text, if line.slip is some(slip) { [slip] } else { [] })
    plain += "{text}\n"

    // An LF straight after a CR would be a part of that ending, and not a line.
    is_after_cr = text.is_empty() and mixed.ends_with("\r")
    mixed += text + if is_after_cr and line.ending == :lf { "\r\n" } else { line.ending.text }
  }

  expected = standings_and_errors(plain)
  for input in [mixed, plain.replace("\n", "\r\n"), plain.replace("\n", "\r")] {
    expect standings_and_errors(input) == expected
    expect standings_and_errors("\u{feff}{input}") == expected
    expect standings_and_errors(input.trim_end_chars(ascii_set("\r\n"))) == expected
  }
}
