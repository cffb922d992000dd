test "whole and fractional weights are read exactly" {
  expect parse("80") == 80
  expect parse("080") == 80
  expect parse("102.50") == 102.5
  expect parse("0.001") == 0.001
  expect parse("999999999999999.999") == 999_999_999_999_999.999
}

test "only plain digits are a weight" {
  expect parse(
    each("", ".", ".5", "80.", "8.0.0", "+80", "-80", "1e2", "1.5e2", "80,5", "8O", " 80")
  ) is none
}

test "a weight that's zero, too fine or too large is refused, and never rounded" {
  expect parse(each("0", "0.000", "80.0001", "1000000000000000", "99999999999999999999999")) is none
}

test "a weight is shown without needless zeros" {
  expect show(100) == "100"
  expect show(102.5) == "102.5"
  expect show(0.025) == "0.025"
}

test "a weight that's shown reads back the same" (weight: Weight) {
  expect parse(show(weight)) == weight
}

test "a weight has the value that the standard library reads" {
  for whole in ["0", "7", "080", "999999999999999", "1000000000000000", "9223372036854775"] {
    for fraction in ["", ".0", ".5", ".05", ".25", ".125", ".808", ".1250", ".1251", ".00001"] {
      text = whole + fraction
      expect parse(text)
        == if Kilograms.read(text) is some(exact) { Weight.of(exact) } else { none }
    }
  }
}
