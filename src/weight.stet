// Weights, and how they're written.

// Counted in whole grams, so that sums and comparisons are exact.
pub type Kilograms = Decimal(3)

// A weight on the bar, or a step. The upper bound is only there so that the sum of two always fits.
pub type Weight = Kilograms where 0 < it < 1_000_000_000_000_000

// What `parse` accepts, for messages.
pub const description = "a weight above 0, with at most 15 digits and 3 decimals"

spec fn is_number(text: [u8]) -> Bool {
  text.size > 0 and every byte in text { '0' <= byte <= '9' }
}

// What the digits after a point add, or none if that isn't a whole number of thousandths.
spec fn thousandths(digits: [u8]) -> Int? {
  if not is_number(digits) or any at in 3..digits.size { digits[at] != '0' } { return none }
  100 * digit_at(digits, 0) + 10 * digit_at(digits, 1) + digit_at(digits, 2)
}

spec fn digit_at(digits: [u8], at: Int) -> Int { Int(digits.get(at) else '0') - Int('0') }

// The grams that the text stands for, or none if it isn't a weight.
pub spec fn grams(text: [u8]) -> Int? {
  (whole, fraction) = text.cut('.')
  if not is_number(whole) { return none }
  extra = if fraction is some(digits) { try thousandths(digits) } else { 0 }
  total = 1000 * value_of_digits(whole, 10) + extra
  if 0 < total < 1_000_000_000_000_000_000 { total } else { none }
}

// Reads digits with an optional fraction, such as "80" or "102.5". Signs and exponents are refused.
pub fn parse(text: Str) -> Weight? {
  claim if result is some(amount) { grams(text) == amount.units } else { grams(text) is none }

  (whole, fraction) = text.cut('.')
  kilograms = try whole.parse_digits(10)
  extra = if fraction is some(digits) { try parse_thousandths(digits) } else { 0 }
  Weight.of(Kilograms.units(try Int.of(i128(kilograms) * 1000 + extra)))
}

// Reads the digits after the point. Any after the third have to be zeros.
fn parse_thousandths(digits: [u8]) -> Int? {
  claim result == thousandths(digits)

  significant = digits.first_items(3)
  if digits[significant.size..].any(digit => digit != '0') { return none }
  number = try significant.parse_digits(10)
  match significant.size {
    1 => number * 100
    2 => number * 10
    else => number
  }
}

pub fn show(amount: Kilograms) -> Text { amount.text().without_trailing_zeros() }
