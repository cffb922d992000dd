// Weights, and how they're written.

// Counted in whole grams, so that sums and comparisons are exact.
pub type Kilograms = Decimal(3)

// A weight on the bar, or a step. The upper bound is only there so that the sum of two always fits.
pub type Weight = Kilograms where 0 < it < 1_000_000_000_000_000

// What `parse` accepts, for messages.
pub const description = "a weight above 0, with at most 15 digits and 3 decimals"

// Reads digits with an optional fraction, such as "80" or "102.5". Signs and exponents are refused.
pub fn parse(text: Str) -> Weight? {
  (whole, fraction) = text.cut('.')
  if not is_digits(whole) { return none }
  if fraction is some(digits) and not is_digits(digits) { return none }
  Weight.of(try Kilograms.read(text))
}

fn is_digits(text: Str) -> Bool {
  not text.is_empty() and text.bytes.all(byte => byte.is_digit())
}

pub fn show(amount: Kilograms) -> Text { amount.text().without_trailing_zeros() }
