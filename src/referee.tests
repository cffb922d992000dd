// A second reader, written from README.md, that says what any line should score. It works through
// the line a byte at a time, where the program cuts it up, and it counts in grams with a step of 1.
import ./sheet { Outcome }

const step = 1000

// What's left of a line.
type Reader { rest: [u8] }

// Passes over the next byte and returns it, if it's one of these.
fn Reader.accept(edit self, choices: [u8]) -> u8? {
  byte = try @rest.first()
  if not choices.has(byte) { return none }
  @rest = @rest[1..]
  byte
}

// Returns whether there were any.
fn Reader.skip_blanks(edit self) -> Bool {
  size = @rest.size
  while @accept(" \t") is not none {}
  @rest.size < size
}

fn Reader.digit(edit self) -> Int? { Int(try @accept("0123456789")) - Int('0') }

fn Reader.grams(edit self) -> Int? {
  var kilograms = try @digit()
  while @digit() is some(digit) {
    kilograms = kilograms * 10 + digit
    if kilograms > 999_999_999_999_999 { return none }
  }

  var grams = kilograms * 1000, place = 100
  if @accept(".") is not none {
    grams += place * (try @digit())
    while @digit() is some(digit) {
      place /= 10
      if place == 0 and digit > 0 { return none }
      grams += place * digit
    }
  }

  if grams > 0 { grams } else { none }
}

// The best good lift, 0 if there's none, or none if the event is wrong in any way.
fn Reader.event(edit self) -> Int? {
  var best = 0, minimum = 0
  for number in 1..=3 {
    if not @skip_blanks() and number > 1 { return none }
    if @accept(".") is not none { continue }
    var asked: List<Int> = [try @grams()]
    while @accept(">") is not none { asked.push(try @grams()) }
    if asked.size > 3 or asked.any(grams => grams < minimum) { return none }

    lifted = asked[asked.size - 1]
    is_good = (try @accept("+-")) == '+'
    if is_good { best = max(best, lifted) }
    minimum = if is_good { lifted + step } else { lifted }
  }

  _ = @skip_blanks()
  best
}

// What's before the line's note.
fn before_note(line: [u8]) -> [u8] {
  var reader = Reader { rest: line }, is_past_bar = false
  while reader.rest.first() is some(byte) {
    start = line.size - reader.rest.size
    reader.rest = reader.rest[1..]
    if byte == '|' { is_past_bar = true }
    if byte == '#' and (is_past_bar or reader.digit() is none) { return line[..start] }
  }

  line
}

// The best lift of each event, or none if the card has to be rejected.
fn best_lifts(typed: [u8]) -> (Int, Int)? {
  line = before_note(typed)
  colon = try line.find(':')
  if (try line[..colon].utf8()).is_blank() { return none }

  var reader = Reader { rest: line[colon + 1..] }
  snatch = try reader.event()
  _ = try reader.accept("|")
  clean_and_jerk = try reader.event()
  if reader.rest.is_empty() { (snatch, clean_and_jerk) } else { none }
}

// Expects the line to be accepted exactly when it should be, and then with the right lifts.
pub fn expect_agreement(line: [u8], outcome: Outcome) {
  given: (Int, Int)? = match outcome.verdict {
    :scored(score) => (score.snatch?.weight.units else 0, score.clean_and_jerk?.weight.units else 0)
    :rejected(_) => none
  }

  // The line is there to be shown if this fails.
  expect (line.utf8_lossy(), given) == (line.utf8_lossy(), best_lifts(line))
}

// The card with one key missed, added or wrong, or two swapped, in every way.
fn slips(card: [u8]) -> List<List<u8>> {
  var lines = List<List<u8>>()
  for at in 0..=card.size {
    (before, after) = (card[..at], card[at..])
    for key in "0123456789.>+-|:, \te#".bytes {
      lines.push(concat([before, [key], after]))
      if after.size >= 1 { lines.push(concat([before, [key], after[1..]])) }
    }

    if after.size >= 1 { lines.push(concat([before, after[1..]])) }
    if after.size >= 2 {
      lines.push(concat([before, [after[1], after[0]], after[2..]]))
    }
  }

  lines
}

test "a card with any one slip is rejected, or scored for what it then says" {
  card = each(
    "A: 80+ 82.5>84- . | 100+ 105>106>107+ 110-",
    "A: . 9.125- 9.125+|10>20>10.5+ 11.5+ .",
    "A: 1>2>3>4+ . . | 1+ 2+ 3+",
    "A: 1+ . . . | 1- 1- 1-",
  )

  lines = slips(card)
  for line in lines {
    outcomes = sheet.check(line, 1).outcomes
    expect outcomes.size == if line[0] == '#' { 0 } else { 1 }
    for outcome in outcomes { expect_agreement(line, outcome) }
  }

  // Both answers come up.
  expect 0 < lines.count(line => best_lifts(line) is none) < lines.size
}
