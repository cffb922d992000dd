// Reads a card, which is one line such as this:
//
//     Ann Lee: 80+ 83>84- 84+ | 100+ 105>106>107+ .
//
// Reading goes on past a mistake wherever it can, so that one run reports them all. A line may also
// be a heading, such as [Women 59 kg].
import unicode
import ./card { Attempt, Call, Card, Event, Mark, attempts_per_event }
import ./grammar
import ./mistakes
import ./names
import ./span { Span }
import ./weight

// Something that's wrong with a card, in words for the scorekeeper.
pub data Problem { column: Int, reason: Text }

// What could be read of a line. If there are problems, the name may be empty, and the card lacks
// the attempts that couldn't be read.
pub data Entry { name: Text, card: Card, problems: List<Problem> }

const not_taken = "."

pub spec fn columns(problems: [Problem]) -> List<Int> { problems.map(problem => problem.column) }

pub spec fn name_of(typed: [u8]) -> Text {
  text = typed.utf8() else return ""
  if mistakes.in_name(typed).size == 0 { unicode.words(text).join(" ") } else { "" }
}

// Whether the line is skipped. That's stricter than `names.shows_nothing`, which allows control
// characters: a run of zeros may be cards that a crash wiped out.
pub fn is_blank_line(line: [u8]) -> Bool {
  claim result == grammar.is_blank_line(line)

  text = line.utf8() else return false
  text.chars.all(char => char.is_space() or unicode.is_default_ignorable(char))
}

// The name of the class, if the line is a heading.
pub fn read_heading(line: [u8]) -> Text? {
  claim (result is not none) == grammar.is_heading(line)
  claim if grammar.heading_of(line) is some(typed) { result == name_of(typed) }

  // A legal card has a |, so it never vanishes as a heading. The first claim covers this, which
  // stays as a check on `grammar.is_heading`.
  claim if line.has('|') { result is none }

  if line.has('|') { return none }
  (before, some(rest)) = line.cut('[') else return none
  (typed, some(after)) = rest.cut_last(']') else return none
  is_alone = names.shows_nothing(try before.utf8()) and names.shows_nothing(try after.utf8())
  if is_alone { names.read(typed) } else { none }
}

pub fn read_entry(line: [u8]) -> Entry {
  // The card is what was typed.
  claim grammar.spells_line(line, result.card)

  // So is the name, apart from its spacing. One that has a mistake is never guessed at.
  claim result.name == if grammar.events_of(line) is none { "" } else { name_of(line.cut(':').0) }

  // Nothing outside the notation gets through. The next claim covers this, which stays as a check
  // that `mistakes.in_line` agrees with the grammar.
  claim if result.problems.is_empty() {
    grammar.events_of(line) is some(typed) and grammar.is_card(typed)
  }

  // There's a problem at each typing mistake, and no other.
  claim columns(result.problems) == mistakes.in_line(line)

  text = line.utf8_lossy()
  (_, some(events)) = Span { text }.cut(':') else {
    problem = Problem { column: 1, reason: "a card starts with the athlete's name and a colon" }
    return Entry { name: "", card: Card { snatch: [], clean_and_jerk: [] }, problems: [problem] }
  }

  var problems = List<Problem>()
  name = read_athlete(line.cut(':').0, edit problems)
  card = read_card(events, edit problems)
  Entry { name, card, problems }
}

// How an attempt is named in a message, as in "snatch 2".
pub fn attempt_title(event: Event, number: Int) -> Text { "{event.title} {number}" }

fn read_athlete(typed: [u8], edit problems: List<Problem>) -> Text {
  claim columns(problems) == columns(old problems) + mistakes.in_name(typed)
  claim result == name_of(typed)

  if names.read(typed) is some(name) { return name }
  if typed.find_invalid_utf8() is some(at) {
    column = 1 + typed[..at].utf8_lossy().char_count()
    problems.push(Problem { column, reason: "the name isn't valid UTF-8" })
  } else {
    problems.push(Problem { column: 1, reason: "the athlete's name is missing" })
  }

  ""
}

fn read_card(events: Span, edit problems: List<Problem>) -> Card {
  claim grammar.spells_card(events.piece(), result)
  claim columns(problems) == columns(old problems) + mistakes.in_card(events.piece())

  (snatch, some(rest)) = events.cut('|') else {
    reason = "expected a | between the snatch and the clean and jerk"
    problems.push(Problem { column: events.end(), reason })
    return Card { snatch: [], clean_and_jerk: [] }
  }

  (clean_and_jerk, extra) = rest.cut('|')
  if extra is not none {
    problems.push(Problem { column: clean_and_jerk.end(), reason: "a card has only two events" })
  }

  Card {
    snatch: read_event(snatch, :snatch, edit problems),
    clean_and_jerk: read_event(clean_and_jerk, :clean_and_jerk, edit problems),
  }
}

fn read_event(span: Span, event: Event, edit problems: List<Problem>) -> List<Attempt> {
  claim grammar.spells_event(span.piece().words(), result)
  claim columns(problems) == columns(old problems) + mistakes.in_event(span.piece())

  words = span.words()
  if words.size != attempts_per_event {
    var reason = "{event.title}: expected {attempts_per_event} attempts, but found {words.size}"
    if words.size < attempts_per_event { reason += " (type {not_taken} for one that wasn't taken)" }
    problems.push(Problem { column: words.get(attempts_per_event)?.column else span.end(), reason })
  }

  var attempts = List<Attempt>()
  spec typed = span.piece().words()
  spec counted = problems
  for index, word in words {
    // Each word so far that is an attempt has become one.
    invariant grammar.spells_event(typed[..index], attempts)

    // Each of the others has had its mistakes reported, unless it's a dot.
    invariant columns(problems) == columns(counted) + mistakes.in_words(typed[..index])

    prove word.piece() == typed[index]
    if word.text == not_taken { continue }
    if read_attempt(word, event, index + 1, edit problems) is some(attempt) {
      attempts.push(attempt)
    }
  }

  attempts
}

fn read_attempt(word: Span, event: Event, number: Int, edit problems: List<Problem>) -> Attempt? {
  claim (result is not none) == grammar.is_attempt(word.piece())
  claim if result is some(attempt) {
    attempt.number == number and grammar.spells_attempt(word.piece(), attempt)
  }

  // A word that isn't an attempt has a mistake, so none is dropped silently.
  claim columns(problems) == columns(old problems) + mistakes.in_attempt(word.piece())

  (weights, mark) = split_mark(word)
  var calls = List<Call>(), is_readable = true
  spec typed = word.piece().calls()
  for at, piece in weights.split(">") {
    invariant is_readable == every done in 0..at { weight.grams(typed[done].text) is not none }
    invariant columns(problems) == columns(old problems) + mistakes.in_calls(typed[..at])
    invariant if is_readable {
      calls.size == at and every done in 0..at { grammar.spells_call(typed[done], calls[done]) }
    }

    prove piece.piece() == typed[at]
    if weight.parse(piece.text) is some(amount) {
      calls.push(Call { weight: amount, column: piece.column })
    } else {
      found = if piece.text.is_empty() { "nothing" } else { "\"{piece.text}\"" }
      reason = "{attempt_title(event, number)}: expected {weight.description}, but found {found}"
      problems.push(Problem { column: piece.column, reason })
      is_readable = false
    }
  }

  if mark is none {
    reason = "{attempt_title(event, number)}: expected + for a good lift or - for a miss"
    problems.push(Problem { column: word.end(), reason })
  }

  if is_readable { Attempt { number, calls, mark: try mark } } else { none }
}

fn split_mark(word: Span) -> (Span, Mark?) {
  claim result.0.piece() == word.piece().unmarked() and result.1 == word.piece().mark()

  if word.text.strip_suffix("+") is some(text) { return (Span { ..word, text }, :good) }
  if word.text.strip_suffix("-") is some(text) { return (Span { ..word, text }, :missed) }
  (word, none)
}
