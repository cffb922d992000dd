// Compares what --places prints with a model that's written from the rules in README.md. It types
// the cards itself, and finds a place by counting who is ahead. It has few weights, so that most
// meets have ties.
import ./helpers { standings_in }

// The rise over the least that may be asked for.
type Rise = Int where 0 <= it <= 1
type Slot = good(Rise) | missed(Rise) | not_taken
type Flaw = legal | mistyped | namesake
type Title = light | heavy | open
data Plan { snatch: [Slot; 3], clean_and_jerk: [Slot; 3], flaw: Flaw }
type Line = heading(Title, is_in_capitals: Bool) | card(Plan) | blank

// An event as it was typed. `best` is 0 with no good lift, and `path` is that lift's number and
// then the weights before it, latest first, with -1 for a dot.
data Typed { text: Text, best: Int, path: List<Int> }

data Athlete {
  name: Text,
  class: Title?,
  group: Int,
  position: Int,
  snatch: Typed,
  jerk: Typed,
  is_rejected: Bool,
}

fn type_event(slots: [Slot]) -> Typed {
  var typed = Typed { text: "", best: 0, path: [] }, minimum = 80, on_bar = List<Int>()
  for slot in slots {
    match slot {
      :not_taken => {
        typed.text += " ."
        on_bar.push(-1)
      }
      :missed(rise) => {
        minimum += rise
        typed.text += " 99>{minimum}-"
        on_bar.push(minimum)
      }
      :good(rise) => {
        typed.best = minimum + rise
        typed.path = [on_bar.size + 1] + on_bar.reversed()
        typed.text += " {typed.best}+"
        on_bar.push(typed.best)
        minimum = typed.best + 1
      }
    }
  }

  typed
}

// The lowest list wins. It's none for an athlete with no place.
fn Athlete.merit(self, placing: places.Placing) -> List<Int>? {
  if @is_rejected { return none }
  match placing {
    :snatch if @snatch.best > 0 => [-@snatch.best, @group] + @snatch.path + [@position]
    :clean_and_jerk if @jerk.best > 0 => [-@jerk.best, @group] + @jerk.path + [@position]
    :total if @snatch.best > 0 and @jerk.best > 0 =>
      [-@snatch.best - @jerk.best, @group, @jerk.best] + @jerk.path + [@position]
    else => none
  }
}

// It's 0 for an athlete with no place.
fn Athlete.place(self, class: [Athlete], placing: places.Placing) -> Int {
  mine = @merit(placing) else return 0
  1 + class.count(rival => rival.merit(placing) is some(theirs) and theirs < mine)
}

fn expected_lift(title: Str, best: Int, place: Int) -> Text {
  if best == 0 { "no good {title}" } else { "{title} {best} place {place}" }
}

fn Athlete.expected_line(self, class: [Athlete]) -> Text {
  if @is_rejected { return "- {@name}: rejected\n" }
  snatch = expected_lift("snatch", @snatch.best, @place(class, :snatch))
  jerk = expected_lift("clean and jerk", @jerk.best, @place(class, :clean_and_jerk))
  place = @place(class, :total)
  if place == 0 { return "- {@name}: no total ({snatch}, {jerk})\n" }
  "{place}. {@name}: {@snatch.best + @jerk.best} ({snatch}, {jerk})\n"
}

fn expected_class(heading: Str, class: [Athlete]) -> Text {
  var text = Text(heading)
  totals = class.map(athlete => athlete.place(class, :total))
  for place in 1..=class.size {
    if totals.find(place) is some(at) { text += class[at].expected_line(class) }
  }

  for at, athlete in class {
    if totals[at] == 0 { text += athlete.expected_line(class) }
  }

  if class.all(athlete => not athlete.is_rejected) { return text }
  text + "Places are provisional until the rejected cards are mended.\n"
}

// A sheet as it's typed, and what --places should print for it.
data Meet { input: Text, expected: Text }

fn model(lines: [Line]) -> Meet {
  namesakes = lines.count(line => line is :card(plan) and plan.flaw == :namesake)
  var input = "", athletes = List<Athlete>(), class: Title? = none, group = 0
  var headings: List<(Title?, Text)> = [(none, "")]
  for position, line in lines {
    match line {
      :blank => input += "\n"
      :heading(title, is_in_capitals) => {
        heading = "[{if is_in_capitals { title.name.upper_ascii() } else { Text(title.name) }}]\n"
        input += heading
        class = title
        group += 1
        if headings.all(((seen, _)) => seen != class) { headings.push((class, heading)) }
      }
      :card(plan) => {
        name = if plan.flaw == :namesake { "Ann" } else { "Lifter {position}" }
        (snatch, jerk) = (type_event(plan.snatch), type_event(plan.clean_and_jerk))
        input += "{name}:{snatch.text} |{jerk.text}{if plan.flaw == :mistyped { "?" } else { "" }}\n"
        is_rejected = plan.flaw == :mistyped or (plan.flaw == :namesake and namesakes > 1)
        athletes.push(Athlete { name, class, group, position, snatch, jerk, is_rejected })
      }
    }
  }

  var expected = List<Text>()
  for (title, heading) in headings {
    members = athletes.filter(athlete => athlete.class == title)
    if not members.is_empty() { expected.push(expected_class(heading, members)) }
  }

  Meet { input, expected: expected.join("\n") }
}

test "a meet's places match the model" (lines: List<Line>) {
  meet = model(lines)
  expect standings_in(meet.input) == meet.expected
}

// Generated meets are small, so this one has every way to lift in each event, in two groups.
test "a class with every kind of tie matches the model" {
  slots: List<Slot> = [:good(1), :missed(1), :not_taken, :good(0), :missed(0)]
  var events = List<[Slot; 3]>()
  for first in slots {
    for second in slots {
      for third in slots { events.push([first, second, third]) }
    }
  }

  var lines = List<Line>()
  for shift in [3, 50] {
    lines.push(:heading(:open, false))
    for at, snatch in events {
      clean_and_jerk = events[(at * 37 + shift) % events.size]
      lines.push(:card(Plan { snatch, clean_and_jerk, flaw: :legal }))
    }
  }

  meet = model(lines)
  expect standings_in(meet.input) == meet.expected
}

// Adds a note to each of the first lines, unless `notes` has none for it.
fn with_notes(input: Str, notes: [List<u8>?]) -> List<u8> {
  var noted = List<u8>()
  for at, line in input.lines() {
    noted.extend(line)
    if notes.get(at) is some(some(words)) { noted.extend(note_after(line, words)) }
    noted.push('\n')
  }

  noted
}

// A # and these words, changed just enough to be a note on this line.
fn note_after(line: Str, words: [u8]) -> List<u8> {
  on_one_line = words.filter(byte => byte != '\n' and byte != '\r')

  // With no | before it, a # and a digit are a number such as #12, so that note needs a space.
  needs_space = on_one_line.first() is some(byte) and byte.is_digit() and not line.has('|')
  concat([if needs_space { "# " } else { "#" }, on_one_line])
}

test "notes of any bytes change no total, rejection or place" (
  lines: List<Line>,
  notes: List<List<u8>?>,
) {
  meet = model(lines)
  expect standings_in(with_notes(meet.input, notes)) == meet.expected
}

test "notes that look like cards or headings change no total, rejection or place" (
  lines: List<Line>,
) {
  meet = model(lines)
  for note in ["Ann: 1+ . . | 1+ . .", "1: 1+ . . | 1+ . .", "[open]", "2]", " | 1+"] {
    notes = lines.map(_ => some(copy note.bytes))
    expect standings_in(with_notes(meet.input, notes)) == meet.expected
  }
}
