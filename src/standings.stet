// What --places prints.
import printf
import ./classes { Class }
import ./places
import ./sheet { Outcome, Sheet }
import ./wording

// A card and its three places.
data Standing { card: Outcome, total: Int?, snatch: Int?, clean_and_jerk: Int? }

fn standings_of(cards: [Outcome]) -> List<Standing> {
  claim result.map(standing => standing.card) == cards
  claim result.map(standing => standing.total) == places.place(cards, :total)
  claim result.map(standing => standing.snatch) == places.place(cards, :snatch)
  claim result.map(standing => standing.clean_and_jerk) == places.place(cards, :clean_and_jerk)

  total = places.place(cards, :total)
  snatch = places.place(cards, :snatch)
  clean_and_jerk = places.place(cards, :clean_and_jerk)
  var standings = List<Standing>()
  for at, card in cards {
    standings.push(Standing {
      card,
      total: total[at],
      snatch: snatch[at],
      clean_and_jerk: clean_and_jerk[at],
    })
  }

  standings
}

// The athletes with a total, by place, and then the other cards in file order.
fn in_listed_order(standings: [Standing]) -> List<Standing> {
  claim is_permutation(result, standings)
  claim every later in 0..result.size {
    every earlier in 0..later {
      if result[later].total is some(place) {
        result[earlier].total is some(above) and above <= place
      }
    }
  }

  claim result.filter(standing => standing.total is none)
    == standings.filter(standing => standing.total is none)

  with_total = standings.filter(standing => standing.total is not none)
  with_total.sorted_by(standing => standing.total else panic("it has a total"))
    + standings.filter(standing => standing.total is none)
}

fn Standing.line(self) -> Text {
  prefix = if @total is some(place) { "{place}." } else { "-" }
  "{prefix} {wording.summary(@card, @snatch, @clean_and_jerk)}\n"
}

fn describe_class(class: Class) -> Text {
  var text = if class.name.is_empty() {
    ""
  } else {
    "[{printf.replace_control_chars(class.name)}]\n"
  }

  for standing in in_listed_order(standings_of(class.cards)) { text += standing.line() }
  if class.cards.any(card => card.verdict is :rejected(_)) {
    text += "Places are provisional until the rejected cards are mended.\n"
  }

  text
}

// Each class, with an empty line between them.
pub fn report(checked: Sheet) -> Text {
  classes.split(checked).map(class => describe_class(class)).join("\n")
}
