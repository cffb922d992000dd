// Places the athletes of one class.
import ./sheet { Outcome }
import ./weight { Weight }

pub type Placing = total | snatch | clean_and_jerk

// The grams that a card is placed by, or none if it has no place.
pub spec fn lifted(card: Outcome, placing: Placing) -> Int? {
  :scored(score) = card.verdict else return none
  match placing {
    :total => (try score.snatch).weight.units + (try score.clean_and_jerk).weight.units
    :snatch => (try score.snatch).weight.units
    :clean_and_jerk => (try score.clean_and_jerk).weight.units
  }
}

// An attempt that wasn't taken is lighter than any weight.
spec fn is_lighter(mine: Weight?, theirs: Weight?) -> Bool {
  heavier = theirs else return false
  lighter = mine else return true
  lighter < heavier
}

// The five rules for a tie, in order. This shares nothing with `rank`.
spec fn wins_tie(me: Outcome, rival: Outcome, placing: Placing, is_earlier_card: Bool) -> Bool {
  (:scored(my), :scored(their)) = (me.verdict, rival.verdict) else return false
  mine = (if placing == :snatch { my.snatch } else { my.clean_and_jerk }) else return false
  theirs = (if placing == :snatch { their.snatch } else { their.clean_and_jerk }) else return false

  if me.group != rival.group { return me.group < rival.group }
  if placing == :total and mine.weight != theirs.weight { return mine.weight < theirs.weight }
  if mine.number != theirs.number { return mine.number < theirs.number }
  if mine.previous != theirs.previous { return is_lighter(mine.previous, theirs.previous) }
  if mine.before_previous != theirs.before_previous {
    return is_lighter(mine.before_previous, theirs.before_previous)
  }

  is_earlier_card
}

// Whether I lifted more than my rival, or the same and win the tie.
spec fn beats(me: Outcome, rival: Outcome, placing: Placing, is_earlier_card: Bool) -> Bool {
  (some(mine), some(theirs)) = (lifted(me, placing), lifted(rival, placing)) else return false
  mine > theirs or (mine == theirs and wins_tie(me, rival, placing, is_earlier_card))
}

// Whether these are the right places for a class's cards, which are in file order.
pub spec fn is_fair(places: [Int?], cards: [Outcome], placing: Placing) -> Bool {
  places.size == cards.size
    and (every at, place in places { (place is none) == (lifted(cards[at], placing) is none) })
    and every me in 0..cards.size {
      every rival in 0..cards.size {
        if places[me] is some(mine) and places[rival] is some(theirs) {
          (mine < theirs) == beats(cards[me], cards[rival], placing, me < rival)
        }
      }
    }
}

// Whether the places run 1, 2, 3 and so on, with no gap or repeat.
pub spec fn is_unbroken(places: [Int?]) -> Bool {
  every at, given in places {
    if given is some(place) {
      (place == 1 or (place > 1 and places.has(place - 1)))
        and every other in 0..at { places[other] != place }
    }
  }
}

// Ranks compare field by field, and the lowest wins. Weights are in grams, and 0 stands for an
// attempt that wasn't taken.
data Rank {
  minus_lifted: Int,
  group: Int,
  best: Int,  // This only settles a tie on the total, where it's the best clean and jerk.
  attempt_number: Int,
  previous: Int,
  before_previous: Int,
  position: Int,  // The card's index among those of its class.
}

Rank is Ordered

// It's none if the card has no place.
fn rank(card: Outcome, placing: Placing, position: Int) -> Rank? {
  claim (result is none) == (lifted(card, placing) is none)

  :scored(score) = card.verdict else return none
  best = try if placing == :snatch { score.snatch } else { score.clean_and_jerk }
  kilograms = if placing == :total { try score.total() } else { best.weight }
  Rank {
    minus_lifted: -kilograms.units,
    group: card.group,
    best: best.weight.units,
    attempt_number: best.number,
    previous: best.previous?.units else 0,
    before_previous: best.before_previous?.units else 0,
    position,
  }
}

spec fn is_rank_of(ranked: Rank, cards: [Outcome], placing: Placing) -> Bool {
  cards.get(ranked.position) is some(card) and rank(card, placing, ranked.position) == ranked
}

// The ranks of the cards that have one, with the winner's first.
fn sorted_ranks(cards: [Outcome], placing: Placing) -> List<Rank> {
  claim every ranked in result { is_rank_of(ranked, cards, placing) }
  claim every position, card in cards {
    if lifted(card, placing) is not none {
      any ranked in result { ranked.position == position }
    }
  }

  claim every later in 0..result.size {
    every earlier in 0..later { result[earlier] < result[later] }
  }

  var ranks = List<Rank>()
  for position, card in cards {
    invariant every ranked in ranks {
      ranked.position < position and is_rank_of(ranked, cards, placing)
    }

    invariant ranks.all_distinct(ranked => ranked.position)

    if rank(card, placing, position) is some(ranked) { ranks.push(ranked) }
  }

  ranks.sort()
  ranks
}

// The place of each of a class's cards, which are in file order.
pub fn place(cards: [Outcome], placing: Placing) -> List<Int?> {
  claim is_fair(result, cards, placing)
  claim is_unbroken(result)

  // Whatever the rules for ties say, nobody who lifted less is above me, and nor is a rejected
  // card. `is_fair` covers both of these, which stay as a check on it.
  claim every at, card in cards {
    if card.verdict is :rejected(_) { result[at] is none }
  }

  claim every me in 0..cards.size {
    every rival in 0..cards.size {
      if result[me] is some(mine) and result[rival] is some(theirs) and theirs < mine {
        lifted(cards[me], placing) is some(my_grams)
          and lifted(cards[rival], placing) is some(their_grams)
          and their_grams >= my_grams
      }
    }
  }

  ranks = sorted_ranks(cards, placing)
  var places = List<Int?>.filled(cards.size, none)
  for ahead, ranked in ranks {
    // Just the ranks so far have places.
    invariant places.size == cards.size
    invariant every done in 0..ahead { places[ranks[done].position] == done + 1 }
    invariant every position, given in places {
      if given is some(number) {
        1 <= number <= ahead and ranks[number - 1].position == position
      }
    }

    places[ranked.position] = ahead + 1
  }

  places
}

// A card in another class can only move my class's cards to other lines, unless it shares a name
// with one of them. That changes no place.
pub proof fn lines_change_no_place(cards: [Outcome], moved: [Outcome], placing: Placing) {
  require cards.size == moved.size
  require every at, card in cards {
    moved[at].verdict == card.verdict and moved[at].group == card.group
  }

  claim place(cards, placing) == place(moved, placing)

  (was, now) = (place(cards, placing), place(moved, placing))
  prove every at in 0..was.size { was[at] == now[at] } by {
    if was[at] is some(number) { order_fixes_places(was, now, at, number) }
  }
}

// Whether the same cards are placed, and in the same order.
spec fn is_same_order(was: [Int?], now: [Int?]) -> Bool {
  was.size == now.size
    and (every at in 0..was.size { (was[at] is none) == (now[at] is none) })
    and every me in 0..was.size {
      every rival in 0..was.size {
        if was[me] is some(a)
            and was[rival] is some(b)
            and now[me] is some(c)
            and now[rival] is some(d) {
          (a < b) == (c < d)
        }
      }
    }
}

// With no gap or repeat, there's only one way to number an order.
proof fn order_fixes_places(was: [Int?], now: [Int?], at: Int, number: Int) {
  require is_unbroken(was), is_unbroken(now), is_same_order(was, now)
  require 0 <= at < was.size, was[at] == number
  decreases number
  claim now[at] == number

  if was.find(number - 1) is some(above) { order_fixes_places(was, now, above, number - 1) }
  if now[at] is some(other) and now.find(other - 1) is some(above) and was[above] is some(earlier) {
    order_fixes_places(was, now, above, earlier)
  }
}
