// The chance of a playable hand at each attempt, and over all of them.
import ./chance { Chance }
import ./counting
import ./deck { Deck, card_count }
import ./series { Series }

// Each list has an item for each attempt, in order.
pub data Odds {
  playable: List<Chance>,        // that the attempt's hand is playable, once it's dealt
  first_playable: List<Chance>,  // that every earlier hand is bad, and this one is playable
  overall: Chance,               // that some hand is playable
}

// The deck needs at least as many cards as its first hand.
pub fn of_deck(deck: Deck) -> Odds {
  playable_hands = counting.playable_hands(deck.cards, deck.needs, deck.rule.hand)
  all_hands = Series.binomial(card_count(deck.cards), deck.rule.hand + 1).coefficients
  of_attempts(deck.rule.hand_sizes().map(size => Chance.new(playable_hands[size], all_hands[size])))
}

// The number of ways to deal a hand at every one of these attempts.
spec fn deals(attempts: [Chance]) -> Int {
  claim result > 0

  last = attempts.last() else return 1
  deals(attempts[..attempts.size - 1]) * last.possible.value()
}

// The number of those ways in which every hand is bad.
spec fn bad_deals(attempts: [Chance]) -> Int {
  claim result >= 0

  last = attempts.last() else return 1
  bad_deals(attempts[..attempts.size - 1]) * (last.possible.value() - last.favorable.value())
}

// Whether `first` is the chance that the attempts before `at` are bad, and that one is playable.
spec fn is_first_playable(first: Chance, attempts: [Chance], at: Int) -> Bool {
  0 <= at < attempts.size
    and first.favorable.value() == bad_deals(attempts[..at]) * attempts[at].favorable.value()
    and first.possible.value() == deals(attempts[..at]) * attempts[at].possible.value()
}

// A bad hand is shuffled back, so the attempts are independent of each other.
fn of_attempts(playable: [Chance]) -> Odds {
  claim result.playable == playable and result.first_playable.size == playable.size
  claim every at, first in result.first_playable { is_first_playable(first, playable, at) }
  claim result.overall.favorable.value() == deals(playable) - bad_deals(playable)
  claim result.overall.possible.value() == deals(playable)

  var first_playable = List<Chance>(), all_bad = Chance.certain()
  for at, attempt in playable {
    invariant all_bad.favorable.value() == bad_deals(playable[..at])
    invariant all_bad.possible.value() == deals(playable[..at])

    first_playable.push(all_bad.and_also(attempt))
    all_bad = all_bad.and_also(attempt.opposite())
  }

  Odds { playable, first_playable, overall: all_bad.opposite() }
}

spec fn is_at_most(a: Chance, b: Chance) -> Bool {
  a.favorable.value() * b.possible.value() <= b.favorable.value() * a.possible.value()
}

pub proof fn another_redraw_never_hurts(playable: [Chance]) {
  require playable.size > 0
  claim is_at_most(
    of_attempts(playable[..playable.size - 1]).overall,
    of_attempts(playable).overall,
  )
}
