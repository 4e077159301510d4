// The chance of a playable hand at each attempt, and over all of them.
import ./chance { Chance }
import ./counting
import ./deck { Deck, card_count, max_limits }
import ./hands { are_apart, hand_count, playable_count }
import ./lemmas/keeping
import ./lemmas/piles
import ./linking { most_linked }
import ./series { Series }

// Each list has an item for each attempt, in order.
pub data Odds {
  playable: List<Chance>,        // that the attempt's hand is playable, once it's dealt
  first_playable: List<Chance>,  // that every earlier hand is bad, and this one is playable
  overall: Chance,               // that some hand is playable
}

// Whether these are the exact odds of this deck.
pub spec fn Odds.are_for(self, deck: Deck) -> Bool {
  @playable.size == deck.rule.redraws + 1
    and every at, chance in @playable { is_chance_at(chance, deck, at) }
    and @first_playable.size == @playable.size
    and every at, first in @first_playable { is_first_playable(first, @playable, at) }
    and @overall.favorable.value() == deals(@playable) - bad_deals(@playable)
    and @overall.possible.value() == deals(@playable)
}

// Whether `chance` is the playable hands at this attempt, out of all that the whole deck deals.
spec fn is_chance_at(chance: Chance, deck: Deck, at: Int) -> Bool {
  dealt = deck.rule.hand - at * deck.rule.shrink
  kept = dealt - at * deck.rule.putback
  chance.favorable.value() == playable_count(deck.cards, deck.needs, deck.limits, dealt, kept)
    and chance.possible.value() == hand_count(deck.cards, dealt)
}

pub fn of_deck(deck: Deck) -> Odds {
  proved require deck.rule.hand <= deck.cards.sum(card => card.copies)
  proved require deck.rule.redraws <= 1000  // The exact fractions grow with every attempt.
  proved require deck.limits.size <= max_limits
  proved require deck.rule.putback == 0 or are_apart(deck.cards, deck.limits)
  claim if succeeds { result.are_for(deck) }
  claim if fails {
    min(deck.needs.size, deck.rule.hand) > most_linked(deck.limits)
  }

  attempts = deck.rule.attempts()
  playable_hands = counting.playable_hands(deck.cards, deck.needs, deck.limits, attempts)
  all_hands = Series.binomial(card_count(deck.cards), deck.rule.hand + 1).coefficients
  prove every size in 0..=deck.rule.hand {
    all_hands[size].value() == hand_count(deck.cards, size)
  } by {
    piles.hand_count_is_binomial(hands.pile_of(deck.cards), size)
  }

  of_attempts(List.filled_by(attempts.size, at => {
    Chance.new(playable_hands[at], all_hands[attempts[at].dealt])
  }))
}

// The number of ways to deal a hand at every one of these attempts.
spec fn deals(attempts: [Chance]) -> Int {
  claim result > 0

  last = attempts.last() else return 1
  deals(attempts[..attempts.size - 1]) * last.possible.value()
}

// The number of those ways in which every hand is bad.
spec fn bad_deals(attempts: [Chance]) -> Int {
  claim result >= 0

  last = attempts.last() else return 1
  bad_deals(attempts[..attempts.size - 1]) * (last.possible.value() - last.favorable.value())
}

// Whether `first` is the chance that the attempts before `at` are bad, and that one is playable.
spec fn is_first_playable(first: Chance, attempts: [Chance], at: Int) -> Bool {
  0 <= at < attempts.size
    and first.favorable.value() == bad_deals(attempts[..at]) * attempts[at].favorable.value()
    and first.possible.value() == deals(attempts[..at]) * attempts[at].possible.value()
}

// A bad hand is shuffled back, so the attempts are independent of each other.
fn of_attempts(playable: [Chance]) -> Odds {
  claim result.playable == playable and result.first_playable.size == playable.size
  claim every at, first in result.first_playable { is_first_playable(first, playable, at) }
  claim result.overall.favorable.value() == deals(playable) - bad_deals(playable)
  claim result.overall.possible.value() == deals(playable)

  var first_playable = List<Chance>(), all_bad = Chance.certain()
  for at, attempt in playable {
    invariant all_bad.favorable.value() == bad_deals(playable[..at])
    invariant all_bad.possible.value() == deals(playable[..at])

    first_playable.push(all_bad.and_also(attempt))
    all_bad = all_bad.and_also(attempt.opposite())
  }

  Odds { playable, first_playable, overall: all_bad.opposite() }
}

spec fn is_at_most(a: Chance, b: Chance) -> Bool {
  a.favorable.value() * b.possible.value() <= b.favorable.value() * a.possible.value()
}

// The two decks differ only in that the second allows one more redraw.
pub proof fn another_redraw_never_hurts(deck: Deck, odds: Odds, longer: Deck, longer_odds: Odds) {
  require longer.cards == deck.cards and longer.needs == deck.needs and longer.limits == deck.limits
  require longer.rule.hand == deck.rule.hand and longer.rule.shrink == deck.rule.shrink
  require longer.rule.putback == deck.rule.putback
  require longer.rule.redraws == deck.rule.redraws + 1
  require odds.are_for(deck), longer_odds.are_for(longer)
  claim is_at_most(odds.overall, longer_odds.overall)

  prove every at, chance in odds.playable { chance == longer_odds.playable[at] } by {
    chance.favorable.equals_by_value(longer_odds.playable[at].favorable)
    chance.possible.equals_by_value(longer_odds.playable[at].possible)
  }

  bad_share_never_grows(longer_odds.playable)
}

proof fn bad_share_never_grows(attempts: [Chance]) {
  require attempts.size > 0
  claim bad_deals(attempts) * deals(attempts[..attempts.size - 1])
    <= bad_deals(attempts[..attempts.size - 1]) * deals(attempts)
}

// The second deck differs only in its limits. It has each of the first one's, or a lower one for
// that role, and may have more.
pub proof fn tighter_limits_never_help(deck: Deck, odds: Odds, tighter: Deck, tighter_odds: Odds) {
  require tighter.cards == deck.cards and tighter.needs == deck.needs and tighter.rule == deck.rule
  require every limit in deck.limits {
    any other in tighter.limits { other.role == limit.role and other.count <= limit.count }
  }

  require odds.are_for(deck), tighter_odds.are_for(tighter)
  claim every at, chance in odds.playable { is_at_most(tighter_odds.playable[at], chance) } by {
    dealt = deck.rule.hand - at * deck.rule.shrink
    keeping.easier_rules_count_more(
      deck.cards,
      deck.needs,
      tighter.limits,
      deck.needs,
      deck.limits,
      dealt,
      dealt - at * deck.rule.putback,
    )
  }
}
