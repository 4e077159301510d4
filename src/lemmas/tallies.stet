// A *score* gives a number to each hand, and its *tally* has a term for each hand that a pile can
// deal, of any size, with that hand's profile and score.
import ../deck { Card, Limit }
import ../hands { hands_of }
import ./products { product_at }
import ./rooms { Profile, profile_of }
import ./terms { Term, hands_at, is_proper, weighted }

// This lets a lemma speak of every hand, however large.
pub spec data Hand { cards: List<Card> }

// Each hand also has the cards in `held`.
pub spec fn tally(pile: [Card], held: [Card], limits: [Limit], score: fn([Card]) -> Int) -> [Term] {
  decreases pile.size
  claim is_proper(result)

  card = pile.last() else return [Term { profile: profile_of(held, limits), value: score(held) }]
  rest = pile[..pile.size - 1]
  tally(rest, held, limits, score) + tally(rest, [card] + held, limits, score)
}

// Two scores have the same tally if they agree on the hands that can be dealt.
pub proof fn tallies_agree(
  pile: [Card],
  held: [Card],
  limits: [Limit],
  is_possible: fn(Card) -> Bool,
  a: fn([Card]) -> Int,
  b: fn([Card]) -> Int,
) {
  require pile.all(is_possible), held.all(is_possible)
  require every hand: Hand {
    if hand.cards.all(is_possible) { a(hand.cards) == b(hand.cards) }
  }

  decreases pile.size
  claim tally(pile, held, limits, a) == tally(pile, held, limits, b)

  if pile.last() is some(card) {
    tallies_agree(pile[..pile.size - 1], held, limits, is_possible, a, b)
    tallies_agree(pile[..pile.size - 1], [card] + held, limits, is_possible, a, b)
  }
}

pub proof fn tallies_add(
  pile: [Card],
  held: [Card],
  limits: [Limit],
  whole: fn([Card]) -> Int,
  a: fn([Card]) -> Int,
  b: fn([Card]) -> Int,
  profile: Profile,
) {
  require every hand: Hand { whole(hand.cards) == a(hand.cards) + b(hand.cards) }
  decreases pile.size
  claim hands_at(tally(pile, held, limits, whole), profile)
    == hands_at(tally(pile, held, limits, a), profile)
      + hands_at(tally(pile, held, limits, b), profile)

  if pile.last() is some(card) {
    tallies_add(pile[..pile.size - 1], held, limits, whole, a, b, profile)
    tallies_add(pile[..pile.size - 1], [card] + held, limits, whole, a, b, profile)
  }
}

// If one score looks only at the cards on the left, and another only at those on the right, the
// tally of their product is the product of their tallies.
pub proof fn tallies_multiply(
  pile: [Card],
  held: [Card],
  limits: [Limit],
  is_left: fn(Card) -> Bool,
  is_right: fn(Card) -> Bool,
  both: fn([Card]) -> Int,
  left: fn([Card]) -> Int,
  right: fn([Card]) -> Int,
  profile: Profile,
) {
  require every card in pile { is_left(card) != is_right(card) }
  require every card in held { is_left(card) != is_right(card) }
  require every hand: Hand {
    both(hand.cards) == left(hand.cards.filter(is_left)) * right(hand.cards.filter(is_right))
  }

  decreases pile.size
  claim hands_at(tally(pile, held, limits, both), profile) == product_at(
    tally(pile.filter(is_left), held.filter(is_left), limits, left),
    tally(pile.filter(is_right), held.filter(is_right), limits, right),
    profile,
  )

  if pile.last() is some(last) {
    rest = pile[..pile.size - 1]
    more = [last] + held
    tallies_multiply(rest, held, limits, is_left, is_right, both, left, right, profile)
    tallies_multiply(rest, more, limits, is_left, is_right, both, left, right, profile)
    tally_with_last_card(pile, held, limits, is_left, left)
    tally_with_last_card(pile, held, limits, is_right, right)
    lefts = tally(rest.filter(is_left), held.filter(is_left), limits, left)
    rights = tally(rest.filter(is_right), held.filter(is_right), limits, right)
    if is_left(last) {
      with_it = tally(rest.filter(is_left), more.filter(is_left), limits, left)
      products.product_of_joined(lefts, with_it, rights, profile)
    } else {
      with_it = tally(rest.filter(is_right), more.filter(is_right), limits, right)
      products.product_with_joined(lefts, rights, with_it, profile)
    }
  } else {
    profile_splits(held, limits, is_left, is_right)
    products.product_of_two_terms(
      Term { profile: profile_of(held.filter(is_left), limits), value: left(held.filter(is_left)) },
      Term {
        profile: profile_of(held.filter(is_right), limits),
        value: right(held.filter(is_right)),
      },
      profile,
    )
  }
}

proof fn tally_with_last_card(
  pile: [Card],
  held: [Card],
  limits: [Limit],
  is_picked: fn(Card) -> Bool,
  score: fn([Card]) -> Int,
) {
  require pile.size > 0

  spec last = pile[pile.size - 1]
  spec rest = pile[..pile.size - 1].filter(is_picked)
  spec whole = tally(pile.filter(is_picked), held.filter(is_picked), limits, score)
  spec without = tally(rest, held.filter(is_picked), limits, score)
  spec with_it = tally(rest, ([last] + held).filter(is_picked), limits, score)
  claim if is_picked(last) {
    whole == without + with_it
  } else {
    whole == without and with_it == without
  }
}

proof fn profile_splits(
  hand: [Card],
  limits: [Limit],
  is_left: fn(Card) -> Bool,
  is_right: fn(Card) -> Bool,
) {
  require every card in hand { is_left(card) != is_right(card) }
  claim profile_of(hand, limits)
    == profile_of(hand.filter(is_left), limits).plus(profile_of(hand.filter(is_right), limits))

  if hand.size > 0 {
    profile_splits(hand[..hand.size - 1], limits, is_left, is_right)
  }
}

// If only the hands of one size are worth anything, the tally adds up just those.
pub proof fn tally_weighs_hands(
  pile: [Card],
  held: [Card],
  limits: [Limit],
  score: fn([Card]) -> Int,
  worth: fn(Profile) -> Int,
  size: Int,
) {
  require every profile: Profile { profile.size == size + held.size or worth(profile) == 0 }
  decreases pile.size
  claim weighted(tally(pile, held, limits, score), worth)
    == hands_of(pile, size).sum(hand => score(hand + held) * worth(profile_of(hand + held, limits)))

  if pile.last() is some(card) {
    tally_weighs_hands(pile[..pile.size - 1], held, limits, score, worth, size)
    tally_weighs_hands(pile[..pile.size - 1], [card] + held, limits, score, worth, size - 1)
  }
}
