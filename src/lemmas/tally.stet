// A *score* gives a number to each hand, and its *tally* is the series that adds up the scores of
// the hands of each size.
import ../algebra { binomial, plus, product }
import ../deck { Card }
import ../hands { hands_of }
import ./laws { plus_x_times }

// This lets a lemma speak of every hand, however large.
pub spec data Hand { cards: List<Card> }

// Each hand is scored together with the cards in `held`, which don't count toward its size.
pub spec fn tally(pile: [Card], held: [Card], score: fn([Card]) -> Int, terms: Int) -> [Int] {
  opaque

  claim result.size == max(terms, 0)

  range_list(0, terms).map(size => hands_of(pile, size).sum(hand => score(hand + held)))
}

// The tally, divided by (1 + x)^(the pile's size).
pub spec fn weight_of(pile: [Card], score: fn([Card]) -> Int, terms: Int) -> [Int] {
  product(tally(pile, [], score, terms), binomial(-pile.size, terms), terms)
}

pub proof fn tally_term(pile: [Card], held: [Card], score: fn([Card]) -> Int, terms: Int) {
  claim every size in 0..terms {
    tally(pile, held, score, terms)[size] == hands_of(pile, size).sum(hand => score(hand + held))
  }

  unfold tally(pile, held, score, terms)
}

pub proof fn tally_of_nothing(held: [Card], score: fn([Card]) -> Int, terms: Int) {
  claim every size in 0..terms {
    tally([], held, score, terms)[size] == if size == 0 { score(held) } else { 0 }
  }

  tally_term([], held, score, terms)
}

proof fn sum_with_last_card(pile: [Card], held: [Card], score: fn([Card]) -> Int, size: Int) {
  require pile.size > 0
  claim hands_of(pile, size).sum(hand => score(hand + held))
    == hands_of(pile[..pile.size - 1], size).sum(hand => score(hand + held))
      + hands_of(pile[..pile.size - 1], size - 1)
        .sum(hand => score(hand + ([pile[pile.size - 1]] + held)))
}

pub proof fn tally_with_last_card(
  pile: [Card],
  held: [Card],
  score: fn([Card]) -> Int,
  terms: Int,
) {
  require pile.size > 0
  claim tally(pile, held, score, terms) == plus_x_times(
    tally(pile[..pile.size - 1], held, score, terms),
    tally(pile[..pile.size - 1], [pile[pile.size - 1]] + held, score, terms),
  )

  rest = pile[..pile.size - 1]
  more = [pile[pile.size - 1]] + held
  tally_term(pile, held, score, terms)
  tally_term(rest, held, score, terms)
  tally_term(rest, more, score, terms)
  prove hands_of(rest, -1).size == 0 by {
    if hands_of(rest, -1).size > 0 { prove hands_of(rest, -1)[0].size == -1 }
  }

  prove every size in 0..terms {
    tally(pile, held, score, terms)[size]
      == plus_x_times(tally(rest, held, score, terms), tally(rest, more, score, terms))[size]
  } by {
    sum_with_last_card(pile, held, score, size)
  }
}

// A score of 1 counts the hands.
pub proof fn tally_of_ones(pile: [Card], held: [Card], score: fn([Card]) -> Int, terms: Int) {
  require every hand: Hand { score(hand.cards) == 1 }
  decreases pile.size
  claim tally(pile, held, score, terms) == binomial(pile.size, terms)

  if pile.last() is some(card) {
    tally_with_last_card(pile, held, score, terms)
    tally_of_ones(pile[..pile.size - 1], held, score, terms)
    tally_of_ones(pile[..pile.size - 1], [card] + held, score, terms)
  }
}

// Two scores have the same tally if they agree on the hands that can be dealt.
pub proof fn tallies_agree(
  pile: [Card],
  held: [Card],
  is_possible: fn(Card) -> Bool,
  a: fn([Card]) -> Int,
  b: fn([Card]) -> Int,
  terms: Int,
) {
  require pile.all(is_possible), held.all(is_possible)
  require every hand: Hand {
    if hand.cards.all(is_possible) { a(hand.cards) == b(hand.cards) }
  }

  decreases pile.size
  claim tally(pile, held, a, terms) == tally(pile, held, b, terms)

  if pile.last() is some(card) {
    tally_with_last_card(pile, held, b, terms)
    tallies_agree(pile[..pile.size - 1], held, is_possible, a, b, terms)
    tallies_agree(pile[..pile.size - 1], [card] + held, is_possible, a, b, terms)
  }
}

proof fn tallies_add(
  pile: [Card],
  held: [Card],
  whole: fn([Card]) -> Int,
  a: fn([Card]) -> Int,
  b: fn([Card]) -> Int,
  terms: Int,
) {
  require every hand: Hand { whole(hand.cards) == a(hand.cards) + b(hand.cards) }
  decreases pile.size
  claim tally(pile, held, whole, terms)
    == plus(tally(pile, held, a, terms), tally(pile, held, b, terms))

  if pile.last() is some(card) {
    tally_with_last_card(pile, held, whole, terms)
    tally_with_last_card(pile, held, a, terms)
    tallies_add(pile[..pile.size - 1], held, whole, a, b, terms)
    tallies_add(pile[..pile.size - 1], [card] + held, whole, a, b, terms)
  }
}

pub proof fn weights_add(
  pile: [Card],
  whole: fn([Card]) -> Int,
  a: fn([Card]) -> Int,
  b: fn([Card]) -> Int,
  terms: Int,
) {
  require terms >= 0, every hand: Hand { whole(hand.cards) == a(hand.cards) + b(hand.cards) }
  claim weight_of(pile, whole, terms) == plus(weight_of(pile, a, terms), weight_of(pile, b, terms))

  tallies_add(pile, [], whole, a, b, terms)
  laws.product_of_plus(
    tally(pile, [], a, terms),
    tally(pile, [], b, terms),
    binomial(-pile.size, terms),
    terms,
  )
}

// If one score looks only at the cards that are picked, and another only at the rest, the tally of
// their product is the product of their tallies.
proof fn tallies_multiply(
  pile: [Card],
  held: [Card],
  is_picked: fn(Card) -> Bool,
  both: fn([Card]) -> Int,
  picked: fn([Card]) -> Int,
  others: fn([Card]) -> Int,
  terms: Int,
) {
  require terms >= 0
  require every hand: Hand {
    both(hand.cards)
      == picked(hand.cards.filter(is_picked))
        * others(hand.cards.filter(card => not is_picked(card)))
  }

  decreases pile.size
  claim tally(pile, held, both, terms) == product(
    tally(pile.filter(is_picked), held.filter(is_picked), picked, terms),
    tally(
      pile.filter(card => not is_picked(card)),
      held.filter(card => not is_picked(card)),
      others,
      terms,
    ),
    terms,
  )

  left_pile = pile.filter(is_picked)
  left_held = held.filter(is_picked)
  right_pile = pile.filter(card => not is_picked(card))
  right_held = held.filter(card => not is_picked(card))
  left = tally(left_pile, left_held, picked, terms)
  right = tally(right_pile, right_held, others, terms)
  if pile.last() is some(last) {
    rest = pile[..pile.size - 1]
    tally_with_last_card(pile, held, both, terms)
    tallies_multiply(rest, held, is_picked, both, picked, others, terms)
    tallies_multiply(rest, [last] + held, is_picked, both, picked, others, terms)
    if is_picked(last) {
      prove left_pile == rest.filter(is_picked) + [last]
      prove right_pile == rest.filter(card => not is_picked(card))
      prove ([last] + held).filter(is_picked) == [last] + left_held
      prove ([last] + held).filter(card => not is_picked(card)) == right_held
      tally_with_last_card(left_pile, left_held, picked, terms)
      without = tally(rest.filter(is_picked), left_held, picked, terms)
      with_it = tally(rest.filter(is_picked), [last] + left_held, picked, terms)
      laws.product_of_plus_x_times(without, with_it, right, terms)
    } else {
      prove right_pile == rest.filter(card => not is_picked(card)) + [last]
      prove left_pile == rest.filter(is_picked)
      prove ([last] + held).filter(is_picked) == left_held
      prove ([last] + held).filter(card => not is_picked(card)) == [last] + right_held
      tally_with_last_card(right_pile, right_held, others, terms)
      without = tally(rest.filter(card => not is_picked(card)), right_held, others, terms)
      with_it = tally(rest.filter(card => not is_picked(card)), [last] + right_held, others, terms)
      laws.product_of_plus_x_times(without, with_it, left, terms)
      laws.product_commutes(left, without, terms)
      laws.product_commutes(left, with_it, terms)
      laws.product_commutes(left, right, terms)
    }
  } else {
    tally_of_nothing(held, both, terms)
    tally_of_nothing(left_held, picked, terms)
    tally_of_nothing(right_held, others, terms)
    prove both(Hand { cards: held }.cards) == picked(left_held) * others(right_held)
    laws.product_of_constant(left, right, terms)
  }
}

// A score's weight is the same without the cards that it ignores.
pub proof fn weight_without_ignored(
  pile: [Card],
  matters: fn(Card) -> Bool,
  score: fn([Card]) -> Int,
  terms: Int,
) {
  require terms >= 0, every hand: Hand { score(hand.cards) == score(hand.cards.filter(matters)) }
  claim weight_of(pile, score, terms) == weight_of(pile.filter(matters), score, terms)

  ignored = pile.filter(card => not matters(card))
  tallies_multiply(pile, [], matters, score, score, _ => 1, terms)
  tally_of_ones(ignored, [], _ => 1, terms)
  kept = tally(pile.filter(matters), [], score, terms)
  laws.product_associates(kept, binomial(ignored.size, terms), binomial(-pile.size, terms), terms)
  laws.exponents_add(ignored.size, -pile.size, terms)
}

pub proof fn tally_from_weight(pile: [Card], score: fn([Card]) -> Int, terms: Int) {
  require terms >= 0
  claim product(weight_of(pile, score, terms), binomial(pile.size, terms), terms)
    == tally(pile, [], score, terms)

  laws.product_associates(
    tally(pile, [], score, terms),
    binomial(-pile.size, terms),
    binomial(pile.size, terms),
    terms,
  )
  laws.product_commutes(binomial(-pile.size, terms), binomial(pile.size, terms), terms)
  laws.exponents_add(pile.size, -pile.size, terms)
  laws.product_with_one(tally(pile, [], score, terms), terms)
}

// To multiply by a score that looks at other cards, multiply the tally by that score's weight.
pub proof fn tally_times_weight(
  pile: [Card],
  is_picked: fn(Card) -> Bool,
  both: fn([Card]) -> Int,
  picked: fn([Card]) -> Int,
  others: fn([Card]) -> Int,
  terms: Int,
) {
  require terms >= 0
  require every hand: Hand { both(hand.cards) == picked(hand.cards) * others(hand.cards) }
  require every hand: Hand { picked(hand.cards) == picked(hand.cards.filter(is_picked)) }
  require every hand: Hand {
    others(hand.cards) == others(hand.cards.filter(card => not is_picked(card)))
  }

  claim tally(pile, [], both, terms)
    == product(tally(pile, [], others, terms), weight_of(pile, picked, terms), terms)

  own = pile.filter(is_picked)
  left = tally(own, [], picked, terms)
  right = tally(pile.filter(card => not is_picked(card)), [], others, terms)
  tallies_multiply(pile, [], is_picked, both, picked, others, terms)
  tallies_multiply(pile, [], is_picked, others, _ => 1, others, terms)
  tally_of_ones(own, [], _ => 1, terms)
  weight_without_ignored(pile, is_picked, picked, terms)
  tally_from_weight(own, picked, terms)
  weight = weight_of(own, picked, terms)
  laws.product_associates(weight, binomial(own.size, terms), right, terms)
  laws.product_commutes(weight, tally(pile, [], others, terms), terms)
}
