// Facts about a pile of cards, whatever the needs and the limits are.
import ../algebra { choose }
import ../deck { Card }
import ../hands { hands_of, pile_of }

pub proof fn pile_has_only_copies(cards: [Card]) {
  claim every card in pile_of(cards) { card.copies > 0 and cards.has(card) }
}

pub proof fn copies_in_pile(cards: [Card], card: Card) {
  claim pile_of(cards).count_of(card) == cards.count_of(card) * card.copies

  if cards.last() is some(last) { copies_in_pile(cards[..cards.size - 1], card) }
}

pub proof fn hand_count_is_binomial(pile: [Card], size: Int) {
  decreases pile.size
  claim hands_of(pile, size).size == choose(pile.size, size)

  if pile.size > 0 {
    hand_count_is_binomial(pile[..pile.size - 1], size)
    hand_count_is_binomial(pile[..pile.size - 1], size - 1)
  }
}

pub proof fn filter_commutes_with_pile(cards: [Card], is_picked: fn(Card) -> Bool) {
  claim pile_of(cards.filter(is_picked)) == pile_of(cards).filter(is_picked)

  if cards.last() is some(card) {
    rest = cards[..cards.size - 1]
    copies = range_list(0, card.copies).map(_ => card)
    filter_commutes_with_pile(rest, is_picked)
    prove pile_of(cards).filter(is_picked)
      == pile_of(rest).filter(is_picked) + copies.filter(is_picked)
    if is_picked(card) {
      prove copies.filter(is_picked) == copies
      prove cards.filter(is_picked) == rest.filter(is_picked) + [card]
      prove pile_of(rest.filter(is_picked) + [card]) == pile_of(rest.filter(is_picked)) + copies
    } else {
      prove copies.filter(is_picked) == []
      prove cards.filter(is_picked) == rest.filter(is_picked)
    }
  }
}

pub proof fn filters_combine(
  pile: [Card],
  first: fn(Card) -> Bool,
  second: fn(Card) -> Bool,
  both: fn(Card) -> Bool,
) {
  require every card in pile { both(card) == (first(card) and second(card)) }
  claim pile.filter(first).filter(second) == pile.filter(both)

  if pile.size > 0 { filters_combine(pile[..pile.size - 1], first, second, both) }
}
