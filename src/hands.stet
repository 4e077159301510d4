// What the program has to count, in the spec's words, for claims to use. It deals every hand and
// tries every choice of cards to keep and every assignment. Nothing here is built into the program.
import ./deck { Card, Limit, Need }

// Every copy of every card. Copies count as different cards, so all hands of one size are equally
// likely.
pub spec fn pile_of(cards: [Card]) -> [Card] {
  claim result.size == cards.sum(card => card.copies)

  card = cards.last() else return []
  pile_of(cards[..cards.size - 1]) + range_list(0, card.copies).map(_ => card)
}

// Every way to choose `size` cards from the pile: those without its last card, and those with it.
pub spec fn hands_of(pile: [Card], size: Int) -> [List<Card>] {
  claim every hand in result { hand.size == size }

  card = pile.last() else return if size == 0 { [[]] } else { [] }
  rest = pile[..pile.size - 1]
  hands_of(rest, size) + hands_of(rest, size - 1).map(hand => hand + [card])
}

// Whether some assignment of the hand's cards meets every need. Each card in turn is left over, or
// is given to one need.
pub spec fn is_playable(hand: [Card], needs: [Need]) -> Bool {
  decreases hand.size

  card = hand.last() else return every need in needs { need.count == 0 }
  rest = hand[..hand.size - 1]
  is_playable(rest, needs) or any at in 0..needs.size {
    is_wanted(card, needs[at]) and is_playable(rest, after_giving(needs, at))
  }
}

pub spec fn is_wanted(card: Card, need: Need) -> Bool {
  need.count > 0 and card.roles.has(need.role)
}

// What's still needed once a card is given to the need at `at`.
pub spec fn after_giving(needs: [Need], at: Int) -> [Need] {
  require 0 <= at < needs.size, needs[at].count > 0

  needs.with_item_at(at, Need { role: needs[at].role, count: Size(needs[at].count - 1) })
}

pub spec fn is_within(kept: [Card], limits: [Limit]) -> Bool {
  every limit in limits {
    kept.count(card => card.roles.has(limit.role)) <= limit.count
  }
}

// Whether some one choice of `size` cards to keep is within every limit, and meets every need.
pub spec fn can_keep(hand: [Card], needs: [Need], limits: [Limit], size: Int) -> Bool {
  hands_of(hand, size).any(kept => is_within(kept, limits) and is_playable(kept, needs))
}

pub spec fn hand_count(cards: [Card], size: Int) -> Int { hands_of(pile_of(cards), size).size }

pub spec fn playable_count(
  cards: [Card],
  needs: [Need],
  limits: [Limit],
  dealt: Int,
  kept: Int,
) -> Int {
  hands_of(pile_of(cards), dealt).count(hand => can_keep(hand, needs, limits, kept))
}

// Whether no card has the roles of two limits. Cards can be put back only if that's so.
pub spec fn are_apart(cards: [Card], limits: [Limit]) -> Bool {
  every card in cards { limits.count(limit => card.roles.has(limit.role)) <= 1 }
}
