// The order of the cards, of a card's roles, of the needs and of the limits never changes the
// count. This also checks `is_playable` itself, which takes the cards in order.
import ../deck { Card, Limit, Need }
import ../hands {
  after_giving, can_keep, hands_of, is_playable, is_wanted, is_within, pile_of, playable_count,
}
import ./keeping
import ./piles

pub proof fn order_of_needs_is_ignored(
  cards: [Card],
  a: [Need],
  b: [Need],
  limits: [Limit],
  dealt: Int,
  kept: Int,
) {
  require is_permutation(a, b)
  claim playable_count(cards, a, limits, dealt, kept)
    == playable_count(cards, b, limits, dealt, kept)

  keeping.easier_rules_count_more(cards, a, limits, b, limits, dealt, kept)
  keeping.easier_rules_count_more(cards, b, limits, a, limits, dealt, kept)
}

pub proof fn order_of_limits_is_ignored(
  cards: [Card],
  needs: [Need],
  a: [Limit],
  b: [Limit],
  dealt: Int,
  kept: Int,
) {
  require is_permutation(a, b)
  claim playable_count(cards, needs, a, dealt, kept) == playable_count(cards, needs, b, dealt, kept)

  keeping.easier_rules_count_more(cards, needs, a, needs, b, dealt, kept)
  keeping.easier_rules_count_more(cards, needs, b, needs, a, dealt, kept)
}

pub proof fn order_of_roles_is_ignored(
  a: [Card],
  b: [Card],
  needs: [Need],
  limits: [Limit],
  dealt: Int,
  kept: Int,
) {
  require a.size == b.size
  require every at, card in a {
    card.copies == b[at].copies and is_permutation(card.roles, b[at].roles)
  }

  claim playable_count(a, needs, limits, dealt, kept)
    == playable_count(b, needs, limits, dealt, kept)

  piles_are_alike(a, b)
  prove every pair: Pair {
    if are_alike(pair.a, pair.b) {
      can_keep(pair.a, needs, limits, kept) == can_keep(pair.b, needs, limits, kept)
    }
  } by {
    alike_hand_can_keep(pair.a, pair.b, needs, limits, kept)
  }

  alike_piles_deal_alike(
    pile_of(a),
    [],
    pile_of(b),
    [],
    hand => can_keep(hand, needs, limits, kept),
    dealt,
  )
}

pub proof fn order_of_cards_is_ignored(
  a: [Card],
  b: [Card],
  needs: [Need],
  limits: [Limit],
  dealt: Int,
  kept: Int,
) {
  require is_permutation(a, b)
  claim playable_count(a, needs, limits, dealt, kept)
    == playable_count(b, needs, limits, dealt, kept)

  prove every card in pile_of(a) + pile_of(b) {
    pile_of(a).count_of(card) == pile_of(b).count_of(card)
  } by {
    piles.copies_in_pile(a, card)

    // The other deck lists the card as often, so its pile has as many.
    piles.copies_in_pile(b, card)
  }

  prove every swap: Swap {
    can_keep(swap.first(), needs, limits, kept) == can_keep(swap.second(), needs, limits, kept)
  } by {
    swapped_hand_can_keep(swap, needs, limits, kept)
  }

  shuffled_pile_deals_alike(
    pile_of(a),
    pile_of(b),
    [],
    hand => can_keep(hand, needs, limits, kept),
    dealt,
  )
}

// The number of ways to make `held` a good hand, by adding `size` cards from the pile.
spec fn ways(pile: [Card], held: [Card], is_good: fn([Card]) -> Bool, size: Int) -> Int {
  hands_of(pile, size).count(hand => is_good(hand + held))
}

proof fn ways_with_last_card(pile: [Card], held: [Card], is_good: fn([Card]) -> Bool, size: Int) {
  claim ways(pile, held, is_good, size)
    == if pile.last() is some(card) {
      ways(pile[..pile.size - 1], held, is_good, size)
        + ways(pile[..pile.size - 1], [card] + held, is_good, size - 1)
    } else {
      Int(size == 0 and is_good(held))
    }
}

// Whether the cards at each position have the same roles, in any order.
spec fn are_alike(a: [Card], b: [Card]) -> Bool {
  a.size == b.size and every at, card in a { is_permutation(card.roles, b[at].roles) }
}

spec data Pair { a: List<Card>, b: List<Card> }

proof fn piles_are_alike(a: [Card], b: [Card]) {
  require are_alike(a, b), every at, card in a { card.copies == b[at].copies }
  decreases a.size
  claim are_alike(pile_of(a), pile_of(b))

  if a.size > 0 { piles_are_alike(a[..a.size - 1], b[..b.size - 1]) }
}

proof fn alike_hand_is_playable(a: [Card], b: [Card], needs: [Need]) {
  require are_alike(a, b)
  decreases a.size
  claim is_playable(a, needs) == is_playable(b, needs)

  if a.size > 0 {
    last = a.size - 1
    alike_hand_is_playable(a[..last], b[..last], needs)
    prove every at, need in needs {
      a[last].roles.has(need.role) == b[last].roles.has(need.role)
        and if need.count > 0 {
          is_playable(a[..last], after_giving(needs, at))
            == is_playable(b[..last], after_giving(needs, at))
        }
    } by {
      if need.count > 0 {
        alike_hand_is_playable(a[..last], b[..last], after_giving(needs, at))
      }
    }
  }
}

proof fn alike_piles_deal_alike(
  a: [Card],
  a_held: [Card],
  b: [Card],
  b_held: [Card],
  is_good: fn([Card]) -> Bool,
  size: Int,
) {
  require are_alike(a, b), are_alike(a_held, b_held)
  require every pair: Pair {
    if are_alike(pair.a, pair.b) { is_good(pair.a) == is_good(pair.b) }
  }

  decreases a.size
  claim ways(a, a_held, is_good, size) == ways(b, b_held, is_good, size)

  if a.size > 0 {
    last = a.size - 1
    alike_piles_deal_alike(a[..last], a_held, b[..last], b_held, is_good, size)
    alike_piles_deal_alike(
      a[..last],
      [a[last]] + a_held,
      b[..last],
      [b[last]] + b_held,
      is_good,
      size - 1,
    )
  } else {
    pair = Pair { a: a_held, b: b_held }
    prove is_good(pair.a) == is_good(pair.b)
  }
}

proof fn alike_hand_is_within(a: [Card], b: [Card], limit: Limit) {
  require are_alike(a, b)
  decreases a.size
  claim a.count(card => card.roles.has(limit.role)) == b.count(card => card.roles.has(limit.role))

  if a.size > 0 {
    alike_hand_is_within(a[..a.size - 1], b[..b.size - 1], limit)
  }
}

spec fn meets_every_rule(kept: [Card], needs: [Need], limits: [Limit]) -> Bool {
  is_within(kept, limits) and is_playable(kept, needs)
}

proof fn keeping_is_a_way(hand: [Card], needs: [Need], limits: [Limit], size: Int) {
  claim can_keep(hand, needs, limits, size)
    == (ways(hand, [], kept => meets_every_rule(kept, needs, limits), size) > 0)
}

proof fn alike_hand_can_keep(a: [Card], b: [Card], needs: [Need], limits: [Limit], size: Int) {
  require are_alike(a, b)
  claim can_keep(a, needs, limits, size) == can_keep(b, needs, limits, size)

  prove every pair: Pair {
    if are_alike(pair.a, pair.b) {
      meets_every_rule(pair.a, needs, limits) == meets_every_rule(pair.b, needs, limits)
    }
  } by {
    alike_hand_is_playable(pair.a, pair.b, needs)
    prove every limit in limits {
      pair.a.count(card => card.roles.has(limit.role))
        == pair.b.count(card => card.roles.has(limit.role))
    } by {
      alike_hand_is_within(pair.a, pair.b, limit)
    }
  }

  alike_piles_deal_alike(a, [], b, [], kept => meets_every_rule(kept, needs, limits), size)
  keeping_is_a_way(a, needs, limits, size)

  // The other hand has as many choices that meet every rule, so it has one if this hand does.
  keeping_is_a_way(b, needs, limits, size)
}

// Two hands that differ only in the order of two neighbors.
spec data Swap { before: List<Card>, x: Card, y: Card, after: List<Card> }

spec fn Swap.first(self) -> [Card] { @before + [@x, @y] + @after }
spec fn Swap.second(self) -> [Card] { @before + [@y, @x] + @after }

// Two neighbors can change places, and keep the needs that they were given to.
proof fn neighbors_swap(before: [Card], x: Card, y: Card, after: [Card], needs: [Need]) {
  require is_playable(before + [x, y] + after, needs)
  decreases after.size
  claim is_playable(before + [y, x] + after, needs)

  hand = before + [x, y] + after
  rest = hand[..hand.size - 1]
  if after.size > 0 {
    fewer = after[..after.size - 1]
    prove (before + [y, x] + after)[..hand.size - 1] == before + [y, x] + fewer
    if is_playable(rest, needs) {
      neighbors_swap(before, x, y, fewer, needs)
    } else {
      neighbors_swap(before, x, y, fewer, after_giving(needs, need_given_last_card(hand, needs)))
    }
  } else {
    prove rest == before + [x] and rest[..before.size] == before
    prove (before + [y, x] + after)[..hand.size - 1] == before + [y]
      and (before + [y])[..before.size] == before
    if not is_playable(rest, needs) {
      for_y = need_given_last_card(hand, needs)
      left = after_giving(needs, for_y)
      if is_playable(before, left) {
        prove is_playable(before + [y], needs)
      } else {
        for_x = need_given_last_card(rest, left)
        prove after_giving(after_giving(needs, for_x), for_y) == after_giving(left, for_x)
        prove is_playable(before + [y], after_giving(needs, for_x))
      }
    }
  }
}

proof fn held_cards_swap(
  pile: [Card],
  x: Card,
  y: Card,
  held: [Card],
  is_good: fn([Card]) -> Bool,
  size: Int,
) {
  require every swap: Swap { is_good(swap.first()) == is_good(swap.second()) }
  claim ways(pile, [x] + ([y] + held), is_good, size)
    == ways(pile, [y] + ([x] + held), is_good, size)

  prove every hand in hands_of(pile, size) {
    is_good(hand + ([x] + ([y] + held))) == is_good(hand + ([y] + ([x] + held)))
  } by {
    swap = Swap { before: hand, x, y, after: held }
    prove swap.first() == hand + ([x] + ([y] + held))
      and swap.second() == hand + ([y] + ([x] + held))
  }
}

// Any card of the pile can be the one that's decided on first.
proof fn ways_with_any_card(
  pile: [Card],
  at: Int,
  held: [Card],
  is_good: fn([Card]) -> Bool,
  size: Int,
) {
  require 0 <= at < pile.size
  require every swap: Swap { is_good(swap.first()) == is_good(swap.second()) }
  decreases pile.size
  claim ways(pile, held, is_good, size)
    == ways(pile.without(at), held, is_good, size)
      + ways(pile.without(at), [pile[at]] + held, is_good, size - 1)

  last = pile.size - 1
  ways_with_last_card(pile, held, is_good, size)
  if at < last {
    others = pile.without(at)
    ways_with_any_card(pile[..last], at, held, is_good, size)
    ways_with_any_card(pile[..last], at, [pile[last]] + held, is_good, size - 1)
    held_cards_swap(others[..last - 1], pile[at], pile[last], held, is_good, size - 2)
  }
}

proof fn shuffled_pile_deals_alike(
  a: [Card],
  b: [Card],
  held: [Card],
  is_good: fn([Card]) -> Bool,
  size: Int,
) {
  require is_permutation(a, b)
  require every swap: Swap { is_good(swap.first()) == is_good(swap.second()) }
  decreases a.size
  claim ways(a, held, is_good, size) == ways(b, held, is_good, size)

  if a.last() is some(card) {
    permutation_has_same_items(a, b)
    at = b.find(card) else 0
    rest = a[..a.size - 1]
    ways_with_last_card(a, held, is_good, size)
    ways_with_any_card(b, at, held, is_good, size)
    shuffled_pile_deals_alike(rest, b.without(at), held, is_good, size)
    shuffled_pile_deals_alike(rest, b.without(at), [card] + held, is_good, size - 1)
  }
}

proof fn swapped_hand_can_keep(hands: Swap, needs: [Need], limits: [Limit], size: Int) {
  claim can_keep(hands.first(), needs, limits, size)
    == can_keep(hands.second(), needs, limits, size)

  prove every swap: Swap {
    meets_every_rule(swap.first(), needs, limits) == meets_every_rule(swap.second(), needs, limits)
  } by {
    if is_playable(swap.first(), needs) {
      neighbors_swap(swap.before, swap.x, swap.y, swap.after, needs)
    }

    if is_playable(swap.second(), needs) {
      neighbors_swap(swap.before, swap.y, swap.x, swap.after, needs)
    }

    prove is_within(swap.first(), limits) == is_within(swap.second(), limits)
  }

  shuffled_pile_deals_alike(
    hands.first(),
    hands.second(),
    [],
    kept => meets_every_rule(kept, needs, limits),
    size,
  )
  keeping_is_a_way(hands.first(), needs, limits, size)
  keeping_is_a_way(hands.second(), needs, limits, size)
}

// The need that a playable hand gives its last card to, if it can't do without that card.
spec fn need_given_last_card(hand: [Card], needs: [Need]) -> Int {
  opaque

  require hand.size > 0, is_playable(hand, needs), not is_playable(hand[..hand.size - 1], needs)
  claim 0 <= result < needs.size and is_wanted(hand[hand.size - 1], needs[result])
  claim is_playable(hand[..hand.size - 1], after_giving(needs, result))

  range_list(0, needs.size).find_where(at => {
    is_wanted(hand[hand.size - 1], needs[at])
      and is_playable(hand[..hand.size - 1], after_giving(needs, at))
  }) else 0
}
