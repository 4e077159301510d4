// How the playable hands are built up from groups of needs that share no card.
import ../census { Scope }
import ../deck { Card, Limit, Need }
import ../hands { pile_of }
import ./assignments { are_separate, can_fill_one_of, can_meet, share_a_limit }
import ./idle { Factor }
import ./piles
import ./products { is_product, product_at }
import ./rooms { Profile, Room }
import ./tallies { Hand }
import ./terms { Term, agree, hands_at, is_proper }
import ./weights { is_scope_for, meeting }

pub spec fn needs_in(groups: [List<Need>]) -> [Need] { groups.flat_map(group => group) }

pub proof fn groups_are_no_larger(groups: [List<Need>]) {
  claim every group in groups { group.size <= needs_in(groups).size }

  if groups.size > 0 { groups_are_no_larger(groups[..groups.size - 1]) }
}

// The number of groups in which the card can fill a need.
pub spec fn groups_served(card: Card, groups: [List<Need>]) -> Int {
  groups.count(group => can_fill_one_of(card, group))
}

// The cards that can fill any of the needs.
pub spec fn own_cards(cards: [Card], needs: [Need]) -> [Card] {
  cards.filter(card => can_fill_one_of(card, needs))
}

// The hands that can meet the needs, of those that have only the needs' own cards.
pub spec fn own_meeting(pile: [Card], needs: [Need], limits: [Limit], room: Room) -> [Term] {
  opaque

  claim is_proper(result)

  meeting(own_cards(pile, needs), needs, limits, room)
}

pub proof fn meeting_no_needs(pile: [Card], limits: [Limit], room: Room, scope: Scope) {
  claim agree(terms.empty_hand(), own_meeting(pile, [], limits, room), scope)
}

spec fn score_apart(hand: [Card], a: [Need], b: [Need], room: Room) -> Int {
  Int(can_meet(own_cards(hand, a), a, room)) * Int(can_meet(own_cards(hand, b), b, room))
}

proof fn hand_scores_apart(pile: [Card], hand: [Card], a: [Need], b: [Need], room: Room) {
  require are_separate(pile, a, b, room.limits), hand.all(card => pile.has(card))
  claim score_apart(hand, a, b, room) == Int(can_meet(hand, a + b, room))

  assignments.useless_cards_are_ignored(hand, a, room, card => can_fill_one_of(card, a))

  // The same goes for `b`.
  assignments.useless_cards_are_ignored(hand, b, room, card => can_fill_one_of(card, b))
  assignments.separate_needs_are_independent(hand, a, b, room)
}

proof fn separate_needs_multiply(
  pile: [Card],
  a: [Need],
  b: [Need],
  limits: [Limit],
  room: Room,
  profile: Profile,
) {
  require are_separate(pile, a, b, room.limits)
  claim hands_at(own_meeting(pile, a + b, limits, room), profile)
    == product_at(own_meeting(pile, a, limits, room), own_meeting(pile, b, limits, room), profile)

  both = a + b
  own = own_cards(pile, both)

  prove every hand: Hand {
    if hand.cards.all(card => pile.has(card)) {
      score_apart(hand.cards, a, b, room) == Int(can_meet(hand.cards, both, room))
    }
  } by {
    hand_scores_apart(pile, hand.cards, a, b, room)
  }

  weights.score_tells_meeting(
    own,
    both,
    limits,
    room,
    card => pile.has(card),
    hand => score_apart(hand, a, b, room),
  )
  piles.filters_combine(
    pile,
    card => can_fill_one_of(card, both),
    card => can_fill_one_of(card, a),
    card => can_fill_one_of(card, a),
  )
  piles.filters_combine(
    pile,
    card => can_fill_one_of(card, both),
    card => can_fill_one_of(card, b),
    card => can_fill_one_of(card, b),
  )
  tallies.tallies_multiply(
    own,
    [],
    limits,
    card => can_fill_one_of(card, a),
    card => can_fill_one_of(card, b),
    hand => score_apart(hand, a, b, room),
    hand => Int(can_meet(hand, a, room)),
    hand => Int(can_meet(hand, b, room)),
    profile,
  )
}

// Whether the link has every role of every card in the deck that counts toward the limit.
pub spec fn is_link_of(link: Card, limit: Limit, cards: [Card]) -> Bool {
  link.copies > 0 and every card in cards {
    if card.copies > 0 and card.roles.has(limit.role) {
      every role in card.roles { link.roles.has(role) }
    }
  }
}

// Whether no card serves two groups, and nor do any two that share a limit.
spec fn are_unlinked(cards: [Card], links: [Card], groups: [List<Need>], limits: [Limit]) -> Bool {
  links.size == limits.size
    and every at, link in links {
      is_link_of(link, limits[at], cards) and groups_served(link, groups) <= 1
    }
    and every card in cards { card.copies == 0 or groups_served(card, groups) <= 1 }
}

proof fn serves_one_side(card: Card, groups: [List<Need>], at: Int) {
  require 0 <= at < groups.size, groups_served(card, groups) <= 1
  claim not (can_fill_one_of(card, needs_in(groups[..at])) and can_fill_one_of(card, groups[at]))
}

proof fn rivals_serve_one_side(
  cards: [Card],
  links: [Card],
  groups: [List<Need>],
  limits: [Limit],
  at: Int,
  x: Card,
  y: Card,
) {
  require 0 <= at < groups.size, are_unlinked(cards, links, groups, limits)
  require cards.has(x), x.copies > 0, cards.has(y), y.copies > 0, share_a_limit(x, y, limits)
  claim not (can_fill_one_of(x, needs_in(groups[..at])) and can_fill_one_of(y, groups[at]))

  shared = limits.find_where(limit => x.roles.has(limit.role) and y.roles.has(limit.role))
  if shared is some(index) {
    // That limit's link has the roles of both cards.
    serves_one_side(links[index], groups, at)
  }
}

proof fn next_group_is_separate(
  cards: [Card],
  links: [Card],
  groups: [List<Need>],
  limits: [Limit],
  at: Int,
) {
  require 0 <= at < groups.size, are_unlinked(cards, links, groups, limits)
  claim are_separate(pile_of(cards), needs_in(groups[..at]), groups[at], limits)

  piles.pile_has_only_copies(cards)
  prove every x in pile_of(cards) {
    if can_fill_one_of(x, needs_in(groups[..at])) {
      not can_fill_one_of(x, groups[at]) and every y in pile_of(cards) {
        not (can_fill_one_of(y, groups[at]) and share_a_limit(x, y, limits))
      }
    }
  } by {
    serves_one_side(x, groups, at)
    prove every y in pile_of(cards) {
      not (can_fill_one_of(y, groups[at]) and share_a_limit(x, y, limits))
    } by {
      if share_a_limit(x, y, limits) {
        rivals_serve_one_side(cards, links, groups, limits, at, x, y)
      }
    }
  }
}

// Whether no group competes with those before it, for a card or for the room under a limit.
pub spec fn are_independent(groups: [List<Need>], cards: [Card], limits: [Limit]) -> Bool {
  every at, group in groups {
    are_separate(pile_of(cards), needs_in(groups[..at]), group, limits)
  }
}

pub proof fn unlinked_groups_are_independent(
  cards: [Card],
  links: [Card],
  groups: [List<Need>],
  limits: [Limit],
) {
  require are_unlinked(cards, links, groups, limits)
  claim are_independent(groups, cards, limits)

  prove every at, group in groups {
    are_separate(pile_of(cards), needs_in(groups[..at]), group, limits)
  } by {
    next_group_is_separate(cards, links, groups, limits, at)
  }
}

// `done` is for the groups before the one at `at`, and `next` for that one.
pub proof fn meeting_with_next_group(
  cards: [Card],
  groups: [List<Need>],
  at: Int,
  limits: [Limit],
  room: Room,
  scope: Scope,
  done: [Term],
  next: [Term],
) {
  require 0 <= at < groups.size, are_independent(groups, cards, room.limits), is_proper(done)
  require agree(done, own_meeting(pile_of(cards), needs_in(groups[..at]), limits, room), scope)
  require agree(
    next,
    meeting(pile_of(own_cards(cards, groups[at])), groups[at], limits, room),
    scope,
  )
  claim is_product(
    own_meeting(pile_of(cards), needs_in(groups[..at + 1]), limits, room),
    done,
    next,
    scope,
  )

  pile = pile_of(cards)
  earlier = needs_in(groups[..at])
  group = groups[at]
  piles.filter_commutes_with_pile(cards, card => can_fill_one_of(card, group))
  prove every profile: Profile {
    if scope.has(profile) {
      hands_at(own_meeting(pile, earlier + group, limits, room), profile)
        == product_at(done, next, profile)
    }
  } by {
    separate_needs_multiply(pile, earlier, group, limits, room, profile)
    products.products_agree(
      done,
      next,
      own_meeting(pile, earlier, limits, room),
      own_meeting(pile, group, limits, room),
      scope,
      profile,
    )
  }
}

// `needs` are those that were met, in any order, and `idle` has the cards that can fill none.
pub proof fn meeting_with_idle_cards(
  cards: [Card],
  met: [Need],
  needs: [Need],
  idle: Factor,
  room: Room,
  scope: Scope,
  hands: [Term],
) {
  require is_permutation(met, needs), is_scope_for(scope, idle.limits)
  require idle.cards == pile_of(cards.filter(card => not can_fill_one_of(card, needs)))
  require idle.sign == 1, idle.count == scope.size_bound
  require agree(hands, own_meeting(pile_of(cards), met, idle.limits, room), scope)
  claim agree(idle.applied_to(hands), meeting(pile_of(cards), needs, idle.limits, room), scope)

  pile = pile_of(cards)
  permutation_has_same_items(met, needs)
  prove every card in pile { can_fill_one_of(card, met) == can_fill_one_of(card, needs) }
  prove own_cards(pile, met) == own_cards(pile, needs)
  prove every hand: Hand {
    can_meet(hand.cards, met, room) == can_meet(hand.cards, needs, room)
  } by {
    if can_meet(hand.cards, met, room) {
      assignments.fewer_needs_are_met(hand.cards, needs, met, room)
    }

    if can_meet(hand.cards, needs, room) {
      assignments.fewer_needs_are_met(hand.cards, met, needs, room)
    }
  }

  unfold own_meeting(pile, met, idle.limits, room)
  weights.score_tells_meeting(
    own_cards(pile, needs),
    needs,
    idle.limits,
    room,
    _ => true,
    hand => Int(can_meet(hand, met, room)),
  )
  prove every hand: Hand {
    can_meet(own_cards(hand.cards, needs), needs, room) == can_meet(hand.cards, needs, room)
  } by {
    assignments.useless_cards_are_ignored(
      hand.cards,
      needs,
      room,
      card => can_fill_one_of(card, needs),
    )
  }

  piles.filter_commutes_with_pile(cards, card => not can_fill_one_of(card, needs))
  idle.moves_idle_cards(
    hands,
    pile,
    card => can_fill_one_of(card, needs),
    hand => Int(can_meet(hand, needs, room)),
    scope,
  )
}
