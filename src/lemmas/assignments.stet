// How the needs that a hand can meet relate to each other.
import ../deck { Card, Need }
import ../hands { after_giving, is_playable }
import ./hall { need_served }

pub spec fn can_fill_one_of(card: Card, needs: [Need]) -> Bool {
  any need in needs { card.roles.has(need.role) }
}

pub proof fn playable_is_large_enough(hand: [Card], needs: [Need]) {
  require is_playable(hand, needs)
  decreases hand.size
  claim needs.sum(need => need.count) <= hand.size

  if hand.size > 0 {
    rest = hand[..hand.size - 1]
    if is_playable(rest, needs) {
      playable_is_large_enough(rest, needs)
    } else {
      playable_is_large_enough(rest, after_giving(needs, need_served(hand, needs)))
    }
  }
}

// Whether each need of `fewer` that asks for a card is one of `needs`, in any order.
pub spec fn is_among(fewer: [Need], needs: [Need]) -> Bool {
  every need in fewer {
    need.count == 0 or fewer.count_of(need) <= needs.count_of(need)
  }
}

pub proof fn fewer_needs_are_met(hand: [Card], fewer: [Need], needs: [Need]) {
  require is_playable(hand, needs), is_among(fewer, needs)
  decreases hand.size
  claim is_playable(hand, fewer)

  if hand.size > 0 {
    rest = hand[..hand.size - 1]
    if is_playable(rest, needs) {
      fewer_needs_are_met(rest, fewer, needs)
    } else {
      at = need_served(hand, needs)
      left = after_giving(needs, at)
      if fewer.find(needs[at]) is some(twin) {
        fewer_left = after_giving(fewer, twin)
        fewer_needs_are_met(rest, fewer_left, left)
      } else {
        fewer_needs_are_met(rest, fewer, left)
      }
    }
  }
}

// Needs that share none of the hand's cards don't compete for them.
proof fn separate_needs_are_met(hand: [Card], a: [Need], b: [Need]) {
  require is_playable(hand, a), is_playable(hand, b)
  require every card in hand { not (can_fill_one_of(card, a) and can_fill_one_of(card, b)) }
  decreases hand.size
  claim is_playable(hand, a + b)

  if hand.last() is some(last) {
    rest = hand[..hand.size - 1]
    if not is_playable(rest, a) {
      at = need_served(hand, a)
      separate_needs_are_met(rest, after_giving(a, at), b)
      prove after_giving(a + b, at) == after_giving(a, at) + b
    } else if not is_playable(rest, b) {
      at = need_served(hand, b)
      separate_needs_are_met(rest, a, after_giving(b, at))
    } else {
      separate_needs_are_met(rest, a, b)
    }
  }
}

pub proof fn separate_needs_are_independent(hand: [Card], a: [Need], b: [Need]) {
  require every card in hand { not (can_fill_one_of(card, a) and can_fill_one_of(card, b)) }
  claim is_playable(hand, a + b) == (is_playable(hand, a) and is_playable(hand, b))

  if is_playable(hand, a + b) {
    fewer_needs_are_met(hand, a, a + b)
    fewer_needs_are_met(hand, b, a + b)
  }

  if is_playable(hand, a) and is_playable(hand, b) { separate_needs_are_met(hand, a, b) }
}

pub proof fn useless_cards_are_ignored(hand: [Card], needs: [Need], is_kept: fn(Card) -> Bool) {
  require every card in hand { is_kept(card) or not can_fill_one_of(card, needs) }
  decreases hand.size
  claim is_playable(hand.filter(is_kept), needs) == is_playable(hand, needs)

  if hand.last() is some(last) {
    rest = hand[..hand.size - 1]
    useless_cards_are_ignored(rest, needs, is_kept)
    if is_kept(last) {
      prove every at in 0..needs.size {
        if needs[at].count > 0 {
          is_playable(rest.filter(is_kept), after_giving(needs, at))
            == is_playable(rest, after_giving(needs, at))
        }
      } by {
        useless_cards_are_ignored(rest, after_giving(needs, at), is_kept)
      }
    }
  }
}
