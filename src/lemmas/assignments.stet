// How the needs that a hand can meet within its limits relate to each other.
import ../deck { Card, Limit, Need }
import ../hands { after_giving, is_playable, is_wanted }
import ./rooms { Room, card_profile, has_single_limits, profile_of }

// Whether some assignment meets every need, and the cards that it uses fit in the room.
pub spec fn can_meet(hand: [Card], needs: [Need], room: Room) -> Bool {
  decreases hand.size

  card = hand.last() else return every need in needs { need.count == 0 }
  rest = hand[..hand.size - 1]
  can_meet(rest, needs, room)
    or (room.after(card).is_kept() and any at in 0..needs.size {
      is_wanted(card, needs[at]) and can_meet(rest, after_giving(needs, at), room.after(card))
    })
}

// The need that a hand gives its last card to, if it can't do without that card.
pub spec fn need_served(hand: [Card], needs: [Need], room: Room) -> Int {
  opaque

  require hand.size > 0,
    can_meet(hand, needs, room),
    not can_meet(hand[..hand.size - 1], needs, room)
  claim 0 <= result < needs.size and is_wanted(hand[hand.size - 1], needs[result])
  claim can_meet(
    hand[..hand.size - 1],
    after_giving(needs, result),
    room.after(hand[hand.size - 1]),
  )

  range_list(0, needs.size).find_where(at => {
    is_wanted(hand[hand.size - 1], needs[at])
      and can_meet(hand[..hand.size - 1], after_giving(needs, at), room.after(hand[hand.size - 1]))
  }) else 0
}

pub spec fn can_fill_one_of(card: Card, needs: [Need]) -> Bool {
  any need in needs { card.roles.has(need.role) }
}

// The limits make no difference to a hand that's within them.
pub proof fn limits_leave_room(hand: [Card], needs: [Need], room: Room) {
  require room.holds(hand)
  decreases hand.size
  claim can_meet(hand, needs, room) == is_playable(hand, needs)

  if hand.last() is some(card) {
    rest = hand[..hand.size - 1]
    limits_leave_room(rest, needs, room)
    prove every at in 0..needs.size {
      if needs[at].count > 0 {
        can_meet(rest, after_giving(needs, at), room.after(card))
          == is_playable(rest, after_giving(needs, at))
      }
    } by {
      limits_leave_room(rest, after_giving(needs, at), room.after(card))
    }
  }
}

pub proof fn no_limits_leave_room(hand: [Card], needs: [Need]) {
  claim can_meet(hand, needs, Room.under([])) == is_playable(hand, needs)

  limits_leave_room(hand, needs, Room.under([]))
}

pub proof fn needs_fit_in_capacity(hand: [Card], needs: [Need], room: Room) {
  require can_meet(hand, needs, room), room.is_kept(), has_single_limits(hand, room.limits)
  decreases hand.size
  claim needs.sum(need => need.count) <= room.capacity(hand)

  if hand.last() is some(card) {
    rest = hand[..hand.size - 1]
    if can_meet(rest, needs, room) {
      needs_fit_in_capacity(rest, needs, room)
    } else {
      at = need_served(hand, needs, room)
      needs_fit_in_capacity(rest, after_giving(needs, at), room.after(card))
    }
  }
}

// Whether each need of `fewer` that asks for a card is one of `needs`, in any order.
pub spec fn is_among(fewer: [Need], needs: [Need]) -> Bool {
  every need in fewer {
    need.count == 0 or fewer.count_of(need) <= needs.count_of(need)
  }
}

// Whether each limit leaves as much in `other` as in `room`, or enough for the whole hand.
pub spec fn is_as_roomy(other: Room, room: Room, hand: [Card]) -> Bool {
  profile = profile_of(hand, room.limits)
  other.limits == room.limits
    and other.left.a >= min(room.left.a, profile.a)
    and other.left.b >= min(room.left.b, profile.b)
    and other.left.c >= min(room.left.c, profile.c)
    and other.left.d >= min(room.left.d, profile.d)
}

pub proof fn other_room_will_do(hand: [Card], needs: [Need], room: Room, other: Room) {
  require can_meet(hand, needs, room), is_as_roomy(other, room, hand)
  decreases hand.size
  claim can_meet(hand, needs, other)

  if hand.last() is some(card) {
    rest = hand[..hand.size - 1]
    if can_meet(rest, needs, room) {
      other_room_will_do(rest, needs, room, other)
    } else {
      at = need_served(hand, needs, room)
      other_room_will_do(rest, after_giving(needs, at), room.after(card), other.after(card))
    }
  }
}

pub proof fn fewer_needs_are_met(hand: [Card], fewer: [Need], needs: [Need], room: Room) {
  require can_meet(hand, needs, room), is_among(fewer, needs)
  decreases hand.size
  claim can_meet(hand, fewer, room)

  if hand.last() is some(card) {
    rest = hand[..hand.size - 1]
    if can_meet(rest, needs, room) {
      fewer_needs_are_met(rest, fewer, needs, room)
    } else {
      at = need_served(hand, needs, room)
      left = after_giving(needs, at)
      if fewer.find(needs[at]) is some(twin) {
        fewer_left = after_giving(fewer, twin)
        fewer_needs_are_met(rest, fewer_left, left, room.after(card))
      } else {
        fewer_needs_are_met(rest, fewer, left, room.after(card))
        other_room_will_do(rest, fewer, room.after(card), room)
      }
    }
  }
}

pub spec fn share_a_limit(x: Card, y: Card, limits: [Limit]) -> Bool {
  both = card_profile(x, limits).plus(card_profile(y, limits))
  both.a == 2 or both.b == 2 or both.c == 2 or both.d == 2
}

// Keeping a card leaves as much room for needs whose cards share no limit with it.
proof fn card_is_not_in_the_way(hand: [Card], needs: [Need], room: Room, kept: Card) {
  require can_meet(hand, needs, room), room.after(kept).is_kept()
  require every card in hand {
    not (can_fill_one_of(card, needs) and share_a_limit(card, kept, room.limits))
  }

  decreases hand.size
  claim can_meet(hand, needs, room.after(kept))

  if hand.last() is some(card) {
    rest = hand[..hand.size - 1]
    if can_meet(rest, needs, room) {
      card_is_not_in_the_way(rest, needs, room, kept)
    } else {
      at = need_served(hand, needs, room)
      card_is_not_in_the_way(rest, after_giving(needs, at), room.after(card), kept)
    }
  }
}

// Whether two lists of needs compete for none of these cards, and for the room under no limit.
pub spec fn are_separate(cards: [Card], a: [Need], b: [Need], limits: [Limit]) -> Bool {
  every x in cards {
    if can_fill_one_of(x, a) {
      not can_fill_one_of(x, b)
        and every y in cards { not (can_fill_one_of(y, b) and share_a_limit(x, y, limits)) }
    }
  }
}

proof fn separate_needs_are_met(hand: [Card], a: [Need], b: [Need], room: Room) {
  require can_meet(hand, a, room), can_meet(hand, b, room), are_separate(hand, a, b, room.limits)
  decreases hand.size
  claim can_meet(hand, a + b, room)

  if hand.last() is some(last) {
    rest = hand[..hand.size - 1]
    if not can_meet(rest, a, room) {
      at = need_served(hand, a, room)
      card_is_not_in_the_way(rest, b, room, last)
      separate_needs_are_met(rest, after_giving(a, at), b, room.after(last))
    } else if not can_meet(rest, b, room) {
      at = need_served(hand, b, room)

      // As above, the card that `b` takes leaves `a` all the room that it needs.
      card_is_not_in_the_way(rest, a, room, last)
      separate_needs_are_met(rest, a, after_giving(b, at), room.after(last))
    } else {
      separate_needs_are_met(rest, a, b, room)
    }
  }
}

pub proof fn separate_needs_are_independent(hand: [Card], a: [Need], b: [Need], room: Room) {
  require are_separate(hand, a, b, room.limits)
  claim can_meet(hand, a + b, room) == (can_meet(hand, a, room) and can_meet(hand, b, room))

  if can_meet(hand, a + b, room) {
    fewer_needs_are_met(hand, a, a + b, room)
    fewer_needs_are_met(hand, b, a + b, room)
  }

  if can_meet(hand, a, room) and can_meet(hand, b, room) {
    separate_needs_are_met(hand, a, b, room)
  }
}

pub proof fn useless_cards_are_ignored(
  hand: [Card],
  needs: [Need],
  room: Room,
  is_kept: fn(Card) -> Bool,
) {
  require every card in hand { is_kept(card) or not can_fill_one_of(card, needs) }
  decreases hand.size
  claim can_meet(hand.filter(is_kept), needs, room) == can_meet(hand, needs, room)

  if hand.last() is some(last) {
    rest = hand[..hand.size - 1]
    useless_cards_are_ignored(rest, needs, room, is_kept)
    if is_kept(last) {
      prove every at in 0..needs.size {
        if needs[at].count > 0 {
          can_meet(rest.filter(is_kept), after_giving(needs, at), room.after(last))
            == can_meet(rest, after_giving(needs, at), room.after(last))
        }
      } by {
        useless_cards_are_ignored(rest, after_giving(needs, at), room.after(last), is_kept)
      }
    }
  }
}
