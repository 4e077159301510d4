// When a hand can keep a given number of cards. Beside an assignment that's within the limits, it
// can keep any other card that there's still room for.
import ../deck { Card, Limit, Need }
import ../hands {
  after_giving, can_keep, hands_of, is_playable, is_within, pile_of, playable_count,
}
import ./assignments { can_meet, need_served }
import ./rooms { Room, has_single_limits }

spec fn is_choice(kept: [Card], hand: [Card]) -> Bool {
  decreases hand.size

  card = hand.last() else return kept.size == 0
  rest = hand[..hand.size - 1]
  is_choice(kept, rest)
    or (kept.size > 0 and kept[kept.size - 1] == card and is_choice(kept[..kept.size - 1], rest))
}

proof fn hands_are_choices(kept: [Card], hand: [Card], size: Int) {
  decreases hand.size
  claim (any other in hands_of(hand, size) { other == kept })
    == (kept.size == size and is_choice(kept, hand))

  if hand.last() is some(card) {
    rest = hand[..hand.size - 1]
    hands_are_choices(kept, rest, size)
    if kept.size > 0 { hands_are_choices(kept[..kept.size - 1], rest, size - 1) }
  }
}

proof fn choice_is_no_larger(kept: [Card], hand: [Card]) {
  require is_choice(kept, hand)
  decreases hand.size
  claim kept.size < hand.size or kept == hand

  if hand.size > 0 {
    rest = hand[..hand.size - 1]
    if is_choice(kept, rest) {
      choice_is_no_larger(kept, rest)
    } else {
      choice_is_no_larger(kept[..kept.size - 1], rest)
    }
  }
}

proof fn whole_hand_is_a_choice(hand: [Card]) {
  claim is_choice(hand, hand)

  if hand.size > 0 { whole_hand_is_a_choice(hand[..hand.size - 1]) }
}

// The cards that a hand keeps, if it can.
spec fn kept_cards(hand: [Card], needs: [Need], limits: [Limit], size: Int) -> [Card] {
  opaque

  require can_keep(hand, needs, limits, size)
  claim any other in hands_of(hand, size) { other == result }
  claim is_within(result, limits) and is_playable(result, needs)

  choices = hands_of(hand, size)
  choices[choices.find_where(kept => is_within(kept, limits) and is_playable(kept, needs)) else 0]
}

// A hand that puts nothing back has just one choice, even if its cards have several limited roles.
pub proof fn keeping_every_card(hand: [Card], needs: [Need], limits: [Limit]) {
  claim can_keep(hand, needs, limits, hand.size)
    == (is_within(hand, limits) and is_playable(hand, needs))

  whole_hand_is_a_choice(hand)
  if can_keep(hand, needs, limits, hand.size) {
    kept = kept_cards(hand, needs, limits, hand.size)
    hands_are_choices(kept, hand, hand.size)
    choice_is_no_larger(kept, hand)
  }
}

proof fn hand_meets_what_choice_does(kept: [Card], hand: [Card], needs: [Need], room: Room) {
  require is_choice(kept, hand), can_meet(kept, needs, room)
  decreases hand.size
  claim can_meet(hand, needs, room)

  if hand.last() is some(card) {
    rest = hand[..hand.size - 1]
    if is_choice(kept, rest) {
      hand_meets_what_choice_does(kept, rest, needs, room)
    } else if can_meet(kept[..kept.size - 1], needs, room) {
      hand_meets_what_choice_does(kept[..kept.size - 1], rest, needs, room)
    } else {
      at = need_served(kept, needs, room)
      hand_meets_what_choice_does(
        kept[..kept.size - 1],
        rest,
        after_giving(needs, at),
        room.after(card),
      )
    }
  }
}

proof fn choice_fits_in_capacity(kept: [Card], hand: [Card], room: Room) {
  require is_choice(kept, hand), room.holds(kept), has_single_limits(hand, room.limits)
  decreases hand.size
  claim kept.size <= room.capacity(hand)

  if hand.last() is some(card) {
    rest = hand[..hand.size - 1]
    if is_choice(kept, rest) {
      choice_fits_in_capacity(kept, rest, room)
    } else {
      choice_fits_in_capacity(kept[..kept.size - 1], rest, room.after(card))
    }
  }
}

// A choice of `size` cards. It keeps the last card if a need wants it, or the others are too few.
spec fn choice_of(hand: [Card], needs: [Need], room: Room, size: Int) -> [Card] {
  decreases hand.size

  card = hand.last() else return []
  rest = hand[..hand.size - 1]
  if can_meet(hand, needs, room) and not can_meet(rest, needs, room) {
    left = after_giving(needs, need_served(hand, needs, room))
    return choice_of(rest, left, room.after(card), size - 1) + [card]
  }

  if size <= room.capacity(rest) { return choice_of(rest, needs, room, size) }
  choice_of(rest, needs, room.after(card), size - 1) + [card]
}

spec fn is_good_choice(kept: [Card], hand: [Card], needs: [Need], room: Room) -> Bool {
  is_choice(kept, hand) and room.holds(kept) and is_playable(kept, needs)
}

proof fn choice_is_good(hand: [Card], needs: [Need], room: Room, size: Int) {
  require can_meet(hand, needs, room), room.is_kept(), has_single_limits(hand, room.limits)
  require needs.sum(need => need.count) <= size <= room.capacity(hand)
  decreases hand.size
  claim choice_of(hand, needs, room, size).size == size
  claim is_good_choice(choice_of(hand, needs, room, size), hand, needs, room)

  if hand.last() is some(card) {
    rest = hand[..hand.size - 1]
    if not can_meet(rest, needs, room) {
      left = after_giving(needs, need_served(hand, needs, room))
      choice_is_good(rest, left, room.after(card), size - 1)
    } else if size <= room.capacity(rest) {
      choice_is_good(rest, needs, room, size)
    } else {
      assignments.needs_fit_in_capacity(rest, needs, room)
      assignments.other_room_will_do(rest, needs, room, room.after(card))
      choice_is_good(rest, needs, room.after(card), size - 1)
    }
  }
}

pub proof fn small_choice_is_bad(hand: [Card], needs: [Need], limits: [Limit], size: Int) {
  require size < needs.sum(need => need.count)
  claim not can_keep(hand, needs, limits, size)

  if can_keep(hand, needs, limits, size) {
    kept = kept_cards(hand, needs, limits, size)
    assignments.no_limits_leave_room(kept, needs)
    assignments.needs_fit_in_capacity(kept, needs, Room.under([]))
  }
}

pub proof fn keeping_some_cards(hand: [Card], needs: [Need], limits: [Limit], size: Int) {
  require limits.size <= 4, has_single_limits(hand, limits), needs.sum(need => need.count) <= size
  claim can_keep(hand, needs, limits, size)
    == (can_meet(hand, needs, Room.under(limits)) and size <= Room.under(limits).capacity(hand))

  room = Room.under(limits)
  if can_keep(hand, needs, limits, size) {
    kept = kept_cards(hand, needs, limits, size)
    hands_are_choices(kept, hand, size)
    rooms.within_has_no_excess(kept, limits)
    assignments.limits_leave_room(kept, needs, room)
    hand_meets_what_choice_does(kept, hand, needs, room)
    choice_fits_in_capacity(kept, hand, room)
  } else if can_meet(hand, needs, room) and size <= room.capacity(hand) {
    choice_is_good(hand, needs, room, size)
  }
}

// Whether every choice of `size` cards that's within `tight` is also within `loose`.
pub spec fn is_as_tight(tight: [Limit], loose: [Limit], size: Int) -> Bool {
  every limit in loose {
    limit.count >= size
      or any other in tight { other.role == limit.role and other.count <= limit.count }
  }
}

// A hand that's playable stays so with fewer needs, or with looser limits.
pub proof fn easier_rules_are_met(
  hand: [Card],
  needs: [Need],
  tight: [Limit],
  fewer: [Need],
  loose: [Limit],
  size: Int,
) {
  require assignments.is_among(fewer, needs), is_as_tight(tight, loose, size)
  claim if can_keep(hand, needs, tight, size) { can_keep(hand, fewer, loose, size) }

  if can_keep(hand, needs, tight, size) {
    kept = kept_cards(hand, needs, tight, size)
    assignments.no_limits_leave_room(kept, needs)
    assignments.fewer_needs_are_met(kept, fewer, needs, Room.under([]))
  }
}

pub proof fn easier_rules_count_more(
  cards: [Card],
  needs: [Need],
  tight: [Limit],
  fewer: [Need],
  loose: [Limit],
  dealt: Int,
  kept: Int,
) {
  require assignments.is_among(fewer, needs), is_as_tight(tight, loose, kept)
  claim playable_count(cards, needs, tight, dealt, kept)
    <= playable_count(cards, fewer, loose, dealt, kept)

  prove every hand in hands_of(pile_of(cards), dealt) {
    if can_keep(hand, needs, tight, kept) { can_keep(hand, fewer, loose, kept) }
  } by {
    easier_rules_are_met(hand, needs, tight, fewer, loose, kept)
  }
}

pub proof fn small_choices_count_nothing(
  cards: [Card],
  needs: [Need],
  limits: [Limit],
  dealt: Int,
  kept: Int,
) {
  require kept < needs.sum(need => need.count)
  claim playable_count(cards, needs, limits, dealt, kept) == 0

  prove every hand in hands_of(pile_of(cards), dealt) {
    not can_keep(hand, needs, limits, kept)
  } by {
    small_choice_is_bad(hand, needs, limits, kept)
  }
}
