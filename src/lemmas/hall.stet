// Hall's marriage theorem, as Rado extended it to limits: a hand can meet its needs within the
// limits exactly when no set of needs is short in it. A set has bit i set if it has need i.
import ../deck { Card, Limit, Need }
import ../hands { after_giving }
import ./assignments { can_meet, need_served }
import ./rooms { Profile, Room, card_profile, has_single_limits, no_cards }

// A set has room for 62 needs, so that the number of all sets still fits an Int.
pub spec fn is_set(set: Int) -> Bool { 0 <= set < 1 << 62 }

pub spec fn has_need(set: Int, at: Int) -> Bool {
  opaque

  is_set(set) and 0 <= at < 62 and (set >> at) & 1 == 1
}

pub spec fn is_subset(part: Int, set: Int) -> Bool {
  is_set(part) and is_set(set) and part & set == part
}

pub spec fn can_fill_any(card: Card, needs: [Need], set: Int) -> Bool {
  any at in 0..needs.size { has_need(set, at) and card.roles.has(needs[at].role) }
}

// How many cards the set's needs ask for together.
pub spec fn asked(needs: [Need], set: Int) -> Int {
  claim result >= 0

  need = needs.last() else return 0
  asked(needs[..needs.size - 1], set) + if has_need(set, needs.size - 1) { need.count } else { 0 }
}

// The hand's cards that can fill any need of the set.
pub spec fn offered(hand: [Card], needs: [Need], limits: [Limit], set: Int) -> Profile {
  claim result.is_possible()

  card = hand.last() else return no_cards()
  earlier = offered(hand[..hand.size - 1], needs, limits, set)
  if can_fill_any(card, needs, set) { earlier.plus(card_profile(card, limits)) } else { earlier }
}

// How many of those can be kept.
pub spec fn supplied(hand: [Card], needs: [Need], room: Room, set: Int) -> Int {
  fillers = offered(hand, needs, room.limits, set)
  fillers.size - fillers.excess(room.left)
}

// The set is short if this is above 0.
pub spec fn shortfall(hand: [Card], needs: [Need], room: Room, set: Int) -> Int {
  opaque

  asked(needs, set) - supplied(hand, needs, room, set)
}

pub proof fn needs_of_both(a: Int, b: Int, at: Int) {
  require is_set(a), is_set(b)
  claim has_need(a & b, at) == (has_need(a, at) and has_need(b, at))
  claim has_need(a | b, at) == (has_need(a, at) or has_need(b, at))
}

pub proof fn needs_with(set: Int, single: Int) {
  require is_set(set), 0 <= single < 62
  claim is_set(set | (1 << single))
  claim every at in 0..62 {
    has_need(set | (1 << single), at) == (has_need(set, at) or at == single)
  }
}

pub proof fn sets_overlap(a: Int, b: Int) {
  require is_set(a), is_set(b)
  claim (a & b != 0) == any at in 0..62 { has_need(a, at) and has_need(b, at) }
}

proof fn needs_without(set: Int, single: Int, at: Int) {
  require has_need(set, single)
  claim 0 <= (set ^ (1 << single)) < set
  claim has_need(set ^ (1 << single), at) == (has_need(set, at) and at != single)
}

proof fn asked_by_both(needs: [Need], a: Int, b: Int) {
  require is_set(a), is_set(b)
  claim asked(needs, a | b) + asked(needs, a & b) == asked(needs, a) + asked(needs, b)

  if needs.size > 0 {
    asked_by_both(needs[..needs.size - 1], a, b)
    needs_of_both(a, b, needs.size - 1)
  }
}

// Whether `a` has no more cards than `b` under any limit, or under none.
spec fn is_part_of(a: Profile, b: Profile) -> Bool {
  a.a <= b.a and a.b <= b.b and a.c <= b.c and a.d <= b.d and a.unlimited() <= b.unlimited()
}

proof fn offered_to_both(hand: [Card], needs: [Need], limits: [Limit], a: Int, b: Int) {
  require is_set(a), is_set(b), has_single_limits(hand, limits)
  claim is_part_of(
    offered(hand, needs, limits, a | b).plus(offered(hand, needs, limits, a & b)),
    offered(hand, needs, limits, a).plus(offered(hand, needs, limits, b)),
  )
  claim is_part_of(offered(hand, needs, limits, a & b), offered(hand, needs, limits, a))
  claim is_part_of(offered(hand, needs, limits, a & b), offered(hand, needs, limits, b))
  claim is_part_of(offered(hand, needs, limits, b), offered(hand, needs, limits, a | b))

  if hand.last() is some(card) {
    offered_to_both(hand[..hand.size - 1], needs, limits, a, b)
    prove every at in 0..needs.size {
      has_need(a & b, at) == (has_need(a, at) and has_need(b, at))
        and has_need(a | b, at) == (has_need(a, at) or has_need(b, at))
    } by {
      needs_of_both(a, b, at)
    }

    prove can_fill_any(card, needs, a | b)
      == (can_fill_any(card, needs, a) or can_fill_any(card, needs, b))
    prove if can_fill_any(card, needs, a & b) {
      can_fill_any(card, needs, a) and can_fill_any(card, needs, b)
    }
  }
}

// The union and the intersection of two sets are together at least as short as the two are.
pub proof fn shortfall_of_both(hand: [Card], needs: [Need], room: Room, a: Int, b: Int) {
  require is_set(a), is_set(b), has_single_limits(hand, room.limits)
  claim shortfall(hand, needs, room, a | b) + shortfall(hand, needs, room, a & b)
    >= shortfall(hand, needs, room, a) + shortfall(hand, needs, room, b)

  asked_by_both(needs, a, b)
  offered_to_both(hand, needs, room.limits, a, b)
}

proof fn asked_after_giving(needs: [Need], at: Int, set: Int) {
  require 0 <= at < needs.size, needs[at].count > 0
  decreases needs.size
  claim asked(after_giving(needs, at), set) == asked(needs, set) - Int(has_need(set, at))

  rest = needs[..needs.size - 1]
  if at < rest.size { asked_after_giving(rest, at, set) }
}

proof fn offered_after_giving(hand: [Card], needs: [Need], limits: [Limit], at: Int, set: Int) {
  require 0 <= at < needs.size, needs[at].count > 0
  claim offered(hand, after_giving(needs, at), limits, set) == offered(hand, needs, limits, set)

  if hand.last() is some(card) {
    offered_after_giving(hand[..hand.size - 1], needs, limits, at, set)
  }
}

// Whether these cards leave no room for one more like `card`.
spec fn crowds_out(cards: Profile, card: Card, room: Room) -> Bool {
  cards.plus(card_profile(card, room.limits)).excess(room.left) > cards.excess(room.left)
}

// The hand's last card helps a set only if it can fill it, and there's room to keep it.
proof fn shortfall_with_last_card(hand: [Card], needs: [Need], room: Room, set: Int) {
  require hand.size > 0, has_single_limits(hand, room.limits)
  claim shortfall(hand[..hand.size - 1], needs, room, set)
    == shortfall(hand, needs, room, set) + Int(
      can_fill_any(hand[hand.size - 1], needs, set)
        and not crowds_out(
          offered(hand[..hand.size - 1], needs, room.limits, set),
          hand[hand.size - 1],
          room,
        )
    )
}

proof fn shortfall_after_giving(
  hand: [Card],
  needs: [Need],
  room: Room,
  card: Card,
  at: Int,
  set: Int,
) {
  require 0 <= at < needs.size, needs[at].count > 0, has_single_limits([card], room.limits)
  claim shortfall(hand, after_giving(needs, at), room.after(card), set)
    == shortfall(hand, needs, room, set)
      - Int(has_need(set, at))
      + Int(crowds_out(offered(hand, needs, room.limits, set), card, room))

  asked_after_giving(needs, at, set)
  offered_after_giving(hand, needs, room.limits, at, set)
}

pub proof fn empty_set_is_not_short(hand: [Card], needs: [Need], room: Room) {
  require room.is_kept()
  claim every at: Int { not has_need(0, at) }
  claim asked(needs, 0) == 0 and offered(hand, needs, room.limits, 0) == no_cards()
  claim shortfall(hand, needs, room, 0) == 0

  if hand.size > 0 { empty_set_is_not_short(hand[..hand.size - 1], needs, room) }
}

proof fn meeting_is_not_short(hand: [Card], needs: [Need], room: Room, set: Int) {
  require can_meet(hand, needs, room), room.is_kept(), has_single_limits(hand, room.limits)
  decreases hand.size
  claim shortfall(hand, needs, room, set) <= 0

  if hand.last() is some(card) {
    rest = hand[..hand.size - 1]
    if can_meet(rest, needs, room) {
      meeting_is_not_short(rest, needs, room, set)
    } else {
      at = need_served(hand, needs, room)
      meeting_is_not_short(rest, after_giving(needs, at), room.after(card), set)
      shortfall_after_giving(rest, needs, room, card, at, set)
    }
  }
}

// The first set in 0..end that's short, or `end` if none is.
spec fn first_short(hand: [Card], needs: [Need], room: Room, end: Int) -> Int {
  require end >= 0
  decreases end
  claim 0 <= result <= end
  claim result == end or shortfall(hand, needs, room, result) > 0
  claim every set in 0..result { shortfall(hand, needs, room, set) <= 0 }

  if end == 0 { return 0 }
  earlier = first_short(hand, needs, room, end - 1)
  if earlier < end - 1 or shortfall(hand, needs, room, end - 1) > 0 { earlier } else { end }
}

pub spec fn has_no_short_set(hand: [Card], needs: [Need], room: Room) -> Bool {
  every set in 0..1 << needs.size { shortfall(hand, needs, room, set) <= 0 }
}

proof fn union_is_in_range(a: Int, b: Int, size: Int) {
  require 0 <= size <= 62, 0 <= a < 1 << size, 0 <= b < 1 << size
  claim is_set(a) and is_set(b) and 0 <= a | b < 1 << size and 0 <= a & b <= a
}

proof fn fewer_are_offered(hand: [Card], needs: [Need], limits: [Limit], part: Int, set: Int) {
  require has_single_limits(hand, limits)
  require every at in 0..needs.size {
    if has_need(part, at) { has_need(set, at) }
  }

  claim is_part_of(offered(hand, needs, limits, part), offered(hand, needs, limits, set))

  if hand.size > 0 {
    fewer_are_offered(hand[..hand.size - 1], needs, limits, part, set)
  }
}

// Taking a need that asks for nothing out of a short set leaves it short.
proof fn short_without_empty_need(hand: [Card], needs: [Need], room: Room, set: Int, at: Int) {
  require 0 <= at < needs.size, has_need(set, at), needs[at].count == 0
  require has_single_limits(hand, room.limits)
  claim 0 <= (set ^ (1 << at)) < set
  claim shortfall(hand, needs, room, set ^ (1 << at)) >= shortfall(hand, needs, room, set)

  smaller = set ^ (1 << at)
  needs_without(set, at, at)
  prove every i in 0..needs.size { has_need(smaller, i) == (has_need(set, i) and i != at) }

  fewer_are_offered(hand, needs, room.limits, smaller, set)
}

// If the hand's other cards leave some sets short, each is short by one. The first of those is
// inside all the others, so giving the last card to one of its needs makes up for them all. Nor can
// that take room which another set needs, or their union would be short in the whole hand.
proof fn giving_leaves_no_short_set(
  hand: [Card],
  needs: [Need],
  room: Room,
  first: Int,
  at: Int,
  set: Int,
) {
  require needs.size <= 62, hand.size > 0, has_single_limits(hand, room.limits)
  require has_no_short_set(hand, needs, room), 0 <= set < 1 << needs.size
  require first == first_short(hand[..hand.size - 1], needs, room, 1 << needs.size),
    first < 1 << needs.size
  require 0 <= at < needs.size, needs[at].count > 0, has_need(first, at)
  claim shortfall(
    hand[..hand.size - 1],
    after_giving(needs, at),
    room.after(hand[hand.size - 1]),
    set,
  ) <= 0

  rest = hand[..hand.size - 1]
  card = hand[hand.size - 1]
  union_is_in_range(first, set, needs.size)
  shortfall_after_giving(rest, needs, room, card, at, set)
  shortfall_with_last_card(hand, needs, room, set)
  shortfall_with_last_card(hand, needs, room, first | set)
  if not has_need(set, at) {
    needs_of_both(first, set, at)

    // What the two sets share comes before the first short set, so it isn't short.
    prove shortfall(rest, needs, room, first & set) <= 0
    shortfall_of_both(rest, needs, room, first, set)
    offered_to_both(rest, needs, room.limits, first, set)
  }
}

proof fn not_short_can_meet(hand: [Card], needs: [Need], room: Room) {
  require needs.size <= 62, has_no_short_set(hand, needs, room)
  require room.is_kept(), has_single_limits(hand, room.limits)
  decreases hand.size
  claim can_meet(hand, needs, room)

  end = 1 << needs.size
  if hand.last() is some(card) {
    rest = hand[..hand.size - 1]
    first = first_short(rest, needs, room, end)
    if first == end {
      not_short_can_meet(rest, needs, room)
    } else {
      shortfall_with_last_card(hand, needs, room, first)
      positions = range_list(0, needs.size)
      fillable = positions.find_where(i => has_need(first, i) and card.roles.has(needs[i].role))
      if fillable is some(at) {
        if needs[at].count == 0 { short_without_empty_need(rest, needs, room, first, at) }
        prove every set in 0..end {
          shortfall(rest, after_giving(needs, at), room.after(card), set) <= 0
        } by {
          giving_leaves_no_short_set(hand, needs, room, first, at, set)
        }

        not_short_can_meet(rest, after_giving(needs, at), room.after(card))
      }
    }
  }
}

pub proof fn marriage_theorem(hand: [Card], needs: [Need], room: Room) {
  require needs.size <= 62, room.is_kept(), has_single_limits(hand, room.limits)
  claim can_meet(hand, needs, room) == has_no_short_set(hand, needs, room)

  if can_meet(hand, needs, room) {
    prove every set in 0..1 << needs.size { shortfall(hand, needs, room, set) <= 0 } by {
      meeting_is_not_short(hand, needs, room, set)
    }
  }

  if has_no_short_set(hand, needs, room) { not_short_can_meet(hand, needs, room) }
}
