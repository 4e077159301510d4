// The signs of a hand's chains of short sets add up to 1 if it can meet its needs within its
// limits, and to 0 if it can't. src/weighing.stet says what a chain is.
import ../deck { Card, Need }
import ./assignments { can_meet }
import ./hall { can_fill_any, is_set, is_subset, shortfall }
import ./rooms { Room, has_single_limits }

// The sum of the signs of the chains that end at this set. The empty chain ends at the empty set.
pub spec fn signs_at(hand: [Card], needs: [Need], room: Room, set: Int) -> Int {
  decreases (max(set, 0), 1)

  if set <= 0 { return 1 }
  if shortfall(hand, needs, room, set) > 0 {
    -signs_within(hand, needs, room, set, 0, set)
  } else {
    0
  }
}

// The same sum for the chains that end at any subset of `set` that's in from..to.
pub spec fn signs_within(
  hand: [Card],
  needs: [Need],
  room: Room,
  set: Int,
  from: Int,
  to: Int,
) -> Int {
  decreases (max(to, 0), 0)

  if to <= from or to <= 0 { return 0 }
  earlier = signs_within(hand, needs, room, set, from, to - 1)
  if is_subset(to - 1, set) { earlier + signs_at(hand, needs, room, to - 1) } else { earlier }
}

pub proof fn signs_split(
  hand: [Card],
  needs: [Need],
  room: Room,
  set: Int,
  from: Int,
  middle: Int,
  to: Int,
) {
  require 0 <= from <= middle <= to
  decreases to
  claim signs_within(hand, needs, room, set, from, to)
    == signs_within(hand, needs, room, set, from, middle)
      + signs_within(hand, needs, room, set, middle, to)

  if to > middle { signs_split(hand, needs, room, set, from, middle, to - 1) }
}

// Two sets have the same sum if the subsets that only one of them has add nothing.
pub proof fn signs_are_same(
  hand: [Card],
  needs: [Need],
  room: Room,
  a: Int,
  b: Int,
  from: Int,
  to: Int,
) {
  require from >= 0,
    every part in from..to {
      is_subset(part, a) == is_subset(part, b) or signs_at(hand, needs, room, part) == 0
    }

  decreases to
  claim signs_within(hand, needs, room, a, from, to) == signs_within(hand, needs, room, b, from, to)

  if to > from { signs_are_same(hand, needs, room, a, b, from, to - 1) }
}

proof fn union_of_subsets(a: Int, b: Int, set: Int) {
  require is_subset(a, set), is_subset(b, set)
  claim is_subset(a | b, set) and is_subset(a & b, a) and (a & b) <= a
}

pub proof fn signs_end_at_set(
  hand: [Card],
  needs: [Need],
  room: Room,
  set: Int,
  from: Int,
  to: Int,
) {
  require 0 <= from <= set < to
  decreases to
  claim signs_within(hand, needs, room, set, from, to)
    == signs_within(hand, needs, room, set, from, set + 1)

  if to > set + 1 { signs_end_at_set(hand, needs, room, set, from, to - 1) }
}

// The first of the subsets in 0..end that are short by the most cards. It's the empty set if none
// is short.
spec fn shortest(hand: [Card], needs: [Need], room: Room, set: Int, end: Int) -> Int {
  require is_set(set), end >= 1
  decreases end
  claim is_subset(result, set) and result < end
  claim every part in 0..end {
    if is_subset(part, set) {
      shortfall(hand, needs, room, part) <= shortfall(hand, needs, room, result)
    }
  }

  claim every part in 0..result {
    if is_subset(part, set) {
      shortfall(hand, needs, room, part) < shortfall(hand, needs, room, result)
    }
  }

  if end == 1 { return 0 }
  earlier = shortest(hand, needs, room, set, end - 1)
  is_shorter = shortfall(hand, needs, room, end - 1) > shortfall(hand, needs, room, earlier)
  if is_subset(end - 1, set) and is_shorter { end - 1 } else { earlier }
}

// Whether the set is short by more than any of its proper subsets is.
spec fn is_essential(hand: [Card], needs: [Need], room: Room, set: Int) -> Bool {
  every part in 0..set {
    if is_subset(part, set) {
      shortfall(hand, needs, room, part) < shortfall(hand, needs, room, set)
    }
  }
}

proof fn essential_is_inside_shortest(
  hand: [Card],
  needs: [Need],
  room: Room,
  set: Int,
  part: Int,
) {
  require is_subset(part, set), is_essential(hand, needs, room, part)
  require has_single_limits(hand, room.limits)
  claim is_subset(part, shortest(hand, needs, room, set, set + 1))

  worst = shortest(hand, needs, room, set, set + 1)
  union_of_subsets(part, worst, set)
  hall.shortfall_of_both(hand, needs, room, part, worst)
}

// The signs cancel at every set but an essential one. So the sum over a set's subsets is the sum
// over its shortest subset's, which is 0 unless that's the empty set.
proof fn signs_cancel(hand: [Card], needs: [Need], room: Room, set: Int) {
  require is_set(set), room.is_kept(), has_single_limits(hand, room.limits)
  decreases set
  claim signs_at(hand, needs, room, set) == 0 or is_essential(hand, needs, room, set)
  claim signs_within(hand, needs, room, set, 0, set + 1)
    == Int(shortest(hand, needs, room, set, set + 1) == 0)

  hall.empty_set_is_not_short(hand, needs, room)
  worst = shortest(hand, needs, room, set, set + 1)
  if worst < set {
    prove every part in 0..set {
      is_subset(part, set) == is_subset(part, worst) or signs_at(hand, needs, room, part) == 0
    } by {
      signs_cancel(hand, needs, room, part)
      if is_subset(part, set) and is_essential(hand, needs, room, part) {
        essential_is_inside_shortest(hand, needs, room, set, part)
      }
    }

    signs_are_same(hand, needs, room, set, worst, 0, set)
    signs_end_at_set(hand, needs, room, worst, 0, set)
    signs_cancel(hand, needs, room, worst)

    // If this set is short, so is the shortest, and the sum over the proper subsets is 0 already.
    prove signs_within(hand, needs, room, set, 0, set) == Int(worst == 0)
  }
}

pub proof fn signs_tell_playable(hand: [Card], needs: [Need], room: Room) {
  require needs.size <= 62, room.is_kept(), has_single_limits(hand, room.limits)
  claim signs_within(hand, needs, room, (1 << needs.size) - 1, 0, 1 << needs.size)
    == Int(can_meet(hand, needs, room))

  end = 1 << needs.size
  prove every part in 0..end { is_subset(part, end - 1) }
  signs_cancel(hand, needs, room, end - 1)
  hall.marriage_theorem(hand, needs, room)
  hall.empty_set_is_not_short(hand, needs, room)
}

// Returns the cards that can fill any need of the set.
pub spec fn fillers(cards: [Card], needs: [Need], set: Int) -> [Card] {
  cards.filter(card => can_fill_any(card, needs, set))
}

proof fn only_fillers_supply(hand: [Card], needs: [Need], room: Room, set: Int, part: Int) {
  require is_subset(part, set)
  claim hall.offered(fillers(hand, needs, set), needs, room.limits, part)
    == hall.offered(hand, needs, room.limits, part)

  if hand.last() is some(card) {
    only_fillers_supply(hand[..hand.size - 1], needs, room, set, part)
    prove every at in 0..needs.size {
      if hall.has_need(part, at) { hall.has_need(set, at) }
    } by {
      hall.needs_of_both(part, set, at)
    }
  }
}

// The chains within a set depend only on the cards that can fill any of it.
pub proof fn only_fillers_count(
  hand: [Card],
  needs: [Need],
  room: Room,
  set: Int,
  part: Int,
  to: Int,
) {
  require is_subset(part, set)
  decreases to
  claim signs_within(fillers(hand, needs, set), needs, room, part, 0, to)
    == signs_within(hand, needs, room, part, 0, to)

  if to > 0 {
    only_fillers_count(hand, needs, room, set, part, to - 1)
    if is_subset(to - 1, part) {
      only_fillers_count(hand, needs, room, set, to - 1, to - 1)
      only_fillers_supply(hand, needs, room, set, to - 1)
    }
  }
}
