// Hall's marriage theorem: a hand is playable exactly when no set of needs is short in it. A set
// has bit i set if it has need i.
import ../deck { Card, Need }
import ../hands { after_giving, is_playable, is_wanted }

// A set has room for 62 needs, so that the number of all sets still fits an Int.
pub spec fn is_set(set: Int) -> Bool { 0 <= set < 1 << 62 }

pub spec fn has_need(set: Int, at: Int) -> Bool {
  opaque

  is_set(set) and 0 <= at < 62 and (set >> at) & 1 == 1
}

pub spec fn is_subset(part: Int, set: Int) -> Bool {
  is_set(part) and is_set(set) and part & set == part
}

pub spec fn can_fill_any(card: Card, needs: [Need], set: Int) -> Bool {
  any at in 0..needs.size { has_need(set, at) and card.roles.has(needs[at].role) }
}

// How many cards the set's needs ask for together.
pub spec fn asked(needs: [Need], set: Int) -> Int {
  claim result >= 0

  need = needs.last() else return 0
  asked(needs[..needs.size - 1], set) + if has_need(set, needs.size - 1) { need.count } else { 0 }
}

// How many of the hand's cards can fill any need of the set.
pub spec fn supplied(hand: [Card], needs: [Need], set: Int) -> Int {
  hand.count(card => can_fill_any(card, needs, set))
}

// The set is short if this is above 0.
pub spec fn shortfall(hand: [Card], needs: [Need], set: Int) -> Int {
  asked(needs, set) - supplied(hand, needs, set)
}

pub proof fn needs_of_both(a: Int, b: Int, at: Int) {
  require is_set(a), is_set(b)
  claim has_need(a & b, at) == (has_need(a, at) and has_need(b, at))
  claim has_need(a | b, at) == (has_need(a, at) or has_need(b, at))
}

pub proof fn needs_with(set: Int, single: Int) {
  require is_set(set), 0 <= single < 62
  claim is_set(set | (1 << single))
  claim every at in 0..62 {
    has_need(set | (1 << single), at) == (has_need(set, at) or at == single)
  }
}

pub proof fn sets_overlap(a: Int, b: Int) {
  require is_set(a), is_set(b)
  claim (a & b != 0) == any at in 0..62 { has_need(a, at) and has_need(b, at) }
}

proof fn needs_without(set: Int, single: Int, at: Int) {
  require has_need(set, single)
  claim 0 <= (set ^ (1 << single)) < set
  claim has_need(set ^ (1 << single), at) == (has_need(set, at) and at != single)
}

proof fn asked_by_both(needs: [Need], a: Int, b: Int) {
  require is_set(a), is_set(b)
  claim asked(needs, a | b) + asked(needs, a & b) == asked(needs, a) + asked(needs, b)

  if needs.size > 0 {
    asked_by_both(needs[..needs.size - 1], a, b)
    needs_of_both(a, b, needs.size - 1)
  }
}

proof fn supplied_to_both(hand: [Card], needs: [Need], a: Int, b: Int) {
  require is_set(a), is_set(b)
  claim supplied(hand, needs, a | b) + supplied(hand, needs, a & b)
    <= supplied(hand, needs, a) + supplied(hand, needs, b)

  if hand.last() is some(card) {
    supplied_to_both(hand[..hand.size - 1], needs, a, b)
    prove every at in 0..needs.size {
      has_need(a & b, at) == (has_need(a, at) and has_need(b, at))
        and has_need(a | b, at) == (has_need(a, at) or has_need(b, at))
    } by {
      needs_of_both(a, b, at)
    }
  }
}

// The union and the intersection of two sets are together at least as short as the two are.
pub proof fn shortfall_of_both(hand: [Card], needs: [Need], a: Int, b: Int) {
  require is_set(a), is_set(b)
  claim shortfall(hand, needs, a | b) + shortfall(hand, needs, a & b)
    >= shortfall(hand, needs, a) + shortfall(hand, needs, b)

  asked_by_both(needs, a, b)
  supplied_to_both(hand, needs, a, b)
}

proof fn asked_after_giving(needs: [Need], at: Int, set: Int) {
  require 0 <= at < needs.size, needs[at].count > 0
  decreases needs.size
  claim asked(after_giving(needs, at), set) == asked(needs, set) - Int(has_need(set, at))

  rest = needs[..needs.size - 1]
  if at < rest.size { asked_after_giving(rest, at, set) }
}

proof fn shortfall_after_giving(hand: [Card], needs: [Need], at: Int, set: Int) {
  require 0 <= at < needs.size, needs[at].count > 0
  claim shortfall(hand, after_giving(needs, at), set)
    == shortfall(hand, needs, set) - Int(has_need(set, at))

  asked_after_giving(needs, at, set)
}

proof fn asked_covers_need(needs: [Need], set: Int, at: Int) {
  require 0 <= at < needs.size, has_need(set, at)
  claim asked(needs, set) >= needs[at].count

  if at < needs.size - 1 { asked_covers_need(needs[..needs.size - 1], set, at) }
}

pub proof fn empty_set_is_not_short(hand: [Card], needs: [Need]) {
  claim every at: Int { not has_need(0, at) }
  claim asked(needs, 0) == 0 and supplied(hand, needs, 0) == 0
}

proof fn playable_is_not_short(hand: [Card], needs: [Need], set: Int) {
  require is_playable(hand, needs)
  decreases hand.size
  claim shortfall(hand, needs, set) <= 0

  if hand.last() is some(card) {
    rest = hand[..hand.size - 1]
    if is_playable(rest, needs) {
      playable_is_not_short(rest, needs, set)
    } else {
      at = need_served(hand, needs)
      playable_is_not_short(rest, after_giving(needs, at), set)
      shortfall_after_giving(rest, needs, at, set)
    }
  }
}

// The first set in 0..end that's short, or `end` if none is.
spec fn first_short(hand: [Card], needs: [Need], end: Int) -> Int {
  require end >= 0
  decreases end
  claim 0 <= result <= end
  claim result == end or shortfall(hand, needs, result) > 0
  claim every set in 0..result { shortfall(hand, needs, set) <= 0 }

  if end == 0 { return 0 }
  earlier = first_short(hand, needs, end - 1)
  if earlier < end - 1 or shortfall(hand, needs, end - 1) > 0 { earlier } else { end }
}

pub spec fn has_no_short_set(hand: [Card], needs: [Need]) -> Bool {
  every set in 0..1 << needs.size { shortfall(hand, needs, set) <= 0 }
}

proof fn union_is_in_range(a: Int, b: Int, size: Int) {
  require 0 <= size <= 62, 0 <= a < 1 << size, 0 <= b < 1 << size
  claim is_set(a) and is_set(b) and 0 <= a | b < 1 << size and 0 <= a & b <= a
}

// Taking a need that asks for nothing out of a short set leaves it short.
proof fn short_without_empty_need(hand: [Card], needs: [Need], set: Int, at: Int) {
  require 0 <= at < needs.size, has_need(set, at), needs[at].count == 0
  claim 0 <= (set ^ (1 << at)) < set
  claim shortfall(hand, needs, set ^ (1 << at)) >= shortfall(hand, needs, set)

  smaller = set ^ (1 << at)
  needs_without(set, at, at)
  prove every i in 0..needs.size { has_need(smaller, i) == (has_need(set, i) and i != at) }
}

// If the hand's other cards leave some sets short, each is short by one. The first of those is
// inside all the others, so giving the last card to one of its needs makes up for them all.
proof fn not_short_is_playable(hand: [Card], needs: [Need]) {
  require needs.size <= 62, has_no_short_set(hand, needs)
  decreases hand.size
  claim is_playable(hand, needs)

  end = 1 << needs.size
  if hand.last() is some(card) {
    rest = hand[..hand.size - 1]
    first = first_short(rest, needs, end)
    if first == end {
      not_short_is_playable(rest, needs)
    } else {
      prove every set in 0..end {
        shortfall(rest, needs, set)
          == shortfall(hand, needs, set) + Int(can_fill_any(card, needs, set))
      }

      positions = range_list(0, needs.size)
      fillable = positions.find_where(i => has_need(first, i) and card.roles.has(needs[i].role))
      if fillable is some(at) {
        if needs[at].count == 0 { short_without_empty_need(rest, needs, first, at) }
        prove every set in 0..end { shortfall(rest, after_giving(needs, at), set) <= 0 } by {
          shortfall_after_giving(rest, needs, at, set)
          union_is_in_range(first, set, needs.size)
          shortfall_of_both(rest, needs, first, set)
          needs_of_both(first, set, at)

          // The intersection of two short sets is short, and no short set comes before the first.
          prove if shortfall(rest, needs, set) > 0 { first & set == first }
        }

        not_short_is_playable(rest, after_giving(needs, at))
      }
    }
  } else {
    prove every at in 0..needs.size { needs[at].count == 0 } by {
      asked_covers_need(needs, 1 << at, at)
    }
  }
}

pub proof fn marriage_theorem(hand: [Card], needs: [Need]) {
  require needs.size <= 62
  claim is_playable(hand, needs) == has_no_short_set(hand, needs)

  if is_playable(hand, needs) {
    prove every set in 0..1 << needs.size { shortfall(hand, needs, set) <= 0 } by {
      playable_is_not_short(hand, needs, set)
    }
  }

  if has_no_short_set(hand, needs) { not_short_is_playable(hand, needs) }
}

// The need that a playable hand gives its last card to, if it can't do without that card.
pub spec fn need_served(hand: [Card], needs: [Need]) -> Int {
  opaque

  require hand.size > 0, is_playable(hand, needs), not is_playable(hand[..hand.size - 1], needs)
  claim 0 <= result < needs.size and is_wanted(hand[hand.size - 1], needs[result])
  claim is_playable(hand[..hand.size - 1], after_giving(needs, result))

  range_list(0, needs.size).find_where(at => {
    is_wanted(hand[hand.size - 1], needs[at])
      and is_playable(hand[..hand.size - 1], after_giving(needs, at))
  }) else 0
}
