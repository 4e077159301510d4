// The signs of a hand's chains of short sets add up to 1 if it's playable, and to 0 if it isn't.
// src/counting.stet says what a chain is.
import ../deck { Card, Need }
import ../hands { is_playable }
import ./hall { can_fill_any, is_set, is_subset, shortfall }

// The sum of the signs of the chains that end at this set. The empty chain ends at the empty set.
pub spec fn signs_at(hand: [Card], needs: [Need], set: Int) -> Int {
  decreases (max(set, 0), 1)

  if set <= 0 { return 1 }
  if shortfall(hand, needs, set) > 0 { -signs_within(hand, needs, set, 0, set) } else { 0 }
}

// The same sum for the chains that end at any subset of `set` that's in from..to.
pub spec fn signs_within(hand: [Card], needs: [Need], set: Int, from: Int, to: Int) -> Int {
  decreases (max(to, 0), 0)

  if to <= from or to <= 0 { return 0 }
  earlier = signs_within(hand, needs, set, from, to - 1)
  if is_subset(to - 1, set) { earlier + signs_at(hand, needs, to - 1) } else { earlier }
}

pub proof fn signs_split(hand: [Card], needs: [Need], set: Int, from: Int, middle: Int, to: Int) {
  require 0 <= from <= middle <= to
  decreases to
  claim signs_within(hand, needs, set, from, to)
    == signs_within(hand, needs, set, from, middle) + signs_within(hand, needs, set, middle, to)

  if to > middle { signs_split(hand, needs, set, from, middle, to - 1) }
}

// Two sets have the same sum if the subsets that only one of them has add nothing.
pub proof fn signs_are_same(hand: [Card], needs: [Need], a: Int, b: Int, from: Int, to: Int) {
  require from >= 0,
    every part in from..to {
      is_subset(part, a) == is_subset(part, b) or signs_at(hand, needs, part) == 0
    }

  decreases to
  claim signs_within(hand, needs, a, from, to) == signs_within(hand, needs, b, from, to)

  if to > from { signs_are_same(hand, needs, a, b, from, to - 1) }
}

proof fn union_of_subsets(a: Int, b: Int, set: Int) {
  require is_subset(a, set), is_subset(b, set)
  claim is_subset(a | b, set) and is_subset(a & b, a) and (a & b) <= a
}

pub proof fn signs_end_at_set(hand: [Card], needs: [Need], set: Int, from: Int, to: Int) {
  require 0 <= from <= set < to
  decreases to
  claim signs_within(hand, needs, set, from, to) == signs_within(hand, needs, set, from, set + 1)

  if to > set + 1 { signs_end_at_set(hand, needs, set, from, to - 1) }
}

// The first of the subsets in 0..end that are short by the most cards. It's the empty set if none
// is short.
spec fn shortest(hand: [Card], needs: [Need], set: Int, end: Int) -> Int {
  require is_set(set), end >= 1
  decreases end
  claim is_subset(result, set) and result < end
  claim every part in 0..end {
    if is_subset(part, set) {
      shortfall(hand, needs, part) <= shortfall(hand, needs, result)
    }
  }

  claim every part in 0..result {
    if is_subset(part, set) {
      shortfall(hand, needs, part) < shortfall(hand, needs, result)
    }
  }

  if end == 1 { return 0 }
  earlier = shortest(hand, needs, set, end - 1)
  is_shorter = shortfall(hand, needs, end - 1) > shortfall(hand, needs, earlier)
  if is_subset(end - 1, set) and is_shorter { end - 1 } else { earlier }
}

// Whether the set is short by more than any of its proper subsets is.
spec fn is_essential(hand: [Card], needs: [Need], set: Int) -> Bool {
  every part in 0..set {
    if is_subset(part, set) { shortfall(hand, needs, part) < shortfall(hand, needs, set) }
  }
}

proof fn essential_is_inside_shortest(hand: [Card], needs: [Need], set: Int, part: Int) {
  require is_subset(part, set), is_essential(hand, needs, part)
  claim is_subset(part, shortest(hand, needs, set, set + 1))

  worst = shortest(hand, needs, set, set + 1)
  union_of_subsets(part, worst, set)
  hall.shortfall_of_both(hand, needs, part, worst)
}

// The signs cancel at every set but an essential one. So the sum over a set's subsets is the sum
// over its shortest subset's, which is 0 unless that's the empty set.
proof fn signs_cancel(hand: [Card], needs: [Need], set: Int) {
  require is_set(set)
  decreases set
  claim signs_at(hand, needs, set) == 0 or is_essential(hand, needs, set)
  claim signs_within(hand, needs, set, 0, set + 1) == Int(shortest(hand, needs, set, set + 1) == 0)

  hall.empty_set_is_not_short(hand, needs)
  worst = shortest(hand, needs, set, set + 1)
  if worst < set {
    prove every part in 0..set {
      is_subset(part, set) == is_subset(part, worst) or signs_at(hand, needs, part) == 0
    } by {
      signs_cancel(hand, needs, part)
      if is_subset(part, set) and is_essential(hand, needs, part) {
        essential_is_inside_shortest(hand, needs, set, part)
      }
    }

    signs_are_same(hand, needs, set, worst, 0, set)
    signs_end_at_set(hand, needs, worst, 0, set)
    signs_cancel(hand, needs, worst)

    // If this set is short, so is the shortest, and the sum over the proper subsets is 0 already.
    prove signs_within(hand, needs, set, 0, set) == Int(worst == 0)
  }
}

pub proof fn signs_tell_playable(hand: [Card], needs: [Need]) {
  require needs.size <= 62
  claim signs_within(hand, needs, (1 << needs.size) - 1, 0, 1 << needs.size)
    == Int(is_playable(hand, needs))

  end = 1 << needs.size
  prove every part in 0..end { is_subset(part, end - 1) }
  signs_cancel(hand, needs, end - 1)
  hall.marriage_theorem(hand, needs)
  hall.empty_set_is_not_short(hand, needs)
}

// Returns the cards that can fill any need of the set.
pub spec fn fillers(cards: [Card], needs: [Need], set: Int) -> [Card] {
  cards.filter(card => can_fill_any(card, needs, set))
}

proof fn only_fillers_supply(hand: [Card], needs: [Need], set: Int, part: Int) {
  require is_subset(part, set)
  claim hall.supplied(fillers(hand, needs, set), needs, part) == hall.supplied(hand, needs, part)

  if hand.last() is some(card) {
    only_fillers_supply(hand[..hand.size - 1], needs, set, part)
    prove every at in 0..needs.size {
      if hall.has_need(part, at) { hall.has_need(set, at) }
    } by {
      hall.needs_of_both(part, set, at)
    }
  }
}

// The chains within a set depend only on the cards that can fill any of it.
pub proof fn only_fillers_count(hand: [Card], needs: [Need], set: Int, part: Int, to: Int) {
  require is_subset(part, set)
  decreases to
  claim signs_within(fillers(hand, needs, set), needs, part, 0, to)
    == signs_within(hand, needs, part, 0, to)

  if to > 0 {
    only_fillers_count(hand, needs, set, part, to - 1)
    if is_subset(to - 1, part) {
      only_fillers_count(hand, needs, set, to - 1, to - 1)
      only_fillers_supply(hand, needs, set, to - 1)
    }
  }
}
