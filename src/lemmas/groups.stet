// How the playable hands are built up from groups of needs that share no card.
import ../algebra { choose }
import ../deck { Card, Need }
import ../hands { hands_of, is_playable, pile_of, playable_count }
import ./assignments { can_fill_one_of, is_among }

pub proof fn hands_are_choices(pile: [Card], size: Int) {
  decreases pile.size
  claim hands_of(pile, size).size == choose(pile.size, size)

  if pile.size > 0 {
    hands_are_choices(pile[..pile.size - 1], size)
    hands_are_choices(pile[..pile.size - 1], size - 1)
  }
}

pub proof fn small_hands_are_bad(cards: [Card], needs: [Need], size: Int) {
  require size < needs.sum(need => need.count)
  claim playable_count(cards, needs, size) == 0

  prove every hand in hands_of(pile_of(cards), size) { not is_playable(hand, needs) } by {
    if is_playable(hand, needs) { assignments.playable_is_large_enough(hand, needs) }
  }
}

pub proof fn same_needs_have_same_count(cards: [Card], a: [Need], b: [Need], size: Int) {
  require is_among(a, b), is_among(b, a)
  claim playable_count(cards, a, size) == playable_count(cards, b, size)

  prove every hand in hands_of(pile_of(cards), size) {
    is_playable(hand, a) == is_playable(hand, b)
  } by {
    if is_playable(hand, a) { assignments.fewer_needs_are_met(hand, b, a) }
  }
}

pub spec fn needs_in(groups: [List<Need>]) -> [Need] { groups.flat_map(group => group) }

pub proof fn groups_are_no_larger(groups: [List<Need>]) {
  claim every group in groups { group.size <= needs_in(groups).size }

  if groups.size > 0 { groups_are_no_larger(groups[..groups.size - 1]) }
}

// The number of groups in which the card can fill a need.
pub spec fn groups_served(card: Card, groups: [List<Need>]) -> Int {
  groups.count(group => can_fill_one_of(card, group))
}

pub proof fn serves_joined_groups(card: Card, groups: [List<Need>]) {
  claim can_fill_one_of(card, needs_in(groups)) == (groups_served(card, groups) > 0)

  if groups.last() is some(group) { serves_joined_groups(card, groups[..groups.size - 1]) }
}
