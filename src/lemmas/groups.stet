// How the playable hands are built up from groups of needs that share no card.
import ../algebra { choose }
import ../deck { Card, Need }
import ../hands { hands_of }
import ./assignments { can_fill_one_of }

pub proof fn hands_are_choices(pile: [Card], size: Int) {
  decreases pile.size
  claim hands_of(pile, size).size == choose(pile.size, size)

  if pile.size > 0 {
    hands_are_choices(pile[..pile.size - 1], size)
    hands_are_choices(pile[..pile.size - 1], size - 1)
  }
}

pub spec fn needs_in(groups: [List<Need>]) -> [Need] { groups.flat_map(group => group) }

pub proof fn groups_are_no_larger(groups: [List<Need>]) {
  claim every group in groups { group.size <= needs_in(groups).size }

  if groups.size > 0 { groups_are_no_larger(groups[..groups.size - 1]) }
}

// The number of groups in which the card can fill a need.
pub spec fn groups_served(card: Card, groups: [List<Need>]) -> Int {
  groups.count(group => can_fill_one_of(card, group))
}

pub proof fn serves_joined_groups(card: Card, groups: [List<Need>]) {
  claim can_fill_one_of(card, needs_in(groups)) == (groups_served(card, groups) > 0)

  if groups.last() is some(group) { serves_joined_groups(card, groups[..groups.size - 1]) }
}
