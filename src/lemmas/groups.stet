// The series of the playable hands, and how it's built up from groups of needs that share no card.
import ../algebra { binomial, choose, product }
import ../deck { Card, Need }
import ../hands { hands_of, is_playable, pile_of, playable_count }
import ./assignments { can_fill_one_of, is_among }
import ./tally as tallies { Hand, tally }
import ./weights { playable_weight }

pub spec fn playable_series(cards: [Card], needs: [Need], terms: Int) -> [Int] {
  opaque

  tally(pile_of(cards), [], hand => Int(is_playable(hand, needs)), terms)
}

pub proof fn series_counts_hands(cards: [Card], needs: [Need], terms: Int) {
  claim every size in 0..terms {
    playable_series(cards, needs, terms)[size] == playable_count(cards, needs, size)
  }
}

pub proof fn hands_are_choices(pile: [Card], size: Int) {
  decreases pile.size
  claim hands_of(pile, size).size == choose(pile.size, size)

  if pile.size > 0 {
    hands_are_choices(pile[..pile.size - 1], size)
    hands_are_choices(pile[..pile.size - 1], size - 1)
  }
}

pub proof fn series_without_needs(cards: [Card], terms: Int) {
  claim playable_series(cards, [], terms) == binomial(pile_of(cards).size, terms)

  tallies.tally_of_ones(pile_of(cards), [], hand => Int(is_playable(hand, [])), terms)
}

pub proof fn small_hands_are_bad(cards: [Card], needs: [Need], size: Int) {
  require size < needs.sum(need => need.count)
  claim playable_count(cards, needs, size) == 0

  prove every hand in hands_of(pile_of(cards), size) { not is_playable(hand, needs) } by {
    if is_playable(hand, needs) { assignments.playable_is_large_enough(hand, needs) }
  }
}

pub proof fn same_needs_have_same_count(cards: [Card], a: [Need], b: [Need], size: Int) {
  require is_among(a, b), is_among(b, a)
  claim playable_count(cards, a, size) == playable_count(cards, b, size)

  prove every hand in hands_of(pile_of(cards), size) {
    is_playable(hand, a) == is_playable(hand, b)
  } by {
    if is_playable(hand, a) { assignments.fewer_needs_are_met(hand, b, a) }
  }
}

pub spec fn links(card: Card, a: [Need], b: [Need]) -> Bool {
  can_fill_one_of(card, a) and can_fill_one_of(card, b)
}

proof fn pile_has_only_copies(cards: [Card]) {
  claim every card in pile_of(cards) { card.copies > 0 and cards.has(card) }
}

pub proof fn series_with_group(cards: [Card], done: [Need], group: [Need], terms: Int) {
  require terms >= 0, every card in cards { card.copies == 0 or not links(card, done, group) }
  claim playable_series(cards, done + group, terms)
    == product(playable_series(cards, done, terms), playable_weight(cards, group, terms), terms)

  pile = pile_of(cards)
  pile_has_only_copies(cards)

  // In a hand that can be dealt, the earlier needs get nothing from the group's cards.
  prove every hand: Hand {
    if hand.cards.all(card => not links(card, done, group)) {
      score_without(hand.cards, done, group) == Int(is_playable(hand.cards, done))
        and score_apart(hand.cards, done, group) == Int(is_playable(hand.cards, done + group))
    }
  } by {
    assignments.useless_cards_are_ignored(
      hand.cards,
      done,
      card => not can_fill_one_of(card, group),
    )
    assignments.separate_needs_are_independent(hand.cards, done, group)
  }

  tallies.tallies_agree(
    pile,
    [],
    card => not links(card, done, group),
    hand => score_without(hand, done, group),
    hand => Int(is_playable(hand, done)),
    terms,
  )
  tallies.tallies_agree(
    pile,
    [],
    card => not links(card, done, group),
    hand => score_apart(hand, done, group),
    hand => Int(is_playable(hand, done + group)),
    terms,
  )

  prove every hand: Hand {
    is_playable(hand.cards.filter(card => can_fill_one_of(card, group)), group)
      == is_playable(hand.cards, group)
  } by {
    assignments.useless_cards_are_ignored(hand.cards, group, card => can_fill_one_of(card, group))
  }

  tallies.tally_times_weight(
    pile,
    card => can_fill_one_of(card, group),
    hand => score_apart(hand, done, group),
    hand => Int(is_playable(hand, group)),
    hand => score_without(hand, done, group),
    terms,
  )
}

// 1 if the hand meets the earlier needs without any card that the group could use.
spec fn score_without(hand: [Card], done: [Need], group: [Need]) -> Int {
  Int(is_playable(hand.filter(card => not can_fill_one_of(card, group)), done))
}

spec fn score_apart(hand: [Card], done: [Need], group: [Need]) -> Int {
  Int(is_playable(hand, group)) * score_without(hand, done, group)
}

pub spec fn needs_in(groups: [List<Need>]) -> [Need] { groups.flat_map(group => group) }

pub proof fn groups_are_no_larger(groups: [List<Need>]) {
  claim every group in groups { group.size <= needs_in(groups).size }

  if groups.size > 0 { groups_are_no_larger(groups[..groups.size - 1]) }
}

// The number of groups in which the card can fill a need.
pub spec fn groups_served(card: Card, groups: [List<Need>]) -> Int {
  groups.count(group => can_fill_one_of(card, group))
}

proof fn serves_joined_groups(card: Card, groups: [List<Need>]) {
  claim can_fill_one_of(card, needs_in(groups)) == (groups_served(card, groups) > 0)

  if groups.last() is some(group) { serves_joined_groups(card, groups[..groups.size - 1]) }
}

pub proof fn series_with_next_group(cards: [Card], groups: [List<Need>], at: Int, terms: Int) {
  require terms >= 0, 0 <= at < groups.size
  require every card in cards { card.copies == 0 or groups_served(card, groups) <= 1 }
  claim playable_series(cards, needs_in(groups[..at + 1]), terms) == product(
    playable_series(cards, needs_in(groups[..at]), terms),
    playable_weight(cards, groups[at], terms),
    terms,
  )

  // No card serves two groups, so none links this group to those before it.
  prove every card in cards {
    card.copies == 0 or not links(card, needs_in(groups[..at]), groups[at])
  } by {
    serves_joined_groups(card, groups[..at])
  }

  series_with_group(cards, needs_in(groups[..at]), groups[at], terms)
}
