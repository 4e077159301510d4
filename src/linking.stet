// Splits the needs into groups that can be counted apart, and refuses a group that's too large.
//
// Two needs are *linked* if a card can fill both, or if both are linked to a third. Every set of a
// group's needs gets a census, so each need doubles the time and the memory, and each limit
// multiplies them.
import ./census { Scope }
import ./deck { Card, Limit, Need, max_limits }
import ./lemmas/assignments { can_fill_one_of }
import ./lemmas/grouping { are_independent, groups_served, is_link_of, needs_in }
import ./lemmas/weights { room_for }

// The rule on linked needs, for claims to use. It doesn't take its numbers from `Ceiling`, so that
// changing one there fails a proof.
pub spec fn most_linked(limits: [Limit]) -> Int {
  if limits.size == 4 { 12 } else { 22 }
}

// The most needs that a group may have, and how the refusal of a larger one begins. A group of
// either size takes gigabytes, so a larger one could use up the machine's memory.
pub table Ceiling | needs: Size | cause: Str {
  usual           | 22          | ""
  with_all_limits | 12          | "too many needs are linked for these limits: "
}

pub data TooManyLinkedNeeds { count: Size, ceiling: Ceiling, limits_link: Bool }

pub fn TooManyLinkedNeeds.description(self) -> Text {
  note: Str = if @limits_link {
    " (with putback, a limited role links its cards' needs too)"
  } else {
    ""
  }

  "{@ceiling.cause}{@count} needs are linked by shared cards, "
    + "and only {@ceiling.needs} can be counted together{note}"
}

// `limits` has just those that some hand could break.
pub fn group_needs(
  cards: [Card],
  needs: [Need],
  limits: [Limit],
  scope: Scope,
) -> List<List<Need>> {
  spec linking_limits = room_for(limits, scope).limits
  claim if succeeds { is_permutation(needs_in(result), needs) }
  claim if succeeds { are_independent(result, cards, linking_limits) }
  claim if succeeds {
    every group in result { group.size <= most_linked(limits) }
  }

  claim if fails { needs.size > most_linked(limits) }

  links: List<Card> = if scope.most_put_back > 0 {
    limits.map(limit => link_of(limit, cards))
  } else {
    []
  }

  groups = linked_groups(cards + links, needs)
  proof grouping.unlinked_groups_are_independent(cards, links, groups, linking_limits)

  // A group can be too large only if the deck has too many needs.
  proof grouping.groups_are_no_larger(groups)
  ceiling: Ceiling = if limits.size == max_limits { :with_all_limits } else { :usual }
  for group in groups {
    if group.size > ceiling.needs {
      fail TooManyLinkedNeeds { count: group.size, ceiling, limits_link: not links.is_empty() }
    }
  }

  groups
}

// If cards go back, the needs compete for the room under a limit, as they would for a single card
// that had the roles of all of its cards. This returns that card.
fn link_of(limit: Limit, cards: [Card]) -> Card {
  claim is_link_of(result, limit, cards)

  limited = cards.filter(card => card.copies > 0 and card.counts_toward(limit))
  Card { name: limit.role, copies: 1, roles: limited.flat_map(card => card.roles) }
}

// Splits the needs into as many groups as it can, such that no card can fill needs in two groups.
fn linked_groups(cards: [Card], needs: [Need]) -> List<List<Need>> {
  claim is_permutation(needs_in(result), needs)
  claim every card in cards { card.copies == 0 or groups_served(card, result) <= 1 }

  var groups: List<List<Need>> = needs.map(need => [need])
  for card in cards {
    invariant is_permutation(needs_in(groups), needs)

    if card.copies == 0 { continue }
    spec before = groups
    var apart = List<List<Need>>(), linked = List<Need>()
    for at, group in take groups {
      invariant is_permutation(needs_in(apart) + linked, needs_in(before[..at]))
      invariant groups_served(card, apart) == 0
      invariant every other in cards {
        groups_served(other, apart) + Int(can_fill_one_of(other, linked))
          <= groups_served(other, before[..at])
      }

      if group.any(need => card.can_fill(need)) { linked.append(group) } else { apart.push(group) }
    }

    if not linked.is_empty() { apart.push(linked) }
    groups = apart
  }

  groups
}
