import random
import ./shorthand { card, need }

test "needs are grouped by the cards that link them" {
  cards = [card(1, "a b"), card(1, "c d"), card(0, "d e"), card(1, "b c"), card(1, "")]
  groups = linked_groups(cards, "a b c d e".words().map(role => need(1, role)))
  expect groups.map(group => group.map(member => member.role).sorted().join("")) == ["e", "abcd"]
}

// Returns the roles that can be reached from this one, by going from card to card.
fn roles_linked_to(role: Str, cards: [Card]) -> List<Text> {
  var reached: List<Text> = [role]
  for _ in cards {
    for each_card in cards {
      if each_card.copies == 0 or not each_card.roles.any(own => reached.has(own)) { continue }
      for own in each_card.roles { reached.push_unique(own) }
    }
  }

  reached.sorted()
}

// A group that's too large would give the right count, but slowly, or would be refused.
test "a group has only needs that really are linked" (seed: u64) {
  var rng = random.new(seed)
  needs = List.filled_by(30, index => need(1, "r{index}"))
  cards =
    List.filled_by(rng.below(40), _ => card(rng.below(3), "r{rng.below(30)} r{rng.below(30)}"))
  for group in linked_groups(cards, needs) {
    expect group.map(member => member.role).sorted() == roles_linked_to(group[0].role, cards)
  }
}

test "a refusal under the lower ceiling blames the limits" {
  refusal = TooManyLinkedNeeds { count: 13, ceiling: :with_all_limits, limits_link: false }
  expect refusal.description()
    == "too many needs are linked for these limits: "
      + "13 needs are linked by shared cards, and only 12 can be counted together"
}
