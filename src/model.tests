// A slow model of the count, and drawn decks to try it on. The model follows the spec's words: it
// deals every hand, and tries every assignment. It calls none of the program's functions.
import random
import ./deck { Attempt, Card, Limit, Need }

// Returns a role for each card that's wanted.
pub fn slots_of(needs: [Need]) -> List<Text> {
  needs.flat_map(need => List.filled(need.count, need.role))
}

// `hand` has the roles of each card.
pub fn can_assign(hand: [List<Text>], slots: [Text]) -> Bool {
  role = slots.first() else return true
  for index, roles in hand {
    if roles.has(role) and can_assign(hand[..index] + hand[index + 1..], slots[1..]) { return true }
  }

  false
}

// Returns the number of playable hands that have `size` cards, if there are no limits.
pub fn count_by_dealing(cards: [Card], needs: [Need], size: Int) -> Int {
  slots = slots_of(needs)
  choices(pile_of(cards), size).count(hand => can_assign(hand, slots))
}

// Returns the number of playable hands at this attempt.
pub fn count_by_keeping(cards: [Card], needs: [Need], limits: [Limit], attempt: Attempt) -> Int {
  slots = slots_of(needs)
  choices(pile_of(cards), attempt.dealt).count(hand => can_keep(hand, slots, limits, attempt.kept))
}

pub fn can_keep(hand: [List<Text>], slots: [Text], limits: [Limit], size: Int) -> Bool {
  choices(hand, size).any(kept => {
    limits.all(limit => kept.count(roles => roles.has(limit.role)) <= limit.count)
      and can_assign(kept, slots)
  })
}

fn pile_of(cards: [Card]) -> List<List<Text>> {
  cards.flat_map(card => List.filled(card.copies, card.roles))
}

// Returns every way to choose `size` of these cards.
fn choices(cards: [List<Text>], size: Int) -> List<List<List<Text>>> {
  if size == 0 { return [[]] }
  if cards.size < size { return [] }
  var with_first = choices(cards[1..], size - 1)
  for edit chosen in with_first { chosen.push(cards[0]) }
  with_first + choices(cards[1..], size)
}

const role_names: List<Text> = ["a", "b", "c", "d", "e"]

// Returns up to 10 cards and their needs. Sparse and dense roles both occur, and the needs are few
// enough that most decks have both playable and bad hands.
pub fn random_deck(edit rng: random.Rng) -> (List<Card>, List<Need>) {
  roles = role_names[..1 + rng.below(role_names.size)]
  density = 1 + rng.below(3)
  var cards = List<Card>()
  while cards.sum(card => card.copies) < 9 {
    var own = List<Text>()
    for role in roles {
      if rng.below(5) < density { own.push(role) }
    }

    cards.push(Card { name: "Card #{cards.size}", copies: rng.below(3), roles: own })
  }

  (cards, roles.map(role => Need { role, count: [0, 1, 1, 1, 1, 2, 2, 3][rng.below(8)] }))
}

// Returns a deck whose needs are all linked. Each need has enough cards of its own, which can also
// fill an earlier need, and there are three more. So there's always a playable hand.
pub fn random_linked_deck(edit rng: random.Rng, need_count: Size) -> (List<Card>, List<Need>) {
  var cards = List<Card>(), needs = List<Need>()
  for index in 0..need_count {
    count = if rng.below(6) == 0 { 2 } else { 1 }
    needs.push(Need { role: "r{index}", count })
    roles: List<Text> = ["r{index}", "r{rng.below(max(index, 1))}"]
    cards.push(Card { name: "Card #{cards.size}", copies: count, roles })
  }

  for _ in 0..3 {
    roles: List<Text> = List.filled_by(rng.below(4), _ => "r{rng.below(need_count)}")
    cards.push(Card { name: "Card #{cards.size}", copies: 1, roles })
  }

  rng.shuffle(edit cards)
  rng.shuffle(edit needs)
  (cards, needs)
}

// Returns up to four limits, and gives their roles to some of the cards. A limited role may also be
// needed.
pub fn random_limits(edit rng: random.Rng, edit cards: List<Card>) -> List<Limit> {
  var roles: List<Text> = ["a", "b", "w", "x", "y", "z"]
  rng.shuffle(edit roles)
  limits =
    roles[..rng.below(5)].map(role => Limit { role, count: [0, 1, 1, 2, 2, 3, 4, 9][rng.below(8)] })
  for edit card in cards {
    for limit in limits {
      if rng.below(limits.size + 2) == 0 { card.roles.push_unique(limit.role) }
    }
  }

  limits
}

// Leaves each card at most one of its limited roles, as putting cards back requires.
pub fn keep_one_limit_each(edit rng: random.Rng, edit cards: List<Card>, limits: [Limit]) {
  for edit card in cards {
    var limited = limits.map(limit => limit.role).filter(role => card.roles.has(role))
    rng.shuffle(edit limited)
    _ = limited.pop()
    card.roles.retain(role => not limited.has(role))
  }
}
