// A slow model of the count, and drawn decks to try it on. The model follows the spec's words: it
// deals every hand, and tries every assignment. It calls none of the program's functions.
import random
import ./deck { Card, Need }

// Returns a role for each card that's wanted.
pub fn slots_of(needs: [Need]) -> List<Text> {
  needs.flat_map(need => List.filled(need.count, need.role))
}

// `hand` has the roles of each card.
pub fn can_assign(hand: [List<Text>], slots: [Text]) -> Bool {
  role = slots.first() else return true
  for index, roles in hand {
    if roles.has(role) and can_assign(hand[..index] + hand[index + 1..], slots[1..]) { return true }
  }

  false
}

// Returns the number of playable hands that have `size` cards.
pub fn count_by_dealing(cards: [Card], needs: [Need], size: Int) -> Int {
  pile = cards.flat_map(card => List.filled(card.copies, card.roles))
  deal(pile, slots_of(needs), [], size)
}

// Counts the ways to make `hand` a playable one, by adding `missing` cards from the pile.
fn deal(pile: [List<Text>], slots: [Text], hand: [List<Text>], missing: Int) -> Int {
  if missing == 0 { return Int(can_assign(hand, slots)) }
  if pile.size < missing { return 0 }
  deal(pile[1..], slots, hand + pile[..1], missing - 1) + deal(pile[1..], slots, hand, missing)
}

const role_names: List<Text> = ["a", "b", "c", "d", "e"]

// Returns up to 10 cards and their needs. Sparse and dense roles both occur, and the needs are few
// enough that most decks have both playable and bad hands.
pub fn random_deck(edit rng: random.Rng) -> (List<Card>, List<Need>) {
  roles = role_names[..1 + rng.below(role_names.size)]
  density = 1 + rng.below(3)
  var cards = List<Card>()
  while cards.sum(card => card.copies) < 9 {
    var own = List<Text>()
    for role in roles {
      if rng.below(5) < density { own.push(role) }
    }

    cards.push(Card { name: "Card #{cards.size}", copies: rng.below(3), roles: own })
  }

  (cards, roles.map(role => Need { role, count: [0, 1, 1, 1, 1, 2, 2, 3][rng.below(8)] }))
}

// Returns a deck whose needs are all linked. Each need has enough cards of its own, which can also
// fill an earlier need, and there are three more. So there's always a playable hand.
pub fn random_linked_deck(edit rng: random.Rng, need_count: Size) -> (List<Card>, List<Need>) {
  var cards = List<Card>(), needs = List<Need>()
  for index in 0..need_count {
    count = if rng.below(6) == 0 { 2 } else { 1 }
    needs.push(Need { role: "r{index}", count })
    roles: List<Text> = ["r{index}", "r{rng.below(max(index, 1))}"]
    cards.push(Card { name: "Card #{cards.size}", copies: count, roles })
  }

  for _ in 0..3 {
    roles: List<Text> = List.filled_by(rng.below(4), _ => "r{rng.below(need_count)}")
    cards.push(Card { name: "Card #{cards.size}", copies: 1, roles })
  }

  rng.shuffle(edit cards)
  rng.shuffle(edit needs)
  (cards, needs)
}
