import random
import ./linking { TooManyLinkedNeeds }
import ./model { can_assign, count_by_dealing, random_deck }
import ./shorthand { card, limit, need }
import ./weighing

// Returns an attempt of each size up to the largest, at which every card is kept.
fn whole_hands(largest: Size) -> List<Attempt> {
  List.filled_by(largest + 1, size => Attempt { dealt: size, kept: size })
}

fn by_size(cards: [Card], needs: [Need], largest: Size) -> List<Integer> {
  playable_hands(cards, needs, [], whole_hands(largest))
}

fn count(cards: [Card], needs: [Need], hand: Size) -> Text {
  by_size(cards, needs, hand)[hand].decimal()
}

fn count_kept(cards: [Card], needs: [Need], limits: [Limit], dealt: Size, kept: Size) -> Text {
  playable_hands(cards, needs, limits, [Attempt { dealt, kept }])[0].decimal()
}

// ## Needs

test "a card with two roles meets only one need" {
  needs = [need(1, "a"), need(1, "b")]
  expect count([card(1, "a b"), card(5, "")], needs, 6) == "0"
  expect count([card(2, "a b"), card(5, "")], needs, 2) == "1"
}

test "a flexible card is kept for the need that only it can meet" {
  cards = [card(1, "a b"), card(1, "b c"), card(1, "a")]
  expect count(cards, [need(1, "a"), need(1, "b"), need(1, "c")], 3) == "1"
}

test "two needs can be short together, though each alone and all together aren't" {
  cards = [card(1, "a b"), card(2, "c")]
  expect count(cards, [need(1, "a"), need(1, "b"), need(1, "c")], 3) == "0"
}

test "known counts" {
  // Of the 2,598,960 poker hands, 1,712,304 have no ace.
  expect count([card(4, "ace"), card(48, "")], [need(1, "ace")], 5) == "886656"

  // This is 100 choose 50, less the one hand of only blanks. It doesn't fit in 64 bits.
  expect count([card(50, "a"), card(50, "")], [need(1, "a")], 50)
    == "100891344545564193334812497255"
}

test "needs that no hand can meet" {
  expect count([card(9, "a")], [need(1, "b")], 5) == "0"
  expect count([card(9, "a")], [need(6, "a")], 5) == "0"
  expect count([card(9, "a")], [need(1 << 56, "a"), need(1 << 56, "b")], 5) == "0"
}

test "the order of cards, roles and needs makes no difference" (seed: u64) {
  var rng = random.new(seed)
  (cards, needs) = random_deck(edit rng)
  var other_cards = copy cards, other_needs = copy needs
  rng.shuffle(edit other_cards)
  rng.shuffle(edit other_needs)
  for edit other in other_cards { rng.shuffle(edit other.roles) }
  expect by_size(other_cards, other_needs, 9) == by_size(cards, needs, 9)
}

// ## Limits, and putting cards back

test "a kept card counts toward its limit, whichever need it fills, or none" {
  cards = [card(1, "a x"), card(1, "b x"), card(1, "x"), card(1, "b")]
  expect count_kept(cards, [need(1, "a"), need(1, "b")], [limit(1, "x")], 2, 2) == "1"
  expect count_kept(cards, [need(1, "a"), need(1, "b")], [limit(1, "x")], 3, 3) == "0"
}

test "a limit may clash with the needs, or have a role that no card has" {
  cards = [card(4, "a"), card(2, "")]
  expect count_kept(cards, [need(2, "a")], [limit(1, "a")], 3, 3) == "0"
  expect count_kept(cards, [need(2, "a")], [limit(0, "x")], 3, 3) == "16"
  expect count_kept(cards, [need(2, "a")], [limit(1 << 56, "a")], 3, 3) == "16"
}

test "one choice of cards has to meet the needs and the limits together" {
  // Each need can be met within the limit, and so can the limit alone, but not all three.
  cards = [card(1, "a x"), card(1, "b x"), card(2, "")]
  expect count_kept(cards, [need(1, "a"), need(1, "b")], [limit(1, "x")], 4, 3) == "0"
  expect count_kept(cards, [need(1, "a")], [limit(1, "x")], 4, 3) == "1"
}

test "exactly as many cards go back as the attempt says" {
  cards = [card(3, "a"), card(1, "")]
  for (kept, hands) in [(4, "0"), (3, "1"), (2, "1"), (1, "0")] {
    expect count_kept(cards, [need(2, "a")], [limit(2, "a")], 4, Size(kept)) == hands
  }
}

test "adding or tightening a limit never makes more hands playable" (seed: u64) {
  var rng = random.new(seed)
  var (cards, needs) = random_deck(edit rng)
  for edit kind in cards { kind.copies *= 6 }
  var limits = model.random_limits(edit rng, edit cards)
  var attempts = whole_hands(7)
  if rng.below(2) == 0 {
    model.keep_one_limit_each(edit rng, edit cards, limits)
    attempts = putting_back(edit rng, 9)
  }

  // Each round loosens the last limit, or drops it.
  var tighter = playable_hands(cards, needs, limits, attempts)
  while limits.pop() is some(last) {
    if rng.below(2) == 0 { limits.push(Limit { ..last, count: last.count + 1 }) }
    looser = playable_hands(cards, needs, limits, attempts)
    for at, hands in tighter { expect hands.compare(looser[at]) <= 0 }
    tighter = looser
  }
}

// ## Groups of linked needs

test "many needs are quick if no card links them" {
  cards = List.filled_by(40, index => card(2, "r{index}"))
  needs = List.filled_by(40, index => need(1, "r{index}"))
  expect count(cards, needs, 40) == "{1 << 40}"
}

test "too many linked needs are refused, unless no hand is large enough to meet them" {
  cards = List.filled_by(23, index => card(2, "r{index} r{index + 1}"))
  needs = List.filled_by(23, index => need(1, "r{index}"))
  expect by_size(cards, needs, 23) fails TooManyLinkedNeeds {
    count: 23,
    ceiling: :usual,
    limits_link: false,
  }

  expect count(cards, needs, 22) == "0"
}

test "a limited role links needs only if cards go back, and only those of its own cards" {
  needs = List.filled_by(23, index => need(1, "r{index}"))
  alike = List.filled_by(23, index => card(2, "r{index} x"))
  expect count_kept(alike, needs, [limit(22, "x")], 23, 23) == "0"
  expect count_kept(alike, needs, [limit(22, "x")], 24, 23) fails TooManyLinkedNeeds {
    count: 23,
    ceiling: :usual,
    limits_link: true,
  }

  // One need gets both of its cards, and puts one back. No such hand could break a limit of 23.
  expect count_kept(alike, needs, [limit(23, "x")], 24, 23) == "{23 << 22}"

  limits = List.filled_by(4, index => limit(6, "x{index}"))
  apart = List.filled_by(23, index => card(2, "r{index} x{index % 4}")) + [card(0, "r0 r1 x0")]
  expect count_kept(apart, needs, limits, 24, 23) == "{23 << 22}"
}

// Counts the one hand that has all the cards of a chain of needs.
fn count_chain(size: Size, limits: [Limit]) -> Text {
  cards = List.filled_by(size, index => card(1, "r{index} r{index + 1}"))
  count_kept(cards, List.filled_by(size, index => need(1, "r{index}")), limits, size, size)
}

test "13 linked needs are refused only with four limits that are each below the hand" {
  three = [limit(0, "w"), limit(1, "x"), limit(5, "y")]
  expect count_chain(13, three + [limit(12, "z")]) fails TooManyLinkedNeeds {
    count: 13,
    ceiling: :with_all_limits,
    limits_link: false,
  }

  expect count_chain(12, three + [limit(11, "z")]) == "1"
  expect count_chain(13, three + [limit(13, "z")]) == "1"
  expect count_chain(13, three) == "1"
}

// These decks have enough rows for times_group to go either way.
test "multiplying by a group gives the plain product" (seed: u64) {
  var rng = random.new(seed)
  limits = "x y z".words().map(role => limit(2 + rng.below(4), role))
  scope = Scope.of_attempts(whole_hands(7), limits)
  kinds = ["", "x", "y", "z", "x y", "y z"]
  earlier = kinds.map(kind => card(rng.below(4), "a {kind}"))
  own = kinds.map(kind => card(rng.below(4), "b {kind}"))
  hands = weighing.total_weight(earlier, [need(1, "a")], limits, scope)
  group = weighing.total_weight(own, [need(1 + rng.below(5), "b")], limits, scope)
  product = times_group(hands, group, own, limits, scope)
  expect product.minus(hands.times(group, scope), scope).row_count() == 0
}

// ## Against the slow models

fn count_all_sizes(cards: [Card], needs: [Need]) -> List<Integer> {
  sizes = deck.card_count(cards) + 1
  List.filled_by(sizes, size => Integer.from_int(count_by_dealing(cards, needs, size)))
}

test "agrees with dealing every hand" (seed: u64) {
  var rng = random.new(seed)
  (cards, needs) = random_deck(edit rng)
  for largest_hand, expected in count_all_sizes(cards, needs) {
    expect by_size(cards, needs, largest_hand)[largest_hand] == expected
    expect by_size(cards, needs, deck.card_count(cards))[largest_hand] == expected
  }
}

test "agrees with dealing every hand, for every deck of four cards and three roles" {
  kinds = ["", "a", "b", "c", "a b", "a c", "b c", "a b c"]
  needs = [need(each(1, 2), "a"), need(1, "b"), need(each(0, 1), "c")]
  for number in 0..1 << 12 {
    picks = List.filled_by(4, place => (number >> (3 * place)) & 7)
    if not picks.is_sorted() { continue }
    cards = picks.map(pick => card(1, kinds[pick]))
    expect by_size(cards, needs, 4) == count_all_sizes(cards, needs)
  }
}

test "agrees with dealing every hand, for six to ten linked needs" (seed: u64) {
  var rng = random.new(seed)
  (cards, needs) = model.random_linked_deck(edit rng, 6 + rng.below(5))
  expect linking.group_needs(cards, needs, [], Scope.of_attempts([], [])).size == 1

  counts = by_size(cards, needs, deck.card_count(cards))
  asked = model.slots_of(needs).size
  expect counts[..asked].all(number => number.is_zero()) and not counts[asked].is_zero()
  for size in asked..counts.size {
    expect counts[size] == Integer.from_int(count_by_dealing(cards, needs, size))
  }
}

// For a full-size deck, the model deals each mix of kinds once, and counts the hands that have it.
fn count_by_kinds(cards: [Card], slots: [Text], hand: [List<Text>], missing: Int) -> Int {
  if missing == 0 { return Int(can_assign(hand, slots)) }
  kind = cards.first() else return 0
  var total = 0, ways = 1
  for taken in 0..=min(kind.copies, missing) {
    larger = hand + List.filled(taken, kind.roles)
    total += ways * count_by_kinds(cards[1..], slots, larger, missing - taken)
    ways = ways * (kind.copies - taken) / (taken + 1)
  }

  total
}

test "agrees with dealing every mix of kinds, for a deck of 60 cards" (seed: u64) {
  var rng = random.new(seed)
  (kinds, needs) = random_deck(edit rng)
  cards = kinds.first_items(5).map(kind => Card { ..kind, copies: 1 + rng.below(12) })
  full = cards + [card(60 - deck.card_count(cards), "")]
  expect count(full, needs, 7) == "{count_by_kinds(full, model.slots_of(needs), [], 7)}"
}

fn expect_model_counts(cards: [Card], needs: [Need], limits: [Limit], attempts: [Attempt]) {
  together = playable_hands(cards, needs, limits, attempts)
  for at, attempt in attempts {
    expected = Integer.from_int(model.count_by_keeping(cards, needs, limits, attempt))
    expect together[at] == expected
    expect playable_hands(cards, needs, limits, [attempt]) == [expected]
  }
}

test "agrees with dealing every hand, with limits that may share cards" (seed: u64) {
  var rng = random.new(seed)
  var (cards, needs) = random_deck(edit rng)
  limits = model.random_limits(edit rng, edit cards)
  expect_model_counts(cards, needs, limits, whole_hands(deck.card_count(cards)))
}

// Returns attempts of two sizes, which put back every number of cards that they can.
fn putting_back(edit rng: random.Rng, deck_size: Size) -> List<Attempt> {
  var attempts = List<Attempt>()
  for _ in 0..2 {
    dealt = Size(deck_size - rng.below(6))
    attempts.append(List.filled_by(dealt + 1, kept => Attempt { dealt, kept }))
  }

  attempts
}

test "agrees with trying every choice of cards to keep" (seed: u64) {
  var rng = random.new(seed)
  var (cards, needs) = if rng.below(3) == 0 {
    model.random_linked_deck(edit rng, 3 + rng.below(3))
  } else {
    random_deck(edit rng)
  }

  limits = model.random_limits(edit rng, edit cards)
  model.keep_one_limit_each(edit rng, edit cards, limits)
  expect_model_counts(cards, needs, limits, putting_back(edit rng, deck.card_count(cards)))
}
