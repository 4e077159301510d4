// What a hand takes up of the limits, and how many of its cards it can keep.
import ../deck { Card, Limit }
import ../hands { are_apart, is_within }

// A number of cards, and how many of them count toward each of the four limits.
pub spec data Profile { size: Int, a: Int, b: Int, c: Int, d: Int }

pub spec fn no_cards() -> Profile { Profile { size: 0, a: 0, b: 0, c: 0, d: 0 } }

pub spec fn Profile.plus(self, other: Profile) -> Profile {
  Profile {
    size: @size + other.size,
    a: @a + other.a,
    b: @b + other.b,
    c: @c + other.c,
    d: @d + other.d,
  }
}

pub spec fn Profile.minus(self, other: Profile) -> Profile {
  Profile {
    size: @size - other.size,
    a: @a - other.a,
    b: @b - other.b,
    c: @c - other.c,
    d: @d - other.d,
  }
}

pub spec fn Profile.is_possible(self) -> Bool {
  @size >= 0 and @a >= 0 and @b >= 0 and @c >= 0 and @d >= 0
}

// The cards with no limited role, if no card has two.
pub spec fn Profile.unlimited(self) -> Int { @size - @a - @b - @c - @d }

// How many cards these are over the limits by. The size of `allowed` doesn't matter.
pub spec fn Profile.excess(self, allowed: Profile) -> Int {
  max(@a - allowed.a, 0) + max(@b - allowed.b, 0) + max(@c - allowed.c, 0) + max(@d - allowed.d, 0)
}

// 1 if there's a limit at `at`, and the card counts toward it.
pub spec fn mark(card: Card, limits: [Limit], at: Int) -> Int {
  opaque

  claim 0 <= result <= 1

  Int(0 <= at < limits.size and card.roles.has(limits[at].role))
}

pub spec fn card_profile(card: Card, limits: [Limit]) -> Profile {
  Profile {
    size: 1,
    a: mark(card, limits, 0),
    b: mark(card, limits, 1),
    c: mark(card, limits, 2),
    d: mark(card, limits, 3),
  }
}

pub spec fn profile_of(hand: [Card], limits: [Limit]) -> Profile {
  claim result.size == hand.size and result.is_possible()

  card = hand.last() else return no_cards()
  profile_of(hand[..hand.size - 1], limits).plus(card_profile(card, limits))
}

pub proof fn profiles_add(a: [Card], b: [Card], limits: [Limit]) {
  decreases b.size
  claim profile_of(a + b, limits) == profile_of(a, limits).plus(profile_of(b, limits))

  if b.size > 0 { profiles_add(a, b[..b.size - 1], limits) }
}

pub spec fn allowed_at(limits: [Limit], at: Int) -> Int {
  claim result >= 0

  if 0 <= at < limits.size { limits[at].count } else { 0 }
}

pub spec fn allowance(limits: [Limit]) -> Profile {
  Profile {
    size: 0,
    a: allowed_at(limits, 0),
    b: allowed_at(limits, 1),
    c: allowed_at(limits, 2),
    d: allowed_at(limits, 3),
  }
}

proof fn profile_counts_cards(hand: [Card], limits: [Limit], at: Int) {
  require 0 <= at < 4
  claim [
    profile_of(hand, limits).a,
    profile_of(hand, limits).b,
    profile_of(hand, limits).c,
    profile_of(hand, limits).d,
  ][at] == if at < limits.size { hand.count(card => card.roles.has(limits[at].role)) } else { 0 }

  if hand.size > 0 { profile_counts_cards(hand[..hand.size - 1], limits, at) }
}

pub proof fn within_has_no_excess(hand: [Card], limits: [Limit]) {
  require limits.size <= 4
  claim is_within(hand, limits) == (profile_of(hand, limits).excess(allowance(limits)) == 0)

  profile_counts_cards(hand, limits, 0)
  profile_counts_cards(hand, limits, 1)
  profile_counts_cards(hand, limits, 2)
  profile_counts_cards(hand, limits, 3)
}

// Some limits, and how many more cards each of them allows.
pub spec data Room { limits: List<Limit>, left: Profile }

pub spec fn Room.under(limits: [Limit]) -> Room { Room { limits, left: allowance(limits) } }

// Whether no limit has been broken.
pub spec fn Room.is_kept(self) -> Bool {
  @left.a >= 0 and @left.b >= 0 and @left.c >= 0 and @left.d >= 0
}

pub spec fn Room.after(self, card: Card) -> Room {
  Room { limits: @limits, left: @left.minus(card_profile(card, @limits)) }
}

pub spec fn Room.holds(self, hand: [Card]) -> Bool { profile_of(hand, @limits).excess(@left) == 0 }

// The most cards of the hand that can be kept, if no card has two limited roles.
pub spec fn Room.capacity(self, hand: [Card]) -> Int {
  hand.size - profile_of(hand, @limits).excess(@left)
}

// Whether no card counts toward two limits.
pub spec fn has_single_limits(hand: [Card], limits: [Limit]) -> Bool {
  every card in hand { card_profile(card, limits).unlimited() >= 0 }
}

pub proof fn apart_has_single_limits(hand: [Card], limits: [Limit]) {
  require limits.size <= 4, are_apart(hand, limits)
  claim has_single_limits(hand, limits)
}
