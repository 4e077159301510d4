// What a census means, for claims to use. It's a sum of terms, each of which is a number of hands
// that have some profile.
import ../algebra { choose }
import ../census { Scope }
import ./rooms { Profile }

pub spec data Term { profile: Profile, value: Int }

// The number of hands that have this profile.
pub spec fn hands_at(terms: [Term], profile: Profile) -> Int {
  terms.sum(term => if term.profile == profile { term.value } else { 0 })
}

// Just the one hand that has no cards.
pub spec fn empty_hand() -> [Term] { [Term { profile: rooms.no_cards(), value: 1 }] }

// Whether no term has a negative number of cards.
pub spec fn is_proper(terms: [Term]) -> Bool {
  every term in terms { term.profile.is_possible() }
}

pub proof fn no_hands_are_impossible(terms: [Term], profile: Profile) {
  require is_proper(terms), not profile.is_possible()
  claim hands_at(terms, profile) == 0
}

// Whether the two have as many hands of each profile that's in scope.
pub spec fn agree(a: [Term], b: [Term], scope: Scope) -> Bool {
  every profile: Profile {
    if scope.has(profile) { hands_at(a, profile) == hands_at(b, profile) }
  }
}

pub spec fn is_sum(whole: [Term], a: [Term], b: [Term]) -> Bool {
  every profile: Profile {
    hands_at(whole, profile) == hands_at(a, profile) + hands_at(b, profile)
  }
}

// The number of hands, if each counts for the worth of its profile.
pub spec fn weighted(terms: [Term], worth: fn(Profile) -> Int) -> Int {
  terms.sum(term => term.value * worth(term.profile))
}

proof fn weighted_without(terms: [Term], profile: Profile, worth: fn(Profile) -> Int) {
  claim weighted(terms, worth)
    == weighted(terms.filter(term => term.profile != profile), worth)
      + hands_at(terms, profile) * worth(profile)

  if terms.size > 0 { weighted_without(terms[..terms.size - 1], profile, worth) }
}

// It doesn't matter how the hands are split into terms.
pub proof fn agreeing_terms_weigh_same(
  a: [Term],
  b: [Term],
  scope: Scope,
  worth: fn(Profile) -> Int,
) {
  require agree(a, b, scope), every profile: Profile { scope.has(profile) or worth(profile) == 0 }
  decreases a.size + b.size
  claim weighted(a, worth) == weighted(b, worth)

  if a.size + b.size > 0 {
    profile = if a.size > 0 { a[a.size - 1].profile } else { b[b.size - 1].profile }
    rest_of_a = a.filter(term => term.profile != profile)
    rest_of_b = b.filter(term => term.profile != profile)
    prove every other: Profile {
      if scope.has(other) { hands_at(rest_of_a, other) == hands_at(rest_of_b, other) }
    }

    agreeing_terms_weigh_same(rest_of_a, rest_of_b, scope, worth)
    weighted_without(a, profile, worth)
    weighted_without(b, profile, worth)
  }
}

// The number of hands with this profile in a times b.
pub spec fn product_at(a: [Term], b: [Term], profile: Profile) -> Int {
  opaque

  weighted(a, part => hands_at(b, profile.minus(part)))
}

pub spec fn is_product(whole: [Term], a: [Term], b: [Term], scope: Scope) -> Bool {
  every profile: Profile {
    if scope.has(profile) { hands_at(whole, profile) == product_at(a, b, profile) }
  }
}

// Whether `whole` is `start` plus a times b, for each profile that's in scope.
pub spec fn has_product_added(
  whole: [Term],
  start: [Term],
  a: [Term],
  b: [Term],
  scope: Scope,
) -> Bool {
  every profile: Profile {
    if scope.has(profile) {
      hands_at(whole, profile) == hands_at(start, profile) + product_at(a, b, profile)
    }
  }
}

pub proof fn product_with_last_term(a: [Term], b: [Term], profile: Profile) {
  claim product_at(a, b, profile)
    == if a.last() is some(term) {
      product_at(a[..a.size - 1], b, profile)
        + term.value * hands_at(b, profile.minus(term.profile))
    } else {
      0
    }
}

pub proof fn product_of_joined(a: [Term], b: [Term], c: [Term], profile: Profile) {
  claim product_at(a + b, c, profile) == product_at(a, c, profile) + product_at(b, c, profile)
}

pub proof fn product_with_joined(a: [Term], b: [Term], c: [Term], profile: Profile) {
  claim product_at(a, b + c, profile) == product_at(a, b, profile) + product_at(a, c, profile)

  if a.size > 0 { product_with_joined(a[..a.size - 1], b, c, profile) }
}

pub proof fn product_of_two_terms(a: Term, b: Term, profile: Profile) {
  claim product_at([a], [b], profile)
    == if profile == a.profile.plus(b.profile) { a.value * b.value } else { 0 }
}

proof fn product_with_one_term(a: [Term], term: Term, profile: Profile) {
  claim product_at(a, [term], profile) == term.value * hands_at(a, profile.minus(term.profile))

  product_with_last_term(a, [term], profile)
  if a.size > 0 { product_with_one_term(a[..a.size - 1], term, profile) }
}

pub proof fn products_commute(a: [Term], b: [Term], profile: Profile) {
  claim product_at(a, b, profile) == product_at(b, a, profile)

  if a.last() is some(term) {
    products_commute(a[..a.size - 1], b, profile)
    product_with_joined(b, a[..a.size - 1], [term], profile)
    product_with_one_term(b, term, profile)
  }
}

proof fn product_with_agreeing(
  a: [Term],
  b: [Term],
  other: [Term],
  scope: Scope,
  profile: Profile,
) {
  require is_proper(a), agree(b, other, scope), scope.has(profile)
  claim product_at(a, b, profile) == product_at(a, other, profile)

  if a.last() is some(term) {
    product_with_agreeing(a[..a.size - 1], b, other, scope, profile)
  }
}

// A part of a hand that's in scope is in scope too, so the factors' other terms don't matter.
pub proof fn products_agree(
  a: [Term],
  b: [Term],
  other_a: [Term],
  other_b: [Term],
  scope: Scope,
  profile: Profile,
) {
  require agree(a, other_a, scope), agree(b, other_b, scope), scope.has(profile)
  require is_proper(a), is_proper(other_b)
  claim product_at(a, b, profile) == product_at(other_a, other_b, profile)

  product_with_agreeing(a, b, other_b, scope, profile)

  // A part that's out of scope would leave a negative number of cards for the other factor.
  prove every part: Profile {
    scope.has(part) or hands_at(other_b, profile.minus(part)) == 0
  }

  agreeing_terms_weigh_same(a, other_a, scope, part => hands_at(other_b, profile.minus(part)))
}

// The profile of some cards of one kind.
pub spec fn cards_of_kind(kind: Int, size: Int) -> Profile {
  Profile {
    size,
    a: if kind % 2 == 1 { size } else { 0 },
    b: if kind / 2 % 2 == 1 { size } else { 0 },
    c: if kind / 4 % 2 == 1 { size } else { 0 },
    d: if kind / 8 % 2 == 1 { size } else { 0 },
  }
}

// The ways to choose fewer than `count` cards from n of one kind.
pub spec fn choices(kind: Int, n: Int, count: Int) -> [Term] {
  decreases count
  claim is_proper(result)

  if count <= 0 { return [] }
  choices(kind, n, count - 1)
    + [Term { profile: cards_of_kind(kind, count - 1), value: choose(n, count - 1) }]
}

pub proof fn hands_of_choices(kind: Int, n: Int, count: Int, profile: Profile) {
  decreases count
  claim hands_at(choices(kind, n, count), profile)
    == if profile.size < count and profile == cards_of_kind(kind, profile.size) {
      choose(n, profile.size)
    } else {
      0
    }

  if count > 0 { hands_of_choices(kind, n, count - 1, profile) }
}

pub proof fn no_choices_change_nothing(kind: Int, count: Int, terms: [Term], profile: Profile) {
  require count > 0
  decreases count
  claim product_at(choices(kind, 0, count), terms, profile) == hands_at(terms, profile)

  if count > 1 { no_choices_change_nothing(kind, count - 1, terms, profile) }
}

// If `shifted` has the hands of `terms`, each with one more card of the kind, then the two together
// are like one more card to choose from.
pub proof fn one_more_choice(
  kind: Int,
  n: Int,
  count: Int,
  terms: [Term],
  shifted: [Term],
  profile: Profile,
) {
  require count >= 0
  require every other: Profile {
    hands_at(shifted, other) == hands_at(terms, other.minus(cards_of_kind(kind, 1)))
  }

  decreases count
  claim product_at(choices(kind, n, count), terms + shifted, profile)
    == product_at(choices(kind, n + 1, count), terms, profile)
      + choose(n, count - 1) * hands_at(terms, profile.minus(cards_of_kind(kind, count)))

  product_with_last_term(choices(kind, n, count), terms + shifted, profile)
  product_with_last_term(choices(kind, n + 1, count), terms, profile)
  if count > 0 {
    one_more_choice(kind, n, count - 1, terms, shifted, profile)
    rest = profile.minus(cards_of_kind(kind, count - 1))
    prove hands_at(terms + shifted, rest)
      == hands_at(terms, rest) + hands_at(terms, profile.minus(cards_of_kind(kind, count)))
    prove choose(n + 1, count - 1) == choose(n, count - 1) + choose(n, count - 2)
  }
}
