// What the product of two censuses means, and the laws that it follows.
import ../algebra { choose }
import ../census { Scope }
import ./rooms { Profile }
import ./terms {
  Term, agree, agreeing_terms_weigh_same, cards_of_kind, choices, hands_at, is_proper, weighted,
}

// The number of hands with this profile in a times b.
pub spec fn product_at(a: [Term], b: [Term], profile: Profile) -> Int {
  opaque

  weighted(a, part => hands_at(b, profile.minus(part)))
}

pub spec fn is_product(whole: [Term], a: [Term], b: [Term], scope: Scope) -> Bool {
  every profile: Profile {
    if scope.has(profile) { hands_at(whole, profile) == product_at(a, b, profile) }
  }
}

// Whether `whole` is `start` plus a times b, for each profile that's in scope.
pub spec fn has_product_added(
  whole: [Term],
  start: [Term],
  a: [Term],
  b: [Term],
  scope: Scope,
) -> Bool {
  every profile: Profile {
    if scope.has(profile) {
      hands_at(whole, profile) == hands_at(start, profile) + product_at(a, b, profile)
    }
  }
}

pub proof fn product_with_last_term(a: [Term], b: [Term], profile: Profile) {
  claim product_at(a, b, profile)
    == if a.last() is some(term) {
      product_at(a[..a.size - 1], b, profile)
        + term.value * hands_at(b, profile.minus(term.profile))
    } else {
      0
    }
}

pub proof fn product_of_joined(a: [Term], b: [Term], c: [Term], profile: Profile) {
  claim product_at(a + b, c, profile) == product_at(a, c, profile) + product_at(b, c, profile)
}

pub proof fn product_with_joined(a: [Term], b: [Term], c: [Term], profile: Profile) {
  claim product_at(a, b + c, profile) == product_at(a, b, profile) + product_at(a, c, profile)

  if a.size > 0 { product_with_joined(a[..a.size - 1], b, c, profile) }
}

pub proof fn product_of_two_terms(a: Term, b: Term, profile: Profile) {
  claim product_at([a], [b], profile)
    == if profile == a.profile.plus(b.profile) { a.value * b.value } else { 0 }
}

proof fn product_with_one_term(a: [Term], term: Term, profile: Profile) {
  claim product_at(a, [term], profile) == term.value * hands_at(a, profile.minus(term.profile))

  product_with_last_term(a, [term], profile)
  if a.size > 0 { product_with_one_term(a[..a.size - 1], term, profile) }
}

pub proof fn products_commute(a: [Term], b: [Term], profile: Profile) {
  claim product_at(a, b, profile) == product_at(b, a, profile)

  if a.last() is some(term) {
    products_commute(a[..a.size - 1], b, profile)
    product_with_joined(b, a[..a.size - 1], [term], profile)
    product_with_one_term(b, term, profile)
  }
}

proof fn product_with_agreeing(
  a: [Term],
  b: [Term],
  other: [Term],
  scope: Scope,
  profile: Profile,
) {
  require is_proper(a), agree(b, other, scope), scope.has(profile)
  claim product_at(a, b, profile) == product_at(a, other, profile)

  if a.last() is some(term) {
    product_with_agreeing(a[..a.size - 1], b, other, scope, profile)
  }
}

// A part of a hand that's in scope is in scope too, so the factors' other terms don't matter.
pub proof fn products_agree(
  a: [Term],
  b: [Term],
  other_a: [Term],
  other_b: [Term],
  scope: Scope,
  profile: Profile,
) {
  require agree(a, other_a, scope), agree(b, other_b, scope), scope.has(profile)
  require is_proper(a), is_proper(other_b)
  claim product_at(a, b, profile) == product_at(other_a, other_b, profile)

  product_with_agreeing(a, b, other_b, scope, profile)

  // A part that's out of scope would leave a negative number of cards for the other factor.
  prove every part: Profile {
    scope.has(part) or hands_at(other_b, profile.minus(part)) == 0
  }

  agreeing_terms_weigh_same(a, other_a, scope, part => hands_at(other_b, profile.minus(part)))
}

// The terms of a times b.
pub spec fn product_of(a: [Term], b: [Term]) -> [Term] {
  claim if is_proper(a) and is_proper(b) { is_proper(result) }

  last = a.last() else return []
  product_of(a[..a.size - 1], b) + b.map(term => Term {
    profile: last.profile.plus(term.profile),
    value: last.value * term.value,
  })
}

proof fn hands_of_multiple(last: Term, b: [Term], profile: Profile) {
  claim hands_at(
    b.map(term => Term {
      profile: last.profile.plus(term.profile),
      value: last.value * term.value,
    }),
    profile,
  ) == last.value * hands_at(b, profile.minus(last.profile))

  if b.size > 0 { hands_of_multiple(last, b[..b.size - 1], profile) }
}

pub proof fn hands_of_product(a: [Term], b: [Term], profile: Profile) {
  claim hands_at(product_of(a, b), profile) == product_at(a, b, profile)

  if a.last() is some(last) {
    hands_of_product(a[..a.size - 1], b, profile)
    hands_of_multiple(last, b, profile)
  }
}

proof fn product_of_multiple(last: Term, b: [Term], c: [Term], profile: Profile) {
  claim product_at(
    b.map(term => Term {
      profile: last.profile.plus(term.profile),
      value: last.value * term.value,
    }),
    c,
    profile,
  ) == last.value * product_at(b, c, profile.minus(last.profile))

  if b.size > 0 { product_of_multiple(last, b[..b.size - 1], c, profile) }
}

// `inner` is b times c.
pub proof fn products_associate(
  a: [Term],
  b: [Term],
  c: [Term],
  inner: [Term],
  scope: Scope,
  profile: Profile,
) {
  require is_proper(a), is_product(inner, b, c, scope), scope.has(profile)
  claim product_at(product_of(a, b), c, profile) == product_at(a, inner, profile)

  if a.last() is some(last) {
    products_associate(a[..a.size - 1], b, c, inner, scope, profile)
    product_of_multiple(last, b, c, profile)
  }
}

pub proof fn no_choices_change_nothing(kind: Int, count: Int, terms: [Term], profile: Profile) {
  require count > 0
  decreases count
  claim product_at(choices(kind, 0, count), terms, profile) == hands_at(terms, profile)

  if count > 1 { no_choices_change_nothing(kind, count - 1, terms, profile) }
}

// If `shifted` has the hands of `terms`, each with one more card of the kind, then the two together
// are like one more card to choose from.
pub proof fn one_more_choice(
  kind: Int,
  n: Int,
  count: Int,
  terms: [Term],
  shifted: [Term],
  profile: Profile,
) {
  require count >= 0
  require every other: Profile {
    hands_at(shifted, other) == hands_at(terms, other.minus(cards_of_kind(kind, 1)))
  }

  decreases count
  claim product_at(choices(kind, n, count), terms + shifted, profile)
    == product_at(choices(kind, n + 1, count), terms, profile)
      + choose(n, count - 1) * hands_at(terms, profile.minus(cards_of_kind(kind, count)))

  product_with_last_term(choices(kind, n, count), terms + shifted, profile)
  product_with_last_term(choices(kind, n + 1, count), terms, profile)
  if count > 0 {
    one_more_choice(kind, n, count - 1, terms, shifted, profile)
    rest = profile.minus(cards_of_kind(kind, count - 1))
    prove hands_at(terms + shifted, rest)
      == hands_at(terms, rest) + hands_at(terms, profile.minus(cards_of_kind(kind, count)))
    prove choose(n + 1, count - 1) == choose(n, count - 1) + choose(n, count - 2)
  }
}
