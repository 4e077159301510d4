// What a census means, for claims to use. It's a sum of terms, each of which is a number of hands
// that have some profile.
import ../algebra { choose }
import ../census { Scope }
import ./rooms { Profile }

pub spec data Term { profile: Profile, value: Int }

// The number of hands that have this profile.
pub spec fn hands_at(terms: [Term], profile: Profile) -> Int {
  terms.sum(term => if term.profile == profile { term.value } else { 0 })
}

// Just the one hand that has no cards.
pub spec fn empty_hand() -> [Term] { [Term { profile: rooms.no_cards(), value: 1 }] }

// Whether no term has a negative number of cards.
pub spec fn is_proper(terms: [Term]) -> Bool {
  every term in terms { term.profile.is_possible() }
}

pub proof fn no_hands_are_impossible(terms: [Term], profile: Profile) {
  require is_proper(terms), not profile.is_possible()
  claim hands_at(terms, profile) == 0
}

// Whether the two have as many hands of each profile that's in scope.
pub spec fn agree(a: [Term], b: [Term], scope: Scope) -> Bool {
  every profile: Profile {
    if scope.has(profile) { hands_at(a, profile) == hands_at(b, profile) }
  }
}

pub spec fn is_sum(whole: [Term], a: [Term], b: [Term]) -> Bool {
  every profile: Profile {
    hands_at(whole, profile) == hands_at(a, profile) + hands_at(b, profile)
  }
}

// The number of hands, if each counts for the worth of its profile.
pub spec fn weighted(terms: [Term], worth: fn(Profile) -> Int) -> Int {
  terms.sum(term => term.value * worth(term.profile))
}

proof fn weighted_without(terms: [Term], profile: Profile, worth: fn(Profile) -> Int) {
  claim weighted(terms, worth)
    == weighted(terms.filter(term => term.profile != profile), worth)
      + hands_at(terms, profile) * worth(profile)

  if terms.size > 0 { weighted_without(terms[..terms.size - 1], profile, worth) }
}

// It doesn't matter how the hands are split into terms.
pub proof fn agreeing_terms_weigh_same(
  a: [Term],
  b: [Term],
  scope: Scope,
  worth: fn(Profile) -> Int,
) {
  require agree(a, b, scope), every profile: Profile { scope.has(profile) or worth(profile) == 0 }
  decreases a.size + b.size
  claim weighted(a, worth) == weighted(b, worth)

  if a.size + b.size > 0 {
    profile = if a.size > 0 { a[a.size - 1].profile } else { b[b.size - 1].profile }
    rest_of_a = a.filter(term => term.profile != profile)
    rest_of_b = b.filter(term => term.profile != profile)
    prove every other: Profile {
      if scope.has(other) { hands_at(rest_of_a, other) == hands_at(rest_of_b, other) }
    }

    agreeing_terms_weigh_same(rest_of_a, rest_of_b, scope, worth)
    weighted_without(a, profile, worth)
    weighted_without(b, profile, worth)
  }
}

// The profile of some cards of one kind.
pub spec fn cards_of_kind(kind: Int, size: Int) -> Profile {
  Profile {
    size,
    a: if kind % 2 == 1 { size } else { 0 },
    b: if kind / 2 % 2 == 1 { size } else { 0 },
    c: if kind / 4 % 2 == 1 { size } else { 0 },
    d: if kind / 8 % 2 == 1 { size } else { 0 },
  }
}

// The ways to choose fewer than `count` cards from n of one kind.
pub spec fn choices(kind: Int, n: Int, count: Int) -> [Term] {
  decreases count
  claim is_proper(result)

  if count <= 0 { return [] }
  choices(kind, n, count - 1)
    + [Term { profile: cards_of_kind(kind, count - 1), value: choose(n, count - 1) }]
}

pub proof fn hands_of_choices(kind: Int, n: Int, count: Int, profile: Profile) {
  decreases count
  claim hands_at(choices(kind, n, count), profile)
    == if profile.size < count and profile == cards_of_kind(kind, profile.size) {
      choose(n, profile.size)
    } else {
      0
    }

  if count > 0 { hands_of_choices(kind, n, count - 1, profile) }
}
