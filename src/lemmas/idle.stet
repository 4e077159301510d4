// A card is *idle* if a score ignores it. Multiplying a tally by the ways to choose from some idle
// cards adds them to its pile, and dividing takes them out.
import ../census { Scope, kind_under }
import ../deck { Card, Limit }
import ../hands { pile_of }
import ./piles
import ./products { hands_of_product, product_at, product_of, products_associate }
import ./rooms { Profile, card_profile, profile_of }
import ./tallies { Hand, tally }
import ./terms { Term, agree, cards_of_kind, choices, empty_hand, hands_at, is_proper }

// Some idle cards to multiply by, or to divide by if `sign` is -1. Only the choices of fewer than
// `count` of each kind are used.
pub spec data Factor { cards: List<Card>, limits: List<Limit>, sign: Int, count: Int }

// The factor that multiplies by every copy of these cards.
pub spec fn Factor.of(cards: [Card], limits: [Limit], scope: Scope) -> Factor {
  Factor { cards: pile_of(cards), limits, sign: 1, count: scope.size_bound }
}

pub spec fn Factor.copies(self, kind: Int) -> Int {
  @cards.count(card => kind_under(card, @limits) == kind)
}

pub spec fn Factor.choices(self, kind: Int) -> [Term] {
  choices(kind, @sign * @copies(kind), @count)
}

// The hands, times the part of the factor for the first `kinds` kinds of card.
pub spec fn Factor.times(self, hands: [Term], kinds: Int) -> [Term] {
  opaque

  decreases kinds
  claim if is_proper(hands) { is_proper(result) }
  claim if kinds <= 0 { result == hands }

  if kinds <= 0 { return hands }
  product_of(@choices(kinds - 1), @times(hands, kinds - 1))
}

proof fn Factor.times_next_kind(self, hands: [Term], kind: Int, profile: Profile) {
  require kind >= 0
  claim hands_at(@times(hands, kind + 1), profile)
    == product_at(@choices(kind), @times(hands, kind), profile)

  hands_of_product(@choices(kind), @times(hands, kind), profile)
}

// A step of the multiplication may use any terms that agree with the right ones.
pub proof fn Factor.step_agrees(
  self,
  hands: [Term],
  kind: Int,
  ways: [Term],
  so_far: [Term],
  scope: Scope,
) {
  require kind >= 0, is_proper(hands), is_proper(ways)
  require agree(ways, @choices(kind), scope), agree(so_far, @times(hands, kind), scope)
  claim products.is_product(@times(hands, kind + 1), ways, so_far, scope)

  prove every profile: Profile {
    if scope.has(profile) {
      hands_at(@times(hands, kind + 1), profile) == product_at(ways, so_far, profile)
    }
  } by {
    @times_next_kind(hands, kind, profile)
    products.products_agree(ways, so_far, @choices(kind), @times(hands, kind), scope, profile)
  }
}

pub proof fn Factor.absent_kind_changes_nothing(self, hands: [Term], kind: Int) {
  require kind >= 0, @count > 0, @sign * @copies(kind) == 0
  claim every profile: Profile {
    hands_at(@times(hands, kind + 1), profile) == hands_at(@times(hands, kind), profile)
  } by {
    @times_next_kind(hands, kind, profile)
    products.no_choices_change_nothing(kind, @count, @times(hands, kind), profile)
  }
}

// Holding an idle card changes each hand's profile, and not its score.
proof fn idle_card_shifts_tally(
  pile: [Card],
  held: [Card],
  more: [Card],
  limits: [Limit],
  matters: fn(Card) -> Bool,
  score: fn([Card]) -> Int,
  shift: Profile,
  profile: Profile,
) {
  require every hand: Hand { score(hand.cards) == score(hand.cards.filter(matters)) }
  require more.filter(matters) == held.filter(matters)
  require profile_of(more, limits) == profile_of(held, limits).plus(shift)
  decreases pile.size
  claim hands_at(tally(pile, more, limits, score), profile)
    == hands_at(tally(pile, held, limits, score), profile.minus(shift))

  if pile.last() is some(card) {
    rest = pile[..pile.size - 1]
    rooms.profiles_add([card], held, limits)
    rooms.profiles_add([card], more, limits)
    idle_card_shifts_tally(rest, held, more, limits, matters, score, shift, profile)
    idle_card_shifts_tally(
      rest,
      [card] + held,
      [card] + more,
      limits,
      matters,
      score,
      shift,
      profile,
    )
  }
}

// Idle cards of one kind can move from the pile to the cards that are chosen from.
proof fn idle_cards_are_choices(
  pile: [Card],
  held: [Card],
  limits: [Limit],
  matters: fn(Card) -> Bool,
  stays: fn(Card) -> Bool,
  score: fn([Card]) -> Int,
  kind: Int,
  n: Int,
  count: Int,
  profile: Profile,
) {
  require every hand: Hand { score(hand.cards) == score(hand.cards.filter(matters)) }
  require every card in pile {
    stays(card) or (not matters(card) and kind_under(card, limits) == kind)
  }

  require 0 <= count, profile.size < count
  decreases pile.size
  claim product_at(choices(kind, n, count), tally(pile, held, limits, score), profile)
    == product_at(
      choices(kind, n + pile.count(card => not stays(card)), count),
      tally(pile.filter(stays), held, limits, score),
      profile,
    )

  if pile.last() is some(last) {
    rest = pile[..pile.size - 1]
    more = [last] + held
    without = tally(rest, held, limits, score)
    with_it = tally(rest, more, limits, score)
    if stays(last) {
      idle_cards_are_choices(rest, held, limits, matters, stays, score, kind, n, count, profile)
      idle_cards_are_choices(rest, more, limits, matters, stays, score, kind, n, count, profile)
      products.product_with_joined(choices(kind, n, count), without, with_it, profile)
      products.product_with_joined(
        choices(kind, n + rest.count(card => not stays(card)), count),
        tally(rest.filter(stays), held, limits, score),
        tally(rest.filter(stays), more, limits, score),
        profile,
      )
    } else {
      one = cards_of_kind(kind, 1)
      prove card_profile(last, limits) == one
      rooms.profiles_add([last], held, limits)
      prove every other: Profile {
        hands_at(with_it, other) == hands_at(without, other.minus(one))
      } by {
        idle_card_shifts_tally(rest, held, more, limits, matters, score, one, other)
      }

      products.one_more_choice(kind, n, count, without, with_it, profile)
      terms.no_hands_are_impossible(without, profile.minus(cards_of_kind(kind, count)))
      idle_cards_are_choices(rest, held, limits, matters, stays, score, kind, n + 1, count, profile)
    }
  }
}

// Whether an idle card is in the pile, once the first `kinds` kinds have been added or taken out.
spec fn Factor.leaves_in(self, card: Card, kinds: Int) -> Bool {
  (kind_under(card, @limits) < kinds) == (@sign == 1)
}

// One kind's choices turn the tally of one pile into that of the next.
proof fn Factor.moves_one_kind(
  self,
  pile: [Card],
  matters: fn(Card) -> Bool,
  score: fn([Card]) -> Int,
  kind: Int,
  profile: Profile,
) {
  require every hand: Hand { score(hand.cards) == score(hand.cards.filter(matters)) }
  require @cards == pile.filter(card => not matters(card)), @sign == 1 or @sign == -1
  require 0 < @count, profile.size < @count

  spec before = pile.filter(card => matters(card) or @leaves_in(card, kind))
  spec after = pile.filter(card => matters(card) or @leaves_in(card, kind + 1))
  claim product_at(@choices(kind), tally(before, [], @limits, score), profile)
    == hands_at(tally(after, [], @limits, score), profile)

  larger = if @sign == 1 { after } else { before }
  smaller = if @sign == 1 { before } else { after }
  piles.filters_combine(
    pile,
    card => matters(card) or @leaves_in(card, if @sign == 1 { kind + 1 } else { kind }),
    card => matters(card) or kind_under(card, @limits) != kind,
    card => matters(card) or @leaves_in(card, if @sign == 1 { kind } else { kind + 1 }),
  )
  prove larger.filter(card => matters(card) or kind_under(card, @limits) != kind) == smaller
  prove larger.count(card => not (matters(card) or kind_under(card, @limits) != kind))
    == @copies(kind)
  idle_cards_are_choices(
    larger,
    [],
    @limits,
    matters,
    card => matters(card) or kind_under(card, @limits) != kind,
    score,
    kind,
    if @sign == 1 { 0 } else { -@copies(kind) },
    @count,
    profile,
  )
  products.no_choices_change_nothing(kind, @count, tally(after, [], @limits, score), profile)
}

proof fn Factor.moves_first_kinds(
  self,
  hands: [Term],
  pile: [Card],
  matters: fn(Card) -> Bool,
  score: fn([Card]) -> Int,
  kinds: Int,
  scope: Scope,
) {
  require every hand: Hand { score(hand.cards) == score(hand.cards.filter(matters)) }
  require @cards == pile.filter(card => not matters(card)), @sign == 1 or @sign == -1
  require 0 < @count, scope.size_bound <= @count, kinds >= 0
  require agree(
    hands,
    tally(pile.filter(card => matters(card) or @leaves_in(card, 0)), [], @limits, score),
    scope,
  )
  decreases kinds

  spec after =
    tally(pile.filter(card => matters(card) or @leaves_in(card, kinds)), [], @limits, score)
  claim agree(@times(hands, kinds), after, scope)

  if kinds > 0 {
    kind = kinds - 1
    @moves_first_kinds(hands, pile, matters, score, kind, scope)
    before = tally(pile.filter(card => matters(card) or @leaves_in(card, kind)), [], @limits, score)
    prove every profile: Profile {
      if scope.has(profile) {
        hands_at(@times(hands, kinds), profile) == hands_at(after, profile)
      }
    } by {
      @times_next_kind(hands, kind, profile)
      products.products_agree(
        @choices(kind),
        @times(hands, kind),
        @choices(kind),
        before,
        scope,
        profile,
      )
      @moves_one_kind(pile, matters, score, kind, profile)
    }
  }
}

// The hands, times the whole factor.
pub spec fn Factor.applied_to(self, hands: [Term]) -> [Term] { @times(hands, 1 << @limits.size) }

pub proof fn Factor.moves_idle_cards(
  self,
  hands: [Term],
  pile: [Card],
  matters: fn(Card) -> Bool,
  score: fn([Card]) -> Int,
  scope: Scope,
) {
  require every hand: Hand { score(hand.cards) == score(hand.cards.filter(matters)) }
  require @cards == pile.filter(card => not matters(card)), @sign == 1 or @sign == -1
  require 0 < @count, scope.size_bound <= @count, @limits.size <= 4

  spec before = if @sign == 1 { pile.filter(matters) } else { pile }
  spec after = if @sign == 1 { pile } else { pile.filter(matters) }

  require agree(hands, tally(before, [], @limits, score), scope)

  claim agree(@applied_to(hands), tally(after, [], @limits, score), scope)

  kinds = 1 << @limits.size
  prove every card in pile { 0 <= kind_under(card, @limits) < kinds }
  prove pile.filter(card => matters(card) or @leaves_in(card, 0)) == before
  prove pile.filter(card => matters(card) or @leaves_in(card, kinds)) == after
  @moves_first_kinds(hands, pile, matters, score, kinds, scope)
}

// Multiplying by one kind at a time is the same as multiplying by the census of them all.
proof fn Factor.multiplies_at_once(self, hands: [Term], kinds: Int, scope: Scope) {
  require is_proper(hands), kinds >= 0
  decreases kinds
  claim products.is_product(@times(hands, kinds), @times(empty_hand(), kinds), hands, scope)

  if kinds > 0 { @multiplies_at_once(hands, kinds - 1, scope) }
  prove every profile: Profile {
    if scope.has(profile) {
      hands_at(@times(hands, kinds), profile)
        == product_at(@times(empty_hand(), kinds), hands, profile)
    }
  } by {
    if kinds > 0 {
      kind = kinds - 1
      @times_next_kind(hands, kind, profile)
      products_associate(
        @choices(kind),
        @times(empty_hand(), kind),
        hands,
        @times(hands, kind),
        scope,
        profile,
      )
    }
  }
}

// To multiply by `group`, multiply by the factor, and add the product with what the two differ by.
pub proof fn Factor.stands_in_for(
  self,
  group: [Term],
  correction: [Term],
  hands: [Term],
  scope: Scope,
) {
  require is_proper(hands), is_proper(group), @limits.size <= 4
  require agree(group, @applied_to(empty_hand()) + correction, scope)
  claim every profile: Profile {
    if scope.has(profile) {
      product_at(hands, group, profile)
        == hands_at(@applied_to(hands), profile) + product_at(correction, hands, profile)
    }
  } by {
    whole = @applied_to(empty_hand())
    @multiplies_at_once(hands, 1 << @limits.size, scope)
    products.products_commute(hands, group, profile)
    products.products_agree(group, hands, whole + correction, hands, scope, profile)
  }
}
