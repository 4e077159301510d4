// The weights that src/weighing.stet works out, and why each step of that work is right.
import ../census { Scope }
import ../deck { Card, Limit, Need }
import ../hands { are_apart, pile_of }
import ./assignments { can_meet }
import ./chains { fillers, signs_within }
import ./hall { asked, can_fill_any, is_set, is_subset }
import ./idle { Factor }
import ./piles
import ./rooms { Profile, Room, allowance, has_single_limits, profile_of }
import ./tallies { Hand, tally }
import ./terms { Term, agree, hands_at }

// Whether this is a scope for these limits.
pub spec fn is_scope_for(scope: Scope, limits: [Limit]) -> Bool {
  limits.size <= 4 and scope.allowance() == allowance(limits) and scope.size_bound > 0
}

// If no card goes back, each hand in scope is within the limits, so they don't restrict its needs.
pub spec fn room_for(limits: [Limit], scope: Scope) -> Room {
  Room.under(if scope.most_put_back > 0 { limits } else { [] })
}

// The tally of the pile's hands that can meet the needs.
pub spec fn meeting(pile: [Card], needs: [Need], limits: [Limit], room: Room) -> [Term] {
  tally(pile, [], limits, hand => Int(can_meet(hand, needs, room)))
}

pub proof fn score_tells_meeting(
  pile: [Card],
  needs: [Need],
  limits: [Limit],
  room: Room,
  is_possible: fn(Card) -> Bool,
  score: fn([Card]) -> Int,
) {
  require pile.all(is_possible)
  require every hand: Hand {
    if hand.cards.all(is_possible) { score(hand.cards) == Int(can_meet(hand.cards, needs, room)) }
  }

  claim tally(pile, [], limits, score) == meeting(pile, needs, limits, room)

  tallies.tallies_agree(
    pile,
    [],
    limits,
    is_possible,
    score,
    hand => Int(can_meet(hand, needs, room)),
  )
}

// Some needs, and the cards, limits and scope that they're weighed for.
pub spec data Group { cards: List<Card>, needs: List<Need>, limits: List<Limit>, scope: Scope }

spec fn Group.room(self) -> Room { room_for(@limits, @scope) }

spec fn Group.signs(self, hand: [Card], set: Int, from: Int, to: Int) -> Int {
  signs_within(hand, @needs, @room(), set, from, to)
}

spec fn Group.tally_of(self, pile: [Card], held: [Card], set: Int, from: Int, to: Int) -> [Term] {
  tally(pile, held, @limits, hand => @signs(hand, set, from, to))
}

// The total weight of the subsets of `set` that are in from..to.
pub spec fn Group.weight(self, set: Int, from: Int, to: Int) -> [Term] {
  opaque

  @tally_of(pile_of(@cards), [], set, from, to)
}

// The same, over just the hands whose cards can all fill the set.
pub spec fn Group.own_weight(self, set: Int, from: Int, to: Int) -> [Term] {
  opaque

  @tally_of(fillers(pile_of(@cards), @needs, set), [], set, from, to)
}

// The cards that can't fill any of the set.
pub spec fn Group.idle(self, set: Int, sign: Int) -> Factor {
  Factor {
    cards: pile_of(@cards).filter(card => not can_fill_any(card, @needs, set)),
    limits: @limits,
    sign,
    count: @scope.size_bound,
  }
}

pub proof fn Group.no_sets_weigh_nothing(self, set: Int) {
  claim agree([], @weight(set, 0, 0), @scope)

  @weight_splits(set, 0, 0, 0)
}

proof fn Group.signs_weigh_meeting(self, set: Int, from: Int, to: Int) {
  require @needs.size <= 62, to == 1 << @needs.size, set == to - 1, from == 0
  require has_single_limits(pile_of(@cards), @room().limits)
  claim @weight(set, from, to) == meeting(pile_of(@cards), @needs, @limits, @room())

  needs = @needs
  room = @room()
  prove every hand: Hand {
    if hand.cards.all(card => rooms.card_profile(card, room.limits).unlimited() >= 0) {
      @signs(hand.cards, set, from, to) == Int(can_meet(hand.cards, needs, room))
    }
  } by {
    chains.signs_tell_playable(hand.cards, needs, room)
  }

  score_tells_meeting(
    pile_of(@cards),
    needs,
    @limits,
    room,
    card => rooms.card_profile(card, room.limits).unlimited() >= 0,
    hand => @signs(hand, set, from, to),
  )
}

pub proof fn Group.all_sets_weigh_meeting(self) {
  require @needs.size <= 62,
    @limits.size <= 4,
    @scope.most_put_back == 0 or are_apart(@cards, @limits)
  claim @weight((1 << @needs.size) - 1, 0, 1 << @needs.size)
    == meeting(pile_of(@cards), @needs, @limits, @room())

  piles.pile_has_only_copies(@cards)
  rooms.apart_has_single_limits(pile_of(@cards), @room().limits)
  @signs_weigh_meeting((1 << @needs.size) - 1, 0, 1 << @needs.size)
}

// Multiplying by the idle cards turns the weight of a set's own cards into that of all the cards,
// and dividing turns it back.
pub proof fn Group.idle_cards_move(
  self,
  hands: [Term],
  set: Int,
  from: Int,
  to: Int,
  sign: Int,
  scope: Scope,
) {
  require is_scope_for(@scope, @limits), scope.size_bound <= @scope.size_bound
  require is_set(set), 0 <= from <= to, sign == 1 or sign == -1
  require agree(
    hands,
    if sign == 1 { @own_weight(set, from, to) } else { @weight(set, from, to) },
    scope,
  )
  claim agree(
    @idle(set, sign).applied_to(hands),
    if sign == 1 { @weight(set, from, to) } else { @own_weight(set, from, to) },
    scope,
  )

  room = @room()
  prove every hand: Hand {
    @signs(hand.cards, set, from, to) == @signs(fillers(hand.cards, @needs, set), set, from, to)
  } by {
    chains.only_fillers_count(hand.cards, @needs, room, set, set, from)
    chains.only_fillers_count(hand.cards, @needs, room, set, set, to)
    chains.signs_split(hand.cards, @needs, room, set, 0, from, to)
    chains.signs_split(fillers(hand.cards, @needs, set), @needs, room, set, 0, from, to)
  }

  @idle(set, sign).moves_idle_cards(
    hands,
    pile_of(@cards),
    card => can_fill_any(card, @needs, set),
    hand => @signs(hand, set, from, to),
    scope,
  )
}

// No card can fill the empty set, so its own cards deal only the empty hand.
pub proof fn Group.empty_set_weighs_one(self) {
  claim agree(terms.empty_hand(), @own_weight(0, 0, 1), @scope)

  prove fillers(pile_of(@cards), @needs, 0) == []

  unfold @own_weight(0, 0, 1)
}

proof fn fillers_are_all_offered(hand: [Card], needs: [Need], limits: [Limit], set: Int) {
  require every card in hand { can_fill_any(card, needs, set) }
  claim hall.offered(hand, needs, limits, set) == profile_of(hand, limits)

  if hand.size > 0 {
    fillers_are_all_offered(hand[..hand.size - 1], needs, limits, set)
  }
}

// Whether a hand with this profile, whose cards can all fill the set, can't keep enough for it.
pub spec fn Group.is_short(self, profile: Profile, set: Int) -> Bool {
  profile.size - profile.excess(@scope.allowance()) < asked(@needs, set)
}

proof fn Group.short_hands_change_sign(
  self,
  pile: [Card],
  held: [Card],
  set: Int,
  profile: Profile,
) {
  require is_scope_for(@scope, @limits), @scope.has(profile), is_set(set), set > 0
  require every card in pile { can_fill_any(card, @needs, set) }
  require every card in held { can_fill_any(card, @needs, set) }
  decreases pile.size
  claim hands_at(@tally_of(pile, held, set, set, set + 1), profile)
    == if @is_short(profile, set) {
      -hands_at(@tally_of(pile, held, set, 0, set), profile)
    } else {
      0
    }

  if pile.last() is some(card) {
    @short_hands_change_sign(pile[..pile.size - 1], held, set, profile)
    @short_hands_change_sign(pile[..pile.size - 1], [card] + held, set, profile)
  } else if profile == profile_of(held, @limits) {
    room = @room()
    fillers_are_all_offered(held, @needs, room.limits, set)
    rooms.within_has_no_excess(held, [])

    // The hand offers the set all of its cards, so its profile says whether the set is short.
    prove (hall.shortfall(held, @needs, room, set) > 0) == @is_short(profile, set)
    prove @signs(held, set, set, set + 1) == chains.signs_at(held, @needs, room, set)
  }
}

// The formula at the top of src/weighing.stet, for a set's own cards.
pub proof fn Group.weight_from_chains(self, set: Int) {
  require is_scope_for(@scope, @limits), is_set(set), set > 0
  claim every profile: Profile {
    if @scope.has(profile) {
      hands_at(@own_weight(set, set, set + 1), profile)
        == if @is_short(profile, set) { -hands_at(@own_weight(set, 0, set), profile) } else { 0 }
    }
  } by {
    @short_hands_change_sign(fillers(pile_of(@cards), @needs, set), [], set, profile)
  }
}

proof fn Group.weight_splits(self, set: Int, from: Int, middle: Int, to: Int) {
  require 0 <= from <= middle <= to
  claim terms.is_sum(@weight(set, from, to), @weight(set, from, middle), @weight(set, middle, to))

  prove every profile: Profile {
    hands_at(@weight(set, from, to), profile)
      == hands_at(@weight(set, from, middle), profile) + hands_at(@weight(set, middle, to), profile)
  } by {
    tallies.tallies_add(
      pile_of(@cards),
      [],
      @limits,
      hand => @signs(hand, set, from, to),
      hand => @signs(hand, set, from, middle),
      hand => @signs(hand, set, middle, to),
      profile,
    )
  }
}

// Two sets weigh the same if they have the same subsets in from..end, and `a` has none after that.
proof fn Group.same_subsets_weigh_same(self, a: Int, b: Int, from: Int, end: Int, to: Int) {
  require 0 <= from <= end <= to, end == to or from <= a < end
  require every part in from..end { is_subset(part, a) == is_subset(part, b) }
  claim @weight(a, from, to) == @weight(b, from, end)

  room = @room()
  prove every hand: Hand {
    @signs(hand.cards, a, from, to) == @signs(hand.cards, b, from, end)
  } by {
    if end < to {
      chains.signs_end_at_set(hand.cards, @needs, room, a, from, to)
      chains.signs_end_at_set(hand.cards, @needs, room, a, from, end)
    }
  }

  tallies.tallies_agree(
    pile_of(@cards),
    [],
    @limits,
    _ => true,
    hand => @signs(hand, a, from, to),
    hand => @signs(hand, b, from, end),
  )
}

// Whether the sets in first..first + size are those that differ from `first` only in some low bits.
pub spec fn is_block(first: Int, size: Int) -> Bool {
  0 <= first
    and 0 < size
    and first + size <= 1 << 62
    and size & (size - 1) == 0
    and first & (size - 1) == 0
}

pub proof fn halves_are_blocks(first: Int, size: Int) {
  require is_block(first, size), size > 1
  claim size % 2 == 0 and is_block(first, size / 2) and is_block(first + size / 2, size / 2)
}

proof fn halves_share_subsets(first: Int, half: Int, set: Int, part: Int) {
  require is_block(first, 2 * half), first <= set < first + half, first <= part < first + half
  claim is_subset(part, set + half) == is_subset(part, set)

  prove part & half == 0 by bits
  prove set + half == set | half by bits
}

// A set in a block's upper half has the same subsets in the lower half as its twin there, `set`.
pub spec fn Group.halves_add_up(self, first: Int, half: Int, set: Int) -> Bool {
  middle = first + half
  end = middle + half
  lower = @weight(set, first, middle)
  terms.is_sum(@weight(set + half, 0, middle), @weight(set + half, 0, first), lower)
    and terms.is_sum(@weight(set + half, first, end), @weight(set + half, middle, end), lower)
    and @weight(set, first, end) == lower
}

pub proof fn Group.add_lower_half(self, first: Int, half: Int, set: Int) {
  require is_block(first, 2 * half), first <= set < first + half
  claim @halves_add_up(first, half, set)

  middle = first + half
  twin = set + half
  prove every part in first..middle { is_subset(part, twin) == is_subset(part, set) } by {
    halves_share_subsets(first, half, set, part)
  }

  @same_subsets_weigh_same(twin, set, first, middle, middle)
  @weight_splits(twin, 0, first, middle)
  @weight_splits(twin, first, middle, first + 2 * half)
  @same_subsets_weigh_same(set, set, first, middle, middle + half)
}
