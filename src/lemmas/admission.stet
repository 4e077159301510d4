// How an attempt's playable hands are read from the tally of the hands that can meet the needs.
import ../census { Scope }
import ../deck { Attempt, Card, Limit, Need }
import ../hands { are_apart, can_keep, hands_of, pile_of, playable_count }
import ./assignments { can_meet }
import ./keeping
import ./piles
import ./rooms { has_single_limits, profile_of }
import ./tallies
import ./terms { Term, agree, weighted }
import ./weights { is_scope_for, meeting, room_for }

proof fn hands_have_single_limits(pile: [Card], limits: [Limit], size: Int) {
  require has_single_limits(pile, limits)
  decreases pile.size
  claim every hand in hands_of(pile, size) { has_single_limits(hand, limits) }

  if pile.size > 0 {
    hands_have_single_limits(pile[..pile.size - 1], limits, size)
    hands_have_single_limits(pile[..pile.size - 1], limits, size - 1)
  }
}

// A hand is playable if it can meet the needs, and is over its limits by no more than goes back.
proof fn playable_is_admitted(
  hand: [Card],
  needs: [Need],
  limits: [Limit],
  scope: Scope,
  kept: Int,
) {
  require is_scope_for(scope, limits), has_single_limits(hand, room_for(limits, scope).limits)
  require needs.sum(need => need.count) <= kept <= hand.size,
    hand.size - kept <= scope.most_put_back
  claim Int(can_keep(hand, needs, limits, kept))
    == Int(can_meet(hand, needs, room_for(limits, scope)))
      * scope.admits(profile_of(hand, limits), hand.size, hand.size - kept)

  if scope.most_put_back > 0 {
    keeping.keeping_some_cards(hand, needs, limits, kept)
  } else {
    keeping.keeping_every_card(hand, needs, limits)
    rooms.within_has_no_excess(hand, limits)
    assignments.no_limits_leave_room(hand, needs)
  }
}

pub proof fn admitted_hands_are_playable(
  cards: [Card],
  needs: [Need],
  limits: [Limit],
  scope: Scope,
  hands: [Term],
  size: Int,
  put_back: Int,
) {
  require is_scope_for(scope, limits), scope.most_put_back == 0 or are_apart(cards, limits)
  require size < scope.size_bound, 0 <= put_back <= scope.most_put_back
  require needs.sum(need => need.count) <= size - put_back
  require agree(hands, meeting(pile_of(cards), needs, limits, room_for(limits, scope)), scope)
  claim weighted(hands, hand => scope.admits(hand, size, put_back))
    == playable_count(cards, needs, limits, size, size - put_back)

  pile = pile_of(cards)
  room = room_for(limits, scope)
  terms.agreeing_terms_weigh_same(
    hands,
    meeting(pile, needs, limits, room),
    scope,
    hand => scope.admits(hand, size, put_back),
  )
  tallies.tally_weighs_hands(
    pile,
    [],
    limits,
    hand => Int(can_meet(hand, needs, room)),
    hand => scope.admits(hand, size, put_back),
    size,
  )
  piles.pile_has_only_copies(cards)
  rooms.apart_has_single_limits(pile, room.limits)
  hands_have_single_limits(pile, room.limits, size)
  prove every hand in hands_of(pile, size) {
    Int(can_keep(hand, needs, limits, size - put_back))
      == Int(can_meet(hand + [], needs, room))
        * scope.admits(profile_of(hand + [], limits), size, put_back)
  } by {
    playable_is_admitted(hand, needs, limits, scope, size - put_back)
  }
}

// Needs for no cards make no difference, and nor do limits that the kept cards can't break.
pub proof fn only_real_rules_count(
  cards: [Card],
  needs: [Need],
  limits: [Limit],
  breakable: [Limit],
  attempt: Attempt,
) {
  require every limit in breakable { limits.has(limit) }
  require every limit in limits { limit.count >= attempt.kept or breakable.has(limit) }

  spec asking = needs.filter(need => need.count > 0)
  claim playable_count(cards, asking, breakable, attempt.dealt, attempt.kept)
    == playable_count(cards, needs, limits, attempt.dealt, attempt.kept)

  keeping.easier_rules_count_more(
    cards, needs, limits, asking, breakable, attempt.dealt, attempt.kept,
  )
  keeping.easier_rules_count_more(
    cards, asking, breakable, needs, limits, attempt.dealt, attempt.kept,
  )
}
