// Counts the playable hands, without looking at any hand or trying any assignment.
//
// It finds the census of the hands that can meet the needs, in three steps:
// 1. src/linking.stet splits the needs into groups that share no card.
// 2. src/weighing.stet counts the ways to meet each group's needs from its own cards, and the
//    results are multiplied. That work doubles with each need, so only the largest group matters.
// 3. src/choosing.stet adds the *idle* cards, which can fill no need.
//
// A census knows how many of a hand's cards have each limited role, so it only remains to leave out
// the hands that are over their limits by more than they put back. Any other can keep enough cards
// beside those that meet the needs, unless the needs alone ask for too many.
//
// src/hands.stet defines what has to be counted, and src/lemmas/ proves this argument.
import big { Integer }
import ./census { Census, Scope }
import ./choosing { times_choices }
import ./deck { Attempt, Card, Limit, Need, card_count, max_limits }
import ./hands { are_apart, pile_of, playable_count }
import ./lemmas/admission
import ./lemmas/assignments { can_fill_one_of }
import ./lemmas/grouping { needs_in, own_meeting }
import ./lemmas/idle { Factor }
import ./lemmas/keeping
import ./lemmas/products { is_product }
import ./lemmas/terms { agree }
import ./lemmas/weights { is_scope_for, meeting, room_for }
import ./linking { most_linked }
import ./weighing

// Returns the number of playable hands at each attempt. Copies of a card count as different cards,
// so all hands of one size are equally likely.
pub fn playable_hands(
  cards: [Card],
  needs: [Need],
  limits: [Limit],
  attempts: [Attempt],
) -> List<Integer> {
  proved require limits.size <= max_limits
  proved require are_apart(cards, limits)
    or every attempt in attempts { attempt.kept == attempt.dealt }

  // A hand counts exactly when some one choice of cards to keep is within every limit, and meets
  // every need.
  claim if succeeds {
    result.size == attempts.size and every at, attempt in attempts {
      result[at].value() == playable_count(cards, needs, limits, attempt.dealt, attempt.kept)
    }
  }

  // A deck is refused only if it has more needs than may be linked, and a hand could meet them all.
  claim if fails {
    needs.count(need => need.count > 0) > most_linked(limits)
      and any attempt in attempts { needs.sum(need => need.count) <= attempt.kept }
  }

  asked = needs.sum(need => i128(need.count))
  hopeful = attempts.filter(attempt => attempt.kept >= asked)
  prove every attempt in attempts {
    attempt.kept >= asked or playable_count(cards, needs, limits, attempt.dealt, attempt.kept) == 0
  } by {
    if attempt.kept < asked {
      keeping.small_choices_count_nothing(cards, needs, limits, attempt.dealt, attempt.kept)
    }
  }

  if hopeful.is_empty() { return List.filled(attempts.size, Integer.from_int(0)) }

  // Each limit multiplies the work, so one that no hand could break is left out.
  breakable = limits.filter(limit => hopeful.any(attempt => attempt.kept > limit.count))
  scope = Scope.of_attempts(hopeful, breakable)
  asking = needs.filter(need => need.count > 0)
  playable = meeting_needs(cards, asking, breakable, scope)
  prove asking.sum(need => need.count) == asked
  attempts.map(attempt => {
    if attempt.kept < asked { return Integer.from_int(0) }
    put_back = Size(attempt.dealt - attempt.kept)
    proof {
      admission.only_real_rules_count(cards, needs, limits, breakable, attempt)
      admission.admitted_hands_are_playable(
        cards,
        asking,
        breakable,
        scope,
        playable.terms(),
        attempt.dealt,
        put_back,
      )
    }

    playable.hands(attempt.dealt, put_back, scope)
  })
}

// Returns the census of the hands that can meet the needs.
fn meeting_needs(cards: [Card], needs: [Need], limits: [Limit], scope: Scope) -> Census {
  proved require is_scope_for(scope, limits)
    and (scope.most_put_back == 0 or are_apart(cards, limits))
  spec room = room_for(limits, scope)
  claim if succeeds {
    agree(result.terms(), meeting(pile_of(cards), needs, limits, room), scope)
  }

  claim if fails { needs.size > most_linked(limits) }

  groups = linking.group_needs(cards, needs, limits, scope)
  hands = meeting_groups(cards, groups, limits, scope)
  idle = cards.filter(card => not needs.any(need => card.can_fill(need)))
  prove idle == cards.filter(card => not can_fill_one_of(card, needs))
  proof grouping.meeting_with_idle_cards(
    cards,
    needs_in(groups),
    needs,
    Factor.of(idle, limits, scope),
    room,
    scope,
    hands.terms(),
  )
  times_choices(hands, idle, limits, scope)
}

// Returns the census of the hands that can meet every group's needs, and have no card that's idle.
fn meeting_groups(cards: [Card], groups: [List<Need>], limits: [Limit], scope: Scope) -> Census {
  proved require is_scope_for(scope, limits)
    and (scope.most_put_back == 0 or are_apart(cards, limits))
  spec room = room_for(limits, scope)
  proved require grouping.are_independent(groups, cards, room.limits)
  proved require every group in groups { group.size <= most_linked(limits) }
  claim agree(result.terms(), own_meeting(pile_of(cards), needs_in(groups), limits, room), scope)

  var hands = Census.empty_hand()
  proof grouping.meeting_no_needs(pile_of(cards), limits, room, scope)
  for at, group in groups {
    invariant agree(
      hands.terms(),
      own_meeting(pile_of(cards), needs_in(groups[..at]), limits, room),
      scope,
    )

    own = cards.filter(card => group.any(need => card.can_fill(need)))
    prove own == grouping.own_cards(cards, group)
    next = weighing.total_weight(own, group, limits, scope)
    proof grouping.meeting_with_next_group(
      cards,
      groups,
      at,
      limits,
      room,
      scope,
      hands.terms(),
      next.terms(),
    )
    hands = times_group(hands, next, own, limits, scope)
  }

  hands
}

// Multiplies by `group`, the census of the ways to meet a group's needs from its `own` cards.
//
// With several limits both may have thousands of rows, and each row of one takes a pass over the
// other. But the group is all the ways to choose from its cards, which take a pass for each card,
// less those that miss a need, which mostly have few rows. This goes the way that has fewer passes.
fn times_group(
  take hands: Census,
  group: Census,
  own: [Card],
  limits: [Limit],
  scope: Scope,
) -> Census {
  proved require is_scope_for(scope, limits)
  claim is_product(result.terms(), (old hands).terms(), group.terms(), scope)

  spare_passes = min(hands.row_count(), group.row_count()) - card_count(own)
  if spare_passes <= 0 { return hands.times(group, scope) }

  correction = group.minus(times_choices(Census.empty_hand(), own, limits, scope), scope)
  if correction.row_count() >= spare_passes { return hands.times(group, scope) }

  proof Factor.of(own, limits, scope)
    .stands_in_for(group.terms(), correction.terms(), hands.terms(), scope)
  var product = times_choices(hands, own, limits, scope)
  product.add_product(correction, hands, scope)
  product
}
