// Finds the census of the hands that can meet one group of needs.
//
// Call a set of needs *short* in a hand if it asks for more cards than the hand can keep for it:
// those that can fill any of the set, less any that are over a limit. By Rado's theorem, which is
// Hall's marriage theorem with limits, some assignment within the limits meets every need exactly
// when no set is short. That's so if no card has two limited roles. If one has, no card goes back,
// and so only the hands that are over no limit matter.
//
// A *chain* is a sequence of short sets, each strictly inside the next. Give it the sign +1 if its
// length is even, and -1 if it's odd. A playable hand has only the empty chain, so its signs add up
// to 1. Any other hand's add up to 0: uniting a short set with one that's shortest by the most
// cards leaves it short, which pairs off the odd chains with the even ones. So the number of
// playable hands is the sum of the signs of all chains in all hands.
//
// That sum is quick to find, since whether a chain is short depends only on the cards that can fill
// its last set. A set S's *weight* is the census that adds up the signs of the chains that end at
// S, over all hands. The empty set's weight counts every hand. For any other set, let `idle` be the
// census of the ways to choose from the cards that can't fill any of it. Then:
//
//     chains = the total weight of S's proper subsets / idle
//     weight of S = -(the hands of chains in which S is short) * idle
//
// The hands that meet the needs are then the total weight of all sets. The work doubles with each
// need, and hardly depends on the size of the deck or on how many different cards it has.
import ./census { Census, Kind, Scope }
import ./choosing { Chooser }
import ./deck { Card, Limit, Need }
import ./hands { are_apart, pile_of }
import ./lemmas/hall { can_fill_any, has_need }
import ./lemmas/terms { agree, is_sum }
import ./lemmas/weights { Group, is_block, is_scope_for, meeting, room_for }
import ./linking { most_linked }

// A set of needs has bit i set if it has need i.
type NeedSet = Int

// The copies of a card, the needs that they can fill, and the limits that they count toward.
data Supply { fills: NeedSet, kind: Kind, copies: Size }

spec fn Supply.stands_for(self, card: Card, group: Group) -> Bool {
  @copies == card.copies
    and @kind == census.kind_under(card, group.limits)
    and is_filled_set(@fills, card, group.needs)
}

// Finds the weights of the sets of some needs.
type Weigher {
  group: ProofOnly<Group>,
  counts: List<Size>,
  supplies: List<Supply>,
  kind_count: Size,
  chooser: Chooser,
}
  claim @chooser.scope == @group.scope and is_scope_for(@group.scope, @group.limits)
  claim @kind_count == 1 << @group.limits.size and @group.needs.size <= most_linked(@group.limits)
  claim @counts == @group.needs.map(need => need.count)
  claim @supplies.size == @group.cards.size
  claim every at, supply in @supplies { supply.stands_for(@group.cards[at], @group) }
  claim every method { @group == old @group }

// Returns the sum of the weights of all sets of these needs.
pub fn total_weight(cards: [Card], needs: [Need], limits: [Limit], scope: Scope) -> Census {
  proved require needs.size <= most_linked(limits) and is_scope_for(scope, limits)
  proved require scope.most_put_back == 0 or are_apart(cards, limits)
  claim agree(
    result.terms(),
    meeting(pile_of(cards), needs, limits, room_for(limits, scope)),
    scope,
  )

  spec group = Group { cards, needs, limits, scope }
  var weigher = Weigher.new(cards, needs, limits, scope)
  var sums = List.filled(1 << needs.size, Census.zero())
  prove every set in 0..sums.size { agree(sums[set].terms(), group.weight(set, 0, 0), scope) } by {
    group.no_sets_weigh_nothing(set)
  }

  weigher.weigh_block(edit sums, 0)
  proof group.all_sets_weigh_meeting()
  sums[sums.size - 1]
}

fn Weigher.new(cards: [Card], needs: [Need], limits: [Limit], scope: Scope) -> Weigher {
  proved require needs.size <= most_linked(limits) and is_scope_for(scope, limits)
  claim result.group == Group { cards, needs, limits, scope }

  Weigher {
    group: proof_only(Group { cards, needs, limits, scope }),
    counts: needs.map(need => need.count),
    supplies: cards.map(card => Supply {
      fills: needs_filled_by(card, needs),
      kind: census.kind_of(card, limits),
      copies: card.copies,
    }),
    kind_count: 1 << limits.size,
    chooser: Chooser.new(scope),
  }
}

// Whether the set has just the needs that the card can fill.
spec fn is_filled_set(set: Int, card: Card, needs: [Need]) -> Bool {
  hall.is_set(set) and every at in 0..62 {
    has_need(set, at) == (at < needs.size and card.roles.has(needs[at].role))
  }
}

fn needs_filled_by(card: Card, needs: [Need]) -> NeedSet {
  proved require needs.size <= 62  // A set has room for this many.
  claim is_filled_set(result, card, needs)

  var set = 0
  for index, need in needs {
    proof hall.needs_with(set, index)
    if card.can_fill(need) { set |= 1 << index }
  }

  set
}

// Weighs a block of sets, whose size is a power of two. `sums[i]` belongs to the set `first + i`.
// On entry it's the total weight of that set's subsets before the block, and on return it's the
// total weight of its subsets in the block, including itself.
fn Weigher.weigh_block(edit self, edit sums: [Census], first: NeedSet) {
  proved require is_block(first, sums.size)
  proved require every i, sum in sums {
    agree(sum.terms(), @group.weight(first + i, 0, first), @group.scope)
  }

  claim every i, sum in sums {
    agree(sum.terms(), @group.weight(first + i, first, first + sums.size), @group.scope)
  }

  if sums.size == 1 {
    sums[0] = @weight(first, replace(edit sums[0], Census.zero()))
    return
  }

  // Each set in the upper half is one in the lower half with one more need. It takes in the lower
  // half's weights twice, since weighing its half uses up the first lot and replaces it.
  half = sums.size / 2
  proof weights.halves_are_blocks(first, sums.size)
  prove every i in 0..half { @group.halves_add_up(first, half, first + i) } by {
    @group.add_lower_half(first, half, first + i)
  }

  @weigh_block(edit sums[..half], first)
  add_each(edit sums[half..], sums[..half])
  @weigh_block(edit sums[half..], first + half)
  add_each(edit sums[half..], sums[..half])
}

fn add_each(edit sums: [Census], others: [Census]) {
  claim every i, other in others {
    is_sum(sums[i].terms(), (old sums)[i].terms(), other.terms())
  }

  for index, other in others { sums[index].add(other) }
}

// `subsets` is the total weight of the set's proper subsets.
fn Weigher.weight(edit self, set: NeedSet, take subsets: Census) -> Census {
  proved require hall.is_set(set)
    and agree(subsets.terms(), @group.weight(set, 0, set), @group.scope)
  claim agree(result.terms(), @group.weight(set, set, set + 1), @group.scope)

  scope = @chooser.scope
  if set == 0 {
    proof {
      @group.empty_set_weighs_one()
      @group.idle_cards_move(terms.empty_hand(), set, set, set + 1, 1, scope)
    }

    return @times_idle(Census.empty_hand(), set, 1, scope)
  }

  var asked = 0
  for index, count in @counts {
    invariant asked == hall.asked(@group.needs[..index], set)

    if (set >> index) & 1 == 1 { asked += count }
  }

  // No larger hand can be short.
  small = Scope { ..scope, size_bound: min(scope.size_bound, asked + scope.most_put_back) }
  proof @group.idle_cards_move(subsets.terms(), set, 0, set, -1, small)
  chains = @times_idle(subsets, set, -1, small)
  short = chains.negated_below(asked, scope)
  proof {
    @group.weight_from_chains(set)
    @group.idle_cards_move(short.terms(), set, set, set + 1, 1, scope)
  }

  @times_idle(short, set, 1, scope)
}

// Multiplies by the census of the cards that can't fill any of the set, or divides if `sign` is -1.
fn Weigher.times_idle(
  edit self,
  take hands: Census,
  set: NeedSet,
  sign: Int,
  scope: Scope,
) -> Census {
  proved require hall.is_set(set) and scope.is_cut_from(@group.scope)
  spec factor = (old @group).idle(set, sign)
  claim agree(result.terms(), factor.applied_to((old hands).terms()), scope)

  copies = List.filled_by(@kind_count, kind => sign * @idle_copies(set, kind))
  @chooser.times(hands, copies, proof_only(factor), scope)
}

// Returns the number of cards of this kind that can't fill any of the set.
fn Weigher.idle_copies(self, set: NeedSet, kind: Int) -> Int {
  proved require hall.is_set(set)
  claim result == @group.idle(set, 1).copies(kind)

  proof supplies_add_up(@supplies, @group.cards, @group, set, kind)
  @supplies.sum(supply => {
    if supply.kind == kind and supply.fills & set == 0 { supply.copies } else { 0 }
  })
}

proof fn supplies_add_up(supplies: [Supply], cards: [Card], group: Group, set: Int, kind: Int) {
  require hall.is_set(set), supplies.size == cards.size
  require every at, supply in supplies { supply.stands_for(cards[at], group) }
  decreases cards.size
  claim supplies.sum(supply => {
    if supply.kind == kind and supply.fills & set == 0 { supply.copies } else { 0 }
  })
    == pile_of(cards)
      .filter(card => not can_fill_any(card, group.needs, set))
      .count(card => census.kind_under(card, group.limits) == kind)

  if cards.last() is some(card) {
    last = cards.size - 1
    supplies_add_up(supplies[..last], cards[..last], group, set, kind)
    hall.sets_overlap(supplies[last].fills, set)
    prove (supplies[last].fills & set != 0) == can_fill_any(card, group.needs, set)
  }
}
