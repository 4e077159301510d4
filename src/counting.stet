// Counts the playable hands, without looking at any hand or trying any assignment.
//
// Call a set of needs *short* in a hand if fewer of the hand's cards can fill any of them than they
// ask for together. By Hall's marriage theorem, some assignment meets every need exactly when no
// set is short.
//
// A *chain* is a sequence of short sets, each strictly inside the next. Give it the sign +1 if its
// length is even, and -1 if it's odd. A playable hand has only the empty chain, so its signs add up
// to 1. Any other hand's add up to 0: uniting a short set with one that's shortest by the most
// cards leaves it short, which pairs off the odd chains with the even ones. So the number of
// playable hands is the sum of the signs of all chains in all hands.
//
// That sum is quick to find, since whether a chain is short depends only on the cards that can fill
// its last set. Say that a set S asks for k cards, and n cards of the deck can fill any of it. Its
// *weight* is the series that adds up the signs of the chains that end at S, over all choices from
// those n cards, divided by (1 + x)^n. The empty set's weight is 1. For any other set:
//
//     chains = (1 + x)^n * the total weight of S's proper subsets
//     weight of S = -(the terms of chains below x^k) / (1 + x)^n
//
// The playable hands are then (1 + x)^(the deck's size) times the total weight of all sets.
//
// The work doubles with each need, and hardly depends on the size of the deck or on how many
// different cards it has. Groups of needs that share no card are weighed apart, and their weights
// multiplied, so only the largest group matters.
//
// src/hands.stet defines what has to be counted, and src/lemmas/ proves this argument.
import big { Integer }
import ./algebra { plus }
import ./deck { Card, Need }
import ./hands { pile_of, playable_count }
import ./lemmas/assignments { can_fill_one_of, is_among }
import ./lemmas/groups as grouping { groups_served, needs_in, playable_series }
import ./lemmas/hall { can_fill_any, has_need }
import ./lemmas/weights { Group, is_block }
import ./series { Series }

// A group of this many needs takes about a minute and several gigabytes, and each further need
// doubles both. A larger one is refused, so that it doesn't use up the machine's memory.
pub const max_linked_needs = 22

pub data TooManyLinkedNeeds { count: Size }

pub fn TooManyLinkedNeeds.description(self) -> Text {
  "{@count} needs are linked by shared cards, and only {max_linked_needs} can be counted together"
}

// A set of needs has bit i set if it has need i.
type NeedSet = Int

// The copies of a card, and the needs that they can fill.
data Supply { fills: NeedSet, copies: Size }

spec fn Supply.stands_for(self, card: Card, needs: [Need]) -> Bool {
  @copies == card.copies and is_filled_set(@fills, card, needs)
}

// Finds the weights of the sets of some needs.
type Weigher {
  group: ProofOnly<Group>,
  counts: List<Size>,
  supplies: List<Supply>,
  terms: Size,
  binomials: Map<Int, Series> = Map(),  // This caches (1 + x)^n by n.
}
  claim @terms == @group.terms and @group.needs.size <= max_linked_needs
  claim @counts == @group.needs.map(need => need.count)
  claim @supplies.size == @group.cards.size
  claim every at, supply in @supplies { supply.stands_for(@group.cards[at], @group.needs) }
  claim every n, cached in @binomials { cached.values() == algebra.binomial(n, @terms) }
  claim every method except [binomial] { @group == old @group }

// Returns the number of playable hands of each size, from 0 to `largest_hand`. Copies of a card
// count as different cards, so all hands of one size are equally likely.
pub fn playable_hands(cards: [Card], needs: [Need], largest_hand: Size) -> List<Integer> {
  // A hand counts exactly when some assignment of its cards meets every need.
  claim if succeeds {
    result.size == largest_hand + 1 and every size in 0..=largest_hand {
      result[size].value() == playable_count(cards, needs, size)
    }
  }

  // A deck is refused only if it has more than 22 needs, and its hand could meet them all.
  claim if fails {
    needs.count(need => need.count > 0) > 22 and needs.sum(need => need.count) <= largest_hand
  }

  terms = largest_hand + 1
  if needs.sum(need => i128(need.count)) > largest_hand {
    prove every size in 0..terms { playable_count(cards, needs, size) == 0 } by {
      grouping.small_hands_are_bad(cards, needs, size)
    }

    return Series.zero(terms).coefficients
  }

  groups = linked_groups(cards, needs.filter(need => need.count > 0))
  proof grouping.groups_are_no_larger(groups)
  for group in groups {
    if group.size > max_linked_needs { fail TooManyLinkedNeeds { count: group.size } }
  }

  var hands = Series.binomial(deck.card_count(cards), terms)
  proof grouping.series_without_needs(cards, terms)
  for at, group in groups {
    invariant hands.values() == playable_series(cards, needs_in(groups[..at]), terms)

    proof grouping.series_with_next_group(cards, groups, at, terms)
    hands = hands.times(total_weight(cards, group, terms), terms)
  }

  // The groups have every need that asks for a card, in another order.
  prove is_among(needs_in(groups), needs) and is_among(needs, needs_in(groups))
  proof grouping.series_counts_hands(cards, needs_in(groups), terms)

  // So the same hands meet them.
  prove every size in 0..terms { hands.values()[size] == playable_count(cards, needs, size) } by {
    grouping.same_needs_have_same_count(cards, needs_in(groups), needs, size)
  }

  hands.coefficients
}

// Splits the needs into as many groups as it can, such that no card can fill needs in two groups.
fn linked_groups(cards: [Card], needs: [Need]) -> List<List<Need>> {
  claim is_permutation(needs_in(result), needs)
  claim every card in cards { card.copies == 0 or groups_served(card, result) <= 1 }

  var groups: List<List<Need>> = needs.map(need => [need])
  for card in cards {
    invariant is_permutation(needs_in(groups), needs)

    if card.copies == 0 { continue }
    spec before = groups
    var apart = List<List<Need>>(), linked = List<Need>()
    for at, group in take groups {
      invariant is_permutation(needs_in(apart) + linked, needs_in(before[..at]))
      invariant groups_served(card, apart) == 0
      invariant every other in cards {
        groups_served(other, apart) + Int(can_fill_one_of(other, linked))
          <= groups_served(other, before[..at])
      }

      if group.any(need => card.can_fill(need)) { linked.append(group) } else { apart.push(group) }
    }

    if not linked.is_empty() { apart.push(linked) }
    groups = apart
  }

  groups
}

// Returns the sum of the weights of all sets of these needs.
fn total_weight(cards: [Card], needs: [Need], terms: Size) -> Series {
  proved require needs.size <= max_linked_needs
  claim result.values() == weights.playable_weight(cards, needs, terms)

  spec group = Group { cards, needs, terms }
  var weigher = Weigher {
    group: proof_only(group),
    counts: needs.map(need => need.count),
    supplies: cards.map(card => Supply {
      fills: needs_filled_by(card, needs),
      copies: card.copies,
    }),
    terms,
  }

  var sums = List.filled(1 << needs.size, Series.zero(terms))
  prove every set in 0..sums.size { sums[set].values() == group.weight(set, 0, 0) } by {
    group.no_sets_weigh_nothing(set)
  }

  weigher.weigh_block(edit sums, 0)
  proof group.all_sets_weigh_playable()
  sums[sums.size - 1]
}

// Whether the set has just the needs that the card can fill.
spec fn is_filled_set(set: Int, card: Card, needs: [Need]) -> Bool {
  hall.is_set(set) and every at in 0..62 {
    has_need(set, at) == (at < needs.size and card.roles.has(needs[at].role))
  }
}

fn needs_filled_by(card: Card, needs: [Need]) -> NeedSet {
  proved require needs.size <= max_linked_needs
  claim is_filled_set(result, card, needs)

  var set = 0
  for index, need in needs {
    proof hall.needs_with(set, index)
    if card.can_fill(need) { set |= 1 << index }
  }

  set
}

// Weighs a block of sets, whose size is a power of two. `sums[i]` belongs to the set `first + i`.
// On entry it's the total weight of that set's subsets before the block, and on return it's the
// total weight of its subsets in the block, including itself.
fn Weigher.weigh_block(edit self, edit sums: [Series], first: NeedSet) {
  proved require is_block(first, sums.size)
  proved require every i, sum in sums { sum.values() == @group.weight(first + i, 0, first) }
  claim every i, sum in sums {
    sum.values() == @group.weight(first + i, first, first + sums.size)
  }

  if sums.size == 1 {
    sums[0] = @weight(first, sums[0])
    return
  }

  // Each set in the upper half is one in the lower half with one more need. It takes in the lower
  // half's weights twice, since weighing its half uses up the first lot and replaces it.
  half = sums.size / 2
  proof weights.halves_are_blocks(first, sums.size)
  prove every i in 0..half { @group.halves_add_up(first, half, first + i) } by {
    @group.add_lower_half(first, half, first + i)
  }

  @weigh_block(edit sums[..half], first)
  add_each(edit sums[half..], sums[..half])
  @weigh_block(edit sums[half..], first + half)
  add_each(edit sums[half..], sums[..half])
}

fn add_each(edit sums: [Series], others: [Series]) {
  claim every i, other in others {
    sums[i].values() == plus((old sums)[i].values(), other.values())
  }

  for index, other in others { sums[index].add(other) }
}

// `subsets` is the total weight of the set's proper subsets.
fn Weigher.weight(edit self, set: NeedSet, subsets: Series) -> Series {
  proved require hall.is_set(set) and subsets.values() == @group.weight(set, 0, set)
  claim result.values() == @group.weight(set, set, set + 1)

  proof @group.empty_set_weighs_one()
  if set == 0 { return Series.binomial(0, @terms) }

  var asked = 0
  for index, count in @counts {
    invariant asked == hall.asked(@group.needs[..index], set)

    if (set >> index) & 1 == 1 { asked += count }
  }

  supplied = @supplies.sum(supply => if supply.fills & set == 0 { 0 } else { supply.copies })
  proof {
    supplies_add_up(@supplies, @group.cards, @group.needs, set)
    @group.weight_from_subsets(set, supplied)
  }

  short = subsets.times(@binomial(supplied), asked)
  short.negated(asked).times(@binomial(-supplied), @terms)
}

fn Weigher.binomial(edit self, n: Int) -> edit Series {
  terms = @terms
  @binomials.get_or_insert_by(n, () => Series.binomial(n, terms))
}

proof fn supplies_add_up(supplies: [Supply], cards: [Card], needs: [Need], set: Int) {
  require hall.is_set(set), supplies.size == cards.size
  require every at, supply in supplies { supply.stands_for(cards[at], needs) }
  decreases cards.size
  claim supplies.sum(supply => if supply.fills & set == 0 { 0 } else { supply.copies })
    == hall.supplied(pile_of(cards), needs, set)

  if cards.last() is some(card) {
    last = cards.size - 1
    supplies_add_up(supplies[..last], cards[..last], needs, set)
    hall.sets_overlap(supplies[last].fills, set)
    prove (supplies[last].fills & set != 0) == can_fill_any(card, needs, set)
  }
}
