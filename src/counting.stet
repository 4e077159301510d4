// Counts the playable hands, without looking at any hand or trying any assignment.
//
// Call a set of needs *short* in a hand if it asks for more cards than the hand can keep for it:
// those that can fill any of the set, less any that are over a limit. By Rado's theorem, which is
// Hall's marriage theorem with limits, some assignment within the limits meets every need exactly
// when no set is short. That's so if no card has two limited roles. If one has, no card goes back,
// and so only the hands that are over no limit matter.
//
// A *chain* is a sequence of short sets, each strictly inside the next. Give it the sign +1 if its
// length is even, and -1 if it's odd. A playable hand has only the empty chain, so its signs add up
// to 1. Any other hand's add up to 0: uniting a short set with one that's shortest by the most
// cards leaves it short, which pairs off the odd chains with the even ones. So the number of
// playable hands is the sum of the signs of all chains in all hands.
//
// That sum is quick to find, since whether a chain is short depends only on the cards that can fill
// its last set. A set S's *weight* is the census that adds up the signs of the chains that end at
// S, over all hands. The empty set's weight counts every hand. For any other set, let `idle` be the
// census of the ways to choose from the cards that can't fill any of it. Then:
//
//     chains = the total weight of S's proper subsets / idle
//     weight of S = -(the hands of chains in which S is short) * idle
//
// The hands that meet the needs are then the total weight of all sets. A census knows how many of a
// hand's cards have each limited role, so it only remains to leave out those that are over their
// limits by more than they put back. Any other can keep enough cards beside those that meet the
// needs, unless the needs alone ask for too many.
//
// The work doubles with each need, and hardly depends on the size of the deck or on how many
// different cards it has. Groups of needs that share no card are weighed apart, each with its own
// cards, and the results multiplied, so only the largest group matters.
//
// src/hands.stet defines what has to be counted, and src/lemmas/ proves this argument.
import big { Integer }
import ./census { Census, Kind, Scope }
import ./deck { Attempt, Card, Limit, Need, max_limits }
import ./hands { are_apart, playable_count }
import ./lemmas/assignments { can_fill_one_of }
import ./lemmas/groups { groups_served, needs_in }
import ./lemmas/hall { has_need }

// A group of this many needs takes about a minute and several gigabytes, and each further need
// doubles both. A larger one is refused, so that it doesn't use up the machine's memory.
pub const max_linked_needs = 22

pub data TooManyLinkedNeeds { count: Size, limits_link: Bool = false }

pub fn TooManyLinkedNeeds.description(self) -> Text {
  note: Str = if @limits_link {
    " (with putback, a limited role links its cards' needs too)"
  } else {
    ""
  }

  "{@count} needs are linked by shared cards, and only {max_linked_needs} can be counted together"
    + note
}

// A set of needs has bit i set if it has need i.
type NeedSet = Int

// The copies of a card, the needs that they can fill, and the limits that they count toward.
data Supply { fills: NeedSet, kind: Kind, copies: Size }

// Finds the weights of the sets of some needs.
type Weigher {
  counts: List<Size>,
  supplies: List<Supply>,
  kind_count: Size,
  scope: Scope,
  binomials: Map<(Kind, Int), Census> = Map(),  // This caches Census.binomial.
}

// Returns the number of playable hands at each attempt. Copies of a card count as different cards,
// so all hands of one size are equally likely.
pub fn playable_hands(
  cards: [Card],
  needs: [Need],
  limits: [Limit],
  attempts: [Attempt],
) -> List<Integer> {
  proved require limits.size <= max_limits
  proved require are_apart(cards, limits)
    or every attempt in attempts { attempt.kept == attempt.dealt }

  // A hand counts exactly when some one choice of cards to keep is within every limit, and meets
  // every need.
  claim if succeeds {
    result.size == attempts.size and every at, attempt in attempts {
      result[at].value() == playable_count(cards, needs, limits, attempt.dealt, attempt.kept)
    }
  }

  // A deck is refused only if it has more than 22 needs, and a hand could meet them all.
  claim if fails {
    needs.count(need => need.count > 0) > 22
      and any attempt in attempts { needs.sum(need => need.count) <= attempt.kept }
  }

  asked = needs.sum(need => i128(need.count))
  hopeful = attempts.filter(attempt => attempt.kept >= asked)
  if hopeful.is_empty() { return List.filled(attempts.size, Integer.from_int(0)) }

  // Each limit multiplies the work, so one that no hand could break is left out.
  breakable = limits.filter(limit => hopeful.any(attempt => attempt.kept > limit.count))
  scope = Scope.of_attempts(hopeful, breakable)
  playable = meeting_needs(cards, needs.filter(need => need.count > 0), breakable, scope)
  attempts.map(attempt => {
    if attempt.kept < asked { return Integer.from_int(0) }
    playable.hands(attempt.dealt, attempt.dealt - attempt.kept, scope)
  })
}

// Returns the census of the hands that can meet the needs.
fn meeting_needs(cards: [Card], needs: [Need], limits: [Limit], scope: Scope) -> Census {
  links: List<Card> = if scope.most_put_back > 0 {
    limits.map(limit => link_of(limit, cards))
  } else {
    []
  }

  groups = linked_groups(cards + links, needs)
  for group in groups {
    if group.size > max_linked_needs {
      fail TooManyLinkedNeeds { count: group.size, limits_link: not links.is_empty() }
    }
  }

  var hands = Census.binomial(0, 0, scope)
  for group in groups {
    own = cards.filter(card => group.any(need => card.can_fill(need)))
    hands = hands.times(total_weight(own, group, limits, scope), scope)
  }

  idle = cards.filter(card => not needs.any(need => card.can_fill(need)))
  var weigher = Weigher.new(idle, [], limits, scope)
  weigher.times_idle(hands, 0, 1, scope)
}

// If cards go back, the needs compete for the room under a limit, as they would for a single card
// that had the roles of all of its cards. This returns that card.
fn link_of(limit: Limit, cards: [Card]) -> Card {
  limited = cards.filter(card => card.copies > 0 and card.counts_toward(limit))
  Card { name: limit.role, copies: 1, roles: limited.flat_map(card => card.roles) }
}

// Splits the needs into as many groups as it can, such that no card can fill needs in two groups.
fn linked_groups(cards: [Card], needs: [Need]) -> List<List<Need>> {
  claim is_permutation(needs_in(result), needs)
  claim every card in cards { card.copies == 0 or groups_served(card, result) <= 1 }

  var groups: List<List<Need>> = needs.map(need => [need])
  for card in cards {
    invariant is_permutation(needs_in(groups), needs)

    if card.copies == 0 { continue }
    spec before = groups
    var apart = List<List<Need>>(), linked = List<Need>()
    for at, group in take groups {
      invariant is_permutation(needs_in(apart) + linked, needs_in(before[..at]))
      invariant groups_served(card, apart) == 0
      invariant every other in cards {
        groups_served(other, apart) + Int(can_fill_one_of(other, linked))
          <= groups_served(other, before[..at])
      }

      if group.any(need => card.can_fill(need)) { linked.append(group) } else { apart.push(group) }
    }

    if not linked.is_empty() { apart.push(linked) }
    groups = apart
  }

  groups
}

// Returns the sum of the weights of all sets of these needs.
fn total_weight(cards: [Card], needs: [Need], limits: [Limit], scope: Scope) -> Census {
  var weigher = Weigher.new(cards, needs, limits, scope)
  var sums = List.filled(1 << needs.size, Census.zero())
  weigher.weigh_block(edit sums, 0)
  sums[sums.size - 1]
}

fn Weigher.new(cards: [Card], needs: [Need], limits: [Limit], scope: Scope) -> Weigher {
  Weigher {
    counts: needs.map(need => need.count),
    supplies: cards.map(card => Supply {
      fills: needs_filled_by(card, needs),
      kind: census.kind_of(card, limits),
      copies: card.copies,
    }),
    kind_count: 1 << limits.size,
    scope,
  }
}

// Whether the set has just the needs that the card can fill.
spec fn is_filled_set(set: Int, card: Card, needs: [Need]) -> Bool {
  hall.is_set(set) and every at in 0..62 {
    has_need(set, at) == (at < needs.size and card.roles.has(needs[at].role))
  }
}

fn needs_filled_by(card: Card, needs: [Need]) -> NeedSet {
  proved require needs.size <= max_linked_needs
  claim is_filled_set(result, card, needs)

  var set = 0
  for index, need in needs {
    proof hall.needs_with(set, index)
    if card.can_fill(need) { set |= 1 << index }
  }

  set
}

// Weighs a block of sets, whose size is a power of two. `sums[i]` belongs to the set `first + i`.
// On entry it's the total weight of that set's subsets before the block, and on return it's the
// total weight of its subsets in the block, including itself.
fn Weigher.weigh_block(edit self, edit sums: [Census], first: NeedSet) {
  if sums.size == 1 {
    sums[0] = @weight(first, replace(edit sums[0], Census.zero()))
    return
  }

  // Each set in the upper half is one in the lower half with one more need. It takes in the lower
  // half's weights twice, since weighing its half uses up the first lot and replaces it.
  half = sums.size / 2
  @weigh_block(edit sums[..half], first)
  add_each(edit sums[half..], sums[..half])
  @weigh_block(edit sums[half..], first + half)
  add_each(edit sums[half..], sums[..half])
}

fn add_each(edit sums: [Census], others: [Census]) {
  for index, other in others { sums[index].add(other) }
}

// `subsets` is the total weight of the set's proper subsets.
fn Weigher.weight(edit self, set: NeedSet, take subsets: Census) -> Census {
  scope = @scope
  if set == 0 {
    return @times_idle(Census.binomial(0, 0, scope), set, 1, scope)
  }

  var asked = 0
  for index, count in @counts {
    if (set >> index) & 1 == 1 { asked += count }
  }

  // No larger hand can be short.
  small = Scope { ..scope, terms: min(scope.terms, asked + scope.most_put_back) }
  chains = @times_idle(subsets, set, -1, small)
  @times_idle(chains.negated_below(asked, scope), set, 1, scope)
}

// Multiplies by the census of the cards that can't fill any of the set, or divides if `sign` is -1.
fn Weigher.times_idle(
  edit self,
  take hands: Census,
  set: NeedSet,
  sign: Int,
  scope: Scope,
) -> Census {
  var product = hands
  for kind in 0..@kind_count {
    idle = @supplies.sum(supply => {
      if supply.kind == kind and supply.fills & set == 0 { supply.copies } else { 0 }
    })

    if idle > 0 {
      product = @binomial(Kind(kind), sign * idle).times(product, scope)
    }
  }

  product
}

fn Weigher.binomial(edit self, kind: Kind, n: Int) -> edit Census {
  scope = @scope
  @binomials.get_or_insert_by((kind, n), () => Census.binomial(kind, n, scope))
}
