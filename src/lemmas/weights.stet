// The weights that src/counting.stet works out, and why each step of that work is right.
import ../algebra { binomial, plus, product }
import ../deck { Card, Need }
import ../hands { is_playable, pile_of }
import ./chains { fillers, signs_within }
import ./hall { asked, can_fill_any, is_set, is_subset, supplied }
import ./laws
import ./tally as tallies { Hand, tally, weight_of }

// Some needs, the deck that they're weighed for, and how many terms each weight has.
pub spec data Group { cards: List<Card>, needs: List<Need>, terms: Size }

// The total weight of the subsets of `set` that are in from..to.
pub spec fn Group.weight(self, set: Int, from: Int, to: Int) -> [Int] {
  opaque

  claim result.size == @terms

  weight_of(pile_of(@cards), hand => signs_within(hand, @needs, set, from, to), @terms)
}

// The series of the playable hands, divided by (1 + x)^(the deck's size).
pub spec fn playable_weight(cards: [Card], needs: [Need], terms: Int) -> [Int] {
  weight_of(pile_of(cards), hand => Int(is_playable(hand, needs)), terms)
}

proof fn zero_score(pile: [Card], score: fn([Card]) -> Int, terms: Int) {
  require terms >= 0, every hand: Hand { score(hand.cards) == 0 }
  claim every k in 0..terms { weight_of(pile, score, terms)[k] == 0 }

  tallies.weights_add(pile, score, score, score, terms)
}

pub proof fn Group.no_sets_weigh_nothing(self, set: Int) {
  claim every k in 0..@terms { @weight(set, 0, 0)[k] == 0 }

  zero_score(pile_of(@cards), hand => signs_within(hand, @needs, set, 0, 0), @terms)
}

pub proof fn Group.empty_set_weighs_one(self) {
  claim @weight(0, 0, 1) == binomial(0, @terms)

  unfold @weight(0, 0, 1)
  pile = pile_of(@cards)
  tallies.tally_of_ones(pile, [], hand => signs_within(hand, @needs, 0, 0, 1), @terms)
  laws.exponents_add(pile.size, -pile.size, @terms)
}

pub proof fn Group.all_sets_weigh_playable(self) {
  require @needs.size <= 62
  claim @weight((1 << @needs.size) - 1, 0, 1 << @needs.size)
    == playable_weight(@cards, @needs, @terms)

  end = 1 << @needs.size
  unfold @weight(end - 1, 0, end)
  prove every hand: Hand {
    signs_within(hand.cards, @needs, end - 1, 0, end) == Int(is_playable(hand.cards, @needs))
  } by {
    chains.signs_tell_playable(hand.cards, @needs)
  }
}

// In a pile whose cards can all fill the set, it's short in just the hands that are too small.
proof fn short_hands_are_small(pile: [Card], held: [Card], needs: [Need], set: Int, terms: Int) {
  require is_set(set), set > 0, every card in pile { can_fill_any(card, needs, set) }
  decreases pile.size
  claim every k in 0..terms {
    tally(pile, held, hand => signs_within(hand, needs, set, set, set + 1), terms)[k]
      == if k + supplied(held, needs, set) < asked(needs, set) {
        -tally(pile, held, hand => signs_within(hand, needs, set, 0, set), terms)[k]
      } else {
        0
      }
  }

  if pile.last() is some(card) {
    tallies.tally_with_last_card(
      pile,
      held,
      hand => signs_within(hand, needs, set, set, set + 1),
      terms,
    )
    tallies.tally_with_last_card(pile, held, hand => signs_within(hand, needs, set, 0, set), terms)
    short_hands_are_small(pile[..pile.size - 1], held, needs, set, terms)
    short_hands_are_small(pile[..pile.size - 1], [card] + held, needs, set, terms)
  } else {
    prove signs_within(held, needs, set, set, set + 1) == chains.signs_at(held, needs, set)
  }
}

proof fn Group.only_fillers_weigh(self, set: Int, from: Int, to: Int) {
  require is_set(set), 0 <= from <= to
  claim @weight(set, from, to) == weight_of(
    fillers(pile_of(@cards), @needs, set),
    hand => signs_within(hand, @needs, set, from, to),
    @terms,
  )

  prove every hand: Hand {
    signs_within(hand.cards, @needs, set, from, to)
      == signs_within(fillers(hand.cards, @needs, set), @needs, set, from, to)
  } by {
    chains.only_fillers_count(hand.cards, @needs, set, set, from)
    chains.signs_split(hand.cards, @needs, set, 0, from, to)
    chains.signs_split(fillers(hand.cards, @needs, set), @needs, set, 0, from, to)
  }

  tallies.weight_without_ignored(
    pile_of(@cards),
    card => can_fill_any(card, @needs, set),
    hand => signs_within(hand, @needs, set, from, to),
    @terms,
  )
}

// The formula at the top of src/counting.stet. `n` cards of the deck can fill the set.
pub proof fn Group.weight_from_subsets(self, set: Int, n: Int) {
  require is_set(set), set > 0, n == supplied(pile_of(@cards), @needs, set)
  claim @weight(set, set, set + 1) == product(
    product(@weight(set, 0, set), binomial(n, @terms), asked(@needs, set)).map(value => -value),
    binomial(-n, @terms),
    @terms,
  )

  own = fillers(pile_of(@cards), @needs, set)
  prove own.size == n
  @only_fillers_weigh(set, 0, set)
  @only_fillers_weigh(set, set, set + 1)
  tallies.tally_from_weight(own, hand => signs_within(hand, @needs, set, 0, set), @terms)
  short_hands_are_small(own, [], @needs, set, @terms)
  laws.product_of_same_terms(
    tally(own, [], hand => signs_within(hand, @needs, set, set, set + 1), @terms),
    product(@weight(set, 0, set), binomial(n, @terms), asked(@needs, set)).map(value => -value),
    binomial(-n, @terms),
    @terms,
  )
}

proof fn Group.weight_splits(self, set: Int, from: Int, middle: Int, to: Int) {
  require 0 <= from <= middle <= to
  claim @weight(set, from, to) == plus(@weight(set, from, middle), @weight(set, middle, to))

  tallies.weights_add(
    pile_of(@cards),
    hand => signs_within(hand, @needs, set, from, to),
    hand => signs_within(hand, @needs, set, from, middle),
    hand => signs_within(hand, @needs, set, middle, to),
    @terms,
  )
}

proof fn Group.same_subsets_weigh_same(self, a: Int, b: Int, from: Int, to: Int) {
  require from >= 0, every part in from..to { is_subset(part, a) == is_subset(part, b) }
  claim @weight(a, from, to) == @weight(b, from, to)

  prove every hand: Hand {
    signs_within(hand.cards, @needs, a, from, to) == signs_within(hand.cards, @needs, b, from, to)
  }
}

proof fn Group.weight_ends_at_set(self, set: Int, from: Int, to: Int) {
  require 0 <= from <= set < to
  claim @weight(set, from, to) == @weight(set, from, set + 1)

  prove every hand: Hand {
    signs_within(hand.cards, @needs, set, from, to)
      == signs_within(hand.cards, @needs, set, from, set + 1)
  }
}

// Whether the sets in first..first + size are those that differ from `first` only in some low bits.
pub spec fn is_block(first: Int, size: Int) -> Bool {
  0 <= first
    and 0 < size
    and first + size <= 1 << 62
    and size & (size - 1) == 0
    and first & (size - 1) == 0
}

pub proof fn halves_are_blocks(first: Int, size: Int) {
  require is_block(first, size), size > 1
  claim size % 2 == 0 and is_block(first, size / 2) and is_block(first + size / 2, size / 2)
}

proof fn halves_share_subsets(first: Int, half: Int, set: Int, part: Int) {
  require is_block(first, 2 * half), first <= set < first + half, first <= part < first + half
  claim is_subset(part, set + half) == is_subset(part, set)

  prove part & half == 0 by bits
  prove set + half == set | half by bits
}

// A set in a block's upper half has the same subsets in the lower half as its twin there, `set`.
pub spec fn Group.halves_add_up(self, first: Int, half: Int, set: Int) -> Bool {
  middle = first + half
  end = middle + half
  lower = @weight(set, first, middle)
  @weight(set + half, 0, middle) == plus(@weight(set + half, 0, first), lower)
    and @weight(set + half, first, end) == plus(@weight(set + half, middle, end), lower)
    and @weight(set, first, end) == lower
}

pub proof fn Group.add_lower_half(self, first: Int, half: Int, set: Int) {
  require is_block(first, 2 * half), first <= set < first + half
  claim @halves_add_up(first, half, set)

  middle = first + half
  twin = set + half
  prove every part in first..middle { is_subset(part, twin) == is_subset(part, set) } by {
    halves_share_subsets(first, half, set, part)
  }

  @same_subsets_weigh_same(twin, set, first, middle)
  @weight_splits(twin, 0, first, middle)
  @weight_splits(twin, first, middle, first + 2 * half)
  @weight_ends_at_set(set, first, middle)
}
