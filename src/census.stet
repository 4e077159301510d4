// A census counts hands by their size, and by how many of their cards have each limited role. It's
// a power series with x for the size, and a further variable for each limit. With no limits, it's
// just one Series.
part lemmas/rows

import big { Integer }
import ./algebra { choose, partial_product, term }
import ./deck { Attempt, Card, Limit, max_limits }
import ./lemmas/products { has_product_added, is_product, product_at }
import ./lemmas/rooms { Profile, allowance, mark }
import ./lemmas/terms { Term, agree, cards_of_kind, choices, hands_at, is_proper, weighted }
import ./series { Series }

// A number of cards for each limit. It's 0 for a limit that the deck doesn't have.
pub type Counts = [Size; max_limits]

const no_cards: Counts = [0, 0, 0, 0]

spec fn profile(size: Int, counts: Counts) -> Profile {
  Profile { size, a: counts[0], b: counts[1], c: counts[2], d: counts[3] }
}

// A card's kind has bit i set if it has the role of limit i.
pub type Kind = Int where 0 <= it < 16

pub spec fn kind_under(card: Card, limits: [Limit]) -> Int {
  mark(card, limits, 0)
    + 2 * mark(card, limits, 1)
    + 4 * mark(card, limits, 2)
    + 8 * mark(card, limits, 3)
}

pub fn kind_of(card: Card, limits: [Limit]) -> Kind {
  proved require limits.size <= max_limits
  claim result == kind_under(card, limits)

  var kind = 0
  for index, limit in limits {
    if card.counts_toward(limit) { kind += 1 << index }
  }

  Kind(kind)
}

// The hands that are worth counting: those that have fewer than `size_bound` cards, and are over
// their limits by no more than can be put back. More cards never bring a hand back into scope.
pub data Scope { allowed: Counts, most_put_back: Size, size_bound: Size }

pub spec fn Scope.allowance(self) -> Profile { profile(0, @allowed) }

pub spec fn Scope.has(self, hand: Profile) -> Bool {
  hand.size < @size_bound and hand.excess(@allowance()) <= @most_put_back
}

// Whether this is `whole`, except that it may leave out the larger hands.
pub spec fn Scope.is_cut_from(self, whole: Scope) -> Bool {
  @size_bound <= whole.size_bound
    and @allowed == whole.allowed
    and @most_put_back == whole.most_put_back
}

pub fn Scope.of_attempts(attempts: [Attempt], limits: [Limit]) -> Scope {
  proved require limits.size <= max_limits
  claim result.allowance() == allowance(limits) and result.size_bound > 0
  claim every attempt in attempts {
    attempt.dealt < result.size_bound and attempt.dealt - attempt.kept <= result.most_put_back
  }

  claim result.most_put_back == 0 or any attempt in attempts { attempt.kept < attempt.dealt }

  var scope = Scope { allowed: no_cards, most_put_back: 0, size_bound: 1 }
  for index, limit in limits { scope.allowed[index] = limit.count }
  for attempt in attempts {
    scope.most_put_back = max(scope.most_put_back, attempt.dealt - attempt.kept)
    scope.size_bound = max(scope.size_bound, attempt.dealt + 1)
  }

  scope
}

// Returns how many cards a hand with these counts is over its limits by.
fn Scope.excess(self, counts: Counts) -> Size {
  claim result == profile(0, counts).excess(@allowance())

  max(counts[0] - @allowed[0], 0)
    + max(counts[1] - @allowed[1], 0)
    + max(counts[2] - @allowed[2], 0)
    + max(counts[3] - @allowed[3], 0)
}

// The hands of each size that have these counts.
data Row { counts: Counts, series: Series }

// The rows are kept in the order of their counts, so that one is quick to find.
pub type Census { rows: List<Row> }

pub spec fn Census.terms(self) -> [Term] {
  claim is_proper(result)

  terms_of(@rows)
}

pub fn Census.row_count(self) -> Size { @rows.size }

pub fn Census.zero() -> Census {
  claim result.terms() == []

  Census { rows: [] }
}

// Returns the census of the one hand that has no cards. Multiplying by it changes nothing.
pub fn Census.empty_hand() -> Census {
  claim result.terms() == terms.empty_hand()

  Census {
    rows: [Row { counts: no_cards, series: Series { coefficients: [Integer.from_int(1)] } }],
  }
}

// Returns the census of the ways to choose from n cards of one kind. A negative n gives the one
// that undoes a multiplication by that of -n cards.
pub fn Census.binomial(kind: Kind, n: Int, scope: Scope) -> Census {
  claim agree(result.terms(), choices(kind, n, scope.size_bound), scope)

  prove every hand: Profile {
    hands_at(choices(kind, n, scope.size_bound), hand)
      == if hand.size < scope.size_bound and hand == cards_of_kind(kind, hand.size) {
        choose(n, hand.size)
      } else {
        0
      }
  } by {
    terms.hands_of_choices(kind, n, scope.size_bound, hand)
  }

  all_ways = Series.binomial(n, scope.size_bound)
  if kind == 0 {
    return Census { rows: [Row { counts: no_cards, series: all_ways }] }
  }

  var rows = List<Row>()
  for size, ways in all_ways.coefficients {
    invariant every hand: Profile {
      if scope.has(hand) {
        rows_at(rows, hand)
          == if hand.size < size and hand == cards_of_kind(kind, hand.size) {
            choose(n, hand.size)
          } else {
            0
          }
      }
    }

    counts = counts_of(kind, size)
    if ways.is_zero() or scope.excess(counts) > scope.most_put_back { continue }

    var series = Series.zero(size + 1)
    series.coefficients[size] = ways
    rows.push(Row { counts, series })
  }

  Census { rows }
}

fn counts_of(kind: Kind, cards: Size) -> Counts {
  claim profile(cards, result) == cards_of_kind(kind, cards)

  var counts = no_cards
  for index in 0..max_limits {
    if (kind >> index) & 1 == 1 { counts[index] = cards }
  }

  counts
}

pub fn Census.add(edit self, other: Census) {
  claim every hand: Profile {
    hands_at(@terms(), hand) == hands_at((old self).terms(), hand) + hands_at(other.terms(), hand)
  }

  if @rows.is_empty() {
    @rows = other.rows
    return
  }

  known = @rows.size
  for index, row in other.rows {
    invariant every hand: Profile {
      rows_at(@rows, hand) == rows_at(old @rows, hand) + rows_at(other.rows[..index], hand)
    }

    at = @rows[..known].partition_point(own => own.counts < row.counts)
    if at < known and @rows[at].counts == row.counts {
      @rows[at].series.add(row.series)
    } else {
      @rows.push(row)
    }
  }

  if @rows.size > known { @rows.sort_by(row => row.counts) }
}

// Returns the difference, without the rows that cancel out.
pub fn Census.minus(self, other: Census, scope: Scope) -> Census {
  claim every hand: Profile {
    if scope.has(hand) {
      hands_at(result.terms(), hand) == hands_at(@terms(), hand) - hands_at(other.terms(), hand)
    }
  }

  var difference = other.negated(scope)
  difference.add(self)
  rows = difference.rows.filter(row => not row.series.is_zero())
  prove every hand: Profile { rows_at(rows, hand) == rows_at(difference.rows, hand) }
  Census { rows }
}

// Returns the part of the product that's in scope. It's quickest if `self` has the fewer terms.
pub fn Census.times(self, other: Census, scope: Scope) -> Census {
  claim is_product(result.terms(), @terms(), other.terms(), scope)

  var product = Census.zero()
  product.add_product(self, other, scope)
  product
}

// Adds the part of a product that's in scope. It's quickest if `first` has the fewer terms.
pub fn Census.add_product(edit self, first: Census, second: Census, scope: Scope) {
  claim has_product_added(@terms(), (old self).terms(), first.terms(), second.terms(), scope)

  for index, row in first.rows {
    invariant has_product_added(
      @terms(),
      (old self).terms(),
      terms_of(first.rows[..index]),
      second.terms(),
      scope,
    )

    prove every hand: Profile {
      product_at(terms_of(first.rows[..index + 1]), second.terms(), hand)
        == product_at(terms_of(first.rows[..index]), second.terms(), hand)
          + product_at(row.terms(), second.terms(), hand)
    }

    @add_row_product(row, second, scope)
  }
}

fn Census.add_row_product(edit self, factor: Row, other: Census, scope: Scope) {
  claim has_product_added(@terms(), (old self).terms(), factor.terms(), other.terms(), scope)

  known = @rows.size
  var at = 0
  prove every hand: Profile { product_at(factor.terms(), [], hand) == 0 }

  for index, row in other.rows {
    invariant every hand: Profile {
      if scope.has(hand) {
        rows_at(@rows, hand)
          == rows_at(old @rows, hand)
            + product_at(factor.terms(), terms_of(other.rows[..index]), hand)
      }
    }

    counts = sum_of(factor.counts, row.counts)
    prove every hand: Profile {
      product_at(factor.terms(), terms_of(other.rows[..index + 1]), hand)
        == product_at(factor.terms(), terms_of(other.rows[..index]), hand)
          + rows_times(factor, row, hand)
    } by {
      products.product_with_joined(factor.terms(), terms_of(other.rows[..index]), row.terms(), hand)
      product_of_rows(factor, row, hand)
    }

    if scope.excess(counts) > scope.most_put_back { continue }

    // The counts come in order, so each search goes on from the last.
    while at < known and @rows[at].counts < counts { at += 1 }
    if at < known and @rows[at].counts == counts {
      @rows[at].series.add_product(factor.series, row.series, scope.size_bound)
    } else {
      series = factor.series.times(row.series, scope.size_bound)
      if not series.is_zero() { @rows.push(Row { counts, series }) }
    }
  }

  if 0 < known < @rows.size { @rows.sort_by(row => row.counts) }
}

fn sum_of(a: Counts, b: Counts) -> Counts { [a[0] + b[0], a[1] + b[1], a[2] + b[2], a[3] + b[3]] }

// Changes the sign of every hand in scope, since none of them has `size_bound` cards to keep.
fn Census.negated(self, scope: Scope) -> Census {
  claim every hand: Profile {
    if scope.has(hand) { hands_at(result.terms(), hand) == -hands_at(@terms(), hand) }
  }

  @negated_below(scope.size_bound, scope)
}

// Returns just the hands that can keep fewer than `asked` cards within the limits, with their signs
// changed.
pub fn Census.negated_below(self, asked: Size, scope: Scope) -> Census {
  claim every hand: Profile {
    hands_at(result.terms(), hand)
      == if hand.size - hand.excess(scope.allowance()) < asked {
        -hands_at(@terms(), hand)
      } else {
        0
      }
  }

  rows = @rows.map(row => Row {
    counts: row.counts,
    series: row.series.negated(asked + scope.excess(row.counts)),
  })

  prove every hand: Profile {
    rows_at(rows, hand)
      == if hand.size - hand.excess(scope.allowance()) < asked { -rows_at(@rows, hand) } else { 0 }
  } by {
    rows_are_scaled(rows, @rows, hand, -Int(hand.size - hand.excess(scope.allowance()) < asked))
  }

  Census { rows }
}

// 1 for a hand of this size that's over its limits by at most `put_back` cards.
pub spec fn Scope.admits(self, hand: Profile, size: Int, put_back: Int) -> Int {
  Int(hand.size == size and hand.excess(@allowance()) <= put_back)
}

// Returns the number of hands of this size that are over their limits by at most `put_back` cards.
pub fn Census.hands(self, size: Size, put_back: Size, scope: Scope) -> Integer {
  claim result.value() == weighted(@terms(), hand => scope.admits(hand, size, put_back))

  var total = Integer.from_int(0)
  for index, row in @rows {
    invariant total.value()
      == weighted(terms_of(@rows[..index]), hand => scope.admits(hand, size, put_back))

    proof row_admits(row, row.series.coefficients.size, scope, size, put_back)
    if scope.excess(row.counts) <= put_back and row.series.coefficients.get(size) is some(ways) {
      total = total.add(ways)
    }
  }

  total
}
