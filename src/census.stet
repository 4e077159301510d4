// A census counts hands by their size, and by how many of their cards have each limited role. It's
// a power series with x for the size, and a further variable for each limit. With no limits, it's
// just one Series.
import arrays
import big { Integer }
import ./deck { Attempt, Card, Limit, max_limits }
import ./series { Series }

// A number of cards for each limit. It's 0 for a limit that the deck doesn't have.
pub type Counts = [Size; max_limits]

const no_cards: Counts = [0, 0, 0, 0]

// A card's kind has bit i set if it has the role of limit i.
pub type Kind = Int where 0 <= it < 16

pub fn kind_of(card: Card, limits: [Limit]) -> Kind {
  proved require limits.size <= max_limits

  var kind = 0
  for index, limit in limits {
    if card.counts_toward(limit) { kind += 1 << index }
  }

  Kind(kind)
}

// The hands that are worth counting: those that have fewer than `terms` cards, and are over their
// limits by no more than can be put back. More cards never bring a hand back into scope.
pub data Scope { allowed: Counts, most_put_back: Size, terms: Size }

pub fn Scope.of_attempts(attempts: [Attempt], limits: [Limit]) -> Scope {
  proved require limits.size <= max_limits

  var scope = Scope { allowed: no_cards, most_put_back: 0, terms: 1 }
  for index, limit in limits { scope.allowed[index] = limit.count }
  for attempt in attempts {
    scope.most_put_back = max(scope.most_put_back, attempt.dealt - attempt.kept)
    scope.terms = max(scope.terms, attempt.dealt + 1)
  }

  scope
}

// Returns how many cards a hand with these counts is over its limits by.
fn Scope.excess(self, counts: Counts) -> Size {
  max(counts[0] - @allowed[0], 0)
    + max(counts[1] - @allowed[1], 0)
    + max(counts[2] - @allowed[2], 0)
    + max(counts[3] - @allowed[3], 0)
}

// The hands of each size that have these counts.
data Row { counts: Counts, series: Series }

// The rows are kept in the order of their counts, so that one is quick to find.
pub type Census { rows: List<Row> }

pub fn Census.zero() -> Census { Census { rows: [] } }

// Returns the census of the ways to choose from n cards of one kind. A negative n gives the one
// that undoes a multiplication by that of -n cards.
pub fn Census.binomial(kind: Kind, n: Int, scope: Scope) -> Census {
  choices = Series.binomial(n, scope.terms)
  if kind == 0 {
    return Census { rows: [Row { counts: no_cards, series: choices }] }
  }

  var rows = List<Row>()
  for size, ways in choices.coefficients {
    counts = counts_of(kind, size)
    if ways.is_zero() or scope.excess(counts) > scope.most_put_back { continue }

    var series = Series.zero(size + 1)
    series.coefficients[size] = ways
    rows.push(Row { counts, series })
  }

  Census { rows }
}

fn counts_of(kind: Kind, cards: Size) -> Counts {
  arrays.map([1, 2, 4, 8], bit => if kind & bit == 0 { 0 } else { cards })
}

pub fn Census.add(edit self, other: Census) {
  if @rows.is_empty() {
    @rows = other.rows
    return
  }

  known = @rows.size
  for row in other.rows {
    at = @rows[..known].partition_point(own => own.counts < row.counts)
    if at < known and @rows[at].counts == row.counts {
      @rows[at].series.add(row.series)
    } else {
      @rows.push(row)
    }
  }

  if @rows.size > known { @rows.sort_by(row => row.counts) }
}

// Returns the part of the product that's in scope. It's quickest if `self` has the fewer terms.
pub fn Census.times(self, other: Census, scope: Scope) -> Census {
  var product = Census.zero()
  for row in @rows {
    part = other.times_row(row, scope)
    if product.rows.is_empty() { product = part } else { product.add(part) }
  }

  product
}

fn Census.times_row(self, factor: Row, scope: Scope) -> Census {
  var rows = List<Row>()
  for row in @rows {
    counts = sum_of(factor.counts, row.counts)
    if scope.excess(counts) > scope.most_put_back { continue }

    series = factor.series.times(row.series, scope.terms)
    if not series.is_zero() { rows.push(Row { counts, series }) }
  }

  Census { rows }
}

fn sum_of(a: Counts, b: Counts) -> Counts { [a[0] + b[0], a[1] + b[1], a[2] + b[2], a[3] + b[3]] }

// Returns just the hands that can keep fewer than `asked` cards within the limits, with their signs
// changed.
pub fn Census.negated_below(self, asked: Size, scope: Scope) -> Census {
  Census {
    rows: @rows.map(row => Row {
      counts: row.counts,
      series: row.series.negated(asked + scope.excess(row.counts)),
    }),
  }
}

// Returns the number of hands of this size that are over their limits by at most `put_back` cards.
pub fn Census.hands(self, size: Size, put_back: Size, scope: Scope) -> Integer {
  var total = Integer.from_int(0)
  for row in @rows {
    if scope.excess(row.counts) <= put_back and row.series.coefficients.get(size) is some(ways) {
      total = total.add(ways)
    }
  }

  total
}
