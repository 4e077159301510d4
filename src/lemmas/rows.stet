// The terms that a census's rows stand for.
part of census

// The row's terms for the hands of fewer than `count` cards.
spec fn Row.first_terms(self, count: Int) -> [Term] {
  decreases count
  claim is_proper(result)

  if count <= 0 { return [] }
  last = Term { profile: profile(count - 1, @counts), value: term(@series.values(), count - 1) }
  @first_terms(count - 1) + [last]
}

spec fn Row.terms(self) -> [Term] { @first_terms(@series.coefficients.size) }

spec fn Row.at(self, hand: Profile) -> Int {
  if hand == profile(hand.size, @counts) { term(@series.values(), hand.size) } else { 0 }
}

proof fn hands_of_row(row: Row, count: Int, hand: Profile) {
  decreases count
  claim hands_at(row.first_terms(count), hand) == if hand.size < count { row.at(hand) } else { 0 }

  if count > 0 { hands_of_row(row, count - 1, hand) }
}

spec fn terms_of(rows: [Row]) -> [Term] {
  claim is_proper(result)

  row = rows.last() else return []
  terms_of(rows[..rows.size - 1]) + row.terms()
}

spec fn rows_at(rows: [Row], hand: Profile) -> Int { rows.sum(row => row.at(hand)) }

proof fn hands_of_rows(rows: [Row], hand: Profile) {
  about hands_at(terms_of(rows), hand)
  claim hands_at(terms_of(rows), hand) == rows_at(rows, hand)

  if rows.last() is some(row) {
    hands_of_rows(rows[..rows.size - 1], hand)
    hands_of_row(row, row.series.coefficients.size, hand)
  }
}

proof fn rows_are_scaled(scaled: [Row], rows: [Row], hand: Profile, scale: Int) {
  require scaled.size == rows.size,
    every at, row in rows { scaled[at].at(hand) == scale * row.at(hand) }
  decreases rows.size
  claim rows_at(scaled, hand) == scale * rows_at(rows, hand)

  if rows.size > 0 {
    rows_are_scaled(scaled[..rows.size - 1], rows[..rows.size - 1], hand, scale)
  }
}

spec fn has_both_counts(hand: Profile, a: Row, b: Row) -> Bool {
  hand == profile(hand.size, a.counts).plus(profile(0, b.counts))
}

// The number of hands with this profile in the product of two rows.
spec fn rows_times(a: Row, b: Row, hand: Profile) -> Int {
  if not has_both_counts(hand, a, b) { return 0 }
  partial_product(a.series.values(), b.series.values(), hand.size, hand.size + 1)
}

proof fn product_of_first_terms(a: Row, count: Int, b: Row, hand: Profile) {
  decreases count
  claim product_at(a.first_terms(count), b.terms(), hand)
    == if has_both_counts(hand, a, b) {
      partial_product(a.series.values(), b.series.values(), hand.size, count)
    } else {
      0
    }

  products.product_with_last_term(a.first_terms(count), b.terms(), hand)
  if count > 0 {
    product_of_first_terms(a, count - 1, b, hand)
    hands_of_row(b, b.series.coefficients.size, hand.minus(profile(count - 1, a.counts)))
  }
}

proof fn product_of_rows(a: Row, b: Row, hand: Profile) {
  claim product_at(a.terms(), b.terms(), hand) == rows_times(a, b, hand)

  size = a.series.coefficients.size
  product_of_first_terms(a, size, b, hand)
  algebra.partial_product_is_complete(a.series.values(), b.series.values(), hand.size, size)
}

proof fn row_admits(row: Row, count: Int, scope: Scope, size: Int, put_back: Int) {
  decreases count
  claim weighted(row.first_terms(count), hand => scope.admits(hand, size, put_back))
    == if size < count and profile(0, row.counts).excess(scope.allowance()) <= put_back {
      term(row.series.values(), size)
    } else {
      0
    }

  if count > 0 { row_admits(row, count - 1, scope, size, put_back) }
}
