const scope = Scope { allowed: [1, 2, 0, 0], most_put_back: 1, size_bound: 5 }

// Returns the number of hands of each size.
fn by_size(census: Census, put_back: Size) -> Text {
  List.filled_by(scope.size_bound, size => census.hands(size, put_back, scope).decimal()).join(" ")
}

fn cards(kind: Kind, n: Int) -> Census { Census.binomial(kind, n, scope) }

test "a hand counts only if it can put back all that's over its limits" {
  expect by_size(cards(0, 4), 0) == "1 4 6 4 1"
  expect by_size(cards(1, 4), 0) == "1 4 0 0 0"
  expect by_size(cards(1, 4), 1) == "1 4 6 0 0"
  expect by_size(cards(2, 4), 1) == "1 4 6 4 0"
}

test "a card with two limited roles counts toward both" {
  expect by_size(cards(3, 1).times(cards(1, 1), scope), 0) == "1 2 0 0 0"
  expect by_size(cards(3, 1).times(cards(2, 2), scope), 0) == "1 3 3 0 0"
}

test "the empty hand is one hand, and multiplying by it changes nothing" {
  expect by_size(Census.empty_hand(), 0) == "1 0 0 0 0"
  expect by_size(Census.empty_hand().times(cards(2, 4), scope), 1) == by_size(cards(2, 4), 1)
}

test "multiplying adds the cards of a kind, and a negative number undoes it" (a: i8, b: i8) {
  kind: Kind = each(0, 1, 2, 3)
  others = cards(1, 3).times(cards(2, 5), scope)
  apart = cards(kind, a).times(cards(kind, b).times(others, scope), scope)
  together = cards(kind, Int(a) + b).times(others, scope)
  for put_back in 0..=1 {
    expect by_size(apart, put_back) == by_size(together, put_back)
  }
}

test "adding keeps one row for each set of counts, in order" {
  var sum = Census.zero()
  for kind in [1, 2, 0, 1] { sum.add(cards(kind, 2)) }
  expect by_size(sum, 0) == "4 8 2 0 0"
  expect sum.rows.map(row => "{row.counts[0]}{row.counts[1]}") == ["00", "01", "02", "10", "20"]
}

test "a card that's over a limit isn't one that a hand can keep" {
  expect by_size(cards(0, 3).negated_below(2, scope), 1) == "-1 -3 0 0 0"
  expect by_size(cards(1, 3).negated_below(2, scope), 1) == "-1 -3 -3 0 0"
}

test "subtracting leaves out the rows that cancel" {
  difference = cards(2, 3).minus(cards(2, 1), scope)
  expect by_size(difference, 1) == "0 2 3 1 0"
  expect difference.row_count() == 3
}
