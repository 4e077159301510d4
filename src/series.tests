fn series_of(numbers: [Int]) -> Series {
  Series { coefficients: numbers.map(number => Integer.from_int(number)) }
}

expect Series.binomial(4, 7) == series_of([1, 4, 6, 4, 1, 0, 0])
expect Series.binomial(0, 3) == series_of([1, 0, 0])
expect Series.binomial(-2, 5) == series_of([1, -2, 3, -4, 5])
expect Series.binomial(100, 51).coefficients[50].decimal() == "100891344545564193334812497256"
expect series_of([1, 2]).times(series_of([3, 0, -1]), 5) == series_of([3, 6, -1, -2, 0])
expect series_of([1, 2]).times(series_of([3, 0, -1]), 1) == series_of([3])
expect series_of([1, 0, -2]).negated(4) == series_of([-1, 0, 2])
expect series_of([1, 0, -2]).negated(1) == series_of([-1])

test "multiplying powers of 1 + x adds their exponents" (a: i16, b: i16) {
  expect Series.binomial(a, 12).times(Series.binomial(b, 12), 12) == Series.binomial(Int(a) + b, 12)
}

test "adding works term by term" {
  var sum = series_of([1, 2, 3])
  sum.add(series_of([0, -2, 4]))
  expect sum == series_of([1, 0, 7])
}

test "adding a longer series adds its other terms too" {
  var sum = series_of([1])
  sum.add(series_of([1, 2, 3]))
  sum.add(series_of([0, 1]))
  expect sum == series_of([2, 3, 3])
}

test "adding in place agrees with Integer.add, on both sides of a limb's limit" (a: i8, b: i8) {
  left = Integer.from_i128((i128(each(-2..=2)) << 63) + a)
  right = Integer.from_i128((i128(each(-2..=2)) << 63) + b)
  for term in [right, left.neg()] {
    var sum = copy left
    add_to(edit sum, term)
    expect sum == left.add(term)
  }
}

test "adding a product leaves the later terms alone" {
  var sum = series_of([1, -6, 1, 1])
  sum.add_product(series_of([1, 2]), series_of([3, 0, -2]), 3)
  expect sum == series_of([4, 0, -1, 1])
}

test "adding a product in place agrees with Integer.mul, on both sides of a limb's limit" (
  a: i8,
  b: i8,
) {
  left = Integer.from_int((each(-1..=1) << 32) + a)
  right = Integer.from_int((each(-1..=1) << 32) + b)
  product = left.mul(right)
  for start in [left, right.neg(), product, product.neg()] {
    var sum = copy start
    add_product_to(edit sum, left, right)
    expect sum == start.add(product)
  }
}
