// What power series are, for claims to use. A series is the list of its coefficients, and nothing
// here is built into the program.

// The coefficient of x^k. A term that a series doesn't have is 0.
pub spec fn term(series: [Int], k: Int) -> Int {
  if 0 <= k < series.size { series[k] } else { 0 }
}

// The coefficient of x^k in a times b, if only the first `used` terms of `a` are used.
pub spec fn partial_product(a: [Int], b: [Int], k: Int, used: Int) -> Int {
  decreases used

  if used <= 0 { return 0 }
  partial_product(a, b, k, used - 1) + term(a, used - 1) * term(b, k - used + 1)
}

// The first `terms` terms of a times b.
pub spec fn product(a: [Int], b: [Int], terms: Int) -> [Int] {
  opaque

  claim result.size == max(terms, 0)
  claim every k in 0..terms { result[k] == partial_product(a, b, k, k + 1) }

  range_list(0, terms).map(k => partial_product(a, b, k, k + 1))
}

pub spec fn plus(a: [Int], b: [Int]) -> [Int] {
  opaque

  claim result.size == max(a.size, b.size)
  claim every k in 0..result.size { result[k] == term(a, k) + term(b, k) }

  range_list(0, max(a.size, b.size)).map(k => term(a, k) + term(b, k))
}

// n choose k, by Pascal's triangle, which is run backward for a negative n.
pub spec fn choose(n: Int, k: Int) -> Int {
  decreases (max(k, 0), max(n, -n))

  if k < 0 { return 0 }
  if k == 0 { return 1 }
  if n == 0 { return 0 }
  if n > 0 { choose(n - 1, k) + choose(n - 1, k - 1) } else { choose(n + 1, k) - choose(n, k - 1) }
}

// The first `terms` terms of (1 + x)^n.
pub spec fn binomial(n: Int, terms: Int) -> [Int] {
  opaque

  claim result.size == max(terms, 0)
  claim every k in 0..terms { result[k] == choose(n, k) }

  range_list(0, terms).map(k => choose(n, k))
}

pub proof fn next_choice(n: Int, k: Int) {
  require k >= 0
  decreases (k, max(n, -n))
  claim choose(n, k + 1) * (k + 1) == choose(n, k) * (n - k)

  if n > 0 {
    next_choice(n - 1, k)
    if k > 0 { next_choice(n - 1, k - 1) }
  } else if n < 0 {
    next_choice(n + 1, k)
    if k > 0 { next_choice(n, k - 1) }
  }
}

// The terms of `a` after its last, or after x^k, add nothing.
pub proof fn partial_product_is_complete(a: [Int], b: [Int], k: Int, used: Int) {
  require used >= min(a.size, k + 1)
  decreases used
  claim partial_product(a, b, k, used) == partial_product(a, b, k, min(a.size, k + 1))

  if used > min(a.size, k + 1) and used > 0 { partial_product_is_complete(a, b, k, used - 1) }
}
