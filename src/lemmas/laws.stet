// Series that are cut off after the same number of terms follow the usual laws of arithmetic.
import ../algebra { binomial, partial_product, plus, product, term }

// a + x * b.
pub spec fn plus_x_times(a: [Int], b: [Int]) -> [Int] {
  opaque

  claim result.size == a.size
  claim every k in 0..a.size { result[k] == a[k] + term(b, k - 1) }

  range_list(0, a.size).map(k => a[k] + term(b, k - 1))
}

// If whole = a + scale * x^shift * b, multiplying by c keeps that so.
proof fn partial_product_is_linear(
  whole: [Int],
  a: [Int],
  b: [Int],
  scale: Int,
  shift: Int,
  c: [Int],
  k: Int,
  used: Int,
) {
  require shift >= 0,
    every i in 0..used { term(whole, i) == term(a, i) + scale * term(b, i - shift) }
  decreases used
  claim partial_product(whole, c, k, used)
    == partial_product(a, c, k, used) + scale * partial_product(b, c, k - shift, used - shift)

  if used > 0 {
    partial_product_is_linear(whole, a, b, scale, shift, c, k, used - 1)
  }
}

pub proof fn product_of_plus(a: [Int], b: [Int], c: [Int], terms: Int) {
  require a.size == terms, b.size == terms
  claim product(plus(a, b), c, terms) == plus(product(a, c, terms), product(b, c, terms))

  prove every k in 0..terms {
    product(plus(a, b), c, terms)[k] == plus(product(a, c, terms), product(b, c, terms))[k]
  } by {
    partial_product_is_linear(plus(a, b), a, b, 1, 0, c, k, k + 1)
  }
}

pub proof fn product_of_plus_x_times(a: [Int], b: [Int], c: [Int], terms: Int) {
  require a.size == terms, b.size == terms
  claim product(plus_x_times(a, b), c, terms)
    == plus_x_times(product(a, c, terms), product(b, c, terms))

  prove every k in 0..terms {
    product(plus_x_times(a, b), c, terms)[k]
      == plus_x_times(product(a, c, terms), product(b, c, terms))[k]
  } by {
    partial_product_is_linear(plus_x_times(a, b), a, b, 1, 1, c, k, k + 1)
  }
}

// The terms that `a` hasn't used yet are the first ones when the factors are swapped.
proof fn partial_products_meet(a: [Int], b: [Int], k: Int, used: Int) {
  require 0 <= used <= k + 1
  decreases used
  claim partial_product(a, b, k, used) + partial_product(b, a, k, k + 1 - used)
    == partial_product(b, a, k, k + 1)

  if used > 0 { partial_products_meet(a, b, k, used - 1) }
}

pub proof fn product_commutes(a: [Int], b: [Int], terms: Int) {
  claim product(a, b, terms) == product(b, a, terms)

  prove every k in 0..terms { product(a, b, terms)[k] == product(b, a, terms)[k] } by {
    partial_products_meet(a, b, k, k + 1)
  }
}

spec fn partial_products(a: [Int], b: [Int], used: Int, terms: Int) -> [Int] {
  opaque

  claim result.size == max(terms, 0)
  claim every k in 0..terms { result[k] == partial_product(a, b, k, used) }

  range_list(0, terms).map(k => partial_product(a, b, k, used))
}

proof fn partial_product_of_zeros(a: [Int], b: [Int], k: Int, used: Int) {
  require every i in 0..used { term(a, i) == 0 }
  decreases used
  claim partial_product(a, b, k, used) == 0

  if used > 0 { partial_product_of_zeros(a, b, k, used - 1) }
}

proof fn partial_product_associates(a: [Int], b: [Int], c: [Int], terms: Int, k: Int, used: Int) {
  require 0 <= used <= k + 1, 0 <= k < terms
  decreases used
  claim partial_product(partial_products(a, b, used, terms), c, k, k + 1)
    == partial_product(a, product(b, c, terms), k, used)

  whole = partial_products(a, b, used, terms)
  if used == 0 {
    partial_product_of_zeros(whole, c, k, k + 1)
  } else {
    partial_product_associates(a, b, c, terms, k, used - 1)
    earlier = partial_products(a, b, used - 1, terms)
    partial_product_is_linear(whole, earlier, b, term(a, used - 1), used - 1, c, k, k + 1)
  }
}

pub proof fn product_associates(a: [Int], b: [Int], c: [Int], terms: Int) {
  claim product(product(a, b, terms), c, terms) == product(a, product(b, c, terms), terms)

  prove every k in 0..terms {
    product(product(a, b, terms), c, terms)[k] == product(a, product(b, c, terms), terms)[k]
  } by {
    partial_product_associates(a, b, c, terms, k, k + 1)
    partial = partial_products(a, b, k + 1, terms)
    prove every i in 0..k + 1 { partial[i] == product(a, b, terms)[i] }

    partial_product_is_linear(partial, product(a, b, terms), [], 0, 0, c, k, k + 1)
  }
}

proof fn partial_product_of_constant(a: [Int], b: [Int], k: Int, used: Int) {
  require used > 0, every i in 1..a.size { a[i] == 0 }
  decreases used
  claim partial_product(a, b, k, used) == term(a, 0) * term(b, k)

  if used > 1 { partial_product_of_constant(a, b, k, used - 1) }
}

pub proof fn product_of_constant(a: [Int], b: [Int], terms: Int) {
  require every i in 1..a.size { a[i] == 0 }
  claim every k in 0..terms { product(a, b, terms)[k] == term(a, 0) * term(b, k) } by {
    partial_product_of_constant(a, b, k, k + 1)
  }
}

pub proof fn next_binomial(n: Int, terms: Int) {
  claim binomial(n + 1, terms) == plus_x_times(binomial(n, terms), binomial(n, terms))
}

pub proof fn exponents_add(m: Int, n: Int, terms: Int) {
  require m >= 0, terms >= 0
  decreases m
  claim product(binomial(m, terms), binomial(n, terms), terms) == binomial(m + n, terms)

  if m == 0 {
    product_of_constant(binomial(0, terms), binomial(n, terms), terms)
  } else {
    exponents_add(m - 1, n, terms)
    next_binomial(m - 1, terms)
    product_of_plus_x_times(
      binomial(m - 1, terms),
      binomial(m - 1, terms),
      binomial(n, terms),
      terms,
    )
  }
}

pub proof fn product_with_one(a: [Int], terms: Int) {
  require a.size == terms
  claim product(a, binomial(0, terms), terms) == a

  product_commutes(a, binomial(0, terms), terms)
  product_of_constant(binomial(0, terms), a, terms)
}

pub proof fn product_of_same_terms(a: [Int], b: [Int], c: [Int], terms: Int) {
  require every k in 0..terms { term(a, k) == term(b, k) }
  claim product(a, c, terms) == product(b, c, terms)
}
