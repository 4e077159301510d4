// Power series in x with whole coefficients, cut off after a fixed number of terms. They count
// hands of every size at once: the coefficient of x^k is a number of hands that have k cards.
import big { Integer }

// `coefficients[k]` belongs to x^k.
pub data Series { coefficients: List<Integer> }

pub fn Series.zero(terms: Size) -> Series {
  Series { coefficients: List.filled(terms, Integer.from_int(0)) }
}

// Returns (1 + x)^n, which counts the ways to choose from n cards. A negative n gives the series
// that undoes a multiplication by (1 + x)^-n.
pub fn Series.binomial(n: Int, terms: Size) -> Series {
  // Every term is allocated first, so that an absurd size fails at once and doesn't fill memory.
  var coefficients = Series.zero(terms).coefficients, next = Integer.from_int(1)
  for k in 0..terms {
    coefficients[k] = next

    // This division never leaves a remainder.
    division = next.mul_int(n - k).div_rem_floor(Integer.from_int(k + 1)) else panic("k + 1 > 0")
    next = division.quotient
  }

  Series { coefficients }
}

pub fn Series.add(edit self, other: Series) {
  require other.coefficients.size == @coefficients.size

  for k, term in other.coefficients {
    if not term.is_zero() { @coefficients[k] = @coefficients[k].add(term) }
  }
}

pub fn Series.negated(self) -> Series {
  Series { coefficients: @coefficients.map(term => term.neg()) }
}

// Returns the first `terms` terms of the product. Terms that a factor doesn't have are 0.
pub fn Series.times(self, other: Series, terms: Size) -> Series {
  var product = Series.zero(terms)
  for i, left in @coefficients.first_items(terms) {
    if left.is_zero() { continue }
    for j, right in other.coefficients.first_items(terms - i) {
      product.coefficients[i + j] = product.coefficients[i + j].add(left.mul(right))
    }
  }

  product
}
