// Power series in x with whole coefficients, cut off after a fixed number of terms. They count
// hands of every size at once: the coefficient of x^k is a number of hands that have k cards.
import big { Integer }
import ./algebra { choose, partial_product }

// `coefficients[k]` belongs to x^k.
pub data Series { coefficients: List<Integer> }

pub spec fn Series.values(self) -> [Int] {
  opaque

  claim result.size == @coefficients.size
  claim every k in 0..result.size { result[k] == @coefficients[k].value() }

  @coefficients.map(term => term.value())
}

pub fn Series.zero(terms: Size) -> Series {
  claim result.coefficients.size == terms
  claim every term in result.coefficients { term.value() == 0 }

  Series { coefficients: List.filled(terms, Integer.from_int(0)) }
}

// Returns (1 + x)^n, which counts the ways to choose from n cards. A negative n gives the series
// that undoes a multiplication by (1 + x)^-n.
pub fn Series.binomial(n: Int, terms: Size) -> Series {
  claim result.values() == algebra.binomial(n, terms)

  // Every term is allocated first, so that an absurd size fails at once and doesn't fill memory.
  var coefficients = Series.zero(terms).coefficients, next = Integer.from_int(1)
  for k in 0..terms {
    invariant coefficients.size == terms and next.value() == choose(n, k)
    invariant every i in 0..k { coefficients[i].value() == choose(n, i) }

    coefficients[k] = next

    // This division never leaves a remainder.
    proof algebra.next_choice(n, k)
    division = next.mul_int(n - k).div_rem_floor(Integer.from_int(k + 1)) else panic("k + 1 > 0")
    next = division.quotient
  }

  Series { coefficients }
}

pub fn Series.is_zero(self) -> Bool {
  claim result == every value in @values() { value == 0 }

  @coefficients.all(term => term.is_zero())
}

// Terms that one of the two doesn't have are 0.
pub fn Series.add(edit self, other: Series) {
  claim @values() == algebra.plus((old self).values(), other.values())

  @coefficients.grow_to(other.coefficients.size, Integer.from_int(0))
  spec before = @coefficients
  for k, term in other.coefficients {
    invariant every i in 0..@coefficients.size {
      @coefficients[i].value()
        == before[i].value() + if i < k { other.coefficients[i].value() } else { 0 }
    }

    if not term.is_zero() { add_to(edit @coefficients[k], term) }
  }
}

// Adding is most of the work of a count. Most numbers fit in one limb, and then it needs no memory.
fn add_to(edit sum: Integer, term: Integer) {
  claim sum.value() == (old sum).value() + term.value()

  if sum.magnitude.limbs is [own] and term.magnitude.limbs is [other] {
    total = if sum.negative == term.negative { i128(own) + other } else { i128(own) - other }
    if u64.of(total.abs()) is some(limb) and limb > 0 {
      sum.magnitude.limbs[0] = limb
      sum.negative = sum.negative != (total < 0)
      return
    }
  }

  sum = sum.add(term)
}

// Returns the first `terms` terms, with their signs changed.
pub fn Series.negated(self, terms: Size) -> Series {
  claim result.values() == @values()[..min(terms, @coefficients.size)].map(value => -value)

  Series { coefficients: @coefficients.first_items(terms).map(term => term.neg()) }
}

// Returns the first `terms` terms of the product. Terms that a factor doesn't have are 0.
pub fn Series.times(self, other: Series, terms: Size) -> Series {
  claim result.values() == algebra.product(@values(), other.values(), terms)

  spec a = @values()
  spec b = other.values()
  var product = Series.zero(terms)
  for i, left in @coefficients.first_items(terms) {
    invariant every k in 0..terms {
      product.coefficients[k].value() == partial_product(a, b, k, i)
    }

    if left.is_zero() { continue }
    for j, right in other.coefficients.first_items(terms - i) {
      invariant every k in 0..terms {
        product.coefficients[k].value()
          == partial_product(a, b, k, if k < i + j { i + 1 } else { i })
      }

      if not right.is_zero() { add_to(edit product.coefficients[i + j], left.mul(right)) }
    }
  }

  prove every k in 0..terms {
    product.coefficients[k].value() == partial_product(a, b, k, k + 1)
  } by {
    algebra.partial_product_is_complete(a, b, k, min(a.size, terms))
  }

  product
}
