// Power series in x with whole coefficients, cut off after a fixed number of terms. They count
// hands of every size at once: the coefficient of x^k is a number of hands that have k cards.
import big { Integer }
import ./algebra { choose, partial_product }

// `coefficients[k]` belongs to x^k.
pub data Series { coefficients: List<Integer> }

pub spec fn Series.values(self) -> [Int] {
  opaque

  claim result.size == @coefficients.size
  claim every k in 0..result.size { result[k] == @coefficients[k].value() }

  @coefficients.map(term => term.value())
}

pub fn Series.zero(terms: Size) -> Series {
  claim result.coefficients.size == terms
  claim every term in result.coefficients { term.value() == 0 }

  Series { coefficients: List.filled(terms, Integer.from_int(0)) }
}

// Returns (1 + x)^n, which counts the ways to choose from n cards. A negative n gives the series
// that undoes a multiplication by (1 + x)^-n.
pub fn Series.binomial(n: Int, terms: Size) -> Series {
  claim result.values() == algebra.binomial(n, terms)

  // Every term is allocated first, so that an absurd size fails at once and doesn't fill memory.
  var coefficients = Series.zero(terms).coefficients, next = Integer.from_int(1)
  for k in 0..terms {
    invariant coefficients.size == terms and next.value() == choose(n, k)
    invariant every i in 0..k { coefficients[i].value() == choose(n, i) }

    coefficients[k] = next

    // This division never leaves a remainder.
    proof algebra.next_choice(n, k)
    division = next.mul_int(n - k).div_rem_floor(Integer.from_int(k + 1)) else panic("k + 1 > 0")
    next = division.quotient
  }

  Series { coefficients }
}

pub fn Series.is_zero(self) -> Bool {
  claim result == every value in @values() { value == 0 }

  @coefficients.all(term => term.is_zero())
}

// Terms that one of the two doesn't have are 0.
pub fn Series.add(edit self, other: Series) {
  claim @values() == algebra.plus((old self).values(), other.values())

  @coefficients.grow_to(other.coefficients.size, Integer.from_int(0))
  spec before = @coefficients
  for k, term in other.coefficients {
    invariant every i in 0..@coefficients.size {
      @coefficients[i].value()
        == before[i].value() + if i < k { other.coefficients[i].value() } else { 0 }
    }

    if not term.is_zero() { add_to(edit @coefficients[k], term) }
  }
}

fn add_to(edit sum: Integer, term: Integer) {
  claim sum.value() == (old sum).value() + term.value()

  if term.magnitude.limbs is [limb] and add_in_place(edit sum, term.negative, limb) { return }
  sum = sum.add(term)
}

fn add_product_to(edit sum: Integer, left: Integer, right: Integer) {
  claim sum.value() == (old sum).value() + left.value() * right.value()

  if left.magnitude.limbs is [a]
      and right.magnitude.limbs is [b]
      and a.checked_mul(b) is some(limb) {
    if add_in_place(edit sum, left.negative != right.negative, limb) { return }
  }

  sum = sum.add(left.mul(right))
}

// Adding is most of the work of a count. Most numbers fit in one limb, and then it needs no memory.
// Returns false, and adds nothing, unless the sum has one limb both before and after.
fn add_in_place(edit sum: Integer, negative: Bool, magnitude: u64) -> Bool {
  claim sum.value()
    == (old sum).value()
      + if not result { 0 } else if negative { -i128(magnitude) } else { i128(magnitude) }

  [own] = sum.magnitude.limbs else return false
  total = if sum.negative == negative { i128(own) + magnitude } else { i128(own) - magnitude }
  limb = u64.of(total.abs()) else return false
  if limb == 0 { return false }
  sum.magnitude.limbs[0] = limb
  sum.negative = sum.negative != (total < 0)
  true
}

// Returns the first `terms` terms, with their signs changed.
pub fn Series.negated(self, terms: Size) -> Series {
  claim result.values() == @values()[..min(terms, @coefficients.size)].map(value => -value)

  Series { coefficients: @coefficients.first_items(terms).map(term => term.neg()) }
}

// Returns the first `terms` terms of the product. Terms that a factor doesn't have are 0.
pub fn Series.times(self, other: Series, terms: Size) -> Series {
  claim result.values() == algebra.product(@values(), other.values(), terms)

  var product = Series.zero(terms)
  product.add_product(self, other, terms)
  product
}

// Adds the first `terms` terms of a product, with no series in between.
pub fn Series.add_product(edit self, first: Series, second: Series, terms: Size) {
  claim @values()
    == algebra.plus((old self).values(), algebra.product(first.values(), second.values(), terms))

  spec a = first.values()
  spec b = second.values()
  @coefficients.grow_to(terms, Integer.from_int(0))
  spec before = @coefficients
  for i, left in first.coefficients.first_items(terms) {
    invariant every k in 0..@coefficients.size {
      @coefficients[k].value()
        == before[k].value() + if k < terms { partial_product(a, b, k, i) } else { 0 }
    }

    if left.is_zero() { continue }
    for j, right in second.coefficients.first_items(terms - i) {
      invariant every k in 0..@coefficients.size {
        used = if k < i + j { i + 1 } else { i }
        @coefficients[k].value()
          == before[k].value() + if k < terms { partial_product(a, b, k, used) } else { 0 }
      }

      if not right.is_zero() { add_product_to(edit @coefficients[i + j], left, right) }
    }
  }

  prove every k in 0..terms {
    @coefficients[k].value() == before[k].value() + partial_product(a, b, k, k + 1)
  } by {
    algebra.partial_product_is_complete(a, b, k, min(a.size, terms))
  }
}
