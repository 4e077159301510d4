// An exact probability, and the two ways to show one.
import big { Integer }

// `favorable` of `possible` equally likely outcomes. The fraction isn't reduced until it's shown.
pub type Chance { pub readonly favorable: Integer, pub readonly possible: Integer }
  claim 0 <= @favorable.value() <= @possible.value() and @possible.value() > 0

pub fn Chance.new(favorable: Integer, possible: Integer) -> Chance {
  require favorable.compare(Integer.from_int(0)) >= 0, favorable.compare(possible) <= 0
  require not possible.is_zero()
  claim result.favorable == favorable and result.possible == possible

  Chance { favorable, possible }
}

pub fn Chance.certain() -> Chance {
  claim result.favorable.value() == 1 and result.possible.value() == 1

  Chance { favorable: Integer.from_int(1), possible: Integer.from_int(1) }
}

// Returns the chance that this doesn't happen.
pub fn Chance.opposite(self) -> Chance {
  claim result.favorable.value() == @possible.value() - @favorable.value()
  claim result.possible == @possible

  Chance { favorable: @possible.sub(@favorable), possible: @possible }
}

// Returns the chance that this and an independent event both happen.
pub fn Chance.and_also(self, other: Chance) -> Chance {
  claim result.favorable.value() == @favorable.value() * other.favorable.value()
  claim result.possible.value() == @possible.value() * other.possible.value()

  Chance { favorable: @favorable.mul(other.favorable), possible: @possible.mul(other.possible) }
}

// Writes the chance in lowest terms, as in "3/8". Never is "0/1", and always is "1/1".
pub fn Chance.fraction_text(self) -> Text {
  divisor = @favorable.magnitude.gcd(@possible.magnitude).to_integer()
  "{divide_exactly(@favorable, divisor)}/{divide_exactly(@possible, divisor)}"
}

fn divide_exactly(dividend: Integer, divisor: Integer) -> Integer {
  division = dividend.div_rem_floor(divisor) else panic("the divisor isn't 0")
  if not division.remainder.is_zero() { panic("the division is exact") }
  division.quotient
}

// A chance as a percentage with two decimal places. One that would round to 0% or 100%, and isn't
// exactly that, has a case of its own.
type Percentage = hundredths(Int) | almost_never | almost_always

// Whether the chance is within half of a hundredth of a percent of `hundredths`. Ties round up.
spec fn Chance.rounds_to(self, hundredths: Int) -> Bool {
  error = hundredths * @possible.value() - 10_000 * @favorable.value()
  -@possible.value() < 2 * error <= @possible.value()
}

fn Chance.percentage(self) -> Percentage {
  claim match result {
    :hundredths(shown) => @rounds_to(shown)
    :almost_never => @rounds_to(0)
    :almost_always => @rounds_to(10_000)
  }

  // Nobody is told that a possible hand is impossible, or that a risk is no risk.
  claim (result == :hundredths(0)) == (@favorable.value() == 0)
  claim (result == :hundredths(10_000)) == (@favorable.value() == @possible.value())

  rounded = @favorable.mul_int(10_000).div_rounded(@possible, :half_up) else panic("possible > 0")
  hundredths = rounded.to_int() else panic("a chance is at most 100%")
  if hundredths == 0 and not @favorable.is_zero() { return :almost_never }
  if hundredths == 10_000 and @favorable.compare(@possible) < 0 { return :almost_always }
  :hundredths(hundredths)
}

pub fn Chance.percent_text(self) -> Text {
  match @percentage() {
    :hundredths(shown) => "{shown / 100}.{(shown % 100).zero_pad(2)}%"
    :almost_never => "<0.01%"
    :almost_always => ">99.99%"
  }
}
