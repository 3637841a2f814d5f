// Exact fractions. Nothing is ever rounded: a result that doesn't fit is a failure.
import ./exact { Exact, same }

pub const largest = 999_999_999

pub type Trouble = divides_by_zero | too_large | bad_power

pub type Top = Int where -largest <= it <= largest
pub type Bottom = Int where 1 <= it <= largest

// This module's functions give these in their lowest terms.
pub data Fraction { top: Top, bottom: Bottom }

pub spec fn Fraction.exactly(self) -> Exact { Exact { top: @top, bottom: @bottom } }

pub fn whole(number: Top) -> Fraction { Fraction { top: number, bottom: 1 } }

// This holds the sum of any two products of a Fraction's parts.
pub type Wide = Int where -2 * largest * largest <= it <= 2 * largest * largest

pub fn ratio(top: Wide, bottom: Wide) -> Fraction fails Trouble {
  claim if succeeds { bottom != 0 and result.top * bottom == top * result.bottom }

  if bottom == 0 { fail Trouble.divides_by_zero }
  common = if bottom < 0 { -top.gcd(bottom) } else { top.gcd(bottom) }
  (new_top, new_bottom) = (top / common, bottom / common)
  prove top == new_top * common and bottom == new_bottom * common
  Fraction {
    top: Top.of(new_top) else fail Trouble.too_large,
    bottom: Bottom.of(new_bottom) else fail Trouble.too_large,
  }
}

pub fn Fraction.plus(self, other: Fraction) -> Fraction {
  claim if succeeds {
    same(result.exactly(), exact.sum(@exactly(), other.exactly()))
  }

  ratio(@top * other.bottom + other.top * @bottom, @bottom * other.bottom)
}

pub fn Fraction.minus(self, other: Fraction) -> Fraction { @plus(other.negated()) }

pub fn Fraction.times(self, other: Fraction) -> Fraction {
  claim if succeeds {
    same(result.exactly(), exact.product(@exactly(), other.exactly()))
  }

  ratio(@top * other.top, @bottom * other.bottom)
}

pub fn Fraction.over(self, other: Fraction) -> Fraction {
  claim if succeeds {
    same(result.exactly(), exact.product(@exactly(), exact.reciprocal(other.exactly())))
  }

  ratio(@top * other.bottom, @bottom * other.top)
}

pub fn Fraction.negated(self) -> Fraction { Fraction { top: -@top, bottom: @bottom } }

// A root is seldom a fraction, so the exponent has to be whole. Zero to the power zero has no
// value.
pub fn Fraction.to_the(self, exponent: Fraction) -> Fraction {
  spec n = exponent.top / exponent.bottom
  claim if succeeds {
    exponent.top == n * exponent.bottom
      and (@top != 0 or n > 0)
      and same(result.exactly(), exact.signed_power(@exactly(), n))
  }

  if not exponent.is_whole() or (@top == 0 and exponent.top == 0) { fail Trouble.bad_power }
  base = if exponent.top < 0 { whole(1).over(self) } else { self }
  count = (exponent.top / exponent.bottom).abs()
  raised = power(base, count)
  spec exact_base = if n < 0 { exact.reciprocal(@exactly()) } else { @exactly() }
  proof exact.same_powers(base.exactly(), exact_base, count)
  proof exact.same_is_transitive(
    raised.exactly(),
    exact.power(base.exactly(), count),
    exact.power(exact_base, count),
  )
  raised
}

fn power(base: Fraction, exponent: Size) -> Fraction fails Trouble {
  claim terminates
  spec x = base.exactly()
  claim if succeeds { same(result.exactly(), exact.power(x, exponent)) }

  if exponent == 0 { return whole(1) }
  if exponent == 1 { return base }

  // An even power is a square, which takes half the work.
  is_even = exponent % 2 == 0
  part = if is_even { exponent / 2 } else { exponent - 1 }

  // allow(deep-input): The exponent is halved at least every other call.
  left = power(base, part)
  right = if is_even { left } else { base }
  raised = left.times(right)
  proof exact.exponents_add(x, part, exponent - part)
  proof exact.same_products(
    left.exactly(),
    right.exactly(),
    exact.power(x, part),
    exact.power(x, exponent - part),
  )
  proof exact.same_is_transitive(
    raised.exactly(),
    exact.product(left.exactly(), right.exactly()),
    exact.power(x, exponent),
  )
  raised
}

// This doesn't rely on either being in its lowest terms, as `==` would.
pub fn Fraction.equals(self, other: Fraction) -> Bool { @top * other.bottom == other.top * @bottom }

pub fn Fraction.is_below(self, other: Fraction) -> Bool {
  @top * other.bottom < other.top * @bottom
}

pub fn Fraction.is_whole(self) -> Bool { @top % @bottom == 0 }

// Returns none unless it can be written exactly with three decimal places.
pub fn Fraction.thousandths(self) -> Int? {
  if @top * 1000 % @bottom == 0 { @top * 1000 / @bottom } else { none }
}
