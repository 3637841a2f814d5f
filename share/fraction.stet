// Exact fractions. Nothing is ever rounded: a result that doesn't fit is a failure.

pub const largest = 999_999_999

pub type Trouble = divides_by_zero | too_large | bad_power

pub type Top = Int where -largest <= it <= largest
pub type Bottom = Int where 1 <= it <= largest

// This module's functions give these in their lowest terms.
pub data Fraction { top: Top, bottom: Bottom }

pub fn whole(number: Top) -> Fraction { Fraction { top: number, bottom: 1 } }

// This holds the sum of any two products of a Fraction's parts.
pub type Wide = Int where -2 * largest * largest <= it <= 2 * largest * largest

pub fn ratio(top: Wide, bottom: Wide) -> Fraction fails Trouble {
  claim if succeeds { bottom != 0 and result.top * bottom == top * result.bottom }

  if bottom == 0 { fail Trouble.divides_by_zero }
  common = if bottom < 0 { -top.gcd(bottom) } else { top.gcd(bottom) }
  (new_top, new_bottom) = (top / common, bottom / common)
  prove top == new_top * common and bottom == new_bottom * common
  Fraction {
    top: Top.of(new_top) else fail Trouble.too_large,
    bottom: Bottom.of(new_bottom) else fail Trouble.too_large,
  }
}

pub fn Fraction.plus(self, other: Fraction) -> Fraction {
  claim if succeeds {
    result.top * (@bottom * other.bottom)
      == (@top * other.bottom + other.top * @bottom) * result.bottom
  }

  ratio(@top * other.bottom + other.top * @bottom, @bottom * other.bottom)
}

pub fn Fraction.minus(self, other: Fraction) -> Fraction {
  claim if succeeds {
    result.top * (@bottom * other.bottom)
      == (@top * other.bottom - other.top * @bottom) * result.bottom
  }

  ratio(@top * other.bottom - other.top * @bottom, @bottom * other.bottom)
}

pub fn Fraction.times(self, other: Fraction) -> Fraction {
  claim if succeeds {
    result.top * (@bottom * other.bottom) == (@top * other.top) * result.bottom
  }

  ratio(@top * other.top, @bottom * other.bottom)
}

pub fn Fraction.over(self, other: Fraction) -> Fraction {
  claim if succeeds {
    other.top != 0 and result.top * (@bottom * other.top) == (@top * other.bottom) * result.bottom
  }

  ratio(@top * other.bottom, @bottom * other.top)
}

pub fn Fraction.negated(self) -> Fraction { Fraction { top: -@top, bottom: @bottom } }

// A root is seldom a fraction, so the exponent has to be whole. Zero to the power zero has no
// value.
pub fn Fraction.to_the(self, exponent: Fraction) -> Fraction {
  claim if @top == 0 and exponent.top <= 0 { fails }

  if not exponent.is_whole() or (@top == 0 and exponent.top == 0) { fail Trouble.bad_power }
  base = if exponent.top < 0 { whole(1).over(self) } else { self }
  power(base, exponent.top.abs() / exponent.bottom)
}

fn power(base: Fraction, exponent: Size) -> Fraction fails Trouble {
  if exponent == 0 { return whole(1) }
  half = power(base, exponent / 2)
  square = half.times(half)
  if exponent % 2 == 0 { square } else { square.times(base) }
}

// This doesn't rely on either being in its lowest terms, as `==` would.
pub fn Fraction.equals(self, other: Fraction) -> Bool { @top * other.bottom == other.top * @bottom }

pub fn Fraction.is_below(self, other: Fraction) -> Bool {
  @top * other.bottom < other.top * @bottom
}

pub fn Fraction.is_whole(self) -> Bool { @top % @bottom == 0 }

// Returns none unless it can be written exactly with three decimal places.
pub fn Fraction.thousandths(self) -> Int? {
  if @top * 1000 % @bottom == 0 { @top * 1000 / @bottom } else { none }
}
