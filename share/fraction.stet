// Exact fractions. No step is ever rounded: a result that doesn't fit is a failure.
import ./exact { Exact, same }

pub const largest = 999_999_999

pub type Trouble = divides_by_zero | too_large | bad_power

pub type Top = Int where -largest <= it <= largest
pub type Bottom = Int where 1 <= it <= largest

// This module's functions give these in their lowest terms.
pub data Fraction { top: Top, bottom: Bottom }

pub spec fn Fraction.exactly(self) -> Exact { Exact { top: @top, bottom: @bottom } }

// Whether `x` is a number that needs over nine digits above or below the line, however it's
// reduced.
pub spec fn is_too_large(x: Exact) -> Bool {
  x.bottom != 0 and every fitting: Fraction { not same(fitting.exactly(), x) }
}

// Whether `trouble` is a true reason why `x` isn't a Fraction.
pub spec fn is_trouble_with(trouble: Trouble, x: Exact) -> Bool {
  match trouble {
    :divides_by_zero => x.bottom == 0
    :too_large => is_too_large(x)
    :bad_power => false
  }
}

// The same for `x` to the power `y`. Each lower power is a step on the way, and has to fit too.
pub spec fn is_trouble_with_power(trouble: Trouble, x: Exact, y: Exact) -> Bool {
  if y.bottom == 0 { return false }
  if y.top % y.bottom != 0 { return trouble is :bad_power }
  n = y.top / y.bottom
  match trouble {
    :divides_by_zero => x.top == 0 and n < 0
    :too_large => if n < 0 {
      x.top != 0 and outgrows(exact.reciprocal(x), -n)
    } else {
      outgrows(x, n)
    }
    :bad_power => x.top == 0 and n == 0
  }
}

pub spec fn outgrows(x: Exact, n: Int) -> Bool {
  any step in 0..n + 1 { is_too_large(exact.power(x, step)) }
}

pub fn whole(number: Top) -> Fraction { Fraction { top: number, bottom: 1 } }

// This holds the sum of any two products of a Fraction's parts.
pub type Wide = Int where -2 * largest * largest <= it <= 2 * largest * largest

pub fn ratio(top: Wide, bottom: Wide) -> Fraction fails Trouble {
  claim if succeeds { bottom != 0 and result.top * bottom == top * result.bottom }
  claim if fails trouble { is_trouble_with(trouble, Exact { top, bottom }) }

  if bottom == 0 { fail Trouble.divides_by_zero }
  common = if bottom < 0 { -top.gcd(bottom) } else { top.gcd(bottom) }
  (new_top, new_bottom) = (top / common, bottom / common)
  prove every fitting: Fraction {
    if same(fitting.exactly(), Exact { top, bottom }) {
      -largest <= new_top <= largest and 1 <= new_bottom <= largest
    }
  } by {
    reducing_is_enough(top, bottom, common, Exact { top: new_top, bottom: new_bottom }, fitting)
  }

  Fraction {
    top: Top.of(new_top) else fail Trouble.too_large,
    bottom: Bottom.of(new_bottom) else fail Trouble.too_large,
  }
}

pub fn Fraction.plus(self, other: Fraction) -> Fraction {
  spec x = exact.sum(@exactly(), other.exactly())
  claim if succeeds { same(result.exactly(), x) }
  claim if fails trouble { is_trouble_with(trouble, x) }

  ratio(@top * other.bottom + other.top * @bottom, @bottom * other.bottom)
}

pub fn Fraction.minus(self, other: Fraction) -> Fraction { @plus(other.negated()) }

pub fn Fraction.times(self, other: Fraction) -> Fraction {
  spec x = exact.product(@exactly(), other.exactly())
  claim if succeeds { same(result.exactly(), x) }
  claim if fails trouble { is_trouble_with(trouble, x) }

  ratio(@top * other.top, @bottom * other.bottom)
}

pub fn Fraction.over(self, other: Fraction) -> Fraction {
  spec x = exact.product(@exactly(), exact.reciprocal(other.exactly()))
  claim if succeeds { same(result.exactly(), x) }
  claim if fails trouble { is_trouble_with(trouble, x) }

  ratio(@top * other.bottom, @bottom * other.top)
}

pub fn Fraction.negated(self) -> Fraction { Fraction { top: -@top, bottom: @bottom } }

// A root is seldom a fraction, so the exponent has to be whole. Zero to the power zero has no
// value.
pub fn Fraction.to_the(self, exponent: Fraction) -> Fraction {
  spec n = exponent.top / exponent.bottom
  claim if succeeds {
    exponent.top == n * exponent.bottom
      and (@top != 0 or n > 0)
      and same(result.exactly(), exact.signed_power(@exactly(), n))
  }

  claim if fails trouble {
    is_trouble_with_power(trouble, @exactly(), exponent.exactly())
  }

  if not exponent.is_whole() or (@top == 0 and exponent.top == 0) { fail Trouble.bad_power }
  base = if exponent.top < 0 { whole(1).over(self) } else { self }
  count = (exponent.top / exponent.bottom).abs()
  spec exact_base = if n < 0 { exact.reciprocal(@exactly()) } else { @exactly() }
  proof same_growth(base.exactly(), exact_base, count)
  raised = power(base, count)
  proof exact.same_powers(base.exactly(), exact_base, count)
  raised
}

fn power(base: Fraction, exponent: Size) -> Fraction fails Trouble {
  claim terminates
  spec x = base.exactly()
  claim if succeeds { same(result.exactly(), exact.power(x, exponent)) }
  claim if fails trouble { trouble is :too_large and outgrows(x, exponent) }

  if exponent == 0 { return whole(1) }
  if exponent == 1 { return base }

  // An even power is a square, which takes half the work.
  is_even = exponent % 2 == 0
  part = if is_even { exponent / 2 } else { exponent - 1 }

  // allow(deep-input): The exponent is halved at least every other call.
  left = power(base, part)
  right = if is_even { left } else { base }
  proof exact.exponents_add(x, part, exponent - part)
  proof exact.same_products(
    left.exactly(),
    right.exactly(),
    exact.power(x, part),
    exact.power(x, exponent - part),
  )
  left.times(right)
}

// This doesn't rely on either being in its lowest terms, as `==` would.
pub fn Fraction.equals(self, other: Fraction) -> Bool { @top * other.bottom == other.top * @bottom }

pub fn Fraction.is_below(self, other: Fraction) -> Bool {
  @top * other.bottom < other.top * @bottom
}

pub fn Fraction.is_whole(self) -> Bool { @top % @bottom == 0 }

// Returns none unless it can be written exactly with three decimal places.
pub fn Fraction.thousandths(self) -> Int? {
  if @top * 1000 % @bottom == 0 { @top * 1000 / @bottom } else { none }
}

pub type Places = Int where 0 <= it <= 3

// How many units of the last place make 1.
pub table scale_of(places: Places) -> Int {
  0 => 1
  1 => 10
  2 => 100
  3 => 1000
}

// Whether it can be written exactly with so many decimal places.
pub fn Fraction.fits_in(self, places: Places) -> Bool { @top * scale_of(places) % @bottom == 0 }

// The nearest number that has so many decimal places, in units of its last place. A half goes away
// from zero. This isn't a Fraction, since it may have twelve digits.
pub fn Fraction.rounded(self, places: Places) -> Int {
  claim exact.rounded(@exactly(), places) == Exact { top: result, bottom: scale_of(places) }

  size = (2 * @top.abs() * scale_of(places) + @bottom) / (2 * @bottom)
  if @top < 0 { -size } else { size }
}

// ## Lemmas

// If any way of writing a ratio fits, then so does the one that's left after dividing by the gcd.
proof fn reducing_is_enough(
  top: Wide,
  bottom: Wide,
  common: Int,
  reduced: Exact,
  fitting: Fraction,
) {
  require same(fitting.exactly(), Exact { top, bottom })
  require common == if bottom < 0 { -top.gcd(bottom) } else { top.gcd(bottom) }
  require top == reduced.top * common and bottom == reduced.bottom * common
  claim -largest <= reduced.top <= largest and 1 <= reduced.bottom <= largest

  prove same(reduced, fitting.exactly()) and reduced.bottom > 0

  if fitting.bottom < reduced.bottom {
    factor = exact.common_factor(reduced, fitting.exactly())
    greater = factor * top.gcd(bottom)
    sign = if bottom < 0 { -1 } else { 1 }
    exact.divides(greater, sign * (reduced.top / factor), top)
    exact.divides(greater, sign * (reduced.bottom / factor), bottom)
    prove top.gcd(bottom) < greater <= sign * bottom

    // That can't be, since every common divisor divides the gcd.
    prove top.gcd(bottom) % greater == 0
  }

  prove reduced.bottom <= fitting.bottom
}

pub proof fn same_size(a: Exact, x: Exact) {
  require same(a, x)
  claim if is_too_large(a) { is_too_large(x) }
}

pub proof fn same_growth(a: Exact, x: Exact, n: Int) {
  require same(a, x)
  claim if outgrows(a, n) { outgrows(x, n) }

  prove every step in 0..n + 1 {
    if is_too_large(exact.power(a, step)) { is_too_large(exact.power(x, step)) }
  } by {
    exact.same_powers(a, x, step)
  }
}
