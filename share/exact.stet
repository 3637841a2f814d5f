// The arithmetic of fractions as a textbook defines it, with no limit on size and no reducing. It's
// never run. The claims about fractions, formulas and questions are stated in terms of it.

pub spec data Exact { top: Int, bottom: Int }

pub spec fn sum(x: Exact, y: Exact) -> Exact {
  Exact { top: x.top * y.bottom + y.top * x.bottom, bottom: x.bottom * y.bottom }
}

pub spec fn product(x: Exact, y: Exact) -> Exact {
  Exact { top: x.top * y.top, bottom: x.bottom * y.bottom }
}

pub spec fn opposite(x: Exact) -> Exact { Exact { top: -x.top, bottom: x.bottom } }

pub spec fn reciprocal(x: Exact) -> Exact { Exact { top: x.bottom, bottom: x.top } }

pub spec fn power(x: Exact, n: Int) -> Exact {
  Exact { top: x.top.power(n), bottom: x.bottom.power(n) }
}

pub spec fn signed_power(x: Exact, n: Int) -> Exact {
  if n < 0 { power(reciprocal(x), -n) } else { power(x, n) }
}

// Whether both are numbers, and are equal.
pub spec fn same(x: Exact, y: Exact) -> Bool {
  x.bottom != 0 and y.bottom != 0 and x.top * y.bottom == y.top * x.bottom
}

// -1 if `x` is below `y`, 0 if they're equal, and 1 if it's above.
pub spec fn order(x: Exact, y: Exact) -> Int { sign(sum(x, opposite(y))) }

spec fn sign(x: Exact) -> Int {
  if x.top == 0 { 0 } else if (x.top < 0) == (x.bottom < 0) { 1 } else { -1 }
}

// Drops what's beyond the last decimal place, and adds one to that place if it dropped a half or
// more. The result's bottom is 1, 10, 100 and so on.
pub spec fn rounded(x: Exact, places: Size) -> Exact {
  opaque
  if x.bottom == 0 { return x }
  scale = Int(10).power(places)
  (top, bottom) = (x.top.abs() * scale, x.bottom.abs())
  size = top / bottom + if 2 * (top % bottom) >= bottom { 1 } else { 0 }
  Exact { top: sign(x) * size, bottom: scale }
}

// Whether both are numbers, and are no more than half of the last decimal place apart.
pub spec fn are_within_half_a_place(x: Exact, y: Exact, places: Size) -> Bool {
  gap = sum(x, opposite(y))
  gap.bottom != 0 and 2 * Int(10).power(places) * gap.top.abs() <= gap.bottom.abs()
}

// ## Lemmas

pub proof fn rounding_is_close(x: Exact, places: Size) {
  require x.bottom != 0
  claim are_within_half_a_place(rounded(x, places), x, places)
}

pub proof fn same_rounding(a: Exact, x: Exact, places: Size) {
  require same(a, x)
  claim rounded(a, places) == rounded(x, places)

  scale = Int(10).power(places)
  prove sign(a) == sign(x)
  same_division(
    Exact { top: a.top.abs() * scale, bottom: a.bottom.abs() },
    Exact { top: x.top.abs() * scale, bottom: x.bottom.abs() },
  )
}

// Equal fractions have the same whole part, and what's left is a half or more in both or neither.
proof fn same_division(a: Exact, x: Exact) {
  require same(a, x) and a.top >= 0 and a.bottom > 0 and x.bottom > 0
  claim a.top / a.bottom == x.top / x.bottom
  claim (2 * (a.top % a.bottom) >= a.bottom) == (2 * (x.top % x.bottom) >= x.bottom)

  n = a.top / a.bottom
  prove (x.top - n * x.bottom) * a.bottom == a.top % a.bottom * x.bottom
  prove 0 <= x.top - n * x.bottom < x.bottom
}

pub proof fn same_is_transitive(x: Exact, y: Exact, z: Exact) {
  require same(x, y) and same(y, z)
  claim same(x, z)
}

pub proof fn same_sums(a: Exact, b: Exact, x: Exact, y: Exact) {
  require same(a, x) and same(b, y)
  claim same(sum(a, b), sum(x, y))
}

pub proof fn same_order(a: Exact, b: Exact, x: Exact, y: Exact) {
  require same(a, x) and same(b, y)
  claim order(a, b) == order(x, y)

  same_sums(a, opposite(b), x, opposite(y))
}

pub proof fn same_products(a: Exact, b: Exact, x: Exact, y: Exact) {
  require same(a, x) and same(b, y)
  claim same(product(a, b), product(x, y))
}

pub proof fn same_powers(a: Exact, x: Exact, n: Int) {
  require same(a, x) and n >= 0
  claim same(power(a, n), power(x, n))

  if n > 0 { same_powers(a, x, n - 1) }
}

pub proof fn exponents_add(x: Exact, m: Int, n: Int) {
  require m >= 0 and n >= 0
  claim power(x, m + n) == product(power(x, m), power(x, n))

  if n > 0 { exponents_add(x, m, n - 1) }
}

pub proof fn same_whole_number(a: Exact, x: Exact, n: Int) {
  require same(a, x) and a.top == n * a.bottom
  claim x.top % x.bottom == 0 and x.top / x.bottom == n

  prove (x.top - n * x.bottom) * a.bottom == 0
}

pub proof fn divides(divisor: Int, quotient: Int, n: Int) {
  require divisor != 0 and n == quotient * divisor
  claim n % divisor == 0
}

// If `y` is `x` in lower terms, then the parts of `x` have a factor in common. Euclid's steps find
// one.
pub spec fn common_factor(x: Exact, y: Exact) -> Int {
  opaque

  require same(x, y) and 0 < y.bottom < x.bottom
  decreases y.bottom
  claim 1 < result <= x.bottom and x.top % result == 0 and x.bottom % result == 0

  times = x.bottom / y.bottom
  rest = Exact { top: x.top - times * y.top, bottom: x.bottom - times * y.bottom }
  if rest.bottom == 0 { times } else { common_factor(x, rest) }
}
