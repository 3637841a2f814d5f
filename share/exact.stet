// The arithmetic of fractions as a textbook defines it, with no limit on size and no reducing. It's
// never run. The claims about fractions, formulas and questions are stated in terms of it.

pub spec data Exact { top: Int, bottom: Int }

pub spec fn sum(x: Exact, y: Exact) -> Exact {
  Exact { top: x.top * y.bottom + y.top * x.bottom, bottom: x.bottom * y.bottom }
}

pub spec fn product(x: Exact, y: Exact) -> Exact {
  Exact { top: x.top * y.top, bottom: x.bottom * y.bottom }
}

pub spec fn opposite(x: Exact) -> Exact { Exact { top: -x.top, bottom: x.bottom } }

pub spec fn reciprocal(x: Exact) -> Exact { Exact { top: x.bottom, bottom: x.top } }

pub spec fn power(x: Exact, n: Int) -> Exact {
  Exact { top: x.top.power(n), bottom: x.bottom.power(n) }
}

pub spec fn signed_power(x: Exact, n: Int) -> Exact {
  if n < 0 { power(reciprocal(x), -n) } else { power(x, n) }
}

// Whether both are numbers, and are equal.
pub spec fn same(x: Exact, y: Exact) -> Bool {
  x.bottom != 0 and y.bottom != 0 and x.top * y.bottom == y.top * x.bottom
}

// -1 if `x` is below `y`, 0 if they're equal, and 1 if it's above.
pub spec fn order(x: Exact, y: Exact) -> Int { sign(sum(x, opposite(y))) }

spec fn sign(x: Exact) -> Int {
  if x.top == 0 { 0 } else if (x.top < 0) == (x.bottom < 0) { 1 } else { -1 }
}

// ## Lemmas

pub proof fn same_is_transitive(x: Exact, y: Exact, z: Exact) {
  require same(x, y) and same(y, z)
  claim same(x, z)
}

pub proof fn same_sums(a: Exact, b: Exact, x: Exact, y: Exact) {
  require same(a, x) and same(b, y)
  claim same(sum(a, b), sum(x, y))
}

pub proof fn same_order(a: Exact, b: Exact, x: Exact, y: Exact) {
  require same(a, x) and same(b, y)
  claim order(a, b) == order(x, y)

  same_sums(a, opposite(b), x, opposite(y))
}

pub proof fn same_products(a: Exact, b: Exact, x: Exact, y: Exact) {
  require same(a, x) and same(b, y)
  claim same(product(a, b), product(x, y))
}

pub proof fn same_powers(a: Exact, x: Exact, n: Int) {
  require same(a, x) and n >= 0
  claim same(power(a, n), power(x, n))

  if n > 0 { same_powers(a, x, n - 1) }
}

pub proof fn exponents_add(x: Exact, m: Int, n: Int) {
  require m >= 0 and n >= 0
  claim power(x, m + n) == product(power(x, m), power(x, n))

  if n > 0 { exponents_add(x, m, n - 1) }
}

pub proof fn same_whole_number(a: Exact, x: Exact, n: Int) {
  require same(a, x) and a.top == n * a.bottom
  claim x.top % x.bottom == 0 and x.top / x.bottom == n

  prove (x.top - n * x.bottom) * a.bottom == 0
}

pub proof fn divides(divisor: Int, quotient: Int, n: Int) {
  require divisor != 0 and n == quotient * divisor
  claim n % divisor == 0
}

// If `y` is `x` in lower terms, then the parts of `x` have a factor in common. Euclid's steps find
// one.
pub spec fn common_factor(x: Exact, y: Exact) -> Int {
  opaque

  require same(x, y) and 0 < y.bottom < x.bottom
  decreases y.bottom
  claim 1 < result <= x.bottom and x.top % result == 0 and x.bottom % result == 0

  times = x.bottom / y.bottom
  rest = Exact { top: x.top - times * y.top, bottom: x.bottom - times * y.bottom }
  if rest.bottom == 0 { times } else { common_factor(x, rest) }
}
