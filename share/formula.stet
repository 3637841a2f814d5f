// A formula that has been read, and its value for a combination of numbers.
import ./exact { Exact, same }
import ./fraction { Fraction, Trouble }
import ./template { Bound }

// `divide` is written with ÷, and `over` as a fraction.
pub type Operator = plus | minus | times | divide | over | power

// A blank is known by its place among the exercise's blanks. Brackets are kept so that a formula
// can be shown as it was written.
pub type Formula =
  | number(Fraction)
  | blank(Size)
  | brackets(Formula)
  | negative(Formula)
  | operation(Formula, Operator, Formula)

// How a formula holds together once it's shown. A `value` is one that has been worked out, and the
// rest are written out. A `value` or a `number` may be negative, or a fraction.
pub type Shape = value | number | power | bracketed | negative | product | quotient | sum

pub fn Formula.shape(self) -> Shape {
  match self {
    :number(_) | :blank(_) | :negative(:number(_) | :blank(_)) | :operation(_, :over, _) => :number
    :operation(_, :power, _) => :power
    :brackets(_) => :bracketed
    :negative(_) => :negative
    :operation(_, :times, _) => :product
    :operation(_, :divide, _) => :quotient
    :operation(_, :plus | :minus, _) => :sum
  }
}

// The places of the blanks that it has.
pub spec fn Formula.blanks(self) -> [Size] {
  match self {
    :number(_) => []
    :blank(place) => [place]
    :brackets(inner) | :negative(inner) => inner.blanks()
    :operation(left, _, right) => left.blanks() + right.blanks()
  }
}

pub fn Formula.has_zero_blank(self, numbers: [Bound]) -> Bool {
  claim result == any place in @blanks() { numbers.get(place) == 0 }

  match self {
    :number(_) => false
    :blank(place) => numbers[place] == 0
    :brackets(inner) | :negative(inner) => inner.has_zero_blank(numbers)
    :operation(left, _, right) => left.has_zero_blank(numbers) or right.has_zero_blank(numbers)
  }
}

// What a formula comes to on paper. That's none if any part of it divides by zero, or is a power
// that has no exact value.
pub spec fn meaning(formula: Formula, numbers: [Bound]) -> Exact? {
  match formula {
    :number(value) => value.exactly()
    :blank(place) => Exact { top: try numbers.get(place), bottom: 1 }
    :brackets(inner) => meaning(inner, numbers)
    :negative(inner) => exact.opposite(try meaning(inner, numbers))
    :operation(left, operator, right) =>
      on_paper(try meaning(left, numbers), operator, try meaning(right, numbers))
  }
}

spec fn on_paper(x: Exact, operator: Operator, y: Exact) -> Exact? {
  match operator {
    :plus => exact.sum(x, y)
    :minus => exact.sum(x, exact.opposite(y))
    :times => exact.product(x, y)
    :divide | :over => if y.top == 0 { none } else { exact.product(x, exact.reciprocal(y)) }
    :power => {
      if y.bottom == 0 or y.top % y.bottom != 0 { return none }
      n = y.top / y.bottom
      if x.top == 0 and n <= 0 { none } else { exact.signed_power(x, n) }
    }
  }
}

pub spec fn is_value_of(value: Fraction, formula: Formula, numbers: [Bound]) -> Bool {
  meaning(formula, numbers) is some(x) and same(value.exactly(), x)
}

// Whether some step of a formula has this trouble, when it's worked out on paper.
pub spec fn runs_into(trouble: Trouble, formula: Formula, numbers: [Bound]) -> Bool {
  match formula {
    :number(_) | :blank(_) => false
    :brackets(inner) | :negative(inner) => runs_into(trouble, inner, numbers)
    :operation(left, operator, right) => runs_into(trouble, left, numbers)
      or runs_into(trouble, right, numbers)
      or (meaning(left, numbers) is some(x)
        and meaning(right, numbers) is some(y)
        and step_has(trouble, x, operator, y))
  }
}

spec fn step_has(trouble: Trouble, x: Exact, operator: Operator, y: Exact) -> Bool {
  if operator is :power { return fraction.is_trouble_with_power(trouble, x, y) }
  value = on_paper(x, operator, y) else return trouble is :divides_by_zero
  trouble is :too_large and fraction.is_too_large(value)
}

pub fn evaluate(formula: Formula, numbers: [Bound]) -> Fraction fails Trouble {
  claim if succeeds { is_value_of(result, formula, numbers) }
  claim if fails trouble { runs_into(trouble, formula, numbers) }

  match formula {
    :number(value) => value
    :blank(place) => fraction.whole(numbers[place])
    :brackets(inner) => evaluate(inner, numbers)
    :negative(inner) => evaluate(inner, numbers).negated()
    :operation(left, operator, right) => {
      (a, b) = (evaluate(left, numbers), evaluate(right, numbers))
      spec x = meaning(left, numbers) else never
      spec y = meaning(right, numbers) else never
      prove every trouble: Trouble {
        if step_has(trouble, a.exactly(), operator, b.exactly()) {
          step_has(trouble, x, operator, y)
        }
      } by {
        same_troubles(trouble, operator, a.exactly(), b.exactly(), x, y)
      }

      value = apply(a, operator, b)
      proof same_results(value.exactly(), operator, a.exactly(), b.exactly(), x, y)
      value
    }
  }
}

// A result doesn't depend on whether its operands were reduced.
proof fn same_results(value: Exact, operator: Operator, a: Exact, b: Exact, x: Exact, y: Exact) {
  require same(a, x) and same(b, y)
  require on_paper(a, operator, b) is some(first) and same(value, first)
  claim on_paper(x, operator, y) is some(second) and same(value, second)

  prove (a.top == 0) == (x.top == 0) and (b.top == 0) == (y.top == 0)

  match operator {
    :plus => exact.same_sums(a, b, x, y)
    :minus => exact.same_sums(a, exact.opposite(b), x, exact.opposite(y))
    :times => exact.same_products(a, b, x, y)
    :divide | :over => exact.same_products(a, exact.reciprocal(b), x, exact.reciprocal(y))
    :power => {
      n = b.top / b.bottom
      exact.same_whole_number(b, y, n)
      if n < 0 {
        exact.same_powers(exact.reciprocal(a), exact.reciprocal(x), -n)
      } else {
        // Any other power is of the base itself.
        exact.same_powers(a, x, n)
      }
    }
  }

  exact.same_is_transitive(
    value,
    on_paper(a, operator, b) else value,
    on_paper(x, operator, y) else value,
  )
}

// Nor does a trouble.
proof fn same_troubles(
  trouble: Trouble,
  operator: Operator,
  a: Exact,
  b: Exact,
  x: Exact,
  y: Exact,
) {
  require same(a, x) and same(b, y) and step_has(trouble, a, operator, b)
  claim step_has(trouble, x, operator, y)

  if operator is :power {
    if b.top % b.bottom == 0 { exact.same_whole_number(b, y, b.top / b.bottom) }
    if y.top % y.bottom == 0 { exact.same_whole_number(y, b, y.top / y.bottom) }
    n = b.top / b.bottom

    // What grows is the base, or for a negative power its reciprocal.
    fraction.same_growth(a, x, n)
    if a.top != 0 {
      fraction.same_growth(exact.reciprocal(a), exact.reciprocal(x), -n)
    }
  } else if on_paper(a, operator, b) is some(value) {
    same_results(value, operator, a, b, x, y)
  }
}

fn apply(left: Fraction, operator: Operator, right: Fraction) -> Fraction {
  claim if succeeds {
    on_paper(left.exactly(), operator, right.exactly()) is some(x) and same(result.exactly(), x)
  }

  claim if fails trouble { step_has(trouble, left.exactly(), operator, right.exactly()) }

  match operator {
    :plus => left.plus(right)
    :minus => left.minus(right)
    :times => left.times(right)
    :divide | :over => left.over(right)
    :power => left.to_the(right)
  }
}

pub type Comparison = below | at_most | equal | unequal | at_least | above

pub data Condition { left: Formula, comparison: Comparison, right: Formula }

// Whether a condition is true on paper. That's none if either side has no value.
pub spec fn Condition.meaning(self, numbers: [Bound]) -> Bool? {
  side = exact.order(try meaning(@left, numbers), try meaning(@right, numbers))
  match @comparison {
    :below => side < 0
    :at_most => side <= 0
    :equal => side == 0
    :unequal => side != 0
    :at_least => side >= 0
    :above => side > 0
  }
}

pub spec fn Condition.runs_into(self, trouble: Trouble, numbers: [Bound]) -> Bool {
  runs_into(trouble, @left, numbers) or runs_into(trouble, @right, numbers)
}

pub fn Condition.holds(self, numbers: [Bound]) -> Bool {
  claim if succeeds { @meaning(numbers) == some(result) }
  claim if fails trouble { @runs_into(trouble, numbers) }

  (left, right) = (evaluate(@left, numbers), evaluate(@right, numbers))
  proof exact.same_order(
    left.exactly(),
    right.exactly(),
    meaning(@left, numbers) else never,
    meaning(@right, numbers) else never,
  )
  match @comparison {
    :below => left.is_below(right)
    :at_most => not right.is_below(left)
    :equal => left.equals(right)
    :unequal => not left.equals(right)
    :at_least => not left.is_below(right)
    :above => right.is_below(left)
  }
}
