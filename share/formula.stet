// A formula that has been read, and its value for a combination of numbers.
import ./fraction { Fraction, Trouble }
import ./template { Bound }

// `divide` is written with ÷, and `over` as a fraction.
pub type Operator = plus | minus | times | divide | over | power

// A blank is known by its place among the exercise's blanks. Brackets are kept so that a formula
// can be shown as it was written.
pub type Formula =
  | number(Fraction)
  | blank(Size)
  | brackets(Formula)
  | negative(Formula)
  | operation(Formula, Operator, Formula)

pub fn evaluate(formula: Formula, numbers: [Bound]) -> Fraction fails Trouble {
  match formula {
    :number(value) => value
    :blank(place) => fraction.whole(numbers[place])
    :brackets(inner) => evaluate(inner, numbers)
    :negative(inner) => evaluate(inner, numbers).negated()
    :operation(left, operator, right) => apply(evaluate(left, numbers), operator, evaluate(right, numbers))
  }
}

fn apply(left: Fraction, operator: Operator, right: Fraction) -> Fraction {
  match operator {
    :plus => left.plus(right)
    :minus => left.minus(right)
    :times => left.times(right)
    :divide | :over => left.over(right)
    :power => left.to_the(right)
  }
}

pub type Comparison = below | at_most | equal | unequal | at_least | above

pub data Condition { left: Formula, comparison: Comparison, right: Formula }

pub fn Condition.holds(self, numbers: [Bound]) -> Bool {
  (left, right) = (evaluate(@left, numbers), evaluate(@right, numbers))
  match @comparison {
    :below => left.is_below(right)
    :at_most => not right.is_below(left)
    :equal => left.equals(right)
    :unequal => not left.equals(right)
    :at_least => not left.is_below(right)
    :above => right.is_below(left)
  }
}
