// Which questions are held back for a power or a division that's typed among their words.
import ./checker { Flaw, usable_set }
import ./fraction { Trouble }
import ./helpers { flaw_for, flaws, in_each_passage, recipe_for, small }
import ./passage
import ./template { Template }

// Here a is 0 and b is -2. These two tables have ways to type a value, and say what that value is.
table Typed | text: Str         | is_zero: Bool {
  zero      | "0"               | true
  arabic    | "٠٫٠"             | true
  persian   | "۰"               | true
  ten       | "10"              | false
  half      | "0.5"             | false
  value     | `{a}`             | true
  other     | `{b}`             | false
  sum       | `{b + 2}`         | true
  huge      | `({b}^99)`        | false
  written   | "[a]"             | true
  stacked   | "[a/b]"           | true
  brackets  | `({b} + 2)`       | true
  nested    | `(3 × ({b} + 2))` | true
  longer    | `({a} + 1 − {a})` | false
  algebra   | `(a + {a})`       | false
}

table Raising | text: Str       | exponent: Int {
  typed       | "^-1"           | -1
  spaced      | " ^\u{a0}−١"    | -1
  marked      | "\u{200f}^(−3)" | -3
  value       | `^{b}`          | -2
  written     | "^[b]"          | -2
  opposite    | `^−{b}`         | 2
  sum         | `^({b} + 1)`    | -1
  zero        | `^{a}`          | 0
  small       | "⁻¹"            | -1
  small_zero  | "⁰"             | 0
  small_ten   | "¹⁰"            | 10
  small_sum   | "¹⁻⁴"           | -3
  cube        | "^3 − 4"        | 3
}

fn expect_in_each_passage(sum: Str, trouble: Trouble?) {
  text: Text = "So 1 + {sum} = x."
  for (place, source) in in_each_passage(text) {
    expect (text, flaw_for(0, -2, source)) == (text, trouble.map(it => Flaw.no_value(place, it)))
  }
}

test "however a power is typed, it's held back just when it's of zero and isn't positive" {
  for base in Typed.all {
    for raising in Raising.all {
      trouble: Trouble = if raising.exponent == 0 { :bad_power } else { :divides_by_zero }
      has_value = not base.is_zero or raising.exponent > 0
      expect_in_each_passage("{base.text}{raising.text}", if has_value { none } else { trouble })
    }
  }
}

test "however a division is typed, it's held back just when it's by zero" {
  for sign in [" ➗ ", "\u{ff0f}", "\u{29f8}", " ÷ـ"] {
    for divisor in Typed.all {
      trouble: Trouble? = if divisor.is_zero { :divides_by_zero } else { none }
      expect_in_each_passage("5{sign}{divisor.text}", trouble)
    }
  }
}

test "a unit holds its questions back just when it divides by zero" {
  for unit in ["/0", "÷ ٠", "km/(1 − 1)", "× 0⁻¹"] {
    expect flaw_for(0, -2, Template { ..small(), unit }) == :no_value(:unit, :divides_by_zero)
  }

  for unit in ["km/h", "L/100 km", "/0.5 kg", "m s⁻¹", "× 10⁻³", "⁰C"] {
    expect flaw_for(0, -2, Template { ..small(), unit }) is none
  }
}

test "a power of a formula in square brackets is of all of it" {
  source = small("What is [a-b]⁻¹?", a: (3, 3), b: (1, 3), answer: "a")
  expect flaws(source) == [none, none, :no_value(:wording, :divides_by_zero)]

  made = recipe_for(source)
  expect usable_set(source).map(it => passage.plain(made.wording.fill(it.numbers, made.notation)))
    == ["What is (3 − 1)⁻¹?", "What is (3 − 2)⁻¹?"]
}

// Each of these is zero when b is 2, and only then.
const zeros: [Str] = [
  "[2-b]", "[3*b - 6]", "(4 − [b+2])", "([b+1] * 2 − 6)", "(2 · [b+1] − 6)", "(2[b+1] − 6)",
  "([b+1]2 − 6)", "((2)[b+1] − 6)", "([b+1](2) − 6)", "(3[b^2] − 12)", "([b+1]² − 9)",
]

test "a formula among typed signs is held back just when what it shows divides by zero" {
  zero = each(zeros)
  for text in ["{zero}⁻¹", "{zero}^-2", "5 ➗ {zero}"] {
    for (place, source) in in_each_passage(text) {
      expect flaw_for(1, 2, source) == :no_value(place, :divides_by_zero)
      expect flaw_for(1, 0, source) is none and flaw_for(1, 3, source) is none
    }
  }
}
