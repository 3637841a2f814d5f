import ./examples { blank, mistake }
import ./fraction { ratio, whole }
import ./recipe { recipe_for, sharing }

fn flaws(source: Template) -> List<Flaw?> { try_all(recipe_for(source)).map(trial => trial.flaw) }

// The flaw that a template has for just these numbers.
fn flaw_for(a: Int, b: Int, source: Template) -> Flaw? {
  flaws(Template { ..source, blanks: [blank(1, "a", a, a), blank(2, "b", b, b)] })[0]
}

// An exercise with the blanks a and b, each from one number to another.
fn small(
  wording: Str = "Work it out.",
  a: (Int, Int) = (1, 1),
  b: (Int, Int) = (1, 1),
  answer: Str = "1",
  wrong: [Str] = ["99"],
  style: template.NumberStyle = :fraction,
  allows_negatives: Bool = false,
  allows_zero: Bool = false,
) -> Template {
  Template {
    title: "Small",
    wording,
    blanks: [blank(1, "a", a.0, a.1), blank(2, "b", b.0, b.1)],
    answer,
    mistakes: wrong.map(text => mistake(1, text, "")),
    style,
    allows_negatives,
    allows_zero,
  }
}

test "each combination is usable, or has its reason" {
  expect flaws(sharing) == [
    :no_value(:answer, :divides_by_zero),
    :equal_choices(:answer, :mistake(0)),
    :equal_choices(:answer, :mistake(1)),
    none,
    :no_value(:answer, :divides_by_zero),
    :equal_choices(:answer, :mistake(0)),
    none,
    none,
  ]

  expect usable_set(sharing) == [
    Variant { numbers: [4, 3], choices: [ratio(4, 3), whole(12), whole(1)] },
    Variant { numbers: [5, 2], choices: [ratio(5, 2), whole(10), whole(3)] },
    Variant { numbers: [5, 3], choices: [ratio(5, 3), whole(15), whole(2)] },
  ]
}

test "two wrong choices may not be equal either, however they're written" {
  source = Template { ..sharing, mistakes: [mistake(1, "0.1 + 0.2", ""), mistake(2, "6/20", "")] }
  expect flaw_for(5, 2, source) == :equal_choices(:mistake(0), :mistake(1))
}

test "a division by zero holds a question back, whichever field it's in" {
  bad = "1/(a - 5)"
  cases: List<(Place, Template)> = [
    (:conditions, Template { ..sharing, conditions: "{bad} > 0" }),
    (:wording, Template { ..sharing, wording: "[{bad}]" }),
    (:solution, Template { ..sharing, solution: "[{bad}]" }),
    (:mistake(0), Template { ..sharing, mistakes: [mistake(1, bad, "")] }),
    (:feedback(0), Template { ..sharing, mistakes: [mistake(1, "a", "[{bad}]")] }),
  ]

  for (place, source) in cases {
    expect flaw_for(5, 2, source) == :no_value(place, :divides_by_zero)
  }
}

test "a division by zero that's typed among the words, or in the unit, holds a question back" {
  source = Template {
    ..sharing,
    answer: "b + 3",
    solution: "",
    mistakes: [mistake(1, "b * 3", "")],
    allows_negatives: true,
  }

  for wording in [`{a}^{b} × {a}^3 = {a}^x. What is x?`, `{a}⁻¹`, `0^−1`, `{b} ➗ {a}`] {
    expect flaw_for(0, -1, Template { ..source, wording }) == :no_value(:wording, :divides_by_zero)
  }

  expect flaw_for(0, -1, Template { ..source, unit: "/0" }) == :no_value(:unit, :divides_by_zero)
}

test "if several fields divide by zero, the reason is the first that's worked out" {
  bad = "1/(a - 5)"
  order: [Place] = [:conditions, :wording, :answer, :mistake(0), :solution, :feedback(0)]
  first = each(0..order.size)
  sums = List.filled_by(order.size, index => Text(if index < first { "a" } else { bad }))
  source = Template {
    ..sharing,
    conditions: "{sums[0]} > 0",
    wording: "[{sums[1]}]",
    answer: sums[2],
    mistakes: [mistake(1, sums[3], "[{sums[5]}]")],
    solution: "[{sums[4]}]",
  }

  expect flaw_for(5, 2, source) == :no_value(order[first], :divides_by_zero)
}

test "a step that's too large or a bad power holds a question back, even if it would cancel" {
  for (answer, trouble) in [
    ("a ^ 13 / a ^ 12", Trouble.too_large),
    ("(a - 5) ^ 0", :bad_power),
    ("4 ^ (1/b)", :bad_power),
  ] {
    expect flaw_for(5, 2, Template { ..sharing, answer }) == :no_value(:answer, trouble)
  }

  expect flaw_for(5, 2, Template { ..sharing, answer: "a ^ 12 / a ^ 11" }) is none
}

test "the tutor's own limits hold questions back" {
  expect flaw_for(5, 2, Template { ..sharing, conditions: "a > b, b > 2" }) == :unmet_condition(1)
  expect flaw_for(5, 2, Template { ..sharing, style: :whole }) == :not_whole(:answer)
  expect flaw_for(6, 2, Template { ..sharing, style: :whole }) is none
  expect flaw_for(5, 3, Template { ..sharing, style: :decimal }) == :long_decimal(:answer)
  expect flaw_for(5, 2, Template { ..sharing, style: :decimal }) is none
  expect flaw_for(2, 5, sharing) == :negative(:mistake(1))
  expect flaw_for(5, 5, sharing) is none
  expect flaw_for(2, 5, Template { ..sharing, allows_negatives: true }) is none
}

const product = small(`Double {a * b}.`, a: (2, 3), b: (2, 3), answer: "2 * a * b", wrong: ["0"])

test "a question that reads the same as an earlier one is used once" {
  expect flaws(product) == [none, none, :repeated, none]
}

test "a question is held back if its wording doesn't settle its answer" {
  expect flaws(Template { ..product, answer: "a" }) == [none, :ambiguous, :ambiguous, none]
}

test "a lookalike's answer counts even if a later field of it divides by zero" {
  (source, bad) = (Template { ..product, answer: "a" }, "1/(a - 2)")
  expect flaws(Template { ..source, mistakes: [mistake(1, bad, "")] })[2] == :ambiguous
  expect flaws(Template { ..source, mistakes: [mistake(1, "0", "[{bad}]")] })[2] == :ambiguous
  expect flaws(Template { ..source, solution: "[{bad}]" })[2] == :ambiguous
}

test "1 and 11/12 doesn't read the same as 11 and 1/12" {
  blanks: List<template.Blank> = [blank(1, "a", 1, 11), blank(2, "b", 1, 11)]
  mixed = Template { ..product, wording: `{a}[b/12] = ?`, blanks, answer: "a + b/12" }
  expect usable_set(mixed).size == 121
}

test "numbers on each side of a typed digit only read as one if both are on the line" {
  (left, right) = (
    each(`{a}`, "[a]", "[2 + a]", "[2/a]", `{13/a}`, "[1^a]"),
    each(`{b}`, "[b]", "[b^2]", "[b/2]", `{b/13}`),
  )
  source = Template {
    ..product,
    wording: "{left}2{right}",
    blanks: [blank(1, "a", 2, 22), blank(2, "b", 2, 22)],
    conditions: "(a - 2) * (a - 22) = 0, a + b = 24",
    answer: "a",
  }

  // A sum or a power is on the line too, but its brackets keep it apart.
  are_on_the_line = left is `{a}` | "[a]" and right is `{b}` | "[b]"
  flaw: Flaw? = if are_on_the_line { :ambiguous } else { none }
  expect flaws(source).filter(it => it is not some(:unmet_condition(_))) == [flaw, flaw]
}

test "a condition settles which of two lookalikes is meant" {
  source = Template { ..product, answer: "a", conditions: "a >= b" }
  expect flaws(source) == [none, :unmet_condition(0), none, none]
}

test "a template that has a problem has no usable questions" {
  expect usable_set(Template { ..sharing, solution: "[a +]" }).is_empty()
}

test "each example makes plenty of questions, and holds some back" {
  for example in examples.all {
    expect 50 < usable_set(example).size < recipe_for(example).combinations().size
  }
}

type Small = Int where -6 <= it <= 6

test "the usable set matches a model that only uses whole numbers" (
  a_low: Small,
  b_low: Small,
  allows_zero: Bool,
) {
  var expected = List<List<Bound>>()
  for a in a_low..=a_low + 3 {
    for b in b_low..=b_low + 3 {
      if a == 0 and not allows_zero { continue }

      // Each choice is multiplied by b here, which clears the fraction.
      if b != 0 and Set.of([a, a * b * b, (a - b) * b]).size == 3 { expected.push([a, b]) }
    }
  }

  blanks: List<template.Blank> = [blank(1, "a", a_low, a_low + 3), blank(2, "b", b_low, b_low + 3)]
  found = usable_set(Template { ..sharing, blanks, allows_negatives: true, allows_zero })
  expect found.map(variant => variant.numbers) == expected
}

// ## Arithmetic among the words
// Here a is 0 and b is -2. Each table has ways to type a value, and says what that value is.

table Typed | text: Str         | is_zero: Bool {
  zero      | "0"               | true
  arabic    | "٠٫٠"             | true
  persian   | "۰"               | true
  ten       | "10"              | false
  half      | "0.5"             | false
  value     | `{a}`             | true
  other     | `{b}`             | false
  sum       | `{b + 2}`         | true
  huge      | `({b}^99)`        | false
  written   | "[a]"             | true
  stacked   | "[a/b]"           | true
  brackets  | `({b} + 2)`       | true
  nested    | `(3 × ({b} + 2))` | true
  longer    | `({a} + 1 − {a})` | false
  algebra   | `(a + {a})`       | false
}

table Raising | text: Str       | exponent: Int {
  typed       | "^-1"           | -1
  spaced      | " ^\u{a0}−١"    | -1
  marked      | "\u{200f}^(−3)" | -3
  value       | `^{b}`          | -2
  written     | "^[b]"          | -2
  opposite    | `^−{b}`         | 2
  sum         | `^({b} + 1)`    | -1
  zero        | `^{a}`          | 0
  small       | "⁻¹"            | -1
  small_zero  | "⁰"             | 0
  small_ten   | "¹⁰"            | 10
  small_sum   | "¹⁻⁴"           | -3
  cube        | "^3 − 4"        | 3
}

fn in_each_passage(text: Str) -> List<(Place, Template)> {
  source = small(allows_zero: true)
  [
    (:wording, Template { ..source, wording: text }),
    (:solution, Template { ..source, solution: text }),
    (:feedback(0), Template { ..source, mistakes: [mistake(1, "99", text)] }),
  ]
}

fn expect_in_each_passage(sum: Str, trouble: Trouble?) {
  text: Text = "So 1 + {sum} = x."
  for (place, source) in in_each_passage(text) {
    expect (text, flaw_for(0, -2, source)) == (text, trouble.map(it => Flaw.no_value(place, it)))
  }
}

test "however a power is typed, it's held back just when it's of zero and isn't positive" {
  for base in Typed.all {
    for raising in Raising.all {
      trouble: Trouble = if raising.exponent == 0 { :bad_power } else { :divides_by_zero }
      has_value = not base.is_zero or raising.exponent > 0
      expect_in_each_passage("{base.text}{raising.text}", if has_value { none } else { trouble })
    }
  }
}

test "however a division is typed, it's held back just when it's by zero" {
  for sign in [" ➗ ", "\u{ff0f}", "\u{29f8}", " ÷ـ"] {
    for divisor in Typed.all {
      trouble: Trouble? = if divisor.is_zero { :divides_by_zero } else { none }
      expect_in_each_passage("5{sign}{divisor.text}", trouble)
    }
  }
}

test "a unit holds its questions back just when it divides by zero" {
  for unit in ["/0", "÷ ٠", "km/(1 − 1)", "× 0⁻¹"] {
    expect flaw_for(0, -2, Template { ..small(), unit }) == :no_value(:unit, :divides_by_zero)
  }

  for unit in ["km/h", "L/100 km", "/0.5 kg", "m s⁻¹", "× 10⁻³", "⁰C"] {
    expect flaw_for(0, -2, Template { ..small(), unit }) is none
  }
}

// ## Zeros

pub const boys_to_girls = small(
  `Boys to girls is {a} : {b}. Of {3*(a+b)} children, how many are boys?`,
  a: (2, 2),
  b: (0, 3),
  answer: "3*a",
)

test "a ratio of 2 : 0 is only published if its tutor allows zero" {
  expect flaws(boys_to_girls) == [:stray_zero, none, none, none]
  expect usable_set(boys_to_girls).map(variant => variant.numbers) == [[2, 1], [2, 2], [2, 3]]
  expect usable_set(Template { ..boys_to_girls, allows_zero: true }).size == 4
}

test "a division by zero is given as the reason, whether or not zero is allowed" {
  source =
    small(`What is {a} ÷ {b}?`, a: (4, 4), b: (0, 1), answer: "a/b", allows_zero: each(false, true))
  expect flaws(source) == [:no_value(:wording, :divides_by_zero), none]
}

test "in square brackets a blank may not be zero, and in braces the value may not" {
  expect flaws(small("What is [a - b]?", a: (3, 3), b: (0, 3), answer: "a - b"))
    == [:stray_zero, none, none, none]
  expect flaws(small(`Add {a - b} to 10.`, a: (3, 3), b: (0, 3), answer: "10 + a - b"))
    == [none, none, none, :stray_zero]
  expect flaws(small(each("[-(b)]", "[1/(a + 2^b)]", `{0} or {b + 1}`), a: (3, 3), b: (0, 0)))
    == [:stray_zero]
}

test "a zero that's typed, or that isn't in the wording, doesn't count" {
  source = Template {
    ..small(`Take {a} from [a + 0], and add 0.`, a: (3, 3), b: (0, 0), answer: "b"),
    solution: `{b}, [b]`,
    mistakes: [mistake(1, "99", `{b}, [b]`)],
  }

  expect flaws(source) == [none]
}

// ## Grouping

test "a power of a formula in square brackets is of all of it" {
  source = small("What is [a-b]⁻¹?", a: (3, 3), b: (1, 3), answer: "a")
  expect flaws(source) == [none, none, :no_value(:wording, :divides_by_zero)]

  made = recipe_for(source)
  expect usable_set(source).map(it => passage.plain(made.wording.fill(it.numbers, made.notation)))
    == ["What is (3 − 1)⁻¹?", "What is (3 − 2)⁻¹?"]
}

// Each of these is zero when b is 2, and only then.
const zeros: [Str] = [
  "[2-b]", "[3*b - 6]", "(4 − [b+2])", "([b+1] * 2 − 6)", "(2 · [b+1] − 6)", "(2[b+1] − 6)",
  "([b+1]2 − 6)", "((2)[b+1] − 6)", "([b+1](2) − 6)", "(3[b^2] − 12)", "([b+1]² − 9)",
]

test "a formula among typed signs is held back just when what it shows divides by zero" {
  zero = each(zeros)
  for text in ["{zero}⁻¹", "{zero}^-2", "5 ➗ {zero}"] {
    for (place, source) in in_each_passage(text) {
      expect flaw_for(1, 2, source) == :no_value(place, :divides_by_zero)
      expect flaw_for(1, 0, source) is none and flaw_for(1, 3, source) is none
    }
  }
}

// ## Values that touch

pub const mixed_numbers =
  small(`Write {a}{b/4} as a fraction.`, a: (2, 2), b: (1, 4), answer: "a + b/4")

test "2 and 4/4 isn't published as 21" {
  wording = each(mixed_numbers.wording, `Write {a} {b/4} as a fraction.`)
  source = Template { ..mixed_numbers, wording }
  expect flaws(source) == [none, none, none, :run_together(:wording)]
  expect usable_set(source).map(it => it.choices[0]) == [ratio(9, 4), ratio(5, 2), ratio(11, 4)]
  expect usable_set(Template { ..source, wording: `Write {a}[b/4] as a fraction.` }).size == 4
}

const dividing_by_decimals = small(
  `What is 6 ÷ {a}.{b}?`,
  a: (0, 1),
  b: (5, 5),
  answer: "6 ÷ (a + b/10)",
  style: :decimal,
  allows_zero: true,
)

test "6 ÷ 0.5 isn't said to divide by zero" {
  expect flaws(dividing_by_decimals) == [:run_together(:wording), :run_together(:wording)]
  as_one_value = Template { ..dividing_by_decimals, wording: `What is 6 ÷ {a + b/10}?` }
  expect usable_set(as_one_value).map(it => it.choices[0]) == [whole(12), whole(4)]
}

// Here a is 2 and b is -3. This says how each value looks, if choices are fractions.
table Value  | text: Str     | is_whole: Bool | is_fraction: Bool {
  whole      | `{a}`         | true           | false
  cancelled  | `{4/a}`       | true           | false
  negative   | `{b}`         | true           | false
  fraction   | `{a/4}`       | false          | true
  improper   | `{7/a}`       | false          | true
  below_zero | `{b/4}`       | false          | false
  blank      | "[a]"         | true           | false
  typed      | "[2.5]"       | false          | false
  stacked    | "[a/2]"       | false          | true
  tall       | "[(a + 1)/4]" | false          | true
  minus_top  | "[b/4]"       | false          | false
  minus_foot | "[4/b]"       | false          | false
  difference | "[(a - 1)/4]" | false          | false
  sum        | "[1 + a]"     | false          | false
  fractions  | "[a/4 + a/5]" | false          | false
  power      | "[a^2]"       | false          | false
  brackets   | "[(a/4)]"     | false          | false
}

const blank_gaps: [Str] = ["", " ", "   ", "\t", "\u{a0}", "\u{200f}", " \u{61c} "]
const points: [Str] = [".", "٫", "\u{200e}."]
const wide_gaps: [Str] = [",", "، ", ". ", " .", "...", "\n", " \r\n", " x ", " = "]

test "in any field, two values that touch are only published as a mixed number" {
  (language, between) = (each(template.Language.all), each(blank_gaps + points + wide_gaps))
  for left in Value.all {
    for right in Value.all {
      text: Text = `{a}, ` + "{left.text}{between}{right.text}"
      is_mixed = blank_gaps.has(between) and left.is_whole and right.is_fraction
      for (place, source) in in_each_passage(text) {
        flaw: Flaw? = if is_mixed or wide_gaps.has(between) { none } else { :run_together(place) }
        expect (text, flaw_for(2, -3, Template { ..source, language })) == (text, flaw)
      }
    }
  }
}

test "a mixed number is judged as it's drawn, with any brackets or decimals" {
  for (wording, style) in [
    (`{a}{a/4}`, template.NumberStyle.decimal),
    (`{a/4}[a/4]`, :decimal),
    (`{a}{a/4}²`, :fraction),
    (`5 − {b}{a/4}`, :fraction),
    (`{a}{a/4} {a}{a/4}`, :fraction),
  ] {
    expect flaw_for(2, -3, small(wording, style: style)) == :run_together(:wording)
  }

  expect flaw_for(2, -3, small(`{a}[a/4]`, style: :decimal)) is none
}

test "no field is said to divide by a zero that's only a part of a number" {
  for (place, source) in in_each_passage(each(`6/{a}٫{-b}`, `6 ➗ {a}.{-b}`, `{-b}{a}⁻¹`)) {
    expect flaw_for(0, -2, source) == :run_together(place)
  }
}

test "a mixed number whose fraction is over zero is held back for that" {
  for (place, source) in in_each_passage(each(`{b}{1/a}`, `{b}[1/a]`)) {
    expect flaw_for(0, -2, source) == :no_value(place, :divides_by_zero)
  }
}

test "the reason names the feedback that has them, even if the wording shows a zero" {
  source = Template {
    ..small(`{a} and {b}`, a: (2, 2), b: (0, 0)),
    mistakes: [mistake(1, "98", `{a}, {b}`), mistake(2, "99", `{a}{b}`)],
  }

  expect flaws(source) == [:run_together(:feedback(1))]
}

// ## Rounding

// It has two combinations. Their choices are 10/3, 30 and 7, and 11/3, 33 and 8.
pub const sharing_pounds = Template {
  title: "Sharing",
  wording: `{n} friends share {c} pounds. How much does each get?`,
  blanks: [blank(1, "n", 3, 3), blank(2, "c", 10, 11)],
  answer: "c/n",
  unit: "pounds",
  mistakes: [mistake(1, "c*n", ""), mistake(2, "c - n", "")],
  style: :rounded_2,
}

// Each usable question's choices, with the answer first.
fn labels(source: Template) -> List<Text> {
  made = recipe_for(source)
  usable_set(source).map(it => it.choices.map(value => passage.plain(made.label(value))).join(", "))
}

test "a choice that needs more places is rounded, and isn't held back" {
  expect labels(Template { ..sharing_pounds, style: :decimal }).is_empty()
  expect labels(sharing_pounds)
    == ["3.33 pounds, 30.00 pounds, 7.00 pounds", "3.67 pounds, 33.00 pounds, 8.00 pounds"]
  expect labels(Template { ..sharing_pounds, style: :rounded_3, unit: "" })
    == ["3.333, 30.000, 7.000", "3.667, 33.000, 8.000"]
  expect labels(Template { ..sharing_pounds, style: :rounded_0, unit: "" })
    == ["3, 30, 7", "4, 33, 8"]
}

test "a choice is rounded once, and a half goes away from zero" {
  wrong: [Str] = ["-a/8", "201*a/200", "1999*a/200"]
  expect labels(small(answer: "a/8", wrong: wrong, style: :rounded_2, allows_negatives: true))
    == ["0.13, −0.13, 1.01, 10.00"]
  halves = small(answer: "5*a/2", wrong: ["-5*a/2"], style: :rounded_0, allows_negatives: true)
  expect labels(halves) == ["3, −3"]

  source = small(a: (49, 49), answer: "a/110", wrong: ["a"])
  styles: [template.NumberStyle] = [:rounded_3, :rounded_2, :rounded_1, :rounded_0]
  expect styles.flat_map(style => labels(Template { ..source, style }))
    == ["0.445, 49.000", "0.45, 49.00", "0.4, 49.0", "0, 49"]
}

test "a rounded choice may have more digits than a step may" {
  expect labels(small(a: (3, 3), answer: "999999998/a", wrong: ["999999999"], style: :rounded_3))
    == ["333333332.667, 999999999.000"]
}

test "a choice that's just below zero shows as zero, but is still negative" {
  source =
    small(a: (5, 5), answer: "a", wrong: ["-a/2000"], style: :rounded_2, allows_negatives: true)
  expect labels(source) == ["5.00, 0.00"]
  expect flaws(Template { ..source, allows_negatives: false }) == [:negative(:mistake(0))]
}

test "two choices that round to the same number hold a question back" {
  expect flaws(small(answer: "a/3", wrong: ["0.33"], style: :rounded_2))
    == [:rounded_alike(:answer, :mistake(0))]
  expect labels(small(answer: "a/3", wrong: ["0.33"], style: :rounded_3)) == ["0.333, 0.330"]
  thirds = small(answer: "9", wrong: ["a/3", "-a/3"], style: :rounded_0, allows_negatives: true)
  expect flaws(thirds) == [:rounded_alike(:mistake(0), :mistake(1))]
  expect flaws(small(answer: "a/3", wrong: ["0.33", "2/6"], style: :rounded_2))
    == [:equal_choices(:answer, :mistake(1))]

  // These are very close, but on each side of a half.
  expect labels(small(answer: "a/2", wrong: ["0.499"], style: :rounded_0)) == ["1, 0"]
}

test "conditions and lookalikes go by exact values" {
  expect flaws(Template { ..sharing_pounds, conditions: "c/n > 3.33" }) == [none, none]
  expect flaws(Template { ..sharing_pounds, conditions: "c/n = 3.33" })[0] == :unmet_condition(0)
  expect flaws(Template { ..product, answer: "9 + a/100", style: :rounded_1 })
    == [none, :ambiguous, :ambiguous, none]
}

// ## Generated exercises
// The proofs start from a recipe, and accept any reason that's true. This model starts from what
// the tutor meant, so it also covers reading each field, and which reason comes first.

table Operand | text: Str {
  a           | "a"
  b           | "b"
  two         | "2"
  seven       | "7"
  gap         | "(a - b)"
}

table Sign | text: Str {
  plus     | "+"
  minus    | "−"
  times    | "×"
  over     | "/"
}

data Sum { left: Operand, sign: Sign, right: Operand }

// A top and a bottom, which aren't reduced. The bottom is 0 after a division by zero.
type Ratio = (Int, Int)

fn Sum.text(self) -> Text { "{@left.text} {@sign.text} {@right.text}" }

fn Sum.at(self, a: Int, b: Int) -> Ratio {
  operands = [a, b, 2, 7, a - b]
  (x, y) = (operands[Int(@left)], operands[Int(@right)])
  match @sign {
    :plus => (x + y, 1)
    :minus => (x - y, 1)
    :times => (x * y, 1)
    :over => (x, y)
  }
}

fn are_equal(x: Ratio, y: Ratio) -> Bool { x.0 * y.1 == y.0 * x.1 }
fn is_negative(x: Ratio) -> Bool { x.0 * x.1 < 0 }

// Counts up through the halfway points that it has reached.
fn nearest(x: Ratio, scale: Int) -> Int {
  var count = 0
  while (2 * count + 1) * x.1.abs() <= 2 * scale * x.0.abs() { count += 1 }
  if is_negative(x) { -count } else { count }
}

table rounding_scale(style: template.NumberStyle) -> Int? {
  :rounded_0 => 1
  :rounded_1 => 10
  :rounded_2 => 100
  :rounded_3 => 1000
  else       => none
}

data Slip { choice: Sum, feedback: Sum }

table Joint | text: Str {
  word      | " and "
  division  | " ÷ "
  space     | " "
  point     | "."
}

// The wording shows the values of `shown`, and the condition is that its sum isn't negative.
data Sketch {
  lows: (Small, Small),
  condition: Sum?,
  shown: (Sum, Sum),
  joint: Joint,
  answer: Sum,
  solution: Sum,
  slip: Slip,
  other_slip: Slip?,
  style: template.NumberStyle,
  language: template.Language,
  allows_negatives: Bool,
  allows_zero: Bool,
}

fn Sketch.slips(self) -> List<Slip> {
  if @other_slip is some(other) { [@slip, other] } else { [@slip] }
}

fn Sketch.typed(self) -> Template {
  Template {
    title: "Generated",
    language: @language,
    wording: "\{{@shown.0.text()}}{@joint.text}\{{@shown.1.text()}}",
    blanks: [blank(1, "a", @lows.0, @lows.0 + 3), blank(2, "b", @lows.1, @lows.1 + 2)],
    conditions: if @condition is some(sum) { "{sum.text()} ≥ 0" } else { "" },
    answer: @answer.text(),
    solution: "[{@solution.text()}]",
    mistakes: @slips().map(slip => mistake(0, slip.choice.text(), "[{slip.feedback.text()}]")),
    style: @style,
    allows_negatives: @allows_negatives,
    allows_zero: @allows_zero,
  }
}

// What stops these numbers from posing a question that has an answer.
fn Sketch.early_flaw(self, a: Int, b: Int) -> Flaw? {
  if @condition is some(sum) {
    if sum.at(a, b).1 == 0 { return :no_value(:conditions, :divides_by_zero) }
    if is_negative(sum.at(a, b)) { return :unmet_condition(0) }
  }

  (first, second) = (@shown.0.at(a, b), @shown.1.at(a, b))
  if first.1 == 0 or second.1 == 0 or (@joint is :division and second.0 == 0) {
    return :no_value(:wording, :divides_by_zero)
  }

  if @answer.at(a, b).1 == 0 { :no_value(:answer, :divides_by_zero) } else { none }
}

fn Sketch.runs_together(self, a: Int, b: Int) -> Bool {
  (first, second) = (@shown.0.at(a, b), @shown.1.at(a, b))
  is_decimal = @style is not :fraction | :whole and 1000 * second.0 % second.1 == 0
  is_stacked = second.0 % second.1 != 0 and not is_decimal
  is_mixed = first.0 % first.1 == 0 and is_stacked and not is_negative(second)
  @joint is :point or (@joint is :space and not is_mixed)
}

fn Sketch.later_flaw(self, a: Int, b: Int) -> Flaw? {
  var choices: List<(Place, Ratio)> = [(:answer, @answer.at(a, b))]
  var explanations: List<(Place, Ratio)> = [(:solution, @solution.at(a, b))]
  for row, slip in @slips() {
    choices.push((:mistake(row), slip.choice.at(a, b)))
    explanations.push((:feedback(row), slip.feedback.at(a, b)))
  }

  for (place, x) in choices + explanations {
    if x.1 == 0 { return :no_value(place, :divides_by_zero) }
  }

  if @runs_together(a, b) { return :run_together(:wording) }

  for index, (later, y) in choices {
    for (earlier, x) in choices[..index] {
      if are_equal(x, y) { return :equal_choices(earlier, later) }
    }
  }

  if rounding_scale(@style) is some(scale) {
    counts = choices.map(((_, x)) => nearest(x, scale))
    for index, count in counts {
      if counts[..index].find(count) is some(earlier) {
        return :rounded_alike(choices[earlier].0, choices[index].0)
      }
    }
  }

  for (place, x) in choices {
    if is_negative(x) and not @allows_negatives { return :negative(place) }
    if @style is :whole and x.0 % x.1 != 0 { return :not_whole(place) }
    if @style is :decimal and 1000 * x.0 % x.1 != 0 { return :long_decimal(place) }
  }

  shows_zero = @shown.0.at(a, b).0 == 0 or @shown.1.at(a, b).0 == 0
  if shows_zero and not @allows_zero { :stray_zero } else { none }
}

fn Sketch.look_alike(self, a: Int, b: Int, c: Int, d: Int) -> Bool {
  [@shown.0, @shown.1].all(sum => are_equal(sum.at(a, b), sum.at(c, d)))
}

fn Sketch.flaws(self) -> List<Flaw?> {
  pairs = List.filled_by(12, index => (@lows.0 + index / 3, @lows.1 + index % 3))
  posed = pairs.filter(((a, b)) => @early_flaw(a, b) is none)
  var found = List<Flaw?>(), used = List<(Int, Int)>()
  for (a, b) in pairs {
    alike = posed.filter(((c, d)) => @look_alike(a, b, c, d))
    if (@early_flaw(a, b) else @later_flaw(a, b)) is some(own) {
      found.push(own)
    } else if alike.any(((c, d)) => not are_equal(@answer.at(a, b), @answer.at(c, d))) {
      found.push(:ambiguous)
    } else if alike.any(pair => used.has(pair)) {
      found.push(:repeated)
    } else {
      found.push(none)
      used.push((a, b))
    }
  }

  found
}

test "any exercise gets the verdicts of a plain model" (sketch: Sketch) {
  expect flaws(sketch.typed()) == sketch.flaws()
}
