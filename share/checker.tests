import ./examples { blank, mistake }
import ./fraction { ratio, whole }
import ./recipe { recipe_for, sharing }

fn flaws(source: Template) -> List<Flaw?> { try_all(recipe_for(source)).map(trial => trial.flaw) }

// The flaw that a template has for just these numbers.
fn flaw_for(a: Int, b: Int, source: Template) -> Flaw? {
  flaws(Template { ..source, blanks: [blank(1, "a", a, a), blank(2, "b", b, b)] })[0]
}

test "each combination is usable, or has its reason" {
  expect flaws(sharing) == [
    :no_value(:answer, :divides_by_zero),
    :equal_choices(:answer, :mistake(0)),
    :equal_choices(:answer, :mistake(1)),
    none,
    :no_value(:answer, :divides_by_zero),
    :equal_choices(:answer, :mistake(0)),
    none,
    none,
  ]

  expect usable_set(sharing) == [
    Variant { numbers: [4, 3], choices: [ratio(4, 3), whole(12), whole(1)] },
    Variant { numbers: [5, 2], choices: [ratio(5, 2), whole(10), whole(3)] },
    Variant { numbers: [5, 3], choices: [ratio(5, 3), whole(15), whole(2)] },
  ]
}

test "two wrong choices may not be equal either, however they're written" {
  source = Template { ..sharing, mistakes: [mistake(1, "0.1 + 0.2", ""), mistake(2, "6/20", "")] }
  expect flaw_for(5, 2, source) == :equal_choices(:mistake(0), :mistake(1))
}

test "a division by zero holds a question back, whichever field it's in" {
  bad = "1/(a - 5)"
  cases: List<(Place, Template)> = [
    (:conditions, Template { ..sharing, conditions: "{bad} > 0" }),
    (:wording, Template { ..sharing, wording: "[{bad}]" }),
    (:solution, Template { ..sharing, solution: "[{bad}]" }),
    (:mistake(0), Template { ..sharing, mistakes: [mistake(1, bad, "")] }),
    (:feedback(0), Template { ..sharing, mistakes: [mistake(1, "a", "[{bad}]")] }),
  ]

  for (place, source) in cases {
    expect flaw_for(5, 2, source) == :no_value(place, :divides_by_zero)
  }
}

test "the tutor's own limits hold questions back" {
  expect flaw_for(5, 2, Template { ..sharing, conditions: "a > b, b > 2" }) == :unmet_condition(1)
  expect flaw_for(5, 2, Template { ..sharing, style: :whole }) == :not_whole(:answer)
  expect flaw_for(6, 2, Template { ..sharing, style: :whole }) is none
  expect flaw_for(5, 3, Template { ..sharing, style: :decimal }) == :long_decimal(:answer)
  expect flaw_for(5, 2, Template { ..sharing, style: :decimal }) is none
  expect flaw_for(2, 5, sharing) == :negative(:mistake(1))
  expect flaw_for(5, 5, sharing) is none
  expect flaw_for(2, 5, Template { ..sharing, allows_negatives: true }) is none
}

const product = Template {
  title: "Doubling",
  wording: `Double {a * b}.`,
  blanks: [blank(1, "a", 2, 3), blank(2, "b", 2, 3)],
  answer: "2 * a * b",
  mistakes: [mistake(1, "0", "")],
}

test "a question that reads the same as an earlier one is used once" {
  expect flaws(product) == [none, none, :repeated, none]
}

test "a question is held back if its wording doesn't settle its answer" {
  expect flaws(Template { ..product, answer: "a" }) == [none, :ambiguous, :ambiguous, none]
}

test "a lookalike's answer counts even if a later field of it divides by zero" {
  (source, bad) = (Template { ..product, answer: "a" }, "1/(a - 2)")
  expect flaws(Template { ..source, mistakes: [mistake(1, bad, "")] })[2] == :ambiguous
  expect flaws(Template { ..source, mistakes: [mistake(1, "0", "[{bad}]")] })[2] == :ambiguous
  expect flaws(Template { ..source, solution: "[{bad}]" })[2] == :ambiguous
}

test "a condition settles which of two lookalikes is meant" {
  source = Template { ..product, answer: "a", conditions: "a >= b" }
  expect flaws(source) == [none, :unmet_condition(0), none, none]
}

test "a template that has a problem has no usable questions" {
  expect usable_set(Template { ..sharing, solution: "[a +]" }).is_empty()
}

test "each example makes plenty of questions, and holds some back" {
  for example in examples.all {
    expect 50 < usable_set(example).size < recipe_for(example).combinations().size
  }
}

type Small = Int where -6 <= it <= 6

test "the usable set matches a model that only uses whole numbers" (a_low: Small, b_low: Small) {
  var expected = List<List<Bound>>()
  for a in a_low..=a_low + 3 {
    for b in b_low..=b_low + 3 {
      // Each choice is multiplied by b here, which clears the fraction.
      if b != 0 and Set.of([a, a * b * b, (a - b) * b]).size == 3 { expected.push([a, b]) }
    }
  }

  blanks: List<template.Blank> = [blank(1, "a", a_low, a_low + 3), blank(2, "b", b_low, b_low + 3)]
  found = usable_set(Template { ..sharing, blanks, allows_negatives: true })
  expect found.map(variant => variant.numbers) == expected
}
