import ./examples { mistake }
import ./fraction { ratio, whole }
import ./helpers { boys_to_girls, flaw_for, flaws, recipe_for, sharing, small }

test "each combination is usable, or has its reason" {
  expect flaws(sharing) == [
    :no_value(:answer, :divides_by_zero),
    :equal_choices(:answer, :mistake(0)),
    :equal_choices(:answer, :mistake(1)),
    none,
    :no_value(:answer, :divides_by_zero),
    :equal_choices(:answer, :mistake(0)),
    none,
    none,
  ]

  expect usable_set(sharing) == [
    Variant { numbers: [4, 3], choices: [ratio(4, 3), whole(12), whole(1)] },
    Variant { numbers: [5, 2], choices: [ratio(5, 2), whole(10), whole(3)] },
    Variant { numbers: [5, 3], choices: [ratio(5, 3), whole(15), whole(2)] },
  ]
}

test "two wrong choices may not be equal either, however they're written" {
  source = Template { ..sharing, mistakes: [mistake(1, "0.1 + 0.2", ""), mistake(2, "6/20", "")] }
  expect flaw_for(5, 2, source) == :equal_choices(:mistake(0), :mistake(1))
}

test "a division by zero holds a question back, whichever field it's in" {
  bad = "1/(a - 5)"
  cases: List<(Place, Template)> = [
    (:conditions, Template { ..sharing, conditions: "{bad} > 0" }),
    (:wording, Template { ..sharing, wording: "[{bad}]" }),
    (:solution, Template { ..sharing, solution: "[{bad}]" }),
    (:mistake(0), Template { ..sharing, mistakes: [mistake(1, bad, "")] }),
    (:feedback(0), Template { ..sharing, mistakes: [mistake(1, "a", "[{bad}]")] }),
  ]

  for (place, source) in cases {
    expect flaw_for(5, 2, source) == :no_value(place, :divides_by_zero)
  }
}

test "a division by zero that's typed among the words, or in the unit, holds a question back" {
  source = Template {
    ..sharing,
    answer: "b + 3",
    solution: "",
    mistakes: [mistake(1, "b * 3", "")],
    allows_negatives: true,
  }

  for wording in [`{a}^{b} × {a}^3 = {a}^x. What is x?`, `{a}⁻¹`, `0^−1`, `{b} ➗ {a}`] {
    expect flaw_for(0, -1, Template { ..source, wording }) == :no_value(:wording, :divides_by_zero)
  }

  expect flaw_for(0, -1, Template { ..source, unit: "/0" }) == :no_value(:unit, :divides_by_zero)
}

test "if several fields divide by zero, the reason is the first that's worked out" {
  bad = "1/(a - 5)"
  order: [Place] = [:conditions, :wording, :answer, :mistake(0), :solution, :feedback(0)]
  first = each(0..order.size)
  sums = List.filled_by(order.size, index => Text(if index < first { "a" } else { bad }))
  source = Template {
    ..sharing,
    conditions: "{sums[0]} > 0",
    wording: "[{sums[1]}]",
    answer: sums[2],
    mistakes: [mistake(1, sums[3], "[{sums[5]}]")],
    solution: "[{sums[4]}]",
  }

  expect flaw_for(5, 2, source) == :no_value(order[first], :divides_by_zero)
}

test "a step that's too large or a bad power holds a question back, even if it would cancel" {
  for (answer, trouble) in [
    ("a ^ 13 / a ^ 12", Trouble.too_large),
    ("(a - 5) ^ 0", :bad_power),
    ("4 ^ (1/b)", :bad_power),
  ] {
    expect flaw_for(5, 2, Template { ..sharing, answer }) == :no_value(:answer, trouble)
  }

  expect flaw_for(5, 2, Template { ..sharing, answer: "a ^ 12 / a ^ 11" }) is none
}

test "the tutor's own limits hold questions back" {
  expect flaw_for(5, 2, Template { ..sharing, conditions: "a > b, b > 2" }) == :unmet_condition(1)
  expect flaw_for(5, 2, Template { ..sharing, style: :whole }) == :not_whole(:answer)
  expect flaw_for(6, 2, Template { ..sharing, style: :whole }) is none
  expect flaw_for(5, 3, Template { ..sharing, style: :decimal }) == :long_decimal(:answer)
  expect flaw_for(5, 2, Template { ..sharing, style: :decimal }) is none
  expect flaw_for(2, 5, sharing) == :negative(:mistake(1))
  expect flaw_for(5, 5, sharing) is none
  expect flaw_for(2, 5, Template { ..sharing, allows_negatives: true }) is none
}

test "a template that has a problem has no usable questions" {
  expect usable_set(Template { ..sharing, solution: "[a +]" }).is_empty()
}

test "each example makes plenty of questions, and holds some back" {
  for example in examples.all {
    expect 50 < usable_set(example).size < recipe_for(example).combinations().size
  }
}

test "a ratio of 2 : 0 is only published if its tutor allows zero" {
  expect flaws(boys_to_girls) == [:stray_zero, none, none, none]
  expect usable_set(boys_to_girls).map(variant => variant.numbers) == [[2, 1], [2, 2], [2, 3]]
  expect usable_set(Template { ..boys_to_girls, allows_zero: true }).size == 4
}

test "a division by zero is given as the reason, whether or not zero is allowed" {
  source =
    small(`What is {a} ÷ {b}?`, a: (4, 4), b: (0, 1), answer: "a/b", allows_zero: each(false, true))
  expect flaws(source) == [:no_value(:wording, :divides_by_zero), none]
}

test "in square brackets a blank may not be zero, and in braces the value may not" {
  expect flaws(small("What is [a - b]?", a: (3, 3), b: (0, 3), answer: "a - b"))
    == [:stray_zero, none, none, none]
  expect flaws(small(`Add {a - b} to 10.`, a: (3, 3), b: (0, 3), answer: "10 + a - b"))
    == [none, none, none, :stray_zero]
  expect flaws(small(each("[-(b)]", "[1/(a + 2^b)]", `{0} or {b + 1}`), a: (3, 3), b: (0, 0)))
    == [:stray_zero]
}

test "a zero that's typed, or that isn't in the wording, doesn't count" {
  source = Template {
    ..small(`Take {a} from [a + 0], and add 0.`, a: (3, 3), b: (0, 0), answer: "b"),
    solution: `{b}, [b]`,
    mistakes: [mistake(1, "99", `{b}, [b]`)],
  }

  expect flaws(source) == [none]
}
