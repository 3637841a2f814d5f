// How choices are rounded, and which questions that holds back.
import ./checker { usable_set }
import ./helpers { doubling, flaws, recipe_for, sharing_pounds, small }
import ./passage
import ./template { NumberStyle, Template }

// Each usable question's choices, with the answer first.
fn labels(source: Template) -> List<Text> {
  made = recipe_for(source)
  usable_set(source).map(it => it.choices.map(value => passage.plain(made.label(value))).join(", "))
}

test "a choice that needs more places is rounded, and isn't held back" {
  expect labels(Template { ..sharing_pounds, style: :decimal }).is_empty()
  expect labels(sharing_pounds)
    == ["3.33 pounds, 30.00 pounds, 7.00 pounds", "3.67 pounds, 33.00 pounds, 8.00 pounds"]
  expect labels(Template { ..sharing_pounds, style: :rounded_3, unit: "" })
    == ["3.333, 30.000, 7.000", "3.667, 33.000, 8.000"]
  expect labels(Template { ..sharing_pounds, style: :rounded_0, unit: "" })
    == ["3, 30, 7", "4, 33, 8"]
}

test "a choice is rounded once, and a half goes away from zero" {
  wrong: [Str] = ["-a/8", "201*a/200", "1999*a/200"]
  expect labels(small(answer: "a/8", wrong: wrong, style: :rounded_2, allows_negatives: true))
    == ["0.13, −0.13, 1.01, 10.00"]
  halves = small(answer: "5*a/2", wrong: ["-5*a/2"], style: :rounded_0, allows_negatives: true)
  expect labels(halves) == ["3, −3"]

  source = small(a: (49, 49), answer: "a/110", wrong: ["a"])
  styles: [NumberStyle] = [:rounded_3, :rounded_2, :rounded_1, :rounded_0]
  expect styles.flat_map(style => labels(Template { ..source, style }))
    == ["0.445, 49.000", "0.45, 49.00", "0.4, 49.0", "0, 49"]
}

test "a rounded choice may have more digits than a step may" {
  expect labels(small(a: (3, 3), answer: "999999998/a", wrong: ["999999999"], style: :rounded_3))
    == ["333333332.667, 999999999.000"]
}

test "a choice that's just below zero shows as zero, but is still negative" {
  source =
    small(a: (5, 5), answer: "a", wrong: ["-a/2000"], style: :rounded_2, allows_negatives: true)
  expect labels(source) == ["5.00, 0.00"]
  expect flaws(Template { ..source, allows_negatives: false }) == [:negative(:mistake(0))]
}

test "two choices that round to the same number hold a question back" {
  expect flaws(small(answer: "a/3", wrong: ["0.33"], style: :rounded_2))
    == [:rounded_alike(:answer, :mistake(0))]
  expect labels(small(answer: "a/3", wrong: ["0.33"], style: :rounded_3)) == ["0.333, 0.330"]
  thirds = small(answer: "9", wrong: ["a/3", "-a/3"], style: :rounded_0, allows_negatives: true)
  expect flaws(thirds) == [:rounded_alike(:mistake(0), :mistake(1))]
  expect flaws(small(answer: "a/3", wrong: ["0.33", "2/6"], style: :rounded_2))
    == [:equal_choices(:answer, :mistake(1))]

  // These are very close, but on each side of a half.
  expect labels(small(answer: "a/2", wrong: ["0.499"], style: :rounded_0)) == ["1, 0"]
}

test "conditions and lookalikes go by exact values" {
  expect flaws(Template { ..sharing_pounds, conditions: "c/n > 3.33" }) == [none, none]
  expect flaws(Template { ..sharing_pounds, conditions: "c/n = 3.33" })[0] == :unmet_condition(0)
  expect flaws(Template { ..doubling, answer: "9 + a/100", style: :rounded_1 })
    == [none, :ambiguous, :ambiguous, none]
}
