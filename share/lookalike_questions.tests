// Which questions are held back for reading the same as another.
import ./checker { Flaw, usable_set }
import ./examples { blank, mistake }
import ./helpers { doubling, flaws }
import ./template { Blank, Template }

test "a question that reads the same as an earlier one is used once" {
  expect flaws(doubling) == [none, none, :repeated, none]
}

test "a question is held back if its wording doesn't settle its answer" {
  expect flaws(Template { ..doubling, answer: "a" }) == [none, :ambiguous, :ambiguous, none]
}

test "a lookalike's answer counts even if a later field of it divides by zero" {
  (source, bad) = (Template { ..doubling, answer: "a" }, "1/(a - 2)")
  expect flaws(Template { ..source, mistakes: [mistake(1, bad, "")] })[2] == :ambiguous
  expect flaws(Template { ..source, mistakes: [mistake(1, "0", "[{bad}]")] })[2] == :ambiguous
  expect flaws(Template { ..source, solution: "[{bad}]" })[2] == :ambiguous
}

test "1 and 11/12 doesn't read the same as 11 and 1/12" {
  blanks: List<Blank> = [blank(1, "a", 1, 11), blank(2, "b", 1, 11)]
  mixed = Template { ..doubling, wording: `{a}[b/12] = ?`, blanks, answer: "a + b/12" }
  expect usable_set(mixed).size == 121
}

test "numbers on each side of a typed digit only read as one if both are on the line" {
  (left, right) = (
    each(`{a}`, "[a]", "[2 + a]", "[2/a]", `{13/a}`, "[1^a]"),
    each(`{b}`, "[b]", "[b^2]", "[b/2]", `{b/13}`),
  )
  source = Template {
    ..doubling,
    wording: "{left}2{right}",
    blanks: [blank(1, "a", 2, 22), blank(2, "b", 2, 22)],
    conditions: "(a - 2) * (a - 22) = 0, a + b = 24",
    answer: "a",
  }

  // A sum or a power is on the line too, but its brackets keep it apart.
  are_on_the_line = left is `{a}` | "[a]" and right is `{b}` | "[b]"
  flaw: Flaw? = if are_on_the_line { :ambiguous } else { none }
  expect flaws(source).filter(it => it is not some(:unmet_condition(_))) == [flaw, flaw]
}

test "a condition settles which of two lookalikes is meant" {
  source = Template { ..doubling, answer: "a", conditions: "a >= b" }
  expect flaws(source) == [none, :unmet_condition(0), none, none]
}
