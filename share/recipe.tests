import ./examples { blank, mistake }
import ./helpers { recipe_for, sharing }

fn problems(source: Template) -> List<(Place, Fault)> {
  :faulty(found) = read(source) else return []
  found.map(problem => (problem.place, problem.fault))
}

test "the examples have no problems" {
  for example in examples.all { expect problems(example).is_empty() }
}

test "an empty template says what it lacks" {
  expect problems(Template { title: "New" })
    == [(:wording, :missing), (:mistakes, :missing), (:blanks, :missing), (:answer, :typo(:empty))]
}

test "every typo is reported, at its own field" {
  mistakes: List<template.Mistake> = [mistake(1, "a", `{z}`), mistake(2, "2b", "")]
  expect problems(Template { ..sharing, conditions: "a", solution: "[a", mistakes }) == [
    (:conditions, :typo(:unfinished)),
    (:solution, :typo(:unclosed("["))),
    (:feedback(0), :typo(:unknown_name("z"))),
    (:mistake(1), :typo(:missing_operator)),
  ]
}

fn with_blanks(extra: [Blank]) -> Template {
  Template { ..sharing, blanks: sharing.blanks + extra }
}

test "a blank needs a name of its own, and a range that has a number in it" {
  expect problems(with_blanks([blank(3, each("", "c1", "c d"), 1, 2)])) == [(:blank(2), :bad_name)]
  expect problems(with_blanks([blank(3, " a", 1, 2)])) == [(:blank(2), :repeated_name)]
  expect problems(with_blanks([blank(3, "c", 2, 1)])) == [(:blank(2), :backward_range)]
  expect problems(with_blanks([blank(3, "c", 2, 2)])).is_empty()
}

test "there may be 10,000 combinations, and no more" {
  expect recipe_for(with_blanks([blank(3, "c", 1, 1250)])).combinations().size == 10_000
  expect problems(with_blanks([blank(3, "c", 1, 1251)])) == [(:blanks, :too_many_combinations)]

  widest = ["c", "d", "e", "f"].map(name => blank(3, name, -99_999, 99_999))
  expect problems(with_blanks(widest)) == [(:blanks, :too_many_combinations)]
}

test "every combination comes once, including both ends of each range" {
  expect recipe_for(sharing).combinations()
    == [[4, 0], [4, 1], [4, 2], [4, 3], [5, 0], [5, 1], [5, 2], [5, 3]]
}
