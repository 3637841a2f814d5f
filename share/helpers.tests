// The exercises and steps that the checker's test files share. The scenes in src/ use some too.
import ./checker { Flaw }
import ./examples { blank, mistake }
import ./recipe { Place, Recipe }
import ./template { NumberStyle, Template }

// The tests' usual exercise, which is small enough to work out by hand:
//
//   a \ b | 0          1              2              3
//   4     | a/b is ÷0  a/b = a*b      a/b = a-b      usable
//   5     | a/b is ÷0  a/b = a*b      usable         usable
pub const sharing = Template {
  title: "Sharing bread",
  wording: `Share {a} loaves among {b} people.`,
  blanks: [blank(1, "a", 4, 5), blank(2, "b", 0, 3)],
  answer: "a / b",
  solution: `[a ÷ b] = {a / b}`,
  mistakes: [mistake(1, "a * b", `You multiplied by {b}.`), mistake(2, "a - b", "You subtracted.")],
}

pub const boys_to_girls = small(
  `Boys to girls is {a} : {b}. Of {3*(a+b)} children, how many are boys?`,
  a: (2, 2),
  b: (0, 3),
  answer: "3*a",
)

pub const mixed_numbers =
  small(`Write {a}{b/4} as a fraction.`, a: (2, 2), b: (1, 4), answer: "a + b/4")

// It has two combinations. Their choices are 10/3, 30 and 7, and 11/3, 33 and 8.
pub const sharing_pounds = Template {
  title: "Sharing",
  wording: `{n} friends share {c} pounds. How much does each get?`,
  blanks: [blank(1, "n", 3, 3), blank(2, "c", 10, 11)],
  answer: "c/n",
  unit: "pounds",
  mistakes: [mistake(1, "c*n", ""), mistake(2, "c - n", "")],
  style: :rounded_2,
}

// The second and third of its four combinations read the same.
pub const doubling =
  small(`Double {a * b}.`, a: (2, 3), b: (2, 3), answer: "2 * a * b", wrong: ["0"])

// An exercise with the blanks a and b, each from one number to another.
pub fn small(
  wording: Str = "Work it out.",
  a: (Int, Int) = (1, 1),
  b: (Int, Int) = (1, 1),
  answer: Str = "1",
  wrong: [Str] = ["99"],
  style: NumberStyle = :fraction,
  allows_negatives: Bool = false,
  allows_zero: Bool = false,
) -> Template {
  Template {
    title: "Small",
    wording,
    blanks: [blank(1, "a", a.0, a.1), blank(2, "b", b.0, b.1)],
    answer,
    mistakes: wrong.map(text => mistake(1, text, "")),
    style,
    allows_negatives,
    allows_zero,
  }
}

// An exercise for each kind of field that takes words, with this text in that field.
pub fn in_each_passage(text: Str) -> List<(Place, Template)> {
  source = small(allows_zero: true)
  [
    (:wording, Template { ..source, wording: text }),
    (:solution, Template { ..source, solution: text }),
    (:feedback(0), Template { ..source, mistakes: [mistake(1, "99", text)] }),
  ]
}

pub fn recipe_for(source: Template) -> Recipe {
  :ready(made) = recipe.read(source) else panic("the template has problems")
  made
}

pub fn flaws(source: Template) -> List<Flaw?> {
  checker.try_all(recipe_for(source)).map(trial => trial.flaw)
}

// The flaw that a template has for just these numbers.
pub fn flaw_for(a: Int, b: Int, source: Template) -> Flaw? {
  flaws(Template { ..source, blanks: [blank(1, "a", a, a), blank(2, "b", b, b)] })[0]
}
