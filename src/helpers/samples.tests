// The exercises that several test files use.
import ../../share/checker
import ../../share/examples { blank, mistake }
import ../../share/helpers { recipe_for, sharing }
import ../../share/template { Template }
import ../question { Question }

// Its one question is to share 5 loaves among 2 people: 5/2, and not 10 or 3.
pub const single = Template { ..sharing, conditions: "b = 2" }

// The same wording and choices, but now 10 is right.
pub const swapped = Template {
  ..single,
  answer: "a * b",
  mistakes: [mistake(1, "a / b", "New."), mistake(2, "a - b", "New.")],
}

// What a student picks in a round of `sharing`. The first of these is wrong.
pub table reply_to(wording: Str) -> Str {
  "Share 4 loaves among 3 people." => "12"
  "Share 5 loaves among 2 people." => "5/2"
  else                             => "5/3"
}

// It has 12 questions.
pub const times_tables = Template {
  title: "Times tables",
  wording: `What is {a} × {b}?`,
  blanks: [blank(1, "a", 3, 5), blank(2, "b", 6, 9)],
  answer: "a*b",
  mistakes: [mistake(1, "a+b", "You added."), mistake(2, "a*b - a", `You're one {a} short.`)],
}

// It has 8.
pub const harder_tables = Template {
  ..times_tables,
  blanks: [blank(1, "a", 11, 12), blank(2, "b", 6, 9)],
}

pub const sums = Template {
  title: "Sums",
  wording: `What is {a} + {b}?`,
  blanks: [blank(1, "a", 11, 20), blank(2, "b", 11, 20)],
  answer: "a+b",
  mistakes: [mistake(1, "a+b+10", ""), mistake(2, "a+b-1", ""), mistake(3, "a*b", "")],
}

// One of the three that `sharing` has, for a test that saves rows by itself.
pub fn sharing_question(index: Int) -> Question {
  question.deal(recipe_for(sharing), checker.usable_set(sharing), 3, 0)[index]
}
