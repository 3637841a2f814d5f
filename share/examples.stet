// Exercises for a tutor to start from. Between them they use everything that a template can do.
import ./template { Blank, Language, Mistake, Template }

pub const adding_fractions = Template {
  title: "Adding unlike fractions",
  topic: :fractions,
  wording: "Mona ate [a/b] of a feteer, and Omar ate [c/d] of it. How much of it did they eat?",
  blanks: [blank(1, "a", 1, 4), blank(2, "b", 2, 6), blank(3, "c", 1, 4), blank(4, "d", 2, 8)],
  conditions: "b != d, a/b + c/d <= 1",
  answer: "a/b + c/d",
  solution: `Use a common denominator: [a/b + c/d] = [(a*d + c*b)/(b*d)] = {a/b + c/d}.`,
  mistakes: [
    mistake(1, "(a + c)/(b + d)", "You added the denominators. Make them the same first."),
    mistake(2, "(a + c)/(b * d)", "You changed the denominators, but not the numerators."),
    mistake(3, "a/b * c/d", "You multiplied the fractions."),
  ],
}

pub const linear_equation = Template {
  title: "Equations with x on both sides",
  topic: :algebra,
  wording: `If {a}x + {b} = {c}x + {d}, what is x?`,
  blanks: [blank(1, "a", 2, 6), blank(2, "b", 1, 5), blank(3, "c", 2, 5), blank(4, "d", 3, 9)],
  answer: "(d - b)/(a - c)",
  solution: `Collect x on one side: ([a - c])x = [d - b], so x = {(d - b)/(a - c)}.`,
  mistakes: [
    mistake(1, "(d + b)/(a - c)", `You moved {b} across without changing its sign.`),
    mistake(2, "(d - b)/(a + c)", `You moved {c}x across without changing its sign.`),
    mistake(3, "(a - c)/(d - b)", "You divided the wrong way round."),
  ],
  allows_negatives: true,
}

pub const sale_price = Template {
  title: "Price after a discount",
  topic: :percentages,
  wording: `A school bag costs {50 * p} pounds. What does it cost after a {5 * r}% discount?`,
  blanks: [blank(1, "p", 2, 15), blank(2, "r", 1, 10)],
  answer: "50 * p * (1 - 5 * r/100)",
  unit: "pounds",
  solution: `The discount is {5 * r}% of {50 * p}, which is {2.5 * p * r}. Take that off the price.`,
  mistakes: [
    mistake(1, "50 * p * 5 * r/100", "That's the discount, and not the new price."),
    mistake(2, "50 * p - 5 * r", `You took off {5 * r} pounds, and not {5 * r}%.`),
    mistake(3, "50 * p * (1 + 5 * r/100)", "You added the discount to the price."),
  ],
  style: :decimal,
}

pub const triangle_area = Template {
  title: "مساحة المثلث",
  topic: :geometry,
  language: :arabic,
  wording: `مثلث طول قاعدته {ق} سم وارتفاعه {ع} سم. ما مساحته؟`,
  blanks: [blank(1, "ق", 2, 14), blank(2, "ع", 2, 10)],
  answer: "ق × ع ÷ ٢",
  unit: "سم²",
  solution: `المساحة نصف القاعدة في الارتفاع: [١/٢ × ق × ع] = {ق × ع ÷ ٢}`,
  mistakes: [
    mistake(1, "ق × ع", "نسيت أن تقسم على ٢. هذه مساحة المستطيل."),
    mistake(2, "ق + ع", "جمعت القاعدة والارتفاع بدلًا من ضربهما."),
    mistake(3, "٢ × (ق + ع)", "هذا قانون محيط المستطيل."),
  ],
  style: :whole,
}

pub const all: List<Template> = [adding_fractions, linear_equation, sale_price, triangle_area]

// What a new exercise starts out with.
pub fn outline(language: Language) -> Template {
  names = blank_names(language)
  Template {
    title: "Untitled",
    language,
    blanks: [blank(1, names[0], 1, 9), blank(2, names[1], 1, 9)],
    mistakes: [mistake(1, "", ""), mistake(2, "", "")],
  }
}

// These leave x and س free to stand for an unknown.
pub fn blank_names(language: Language) -> List<Text> {
  if language is :arabic { ["أ", "ب", "ج", "د", "ل", "م"] } else { ["a", "b", "c", "d", "m", "n"] }
}

pub fn blank(id: Int, name: Str, low: Int, high: Int) -> Blank { Blank { id, name, low, high } }

pub fn mistake(id: Int, formula: Str, feedback: Str) -> Mistake {
  Mistake { id, formula, feedback }
}
