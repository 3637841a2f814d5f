// Deals questions from a published set. A Question has all that's needed to show it and to mark it,
// so nothing that happens to its exercise afterward can affect either.
import random { Rng }
import ../share/checker { Variant }
import ../share/fraction { Fraction }
import ../share/passage { Piece }
import ../share/recipe { Recipe }
import ../share/typeset

// 0 stands for the answer, and 1 and up for the tutor's mistakes, in the template's order.
pub type Source = Size
pub const the_answer = 0

pub data Choice { source: Source, value: Fraction, label: List<Piece>, feedback: List<Piece> }

// The choices are in the order that the student sees them.
pub data Question { wording: List<Piece>, choices: List<Choice>, solution: List<Piece> }
  where checker.all_differ(choices.map(choice => choice.value))

pub fn Question.labels(self) -> List<List<Piece>> { @choices.map(choice => choice.label) }

pub fn Question.right_position(self) -> Int {
  @choices.find_where(choice => choice.source == the_answer)
    else panic("every question has its answer")
}

// Gives `count` different questions, or all that there are.
pub fn deal(made: Recipe, variants: [Variant], count: Size, seed: Int) -> List<Question> {
  var rng = random.new(seed), questions = List<Question>()
  for variant in rng.sample(variants, min(count, variants.size)) {
    questions.push(question_for(made, variant, edit rng))
  }

  questions
}

fn question_for(made: Recipe, variant: Variant, edit rng: Rng) -> Question {
  // So the choice that's marked right has the answer's value, and no other does.
  claim every choice in result.choices { variant.choices.get(choice.source) == choice.value }

  var choices = List.filled_by(variant.choices.size, source => choice_for(made, variant, source))
  rng.shuffle(edit choices)
  Question {
    wording: made.wording.fill(variant.numbers, made.notation),
    choices,
    solution: made.solution.fill(variant.numbers, made.notation),
  }
}

fn choice_for(made: Recipe, variant: Variant, source: Source) -> Choice {
  value = variant.choices[source]
  Choice {
    source,
    value,
    label: made.label(value),
    feedback: made.feedback_for(source, variant.numbers),
  }
}
