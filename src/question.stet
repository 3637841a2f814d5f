// Deals questions from a published set. A Question has all that's needed to show it and to mark it,
// so nothing that happens to its exercise afterward can affect either.
import random { Rng }
import ../share/checker { Variant }
import ../share/fraction { Fraction }
import ../share/passage { Passage, Piece }
import ../share/recipe { Recipe }
import ../share/typeset

// 0 stands for the answer, and 1 and up for the tutor's mistakes, in the template's order.
pub type Source = Size
pub const the_answer = 0

pub data Choice { source: Source, value: Fraction, label: List<Piece>, feedback: List<Piece> }

// The choices are in the order that the student sees them.
pub data Question { wording: List<Piece>, choices: List<Choice>, solution: List<Piece> }
  where checker.all_differ(choices.map(choice => choice.value))

pub fn Question.labels(self) -> List<List<Piece>> { @choices.map(choice => choice.label) }

pub spec fn Question.has_one_right_choice(self) -> Bool {
  @choices.count(choice => choice.source == the_answer) == 1
}

pub fn Question.right_position(self) -> Int {
  claim if @has_one_right_choice() {
    every position, choice in @choices { (position == result) == (choice.source == the_answer) }
  }

  @choices.find_where(choice => choice.source == the_answer)
    else panic("every question has its answer")
}

pub spec fn Question.is_one_of(self, made: Recipe, variants: [Variant]) -> Bool {
  opaque
  any variant in variants { @is_made_from(made, variant) }
}

// Whether all that it shows was written out from this one combination, with each choice once.
pub spec fn Question.is_made_from(self, made: Recipe, variant: Variant) -> Bool {
  opaque
  @choices.size == variant.choices.size
    and (every choice in @choices { choice.is_made_from(made, variant) })
    and (every source in 0..@choices.size { @choices.count(it => it.source == source) == 1 })
    and shows(@wording, made.wording, made, variant)
    and shows(@solution, made.solution, made, variant)
}

spec fn Choice.is_made_from(self, made: Recipe, variant: Variant) -> Bool {
  variant.choices.get(@source) == @value
    and made.is_label_of(@label, @value.exactly())
    and if made.feedback.get(@source - 1) is some(text) {
      shows(@feedback, text, made, variant)
    } else {
      @feedback.is_empty()
    }
}

spec fn shows(pieces: [Piece], text: Passage, made: Recipe, variant: Variant) -> Bool {
  opaque
  (if text.fill(variant.numbers, made.notation) returns filled { pieces == filled })
    and (not text.is_defined(variant.numbers)
      or text.is_shown_as(pieces, variant.numbers, made.notation.language))
}

// Gives `count` different questions, or all that there are.
pub fn deal(made: Recipe, variants: [Variant], count: Size, seed: Int) -> List<Question> {
  claim result.size == min(count, variants.size)
  claim every dealt in result {
    dealt.is_one_of(made, variants) and dealt.has_one_right_choice()
  }

  var rng = random.new(seed), questions = List<Question>()
  for variant in rng.sample(variants, min(count, variants.size)) {
    questions.push(question_for(made, variant, edit rng))
  }

  questions
}

fn question_for(made: Recipe, variant: Variant, edit rng: Rng) -> Question {
  require not variant.choices.is_empty()
  claim result.is_made_from(made, variant) and result.has_one_right_choice()

  var choices = List.filled_by(variant.choices.size, source => choice_for(made, variant, source))
  prove every source in 0..choices.size { choices.count(it => it.source == source) == 1 }

  proof counts_once(choices, the_answer)
  rng.shuffle(edit choices)
  prove every choice in choices { choice.is_made_from(made, variant) }
  Question {
    wording: made.wording.fill(variant.numbers, made.notation),
    choices,
    solution: made.solution.fill(variant.numbers, made.notation),
  }
}

fn choice_for(made: Recipe, variant: Variant, source: Source) -> Choice {
  claim result.source == source and result.is_made_from(made, variant)

  value = variant.choices[source]
  Choice {
    source,
    value,
    label: made.label(value),
    feedback: made.feedback_for(source, variant.numbers),
  }
}

proof fn counts_once(choices: [Choice], source: Int) {
  require every index, choice in choices { choice.source == index }
  claim choices.count(it => it.source == source) == if 0 <= source < choices.size { 1 } else { 0 }

  if choices.size > 0 { counts_once(choices[..choices.size - 1], source) }
}
