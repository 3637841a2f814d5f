// What a student can count on, worded from their side. Nothing calls this, and it's here for its
// claims, which join up those of the checker, the dealer and the store.
import ../share/checker { Variant }
import ../share/exact
import ../share/formula
import ../share/numeral
import ../share/passage { Passage, Piece }
import ../share/recipe { Recipe }
import ../share/template { Bound, Template }
import ../share/verdict
import ./question { Choice, Question }

// `State.rules` shows that each new question is one of its edition's variants, and that those are
// its template's usable set.
pub proof fn a_dealt_question_is_fair(
  source: Template,
  made: Recipe,
  variants: List<Variant>,
  dealt: Question,
) {
  require recipe.read(source) returns _ and recipe.read(source) == :ready(made)
  require checker.usable_set(source) returns _ and checker.usable_set(source) == variants
  require dealt.is_one_of(made, variants)
  claim any variant in variants {
    is_fair(dealt, made, variant.numbers)
      and (source.allows_zero or not made.wording.has_zero_filled_in(variant.numbers))
  }

  prove every variant in variants {
    if dealt.is_made_from(made, variant) { is_fair(dealt, made, variant.numbers) }
  } by {
    a_good_variant_is_fair(dealt, made, variant)
  }
}

// No two choices look the same, just one is right, and all that's shown is for the same numbers.
spec fn is_fair(dealt: Question, made: Recipe, numbers: [Bound]) -> Bool {
  opaque
  choices = dealt.choices
  choices.size == made.choices.size
    and choices.all_distinct(choice => choice.label)
    and dealt.has_one_right_choice()
    and (every choice in choices { is_honest(choice, made, numbers) })
    and reads_truly(dealt.wording, made.wording, made, numbers)
    and reads_truly(dealt.solution, made.solution, made, numbers)
}

// Each value is its formula's, nothing divides by zero, and no two values run together.
spec fn reads_truly(shown: [Piece], text: Passage, made: Recipe, numbers: [Bound]) -> Bool {
  text.is_defined(numbers)
    and text.is_shown_as(shown, numbers, made.notation.language)
    and if text.fill(numbers, made.notation) returns _ { not passage.has_run(shown) }
}

// A choice reads as the value of the formula that it's marked by, and has that formula's feedback.
spec fn is_honest(choice: Choice, made: Recipe, numbers: [Bound]) -> Bool {
  made.choices.get(choice.source) is some(its_formula)
    and formula.meaning(its_formula, numbers) is some(x)
    and made.is_label_of(choice.label, x)
    and if made.feedback.get(choice.source - 1) is some(text) {
      reads_truly(choice.feedback, text, made, numbers)
    }
}

proof fn a_good_variant_is_fair(dealt: Question, made: Recipe, variant: Variant) {
  require dealt.is_made_from(made, variant)
    and verdict.is_sound(made, variant.numbers, variant.choices)
    and verdict.keeps_values_apart(made, variant.numbers)
  claim is_fair(dealt, made, variant.numbers)

  prove verdict.is_apart(made, :wording, variant.numbers)
  prove verdict.is_apart(made, :solution, variant.numbers)

  choices = dealt.choices
  prove every choice in choices { is_honest(choice, made, variant.numbers) } by {
    x = formula.meaning(made.choices[choice.source], variant.numbers) else never
    label_has_one_reading(made, choice, x)
    prove verdict.is_apart(made, :feedback(choice.source - 1), variant.numbers)
  }

  prove every later in 0..choices.size {
    every earlier in 0..later { choices[earlier].label != choices[later].label }
  } by {
    label_has_one_reading(made, choices[earlier], choices[later].value.exactly())
  }
}

proof fn label_has_one_reading(made: Recipe, choice: Choice, x: exact.Exact) {
  require made.is_label_of(choice.label, choice.value.exactly())
  claim made.is_label_of(choice.label, x) == exact.same(choice.value.exactly(), x)
}
