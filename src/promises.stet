// What a student can count on, worded from their side. Nothing calls this, and it's here for its
// claims, which join up those of the checker, the dealer and the store.
import ../share/checker { Variant }
import ../share/exact
import ../share/formula
import ../share/numeral
import ../share/recipe { Recipe }
import ../share/template { Bound, Template }
import ../share/verdict
import ./question { Choice, Question }

// `State.rules` shows that each new question is one of its edition's variants, and that those are
// its template's usable set.
pub proof fn a_dealt_question_is_fair(
  source: Template,
  made: Recipe,
  variants: List<Variant>,
  dealt: Question,
) {
  require recipe.read(source) returns _ and recipe.read(source) == :ready(made)
  require checker.usable_set(source) returns _ and checker.usable_set(source) == variants
  require dealt.is_one_of(made, variants)
  claim any variant in variants {
    is_fair(dealt, made, variant.numbers)
      and (source.allows_zero or not made.wording.has_zero_filled_in(variant.numbers))
  }

  prove every variant in variants {
    if dealt.is_made_from(made, variant) { is_fair(dealt, made, variant.numbers) }
  } by {
    a_good_variant_is_fair(dealt, made, variant)
  }
}

// No two choices look the same, just one is right, and all that's shown is for the same numbers.
spec fn is_fair(dealt: Question, made: Recipe, numbers: [Bound]) -> Bool {
  opaque
  (choices, language) = (dealt.choices, made.notation.language)
  choices.size == made.choices.size
    and choices.all_distinct(choice => choice.label)
    and dealt.has_one_right_choice()
    and (every choice in choices { is_honest(choice, made, numbers) })
    and made.wording.is_defined(numbers)
    and made.wording.is_shown_as(dealt.wording, numbers, language)
    and made.solution.is_defined(numbers)
    and made.solution.is_shown_as(dealt.solution, numbers, language)
}

// A choice reads as the value of the formula that it's marked by, and has that formula's feedback.
spec fn is_honest(choice: Choice, made: Recipe, numbers: [Bound]) -> Bool {
  made.choices.get(choice.source) is some(its_formula)
    and formula.meaning(its_formula, numbers) is some(x)
    and made.is_label_of(choice.label, x)
    and if made.feedback.get(choice.source - 1) is some(text) {
      text.is_defined(numbers)
        and text.is_shown_as(choice.feedback, numbers, made.notation.language)
    }
}

proof fn a_good_variant_is_fair(dealt: Question, made: Recipe, variant: Variant) {
  require dealt.is_made_from(made, variant)
    and verdict.is_sound(made, variant.numbers, variant.choices)
  claim is_fair(dealt, made, variant.numbers)

  choices = dealt.choices
  prove every choice in choices { is_honest(choice, made, variant.numbers) } by {
    x = formula.meaning(made.choices[choice.source], variant.numbers) else never
    label_has_one_reading(made, choice, x)
  }

  prove every later in 0..choices.size {
    every earlier in 0..later { choices[earlier].label != choices[later].label }
  } by {
    label_has_one_reading(made, choices[earlier], choices[later].value.exactly())
  }
}

proof fn label_has_one_reading(made: Recipe, choice: Choice, x: exact.Exact) {
  require made.is_label_of(choice.label, choice.value.exactly())
  claim made.is_label_of(choice.label, x) == exact.same(choice.value.exactly(), x)
}
