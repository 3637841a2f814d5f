// What a student can count on, worded from their side. Nothing calls this, and it's here for its
// claims, which join up those of the checker, the dealer and the store.
import ../share/checker { Variant }
import ../share/exact { Exact }
import ../share/formula
import ../share/numeral
import ../share/passage { Passage, Piece }
import ../share/recipe { Recipe }
import ../share/template { Bound, Template }
import ../share/verdict
import ./question { Choice, Question }

// `State.rules` shows that each new question is one of its edition's variants, and that those are
// its template's usable set.
pub proof fn a_dealt_question_is_fair(
  source: Template,
  made: Recipe,
  variants: List<Variant>,
  dealt: Question,
) {
  require recipe.read(source) returns _ and recipe.read(source) == :ready(made)
  require checker.usable_set(source) returns _ and checker.usable_set(source) == variants
  require dealt.is_one_of(made, variants)
  claim any variant in variants {
    is_fair(dealt, made, variant.numbers)
      and (source.allows_zero or not made.wording.has_zero_filled_in(variant.numbers))
  }

  prove every variant in variants {
    if dealt.is_made_from(made, variant) { is_fair(dealt, made, variant.numbers) }
  } by {
    a_good_variant_is_fair(dealt, made, variant)
  }
}

// No two choices look the same or read as equal, just one is right, and all that's shown is for the
// same numbers.
spec fn is_fair(dealt: Question, made: Recipe, numbers: [Bound]) -> Bool {
  opaque
  choices = dealt.choices
  choices.size == made.choices.size
    and choices.all_distinct(choice => choice.label)
    and (every later in 0..choices.size {
      every earlier in 0..later { read_as_different_numbers(choices[earlier], choices[later]) }
    })
    and dealt.has_one_right_choice()
    and (every choice in choices { is_honest(choice, made, numbers) })
    and reads_truly(dealt.wording, made.wording, made, numbers)
    and reads_truly(dealt.solution, made.solution, made, numbers)
}

spec fn number_on(choice: Choice) -> Exact? {
  [:math(number), ..] = choice.label else return none
  numeral.value(number)
}

spec fn read_as_different_numbers(one: Choice, other: Choice) -> Bool {
  number_on(one) is some(x) and number_on(other) is some(y) and not exact.same(x, y)
}

// Each value is its formula's, nothing divides by zero, and no two values run together.
spec fn reads_truly(shown: [Piece], text: Passage, made: Recipe, numbers: [Bound]) -> Bool {
  text.is_defined(numbers)
    and text.is_shown_as(shown, numbers, made.notation.language)
    and if text.fill(numbers, made.notation) returns _ { not passage.has_run(shown) }
}

// A choice reads as the value of the formula that it's marked by, and has that formula's feedback.
spec fn is_honest(choice: Choice, made: Recipe, numbers: [Bound]) -> Bool {
  made.choices.get(choice.source) is some(its_formula)
    and formula.meaning(its_formula, numbers) is some(x)
    and made.is_label_of(choice.label, x)
    and is_close_to(choice, x, made)
    and if made.feedback.get(choice.source - 1) is some(text) {
      reads_truly(choice.feedback, text, made, numbers)
    }
}

// What a student reads is exact, or if it's rounded, is at most half of its last place away.
spec fn is_close_to(choice: Choice, x: Exact, made: Recipe) -> Bool {
  number_on(choice) is some(seen) and match made.notation.style.places {
    some(places) => exact.are_within_half_a_place(seen, x, places)
    none => exact.same(seen, x)
  }
}

proof fn a_good_variant_is_fair(dealt: Question, made: Recipe, variant: Variant) {
  require dealt.is_made_from(made, variant)
    and verdict.is_sound(made, variant.numbers, variant.choices)
    and verdict.keeps_values_apart(made, variant.numbers)
  claim is_fair(dealt, made, variant.numbers)

  prove verdict.is_apart(made, :wording, variant.numbers)
  prove verdict.is_apart(made, :solution, variant.numbers)

  choices = dealt.choices
  prove every choice in choices { is_honest(choice, made, variant.numbers) } by {
    x = formula.meaning(made.choices[choice.source], variant.numbers) else never
    label_is_of_any_equal_value(made, choice, x)
    prove verdict.is_apart(made, :feedback(choice.source - 1), variant.numbers)
  }

  prove every later in 0..choices.size {
    every earlier in 0..later {
      choices[earlier].label != choices[later].label
        and read_as_different_numbers(choices[earlier], choices[later])
    }
  } by {
    labels_differ(made, variant, choices[earlier], choices[later])
  }
}

proof fn label_is_of_any_equal_value(made: Recipe, choice: Choice, x: Exact) {
  require made.is_label_of(choice.label, choice.value.exactly())
  require exact.same(choice.value.exactly(), x)
  claim made.is_label_of(choice.label, x) and is_close_to(choice, x, made)

  if made.notation.style.places is some(places) {
    exact.same_rounding(choice.value.exactly(), x, places)
    exact.rounding_is_close(x, places)
  }
}

proof fn labels_differ(made: Recipe, variant: Variant, one: Choice, other: Choice) {
  require verdict.differ_once_rounded(made, variant.choices)
  require variant.choices.get(one.source) == one.value
    and variant.choices.get(other.source) == other.value
  require not exact.same(one.value.exactly(), other.value.exactly())
  require made.is_label_of(one.label, one.value.exactly())
  require made.is_label_of(other.label, other.value.exactly())
  claim one.label != other.label and read_as_different_numbers(one, other)

  (x, y) = (one.value.exactly(), other.value.exactly())
  if made.notation.style.places is some(places) {
    prove number_on(one) == exact.rounded(x, places)
      and number_on(other) == exact.rounded(y, places)
    prove not exact.same(exact.rounded(x, places), exact.rounded(y, places))
    exact.rounding_is_close(x, places)
  } else {
    (seen, other_seen) = (number_on(one) else never, number_on(other) else never)
    if exact.same(seen, other_seen) {
      exact.same_is_transitive(x, seen, other_seen)
      exact.same_is_transitive(x, other_seen, y)
    }
  }
}
