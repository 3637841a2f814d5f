// What makes a question good, and what each reason for holding one back means, as NOTES.md has it.
// This is never run. The checker's claims are stated in it, so keep it apart from that code.
import ./checker { Flaw, Trial, Variant }
import ./exact { same }
import ./formula { Formula }
import ./fraction { Fraction, Trouble }
import ./passage { Passage }
import ./recipe { Place, Recipe }
import ./template { Bound }

// Each is a good question whose wording settles its answer, and no two read the same.
pub spec fn has_only_usable(made: Recipe, variants: [Variant]) -> Bool {
  every index, variant in variants {
    recipe.is_combination(made.blanks, variant.numbers)
      and is_good(made, variant.numbers, variant.choices)
      and not is_ambiguous(made, variant.numbers)
      and every earlier in 0..index {
        not reads_the_same(made, variants[earlier].numbers, variant.numbers)
      }
  }
}

// A combination's question is only left out for a reason that's true of it.
pub spec fn has_all_usable(made: Recipe, variants: [Variant]) -> Bool {
  every numbers: List<Bound> {
    if recipe.is_combination(made.blanks, numbers) { is_accounted_for(made, numbers, variants) }
  }
}

pub spec fn is_accounted_for(made: Recipe, numbers: [Bound], variants: [Variant]) -> Bool {
  opaque
  (any flaw: Flaw { is_true_of(flaw, made, numbers) })
    or is_ambiguous(made, numbers)
    or any variant in variants { reads_the_same(made, variant.numbers, numbers) }
}

pub spec fn tries_each_once(made: Recipe, trials: [Trial]) -> Bool {
  recipe.has_each_once(trials.map(trial => trial.numbers), made.blanks)
}

// A trial is usable if it's good, and is otherwise held back for a reason that's true of it.
pub spec fn is_right(made: Recipe, trials: [Trial], index: Int) -> Bool {
  require 0 <= index < trials.size

  Trial { numbers, choices, flaw } = trials[index]
  match flaw {
    none => is_good(made, numbers, choices)
      and not is_ambiguous(made, numbers)
      and not is_repeated(made, trials, index)
    some(:ambiguous) => is_ambiguous(made, numbers)
    some(:repeated) => is_repeated(made, trials, index)
    some(own) => is_true_of(own, made, numbers)
  }
}

// ## A good question

pub spec fn is_good(made: Recipe, numbers: [Bound], choices: [Fraction]) -> Bool {
  opaque
  is_good_but_for_zero(made, numbers, choices) and not has_stray_zero(made, numbers)
}

pub spec fn is_good_but_for_zero(made: Recipe, numbers: [Bound], choices: [Fraction]) -> Bool {
  meets_conditions(made, numbers)
    and is_sound(made, numbers, choices)
    and keeps_values_apart(made, numbers)
    and every value in choices { is_wanted(made, value) }
}

pub spec fn keeps_values_apart(made: Recipe, numbers: [Bound]) -> Bool {
  every place: Place { is_apart(made, place, numbers) }
}

pub spec fn is_apart(made: Recipe, place: Place, numbers: [Bound]) -> Bool {
  text = passage_at(made, place) else return true
  if text.fill(numbers, made.notation) returns shown { not passage.has_run(shown) }
}

spec fn runs_together(made: Recipe, place: Place, numbers: [Bound]) -> Bool {
  text = passage_at(made, place) else return false
  if text.fill(numbers, made.notation) returns shown { passage.has_run(shown) }
}

spec fn passage_at(made: Recipe, place: Place) -> Passage? {
  match place {
    :wording => made.wording
    :solution => made.solution
    :feedback(row) => made.feedback.get(row)
    else => none
  }
}

pub spec fn has_stray_zero(made: Recipe, numbers: [Bound]) -> Bool {
  not made.allows_zero and made.wording.has_zero_filled_in(numbers)
}

pub spec fn meets_conditions(made: Recipe, numbers: [Bound]) -> Bool {
  every condition in made.conditions {
    condition.holds(numbers) succeeds and condition.meaning(numbers) == true
  }
}

// Each choice is the value of its formula, no two are equal before or after any rounding, and
// nothing divides by zero.
pub spec fn is_sound(made: Recipe, numbers: [Bound], choices: [Fraction]) -> Bool {
  checker.all_differ(choices)
    and differ_once_rounded(made, choices)
    and is_worked_out(made, numbers, choices)
}

pub spec fn differ_once_rounded(made: Recipe, choices: [Fraction]) -> Bool {
  every later in 0..choices.size {
    every earlier in 0..later { not round_alike(made, choices[earlier], choices[later]) }
  }
}

spec fn round_alike(made: Recipe, x: Fraction, y: Fraction) -> Bool {
  made.notation.style.places is some(places)
    and same(exact.rounded(x.exactly(), places), exact.rounded(y.exactly(), places))
}

pub spec fn is_worked_out(made: Recipe, numbers: [Bound], choices: [Fraction]) -> Bool {
  choices.size == made.choices.size
    and are_values(made, numbers, choices)
    and made.wording.is_defined(numbers)
    and made.solution.is_defined(numbers)
    and (every feedback in made.feedback { feedback.is_defined(numbers) })
    and (every (_, power) in made.typed_powers { power.is_harmless(numbers) })
}

// Whether these are the values of the first few choices.
pub spec fn are_values(made: Recipe, numbers: [Bound], choices: [Fraction]) -> Bool {
  choices.size <= made.choices.size
    and every index, value in choices { formula.is_value_of(value, made.choices[index], numbers) }
}

// Whether it's the kind of number that the tutor asked for.
pub spec fn is_wanted(made: Recipe, value: Fraction) -> Bool {
  (value.top >= 0 or made.allows_negatives) and match made.notation.style {
    :fraction | :rounded_0 | :rounded_1 | :rounded_2 | :rounded_3 => true
    :decimal => value.top * 1000 % value.bottom == 0
    :whole => value.top % value.bottom == 0
  }
}

// ## A true reason

pub spec fn is_true_of(flaw: Flaw, made: Recipe, numbers: [Bound]) -> Bool {
  opaque
  match flaw {
    :unmet_condition(index) =>
      made.conditions.get(index) is some(it) and it.meaning(numbers) == false
    // Where values run together, a zero may only be part of a number, as in 6 ÷ 0.5.
    :no_value(place, trouble) => is_apart(made, place, numbers)
      and (runs_into(trouble, made, place, numbers) or any (at, power) in made.typed_powers {
        at == place and power.runs_into(trouble, numbers)
      })
    :run_together(place) => runs_together(made, place, numbers)
    :stray_zero => has_stray_zero(made, numbers)
      and any choices: List<Fraction> { is_good_but_for_zero(made, numbers, choices) }
    else => any choices: List<Fraction> {
      are_values(made, numbers, choices) and is_true_of_choices(flaw, made, choices)
    }
  }
}

pub spec fn is_true_of_choices(flaw: Flaw, made: Recipe, choices: [Fraction]) -> Bool {
  style = made.notation.style
  match flaw {
    :equal_choices(one, other) => one != other
      and choice_at(one, choices) is some(x)
      and choice_at(other, choices) is some(y)
      and same(x.exactly(), y.exactly())
    :rounded_alike(one, other) => one != other
      and choice_at(one, choices) is some(x)
      and choice_at(other, choices) is some(y)
      and round_alike(made, x, y)
    :not_whole(place) =>
      style is :whole and choice_at(place, choices) is some(x) and x.top % x.bottom != 0
    :long_decimal(place) =>
      style is :decimal and choice_at(place, choices) is some(x) and x.top * 1000 % x.bottom != 0
    :negative(place) =>
      not made.allows_negatives and choice_at(place, choices) is some(x) and x.top < 0
    else => false
  }
}

spec fn runs_into(trouble: Trouble, made: Recipe, place: Place, numbers: [Bound]) -> Bool {
  match place {
    :conditions => any condition in made.conditions { condition.runs_into(trouble, numbers) }
    :wording => made.wording.runs_into(trouble, numbers)
    :solution => made.solution.runs_into(trouble, numbers)
    :feedback(row) => made.feedback.get(row) is some(text) and text.runs_into(trouble, numbers)
    else =>
      choice_at(place, made.choices) is some(choice) and formula.runs_into(trouble, choice, numbers)
  }
}

spec fn choice_at<T: Copy>(place: Place, choices: [T]) -> T? {
  match place {
    :answer => choices.get(0)
    :mistake(row) if row >= 0 => choices.get(row + 1)
    else => none
  }
}

// ## Lookalikes

pub spec fn reads_the_same(made: Recipe, one: [Bound], other: [Bound]) -> Bool {
  wording_of(made, one) == wording_of(made, other)
}

pub spec fn wording_of(made: Recipe, numbers: [Bound]) -> Text {
  passage.layout(made.wording.fill(numbers, made.notation))
}

// This is none if the numbers don't pose a question at all.
pub spec fn answer_to(made: Recipe, numbers: [Bound]) -> Fraction? {
  opaque
  if not (meets_conditions(made, numbers) and made.wording.is_defined(numbers)) { return none }
  formula.evaluate(try made.choices.first(), numbers) catch _ { return none }
}

pub spec fn is_ambiguous(made: Recipe, numbers: [Bound]) -> Bool {
  any other: List<Bound> {
    recipe.is_combination(made.blanks, other)
      and answer_to(made, numbers) is some(x)
      and answer_to(made, other) is some(y)
      and not same(x.exactly(), y.exactly())
      and reads_the_same(made, numbers, other)
  }
}

pub spec fn is_repeated(made: Recipe, trials: [Trial], index: Int) -> Bool {
  require 0 <= index < trials.size

  any earlier in 0..index {
    trials[earlier].flaw is none
      and reads_the_same(made, trials[earlier].numbers, trials[index].numbers)
  }
}
