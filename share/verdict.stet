// What makes a question good, and what each reason for holding one back means, as NOTES.md has it.
// This is never run. The checker's claims are stated in it, so keep it apart from that code.
import ./checker { Flaw, Trial }
import ./exact { same }
import ./formula { Formula }
import ./fraction { Fraction, Trouble }
import ./recipe { Place, Recipe }
import ./template { Bound }

// ## A good question

pub spec fn is_good(made: Recipe, numbers: [Bound], choices: [Fraction]) -> Bool {
  meets_conditions(made, numbers)
    and is_sound(made, numbers, choices)
    and every value in choices { is_wanted(made, value) }
}

pub spec fn meets_conditions(made: Recipe, numbers: [Bound]) -> Bool {
  every condition in made.conditions {
    condition.holds(numbers) succeeds and condition.meaning(numbers) == true
  }
}

// Each choice is the value of its formula, no two are equal, and nothing divides by zero.
pub spec fn is_sound(made: Recipe, numbers: [Bound], choices: [Fraction]) -> Bool {
  checker.all_differ(choices) and is_worked_out(made, numbers, choices)
}

pub spec fn is_worked_out(made: Recipe, numbers: [Bound], choices: [Fraction]) -> Bool {
  choices.size == made.choices.size
    and are_values(made, numbers, choices)
    and made.wording.is_defined(numbers)
    and made.solution.is_defined(numbers)
    and (every feedback in made.feedback { feedback.is_defined(numbers) })
}

// Whether these are the values of the first few choices.
pub spec fn are_values(made: Recipe, numbers: [Bound], choices: [Fraction]) -> Bool {
  choices.size <= made.choices.size
    and every index, value in choices { formula.is_value_of(value, made.choices[index], numbers) }
}

// Whether it's the kind of number that the tutor asked for.
pub spec fn is_wanted(made: Recipe, value: Fraction) -> Bool {
  (value.top >= 0 or made.allows_negatives) and match made.notation.style {
    :fraction => true
    :decimal => value.top * 1000 % value.bottom == 0
    :whole => value.top % value.bottom == 0
  }
}

// ## A true reason

pub spec fn is_true_of(flaw: Flaw, made: Recipe, numbers: [Bound]) -> Bool {
  match flaw {
    :unmet_condition(index) =>
      made.conditions.get(index) is some(it) and it.meaning(numbers) == false
    :no_value(place, trouble) => runs_into(trouble, made, place, numbers)
    else => any choices: List<Fraction> {
      are_values(made, numbers, choices) and is_true_of_choices(flaw, made, choices)
    }
  }
}

pub spec fn is_true_of_choices(flaw: Flaw, made: Recipe, choices: [Fraction]) -> Bool {
  style = made.notation.style
  match flaw {
    :equal_choices(one, other) => one != other
      and choice_at(one, choices) is some(x)
      and choice_at(other, choices) is some(y)
      and same(x.exactly(), y.exactly())
    :not_whole(place) =>
      style is :whole and choice_at(place, choices) is some(x) and x.top % x.bottom != 0
    :long_decimal(place) =>
      style is :decimal and choice_at(place, choices) is some(x) and x.top * 1000 % x.bottom != 0
    :negative(place) =>
      not made.allows_negatives and choice_at(place, choices) is some(x) and x.top < 0
    else => false
  }
}

spec fn runs_into(trouble: Trouble, made: Recipe, place: Place, numbers: [Bound]) -> Bool {
  match place {
    :conditions => any condition in made.conditions { condition.runs_into(trouble, numbers) }
    :wording => made.wording.runs_into(trouble, numbers)
    :solution => made.solution.runs_into(trouble, numbers)
    :feedback(row) => made.feedback.get(row) is some(text) and text.runs_into(trouble, numbers)
    else =>
      choice_at(place, made.choices) is some(choice) and formula.runs_into(trouble, choice, numbers)
  }
}

spec fn choice_at<T: Copy>(place: Place, choices: [T]) -> T? {
  match place {
    :answer => choices.get(0)
    :mistake(row) if row >= 0 => choices.get(row + 1)
    else => none
  }
}
