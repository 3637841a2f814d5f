// Tries every combination of an exercise's numbers, and says why each bad one is held back. The
// page runs this as a tutor types, and the server runs it again to decide what's published.
part lookalikes

import ./exact
import ./formula { Formula }
import ./fraction { Fraction, Places, Trouble }
import ./passage { Passage }
import ./recipe { Place, Recipe, place_of_choice }
import ./template { Bound, Template }
import ./typeset { Notation }
import ./verdict

pub type Flaw =
  | unmet_condition(Int)
  | no_value(Place, Trouble)
  | run_together(Place)
  | equal_choices(Place, Place)
  | rounded_alike(Place, Place)
  | not_whole(Place)
  | long_decimal(Place)
  | negative(Place)
  | stray_zero  // The wording shows a zero that isn't allowed, and has no other flaw of its own.
  | repeated    // An earlier usable question reads the same.
  | ambiguous   // Another combination reads the same, and has a different answer.

// `choices` has the answer first. It stops short if a flaw was found before the rest were worked
// out.
pub data Trial { numbers: List<Bound>, choices: List<Fraction>, flaw: Flaw? }

// A combination that makes a good question. `choices` has the answer first. They're exact, and are
// only rounded as they're written out.
pub data Variant { numbers: List<Bound>, choices: List<Fraction> } where all_differ(choices)

pub fn all_differ(values: [Fraction]) -> Bool {
  claim result == every later in 0..values.size {
    every earlier in 0..later {
      values[earlier].top * values[later].bottom != values[later].top * values[earlier].bottom
    }
  }

  equal_pair(values) is none
}

fn equal_pair(values: [Fraction]) -> (Int, Int)? {
  for later in 0..values.size {
    for earlier in 0..later {
      if values[earlier].equals(values[later]) { return (earlier, later) }
    }
  }

  none
}

fn pair_rounded_alike(values: [Fraction], places: Places) -> (Int, Int)? {
  for later in 0..values.size {
    for earlier in 0..later {
      if values[earlier].rounded(places) == values[later].rounded(places) {
        return (earlier, later)
      }
    }
  }

  none
}

// All that may be published. A template that has problems gives nothing.
pub fn usable_set(source: Template) -> List<Variant> {
  claim match recipe.read(source) {
    :ready(its) => verdict.has_only_usable(its, result) and verdict.has_all_usable(its, result)
    :faulty(_) => result.is_empty()
  }

  :ready(made) = recipe.read(source) else return []
  usable_variants(made, try_all(made))
}

fn usable_variants(made: Recipe, trials: [Trial]) -> List<Variant> {
  proved require verdict.tries_each_once(made, trials)
  proved require every index in 0..trials.size { verdict.is_right(made, trials, index) }
  claim verdict.has_only_usable(made, result)
  claim verdict.has_all_usable(made, result)

  var variants = List<Variant>()
  for done, trial in trials {
    invariant every variant in variants {
      any at in 0..done {
        trials[at].flaw is none and trials[at].numbers == variant.numbers
      }
    }

    invariant every at in 0..done {
      if trials[at].flaw is none {
        any variant in variants { variant.numbers == trials[at].numbers }
      }
    }

    prove verdict.is_right(made, trials, done)
    if trial.flaw is none {
      variants.push(Variant { numbers: trial.numbers, choices: trial.choices })
    }
  }

  prove every index, trial in trials {
    verdict.is_right(made, trials, index)
      and verdict.is_accounted_for(made, trial.numbers, variants)
  }

  variants
}

pub fn try_all(made: Recipe) -> List<Trial> {
  claim verdict.tries_each_once(made, result)
  claim every index in 0..result.size { verdict.is_right(made, result, index) }

  var trials = made.combinations().map(numbers => try_one(made, numbers))
  spec alone = trials
  wordings = trials.map(trial => wording_of(made, trial))
  hold_back_lookalikes(edit trials, wordings)
  prove trials.map(trial => trial.numbers) == alone.map(trial => trial.numbers)
  prove verdict.tries_each_once(made, alone)
  prove every index in 0..alone.size {
    if not alone[index].choices.is_empty() {
      is_unsettled(alone, wordings, wordings[index])
        == verdict.is_ambiguous(made, alone[index].numbers)
    }
  } by {
    unsettled_is_ambiguous(made, alone, wordings, index)
  }

  trials
}

fn try_one(made: Recipe, numbers: [Bound]) -> Trial {
  claim result.numbers == numbers and result.choices.first() == verdict.answer_to(made, numbers)
  claim if result.flaw is some(flaw) {
    verdict.is_true_of(flaw, made, numbers) and flaw is not :repeated | :ambiguous
  } else {
    verdict.is_good(made, numbers, result.choices) and not result.choices.is_empty()
  }

  var choices = List<Fraction>()
  work_out(made, numbers, edit choices) catch flaw { return Trial { numbers, choices, flaw } }
  if flaw_in_choices(made, choices) is some(flaw) { return Trial { numbers, choices, flaw } }
  is_stray = not made.allows_zero and made.wording.shows_zero(numbers)
  Trial { numbers, choices, flaw: if is_stray { :stray_zero } else { none } }
}

// Works out every formula that the question has, and adds each choice as it goes.
fn work_out(made: Recipe, numbers: [Bound], edit choices: List<Fraction>) fails Flaw {
  proved require choices.is_empty()
  claim if succeeds {
    verdict.meets_conditions(made, numbers)
      and verdict.is_worked_out(made, numbers, choices)
      and verdict.keeps_values_apart(made, numbers)
  }

  claim if fails flaw { verdict.is_true_of(flaw, made, numbers) }
  claim choices.first() == verdict.answer_to(made, numbers)

  for index, condition in made.conditions {
    is_met = condition.holds(numbers) catch trouble { fail Flaw.no_value(:conditions, trouble) }
    if not is_met { fail Flaw.unmet_condition(index) }
  }

  check_values(:wording, made.wording, numbers, made.notation)
  for index, choice in made.choices {
    invariant choices.size == index and verdict.are_values(made, numbers, choices)

    choices.push(value_at(place_of_choice(index), choice, numbers))
  }

  check_values(:solution, made.solution, numbers, made.notation)
  for row, feedback in made.feedback {
    check_values(:feedback(row), feedback, numbers, made.notation)
  }

  // This waits for the answer, which a lookalike is compared by, and comes before the typed powers,
  // which take each value for a number of its own.
  check_apart(made, numbers)
  for (place, power) in made.typed_powers {
    power.check(numbers) catch trouble { fail Flaw.no_value(place, trouble) }
  }
}

fn check_values(place: Place, text: Passage, numbers: [Bound], notation: Notation) {
  text.check(numbers) catch trouble {
    // A divisor of zero may only be the start of a number, as in 6 ÷ 0.5.
    if text.runs_together(numbers, notation) { fail Flaw.run_together(place) }
    fail Flaw.no_value(place, trouble)
  }
}

fn check_apart(made: Recipe, numbers: [Bound]) fails Flaw {
  claim if succeeds { verdict.keeps_values_apart(made, numbers) }
  claim if fails flaw { verdict.is_true_of(flaw, made, numbers) }

  if made.wording.runs_together(numbers, made.notation) { fail Flaw.run_together(:wording) }
  if made.solution.runs_together(numbers, made.notation) { fail Flaw.run_together(:solution) }
  for row, feedback in made.feedback {
    if feedback.runs_together(numbers, made.notation) { fail Flaw.run_together(:feedback(row)) }
  }
}

fn value_at(place: Place, needed: Formula, numbers: [Bound]) -> Fraction {
  formula.evaluate(needed, numbers) catch trouble { fail Flaw.no_value(place, trouble) }
}

fn flaw_in_choices(made: Recipe, choices: [Fraction]) -> Flaw? {
  claim if result is none {
    all_differ(choices)
      and verdict.differ_once_rounded(made, choices)
      and every value in choices { verdict.is_wanted(made, value) }
  }

  claim if result is some(flaw) { verdict.is_true_of_choices(flaw, made, choices) }

  if equal_pair(choices) is some((earlier, later)) {
    return :equal_choices(place_of_choice(earlier), place_of_choice(later))
  }

  if made.notation.style.places is some(places)
      and pair_rounded_alike(choices, places) is some((earlier, later)) {
    return :rounded_alike(place_of_choice(earlier), place_of_choice(later))
  }

  for index, value in choices {
    place = place_of_choice(index)
    if value.top < 0 and not made.allows_negatives { return :negative(place) }
    match made.notation.style {
      :whole if not value.is_whole() => return :not_whole(place)
      :decimal if value.thousandths() is none => return :long_decimal(place)
      else => {}
    }
  }

  none
}
